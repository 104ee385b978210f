#!/usr/bin/env python3
"""Runs builds whose status and messages can't be shown, and looks at their exit codes."""
import os
import pty
import subprocess

from builds import PROGRAM, run_cases, stage, write_build

TERMINAL = {**os.environ, "TERM": "xterm"}


def test_a_ready_build_exits_with_0_after_its_terminal_has_gone():
    write_build([stage("cook", "until test -e gone; do sleep 0.05; done; sleep 1")])
    screen, terminal = pty.openpty()  # It isn't the controlling terminal, so it sends no signal.
    runner = subprocess.Popen([PROGRAM, "build.json"], stdout=terminal, stderr=terminal, env=TERMINAL)
    os.close(terminal)
    os.read(screen, 1)
    os.close(screen)
    open("gone", "w").close()
    assert runner.wait(timeout=30) == 0, runner.returncode


run_cases(globals())
