#!/usr/bin/env python3
"""Runs builds from a terminal, which their stages can't use."""
import fcntl
import os
import pty
import subprocess
import termios

from builds import PROGRAM, run_cases, stage, write_build


def run_from_terminal(stages):
    """Nothing is ever typed. The status goes to a pipe, so that it can be read."""
    write_build(stages)
    keyboard, terminal = pty.openpty()
    try:
        return subprocess.run(
            [PROGRAM, "build.json"],
            stdin=terminal,
            capture_output=True,
            text=True,
            timeout=30,
            start_new_session=True,
            preexec_fn=lambda: fcntl.ioctl(0, termios.TIOCSCTTY, 0),
        )
    finally:
        os.close(keyboard)
        os.close(terminal)


def test_a_stage_that_asks_for_a_password_fails():
    result = run_from_terminal([stage("fetch", "read password < /dev/tty")])
    assert result.returncode == 1 and "failed: it tried to use the terminal" in result.stdout


run_cases(globals())
