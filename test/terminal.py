#!/usr/bin/env python3
"""Runs builds from a terminal, which their stages can't use."""
import fcntl
import os
import pty
import subprocess
import termios

from builds import PROGRAM, last_row, read, run_cases, stage, write_build


def run_from_terminal(stages):
    """Nothing is ever typed. The status goes to a pipe, so that it can be read."""
    write_build(stages)
    keyboard, terminal = pty.openpty()
    try:
        return subprocess.run(
            [PROGRAM, "build.json"],
            stdin=terminal,
            capture_output=True,
            text=True,
            timeout=30,
            start_new_session=True,
            preexec_fn=lambda: fcntl.ioctl(0, termios.TIOCSCTTY, 0),
        )
    finally:
        os.close(keyboard)
        os.close(terminal)


def states_of(commands):
    """Runs each command as an optional stage with some input, and pairs it with its last state."""
    stages = [stage("scan", "seq 3")]
    stages += [stage(f"s{n}", run, "scan", optional=True) for n, run in enumerate(commands)]
    result = run_from_terminal(stages)
    assert result.returncode == 0
    return [(run, last_row(result, f"s{n} (optional)")[2]) for n, run in enumerate(commands)]


def test_a_stage_that_asks_for_a_password_fails():
    result = run_from_terminal([stage("fetch", "read password < /dev/tty")])
    assert result.returncode == 1 and "failed: it tried to use the terminal" in result.stdout


def test_a_prompt_under_timeout_fails():
    result = run_from_terminal([stage("fetch", 'timeout 600 sh -c "read x </dev/tty"')])
    assert result.returncode == 1 and last_row(result, "fetch")[2].startswith("failed")


def test_a_prompt_brings_no_message_but_the_stages_own():
    errors = run_from_terminal([stage("fetch", "read x </dev/tty")]).stderr
    assert all(line.startswith("fetch: ") for line in errors.splitlines()), errors


def test_no_use_of_the_terminal_leaves_a_build_waiting():
    uses = ["head -n 1 /dev/tty", "stty -echo < /dev/tty"]
    places = ["{}", "cat; {}", "{} | cat", "({}) & wait", "trap '' TERM; {}", "exec >&- 2>&-; {}"]
    commands = [place.format(use) for use in uses for place in places]
    for command, state in states_of(commands):
        assert state == "failed: it tried to use the terminal", (command, state)


def test_no_process_of_a_stage_waits_for_the_terminal_whatever_its_group():
    uses = ["head -n 1 /dev/tty", "stty -echo < /dev/tty"]
    groups = [
        "timeout 600 sh -c '{}'",
        "timeout --foreground 600 sh -c '{}'",
        "python3 -c \"import os; os.setpgid(0, 0); exit(os.system('{}') != 0)\"",
    ]
    places = ["{}", "cat; {} || exit", "{} & wait $!", "trap '' TTIN TTOU; {}"]
    commands = [place.format(g.format(use)) for use in uses for g in groups for place in places]
    for command, state in states_of(commands):
        assert state.startswith("failed"), (command, state)


def test_a_stage_that_is_only_paused_goes_on():
    pause = "(sleep 1; kill -CONT $$) & kill -STOP $$; wait; echo a"
    assert run_from_terminal([stage("cook", pause, output="out")]).returncode == 0
    assert read("out") == b"a\n"


run_cases(globals())
