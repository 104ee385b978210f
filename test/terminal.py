#!/usr/bin/env python3
"""Runs builds from a terminal, which their stages can't use."""
from glob import glob

from builds import call, last_row, on_terminal, read, run_cases, stage, write_build


def run_from_terminal(stages):
    """The status goes to a pipe, so that it can be read."""
    write_build(stages)
    with on_terminal() as options:
        return call("build.json", **options)


def states_of(commands):
    """Runs each command as an optional stage with some input, and pairs it with its last state."""
    stages = [stage("scan", "seq 3")]
    stages += [stage(f"s{n}", run, "scan", optional=True) for n, run in enumerate(commands)]
    result = run_from_terminal(stages)
    assert result.returncode == 0
    return [(run, last_row(result, f"s{n} (optional)")[2]) for n, run in enumerate(commands)]


def test_a_stage_that_asks_for_a_password_fails():
    result = run_from_terminal([stage("fetch", "read password < /dev/tty")])
    assert result.returncode == 1 and last_row(result, "fetch")[2].startswith("failed with exit")
    assert "/dev/tty: No such device or address" in result.stderr


def test_a_prompt_under_timeout_fails():
    result = run_from_terminal([stage("fetch", 'timeout 600 sh -c "read x </dev/tty"')])
    assert result.returncode == 1 and last_row(result, "fetch")[2].startswith("failed")


def test_a_prompt_brings_no_message_but_the_stages_own():
    errors = run_from_terminal([stage("fetch", "read x </dev/tty")]).stderr
    assert all(line.startswith("fetch: ") for line in errors.splitlines()), errors


def test_no_use_of_the_terminal_leaves_a_build_waiting():
    uses = ["head -n 1 /dev/tty", "stty -echo < /dev/tty"]
    places = ["{}", "cat; {}", "{} | cat", "({}) & wait", "trap '' TERM; {}", "exec >&- 2>&-; {}"]
    commands = [place.format(use) for use in uses for place in places]
    for command, state in states_of(commands):
        is_hidden = command.endswith(("| cat", "& wait"))  # The shell doesn't pass that failure on.
        assert state.startswith("done" if is_hidden else "failed with exit code"), (command, state)


def test_no_process_of_a_stage_waits_for_the_terminal_whatever_its_group():
    uses = ["head -n 1 /dev/tty", "stty -echo < /dev/tty"]
    groups = [
        "timeout 600 sh -c '{}'",
        "timeout --foreground 600 sh -c '{}'",
        "python3 -c \"import os; os.setpgid(0, 0); exit(os.system('{}') != 0)\"",
    ]
    places = ["{}", "cat; {} || exit", "{} & wait $!", "trap '' TTIN TTOU; {}"]
    commands = [place.format(g.format(use)) for use in uses for g in groups for place in places]
    for command, state in states_of(commands):
        assert state.startswith("failed"), (command, state)


def test_a_stage_ends_as_it_would_with_no_terminal():
    endings = {
        "test \"$(cat)\" = \"$(seq 3)\"": "done",
        "test $# = 0 -a $0 = /bin/sh -a ! -t 0 -a ! -e /dev/fd/9": "done",
        "exit 137": "failed with exit code 137",
        "kill -KILL $$": "killed by signal 9",
        "kill -HUP $$": "killed by signal 1",
        "(sleep 1; touch late) &": "done",
        "sleep 60 &": "failed: it left processes running, which were killed",
    }
    states = dict(states_of(list(endings)))
    assert states == endings and read("late") == b"", states


def test_a_quiet_stage_prints_no_errors():
    assert run_from_terminal([stage("cook", "true")]).stderr == ""


def test_many_stages_lose_their_terminals_at_once():
    states = states_of([f"cat; (sleep 0.5; touch {n}.late) &" for n in range(200)])
    assert {state for _, state in states} == {"done"} and len(glob("*.late")) == 200


def test_a_stage_that_is_only_paused_goes_on():
    pause = "(sleep 1; kill -CONT $$) & kill -STOP $$; wait; echo a"
    assert run_from_terminal([stage("cook", pause, output="out")]).returncode == 0
    assert read("out") == b"a\n"


run_cases(globals())
