#!/usr/bin/env python3
"""Stops stages that print as they clean up."""
import os
import time
from pathlib import Path

from builds import last_row, run, run_cases, stage


def on_term(cleanup, name="cook", *inputs, **more):
    """A stage that makes NAME.armed once it's ready to be stopped."""
    command = f"trap '{cleanup}' TERM; sleep 60 & touch {name}.armed; wait"
    return stage(name, command, *inputs, **more)


def fail_once(condition, name="sign", **more):
    return stage(name, f"until {condition}; do sleep 0.05; done; exit 3", **more)


SIGN = fail_once("test -e cook.armed")


def test_a_cleanup_that_prints_more_than_a_pipe_holds_is_finished():
    os.mkdir("scratch")
    for n in range(5000):
        Path(f"scratch/{n}").touch()
    Path("license.lock").touch()
    cook = on_term("rm -rv scratch; rm license.lock; exit 0", output="game.pak")
    start = time.monotonic()
    result = run([cook, SIGN], code=1)
    assert not any(map(os.path.exists, ["scratch", "license.lock", "game.pak"]))
    assert last_row(result, "cook") == ["-", "0", "stopped"] and time.monotonic() - start < 5


def test_its_messages_are_passed_on():
    result = run([on_term("echo license not released >&2; exit 1"), SIGN], "--quiet", code=1)
    assert (result.stdout, result.stderr) == ("", "cook: license not released\n")


run_cases(globals())
