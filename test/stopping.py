#!/usr/bin/env python3
"""Stops stages that print as they clean up."""
import os
import signal
import time
from contextlib import nullcontext
from pathlib import Path
from subprocess import DEVNULL, PIPE

from builds import (
    ask, last_row, launch, on_terminal, read, run, run_cases, stage, start, until, wait_for,
    write_build,
)


def awaiting_term(cleanup, name):
    """A shell line that makes NAME.armed once it's ready to be stopped."""
    return f"trap '{cleanup}' TERM; sleep 60 & touch {name}.armed; wait"


def on_term(cleanup, name="cook", *inputs, **more):
    return stage(name, awaiting_term(cleanup, name), *inputs, **more)


def fail_once(condition, name="sign", **more):
    return stage(name, f"{until(condition)}; exit 3", **more)


SIGN = fail_once("test -e cook.armed")


def test_a_cleanup_that_prints_more_than_a_pipe_holds_is_finished():
    os.mkdir("scratch")
    for n in range(5000):
        Path(f"scratch/{n}").touch()
    Path("license.lock").touch()
    cook = on_term("rm -rv scratch; rm license.lock; exit 0", output="game.pak")
    began = time.monotonic()
    result = run([cook, SIGN], code=1)
    assert not any(map(os.path.exists, ["scratch", "license.lock", "game.pak"]))
    assert last_row(result, "cook") == ["-", "0", "stopped"] and time.monotonic() - began < 5


def test_its_messages_are_passed_on():
    result = run([on_term("echo license not released >&2; exit 1"), SIGN], "--quiet", code=1)
    assert (result.stdout, result.stderr) == ("", "cook: license not released\n")


# Each cleanup, and the lines that it prints on standard error after "stopping", which it finishes.
NUMBERS = [str(n) for n in range(1, 30001)]
CLEANUPS = {
    "out": ("seq 100000", []),
    "errors": ("seq 30000 >&2", NUMBERS),
    "both": ("seq 100000 & seq 30000 >&2; wait $!", NUMBERS),
    "unended": ("head -c 1000000 /dev/zero; printf last >&2", ["last"]),
    "closed": ("exec >&- 2>&-; sleep 1", []),
    "slow": ("sleep 2; seq 100000; echo late >&2", ["late"]),
}
NAMES = [*CLEANUPS, "orphan"]
ALL_ARMED = "test " + " -a ".join(f"-e {name}.armed" for name in NAMES)


def cleaners(*inputs, **more):
    def cleaning(name, cleanup):
        return awaiting_term(f"echo ping >&2; {cleanup}; touch {name}.clean", name)

    lines = {name: cleaning(name, cleanup) for name, (cleanup, _) in CLEANUPS.items()}

    # This one's shell exits at once, and leaves the cleanup to a process of its own.
    lines["orphan"] = f"({cleaning('orphan', 'seq 100000')}); exit"
    return [stage(name, f"printf stop >&2; {lines[name]}", *inputs, **more) for name in NAMES]


def test_however_a_stage_is_stopped_its_cleanup_finishes_and_only_its_messages_are_kept():
    halves = [stage(name, f"{until(ALL_ARMED)}; printf a") for name in "ab"]
    scan = fail_once(ALL_ARMED, "scan", optional=True)
    ways = [
        ([*cleaners(), fail_once(ALL_ARMED)], None, 1),
        ([stage("pack", "true"), scan, *cleaners("scan", optional=True)], None, 0),
        ([*halves, *cleaners("a", "b")], None, 1),  # The runner can't merge their input.
        *[(cleaners(), kind, -kind) for kind in [signal.SIGINT, signal.SIGTERM, signal.SIGHUP]],
    ]
    for way, (stages, kind, code) in enumerate(ways):
        place = on_terminal() if way % 2 else nullcontext({})
        with place as options, start(stages, stderr=PIPE, text=True, **options) as runner:
            wait_for(lambda: all(os.path.exists(f"{name}.armed") for name in NAMES))
            if kind:
                runner.send_signal(kind)
            messages = runner.communicate(timeout=30)[1].splitlines()
        assert runner.returncode == code, way
        table = ask()
        for name in NAMES:
            assert os.path.exists(f"{name}.clean"), (way, name)
            os.remove(f"{name}.clean")
            os.remove(f"{name}.armed")
            shown = [line.partition(": ")[2] for line in messages if line.startswith(f"{name}: ")]
            assert shown == ["stopping", *CLEANUPS.get(name, ("", []))[1]], (way, name, shown[:3])
            assert last_row(table, f"{name} (optional)" if code == 0 else name)[1] == "0"


def test_a_flood_gets_five_seconds_and_holds_up_no_other_cleanup():
    # The last time, nobody reads the messages until the flood has been killed.
    for flood, errors in [("yes", DEVNULL), ("yes >&2", DEVNULL), ("yes >&2", PIPE)]:
        stages = [
            on_term(f"echo $$ > pid; {flood}"),
            on_term("sleep 1; seq 100000; touch clean", "pack"),
            fail_once("test -e cook.armed -a -e pack.armed"),
        ]
        with start(stages, stderr=errors) as runner:
            wait_for(lambda: os.path.exists("pid") and read("pid"))
            wait_for(lambda: not os.path.exists(f"/proc/{int(read('pid'))}"))
            lasted = time.time() - os.path.getmtime("pid")
            runner.communicate(timeout=30)
        assert runner.returncode == 1 and 4 < lasted < 8, (flood, lasted)
        for file in ["clean", "pid", "cook.armed", "pack.armed"]:
            os.remove(file)


def test_messages_take_turns_when_their_reader_is_slow():
    stages = [
        on_term("yes >&2"),
        on_term("yes >&2", "bake"),
        on_term("sleep 0.5; seq 40000 >&2; touch clean", "pack"),
        fail_once("test -e cook.armed -a -e bake.armed -a -e pack.armed"),
    ]
    with start(stages, stderr=PIPE) as runner:
        while runner.stderr.read1(65536):
            time.sleep(0.005)
    assert os.path.exists("clean")


def test_a_log_gets_the_messages_in_order_and_escaped_like_any_others():
    cook = r"printf 'a\033[2J\n' >&2; " + awaiting_term(r'printf "b\033[2J\n" >&2', "cook")
    write_build([stage("cook", cook), SIGN])
    with open("log", "w") as log, launch("build.json", stdout=log, stderr=log) as runner:
        assert runner.wait(timeout=30) == 1
    lines = read("log").decode().splitlines()
    assert [line for line in lines if "cook: " in line] == [r"cook: a\x1b[2J", r"cook: b\x1b[2J"]
    assert lines[0].startswith("Stage") and lines[-1] == "The build FAILED."


def test_the_exit_code_is_the_same_if_the_messages_are_lost():
    scan = fail_once("test -e cook.armed", "scan", optional=True)
    cook = on_term("seq 100000 >&2; touch clean", "cook", "scan", optional=True)
    with start([stage("pack", "true"), scan, cook], stderr=PIPE) as runner:
        runner.stderr.close()
        assert runner.wait(timeout=30) == 0 and os.path.exists("clean")


run_cases(globals())
