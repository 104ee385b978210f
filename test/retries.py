#!/usr/bin/env python3
"""Retries real commands, and counts their tries."""
import os
import signal
import subprocess
import time
from contextlib import nullcontext
from pathlib import Path

from builds import (
    call, last_row, on_terminal, read, run, run_cases, stage, start, until, wait_for, write_build
)

COUNT = "echo x >> tries"
TRY = "$(wc -l < tries)"
ONCE_TRIED = until("test -e tries")


def tries():
    return read("tries").count(b"\n") if os.path.exists("tries") else 0


def test_the_third_try_makes_it_done():
    scan = stage("scan", f"{COUNT}; test {TRY} -ge 3 || exit 75; seq 3", retries=9)
    result = run([scan, stage("pack", 'test "$(cat)" = "$(seq 3)"', "scan")], "--quiet")
    assert tries() == 3 and result.stdout == "" and result.stderr.splitlines() == [
        f"whenready: scan failed with exit code 75, so it's starting try {n} of 10." for n in [2, 3]
    ]


def test_a_stage_that_was_killed_is_retried_with_or_without_a_terminal():
    write_build([stage("sign", "test -e tried || { touch tried; kill -9 $$; }", retries=1)])
    for place in [nullcontext({}), on_terminal()]:
        with place as options:
            result = call("build.json", **options)
        notice = "whenready: sign was killed by signal 9, so it's starting try 2 of 2.\n"
        assert result.returncode == 0 and result.stderr == notice
        os.remove("tried")


def test_ten_retries_are_refused():
    result = run([stage("sign", COUNT, retries=10)], code=2)
    assert "retries" in result.stderr and result.stdout == "" and tries() == 0


def test_a_stage_that_the_runner_stopped_is_not_retried():
    cook = stage("cook", f"trap 'exit 1' TERM; {COUNT}; sleep 8 & wait", retries=3)
    result = run([cook, stage("scan", f"{ONCE_TRIED}; exit 2")], code=1)
    assert tries() == 1 and last_row(result, "cook")[2] == "stopped" and result.stderr == ""


def test_no_other_kind_of_failure_is_retried():
    halves = [stage(name, f"{ONCE_TRIED}; printf {name}") for name in "ab"]
    for stages in [
        [stage("cook", f"{COUNT}; mkdir out", output="out", retries=3)],
        [stage("cook", f"{COUNT}; sleep 60 &", retries=3)],
        [*halves, stage("cook", f"{COUNT}; cat", "a", "b", retries=3)],
    ]:
        result = run(stages, code=1)
        assert tries() == 1 and last_row(result, "cook")[2].startswith("failed: "), result
        os.remove("tries")


def test_a_retry_does_not_overlap_what_the_failed_try_left_running():
    leftover = "sleep 1; echo junk; echo a > late"
    cook = f"test -e tried && exec cat late; touch tried; ({leftover}) & exit 1"
    run([stage("cook", cook, output="out", retries=1)])
    assert read("out") == b"a\n"


def test_no_retry_starts_when_a_signal_and_a_failure_come_together():
    # The runner is paused meanwhile, so it learns of both at once.
    cook = stage("cook", f"{COUNT}; {until('test -e go', pause=0.01)}; exit 1", retries=9)
    for _ in range(10):
        with start([cook], stderr=subprocess.PIPE) as runner:
            wait_for(lambda: tries() == 1)
            runner.send_signal(signal.SIGSTOP)
            Path("go").touch()
            time.sleep(0.2)
            runner.terminate()
            runner.send_signal(signal.SIGCONT)
            assert runner.communicate(timeout=30)[1] == b""
            assert runner.returncode == -signal.SIGTERM and tries() == 1
        os.remove("go")
        os.remove("tries")


def test_millions_of_records_are_replayed_and_no_failed_try_leaks():
    # Nine tries print more than the one that succeeds, and stop in the middle of a record.
    junk = f"head -n {TRY}00000; head -c 20000000 /dev/zero"
    cook = f"{COUNT}; test {TRY} = 10 && exec cat; {junk}; exit 1"
    result = run([
        stage("scan", "seq 2000000", output="list"),
        stage("cook", cook, "scan", output="cooked", retries=9),
        stage("pack", "cat", "cook", output="packed"),
    ])
    assert read("list") == read("cooked") == read("packed") and tries() == 10
    assert last_row(result, "cook") == last_row(result, "pack") == ["2,000,000"] * 2 + ["done"]


def test_many_stages_are_retried_at_once():
    names = [f"cook{n}" for n in range(50)]
    cook = "echo x >> {0}; cat; test $(wc -l < {0}) = 4"
    cooks = [stage(name, cook.format(name), "scan", retries=5) for name in names]
    result = run([stage("scan", "seq 100"), *cooks, stage("all", "sort -n", *names, output="all")])
    assert read("all") == b"".join(b"%d\n" % n * 50 for n in range(1, 101))
    assert all(read(name) == b"x\n" * 4 for name in names)
    assert len(result.stderr.splitlines()) == 150


run_cases(globals())
