#!/usr/bin/env python3
"""Relays records between real commands, and compares what they saw with what was displayed."""
import os
import random
import signal
import subprocess
from pathlib import Path

from builds import last_row, launch, read, run, run_cases, stage, until, wait_for, write_build

ONCE_ARMED = until("test -e armed")


def terminate_once_written(path, stages):
    """Stops a build by SIGTERM, as soon as a stage has put something in that file."""
    write_build(stages)
    with launch("build.json", stdout=subprocess.PIPE, text=True) as runner:
        wait_for(lambda: os.path.exists(path) and read(path), runner=runner)
        runner.terminate()
        assert "READY" not in runner.communicate(timeout=30)[0]
    assert runner.returncode == -signal.SIGTERM


def test_any_bytes_pass_through_unchanged():
    data = random.Random(1).randbytes(3_000_000) + b"\r\n\n\xff no newline"
    Path("data").write_bytes(data)
    for separator, byte in [("newline", b"\n"), ("nul", b"\0")]:
        result = run(
            [
                stage("scan", "cat data"),
                stage("left", "cat", "scan", output="left"),
                stage("right", "cat /dev/stdin", "scan", output="out/right"),
            ],
            separator=separator,
        )
        assert read("left") == read("out/right") == data
        count = f"{data.count(byte) + 1:,}"
        assert last_row(result, "left") == last_row(result, "right") == [count, count, "done"]


def test_branches_that_write_at_once_are_merged_by_whole_records():
    # Some records are far longer than a pipe or a chunk of the spool.
    def branch(letter):
        script = f"for n in open(0): print(n.strip(), '{letter}' * (9 if int(n) % 500 else 700000))"
        return stage(letter, f'python3 -c "{script}"', "scan", output=letter)

    pack = stage("pack", "cat", "a", "b", "c", output="all")
    result = run([stage("scan", "seq 5000"), *map(branch, "abc"), pack])
    merged = read("all").splitlines()
    for letter in "abc":
        assert [r for r in merged if r.endswith(letter.encode())] == read(letter).splitlines()
    assert len(merged) == 15000 and last_row(result, "pack") == ["15,000", "15,000", "done"]


def test_stages_multiply_discard_and_hoard():
    result = run([
        stage("scan", "seq 1000"),
        stage("triple", "sed 'p;p'", "scan"),
        stage("tenth", "grep 0$", "scan"),
        stage("count", "wc -l", "triple", "tenth", output="count"),
    ])
    assert last_row(result, "triple") == ["1,000", "3,000", "done"]
    assert last_row(result, "tenth") == ["1,000", "100", "done"]
    assert last_row(result, "count") == ["3,100", "1", "done"] and read("count") == b"3100\n"


def test_two_unfinished_records_are_never_joined():
    stages = [stage("a", "printf a"), stage("b", "printf b"), stage("all", "cat", "a", "b")]
    assert "a and b both end without a newline" in run(stages, code=1).stdout


def test_a_stage_that_stops_reading_holds_nobody_up():
    result = run([
        stage("scan", "seq 500000"),
        stage("first", "head -n 1", "scan", output="first"),
        stage("count", "wc -l", "scan", output="count"),
        stage("idle", until("test -e count"), "scan"),
    ])
    assert read("first") == b"1\n" and read("count") == b"500000\n"
    assert last_row(result, "scan") == ["-", "500,000", "done"]


def test_the_count_follows_a_slow_stage_and_not_its_pipe():
    # All 1,000 records would fit in the pipe.
    slow = stage("slow", "read a; sleep 0.5; read b; sleep 0.5; exit 1", "scan")
    assert 2 <= int(last_row(run([stage("scan", "seq 1000"), slow], code=1), "slow")[0]) <= 3


def test_input_that_was_cut_short_never_ends():
    # The reader ignores SIGTERM, so it would have time to publish if its input were closed.
    result = run(
        [
            stage("scan", f"seq 3; {ONCE_ARMED}; exec >&-; exit 4"),
            stage("publish", "trap '' TERM; touch armed; cat; touch published", "scan"),
        ],
        code=1,
    )
    assert last_row(result, "scan") == ["-", "3", "failed with exit code 4"]
    assert last_row(result, "publish")[2] == "stopped" and not os.path.exists("published")


# It outlives SIGTERM, keeps what it gets, and publishes if its input ends.
PUBLISH = "trap '' TERM; touch armed; cat > got; touch published"


def test_input_that_cannot_be_merged_never_ends():
    halves = [stage(name, f"{ONCE_ARMED}; printf {name}") for name in "ab"]
    run([*halves, stage("publish", PUBLISH, "a", "b")], code=1)
    assert read("got") == b"" and not os.path.exists("published")


def test_input_that_a_signal_cut_short_never_ends_and_has_no_half_record():
    scan = stage("scan", r"printf 'whole\nhalf'; sleep 60")
    terminate_once_written("got", [scan, stage("publish", PUBLISH, "scan")])
    assert read("got") == b"whole\n" and not os.path.exists("published")


def test_closing_its_output_is_not_success():
    result = run([stage("late", "echo a; exec >&-; sleep 0.5; kill -9 $$", output="out")], code=1)
    assert last_row(result, "late") == ["-", "1", "killed by signal 9"]
    assert "READY" not in result.stdout and not os.path.exists("out")


def test_work_left_in_the_background_is_not_success():
    result = run([stage("early", "(sleep 60; echo a) &")], code=1)
    assert last_row(result, "early")[2] == "failed: it left processes running, which were killed"


def test_only_the_shells_own_exit_code_is_seen():
    # README.md warns of these. The shell exits with 0, and says nothing of its own children.
    for command in ["nosuchtool | sort", "(sleep 1; exit 3) &", "false; echo a"]:
        result = run([stage("cook", command)])
        assert last_row(result, "cook")[2] == "done" and "READY" in result.stdout


def test_a_failure_that_the_shell_passes_on_fails_the_build():
    # These are the remedies that README.md gives.
    for stages, code in [
        ([stage("cook", "nosuchtool"), stage("sort", "sort", "cook")], 127),
        ([stage("cook", "bash -o pipefail -c 'nosuchtool | sort'")], 127),
        ([stage("cook", "(sleep 1; exit 3) & wait $!")], 3),
        ([stage("cook", "false && echo a")], 1),
    ]:
        result = run(stages, code=1)
        assert last_row(result, "cook")[2] == f"failed with exit code {code}"
        assert "READY" not in result.stdout


def test_an_output_that_cannot_be_saved_fails_the_build():
    assert "READY" not in run([stage("scan", "mkdir out; seq 3", output="out")], code=1).stdout


def test_an_optional_stage_may_fail():
    result = run([
        stage("scan", "seq 3"),
        stage("thumbs", "exit 9", "scan", optional=True),
        stage("gallery", "cat", "thumbs", optional=True),
    ])
    assert last_row(result, "gallery (optional)")[2] == "stopped" and "READY" in result.stdout


def test_a_signal_stops_every_process():
    slow = stage("slow", "setsid sleep 60 & echo $! > new; mv new pid; wait")
    terminate_once_written("pid", [slow])
    assert not os.path.exists(f"/proc/{int(read('pid'))}")


run_cases(globals())
