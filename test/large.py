#!/usr/bin/env python3
"""Runs a build with many records, and one with many stages."""
import json
import os

from builds import ask, last_row, read, run, run_cases, stage


def test_twenty_million_records():
    result = run([
        stage("scan", "seq 10000000"),
        stage("left", "cat", "scan"),
        stage("right", "cat", "scan"),
        stage("count", "wc -l", "left", "right", output="count"),
    ])
    assert read("count") == b"20000000\n"
    assert last_row(result, "count") == ["20,000,000", "1", "done"]


def test_a_hundred_branches():
    names = [f"cook{n}" for n in range(100)]
    cooks = [stage(name, "cat", "scan") for name in names]
    for _ in range(2):  # The second run has history to forecast from.
        result = run([stage("scan", "seq 1000"), *cooks, stage("count", "wc -l", *names)])
        assert last_row(result, "count") == ["100,000", "1", "done"]


def test_the_status_is_published_while_a_thousand_stages_start():
    cooks = [stage(f"cook{n}", "true") for n in range(1000)]
    stages = [stage("first", "cat status > first"), *cooks, stage("last", "cat status > last")]
    run(stages, "--status", "status", "--quiet")
    took = os.path.getmtime("last") - os.path.getmtime("first")
    assert took < 2 or read("first") != read("last"), took
    assert [row["state"] for row in json.loads(ask("--json").stdout)["stages"]] == ["done"] * 1002


run_cases(globals())
