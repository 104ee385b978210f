#!/usr/bin/env python3
"""Forecasts builds of real commands. A stage is held until the status has been seen."""
import os
import re
import time
from pathlib import Path

from builds import launch, run, run_cases, stage, until, wait_for, write_build

# cook stops after its 40th record for as long as the file hold exists.
HOLD = until("test $n != 40 -o ! -e hold")
BUILD = [
    stage("scan", "seq 60"),
    stage("cook", f"while read n; do sleep 0.05; echo $n; echo $n; {HOLD}; done", "scan"),
    stage("audio", "grep 0$", "scan"),
    stage("pack", "sort", "cook", "audio"),
]


def status_while_held(*patterns):
    """Runs BUILD, and holds cook until one status has matched each pattern, in that order."""
    Path("hold").touch()
    write_build(BUILD)
    expected, shown = "(?s:.*)".join(patterns), Path("log").read_text
    with open("log", "w") as log, launch("build.json", "--every", "100ms", stdout=log) as runner:
        wait_for(
            lambda: re.search(expected, shown()), 60, pause=0.2, explain=lambda: shown()[-2000:]
        )
        assert "READY" not in shown()
        os.remove("hold")
        assert runner.wait(timeout=30) == 0


def test_a_first_run_is_unknown_because_of_its_hoarder():
    status_while_held(
        r"cook +4\d +80 +[12]\d  running, \w+ to \w+ left",
        r"Forecast: unknown, since pack has no history and no measurable progress",
    )


def test_a_second_run_is_forecast_until_it_stalls():
    run(BUILD)
    status_while_held(
        r"Forecast: between .*\nDecided by: scan > cook > pack",
        r"Forecast: unknown, since cook has stopped making progress",
    )


def test_a_first_run_with_a_long_last_step_is_not_promised_in_time():
    cook = "while read f; do sleep 0.05; echo $f; done; sleep 12; echo index"
    needed = time.strftime("%Y-%m-%dT%H:%M:%S", time.localtime(time.time() + 9))
    stages = [stage("scan", "seq 100"), stage("cook", cook, "scan")]
    log = run(stages, "--by", needed, "--every", "200ms").stdout
    assert "in time" not in log, log
    assert "Decided by: scan > cook\nNo history for cook, so it may take longer.\nNeeded by" in log


run_cases(globals())
