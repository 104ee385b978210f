#!/usr/bin/env python3
"""Forecasts a real command that takes a while to start."""
import re
from pathlib import Path

from builds import run, run_cases, stage


def test_a_day_with_nothing_to_cook_allows_for_the_start_up_time():
    cook = "sleep 8; while read f; do sleep 0.05; echo $f; done"
    stages = [stage("scan", "cat list"), stage("cook", cook, "scan")]
    Path("list").write_text("asset\n" * 40)
    run(stages)
    run(stages)
    Path("list").write_text("")
    statuses = run(stages, "--every", "1s").stdout.split("\n\n")
    waiting = [text for text in statuses if re.search(r"scan .* done\ncook .* running", text)]
    assert waiting and not any("unknown" in text for text in waiting), waiting
    assert int(re.search(r"to (\d+)s left", waiting[0])[1]) >= 5, waiting


run_cases(globals())
