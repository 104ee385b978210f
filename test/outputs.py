#!/usr/bin/env python3
"""Saves outputs in a folder that has links, beside the build file and the history."""
import os

from builds import read, run, run_cases, stage


def saving_to(first, second):
    return [stage("a", "printf a", output=first), stage("b", "printf b", output=second)]


def test_an_output_does_not_replace_another_by_way_of_a_link():
    os.mkdir("out")
    os.symlink("out", "latest")
    result = run(saving_to("out/game", "latest/game"), code=2)
    assert result.stderr == "whenready: stage b: another stage has the same output\n"


def test_an_output_does_not_replace_the_build_file():
    result = run(saving_to("game", "build.json"), code=2)
    assert result.stderr == "whenready: stage b: its output would replace the build file\n"
    assert b"stages" in read("build.json")


run_cases(globals())
