#!/usr/bin/env python3
"""Saves outputs in a folder that has links, beside the build file and the history."""
import itertools
import json
import os

from builds import read, run, run_cases, stage


def saving_to(first, second):
    return [stage("a", "printf a", output=first), stage("b", "printf b", output=second)]


def test_an_output_does_not_replace_another_by_way_of_a_link():
    os.mkdir("out")
    os.symlink("out", "latest")
    result = run(saving_to("out/game", "latest/game"), code=2)
    assert result.stderr == "whenready: stage b: another stage has the same output\n"


def test_an_output_does_not_replace_the_build_file():
    result = run(saving_to("game", "build.json"), code=2)
    assert result.stderr == "whenready: stage b: its output would replace the build file\n"
    assert b"stages" in read("build.json")


def test_a_build_starts_exactly_if_no_file_would_be_lost():
    names = ["game", "here/game", "out/game", "latest/game", "out/new/game", "latest/new/game"]
    names += ["build.json", "here/build.json", "out/past", "here/latest/past"]
    for case, pair in enumerate(itertools.product(names, repeat=2)):
        os.makedirs(f"{case}/out")
        os.chdir(str(case))
        os.symlink("out", "latest")
        os.symlink(".", "here")
        files = {os.path.realpath(name) for name in [*pair, "build.json", "out/past"]}
        run(saving_to(*pair), "--history", "latest/past", code=0 if len(files) == 4 else 2)
        assert b"stages" in read("build.json"), pair
        if len(files) == 4:
            assert [read(name) for name in pair] == [b"a", b"b"], pair
            assert len(json.loads(read("out/past"))["entries"]) == 2, pair
        os.chdir("..")


run_cases(globals())
