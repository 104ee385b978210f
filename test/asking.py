#!/usr/bin/env python3
"""Asks about real runs, from elsewhere, and as they overlap or are stopped."""
import json
import os
import signal
import time
from concurrent.futures import ThreadPoolExecutor
from contextlib import ExitStack

from builds import ask, launch, run, run_cases, stage, start, wait_for, write_build


def test_an_ask_works_from_any_folder_and_by_way_of_links():
    run([stage("cook", "true")], "--status", "status")
    status, expected = os.path.abspath("status"), ask().stdout
    for folder in ["home", "gone"]:
        os.mkdir(folder)
    os.symlink("..", "home/builds")
    os.symlink(status, "home/today")
    for folder, path in [("/", status), ("home", "builds/status"), ("home", "today")]:
        result = ask(status=path, cwd=folder, env={**os.environ, "TMPDIR": "/missing"})
        assert (result.returncode, result.stdout, result.stderr) == (0, expected, ""), result
    assert ask(status=status, cwd="gone", preexec_fn=lambda: os.rmdir("../gone")).stdout == expected
    assert sorted(os.listdir("home")) == ["builds", "today"]


def test_times_are_in_the_askers_zone():
    run([stage("cook", "true")], "--status", "status", "--by", "2099-01-01T09:00Z")
    result = ask(env={**os.environ, "TZ": "JST-9"})
    started = time.gmtime(json.loads(ask("--json").stdout)["started"] + 9 * 3600)
    assert time.strftime(" %H:%M:%S.\nStage", started) in result.stdout, result
    assert result.stdout.endswith("Needed by 2099-01-01 18:00:00: in time.\n"), result


def test_a_pipe_or_a_huge_file_is_refused_at_once():
    os.mkfifo("pipe")
    with open("huge", "wb") as file:
        file.truncate(1 << 40)
    for path in ["pipe", "huge", "/dev/zero"]:
        result = ask("--json", status=path)
        assert result.returncode == 2 and result.stdout == "" and path in result.stderr, result
    os.remove("huge")


def test_askers_never_see_an_earlier_run_while_runs_overlap():
    started = []  # Each run is listed once its stage has begun.

    def keep_asking():
        while len(started) < 12:
            at_least = len(started) - 1
            told = json.loads(ask("--json").stdout)
            if at_least >= 0:
                number = int(told["build"])
                assert number >= at_least and told["stages"][0]["name"] == f"s{number}", told

    with ExitStack() as stack, ThreadPoolExecutor(3) as pool:
        askers = [pool.submit(keep_asking) for _ in range(3)]
        runners = []
        try:
            for n in range(12):
                write_build([stage(f"s{n}", f"touch began{n}; sleep {n % 4 * 0.3}; exit {n % 2}")])
                os.rename("build.json", str(n))
                runners.append(stack.enter_context(launch(str(n), "--status", "status", "--quiet")))
                wait_for(lambda: os.path.exists(f"began{n}"))
                started.append(n)
                time.sleep(0.1)
        finally:
            started.extend([0] * (12 - len(started)))
        for asker in askers:
            asker.result()
        assert [runner.wait(timeout=30) for runner in runners] == [0, 1] * 6
    assert ask().returncode == 1 and ask().stdout.startswith("11, "), ask()


def test_a_signal_fails_the_build_while_its_stages_are_still_stopping():
    with start([stage("cook", "trap '' TERM; touch started; sleep 60")]) as runner:
        wait_for(lambda: os.path.exists("started"))
        runner.send_signal(signal.SIGINT)
        wait_for(lambda: ask().returncode == 1)
        assert ask().stdout.endswith("-  running\nThe build FAILED.\n"), ask()
        time.sleep(0.3)
        runner.send_signal(signal.SIGINT)  # A second one doesn't wait for the stages.
        assert runner.wait(timeout=30) == -signal.SIGINT
    assert ask().returncode == 1


def test_a_signal_as_soon_as_there_is_a_status_fails_the_build():
    for _ in range(20):
        with start([stage("cook", "sleep 60")]) as runner:
            wait_for(lambda: os.path.exists("status"), pause=0, runner=runner)
            runner.terminate()
            assert runner.wait(timeout=30) == -signal.SIGTERM
        assert ask().returncode == 1, ask()
        os.remove("status")


def test_a_paused_run_is_lost_until_it_is_heard_from_again():
    with start([stage("cook", "sleep 60")]) as runner:
        wait_for(lambda: ask().returncode == 3)
        runner.send_signal(signal.SIGSTOP)
        time.sleep(10.1)
        assert ask().returncode == 4 and "last heard from at" in ask().stdout, ask()
        runner.send_signal(signal.SIGCONT)
        wait_for(lambda: ask().returncode == 3)


run_cases(globals())
