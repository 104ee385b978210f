#!/usr/bin/env python3
"""Asks about real runs, as they're stopped, paused and killed."""
import os
import signal
import time

from builds import ask, run_cases, stage, start, wait_for


def test_a_signal_fails_the_build_while_its_stages_are_still_stopping():
    with start([stage("cook", "trap '' TERM; touch started; sleep 60")]) as runner:
        wait_for(lambda: os.path.exists("started"))
        runner.send_signal(signal.SIGINT)
        wait_for(lambda: ask().returncode == 1)
        assert ask().stdout.endswith("-  running\nThe build FAILED.\n"), ask()
        time.sleep(0.3)
        runner.send_signal(signal.SIGINT)  # A second one doesn't wait for the stages.
        assert runner.wait(timeout=30) == -signal.SIGINT
    assert ask().returncode == 1


def test_a_signal_as_soon_as_there_is_a_status_fails_the_build():
    for _ in range(20):
        with start([stage("cook", "sleep 60")]) as runner:
            while not os.path.exists("status"):
                assert runner.poll() is None
            runner.terminate()
            assert runner.wait(timeout=30) == -signal.SIGTERM
        assert ask().returncode == 1, ask()
        os.remove("status")


def test_a_paused_run_is_lost_until_it_is_heard_from_again():
    with start([stage("cook", "sleep 60")]) as runner:
        wait_for(lambda: ask().returncode == 3)
        runner.send_signal(signal.SIGSTOP)
        time.sleep(10.1)
        assert ask().returncode == 4 and "last heard from at" in ask().stdout, ask()
        runner.send_signal(signal.SIGCONT)
        wait_for(lambda: ask().returncode == 3)


run_cases(globals())
