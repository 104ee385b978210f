#!/usr/bin/env python3
"""Runs builds whose status and messages can't be shown, and looks at their exit codes."""
import contextlib
import fcntl
import itertools
import os
import pty
import socket
import struct
import termios
import time
from concurrent.futures import ThreadPoolExecutor
from subprocess import DEVNULL, PIPE

from builds import launch, run_cases, stage, until, write_build

TERMINAL = {**os.environ, "TERM": "xterm"}


def test_a_ready_build_exits_with_0_after_its_terminal_has_gone():
    write_build([stage("cook", until("test -e gone") + "; sleep 1")])
    screen, terminal = pty.openpty()  # It isn't the controlling terminal, so it sends no signal.
    with launch("build.json", stdout=terminal, stderr=terminal, env=TERMINAL) as runner:
        os.close(terminal)
        os.read(screen, 1)
        os.close(screen)
        open("gone", "w").close()
        assert runner.wait(timeout=30) == 0, runner.returncode


def test_the_build_waits_for_whoever_reads_its_messages():
    write_build([stage("cook", "seq 200000 >&2; touch cooked")])
    with launch("build.json", stdout=DEVNULL, stderr=PIPE) as runner:
        time.sleep(1)
        assert not os.path.exists("cooked")
        assert runner.communicate(timeout=60)[1].count(b"\n") == 200000 and runner.returncode == 0


def pipe():
    reading_end, writing_end = os.pipe()
    fcntl.fcntl(writing_end, fcntl.F_SETPIPE_SZ, 4096)
    return reading_end, writing_end


def large_terminal():
    screen, terminal = pty.openpty()
    fcntl.ioctl(terminal, termios.TIOCSWINSZ, struct.pack("4H", 100, 2000, 0, 0))
    return screen, terminal


def socket_pair():
    return [end.detach() for end in socket.socketpair()]


def full_disk():
    return os.open("/dev/null", os.O_RDONLY), os.open("/dev/full", os.O_WRONLY)


def read_to_end(fd):
    with contextlib.suppress(OSError):  # A terminal ends with an error.
        while os.read(fd, 65536):
            pass


def exit_code(build, channel, streams, pause, is_read):
    """The watcher reads nothing for `pause` seconds, and then reads everything or goes away."""
    theirs, ours = channel()
    options = {"stdout": DEVNULL, "stderr": DEVNULL}
    options.update(dict.fromkeys(streams, ours))
    with launch(build, "--every", "100ms", env=TERMINAL, **options) as runner:
        os.close(ours)
        time.sleep(pause)
        if is_read:
            read_to_end(theirs)
        os.close(theirs)
        return runner.wait(timeout=60)


def test_the_exit_code_is_the_builds_whoever_is_watching():
    # The long names make a table that's too large to be written at once.
    for code in [0, 1]:
        stages = [stage(letter * 1000, "echo a >&2; sleep 1; echo b >&2") for letter in "abcde"]
        write_build([*stages, stage("last", f"sleep 2; exit {code}")])
        os.rename("build.json", f"{code}.json")

    channels = [pipe, large_terminal, socket_pair, full_disk]
    streams = [["stdout"], ["stderr"], ["stdout", "stderr"]]
    watchers = list(itertools.product(channels, streams, [0, 0.5, 6], [False, True]))
    with ThreadPoolExecutor(len(watchers)) as pool:
        for code in [0, 1]:
            codes = pool.map(lambda watcher: exit_code(f"{code}.json", *watcher), watchers)
            wrong = [(watcher, got) for watcher, got in zip(watchers, codes) if got != code]
            assert not wrong, wrong


run_cases(globals())
