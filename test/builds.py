"""Helpers for the scripts here, which run the built program, $PROGRAM, in an empty folder."""
import contextlib
import fcntl
import json
import os
import pty
import re
import subprocess
import termios
import time
from pathlib import Path

PROGRAM = os.environ["PROGRAM"]


def stage(name, command, *inputs, **more):
    return {"name": name, "run": command, "from": list(inputs), **more}


def until(condition, pause=0.05):
    """A shell line, for a stage's command, that waits until another succeeds."""
    return f"until {condition}; do sleep {pause}; done"


def write_build(stages, **more):
    Path("build.json").write_text(json.dumps({"stages": stages, **more}))


def call(*arguments, timeout=30, **options):
    """Runs the program to its end, and keeps what it prints."""
    command = [PROGRAM, *arguments]
    return subprocess.run(command, capture_output=True, text=True, timeout=timeout, **options)


@contextlib.contextmanager
def launch(*arguments, **options):
    """Starts the program, and kills it if it outlasts the block."""
    runner = subprocess.Popen([PROGRAM, *arguments], **options)
    try:
        yield runner
    finally:
        runner.kill()
        runner.wait()


def run(stages, *options, code=0, **more):
    write_build(stages, **more)
    result = call("build.json", *options, timeout=100)
    assert result.returncode == code, result
    return result


def start(stages, status="status", **options):
    """Launches a quiet run that publishes its status."""
    write_build(stages)
    return launch("build.json", "--status", status, "--quiet", **options)


def ask(*options, status="status", **more):
    return call("--ask", status, *options, **more)


def wait_for(is_true, seconds=30, pause=0.02, runner=None, explain=lambda: "it never happened"):
    """Fails if that takes too long, or if `runner` is given and exits first."""
    end = time.monotonic() + seconds
    while not is_true():
        assert time.monotonic() < end, explain()
        assert runner is None or runner.poll() is None, runner
        if pause:
            time.sleep(pause)


@contextlib.contextmanager
def on_terminal():
    """Gives the options that start a program from a new terminal. Nothing is ever typed."""
    keyboard, terminal = pty.openpty()
    try:
        yield {
            "stdin": terminal,
            "start_new_session": True,
            "preexec_fn": lambda: fcntl.ioctl(0, termios.TIOCSCTTY, 0),
        }
    finally:
        os.close(keyboard)
        os.close(terminal)


def last_row(result, name):
    """A stage's counts in and out, and its state, in the last table that was printed."""
    rows = [re.split(r"  +", line) for line in result.stdout.splitlines()]
    return [[row[1], row[2], row[4]] for row in rows if row[0] == name][-1]


def read(path):
    return Path(path).read_bytes()


def run_cases(cases):
    """Runs each function whose name begins with test_, in a folder of its own."""
    for name, case in list(cases.items()):
        if name.startswith("test_"):
            os.mkdir(name)
            os.chdir(name)
            case()
            os.chdir("..")
