#!/usr/bin/env python3
"""Kills the runner in the middle of a build, and looks at what its stages did next."""
import itertools
import os
import signal
import time
from contextlib import nullcontext
from glob import glob
from pathlib import Path
from subprocess import DEVNULL

from builds import launch, on_terminal, run_cases, stage, wait_for, write_build


def living_processes():
    """The parent of each. A process is named by its ID and its start time, since IDs are reused."""
    parents = {}
    for pid in filter(str.isdigit, os.listdir("/proc")):
        try:
            fields = Path(f"/proc/{pid}/stat").read_bytes().rpartition(b")")[2].split()
        except OSError:
            continue
        if fields[0] != b"Z":
            parents[int(pid), fields[19]] = int(fields[1])
    return parents


def descendants(pid, parents):
    children = {process for process, parent in parents.items() if parent == pid}
    return children.union(*(descendants(child, parents) for child, _ in children))


def kill_build(kill, is_under_way, **options):
    """Returns once none of the build's processes is left, which mustn't take over ten seconds."""
    options = {"start_new_session": True, "stdout": DEVNULL, "stderr": DEVNULL, **options}
    with launch("build.json", **options) as runner:
        wait_for(is_under_way)
        processes = descendants(runner.pid, living_processes())
        kill(runner.pid)
        runner.wait(timeout=10)
    wait_for(lambda: processes.isdisjoint(living_processes()), 10)


def test_killing_the_runner_does_not_publish_half_a_build():
    write_build([
        stage("scan", "echo a; sleep 20; echo b"),
        stage("ship", "while read f; do : > armed; done; echo yes > published", "scan"),
    ])
    for _ in range(15):
        kill_build(lambda pid: os.kill(pid, signal.SIGKILL), Path("armed").exists)
        assert not os.path.exists("published")
        os.remove("armed")


# Each makes NAME.armed once it has begun to read, and NAME.published once it has stopped.
READ = "while read f; do : > NAME.armed; done; : > NAME.published"
READERS = [
    READ,
    f"trap '' HUP INT TERM PIPE; {READ}",
    f"cat | ({READ})",
    f"exec 3<&0; ({READ}) <&3 & wait",
    f"timeout 60 sh -c '{READ}'; exit",
    f"setsid sh -c '{READ}'; exit",
    "read f; : > NAME.armed; cat; : > NAME.published",
    "read f; : > NAME.armed; cat >&2; : > NAME.published",
]
SUPPLIERS = {
    "whole": "echo a",
    "idle": "echo a; sleep 60",
    "closed": "echo a; exec >&-; sleep 60",
    "busy": "while echo a; do sleep 0.001; done",
}


def test_however_the_runner_dies_no_reader_takes_part_of_its_input_for_all():
    supplies = [["idle"], ["closed"], ["busy"], ["whole", "idle"]]
    readers = {f"s{n}": pair for n, pair in enumerate(itertools.product(READERS, supplies))}
    stages = [stage(name, command) for name, command in SUPPLIERS.items()]
    for name, (command, inputs) in readers.items():
        stages.append(stage(name, command.replace("NAME", name), *inputs))
    write_build(stages)
    signals = [signal.SIGKILL, signal.SIGUSR1, signal.SIGTERM]
    places = [lambda: nullcontext({}), on_terminal]
    for send, kind, place in itertools.product([os.kill, os.killpg], signals, places):
        with place() as options:
            kill_build(
                lambda pid: send(pid, kind), lambda: len(glob("*.armed")) == len(readers), **options
            )
        assert [readers[Path(file).stem] for file in glob("*.published")] == [], (send, kind)
        for file in glob("*.armed"):
            os.remove(file)


def test_a_kill_while_the_stages_are_being_stopped_leaves_nothing():
    def term_then_kill(pid):
        os.kill(pid, signal.SIGTERM)
        time.sleep(1)
        os.kill(pid, signal.SIGKILL)

    # The shell exits at SIGTERM, and the reader that it started goes on.
    ship = f"(trap '' TERM; {READ}); exit"
    write_build([stage("scan", SUPPLIERS["idle"]), stage("ship", ship, "scan")])
    kill_build(term_then_kill, Path("NAME.armed").exists)
    assert not os.path.exists("NAME.published")


def test_the_runners_death_does_not_break_a_pipeline_inside_a_stage():
    # If nothing were left to read what the tool prints, SIGPIPE would end its part of the pipeline.
    for stream in [1, 2]:
        tool = "while read f; do echo $f; echo $f >&3; done"
        cook = f"exec 3>&{stream}; {tool} | ({READ})"
        write_build([stage("scan", "seq 1000000; sleep 60"), stage("cook", cook, "scan")])
        for _ in range(50):
            kill_build(lambda pid: os.kill(pid, signal.SIGKILL), Path("NAME.armed").exists)
            assert not os.path.exists("NAME.published"), stream
            os.remove("NAME.armed")


run_cases(globals())
