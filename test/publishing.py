#!/usr/bin/env python3
"""Publishes a build's status in real folders, beside links and files that mustn't be lost."""
import contextlib
import fcntl
import itertools
import os
import shutil
import socket
import subprocess

from builds import ask, call, read, run, run_cases, stage, start, until, wait_for

MARKER = [stage("a", "touch started")]


def expect_refusal(path, *options, stages=MARKER):
    result = run(stages, "--status", path, *options, code=2)
    assert path in result.stderr and result.stdout == "", result
    assert not os.path.exists("started"), path


def test_a_path_that_cannot_hold_a_status_is_refused():
    os.mkdir("folder")
    os.mkfifo("pipe")
    os.symlink("loop", "loop")
    with open("huge", "wb") as file:
        file.truncate(1 << 40)
    for path in ["folder", "missing/status", "pipe", "loop", "huge", "/dev/null", "/proc/status"]:
        expect_refusal(path)
    assert sorted(os.listdir()) == ["build.json", "folder", "huge", "loop", "pipe"]
    os.remove("huge")


def test_a_link_cannot_lead_the_status_out_of_the_current_folder():
    os.symlink("/dev/shm", "shared")
    expect_refusal("shared/whenready-test.status")


def test_a_build_starts_exactly_if_its_status_has_a_file_of_its_own():
    names = ["build.json", "here/build.json", "past", "../past", "out/game", "latest/game", "new"]
    names += ["to_past", "to_game", "to_free", "free", "../free", "./out/../past"]
    histories = ["past", "../past", "to_past"]
    for case, (name, history) in enumerate(itertools.product(names, histories)):
        os.makedirs(f"{case}/work/out")
        os.chdir(f"{case}/work")
        links = {"latest": "out", "here": ".", "to_past": "past", "to_game": "out/game"}
        for link, target in {**links, "to_free": "free"}.items():
            os.symlink(target, link)
        stages = [*MARKER, stage("b", ":", output="out/game"), stage("c", ":", output="new/c")]
        needed = ["build.json", history, "out/game", "new"]
        if os.path.realpath(name) in map(os.path.realpath, needed):
            expect_refusal(name, "--history", history, stages=stages)
            assert "build.json" in name or not os.path.exists(name), name
        else:
            result = run(stages, "--status", name, "--history", history)
            assert result.stderr == "" and b"ready" in read(name), result
        os.chdir("../..")


def test_any_refused_run_leaves_the_status_as_it_was():
    run([stage("a", "true")], "--status", "status")
    before = read("status")
    run([stage("a", "")], "--status", "status", code=2)
    run([stage("a", "true", output="build.json")], "--status", "status", code=2)
    for options in [["--by", "noon"], ["--every", "0s"], ["--history", "status"]]:
        run(MARKER, "--status", "status", *options, code=2)
    no_room = {**os.environ, "TMPDIR": os.path.abspath("missing")}
    assert call("build.json", "--status", "status", env=no_room).returncode == 2
    assert read("status") == before


def test_the_status_is_there_before_any_stage_starts():
    run([stage("a", "test -s status")], "--status", "status")


@contextlib.contextmanager
def in_trouble(errors, last_words="true"):
    """Runs a build whose status loses its folder. It relays a record once that's been noticed."""
    os.mkdir("board")
    scan = stage("scan", until("test -e gone") + "; sleep 1.5; echo a")
    pack = stage("pack", f"cat; {last_words}", "scan", output="game")
    with start([scan, pack], "board/s", stderr=errors) as runner:
        wait_for(lambda: os.path.exists("board/s"))
        os.rename("board", "gone")
        wait_for(lambda: os.path.exists("game"))
        yield
        assert runner.wait(timeout=30) == 0 and read("game") == b"a\n"
    shutil.rmtree("gone")
    os.remove("game")


def test_trouble_is_reported_once_in_a_log_file():
    with open("log", "w") as log:
        print("earlier", file=log, flush=True)
        with in_trouble(log, "echo later >&2"):
            pass
    earlier, report, later = read("log").splitlines()
    assert (earlier, later) == (b"earlier", b"pack: later") and b"saved in board/s" in report


def test_reporting_trouble_to_a_full_pipe_holds_up_no_stage():
    for theirs, ours in [os.pipe(), [end.detach() for end in socket.socketpair()]]:
        os.set_blocking(ours, False)
        with contextlib.suppress(BlockingIOError):
            while os.write(ours, b"." * 4096):
                pass
        os.set_blocking(ours, True)
        with in_trouble(ours):
            assert os.get_blocking(ours)
            os.close(ours)
            with open(theirs, "rb") as messages:
                assert messages.read().count(b"wasn't saved in board/s") == 1


def test_trouble_leaves_the_exit_code_alone_if_its_report_is_lost():
    theirs, ours = os.pipe()
    os.close(theirs)
    for errors in [ours, os.open("/dev/full", os.O_WRONLY), subprocess.DEVNULL]:
        with in_trouble(errors):
            pass


def test_a_reader_that_locks_the_file_holds_up_no_stage():
    with start([stage("scan", "sleep 1; echo a", output="game")]) as runner:
        wait_for(lambda: os.path.exists("status"))
        with open("status") as status:
            fcntl.flock(status, fcntl.LOCK_EX)
            assert runner.wait(timeout=30) == 0 and ask().returncode == 0


run_cases(globals())
