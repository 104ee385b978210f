#!/usr/bin/env python3
"""Feeds a command that pays for each read, as an uploader that sends whatever has come does."""
from builds import read, run, run_cases, stage

# It notes each of its reads in the file reads.
UPLOAD = (
    'while c=$(dd bs=64k count=1 2>/dev/null) && [ -n "$c" ];'
    ' do echo >> reads; sleep 0.15; echo "$c"; done'
)


def lines(first, last):
    return b"".join(b"%d\n" % n for n in range(first, last + 1))


def test_two_hundred_records_take_a_few_reads():
    run([stage("scan", "seq 200"), stage("upload", UPLOAD, "scan", output="sent")])
    assert read("sent") == lines(1, 200)
    assert len(read("reads")) <= 50, len(read("reads"))


def test_so_do_records_from_many_stages():
    cooks = [stage(f"cook{n}", f"echo {n}") for n in range(100)]
    run([*cooks, stage("upload", UPLOAD, *(cook["name"] for cook in cooks), output="sent")])
    assert sorted(map(int, read("sent").split())) == list(range(100))
    assert len(read("reads")) <= 50, len(read("reads"))


run_cases(globals())
