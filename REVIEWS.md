# Reviews

## 2027-01-07, at b9b1f3b
Tried on the built program: odd values of `retries` and `--by`; retries under SIGTERM, SIGKILL and
`kill 0`; closed and full streams; `nohup` on a terminal; one build inside another; a status that's
linked, removed, cut short or shared by two runs; other files given as the history; NUL records,
200 MB of binary data and a 500 MB record; 1,000 stages with ten runs of history; and 17 builds whose
forecasts were compared with their real ends. No wrong count, changed record or extra try turned up.

### Bugs, worst first
**1. After `retries` is added to a stage, the forecast leaves out its reader's work, and says "in
time" for a build that's late.** Run this three times, which takes 15.5 s each:

    {"stages": [
      {"name": "cook", "run": "for i in $(seq 30); do sleep 0.5; echo $i; done"},
      {"name": "upload", "from": ["cook"], "run": "while read f; do sleep 0.45; echo $f; done"}
    ]}

Then give cook `"retries": 2`, and run it with `--every 3s --by $(date -d '+22 sec' +%T)`.
- Right: a window around 28 s, and too late, or else unknown. No try fails, and each stage does just
  the work that it did before. README.md says that history has "a stage's own pace", and that a stage
  with retries "no longer overlaps with those after it, and the forecast allows for that".
- Seen: `in 11s to 21s` and `in time`, with no warning. At 15 s, with 28 records to come, upload had
  `0s to 1s left`, and it was still `in time`. The build took 28 s, and was too late. Ten earlier runs
  give the same window. With history from runs that had `retries`, it's right, at 21 s to 38 s.

**2. A stage that pays a fixed cost for each read runs 400 times slower than in a plain pipe.** This
up.py stands for a tool that sends whatever has come in one request:

    import sys, time
    while chunk := sys.stdin.buffer.read1():
        time.sleep(0.15)
        sys.stdout.buffer.write(chunk); sys.stdout.flush()

    {"stages": [
      {"name": "scan", "run": "seq 1000"},
      {"name": "upload", "from": ["scan"], "run": "python3 up.py"}
    ]}

- Right: seconds at most. `seq 1000 | python3 up.py` takes 0.36 s, and nothing warns that metering
  can lengthen a build like this.
- Seen: 2 min 30 s. All 1,000 records were waiting from the start, and went in at under 7 a second.

**3. Retries go on after a required stage has failed, if it left a process behind, and its failure
can vanish from the table.** The `sleep 60` stands for a helper that a failing tool didn't stop.

    {"stages": [
      {"name": "compile", "run": "sleep 60 & exit 3"},
      {"name": "sign", "run": "echo x >> tries; sleep 0.4; exit 75", "retries": 9}
    ]}

- Right: compile `failed with exit code 3`, sign `stopped`, and no retry, as with a plain `exit 3`.
  The ticket says "No retry starts once the build has failed", and NOTES.md that the required child
  is the stage's shell. It lets leftovers delay their own stage's retry, but not the build's failure.
- Seen: sign ran 10 times. The last table has compile `stopped` and sign `failed with exit code 75`,
  and exit code 3 appears nowhere. In a like build, an ask 3 s after that exit said running, and an
  unrelated stage went on to publish its file. The build does end as FAILED.

### For the owner to decide
README.md or NOTES.md allows each of these. All were tried, and could hurt a user.
- **`retries` lengthens a build in which nothing fails,** from 15.5 s to 28 s in bug 1. This is the
  open question in NOTES.md.
- **"In time" supposes that the present try succeeds.** When upload above failed once at its end, the
  answer was in time with a late time of 20 s, and the build took 29 s.
- **A start-up time that was hidden behind a slow supplier is forgotten.** With `sleep 10; cat` after
  a 12 s stage that's cached today, the first answer was in time, within about 1 s. It took 10 s.
- **A stage whose earlier runs all had no input counts as having history.** It was in time, by 9 s,
  until the first record came at 8 s. The build took 22 s.
- **A retry waits 5 s for a failed try's leftovers,** where the ticket says "with no pause". Three
  tries of `sleep 60 & exit 3` took 15 s.
- **A failure inside a pipeline isn't retried.** `nosuchtool | sort` with `retries` exits with 0, and
  replaces a good output file with an empty one.
- **A failed build still replaces the outputs of the stages that finished,** so old and new are mixed.
- **A refused run leaves the last READY in place.** After a typo in the build file, an ask with no
  `--since` exits with 0 for the earlier build.
- **Unread messages hold up the build,** and after 10 s askers are told that it's lost.
- **An empty history file, as from `touch` or `mktemp`, counts as damaged,** so no run is ever added.
  A status file that's cut short refuses later builds until someone removes it.
