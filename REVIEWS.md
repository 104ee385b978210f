# Reviews

## 2027-01-07, at b9b1f3b
Tried on the built program: odd values of `retries` and `--by`; retries under SIGTERM, SIGKILL and
`kill 0`; closed and full streams; `nohup` on a terminal; one build inside another; a status that's
linked, removed, cut short or shared by two runs; other files given as the history; NUL records,
200 MB of binary data and a 500 MB record; 1,000 stages with ten runs of history; and 17 builds whose
forecasts were compared with their real ends. No wrong count, changed record or extra try turned up.

### Bugs, worst first
**1. After `retries` is added to a stage, the forecast leaves out its reader's work, and says "in
time" for a build that's late.** Run this three times, which takes 15.5 s each:

    {"stages": [
      {"name": "cook", "run": "for i in $(seq 30); do sleep 0.5; echo $i; done"},
      {"name": "upload", "from": ["cook"], "run": "while read f; do sleep 0.45; echo $f; done"}
    ]}

Then give cook `"retries": 2`, and run it with `--every 3s --by $(date -d '+22 sec' +%T)`.
- Right: a window around 28 s, and too late, or else unknown. No try fails, and each stage does just
  the work that it did before. README.md says that history has "a stage's own pace", and that a stage
  with retries "no longer overlaps with those after it, and the forecast allows for that".
- Seen: `in 11s to 21s` and `in time`, with no warning. At 15 s, with 28 records to come, upload had
  `0s to 1s left`, and it was still `in time`. The build took 28 s, and was too late. Ten earlier runs
  give the same window. With history from runs that had `retries`, it's right, at 21 s to 38 s.

**2. A stage that pays a fixed cost for each read runs 400 times slower than in a plain pipe.** This
up.py stands for a tool that sends whatever has come in one request:

    import sys, time
    while chunk := sys.stdin.buffer.read1():
        time.sleep(0.15)
        sys.stdout.buffer.write(chunk); sys.stdout.flush()

    {"stages": [
      {"name": "scan", "run": "seq 1000"},
      {"name": "upload", "from": ["scan"], "run": "python3 up.py"}
    ]}

- Right: seconds at most. `seq 1000 | python3 up.py` takes 0.36 s, and nothing warns that metering
  can lengthen a build like this.
- Seen: 2 min 30 s. All 1,000 records were waiting from the start, and went in at under 7 a second.

**3. Retries go on after a required stage has failed, if it left a process behind, and its failure
can vanish from the table.** The `sleep 60` stands for a helper that a failing tool didn't stop.

    {"stages": [
      {"name": "compile", "run": "sleep 60 & exit 3"},
      {"name": "sign", "run": "echo x >> tries; sleep 0.4; exit 75", "retries": 9}
    ]}

- Right: compile `failed with exit code 3`, sign `stopped`, and no retry, as with a plain `exit 3`.
  The ticket says "No retry starts once the build has failed", and NOTES.md that the required child
  is the stage's shell. It lets leftovers delay their own stage's retry, but not the build's failure.
- Seen: sign ran 10 times. The last table has compile `stopped` and sign `failed with exit code 75`,
  and exit code 3 appears nowhere. In a like build, an ask 3 s after that exit said running, and an
  unrelated stage went on to publish its file. The build does end as FAILED.

### For the owner to decide
README.md or NOTES.md allows each of these. All were tried, and could hurt a user.
- **`retries` lengthens a build in which nothing fails,** from 15.5 s to 28 s in bug 1. This is the
  open question in NOTES.md.
- **"In time" supposes that the present try succeeds.** When upload above failed once at its end, the
  answer was in time with a late time of 20 s, and the build took 29 s.
- **A start-up time that was hidden behind a slow supplier is forgotten.** With `sleep 10; cat` after
  a 12 s stage that's cached today, the first answer was in time, within about 1 s. It took 10 s.
- **A stage whose earlier runs all had no input counts as having history.** It was in time, by 9 s,
  until the first record came at 8 s. The build took 22 s.
- **A retry waits 5 s for a failed try's leftovers,** where the ticket says "with no pause". Three
  tries of `sleep 60 & exit 3` took 15 s.
- **A failure inside a pipeline isn't retried.** `nosuchtool | sort` with `retries` exits with 0, and
  replaces a good output file with an empty one.
- **A failed build still replaces the outputs of the stages that finished,** so old and new are mixed.
- **A refused run leaves the last READY in place.** After a typo in the build file, an ask with no
  `--since` exits with 0 for the earlier build.
- **Unread messages hold up the build,** and after 10 s askers are told that it's lost.
- **An empty history file, as from `touch` or `mktemp`, counts as damaged,** so no run is ever added.
  A status file that's cut short refuses later builds until someone removes it.

## 2027-01-07, second review, at cccc244
The code is the same as above, and those bugs weren't tried again. Tried on the built program: 240
generated builds of 2 to 5 stages, each run twice, whose ends were all within 2.5 s of every window;
20 builds made by hand to mislead the forecast; how stages are stopped, under `timeout` and `setsid`,
with and without a terminal; asks and relaying while a 12 GB output is saved; signals during a save
and while 500 stages start; what a stage inherits; outputs that are folders, pipes or hard links; 11
values of TZ; a build file from a pipe; a low limit on open files; and wide and dense builds. No
wrong count, false READY or panic turned up.

### Bugs, worst first
**1. A stage that has gone far beyond its history stays "in time", with a second or two left, for as
long as it prints a trickle.** Run this three times with `N=8`, which takes 4 s. Then run it with
`N=120` and `--every 5s --by $(date -d '+30 sec' +%T)`. The dots stand for a tool's progress marks.

    {"stages": [
      {"name": "scan", "run": "seq 3"},
      {"name": "upload", "from": ["scan"],
       "run": "cat >/dev/null; for i in $(seq $N); do printf .; sleep 0.5; done; echo ok"}
    ]}

- Right: unknown from about 6 s. NOTES.md sets a run aside once "the stage's time or output goes
  about 15% beyond it", and then "the forecast becomes unknown". Without `printf .`, it does.
- Seen: `in 0s to 1s` in every table from 5 s to 58 s, with Out at 0, and `in time` until the
  deadline had passed. The build took 60 s, which is 15 times its history.

Whole records do it too. Run this three times with `SLOW=0`, which takes 2 s, and then with
`SLOW=90` and the same options:

    {"stages": [{"name": "fetch",
      "run": "for i in $(seq 2000); do echo $i; [ $i -gt $SLOW ] || sleep 0.5; done; sleep 2"}]}

- Right: unknown, or a late time that follows today's pace of 2 records a second.
- Seen: never more than 3 s left, for 42 s. At 26 s, with 53 of 2,000 records out, it was `in 1s to
  3s` and `in time`. The build took 47 s.

**2. A build that's exactly like its earlier runs is called "in time" when it's late.** Run this
three times, which takes 24 s each, and then with `--every 4s --by $(date -d '+20 sec' +%T)`:

    {"stages": [
      {"name": "scan", "run": "echo level1; sleep 10"},
      {"name": "cook", "from": ["scan"], "run": "while read l; do sleep 9; seq 15; done"},
      {"name": "upload", "from": ["cook"], "run": "while read f; do sleep 1; done"}
    ]}

- Right: a window around 24 s, or else unknown, and 15 to come for upload. README.md excuses only
  "work that neither history nor today has shown yet", and every run has shown all of this.
- Seen: `in 12s to 18s` at the start. At 4 s and 8 s, upload had In 0 and **To come 0**, and at 8 s
  the forecast was `in 0s to 5s`, with 16 s to go. It was `in time` until cook printed, and then
  `too late`. The windows are the same if cook is `read rev; sleep 10; seq 15`, and scan sleeps 12 s.

**3. A stage that's being stopped loses its messages, and hangs in its cleanup if it prints more than
a pipe holds.** First run `mkdir scratch; (cd scratch; touch $(seq 5000)); touch licence.lock`.

    {"stages": [
      {"name": "cook",
       "run": "trap 'rm -rv scratch; rm licence.lock; exit 1' TERM; sleep 60 & wait"},
      {"name": "sign", "run": "sleep 1; exit 3"}
    ]}

- Right: cook cleans up, and the run ends after about 1 s. NOTES.md gives a stage 5 s between SIGTERM
  and SIGKILL, and the same line under `timeout 1`, piped to `wc`, cleans up in 0.1 s.
- Seen: the run took 6 s. licence.lock and 1,942 scratch files were left, and nothing said so. SIGINT
  to the runner does the same, and a cleanup that prints as much on standard error hangs too.
- With `trap 'echo licence not released >&2; exit 1' TERM`, that line is never shown, though NOTES.md
  says that a stage's standard error is passed on.

### For the owner to decide
The documents allow each of these, or don't speak of it. All were tried, and could hurt a user.
- **An earlier run can replace a later run's output.** Of two overlapping runs, the later one finished
  first. The earlier then saved its old content over that output, and an ask still exited with 0.
- **A stage that used to keep up with a slow supplier is taken to need no time.** With the supplier
  cached today, the forecast was `0s to 1s` with 14 s to go, and had recovered by 2.5 s. This is like
  bug 1 of the last review, with no `retries`.
- **A merge doesn't notice that its mix has changed.** With 20 slow records from one input where
  history had 2, and the same total, it said `0s to 1s` with 18 s to go.
- **A pause of the runner goes into history as the stages' work.** After one run that was suspended
  for 20 s, a 3 s build was forecast at 17 s to 53 s, and too late for a deadline 8 s away.
- **An output that can't be saved is found out only after its stage has done all its work,** which is
  then lost. That's so for a folder, for outputs `o` and `o/p`, and for an `out` that's a link to
  another place. For the link, the message tells the user to edit package.stet.
- **Stages go on being started after the build has failed.** When the first of 501 failed at once, all
  500 others still ran their first command.
