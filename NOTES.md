# Notes

## Rules that must always hold
1. The build is never shown as ready until every required stage has exited successfully. A build
   that runs to its end exits with 0 exactly when it's ready, whoever is watching.
2. The counts that I see are the records that were really relayed.
3. Every stage gets exactly what the stages before it printed in their final tries. Nothing is lost,
   added, reordered or spliced into another record, and nothing comes from a try that fails and is
   retried. So a stage's readers wait until a try has succeeded, or the last one has begun.
4. A stage is never told that its input is complete when it isn't, even if the runner is killed.
5. While I'm waiting for a stage that has no history, I'm never told "in time". If there's nothing
   to go on for a stage that I'm waiting for, the forecast says unknown.
6. The early time is never after the late time.
7. The late time leaves out no work that every earlier run did, within README.md's limits.
8. An answer is one whole, true status of the latest run. I'm never told ready because of an earlier
   run, or given a forecast by a lost one.
9. Once a build has started, publishing and asking never hold up a stage, or change its data or
   exit code.
10. A stage is never run more than `retries` + 1 times, or again after it has succeeded.
11. A stage that's being stopped gets its 5 s, whatever it prints.

## Other rules
- Rule 4 covers only the stages that feed one directly. A stage that has succeeded stays done, as
  `head` does if its own supplier fails later. That stops its readers only if it fails the build.
- An optional stage that's unknown, or has no history, doesn't change the build's forecast.
- In counts records once their last byte is in the stage's pipe, so it can be a batch ahead of what
  the stage has read. To come counts those that have yet to be put there.
- A last record with no separator counts once its stage has succeeded, and goes last in a merge. If
  two inputs of a stage end that way, it fails, since joining or ending them would change the data.
- A stage may exit with 0 before it has read everything. The stages that feed it still run to their
  end.
- Stopping is SIGTERM to all of a stage's processes, and not just its shell, and then SIGKILL.
- If the runner is killed, no process is left 10 s later. For that, a stage starts with the
  descriptors 10, 11 and 12 open, and should leave them alone.
- A stage fails if it leaves processes running 5 s after its command exits, since their work may be
  unfinished. So a compiler's cache server has to be started before the build.
- Output that's held back for a possible retry counts in Out, and in its readers' To come.
- A stage whose retry is called off keeps the ending and the counts of the try that it had, and
  there's no retry line.
- `retries` has to be written as a plain integer, so `2.0`, `"2"` and `null` are refused.
- A stage's standard error is passed on by lines, after its name, until the stage has ended.
- The build is shown as ready while optional stages still run, and the program waits for them.
- An output's folders are made as needed, and a link can't lead it out of the current folder.
  Its own name can't be a link.
- A build doesn't start if an output is the same file as another, the build file or the history.
  That's judged by the links that lead somewhere when it starts.
- History keeps a stage's last 10 successful runs, even from builds that failed. A damaged history
  file is reported, ignored and left alone.
- Once a stage whose earlier runs all had no input gets a record, it's named in "No history for".
- The spec's "no history or measurable progress" means neither one. Either is enough for times.
- A stage with no history has measurable progress once it has printed during three of the batches
  that it has read. So on its first run, a source, a hoarder or a stage that never prints is unknown
  until it ends.
- If the latest quarter of a stage's records took over twice the time that history gave them, or
  yielded over twice as much, the late time supposes that the rest will be like them.
- A stage's start-up time is how long its first record waited to be read. While today's first record
  is waiting, the late time also allows all the time that passed before the latest run read its own.
  On a day with no input, the late time counts the start-up from the end of the input, and the early
  time leaves it out. It may print as much as that run did meanwhile.
- What a stage printed between reading its last batch and the end of its input is expected as long
  after that read as it came then.
- An earlier run is set aside if a batch takes over twice as long as it suggests plus 5 s, or if,
  once the input has ended, the stage's time or output goes about 15% beyond it. With no run left,
  the forecast becomes unknown, unless the stage is just finishing its last record or two.
- But a stage that's still printing whole records, and has printed 5% of them, is forecast from its
  rate. Progress dots don't count. Once a stage has outlasted its usual time for printing or for
  reading, the late time supposes that the rest will be no faster than the last tenth or so of that
  time, or the last second or two.
- `--by 14:00` never means tomorrow, even if 14:00 has passed. A date alone means that day's start.
- A run starts when it takes over its status file, after all that could refuse it. That decides
  which run started last, whatever the clocks say. The earlier one quietly stops publishing.
- No stage starts until that would survive a power cut. If the disk fails to sync it twice, the run
  is refused, though the file may have changed. Askers then find it lost.
- A run puts back a status file that's removed or emptied, and looks twice a second. So if a later
  run's status is removed before an earlier run has seen it, and the later run has ended, the file
  goes back to the earlier one.
- A status file's folder isn't made. A pipe or a device is refused, and so is a path that an output
  or the history needs as a folder. As for the history, a run can't write by way of a link that
  leads out of the current folder or the temporary one, so give it the real path.
- An ask, or a running build's write, gives up on the disk after 10 s, so a run may exit late. After
  trouble the run keeps trying, but never replaces what isn't a status.
- After a signal, askers are told FAILED at once, while the stages may still be running.
- A run is also lost if it was last heard from 10 s or more in the asker's future.
- An ask's times left count from when the run was last heard from. But a deadline that has passed
  for the asker is too late, unless the build is ready.
- A failed build's text has no deadline, so its `needed_by` and `answer` are null. A stage's `name`
  leaves out "(optional)".
- `no_history` is null, and not `[]`, when a forecast has history for every stage.
