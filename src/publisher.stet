// Keeps a running build's status in its file. The forecast and the disk's work are both done on
// other threads, so that neither holds up the relay.
import cores
import error
import tasks
import ./board { Board }
import ./bulletin { Bulletin, Run }
import ./display
import ./forecast { Evidence }
import ./meter
import ./plan { Plan }
import ./status { Status }
import ./timings { Timings }

// An answer may be 2 s old, which leaves time for a slow disk.
const interval = 500ms

// `runs` has each stage's history.
pub type Publisher { path: Path, run: Run, build: read Plan, runs: [List<Timings>] }

// Takes the file over, for a build that's about to start.
pub fn Publisher.new(
  path: Path,
  build_name: Str,
  deadline: Moment?,
  build: Plan,
  runs: [List<Timings>],
) -> Publisher {
  evidence = Evidence { stages: build.stages, meters: meter.at_start(build), runs, now: 0s }
  run = tasks.uncanceled(forever, () => bulletin.take_over(path, build_name, deadline, evidence))
  Publisher { path, run, build, runs }
}

// Returns when every stage's end has been published, or when a later run has the file.
pub fn Publisher.keep_publishing(self) {
  var has_complained = false
  loop {
    (standing, is_over) = (Board.standing(), Board.is_over())
    is_ours = tasks.uncanceled(forever, () => @publish(@status()) catch e {
      if not replace(edit has_complained, true) {
        display.show_message("whenready: the status wasn't saved in {@path.display()}: {e}")
      }

      true
    })

    if is_over or not is_ours { return }
    _ = board.stage_ended.wait_until(
      interval,
      () => Board.is_over() or Board.standing() != standing,
    )
  }
}

fn Publisher.status(self) -> Status {
  (meters, now, clock) = (Board.snapshot(), Board.elapsed(), Clock.now())
  evidence = Evidence { stages: @build.stages, meters, runs: @runs, now }
  cores.compute(() => Status(evidence, clock)) else fail error.other("there was no thread for it")
}

fn Publisher.publish(self, take status: Status) -> Bool {
  ours = Bulletin { run: @run, status }
  tasks.limit_waits(bulletin.patience, () => {
    cores.without_blocking(() => bulletin.update(@path, ours))
  })
}
