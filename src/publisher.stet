// Keeps a running build's status in its file. The forecast and the disk's work are both done on
// other threads, so that neither holds up the relay.
import cores
import error
import tasks
import ./board { Board }
import ./bulletin { Bulletin, Run }
import ./display
import ./job { Job }
import ./status { Status }

// An answer may be 2 s old, which leaves time for a slow disk.
const interval = 500ms

pub type Publisher { path: Path, run: Run, job: read Job }

// Takes the file over, for a build that's about to start.
pub fn Publisher.new(path: Path, job: Job) -> Publisher {
  run = tasks.uncanceled(forever, () => bulletin.take_over(path, job))
  Publisher { path, run, job }
}

// Returns when every stage's end has been published, or when a later run has the file. Only a
// signal should cancel this. The build has then failed, unless it was ready, and publishing goes on
// while its stages stop.
pub fn Publisher.keep_publishing(self) {
  var has_complained = false
  while not tasks.is_canceled() {
    if not @take_turn(edit has_complained, is_given_up: false) { return }
  }

  is_given_up = Board.verdict() is not :ready
  tasks.uncanceled(forever, () => while @take_turn(edit has_complained, is_given_up) {})
}

// Publishes once, and waits until it's time to again. Returns false if there's no need to.
fn Publisher.take_turn(self, edit has_complained: Bool, is_given_up: Bool) -> Bool {
  (verdict, is_over, due) = (Board.verdict(), Board.is_over(), Clock.monotonic() + interval)
  is_ours = tasks.uncanceled(forever, () => @publish(is_given_up) catch e {
    if not replace(edit has_complained, true) {
      display.show_without_blocking("whenready: the status wasn't saved in {@path.display()}: {e}")
    }

    true
  })

  if is_over or not is_ours { return false }
  _ = board.stage_ended.wait_until(
    due - Clock.monotonic(),
    () => Board.is_over() or Board.verdict() != verdict,
  )
  true
}

fn Publisher.publish(self, is_given_up: Bool) -> Bool {
  // What's published is this run's own status, as it stands.
  claim before bulletin.update(_, given) {
    given.run == @run
      and any Publisher.status returned made {
        given.status == if is_given_up { made.given_up() } else { made }
      }
  }

  current = @status()
  ours = Bulletin { run: @run, status: if is_given_up { current.given_up() } else { current } }
  bulletin.patiently(() => bulletin.update(@path, ours))
}

fn Publisher.status(self) -> Status {
  claim if succeeds {
    any Board.snapshot returned taken { result.is_true_to(@job.evidence(taken)) }
  }

  seen = Board.snapshot()
  cores.compute(() => @job.status(seen)) else fail error.other("no thread was free")
}
