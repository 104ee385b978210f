// Chooses how many records to put in a stage's pipe at a time. A pipe holds thousands of them, so
// filling it would say nothing about how far a slow stage has got. The feeder writes a batch, and
// waits until the stage has read it.
import ./trial { Countdown, Sample, Sizes, Trial }

// How long a batch should take. A longer one would coarsen the counts, and a shorter one would
// leave the stage waiting for the feeder more often.
const target = 200ms

// Batches are sized to take about `target`, except during a trial of larger ones.
type Mode = on_target(Countdown) | on_trial(Trial)

pub type Pacer {
  pub readonly limit: Size = 1,  // The most records to send next.
  sent: Size = 0,
  last_full_size: Size? = none,  // The last batch's records, unless it was short of its limit.
  mode: Mode = :on_target(Countdown()),
}
  // The feeder never stops sending.
  claim @limit >= 1

pub fn Pacer.new() -> Pacer { Pacer {} }

// A batch of `records` has taken `wait` to be read. `supplied` counts all the records that there
// have been to send.
pub fn Pacer.batch_read(edit self, records: Size, wait: Duration, supplied: Size) {
  sample = @record_batch(records, wait)
  match edit @mode {
    :on_target(countdown) => match countdown.count(sample, backlog: supplied - @sent) {
      none => @limit = next_limit(@limit, records, wait, @sent)
      some(due) => {
        @limit = due.first_size()
        @mode = :on_trial(due)
      }
    }
    :on_trial(current) => match current.next_step(sample) {
      :stay => {}
      :double => @limit *= 2
      :end => {
        countdown = current.next_countdown(last_size: @limit)
        @limit = next_limit(current.old_size, records, wait, @sent)
        @mode = :on_target(countdown)
      }
    }
  }
}

fn Pacer.record_batch(edit self, records: Size, wait: Duration) -> Sample {
  @sent += records
  is_full = records >= @limit
  sizes: Sizes? = if is_full and @last_full_size is some(before) {
    Sizes { latest: records, before }
  } else {
    none
  }

  @last_full_size = if is_full { records } else { none }
  Sample { wait, sizes }
}

// Returns the most records to send next, after a batch of `records` took `wait` to be read. `sent`
// counts all that the stage has had.
fn next_limit(limit: Size, records: Size, wait: Duration, sent: Size) -> Size {
  // The feeder never stops sending.
  claim if limit >= 1 { result >= 1 }

  if wait > target * 2 {
    max(records / (wait / target), 1)
  } else if wait < target / 2 and records >= limit {
    // A stage that has skipped through its input so far may be about to reach the slow part.
    min(limit * 2, sent / 16 + 1)
  } else {
    limit
  }
}

// Linux has no event for a pipe becoming empty, so the feeder looks, less often as the wait goes
// on.
pub fn pause_after(waited: Duration) -> Duration { (waited / 16).clamp(100us, 20ms) }

test "batches grow while they're read quickly, and shrink at once when they aren't" {
  expect next_limit(8, 8, 1ms, sent: 9000) == 16
  expect next_limit(8, 3, 1ms, sent: 9000) == 8 and next_limit(8, 8, 200ms, sent: 9000) == 8
  expect next_limit(1000, 1000, 2s, sent: 9000) == 100 and next_limit(4, 4, 1h, sent: 9000) == 1
}

expect next_limit(8, 8, 1ms, sent: 160) == 11
