// Chooses how many records to put in a stage's pipe at a time. A pipe holds thousands of them, so
// filling it would say nothing about how far a slow stage has got. The feeder writes a batch, and
// waits until the stage has read it.

// How long a batch should take. A longer one would coarsen the counts, and a shorter one would
// leave the stage waiting for the feeder more often.
const target = 200ms

// A stage may pay for each read, and not for each record, and then small batches only slow it down.
// So one whose batches take at least this long is tried on larger ones now and then: after three
// batches, and again after each eight more.
const noticeable = 25ms
const first_trial = 3
const trial_interval = 8

// With fewer batches waiting than this there's little to gain, and a larger last one would hide
// more of the stage's work from the forecast.
const trial_backlog = 8

// Batches of `size` records took `cost` each, and larger ones are being tried.
data Trial { size: Size, cost: Duration } where size >= 1

pub type Pacer {
  pub readonly limit: Size = 1,  // The most records to send next.
  sent: Size = 0,
  previous: Size = 0,       // The size of the batch before, or 0 if it was below its limit.
  usual: Duration? = none,  // What the last few batches took, unless the last was quick.
  until_trial: Int = first_trial,
  trial: Trial? = none,
}
  // The feeder never stops sending.
  claim @limit >= 1

pub fn Pacer.new() -> Pacer { Pacer {} }

// A batch of `records` has taken `wait` to be read. `supplied` counts all the records that there
// have been to send.
pub fn Pacer.batch_read(edit self, records: Size, wait: Duration, supplied: Size) {
  @sent += records

  // The wait may be the stage's work on this batch or on the one before, so it's judged by the
  // smaller. It says little if the input ran short, since the stage may have been idle.
  size = if records >= @limit { records } else { 0 }
  before = replace(edit @previous, size)
  if @trial is some(trial) {
    if min(size, before) == 0 and wait <= trial.longest() { return }
    if trial.pays_off(min(size, before), wait) {
      if trial.has_room(size, before, wait) { @limit *= 2 }
      return
    }

    // One that had been paying off is soon tried again.
    @until_trial = if @limit > trial.size * 2 { first_trial } else { trial_interval }
    @limit = trial.size
    @trial = none
    @usual = none
  } else if wait < noticeable {
    @until_trial = first_trial
    @usual = none
  } else if size == before > 0 {
    cost = ((@usual else wait) * 2 + wait) / 3
    @usual = cost
    @until_trial -= 1
    if @until_trial <= 0 and supplied - @sent >= size * trial_backlog {
      @trial = Trial { size, cost }
      @limit = size * 2
      return
    }
  }

  @limit = next_limit(@limit, records, wait, @sent)
}

// Whether the extra records came at under a third of their old price. A batch that's far quicker or
// slower than the old ones shows that the work has changed.
fn Trial.pays_off(self, records: Size, wait: Duration) -> Bool {
  @cost / 2 <= wait <= min(@cost + @cost * records / (@size * 3), @longest())
}

fn Trial.longest(self) -> Duration { @cost * 10 }

// Whether a read's cost is still over a quarter of a batch's. While that's nearly all of it,
// there's no need to see a size twice.
fn Trial.has_room(self, size: Size, before: Size, wait: Duration) -> Bool {
  before > @size and wait < if size == before { @cost * 4 } else { @cost * 3 / 2 }
}

// Returns the most records to send next, after a batch of `records` took `wait` to be read. `sent`
// counts all that the stage has had.
fn next_limit(limit: Size, records: Size, wait: Duration, sent: Size) -> Size {
  // The feeder never stops sending.
  claim if limit >= 1 { result >= 1 }

  if wait > target * 2 {
    max(records / (wait / target), 1)
  } else if wait < target / 2 and records >= limit {
    // A stage that has skipped through its input so far may be about to reach the slow part.
    min(limit * 2, sent / 16 + 1)
  } else {
    limit
  }
}

// Linux has no event for a pipe becoming empty, so the feeder looks, less often as the wait goes
// on.
pub fn pause_after(waited: Duration) -> Duration { (waited / 16).clamp(100us, 20ms) }

test "batches grow while they're read quickly, and shrink at once when they aren't" {
  expect next_limit(8, 8, 1ms, sent: 9000) == 16
  expect next_limit(8, 3, 1ms, sent: 9000) == 8 and next_limit(8, 8, 200ms, sent: 9000) == 8
  expect next_limit(1000, 1000, 2s, sent: 9000) == 100 and next_limit(4, 4, 1h, sent: 9000) == 1
}

expect next_limit(8, 8, 1ms, sent: 160) == 11
