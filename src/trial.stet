// A stage may pay for each read, and not for each record, and then small batches only slow it down.
// So now and then it's tried on larger ones. `Countdown.count` says when such a trial starts, and
// `Trial.next_step` when it grows or ends.

// Quicker batches than this aren't worth a trial.
const noticeable = 25ms

// How many steady batches come before a trial, and before the one after a trial that never grew.
const short_countdown = 3
const long_countdown = 8

// With fewer batches waiting than this there's little to gain, and a larger last one would hide
// more of the stage's work from the forecast.
const min_backlog = 8

// How long a batch took to be read. That may be the stage's work on it or on the batch before, so
// both of their sizes matter. There are none if the input ran short for either, since the stage
// may then have been idle.
pub data Sample { wait: Duration, sizes: Sizes? }

// In records.
pub data Sizes { latest: Size, before: Size }

// The time between trials.
pub type Countdown {
  batches_left: Int = short_countdown,
  usual_wait: Duration? = none,  // A running average of the batches that it has counted.
}

pub fn Countdown.new() -> Countdown { Countdown {} }

// Counts steady batches, which are noticeable and the same size as the one before, and returns a
// trial if one is due. `backlog` is how many records are waiting to be sent.
pub fn Countdown.count(edit self, sample: Sample, backlog: Int) -> Trial? {
  if sample.wait < noticeable {
    self = Countdown()
    return none
  }

  sizes = try sample.sizes
  if sizes.latest != sizes.before { return none }

  usual_wait = ((@usual_wait else sample.wait) * 2 + sample.wait) / 3
  @usual_wait = usual_wait
  @batches_left -= 1
  if @batches_left > 0 or backlog < sizes.latest * min_backlog { return none }
  Trial { old_size: sizes.latest, old_wait: usual_wait }
}

// Batches of `old_size` records took `old_wait` each, and larger ones are being tried.
pub type Trial { pub readonly old_size: Size, old_wait: Duration } where old_size >= 1

pub type Step = stay | double | end

pub fn Trial.first_size(self) -> Size { @old_size * 2 }

pub fn Trial.next_step(self, sample: Sample) -> Step {
  // A batch that's far slower or quicker than the old ones shows that the work has changed. But a
  // short one may well be quick, so that shows nothing.
  is_far_slower = sample.wait > @old_wait * 10
  is_far_quicker = sample.wait < @old_wait / 2
  if is_far_slower { return :end }
  sizes = sample.sizes else return :stay
  if is_far_quicker or not @pays_off(sizes, sample.wait) { return :end }
  if @has_more_to_gain(sizes, sample.wait) { :double } else { :stay }
}

// Whether the added time is at most a third of the old price of the smaller batch's records.
fn Trial.pays_off(self, sizes: Sizes, wait: Duration) -> Bool {
  old_price = @old_wait * min(sizes.latest, sizes.before) / @old_size
  wait <= @old_wait + old_price / 3
}

// Whether the cost of a read, which is taken to be `old_wait`, is still a large part of a batch's.
fn Trial.has_more_to_gain(self, sizes: Sizes, wait: Duration) -> Bool {
  may_be_for_old_batch = sizes.before <= @old_size
  if may_be_for_old_batch { return false }

  // While it's nearly all of it, there's no need to see a size twice.
  is_over_two_thirds = wait < @old_wait * 3 / 2
  is_over_a_quarter = wait < @old_wait * 4
  if sizes.latest == sizes.before { is_over_a_quarter } else { is_over_two_thirds }
}

// What follows a trial that ended at `last_size`. One that had grown is soon tried again.
pub fn Trial.next_countdown(self, last_size: Size) -> Countdown {
  Countdown {
    batches_left: if last_size > @first_size() { short_countdown } else { long_countdown },
  }
}
