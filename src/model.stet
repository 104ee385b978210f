// Describes the work that one stage has left, without regard to when its input will come.
import ./last_batch
import ./lean { Lean, Stretch, slack }
import ./lulls { HiddenWork }
import ./meter { Meter }
import ./situation { Situation }
import ./tail { Tail }
import ./timings { Spent, Timings }
import ./work { Work }

// The input that's left is cut into equal slices, of a record each unless that would be too many.
const max_slices = 64

fn slices_for(records: F64) -> Size { records.ceil().to_int_clamped(1, max_slices) }

// With no history, a stage has to read and print this many records to show its pace and its yield.
// One that has only read may be hoarding, and there's no telling how long its tail will be.
const sample_records = 3

pub type Doubt = no_evidence | stalled | overdue | too_far_off

pub data Model {
  to_read: F64,
  warmup: F64,
  seconds: List<F64>,          // What each slice takes.
  printed: List<F64>,          // What each slice yields.
  hidden: HiddenWork? = none,  // What each slice may take besides. Only the late time has any.
  last_batch: Work = Work {},  // What follows the last read, without waiting for the input to end.
  tail: Tail,
  reads_all: Bool,
  is_behind: Bool = false,  // The batch in its pipe has taken far longer than this model allows.
}

pub fn has_sample(meter: Meter) -> Bool {
  watch = meter.watch
  min(watch.mark.read, watch.mark.printed) >= sample_records
    and watch.batches_with_output >= sample_records  // A heading comes all at once.
}

// Runs that had no input stop counting as history once the stage has some.
pub fn has_history(runs: [Timings], meter: Meter) -> Bool {
  runs.any(run => run.input.read > 0 or meter.input.records() == 0)
}

// Follows one of the earlier runs that today hasn't contradicted, and `choice` says which. If no
// run's tail fits, it follows today's own progress.
pub fn choose(runs: [Timings], choice: Size, today: Situation) -> Model {
  claim if runs.is_empty() and not has_sample(today.meter) { fails }

  // A run that had nothing to do doesn't show how long the work takes.
  relevant = runs.filter(run => run.input.read > 0 or today.total_in == 0)
  if relevant.is_empty() and not has_sample(today.meter) { fail Doubt.no_evidence }
  if is_stalled(relevant, today) { fail Doubt.stalled }

  cautious = Situation { ..today, lean: :late }
  latest = relevant.last() else Timings {}
  fitting = relevant.filter(run => not tail.from_history(run, latest, cautious).is_overdue)
  for skipped in 0..fitting.size {
    run = fitting[(choice + skipped) % fitting.size]
    late = like_run(run, latest, cautious)
    if late.is_behind { continue }
    return if today.lean is :late { late } else { like_run(run, latest, today) }
  }

  if not fitting.is_empty() or not has_sample(today.meter) { fail Doubt.overdue }
  slowest = like_today(cautious)
  if slowest.is_behind or slowest.tail.is_overdue { fail Doubt.overdue }
  like_today(today)
}

// Whether a wait is too long to be put down to chance.
fn is_far_beyond(seconds: F64, expected: F64) -> Bool { seconds > expected * 2 + 5 }

fn is_stalled(runs: [Timings], today: Situation) -> Bool {
  var longest = today.meter.watch.longest_pause.float_seconds()
  for run in runs { longest = max(longest, run.longest_pause) }
  is_far_beyond(today.meter.watch.pause(today.now).float_seconds(), longest)
}

// Follows that run, but with the lulls of the latest one.
fn like_run(run: Timings, latest: Timings, today: Situation) -> Model {
  mark = today.meter.watch.mark
  total = today.total_read(run)
  scale = today.scale_from(run)
  done = if total > 0 { F64(mark.read) / total } else { 1.0 }
  to_read = today.to_read(run)
  slices = slices_for(to_read)
  ahead = run.ahead(done, slices)
  behind = run.at(if total > 0 { F64(today.meter.watch.recent_mark().read) / total } else { 1.0 })
  (latest_time, latest_output) = latest_stretch(today.meter, to_read, Spent {
    seconds: (ahead[0].seconds - behind.seconds) * scale,
    printed: (ahead[0].printed - behind.printed) * scale,
  })

  usual_time = ahead.map(point => point.seconds * scale)
  var seconds = spread(usual_time, mark.seconds, done, latest_time, today.lean)
  at_least = to_read * overdue_pace(usual_time[slices], today)
  if at_least > seconds.sum() { seconds = evenly(at_least, slices) }
  printed = if run.hoards() {
    evenly(0, slices)
  } else {
    usual_output = ahead.map(point => point.printed * scale)
    spread(usual_output, F64(mark.printed), done, latest_output, today.lean)
  }

  // Once the input has ended, what's left of the last batch is part of the tail.
  batch = if today.has_input_ended() { Work {} } else { last_batch.work_left(run, latest, today) }
  counts_lulls = today.lean is :late and to_read > 0
  var model = Model {
    to_read,
    warmup: if mark.read == 0 and to_read > 0 { run.warmup * today.lean.margin } else { 0 },
    seconds: seconds.map(each => each * today.lean.margin),
    printed,
    hidden: if counts_lulls { HiddenWork(latest, seconds, to_read, today) } else { none },
    last_batch: batch,
    tail: tail.from_history(run, latest, today),
    reads_all: run.read_all,
  }

  model.credit_time(today, run.longest_pause)
  if counts_lulls { model.extend_warmup(latest, today) }
  if not run.hoards() { model.credit_output(today.meter) }
  model.round_output(today.lean)
  model
}

// Once the reading has outlasted its `usual` time, the cautious view is that the rest of the
// records will go no faster than the latest ones did.
fn overdue_pace(usual: F64, today: Situation) -> F64 {
  watch = today.meter.watch
  if watch.mark.seconds <= usual * Lean.late.margin + slack { return 0 }
  today.lean.pick(0, watch.reading_rate.seconds_each() else 0)
}

fn like_today(today: Situation) -> Model {
  mark = today.meter.watch.mark
  margin = today.lean.sample_margin
  pace = mark.seconds / F64(mark.read - 1) * margin  // The first record was the warm-up.
  yield_per_record = F64(mark.printed) / F64(mark.read) * margin
  to_read = today.total_in - F64(mark.read)
  slices = slices_for(to_read)
  (latest_time, latest_output) =
    latest_stretch(today.meter, to_read, Spent { seconds: 0, printed: 0 })

  // When its input ends, it may still have a record or two in hand.
  in_hand = today.lean.pick(0, 2)
  var model = Model {
    to_read,
    warmup: 0,
    seconds: evenly(today.lean.extrapolate(latest_time, to_read * pace), slices),
    printed: evenly(today.lean.extrapolate(latest_output, to_read * yield_per_record), slices),
    tail: tail.plain(in_hand * pace, in_hand * yield_per_record, today),
    reads_all: true,
  }

  model.credit_time(today, 0)
  model.credit_output(today.meter)
  model
}

// The time and the output of the records since the stage's recent mark. `usual` is history's.
fn latest_stretch(meter: Meter, to_read: F64, usual: Spent) -> (Stretch, Stretch) {
  (from, to) = (meter.watch.recent_mark(), meter.watch.mark)
  to_go = if to.read > from.read { to_read / F64(to.read - from.read) } else { 0.0 }
  (
    Stretch { today: to.seconds - from.seconds, usual: usual.seconds, to_go },
    Stretch { today: F64(to.printed - from.printed), usual: usual.printed, to_go },
  )
}

// Estimates what's left of an amount, and shares it among the slices as history did. `usual` is
// what history says the amount would be now, and after each slice.
fn spread(usual: [F64], so_far: F64, done: F64, latest: Stretch, lean: Lean) -> List<F64> {
  slices = usual.size - 1
  rest = lean.extrapolate(latest, lean.rest(usual[0], usual[slices], so_far, done))
  usual_rest = usual[slices] - usual[0]
  if usual_rest <= 0 { return evenly(rest, slices) }
  List.filled_by(slices, at => rest * (usual[at + 1] - usual[at]) / usual_rest)
}

fn evenly(amount: F64, slices: Size) -> List<F64> { List.filled(slices, amount / F64(slices)) }

// Takes off the time that has gone into the batch in the pipe, up to that batch's share of the
// work.
fn Model.credit_time(edit self, today: Situation, usual_pause: F64) {
  watch = today.meter.watch
  waited = (today.now - (watch.batch_since else return)).float_seconds()
  var expected = @warmup
  if watch.mark.read == 0 {
    @warmup = max(@warmup - waited, 0)
  } else {
    expected = @seconds_for(F64(today.meter.input.records() - watch.mark.read))
    _ = take_from_front(edit @seconds, min(waited, expected))
  }

  // A batch may also have had to wait for the one before it.
  longest = max(usual_pause, watch.longest_wait.float_seconds())
  @is_behind = is_far_beyond(waited, max(expected, longest))
}

// A stage that's leaving its first record unread may need all the time that it had to start up.
// That counts from now, so this has to follow `credit_time`.
fn Model.extend_warmup(edit self, latest: Timings, today: Situation) {
  watch = today.meter.watch
  if watch.mark.read == 0 and watch.batch_since is not none {
    @warmup = max(@warmup, lulls.until_first_read(latest, today))
  }
}

// How long the next `records` will take.
fn Model.seconds_for(self, records: F64) -> F64 {
  if @to_read <= 0 { return 0 }
  slices = records / @to_read * F64(@seconds.size)
  var total = 0.0
  for at, seconds in @seconds { total += seconds * (slices - F64(at)).clamp(0, 1) }
  total
}

// Takes off the records that have been printed since the last mark.
fn Model.credit_output(edit self, meter: Meter) {
  beyond = take_from_front(edit @printed, F64(meter.output.records() - meter.watch.mark.printed))
  in_last_batch = min(beyond, @last_batch.records)
  @last_batch.records -= in_last_batch
  @tail.work.records = max(@tail.work.records - (beyond - in_last_batch), 0)
}

// Makes the output whole records, since half of one would be given half the time downstream.
fn Model.round_output(edit self, lean: Lean) {
  total = @printed.sum() + @last_batch.records + @tail.work.records
  whole = lean.pick((total + 1e-6).floor(), (total - 1e-6).ceil())
  if total <= 0 or (whole - total).abs() <= 1e-6 { return }
  for edit each in @printed { each *= whole / total }
  @last_batch.records *= whole / total
  @tail.work.records *= whole / total
}

// Returns the part of `amount` that there wasn't enough to take.
fn take_from_front(edit amounts: [F64], amount: F64) -> F64 {
  var left = amount
  for edit each in amounts {
    part = min(each, left)
    each -= part
    left -= part
  }

  left
}
