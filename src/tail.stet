// Estimates what's left of a stage's tail, which is all that it does after its input has ended,
// and of its work on its last batch, which may come before that.
import ./lean { Lean, telling_share }
import ./meter { Meter }
import ./timings { Timings }

// Seconds by which a stage may overrun without its history being doubted.
pub const slack = 1.0

// The records that are left are cut into this many equal parts.
const parts = 64

// The seconds left in each phase, and the records that it has yet to print.
pub data Tail {
  silence: F64 = 0,
  printing: F64 = 0,
  linger: F64 = 0,
  records: F64 = 0,
  offsets: List<F64> = [0],  // How long after the silence each equal part of them comes.
  is_overdue: Bool = false,  // Today has already gone beyond this estimate.
}

// A tail that's taken as a whole, for a stage that prints as it reads, or never prints. Up to
// `heading` records in all are no surprise, even if fewer are expected.
pub fn plain(
  seconds: F64,
  records: F64,
  meter: Meter,
  now: Duration,
  lean: Lean,
  heading: F64 = 0,
) -> Tail {
  left = seconds - time_in_tail(meter, now)
  printing = max(left, 0)
  total = max(((F64(meter.watch.mark.printed) + records) * lean.margin).ceil(), heading)
  has_too_many = meter.watch.input_end is not none and F64(meter.output.records()) > total
  Tail {
    printing,
    records,
    offsets: [lean.pick(0, printing)],
    is_overdue: has_too_many or left < -slack,
  }
}

// What's left of the work on the stage's last batch, which that run did before its input ended.
// `spent` seconds have gone into it. `scale` is today's input over that of the earlier run, and
// `unseen` is the longest that the work may take without showing.
pub fn last_batch(run: Timings, scale: F64, spent: F64, lean: Lean, unseen: F64) -> Tail {
  if scale == 0 { return Tail {} }

  lull = run.last_lull
  growth = lean.pick(1, scale)
  time_factor = growth * lean.margin
  silence = max(lull.first_output * time_factor - spent, 0)
  printing = max(lull.last_output * time_factor - spent, 0) - silence

  // If it exited without waiting for more input, it was at work for the whole lull.
  busy = if run.read_all { lean.pick(0, unseen) } else { lull.seconds * time_factor }
  linger = max(busy - spent - silence - printing, 0)

  // A hoarder's records are all counted in its tail. Those that are long overdue may never come.
  usual = if run.hoards() { 0.0 } else { F64(lull.printed) * growth }
  is_overdue = spent > lull.last_output * Lean.late.margin + slack
  records = if is_overdue { lean.pick(0, usual) } else { usual }
  Tail { silence, printing, linger, records, offsets: [lean.pick(0, printing)] }
}

pub fn Tail.seconds(self) -> F64 { @silence + @printing + @linger }

// What's left of the work that follows the end of the input, if it goes as that run's did.
pub fn from_history(
  run: Timings,
  scale: F64,
  meter: Meter,
  now: Duration,
  lean: Lean,
  unseen: F64 = 0,
) -> Tail {
  // If the input has ended sooner than it did then, the tail begins with the last batch.
  lull = meter.watch.lull
  unfinished = if meter.watch.input_end is none {
    Tail {}
  } else {
    last_batch(run, scale, lull.seconds, lean, unseen)
  }

  // With no input today, it begins with the start-up, unless the stage exits at once. Any of that
  // run's records may then have been a heading, which it prints meanwhile.
  is_idle = scale == 0
  start_up = if is_idle { lean.pick(0, run.warmup) * lean.margin } else { unfinished.seconds() }
  heading = if is_idle { F64(run.records_out) } else { F64(run.input.printed) * scale }

  // One run can't show whether its tail is a fixed cost or grows with the input.
  growth = lean.pick(1, scale)
  time_factor = growth * lean.margin
  if not run.hoards() {
    seconds = start_up + (run.silence + run.printing + run.linger) * time_factor
    records = F64(run.records_out - run.input.printed) * scale
      + max(unfinished.records - F64(lull.printed), 0)
    return plain(seconds, records, meter, now, lean, if is_idle { heading } else { 0 })
  }

  // Nor whether a few records, such as a list of archives, would become more.
  output_growth = (if run.records_out * 2 >= run.input.read { scale } else { growth }) * lean.margin
  total = (F64(run.records_out) * output_growth).round()
  printed = F64(meter.output.records())
  records = max(total - printed, 0)
  has_too_many = printed > max(total, heading)
  linger = run.linger * time_factor
  usual_printing = run.printing * output_growth * lean.margin

  is_past_heading = printed > heading or time_in_tail(meter, meter.watch.last_output) >= start_up
  since = (if is_past_heading { meter.watch.tail_output_since } else { none }) else {
    silence = start_up + run.silence * time_factor - time_in_tail(meter, now)
    return Tail {
      silence: max(silence, 0),
      printing: usual_printing,
      linger,
      records,
      offsets: spacing(run, 0, lean).map(share => share * usual_printing),
      is_overdue: has_too_many or silence < -slack,
    }
  }

  spent = (meter.watch.last_output - since).float_seconds()
  quiet = (now - meter.watch.last_output).float_seconds()
  in_tail = printed - F64(meter.watch.mark.printed)

  // Once the usual time has passed, only a rate says how long is left, and a trickle shows none.
  latest_pace = meter.watch.tail_rate.seconds_each()
  has_no_rate = latest_pace is none or not is_telling(in_tail, records)
  span = printing_left(usual_printing, spent, in_tail, records, latest_pace else 0, lean)
  printing = span - quiet
  done = if records > 0 { in_tail / (in_tail + records) } else { 1.0 }
  Tail {
    printing: max(printing, 0),
    linger: max(linger + min(printing, 0), 0),
    records,
    offsets: spacing(run, done, lean).map(share => max(share * span - quiet, 0)),
    is_overdue: has_too_many
      or printing + linger < -slack
      or has_no_rate and spent > usual_printing + slack,
  }
}

fn is_telling(printed: F64, to_print: F64) -> Bool {
  printed > (printed + to_print) * telling_share
}

// Output often comes in bursts, so today's rate replaces the usual time only once that has passed.
// The cautious reading is then that the rest will come no faster than the latest records did.
fn printing_left(
  usual: F64,
  spent: F64,
  printed: F64,
  to_print: F64,
  latest_pace: F64,
  lean: Lean,
) -> F64 {
  if not is_telling(printed, to_print) { return max(usual - spent, 0) }
  at_todays_rate = spent * to_print / printed * lean.margin
  if spent <= usual { return lean.pick(at_todays_rate, usual - spent) }
  lean.pick(at_todays_rate, max(at_todays_rate, to_print * latest_pace * lean.margin))
}

// For each part of the records after the share `done`, returns the share of the printing time that
// was left by which that run had printed it.
fn spacing(run: Timings, done: F64, lean: Lean) -> List<F64> {
  start = if done > 0 { run.time_to_print(done * (1 - 1e-9)) } else { 0.0 }
  if start >= run.printing { return [lean.pick(0, 1)] }
  List.filled_by(parts, part => {
    share = done + (1 - done) * (F64(part) + lean.pick(0, 1)) / F64(parts)
    (run.time_to_print(share) - start) / (run.printing - start)
  })
}

fn time_in_tail(meter: Meter, now: Duration) -> F64 {
  if meter.watch.input_end is some(end) { (now - end).float_seconds() } else { 0 }
}
