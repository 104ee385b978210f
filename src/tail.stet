// Estimates what's left of a stage's tail, which is all that it does after its input has ended.
import ./last_batch
import ./lean { Lean, slack, telling_share }
import ./meter { Meter }
import ./situation { Situation }
import ./timings { Timings }
import ./work { Work }

// The records that are left are cut into this many equal parts.
const parts = 64

pub data Tail {
  work: Work = Work {},
  is_overdue: Bool = false,  // Today has already gone beyond this estimate.
}

// What's left of the tail, if it goes as that run's did. `latest` is the stage's latest run.
pub fn from_history(run: Timings, latest: Timings, today: Situation) -> Tail {
  lead_in = LeadIn(run, latest, today)
  if not run.hoards() { return after_streaming(run, lead_in, today) }

  hoard = Hoard(run, lead_in, today)
  match hoard.printing_since(today.meter) {
    none => hoard.while_silent(run, today)
    some(since) => hoard.while_printing(run, since, today)
  }
}

// What an earlier run had done by the end of its input, and today's tail has to begin with.
data LeadIn { seconds: F64 = 0, records: F64 = 0 }

fn LeadIn.new(run: Timings, latest: Timings, today: Situation) -> LeadIn {
  // With no input today, that's the start-up, unless the stage exits at once.
  if today.scale_from(run) == 0 {
    return LeadIn { seconds: today.lean.pick(0, run.warmup) * today.lean.margin }
  }

  // If the input has ended sooner than it did then, it's the rest of the last batch.
  if not today.has_input_ended() { return LeadIn {} }
  unfinished = last_batch.work_left(run, latest, today)
  printed = F64(today.meter.watch.lull.printed)
  LeadIn { seconds: unfinished.seconds(), records: max(unfinished.records - printed, 0) }
}

// With no input today, any of that run's records may turn out to have been a heading.
fn possible_heading(run: Timings, today: Situation) -> F64 {
  if today.scale_from(run) == 0 { F64(run.records_out) } else { 0 }
}

// The tail of a stage that printed most of its records as it read, or printed none.
fn after_streaming(run: Timings, lead_in: LeadIn, today: Situation) -> Tail {
  time_factor = today.growth_from(run) * today.lean.margin
  seconds = (run.silence + run.printing + run.linger) * time_factor
  records = F64(run.records_out - run.input.printed) * today.scale_from(run)
  plain(lead_in.seconds + seconds, lead_in.records + records, today, possible_heading(run, today))
}

// A tail that's taken as a whole, and not phase by phase. Up to `heading` records in all are no
// surprise, even if fewer are expected.
pub fn plain(seconds: F64, records: F64, today: Situation, heading: F64 = 0) -> Tail {
  meter = today.meter
  left = seconds - time_in_tail(meter, today.now)
  printing = max(left, 0)
  total = max(((F64(meter.watch.mark.printed) + records) * today.lean.margin).ceil(), heading)
  has_too_many = today.has_input_ended() and F64(meter.output.records()) > total
  Tail {
    work: Work { printing, records, offsets: [today.lean.pick(0, printing)] },
    is_overdue: has_too_many or left < -slack,
  }
}

// A hoarder's tail, scaled to today's input. The times are whole phases, in seconds.
data Hoard {
  lead_in: F64,
  silence: F64,
  printing: F64,
  linger: F64,
  heading: F64,  // How many records it may print before it begins on the hoard.
  to_print: F64,
  has_too_many: Bool,  // It has already printed more than that run allows for.
}

fn Hoard.new(run: Timings, lead_in: LeadIn, today: Situation) -> Hoard {
  (scale, growth, margin) = (today.scale_from(run), today.growth_from(run), today.lean.margin)
  time_factor = growth * margin

  // A few records, such as a list of archives, may not become more when the input does.
  has_few_records = run.records_out * 2 < run.input.read
  output_factor = (if has_few_records { growth } else { scale }) * margin
  total = (F64(run.records_out) * output_factor).round()
  heading = max(F64(run.input.printed) * scale, possible_heading(run, today))
  printed = F64(today.meter.output.records())
  Hoard {
    lead_in: lead_in.seconds,
    silence: run.silence * time_factor,
    printing: run.printing * output_factor * margin,
    linger: run.linger * time_factor,
    heading,
    to_print: max(total - printed, 0),
    has_too_many: printed > max(total, heading),
  }
}

// When its silence ended, if it has. A heading that's printed during the lead-in doesn't end it.
fn Hoard.printing_since(self, meter: Meter) -> Duration? {
  is_past_heading = F64(meter.output.records()) > @heading
    or time_in_tail(meter, meter.watch.last_output) >= @lead_in
  if is_past_heading { meter.watch.tail_output_since } else { none }
}

fn Hoard.while_silent(self, run: Timings, today: Situation) -> Tail {
  silence = @lead_in + @silence - time_in_tail(today.meter, today.now)
  Tail {
    work: Work {
      silence: max(silence, 0),
      printing: @printing,
      linger: @linger,
      records: @to_print,
      offsets: spacing(run, 0, today.lean).map(share => share * @printing),
    },
    is_overdue: @has_too_many or silence < -slack,
  }
}

fn Hoard.while_printing(self, run: Timings, since: Duration, today: Situation) -> Tail {
  watch = today.meter.watch
  spent = (watch.last_output - since).float_seconds()
  quiet = (today.now - watch.last_output).float_seconds()
  in_tail = F64(today.meter.output.records()) - F64(watch.mark.printed)

  // Once the usual time has passed, only a rate says how long is left, and a trickle shows none.
  latest_pace = watch.tail_rate.seconds_each()
  has_no_rate = latest_pace is none or not is_telling(in_tail, @to_print)
  span = printing_left(@printing, spent, in_tail, @to_print, latest_pace else 0, today.lean)
  printing = span - quiet
  done = if @to_print > 0 { in_tail / (in_tail + @to_print) } else { 1.0 }
  Tail {
    work: Work {
      printing: max(printing, 0),
      linger: max(@linger + min(printing, 0), 0),
      records: @to_print,
      offsets: spacing(run, done, today.lean).map(share => max(share * span - quiet, 0)),
    },
    is_overdue: @has_too_many
      or printing + @linger < -slack
      or has_no_rate and spent > @printing + slack,
  }
}

fn is_telling(printed: F64, to_print: F64) -> Bool {
  printed > (printed + to_print) * telling_share
}

// Output often comes in bursts, so today's rate replaces the usual time only once that has passed.
// The cautious reading is then that the rest will come no faster than the latest records did.
fn printing_left(
  usual: F64,
  spent: F64,
  printed: F64,
  to_print: F64,
  latest_pace: F64,
  lean: Lean,
) -> F64 {
  if not is_telling(printed, to_print) { return max(usual - spent, 0) }
  at_todays_rate = spent * to_print / printed * lean.margin
  if spent <= usual { return lean.pick(at_todays_rate, usual - spent) }
  lean.pick(at_todays_rate, max(at_todays_rate, to_print * latest_pace * lean.margin))
}

// For each part of the records after the share `done`, returns the share of the printing time that
// was left by which that run had printed it.
fn spacing(run: Timings, done: F64, lean: Lean) -> List<F64> {
  start = if done > 0 { run.time_to_print(done * (1 - 1e-9)) } else { 0.0 }
  if start >= run.printing { return [lean.pick(0, 1)] }
  List.filled_by(parts, part => {
    share = done + (1 - done) * (F64(part) + lean.pick(0, 1)) / F64(parts)
    (run.time_to_print(share) - start) / (run.printing - start)
  })
}

fn time_in_tail(meter: Meter, now: Duration) -> F64 {
  if meter.watch.input_end is some(end) { (now - end).float_seconds() } else { 0 }
}
