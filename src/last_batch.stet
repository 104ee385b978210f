// Estimates a stage's work on its last batch, which it can do while it waits for its input to end.
import ./lean { Lean, slack }
import ./lulls
import ./situation { Situation }
import ./timings { Timings }
import ./work { Work }

// What's left of that work, if it goes as in the last lull of `run`. The `latest` run says how long
// it may go on without showing.
pub fn work_left(run: Timings, latest: Timings, today: Situation) -> Work {
  if today.scale_from(run) == 0 { return Work {} }

  (lull, lean) = (run.last_lull, today.lean)
  spent = time_spent(run, today)
  growth = today.growth_from(run)
  time_factor = growth * lean.margin
  silence = max(lull.first_output * time_factor - spent, 0)
  printing = max(lull.last_output * time_factor - spent, 0) - silence

  // If it exited without waiting for more input, it was at work for the whole lull.
  busy = if run.read_all {
    lean.pick(0, lulls.after_last_read(latest, today))
  } else {
    lull.seconds * time_factor
  }

  linger = max(busy - spent - silence - printing, 0)

  // A hoarder's records are all counted in its tail. Those that are long overdue may never come.
  usual = if run.hoards() { 0.0 } else { F64(lull.printed) * growth }
  is_overdue = spent > lull.last_output * Lean.late.margin + slack
  records = if is_overdue { lean.pick(0, usual) } else { usual }
  Work { silence, printing, linger, records, offsets: [lean.pick(0, printing)] }
}

// The seconds that have gone into it, up to the end of the input.
fn time_spent(run: Timings, today: Situation) -> F64 {
  is_still_to_come = not today.has_input_ended() and today.to_read(run) > 0
  if is_still_to_come { 0 } else { today.meter.watch.latest_lull(today.now) }
}
