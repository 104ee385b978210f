// While a stage's pipe is empty, nothing shows whether it's waiting or still working. So the late
// time takes the latest run's lulls for work, which the stage can do while it waits today. One run
// will do, since it did all the work that every run does.
import ./situation { Situation }
import ./stopwatch { Stopwatch }
import ./timings { Timings }

// Everything is in seconds.
pub type Unseen {
  slices: List<F64>,             // The lulls in each slice of the input that's left.
  longest: F64,                  // The longest single one.
  spare: F64,                    // Today's waiting that no lull has been matched with.
  pub readonly first_read: F64,  // How long from now that run would have read its first record.
}

// `seconds` has the work that's expected to be seen in each slice of the `to_read` records that are
// left, and `run` had input.
pub fn Unseen.new(
  run: Timings,
  seconds: [F64],
  to_read: F64,
  watch: Stopwatch,
  now: Duration,
) -> Unseen {
  total = F64(watch.mark.read) + to_read
  scale = total / F64(run.input.read)
  ahead = run.ahead(1 - to_read / total, seconds.size)

  // More input means more lulls, but no longer ones.
  (all, longest) = (run.input.idle + run.last_lull.seconds, run.longest_lull)
  growth = if all > longest { (longest + (all - longest) * scale) / all } else { 1.0 }
  idle = ahead.map(point => point.idle * growth)

  // Work that was unseen then isn't counted twice if it's being seen today.
  left = idle[seconds.size] - idle[0]
  shown = max(seconds.sum() - (ahead[seconds.size].seconds - ahead[0].seconds) * scale, 0)
  share = if left > shown { 1 - shown / left } else { 0.0 }
  Unseen {
    slices: List.filled_by(seconds.size, at => (idle[at + 1] - idle[at]) * share),
    longest,
    spare: min(max(watch.mark.idle - idle[0], 0) + watch.latest_lull(now), longest),
    first_read: max(run.first_read - (now - watch.started).float_seconds(), 0),
  }
}

// A supplier's model takes no account of a heading. So if the first record is expected later than
// it used to come, and nothing is holding it back, the stage is really waiting for a later one.
pub fn Unseen.wait_for_first(edit self, until: F64, is_held_back: Bool) {
  if not is_held_back { @spare += max(until - @first_read, 0) }
}

// Returns the unseen work that a slice adds, after the stage has `waited` for its records. If
// they're held back, that one wait can't make up for more than one of the lulls that follow it.
pub fn Unseen.in_slice(edit self, slice: Size, waited: F64, is_held_back: Bool) -> F64 {
  @spare += waited
  if is_held_back { @spare = min(@spare, max(@longest, @slices[slice])) }
  @beyond_waiting(@slices[slice])
}

// Returns as much of these lulls as today's waiting has left no room for.
pub fn Unseen.beyond_waiting(edit self, lulls: F64) -> F64 {
  done = min(lulls, @spare)
  @spare -= done
  lulls - done
}

// The longest that a stage may go on working after its last read, with nothing to show for it.
pub fn after_last_read(latest: Timings, today: Situation) -> F64 {
  latest.last_lull.seconds + queued(latest, today)
}

// A stage that has taken all of its input sooner than that run did may only have queued it, as
// `cat | slowtool` does. Returns the most work that can be waiting, for the records whose yield
// hasn't come. A hoarder's input always goes quickly, so it's taken to have none.
fn queued(run: Timings, today: Situation) -> F64 {
  if not today.has_input_ended() or run.hoards() { return 0 }
  (then, mark) = (run.input, today.meter.watch.mark)
  share = min(today.scale_from(run), 1)
  sooner = (then.seconds + then.idle) * share - (mark.seconds + mark.idle)
  usual_yield = F64(then.printed) * share
  to_yield = if usual_yield > 0 { max(1 - F64(mark.printed) / usual_yield, 0) } else { 1.0 }
  sooner.clamp(0, then.idle * share) * to_yield
}
