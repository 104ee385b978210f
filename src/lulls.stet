// While a stage's pipe is empty, nothing shows whether it's waiting or still working. So the late
// time takes the latest run's lulls for work, which the stage can do while it waits today. One run
// will do, since it did all the work that every run does.
import ./situation { Situation }
import ./timings { Timings }

// The work that lulls may hide in the input that's left. Everything is in seconds.
pub type HiddenWork {
  slices: List<F64>,  // The lulls in each slice of that input.
  longest: F64,       // The longest single one.
  spare: F64,         // Today's waiting that no lull has been matched with.
  first_read: F64?,   // As `until_first_read` says, if today's first record has yet to be read.
}

// `seconds` has the work that's expected to be seen in each slice of the `to_read` records that are
// left, and `latest` had input.
pub fn HiddenWork.new(
  latest: Timings,
  seconds: [F64],
  to_read: F64,
  today: Situation,
) -> HiddenWork {
  watch = today.meter.watch
  total = F64(watch.mark.read) + to_read
  scale = total / F64(latest.input.read)
  ahead = latest.ahead(1 - to_read / total, seconds.size)

  // More input means more lulls, but no longer ones.
  (all, longest) = (latest.input.idle + latest.last_lull.seconds, latest.longest_lull)
  growth = if all > longest { (longest + (all - longest) * scale) / all } else { 1.0 }
  idle = ahead.map(point => point.idle * growth)

  // Work that was hidden then isn't counted twice if it's being seen today.
  left = idle[seconds.size] - idle[0]
  shown = max(seconds.sum() - (ahead[seconds.size].seconds - ahead[0].seconds) * scale, 0)
  share = if left > shown { 1 - shown / left } else { 0.0 }
  HiddenWork {
    slices: List.filled_by(seconds.size, at => (idle[at + 1] - idle[at]) * share),
    longest,
    spare: min(max(watch.mark.idle - idle[0], 0) + watch.latest_lull(today.now), longest),
    first_read: if watch.mark.read == 0 { until_first_read(latest, today) } else { none },
  }
}

// A stage was `ready` for a slice at that time, and then waited `seconds` for its records.
// `is_held_back` says that a stage with retries is delaying them.
pub data Wait { ready: F64, seconds: F64, is_held_back: Bool }

// Returns the time that hidden work adds to a slice.
pub fn HiddenWork.in_slice(edit self, slice: Size, wait: Wait) -> F64 {
  // A supplier's model takes no account of a heading. So if the first record is expected later than
  // it used to come, and nothing is holding it back, the stage is really waiting for a later one.
  if slice == 0 and not wait.is_held_back and @first_read is some(usual) {
    @spare += max(wait.ready - usual, 0)
  }

  // If the records are held back, that one wait can't make up for more than one of the lulls.
  @spare += wait.seconds
  if wait.is_held_back { @spare = min(@spare, max(@longest, @slices[slice])) }
  @beyond_waiting(@slices[slice])
}

// Returns as much of these lulls as today's waiting has left no room for.
pub fn HiddenWork.beyond_waiting(edit self, seconds: F64) -> F64 {
  done = min(seconds, @spare)
  @spare -= done
  seconds - done
}

// How long from now that run would have read its first record. Any of it may have been start-up.
pub fn until_first_read(latest: Timings, today: Situation) -> F64 {
  max(latest.first_read - (today.now - today.meter.watch.started).float_seconds(), 0)
}

// The longest that a stage may go on working after its last read, with nothing to show for it.
pub fn after_last_read(latest: Timings, today: Situation) -> F64 {
  latest.last_lull.seconds + queued(latest, today)
}

// A stage that has taken all of its input sooner than that run did may only have queued it, as
// `cat | slowtool` does. Returns the most work that can be waiting, for the records whose yield
// hasn't come. A hoarder's input always goes quickly, so it's taken to have none.
fn queued(run: Timings, today: Situation) -> F64 {
  if not today.has_input_ended() or run.hoards() { return 0 }
  (then, mark) = (run.input, today.meter.watch.mark)
  share = min(today.scale_from(run), 1)
  sooner = (then.seconds + then.idle) * share - (mark.seconds + mark.idle)
  usual_yield = F64(then.printed) * share
  to_yield = if usual_yield > 0 { max(1 - F64(mark.printed) / usual_yield, 0) } else { 1.0 }
  sooner.clamp(0, then.idle * share) * to_yield
}
