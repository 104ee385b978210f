// Times one stage. Every `now` is the time since the build began.
import ./recent_rate { RecentRate }
import ./timings { Burst, Lull, Mark, Seconds, Timings }

const max_points = 64

// A read is noticed a little late, so output that comes this soon after it might as well have come
// before. Seconds.
const prompt = 0.1

// A few of the points along a rising count, spread over all of it. A large jump is always kept.
type Trail<T> { points: List<(Size, T)> = [], spacing: Size = 1 }

fn Trail.add(edit self, count: Size, take point: T) {
  @keep_if_spaced(count, point)
  if @points.size <= max_points { return }

  @spacing = count.ceil_div(max_points / 2)
  all = replace(edit @points, [])
  for (earlier_count, earlier) in take all { @keep_if_spaced(earlier_count, earlier) }
}

fn Trail.keep_if_spaced(edit self, count: Size, take point: T) {
  if count - (@points.last()?.0 else 0) >= @spacing { @points.push((count, point)) }
}

pub type Stopwatch {
  pub readonly started: Duration,
  pub readonly mark: Mark = Mark {},           // As of the last batch that the stage has read.
  pub readonly batch_since: Duration? = none,  // When the batch that's in its pipe was written.
  pub readonly read_at: Duration? = none,      // When it last emptied its pipe.
  pub readonly lull: Lull = Lull {},           // Since then. It has its seconds once it's over.
  pub readonly batches_with_output: Size = 0,
  pub readonly longest_pause: Duration = 0s,
  pub readonly longest_wait: Duration = 0s,  // The longest that a batch has taken.
  pub readonly input_end: Duration? = none,
  pub readonly tail_output_since: Duration? = none,
  pub readonly last_output: Duration = 0s,
  pub readonly reading_rate: RecentRate = RecentRate(),
  pub readonly tail_rate: RecentRate = RecentRate(),
  warmup: Duration = 0s,
  first_read: Duration = 0s,
  longest_lull: Seconds = 0,
  marks: Trail<Mark> = Trail<Mark> {},
  bursts: Trail<Burst> = Trail<Burst> {},
}

pub fn Stopwatch.new(started: Duration = 0s) -> Stopwatch { Stopwatch { started } }

pub fn Stopwatch.fed(edit self, now: Duration) {
  if @batch_since is not none { return }
  @end_lull(now)
  @batch_since = now
}

fn Stopwatch.end_lull(edit self, now: Duration) {
  @lull.seconds = @latest_lull(now)
  @longest_lull = max(@longest_lull, @lull.seconds)
}

// The stage has emptied its pipe. `read` and `printed` are its totals so far.
pub fn Stopwatch.batch_read(edit self, read: Size, printed: Size, now: Duration) {
  @longest_pause = max(@longest_pause, @pause(now))
  wait = now - (@batch_since.take() else return)
  @longest_wait = max(@longest_wait, wait)
  var seconds = @mark.seconds
  if @mark.read == 0 { @warmup += wait } else { seconds += wait.float_seconds() }
  if @read_at is none { @first_read = now - @started }
  if printed > @mark.printed { @batches_with_output += 1 }
  @mark = Mark { read, seconds, printed, idle: @mark.idle + @lull.seconds }
  @marks.add(read, @mark)
  @reading_rate.add(read, seconds)
  @read_at = now
  @lull = Lull {}
}

// Only the first call counts.
pub fn Stopwatch.input_closed(edit self, read: Size, printed: Size, now: Duration) {
  if @input_end is not none { return }
  @end_lull(now)
  @mark = Mark { ..@mark, read, printed }
  @input_end = now
}

// `printed` is the stage's total so far.
pub fn Stopwatch.printed(edit self, printed: Size, now: Duration) {
  @longest_pause = max(@longest_pause, @pause(now))
  @last_output = now
  if @input_end is none {
    @printed_in_lull(printed, now)
    return
  }

  since = @tail_output_since else now
  @tail_output_since = since
  in_tail = printed - @mark.printed
  seconds = (now - since).float_seconds()
  @bursts.add(in_tail, Burst { printed: in_tail, seconds })
  @tail_rate.add(in_tail, seconds)
}

fn Stopwatch.printed_in_lull(edit self, printed: Size, now: Duration) {
  if @batch_since is not none or @read_at is none { return }
  after = @latest_lull(now)
  @lull = Lull {
    printed: printed - @mark.printed,
    first_output: if @lull.printed == 0 { after } else { @lull.first_output },
    last_output: after,
  }
}

// How long the pipe has stood empty since the last read, while more input could come.
pub fn Stopwatch.latest_lull(self, now: Duration) -> F64 {
  if @batch_since is not none or @input_end is not none { return @lull.seconds }
  (now - (@read_at else now)).float_seconds()
}

// How long the stage has been leaving input unread, and printing nothing.
pub fn Stopwatch.pause(self, now: Duration) -> Duration {
  if @batch_since is some(since) { now - max(since, @last_output) } else { 0s }
}

// Where it stood before the latest quarter or so of the records that it has read.
pub fn Stopwatch.recent_mark(self) -> Mark {
  @marks.points.last_where(point => point.0 <= @mark.read * 3 / 4)?.1 else Mark {}
}

// Sums up a stage that has just exited, with these totals.
pub fn Stopwatch.timings(take self, read: Size, printed: Size, now: Duration) -> Timings {
  read_all = @input_end is not none
  @batch_read(read, printed, now)
  @input_closed(read, printed, now)
  input_end = @input_end else panic("the input was just closed")
  (first, last) = if @tail_output_since is some(since) { (since, @last_output) } else { (now, now) }

  // allow(slow-guard): the lists are short, and this runs once for each stage.
  Timings {
    warmup: @warmup.float_seconds(),
    first_read: @first_read.float_seconds(),
    marks: @marks.points.map(point => point.1),
    input: @mark,
    last_lull: if @lull.last_output > prompt { @lull } else { Lull { seconds: @lull.seconds } },
    longest_lull: @longest_lull,
    read_all,
    longest_pause: @longest_pause.float_seconds(),
    silence: (first - input_end).float_seconds(),
    printing: (last - first).float_seconds(),
    bursts: @bursts.points.map(point => point.1),
    linger: (now - last).float_seconds(),
    records_out: printed,
  }
}
