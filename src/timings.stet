// What one successful run of a stage looked like. A stage reads its input, and then has a *tail*,
// from the end of its input to its exit. A stage with no inputs is all tail.

pub type Seconds = F64 where 0 <= it <= 1e12

// A point in the reading: after this many records, this much time had been spent, and this many
// records had been printed. The time leaves out the warm-up, and the lulls, which are in `idle`.
pub data Mark { read: Size = 0, seconds: Seconds = 0, printed: Size = 0, idle: Seconds = 0 }

// A point in the tail: this many of its records had come, this long after its first output.
pub data Burst { printed: Size, seconds: Seconds }

// From when a stage has read a batch until it's given the next, or its input ends. Its pipe is
// empty meanwhile, but it may be working on that batch.
pub data Lull {
  seconds: Seconds = 0,
  printed: Size = 0,
  first_output: Seconds = 0,  // These two are 0 if it printed nothing.
  last_output: Seconds = 0,
} where first_output <= last_output

pub data Timings {
  warmup: Seconds = 0,        // How long the first record waited to be read.
  first_read: Seconds = 0,    // How long after the stage's start it was read.
  marks: List<Mark> = [],     // In order. Real work is uneven, so one average wouldn't do.
  input: Mark = Mark {},      // The mark at the end of the input.
  last_lull: Lull = Lull {},  // The one that led up to that mark.
  longest_lull: Seconds = 0,
  read_all: Bool = true,       // False if it exited before its input ended.
  longest_pause: Seconds = 0,  // The longest that it left input unread and printed nothing.
  silence: Seconds = 0,        // The tail, up to its first output.
  printing: Seconds = 0,       // From there to its last output.
  bursts: List<Burst> = [],    // How the output was spread over that time.
  linger: Seconds = 0,         // From there to the exit.
  records_out: Size = 0,
}
  where input.printed <= records_out
    and last_lull.printed <= input.printed - (marks.last()?.printed else 0)
    and is_rising(marks, input)
    and bursts.all(burst => burst.seconds <= printing)

fn is_rising(marks: [Mark], last: Mark) -> Bool {
  for at, mark in marks {
    next = marks.get(at + 1) else last
    if mark.read > next.read or mark.printed > next.printed { return false }
    if mark.seconds > next.seconds or mark.idle > next.idle { return false }
  }

  true
}

// Whether it printed most of its records only once its input had ended.
pub fn Timings.hoards(self) -> Bool { @input.printed * 2 < @records_out }

pub data Spent { seconds: F64, printed: F64, idle: F64 = 0 }

// Where the run stood when it had just read this share of its input.
pub fn Timings.at(self, share: F64) -> Spent {
  read = share * F64(@input.read)
  passed = @marks.partition_point(mark => F64(mark.read) <= read)
  from = if passed > 0 { @marks[passed - 1] } else { Mark {} }
  last = Mark { ..@input, printed: @input.printed - @last_lull.printed }
  to = if passed < @marks.size and share < 1 { @marks[passed] } else { last }
  part = if to.read > from.read { (read - F64(from.read)) / F64(to.read - from.read) } else { 1.0 }
  Spent {
    seconds: from.seconds + (to.seconds - from.seconds) * part,
    printed: F64(from.printed) + F64(to.printed - from.printed) * part,
    idle: from.idle + (to.idle - from.idle) * part,
  }
}

// Where it stood at the share `done`, and after each of that many equal slices of the rest.
pub fn Timings.ahead(self, done: F64, slices: Size) -> List<Spent> {
  List.filled_by(slices + 1, at => @at(1 - (1 - done) * F64(slices - at) / F64(slices)))
}

// How far into the tail's printing more than this share of its records had come.
pub fn Timings.time_to_print(self, share: F64) -> F64 {
  records = share * F64(@records_out - @input.printed)
  if @bursts.first_where(burst => F64(burst.printed) > records) is some(burst) {
    burst.seconds
  } else {
    @printing
  }
}

test "a run is read off between its marks" {
  run = Timings {
    marks: [Mark { read: 50, seconds: 10 }],
    input: Mark { read: 100, seconds: 110, printed: 8 },
    records_out: 8,
  }

  expect run.at(0) == Spent { seconds: 0, printed: 0 }
  expect run.at(0.25) == Spent { seconds: 5, printed: 0 }
  expect run.at(0.75) == Spent { seconds: 60, printed: 4 }
  expect run.at(1) == Spent { seconds: 110, printed: 8 }
}
