// What one successful run of a stage looked like. A stage reads its input, and then has a *tail*,
// from the end of its input to its exit. A stage with no inputs is all tail.

pub type Seconds = F64 where 0 <= it <= 1e12

// A point in the reading: after this many records, this much time had been spent, and this many
// records had been printed. The time leaves out the warm-up, and any waiting for other stages.
pub data Mark { read: Size = 0, seconds: Seconds = 0, printed: Size = 0 }

pub data Timings {
  warmup: Seconds = 0,         // How long the first record waited to be read.
  marks: List<Mark> = [],      // In order. Real work is uneven, so one average wouldn't do.
  input: Mark = Mark {},       // The mark at the end of the input.
  read_all: Bool = true,       // False if it exited before its input ended.
  longest_pause: Seconds = 0,  // The longest that it left input unread and printed nothing.
  silence: Seconds = 0,        // The tail, up to its first output.
  printing: Seconds = 0,       // From there to its last output.
  linger: Seconds = 0,         // From there to the exit.
  records_out: Size = 0,
} where input.printed <= records_out
