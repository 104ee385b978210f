// Work that a stage can do with no more input. It's silent, then prints, and then lingers.

// The seconds left in each phase, and the records that it has yet to print.
pub data Work {
  silence: F64 = 0,
  printing: F64 = 0,
  linger: F64 = 0,
  records: F64 = 0,
  offsets: List<F64> = [0],  // How long after the silence each equal part of them comes.
}

pub fn Work.seconds(self) -> F64 { @silence + @printing + @linger }
