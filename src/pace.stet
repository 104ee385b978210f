// How quickly a count has been rising of late: over the last second or two, or the last tenth or so
// of the time if that's longer.

data Point { count: Size = 0, seconds: F64 = 0 }

pub type Pace { from: Point = Point {}, next: Point = Point {}, latest: Point = Point {} }

pub fn Pace.new() -> Pace { Pace {} }

// Both of these are totals so far.
pub fn Pace.add(edit self, count: Size, seconds: F64) {
  @latest = Point { count, seconds }
  if seconds - @next.seconds >= max(seconds / 10, 1) { @from = replace(edit @next, @latest) }
}

// This is none if the count hasn't risen.
pub fn Pace.seconds_each(self) -> F64? {
  if @latest.count <= @from.count { return none }
  (@latest.seconds - @from.seconds) / F64(@latest.count - @from.count)
}

test "a burst is soon forgotten" {
  var pace = Pace()
  pace.add(1000, 0)
  for second in 1..=2 { pace.add(1000 + second, F64(second)) }
  expect pace.seconds_each() == 1
  pace.add(1002, 3)
  expect pace.seconds_each() is none
}
