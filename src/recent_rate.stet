// How quickly a count has been rising of late: over the last second or two, or the last tenth or so
// of the time if that's longer.

data Point { count: Size = 0, seconds: F64 = 0 }

pub type RecentRate { from: Point = Point {}, next: Point = Point {}, latest: Point = Point {} }

pub fn RecentRate.new() -> RecentRate { RecentRate {} }

// Both of these are totals so far.
pub fn RecentRate.add(edit self, count: Size, seconds: F64) {
  @latest = Point { count, seconds }
  if seconds - @next.seconds >= max(seconds / 10, 1) { @from = replace(edit @next, @latest) }
}

// This is none if the count hasn't risen.
pub fn RecentRate.seconds_each(self) -> F64? {
  if @latest.count <= @from.count { return none }
  (@latest.seconds - @from.seconds) / F64(@latest.count - @from.count)
}

test "a burst is soon forgotten" {
  var rate = RecentRate()
  rate.add(1000, 0)
  for second in 1..=2 { rate.add(1000 + second, F64(second)) }
  expect rate.seconds_each() == 1
  rate.add(1002, 3)
  expect rate.seconds_each() is none
}
