fn at(utc: Str) -> Moment { time.parse("2027-{utc}:00Z") else panic("not a time") }

fn in_new_york(text: Str, now: Str) -> Moment? {
  parse(text, zone.parse_posix("EST5EDT,M3.2.0,M11.1.0") else panic("not a zone"), at(now))
}

test "a time of day is local and today's, even if it has passed" {
  expect in_new_york("14:00", now: each("01-07T15:00", "01-08T03:00")) == at("01-07T19:00")
  expect in_new_york("2027-01-08T09:00", now: "01-07T15:00") == at("01-08T14:00")
  expect in_new_york(each("", "2pm", "25:00"), now: "01-07T15:00") is none
}

test "a time that comes twice is taken as the first" {
  expect in_new_york("01:30", now: "11-07T04:30") == at("11-07T05:30")
}

test "a deadline inside the window is at risk" {
  now = at("01-07T12:00")
  window = (at("01-07T13:00"), at("01-07T14:00"))
  expect chance(at("01-07T14:00"), window, now) == :in_time
  expect chance(at(each("01-07T13:00", "01-07T13:59")), window, now) == :at_risk
  expect chance(at("01-07T12:59"), window, now) == :too_late
}

test "with no forecast, a deadline is unknown until it passes" {
  expect chance(at("01-07T14:00"), none, at("01-07T14:00")) == :unknown
  expect chance(at("01-07T14:00"), none, at("01-07T14:01")) == :too_late
}

test "a window of one moment is either in time or too late" {
  finish = at("01-07T14:00")
  expect chance(finish, (finish, finish), at("01-07T15:00")) == :in_time
  expect chance(finish - 1ms, (finish, finish), at("01-07T15:00")) == :too_late
}
