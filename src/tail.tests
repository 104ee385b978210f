import ./timings { Mark }

// It read 100 records, thought for a minute, and printed them over 20 seconds.
const sort = Timings {
  input: Mark { read: 100 },
  silence: 60,
  printing: 20,
  linger: 10,
  records_out: 100,
}

fn closed_at(end: Duration) -> Meter {
  var meter = Meter('\n')
  meter.input_closed(end)
  meter
}

test "a hoarder's tail doesn't begin until its input ends" {
  waiting = from_history(sort, 1, Meter('\n'), 1h, :late)
  expect waiting.silence.round() == 69 and not waiting.is_overdue
  expect from_history(sort, 1, closed_at(1h), 1h + 40s, :late).silence.round() == 29
}

test "twice the input means twice the output, and up to twice the silence" {
  early = from_history(sort, 2, Meter('\n'), 0s, :early)
  late = from_history(sort, 2, Meter('\n'), 0s, :late)
  expect early.records < 200 < late.records and early.records > 150
  expect early.silence < 60 and late.silence > 120
}

test "a stage is overdue if it's silent for too long, or prints too much" {
  var meter = closed_at(0s)
  expect not from_history(sort, 1, meter, 69s, :late).is_overdue
  expect from_history(sort, 1, meter, 71s, :late).is_overdue
  meter.printed("a\n".repeat(100), 60s)
  expect not from_history(sort, 1, meter, 61s, :late).is_overdue
  expect from_history(sort, 1, meter, 200s, :late).is_overdue
  meter.printed("a\n".repeat(20), 61s)
  expect from_history(sort, 1, meter, 61s, :late).is_overdue
}

test "a burst of output doesn't make the rest look instant" {
  var meter = closed_at(0s)
  meter.printed("a\n".repeat(90), 60s)
  expect from_history(sort, 1, meter, 65s, :late).seconds() >= 25
}

test "slow printing is forecast at today's rate" {
  var meter = closed_at(0s)
  for second in 60..110 { meter.printed("a\n", 1s * second) }
  expect 30 < from_history(sort, 1, meter, 110s, :early).seconds() < 60
  expect 60 < from_history(sort, 1, meter, 110s, :late).seconds() < 100
}
