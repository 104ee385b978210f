import ./timings { Mark }

// It read 100 records, thought for a minute, and printed them over 20 seconds.
const sort = Timings {
  input: Mark { read: 100 },
  silence: 60,
  printing: 20,
  linger: 10,
  records_out: 100,
}

fn sort_tail(total_in: F64, meter: Meter, now: Duration, lean: Lean) -> Tail {
  from_history(sort, latest: sort, Situation { meter, total_in, now, lean })
}

fn closed_at(end: Duration) -> Meter {
  var meter = Meter('\n')
  meter.input_closed(end)
  meter
}

test "a hoarder's tail doesn't begin until its input ends" {
  waiting = sort_tail(100, Meter('\n'), 1h, :late)
  expect waiting.work.silence.round() == 69 and not waiting.is_overdue
  expect sort_tail(100, closed_at(1h), 1h + 40s, :late).work.silence.round() == 29
}

test "twice the input means twice the output, and up to twice the silence" {
  early = sort_tail(200, Meter('\n'), 0s, :early)
  late = sort_tail(200, Meter('\n'), 0s, :late)
  expect early.work.records < 200 < late.work.records and early.work.records > 150
  expect early.work.silence < 60 and late.work.silence > 120
}

test "a stage is overdue if it's silent for too long, or prints too much" {
  var meter = closed_at(0s)
  expect not sort_tail(100, meter, 69s, :late).is_overdue
  expect sort_tail(100, meter, 71s, :late).is_overdue
  meter.printed("a\n".repeat(100), 60s)
  expect not sort_tail(100, meter, 61s, :late).is_overdue
  expect sort_tail(100, meter, 200s, :late).is_overdue
  meter.printed("a\n".repeat(20), 61s)
  expect sort_tail(100, meter, 61s, :late).is_overdue
}

test "a burst of output doesn't make the rest look instant" {
  var meter = closed_at(0s)
  meter.printed("a\n".repeat(90), 60s)
  expect sort_tail(100, meter, 65s, :late).work.seconds() >= 25
}

test "slow printing is forecast at today's rate" {
  var meter = closed_at(0s)
  for second in 60..110 { meter.printed("a\n", 1s * second) }
  expect 30 < sort_tail(100, meter, 110s, :early).work.seconds() < 60
  expect 60 < sort_tail(100, meter, 110s, :late).work.seconds() < 100
}
