import ./timings { Mark }

// It took a second for each of 100 records, and printed three for each.
const cook = Timings {
  warmup: 20,
  input: Mark { read: 100, seconds: 100, printed: 300 },
  longest_pause: 20,
  records_out: 300,
}

// A stage that has read `count` records, and has the next one in its pipe.
fn after_reading(count: Int, pace: Duration, printed_each: Int) -> Meter {
  var meter = Meter('\n')
  for at in 0..count {
    meter.fed("a\n", pace * at)
    meter.printed("b\n".repeat(printed_each), pace * at)
    meter.batch_read(pace * (at + 1))
  }

  meter.fed("a\n", pace * count)
  meter
}

fn model_of(runs: [Timings], meter: Meter, total_in: F64, now: Duration, lean: Lean) -> Model {
  choose(runs, 0, Situation { meter, total_in, now, lean })
}

test "history is scaled to today's input" {
  model = model_of([cook], Meter('\n'), 200, 0s, :late)
  expect model.warmup.round() == 23 and model.seconds.sum().round() == 230
  expect model.printed.sum().round() == 600
}

test "today's pace and yield correct history" {
  meter = after_reading(50, 3s, 1)
  early = model_of([cook], meter, 100, 150s, :early)
  late = model_of([cook], meter, 100, 150s, :late)
  expect 75 < early.seconds.sum() < 150 < late.seconds.sum() < 180
  expect early.printed.sum().round() == 50 and late.printed.sum().round() == 100
}

test "with no history, a stage has to be seen both reading and printing" {
  expect model_of([], Meter('\n'), 100, 0s, :late) fails Doubt.no_evidence
  expect model_of([], after_reading(2, 1s, 9), 100, 2s, :late) fails Doubt.no_evidence
  expect model_of([], after_reading(50, 1s, 0), 100, 50s, :late) fails Doubt.no_evidence
  expect model_of([], after_reading(50, 1s, 1), 100, 50s, :late).seconds.sum().round() == 80
}

test "a hoarder's heading isn't progress" {
  var meter = Meter('\n')
  meter.printed("packer 2.1\nCopyright\n\n", 0s)
  for _ in 0..50 {
    meter.fed("a\n", 0s)
    meter.batch_read(0s)
  }

  expect model_of([], meter, 100, 0s, :late) fails Doubt.no_evidence
}

test "a run with no input is no guide to one that has some" {
  idle = Timings { silence: 1 }
  expect model_of([idle], Meter('\n'), 100, 0s, :late) fails Doubt.no_evidence
  expect model_of([idle], Meter('\n'), 0, 0s, :late).to_read == 0
}

test "a pause far longer than any before is a stall" {
  meter = after_reading(50, 1s, 3)
  _ = model_of([cook], meter, 100, 50s + 44s, :late)
  expect model_of([cook], meter, 100, 50s + 46s, :late) fails Doubt.stalled
}

test "a run that today has outlasted gives way to a longer one, if there is one" {
  var meter = Meter('\n')
  meter.input_closed(0s)
  runs = [Timings { silence: 10 }, Timings { silence: 100 }]
  expect model_of(runs, meter, 0, 50s, :early).tail.work.printing.round() == 35
  expect model_of(runs, meter, 0, 200s, each(Lean.all)) fails Doubt.overdue
}

test "a slow start isn't overdue if an earlier run began as slowly" {
  runs = [Timings { ..cook, warmup: 0, longest_pause: 1 }, cook]
  expect model_of(runs, after_reading(0, 0s, 0), 100, 15s, :late).warmup.round() == 8
}

test "a stage that stopped reading early is expected to again" {
  head = Timings { input: Mark { read: 7, printed: 5 }, read_all: false, records_out: 5 }
  model = model_of([head], Meter('\n'), 1000, 0s, :late)
  expect model.to_read == 7 and model.printed.sum().round() == 5
}

test "a stage that reads on past where it once stopped is expected to read everything" {
  head = Timings { input: Mark { read: 7, printed: 5 }, read_all: false, records_out: 5 }
  expect model_of([head], after_reading(50, 1s, 1), 1000, 50s, :late).to_read == 950
}

test "a stage that has suddenly slowed down isn't forecast at its old pace" {
  var meter = after_reading(90, 1ms, 1)
  for second in 1..=60 { meter.printed("b\n", 1s * second) }
  expect model_of(each([], [cook]), meter, 100, 60s, :late) fails Doubt.overdue
}

type Count = Int where 0 <= it <= 100

// An earlier run's records: those that it read, and those that it printed meanwhile and afterward.
data Counts { read: Count, streamed: Count, in_tail: Count }

test "output that goes far beyond every earlier run's after the input's end is never forecast" (
  earlier: [Counts; 2],
  read: Count,
  printed_each: Count,
) {
  runs = earlier.map(run => Timings {
    input: Mark { read: run.read, printed: run.streamed },
    silence: 100,
    records_out: run.streamed + run.in_tail,
  })

  var meter = Meter('\n')
  for _ in 0..read {
    meter.fed("a\n", 0s)
    meter.printed("b\n".repeat(printed_each), 0s)
    meter.batch_read(0s)
  }

  // That's more than twice what any of those runs would print from this much input.
  meter.input_closed(0s)
  most = runs.map(run => run.records_out * max(read, 1)).max() else 0
  meter.printed("b\n".repeat(2 * (most + read * printed_each) + 1), 0s)
  lean = each(Lean.all)
  expect model_of(runs, meter, F64(read), 0s, lean) fails Doubt.overdue | Doubt.no_evidence
}

test "a first run is forecast exactly if the stage has kept printing as it reads" (
  heading: Count,
  outputs: List<Count?>,
) {
  var meter = Meter('\n'), moments = 0
  meter.printed("b\n".repeat(heading), 0s)
  for at, output in outputs {
    meter.fed("a\n", 0s)
    meter.printed("b\n".repeat(output else 0), 0s)
    meter.batch_read(0s)
    if (output else 0) > 0 or at == 0 and heading > 0 { moments += 1 }
  }

  total_in = F64(outputs.size + 10)
  if moments >= 3 {
    expect model_of([], meter, total_in, 0s, :late).to_read == 10
  } else {
    expect model_of([], meter, total_in, 0s, :late) fails Doubt.no_evidence
  }
}

data Pace { warmup: Count, per_record: Count }
type Place = Int where 0 <= it < 3

test "a day that repeats one earlier run is forecast, whatever the other runs were like" (
  paces: [Pace; 3],
  usual_at: Place,
  is_starting: Bool,
  progress: Count,
  percent: Count,
) {
  runs = paces.map(pace => Timings {
    warmup: F64(pace.warmup),
    input: Mark { read: 101, seconds: F64(pace.per_record * 100), printed: 101 },
    longest_pause: F64(max(pace.warmup, pace.per_record)),
    records_out: 101,
  })

  usual = paces[usual_at]
  read = if is_starting { 0 } else { progress }
  var meter = Meter('\n'), now = 0s
  for at in 0..=read {
    meter.fed("a\n", now)
    wait = 1s * if at == 0 { usual.warmup } else { usual.per_record }
    now += if at < read { wait } else { wait * percent / 100 }
    if at < read { meter.batch_read(now) }
  }

  for choice in 0..3 {
    for lean in Lean.all {
      model = choose(runs, choice, Situation { meter, total_in: 101, now, lean })
      expect model.to_read == F64(101 - read)
    }
  }
}

// A stage with no inputs, which has printed each of these at its time.
fn after_printing(pieces: [(Duration, Text)]) -> Meter {
  var meter = Meter('\n')
  meter.input_closed(0s)
  for (at, piece) in pieces { meter.printed(piece, at) }
  meter
}

fn run_of(take meter: Meter, end: Duration) -> Timings {
  meter.ended(:exited(0), end)
  meter.timings() else panic("it succeeded")
}

// `piece` twice a second, from `start` on.
fn trickle(piece: Str, count: Size, start: Duration = 0s) -> List<(Duration, Text)> {
  List.filled_by(count, at => (start + 500ms * at, copy piece))
}

test "progress dots don't keep a stage from being overdue" {
  usual = run_of(after_printing(trickle(".", 8) + [(4s, "ok\n")]), end: 4s)
  _ = model_of([usual], after_printing(trickle(".", 8)), 0, 3.9s, :late)
  dots = each(15, 120)
  today = after_printing(trickle(".", dots))
  expect model_of([usual], today, 0, 500ms * dots, :late) fails Doubt.overdue
}

test "a trickle of whole records doesn't keep a stage from being overdue" {
  usual = run_of(after_printing([(0s, "a\n".repeat(2000))]), end: 2s)
  records = each(8, 90)
  today = after_printing(trickle("a\n", records))
  expect model_of([usual], today, 0, 500ms * records, :late) fails Doubt.overdue
}

type Brief = Int where 0 <= it <= 20

// A stage usually takes `seconds` over 2,000 records, and then lingers. Today it slows to a trickle
// after `share` hundredths of the first 1,800, which goes on for `more` steps once it's overdue.
data Slowdown { seconds: Brief, lingers: Count, share: Count, more: Count }

fn Slowdown.pace(self) -> Duration { 1s * @seconds / 2000 }

fn Slowdown.quick(self) -> Size { @share * 18 }

fn Slowdown.slow(self) -> Size {
  plainly_overdue = 1.5s * @seconds + 4s
  (plainly_overdue - @pace() * @quick()) / 500ms + @more
}

// The stage is unknown, or its late time is at least `seconds`.
fn expect_no_sooner(usual: Timings, today: Meter, total_in: F64, now: Duration, seconds: F64) {
  model = model_of([usual], today, total_in, now, :late) catch _ { return }
  expect model.seconds.sum() + model.tail.work.seconds() >= seconds
}

test "an overdue stage that prints a trickle is unknown, or is expected to go on at that pace" (
  day: Slowdown,
  has_dots: Bool,
) {
  pieces: List<(Duration, Text)> = List.filled_by(2000, at => (day.pace() * at, "a\n"))
  usual = run_of(after_printing(pieces), end: 1s * (day.seconds + day.lingers))
  start = day.pace() * day.quick()
  slow = trickle(if has_dots { "." } else { "a\n" }, day.slow(), start)
  today = after_printing(pieces[..day.quick()] + slow)
  left = if has_dots { F64.infinity() } else { F64(2000 - day.quick() - day.slow()) / 2 }
  expect_no_sooner(usual, today, 0, start + 500ms * day.slow(), left)
}

test "an overdue stage that reads a trickle is unknown, or is expected to go on at that pace" (
  day: Slowdown,
) {
  var usual = after_reading(1999, day.pace(), 1)
  usual.batch_read(1s * day.seconds)
  usual.input_closed(1s * day.seconds)

  var today = after_reading(day.quick(), day.pace(), 1), now = day.pace() * day.quick()
  for _ in 0..day.slow() {
    now += 500ms
    today.printed("b\n", now)
    today.batch_read(now)
    today.fed("a\n", now)
  }

  left = F64(2000 - day.quick() - day.slow()) / 2
  expect_no_sooner(run_of(usual, end: 1s * day.seconds), today, 2000, now, left)
}
