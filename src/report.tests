import time
import ./forecast { Evidence }
import ./rehearsal { Actor, Rehearsal, history_of }
import ./timings { Mark, Seconds, Timings }

fn build(right_pace: Duration = 1s) -> Rehearsal {
  Rehearsal([
    Actor { count: 1000, pace: 10ms },
    Actor { inputs: [0], pace: 2s, yields: (2, 1) },
    Actor { inputs: [0], pace: right_pace, yields: (1, 10) },
    Actor { inputs: [1, 2], hoards_for: 10m },
  ])
}

fn report_at(now: Duration, earlier: [Rehearsal], start: Str = "2027-01-07T12:00:00Z") -> Text {
  today = build()
  runs = if earlier.is_empty() { List.filled(4, List<Timings>()) } else { history_of(earlier) }
  evidence = Evidence { stages: today.stages, meters: today.meters_at(now), runs, now }
  clock = (time.parse(start) else panic("not a time")) + now
  Report { status: Status(evidence, clock), now: clock, zone: Zone.new_utc() }.text()
}

test "a running build shows its counts, its window and its branch" {
  expect report_at(10m, [build()]) == """
    Stage   In    Out      To come  State
    s0       -  1,000            -  done
    s1     300    598          700  running, 19m50s to 26m51s left
    s2     600     59          400  running, 5m40s to 7m41s left
    s3     657      0  1,441-1,443  running, 28m19s to 38m21s left
    Forecast: between 12:38:19 and 12:48:21, in 28m19s to 38m21s.
    Decided by: s0 > s1 > s3

    """
}

test "a first run says which stage is unknown" {
  expect report_at(10m, [])
    .ends_with("Forecast: unknown, since s3 has no history and no measurable progress.\n")
}

test "both branches are shown if they differ" {
  expect report_at(0s, [build(), build(right_pace: 9s)])
    .ends_with("Early time decided by: s0 > s1 > s3\nLate time decided by: s0 > s2 > s3\n")
}

test "a time after midnight has its date" {
  expect report_at(10m, [build()], "2027-01-07T23:16:00Z").contains(" and 2027-01-08 00:04:")
}

test "a finished build says when it finished" {
  expect report_at(1h, []).ends_with("The build is READY. It finished at 12:43:20, after 43m20s.\n")
}

test "an optional stage that has no forecast doesn't keep the build from being ready" {
  today =
    Rehearsal([Actor { count: 2, pace: 1s }, Actor { inputs: [0], pace: 1h, is_required: false }])
  runs = List.filled(2, List<Timings>())
  evidence = Evidence { stages: today.stages, meters: today.meters_at(3s), runs, now: 3s }
  found = Status(evidence, Moment.epoch() + 3s)
  expect Report { status: found, now: found.taken, zone: Zone.new_utc() }.text() == """
    Stage          In  Out  To come  State
    s0              -    2        -  done
    s1 (optional)   1    0        1  running, time left unknown
    The build is READY. It finished at 00:00:02, after 2s.

    """
}

expect length(59.9s) == "59s" and length(61s) == "1m01s" and length(26h + 5s) == "26h00m05s"

// A panic while the status is shown would end the build, and a history file can hold anything.
test "no history keeps the status from being shown" (runs: [List<Timings>; 4], seconds: u16) {
  expect status_with(runs, 1s * Int(seconds)).starts_with("Stage")
}

fn status_with(runs: [List<Timings>], now: Duration) -> Text {
  today = Rehearsal([
    Actor { count: 9, pace: 1s },
    Actor { inputs: [0], pace: 4s, yields: (2, 1) },
    Actor { inputs: [0], hoards_for: 20s },
    Actor { inputs: [1, 2], pace: 1s },
  ])

  evidence = Evidence { stages: today.stages, meters: today.meters_at(now), runs, now }
  clock = Moment.from_seconds(1_800_000_000)
  Report {
    status: Status(evidence, clock),
    now: clock,
    zone: Zone.new_utc(),
    deadline: clock + 1h,
  }.text()
}

const quick = Timings { input: Mark { read: 1, printed: 1 }, records_out: 1 }

test "a build that would take ages is too late" {
  source = Timings { silence: each(1e5, 1e9, 1e12), records_out: 9 }
  expect status_with([[source], [quick], [quick], [quick]], 0s).ends_with(": too late.\n")
}

test "a time that's too long to hold is unknown" {
  slow = Timings { ..quick, input: Mark { ..quick.input, seconds: 1e12 } }
  expect status_with([[Timings { records_out: 900 }], [slow], [quick], [quick]], 0s)
    .contains("Forecast: unknown, since s1 would take thousands of years.\n")
}

type Pace = Int where 1 <= it <= 5
type Second = Int where 20 <= it < 100
data Branch { past: Past, pace: Pace, is_optional: Bool }
type Past = never_ran | had_no_input | worked

// Each branch reads 20 records. A last one, which has history, keeps the build going for 100 s.
test "a forecast names the stages that it has no history for, and then promises nothing" (
  drawn: [Branch; 3],
  second: Second,
  time_left: u8,
) {
  branches = drawn[..] + [Branch { past: :worked, pace: 5, is_optional: false }]
  today = Rehearsal(
    [Actor { count: 20 }] + branches.map(branch => {
      Actor { inputs: [0], pace: 1s * branch.pace, is_required: not branch.is_optional }
    })
  )

  var runs = history_of([today]), names = List<Text>()
  for at, branch in branches {
    if branch.past is :worked { continue }
    runs[at + 1] = if branch.past is :had_no_input { [Timings {}] } else { [] }
    if not branch.is_optional and second < 20 * branch.pace { names.push("s{at + 1}") }
  }

  now = 1s * second
  evidence = Evidence { stages: today.stages, meters: today.meters_at(now), runs, now }
  :expected(window) = forecast.forecast(evidence).build else panic("every stage has a sample")
  left = 1s * Int(time_left)
  answer = if left >= window.late.after {
    if names.is_empty() { "in time" } else { "unknown" }
  } else if left >= window.early.after {
    "at risk"
  } else {
    "too late"
  }

  clock = Moment.epoch()
  report = Report { status: Status(evidence, clock), now: clock, zone: Zone.new_utc() }
  text = report.text()
  warning = "No history for {names.join(", ")}, so it may take longer.\n"
  expect if names.is_empty() { not text.contains("No history") } else { text.ends_with(warning) }
  expect Report { ..report, deadline: clock + left }.text()
    == text + "Needed by {report.time_of_day(clock + left)}: {answer}.\n"
}
