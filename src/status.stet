// All that's shown of a build at one time. It has no zone and no deadline, which are the reader's.
import json { Json }
import time
import ./forecast { Evidence, Outlook, StageForecast, Unknown, Window }
import ./meter { Ending, Meter }
import ./plan { Stage }
import ./verdict

// A run that's been silent for this long is lost.
const longest_silence = 10s

// Every time left counts from `taken`.
pub type Status {
  pub readonly taken: Moment,
  pub readonly rows: List<Row>,
  pub readonly summary: Summary,
}
  // No build is ready until every required stage has exited successfully.
  claim if @summary is :ready(_) {
    every row in @rows { not row.is_required or row.state is :ended(:exited(0)) }
  }

pub Status is Json

pub data Row {
  name: Text,
  is_required: Bool,
  records_in: Size?,  // A stage with no inputs has none.
  records_out: Size,
  state: State,
}

pub type State =
  | running(Remainder)
  | stopping  // It's still running, but the build has failed.
  | ended(Ending)
  | unknown  // It was running when its run was last heard from.

// Each part is none if it's unknown. `to_come` is the fewest and the most records.
pub data Remainder { to_come: (Int, Int)?, time_left: Span? }

pub type Span { pub readonly early: time.Seconds, pub readonly late: time.Seconds }
  claim @early <= @late

pub Span is Json

pub type Summary = ready(Finished) | failed | unknown(reason: Text) | expected(Expected) | lost

pub data Finished { at: Moment, took: time.Seconds }

// The lists have stages' names.
pub data Expected {
  time_left: Span,
  early_branch: List<Text>,
  late_branch: List<Text>,
  no_history: List<Text>,
}

// `clock` is the wall clock's time at `evidence.now`.
pub fn Status.new(evidence: Evidence, clock: Moment) -> Status {
  claim result.taken == clock and result.is_true_to(evidence)
  claim any forecast.forecast(given) returned expected {
    identical(given, evidence) and follows(result.summary, expected.build)
  }

  claim if result.summary is :expected(expected) {
    expected.no_history.size == evidence.without_history().size
  }

  // A forecast always warns of a stage that the build is waiting for, and that has never been run.
  claim every id, runs in evidence.runs {
    if forecast.is_awaited(evidence, id) and runs.is_empty() { not result.may_promise() }
  }

  expected = forecast.forecast(evidence)
  summary: Summary = match verdict.verdict(evidence.stages, evidence.meters) {
    :ready => {
      took = time_taken(evidence)
      :ready(Finished { at: clock - (evidence.now - took), took })
    }
    :failed => :failed
    :running => match expected.build {
      :unknown(cause) => :unknown(explain(evidence, cause))
      :expected(window) => :expected(Expected {
        time_left: Span(window),
        early_branch: names(evidence, window.early.branch),
        late_branch: names(evidence, window.late.branch),
        no_history: names(evidence, evidence.without_history()),
      })
      :ended => panic("a running build has a required stage that hasn't ended")
    }
  }

  rows = List.filled_by(evidence.stages.size, id => {
    row_of(evidence.stages[id], evidence.meters[id], expected.stages[id], summary is :failed)
  })

  Status { taken: clock, rows, summary }
}

// The status of a build that a signal is stopping, whatever its stages go on to do.
pub fn Status.given_up(self) -> Status {
  claim result.summary is :failed and result.taken == @taken and result.has_rows_of(self)

  Status {
    taken: @taken,
    rows: @rows.map(row => if row.state is :running(_) {
      Row { ..row, state: :stopping }
    } else {
      row
    }),
    summary: :failed,
  }
}

// What can still be said at `now`, if nothing has been heard since. A status from the future is no
// better, since the clocks don't show how old it is.
pub fn Status.as_of(self, now: Moment) -> Status {
  claim if (now - @taken).abs() < 10s { result == self }

  // Silence never changes a count, an ending or a verdict,
  claim result.taken == @taken and result.has_rows_of(self)
  claim if @summary is :ready(_) | :failed { result.summary == @summary }
  claim if result.summary is :ready(_) | :failed { result.summary == @summary }

  // and a lost run has no forecast, and no stage that's said to be running.
  claim if (now - @taken).abs() >= 10s {
    result.summary is :ready(_) | :failed | :lost
      and every row in result.rows { row.state is :ended(_) | :unknown }
  }

  if (now - @taken).abs() < longest_silence { return self }
  Status {
    taken: @taken,
    rows: @rows.map(row => if row.state is :ended(_) {
      row
    } else {
      Row { ..row, state: :unknown }
    }),
    summary: if @summary is :ready(_) | :failed { @summary } else { :lost },
  }
}

// The rows differ only in what they say of stages that haven't ended.
spec fn Status.has_rows_of(self, other: Status) -> Bool {
  @rows.size == other.rows.size and every id, row in @rows {
    row == Row { ..other.rows[id], state: row.state }
      and (row.state == other.rows[id].state
        or not (row.state is :ended(_) or other.rows[id].state is :ended(_)))
  }
}

// It has the build's own verdict, and each stage's own counts and ending.
pub spec fn Status.is_true_to(self, evidence: Evidence) -> Bool {
  (@summary is :ready(_)) == verdict.has_succeeded(evidence.stages, evidence.meters)
    and (@summary is :failed) == verdict.has_failed(evidence.stages, evidence.meters)
    and @rows.size == evidence.stages.size
    and every id, row in @rows {
      id < evidence.meters.size and row.is_of(evidence.stages[id], evidence.meters[id])
    }
}

spec fn Row.is_of(self, stage: Stage, meter: Meter) -> Bool {
  @name == stage.name
    and @is_required == stage.is_required
    and (stage.inputs.is_empty() or @records_in == meter.input.records())
    and @records_out == meter.output.records()
    and match @state {
      :running(_) | :stopping => meter.ending is none
      :ended(ending) => meter.ending == ending
      :unknown => false
    }
}

// While the build runs, the summary has the forecast's own window, if there is one.
spec fn follows(summary: Summary, outlook: Outlook) -> Bool {
  match summary {
    :ready(_) | :failed => true
    :unknown(_) => outlook is :unknown(_)
    :expected(expected) => outlook is :expected(window)
      and expected.time_left.early == window.early.after
      and expected.time_left.late == window.late.after
    :lost => false
  }
}

// Whether any deadline could be called in time.
pub spec fn Status.may_promise(self) -> Bool {
  @summary is :ready(_) or @summary is :expected(expected) and expected.no_history.is_empty()
}

fn row_of(stage: Stage, meter: Meter, expected: StageForecast, has_build_failed: Bool) -> Row {
  claim result.is_of(stage, meter)

  time_left: Span? = if expected.outlook is :expected(window) { Span(window) } else { none }
  Row {
    name: stage.name,
    is_required: stage.is_required,
    records_in: if stage.inputs.is_empty() { none } else { meter.input.records() },
    records_out: meter.output.records(),
    state: match meter.ending {
      some(ending) => :ended(ending)
      none if has_build_failed => :stopping
      none => :running(Remainder { to_come: expected.to_come, time_left })
    },
  }
}

fn Span.new(window: Window) -> Span { Span { early: window.early.after, late: window.late.after } }

// Optional stages may have gone on for longer.
fn time_taken(evidence: Evidence) -> Duration {
  var took = 0s
  for id, stage in evidence.stages {
    if stage.is_required { took = max(took, evidence.meters[id].ended_at) }
  }

  took
}

fn explain(evidence: Evidence, cause: Unknown) -> Text {
  name = evidence.stages[cause.stage].name
  match cause.doubt {
    :no_evidence => "{name} has no history and no measurable progress"
    :stalled => "{name} has stopped making progress"
    :overdue => "{name} has gone beyond what was expected of it"
    :too_far_off => "{name} would take thousands of years"
  }
}

fn names(evidence: Evidence, ids: [Size]) -> List<Text> { ids.map(id => evidence.stages[id].name) }
