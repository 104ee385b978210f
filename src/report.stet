// Words the state of a build for the person who's waiting for it.
import unicode
import zone { Zone }
import ./deadline
import ./forecast { Evidence, Forecast, Outlook, Unknown, Window }
import ./meter { Meter }
import ./verdict { Verdict }

// `clock` is the wall clock's time at `evidence.now`.
pub data Report { evidence: Evidence, clock: Moment, zone: read Zone, deadline: Moment? = none }

pub fn Report.text(self) -> Text {
  // The table is followed by a summary, which opens with the truth about this evidence.
  claim any Report.stage_table returned stage_lines {
    any forecast.forecast(evidence) returned expected {
      identical(evidence, @evidence)
        and result.starts_with(stage_lines + opening(@evidence, expected.build))
    }
  }

  // Nobody is told "in time" while they're waiting for a stage that has never been run.
  claim every deadline.chance returned answer {
    every id, runs in @evidence.runs {
      if forecast.is_awaited(@evidence, id) and runs.is_empty() { answer is not :in_time }
    }
  }

  standing = verdict.verdict(@evidence.stages, @evidence.meters)
  expected = forecast.forecast(@evidence)
  @stage_table(expected, standing) + @summary(expected.build, standing)
}

// The words that a producer acts on.
spec fn opening(evidence: Evidence, outlook: Outlook) -> [u8] {
  if verdict.has_succeeded(evidence.stages, evidence.meters) { return "The build is READY." }
  if verdict.has_failed(evidence.stages, evidence.meters) { return "The build FAILED." }
  if outlook is :expected(_) { "Forecast: between " } else { "Forecast: unknown, " }
}

// The row has the stage's own counts, and says done only if it succeeded.
spec fn Report.is_row_of(self, id: Int, row: [Text]) -> Bool {
  require 0 <= id < @evidence.stages.size and id < @evidence.meters.size

  (stage, meter) = (@evidence.stages[id], @evidence.meters[id])
  row.size == 5
    and row[0].starts_with(stage.name)
    and (stage.inputs.is_empty() or row[1] == decimal_with_commas(meter.input.records()))
    and row[2] == decimal_with_commas(meter.output.records())
    and (row[4] == "done") == (meter.ending is some(:exited(0)))
    and (meter.ending is not none or row[4].starts_with("running"))
}

fn Report.stage_table(self, expected: Forecast, standing: Verdict) -> Text {
  claim last unicode.format_table(rows, _) returned lines
    and result == lines
    and rows.size == @evidence.stages.size + 1
    and every id in 0..@evidence.stages.size {
      id < @evidence.meters.size and @is_row_of(id, rows[id + 1])
    }

  var rows: List<List<Text>> = [["Stage", "In", "Out", "To come", "State"]]
  for id, stage in @evidence.stages {
    invariant rows.size == id + 1
    invariant every seen in 0..id {
      seen < @evidence.meters.size and @is_row_of(seen, rows[seen + 1])
    }

    meter = @evidence.meters[id]
    is_source = stage.inputs.is_empty()
    is_forecast = meter.ending is none and standing is not :failed
    rows.push([
      if stage.is_required { stage.name } else { "{stage.name} (optional)" },
      if is_source { "-" } else { meter.input.records().with_commas() },
      meter.output.records().with_commas(),
      if is_forecast and not is_source { count_range(expected.stages[id].to_come) } else { "-" },
      state(meter) + if is_forecast { time_left(expected.stages[id].outlook) } else { "" },
    ])
  }

  unicode.format_table(rows, [:left, :right, :right, :right])
}

fn count_range(range: (Int, Int)?) -> Text {
  (fewest, most) = range else return "unknown"
  if fewest == most { most.with_commas() } else { "{fewest.with_commas()}-{most.with_commas()}" }
}

fn state(meter: Meter) -> Text {
  match meter.ending {
    none => "running"
    some(:exited(0)) => "done"
    some(:exited(code)) => "failed with exit code {code}"
    some(:killed(signal)) => "killed by signal {signal}"
    some(:broke(reason)) => "failed: {reason}"
    some(:stopped) => "stopped"
  }
}

fn time_left(outlook: Outlook) -> Text {
  match outlook {
    :ended => ""
    :unknown(_) => ", time left unknown"
    :expected(window) => ", {span(window)} left"
  }
}

fn Report.summary(self, outlook: Outlook, standing: Verdict) -> Text {
  proved require (standing is :ready) == verdict.has_succeeded(@evidence.stages, @evidence.meters)
  proved require (standing is :failed) == verdict.has_failed(@evidence.stages, @evidence.meters)

  claim result.starts_with(opening(@evidence, outlook))

  // While the build runs, the deadline is judged by its window, and rounding never shortens that.
  claim before deadline.chance(needed, finish, now, may_take_longer) {
    @deadline == needed
      and now == @clock
      and may_take_longer == not @evidence.without_history().is_empty()
      and (standing is :ready or match outlook {
        :expected(window) => finish is some((early, late))
          and early == @clock + window.early.after
          and late == @clock + whole_seconds_up(window.late.after)
          and late >= @clock + window.late.after
        else => finish is none
      })
  }

  match standing {
    :ready => {
      took = @time_taken()
      finished = @clock - (@evidence.now - took)
      "The build is READY. It finished at {@time_of_day(finished)}, after {length(took)}.\n"
        + @chance((finished, finished))
    }
    :failed => "The build FAILED.\n"
    :running => match outlook {
      :unknown(cause) => "Forecast: unknown, since {@explain(cause)}.\n" + @chance(none)
      :expected(window) => {
        early = @clock + window.early.after
        late = @clock + whole_seconds_up(window.late.after)
        "Forecast: between {@time_of_day(early)} and {@time_of_day(late)}, in {span(window)}.\n"
          + @branches(window)
          + @warning()
          + @chance((early, late))
      }
      :ended => panic("a running build has a required stage that hasn't ended")
    }
  }
}

// Optional stages may have gone on for longer.
fn Report.time_taken(self) -> Duration {
  var took = 0s
  for id, stage in @evidence.stages {
    if stage.is_required { took = max(took, @evidence.meters[id].ended_at) }
  }

  took
}

fn Report.explain(self, cause: Unknown) -> Text {
  name = @evidence.stages[cause.stage].name
  match cause.doubt {
    :no_evidence => "{name} has no history and no measurable progress"
    :stalled => "{name} has stopped making progress"
    :overdue => "{name} has gone beyond what was expected of it"
    :too_far_off => "{name} would take thousands of years"
  }
}

fn Report.warning(self) -> Text {
  names = @evidence.without_history().map(id => @evidence.stages[id].name)
  if names.is_empty() {
    ""
  } else {
    "No history for {names.join(", ")}, so it may take longer.\n"
  }
}

fn Report.chance(self, finish: (Moment, Moment)?) -> Text {
  needed = @deadline else return ""
  may_take_longer = not @evidence.without_history().is_empty()
  answer = deadline.chance(needed, finish, @clock, may_take_longer)
  "Needed by {@time_of_day(needed)}: {answer.words}.\n"
}

fn Report.branches(self, window: Window) -> Text {
  (early, late) = (@branch(window.early.branch), @branch(window.late.branch))
  if early == late { return "Decided by: {late}\n" }
  "Early time decided by: {early}\nLate time decided by: {late}\n"
}

fn Report.branch(self, ids: [Size]) -> Text { ids.map(id => @evidence.stages[id].name).join(" > ") }

// Includes the date if it isn't today's.
fn Report.time_of_day(self, moment: Moment) -> Text {
  is_today = @zone.to_local(moment).date == @zone.to_local(@clock).date
  @zone.format(if is_today { "%H:%M:%S" } else { "%Y-%m-%d %H:%M:%S" }, moment)
}

fn span(window: Window) -> Text {
  "{length(window.early.after)} to {length(whole_seconds_up(window.late.after))}"
}

// A stage that's still running never has 0s left.
fn whole_seconds_up(time: Duration) -> Duration { max(time.round_up(1s), 1s) }

fn length(time: Duration) -> Text {
  (hours, minutes, seconds) = (time.seconds() / 3600, time.seconds() / 60 % 60, time.seconds() % 60)
  if hours > 0 {
    return "{hours}h{minutes.zero_pad(2)}m{seconds.zero_pad(2)}s"
  }

  if minutes > 0 { "{minutes}m{seconds.zero_pad(2)}s" } else { "{seconds}s" }
}
