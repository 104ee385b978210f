// Words the state of a build for the person who's waiting for it.
import unicode
import zone { Zone }
import ./deadline { Chance }
import ./status { Expected, Row, Span, State, Status, Summary }

// `now` is the time by the reader's clock.
pub data Report { status: Status, now: Moment, zone: read Zone, deadline: Moment? = none }

pub fn Report.text(self) -> Text {
  // The table is followed by a summary, which opens with the truth about this status.
  claim any stage_table(rows) returned stage_lines {
    identical(rows, @status.rows) and result.starts_with(stage_lines + opening(@status.summary))
  }

  claim every deadline.chance returned answer {
    if answer is :in_time { @status.may_promise() }
  }

  stage_table(@status.rows) + (@summary() + @deadline_line())
}

// The words that a producer acts on.
spec fn opening(summary: Summary) -> [u8] {
  match summary {
    :ready(_) => "The build is READY."
    :failed => "The build FAILED."
    :expected(_) => "Forecast: between "
    :unknown(_) | :lost => "Forecast: unknown, "
  }
}

// The cells have the row's own counts, and say done only if its stage succeeded.
spec fn shows(cells: [Text], row: Row) -> Bool {
  cells.size == 5
    and cells[0].starts_with(row.name)
    and (if row.records_in is some(count) { cells[1] == decimal_with_commas(count) })
    and cells[2] == decimal_with_commas(row.records_out)
    and (cells[4] == "done") == (row.state is :ended(:exited(0)))
    and (if row.state is :running(_) | :stopping { cells[4].starts_with("running") })
}

fn stage_table(rows: [Row]) -> Text {
  claim last unicode.format_table(cells, _) returned lines
    and result == lines
    and cells.size == rows.size + 1
    and every id, row in rows { shows(cells[id + 1], row) }

  var cells: List<List<Text>> = [["Stage", "In", "Out", "To come", "State"]]
  for id, row in rows {
    invariant cells.size == id + 1
    invariant every seen in 0..id { shows(cells[seen + 1], rows[seen]) }

    cells.push([
      if row.is_required { row.name } else { "{row.name} (optional)" },
      if row.records_in is some(count) { count.with_commas() } else { "-" },
      row.records_out.with_commas(),
      to_come(row),
      state_words(row.state),
    ])
  }

  unicode.format_table(cells, [:left, :right, :right, :right])
}

fn to_come(row: Row) -> Text {
  :running(remainder) = row.state else return "-"
  if row.records_in is none { return "-" }
  (fewest, most) = remainder.to_come else return "unknown"
  if fewest == most { most.with_commas() } else { "{fewest.with_commas()}-{most.with_commas()}" }
}

fn state_words(state: State) -> Text {
  match state {
    :running(remainder) => match remainder.time_left {
      some(time_left) => "running, {span(time_left)} left"
      none => "running, time left unknown"
    }
    :stopping => "running"
    :ended(:exited(0)) => "done"
    :ended(:exited(code)) => "failed with exit code {code}"
    :ended(:killed(signal)) => "killed by signal {signal}"
    :ended(:broke(reason)) => "failed: {reason}"
    :ended(:stopped) => "stopped"
    :unknown => "unknown"
  }
}

fn Report.summary(self) -> Text {
  claim result.starts_with(opening(@status.summary))

  match @status.summary {
    :ready(finished) => {
      at = @time_of_day(finished.at)
      "The build is READY. It finished at {at}, after {length(finished.took)}.\n"
    }
    :failed => "The build FAILED.\n"
    :unknown(reason) => "Forecast: unknown, since {reason}.\n"
    :lost => {
      "Forecast: unknown, since the build was last heard from at {@time_of_day(@status.taken)}.\n"
    }
    :expected(expected) => {
      (early, late) = @window(expected.time_left)
      left = span(expected.time_left)
      "Forecast: between {@time_of_day(early)} and {@time_of_day(late)}, in {left}.\n"
        + branches(expected)
        + warning(expected.no_history)
    }
  }
}

// The early and the late time.
pub fn Report.window(self, time_left: Span) -> (Moment, Moment) {
  (@status.taken + time_left.early, @status.taken + whole_seconds_up(time_left.late))
}

fn warning(names: [Text]) -> Text {
  if names.is_empty() {
    ""
  } else {
    "No history for {names.join(", ")}, so it may take longer.\n"
  }
}

// The deadline and its answer. A failed build has neither.
pub fn Report.chance(self) -> (Moment, Chance)? {
  // While the build runs, the deadline is judged by its window, and rounding never shortens that.
  claim before deadline.chance(needed, finish, now, may_take_longer) {
    @deadline == needed and now == @now and match @status.summary {
      :ready(finished) => finish == (finished.at, finished.at)
      :expected(expected) => finish is some((early, late))
        and early == max(@status.taken + expected.time_left.early, @now)
        and late == max(@status.taken + whole_seconds_up(expected.time_left.late), @now)
        and late >= @status.taken + expected.time_left.late
        and may_take_longer == not expected.no_history.is_empty()
      else => finish is none
    }
  }

  // Nobody is left hoping for a build that isn't ready, once the deadline has passed.
  claim if result is some((needed, answer)) and needed < @now and @status.summary is not :ready(_) {
    answer is :too_late
  }

  needed = try @deadline
  answer = match @status.summary {
    :ready(finished) => deadline.chance(needed, (finished.at, finished.at), @now)
    :failed => return none
    :unknown(_) | :lost => deadline.chance(needed, none, @now)
    :expected(expected) => {
      // The status may be older than its own early time, but the build can't finish in the past.
      (early, late) = @window(expected.time_left)
      finish = (max(early, @now), max(late, @now))
      deadline.chance(needed, finish, @now, not expected.no_history.is_empty())
    }
  }

  (needed, answer)
}

fn Report.deadline_line(self) -> Text {
  (needed, answer) = @chance() else return ""
  "Needed by {@time_of_day(needed)}: {answer.words}.\n"
}

fn branches(expected: Expected) -> Text {
  (early, late) = (expected.early_branch.join(" > "), expected.late_branch.join(" > "))
  if early == late { return "Decided by: {late}\n" }
  "Early time decided by: {early}\nLate time decided by: {late}\n"
}

// Includes the date if it isn't today's.
pub fn Report.time_of_day(self, moment: Moment) -> Text {
  is_today = @zone.to_local(moment).date == @zone.to_local(@now).date
  @zone.format(if is_today { "%H:%M:%S" } else { "%Y-%m-%d %H:%M:%S" }, moment)
}

fn span(time_left: Span) -> Text {
  "{length(time_left.early)} to {length(whole_seconds_up(time_left.late))}"
}

// A stage that's still running never has 0s left.
fn whole_seconds_up(time: Duration) -> Duration { max(time.round_up(1s), 1s) }

fn length(time: Duration) -> Text {
  (hours, minutes, seconds) = (time.seconds() / 3600, time.seconds() / 60 % 60, time.seconds() % 60)
  if hours > 0 {
    return "{hours}h{minutes.zero_pad(2)}m{seconds.zero_pad(2)}s"
  }

  if minutes > 0 { "{minutes}m{seconds.zero_pad(2)}s" } else { "{seconds}s" }
}
