// Gives an answer as one line of JSON. Whatever its text wouldn't show is null.
import json { Json }
import ./answer { Answer }
import ./status { Row, State }

// Times are Unix seconds, cut off as the text's are.
data Build {
  state: Text,
  build: Text,
  started: Int,
  finished: Int?,
  early: Int?,
  late: Int?,
  needed_by: Int?,
  answer: Text?,
  early_branch: List<Text>?,
  late_branch: List<Text>?,
  no_history: List<Text>?,
  stages: List<Stage>,
}

data Stage { name: Text, optional: Bool, records_in: Size?, out: Size, state: Text }

Build is Json { writes_null = true }

Stage is Json {
  writes_null = true
  records_in as "in"
}

pub fn line(told: Answer) -> Text {
  :about(run, report) = told else return `{"state":"none"}` + "\n"
  summary = report.status.summary
  expected = if summary is :expected(forecast) { some(forecast) } else { none }
  window = expected.map(forecast => report.window(forecast.time_left))
  judged = report.chance()
  json.encode(Build {
    state: told.standing().name,
    build: run.build,
    started: run.started.seconds(),
    finished: if summary is :ready(finished) { finished.at.seconds() } else { none },
    early: window.map(((early, _)) => early.seconds()),
    late: window.map(((_, late)) => late.seconds()),
    needed_by: judged.map(((needed, _)) => needed.seconds()),
    answer: judged.map(((_, chance)) => Text(chance.words)),
    early_branch: expected?.early_branch,
    late_branch: expected?.late_branch,
    no_history: if expected?.no_history is some(names) and not names.is_empty() {
      names
    } else {
      none
    },
    stages: report.status.rows.map(row => stage_of(row)),
  }) + "\n"
}

fn stage_of(row: Row) -> Stage {
  Stage {
    name: row.name,
    optional: not row.is_required,
    records_in: row.records_in,
    out: row.records_out,
    state: state_name(row.state),
  }
}

fn state_name(state: State) -> Str {
  match state {
    :running(_) | :stopping => "running"
    :ended(:exited(0)) => "done"
    :ended(:exited(_) | :killed(_) | :broke(_)) => "failed"
    :ended(:stopped) => "stopped"
    :unknown => "unknown"
  }
}
