// How an Outlook follows from the scenarios.
part of forecast

// The outlook says when all the awaited stages will have ended.
spec fn sums_up(
  outlook: Outlook,
  stages: [Stage],
  scenarios: [List<Played>],
  awaited: [Size],
) -> Bool {
  match outlook {
    :ended => awaited.is_empty()
    :unknown(_) => any played in scenarios {
      awaited.any(id => id < played.size and played[id].course is :unknown(_))
    }
    // Each time is the end of one scenario, and no scenario ends outside them.
    :expected(window) => scenarios.any(played => decides(window.early, stages, played, awaited))
      and scenarios.any(played => decides(window.late, stages, played, awaited))
      and every played in scenarios { ends_within(window, played, awaited) }
  }
}

// In this scenario, the last of the awaited stages ends within the window.
spec fn ends_within(window: Window, played: [Played], awaited: [Size]) -> Bool {
  awaited.all(id => ends_by(played, id, window.late.after))
    and awaited.any(
      id => id < played.size and played[id].course is :known(_, ends) and ends >= window.early.after
    )
}

// In this scenario, the stage has ended by `time`.
spec fn ends_by(played: [Played], id: Int, time: Duration) -> Bool {
  0 <= id < played.size and played[id].course is :known(_, ends) and ends <= time
}

// In this scenario, the branch's last stage ends at its time, and none that's awaited ends later.
spec fn decides(finish: Finish, stages: [Stage], played: [Played], awaited: [Size]) -> Bool {
  last = finish.last_stage()
  is_branch(stages, finish.branch)
    and awaited.any(id => id == last)
    and last < played.size
    and played[last].course is :known(_, ends)
    and ends == finish.after
    and every id in awaited { ends_by(played, id, finish.after) }
}

proof fn row_agrees(
  build: Outlook,
  row: Outlook,
  stages: [Stage],
  scenarios: [List<Played>],
  awaited: [Size],
  id: Size,
) {
  require awaited.has(id)
  require sums_up(build, stages, scenarios, awaited) and sums_up(row, stages, scenarios, [id])

  claim if build is :expected(window) { agrees_with_row(window, id, row) }
}
