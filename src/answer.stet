// What someone who asks about a build is told, given what its status file holds.
import zone { Zone }
import ./bulletin { Bulletin, Run }
import ./report { Report }

// `deadline` is the asker's own, and `now` is the time by their clock.
pub data Question { deadline: Moment? = none, since: Moment? = none, zone: read Zone, now: Moment }

pub table Standing | exit_code: u8 {
  ready            | 0
  failed           | 1
  running          | 3
  lost             | 4
  no_run           | 4
}

pub type Answer = no_run | about(Run, Report)

pub fn Question.answer(self, found: Bulletin?) -> Answer {
  // A run is disregarded exactly if it's too old, so yesterday's can't pass for today's.
  claim (result is :no_run)
    == (found is none
      or found is some(old_one) and @since is some(since) and old_one.run.started < since)

  claim if result is :about(run, told) {
    found is some(latest)
      and run == latest.run
      and told.status == latest.status.as_of(@now)
      and told.now == @now
      and told.deadline == if @deadline is none { run.deadline } else { @deadline }
  }

  latest = found else return :no_run
  if @since is some(since) and latest.run.started < since { return :no_run }
  :about(latest.run, Report {
    status: latest.status.as_of(@now),
    now: @now,
    zone: @zone,
    deadline: @deadline else latest.run.deadline,
  })
}

pub fn Answer.standing(self) -> Standing {
  :about(_, told) = self else return :no_run
  match told.status.summary {
    :ready(_) => :ready
    :failed => :failed
    :unknown(_) | :expected(_) => :running
    :lost => :lost
  }
}

// Nobody goes to a playtest with an unfinished build, or with yesterday's.
pub proof fn exits_with_0_only_for_a_ready_build(question: Question, found: Bulletin?) {
  claim if question.answer(found).standing().exit_code == 0 {
    found is some(latest)
      and (if question.since is some(since) { latest.run.started >= since })
      and every row in latest.status.rows { not row.is_required or row.state is :ended(:exited(0)) }
  }
}

// Nobody goes on waiting for a run that has gone.
pub proof fn a_silent_run_is_not_running(question: Question, latest: Bulletin) {
  claim if question.now - latest.status.taken >= 10s {
    question.answer(latest).standing().exit_code != 3
  }
}

pub fn Answer.text(self) -> Text {
  :about(run, told) = self else return "No build has been started.\n"
  "{run.build}, started at {told.time_of_day(run.started)}.\n" + told.text()
}
