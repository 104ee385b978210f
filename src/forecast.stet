// Forecasts a whole build. It plays the build to its end in several scenarios, one for each earlier
// run and each Lean, and reports the first and the last of them to finish.
part proofs/forecast

import ./flow { Flow }
import ./lean { Lean }
import ./meter { Meter }
import ./model { Doubt }
import ./plan { Stage }
import ./situation { Situation }
import ./timings { Timings }

// The stage that can't be forecast, which may be upstream of the one that was asked about.
pub data Unknown { stage: Size, doubt: Doubt }

// A time from now, and the stages that decide it, from the first to the last.
pub data Finish { after: Duration, branch: List<Size> }

pub type Window { pub readonly early: Finish, pub readonly late: Finish }
  claim @early.after <= @late.after

pub type Outlook = ended | unknown(Unknown) | expected(Window)

pub data StageForecast {
  to_come: (Int, Int)?,  // The fewest and the most records that have yet to enter it.
  outlook: Outlook,
}

pub data Forecast { stages: List<StageForecast>, build: Outlook }

// A build as it stands. `meters` and `runs` have an item for each stage.
pub data Evidence { stages: [Stage], meters: [Meter], runs: [List<Timings>], now: Duration }

// The stages that the build is waiting for, and whose last step nothing can show. They're in order.
pub fn Evidence.without_history(self) -> List<Size> {
  claim every id, runs in @runs {
    if is_awaited(self, id) and runs.is_empty() { result.has(id) }
  }

  var ids = List<Size>()
  for id, stage in @stages {
    is_running = @meters[id].ending is none
    if stage.is_required and is_running and not model.has_history(@runs[id], @meters[id]) {
      ids.push(id)
    }
  }

  ids
}

// One stage in one scenario.
data Played { total_in: F64?, course: Course }
type Course = known(Flow, Duration) | unknown(Unknown)

pub fn forecast(evidence: Evidence) -> Forecast {
  // A stage that the build is waiting for, with no history and no sample, makes it unknown.
  claim if (any id in 0..evidence.stages.size {
    evidence.stages[id].is_required and has_nothing_to_go_on(evidence, id)
  }) {
    result.build is :unknown(_)
  }

  // So does one with no history whose count in or out is still below three.
  claim every id in 0..evidence.stages.size {
    if is_awaited(evidence, id)
        and id < evidence.runs.size
        and evidence.runs[id].is_empty()
        and min(evidence.meters[id].input.records(), evidence.meters[id].output.records()) < 3 {
      result.build is :unknown(_)
    }
  }

  // There's a forecast, or a reason for none, exactly while a required stage runs.
  claim (result.build is :ended)
    == every id in 0..evidence.stages.size { not is_awaited(evidence, id) }

  // Both branches lead to a required stage that's still running.
  claim if result.build is :expected(window) {
    every finish in [window.early, window.late] {
      is_branch(evidence.stages, finish.branch) and is_awaited(evidence, finish.last_stage())
    }
  }

  // The window agrees with the row of each stage that the build is waiting for.
  claim result.stages.size == evidence.stages.size
  claim if result.build is :expected(window) {
    every id, stage in result.stages {
      if is_awaited(evidence, id) { agrees_with_row(window, id, stage.outlook) }
    }
  }

  // It's unknown only if one of those stages is.
  claim if result.build is :unknown(_) {
    any id, stage in result.stages { is_awaited(evidence, id) and stage.outlook is :unknown(_) }
  }

  scenarios = play_scenarios(evidence)
  var stages = List<StageForecast>(), awaited = List<Size>()
  for id, stage in evidence.stages {
    invariant every seen in 0..id {
      if is_awaited(evidence, seen) { awaited.has(seen) }
    }

    invariant every seen in awaited { seen < id and is_awaited(evidence, seen) }
    invariant stages.size == id
    invariant every seen in awaited {
      sums_up(stages[seen].outlook, evidence.stages, scenarios, [seen])
    }

    if evidence.meters[id].ending is not none {
      stages.push(StageForecast { to_come: none, outlook: :ended })
      continue
    }

    if stage.is_required { awaited.push(id) }
    stages.push(StageForecast {
      to_come: to_come(scenarios, id, evidence.meters[id]),
      outlook: outlook_for(evidence.stages, scenarios, [id]),
    })
  }

  build = outlook_for(evidence.stages, scenarios, awaited)
  prove every id in awaited {
    if build is :expected(window) { agrees_with_row(window, id, stages[id].outlook) }
  } by {
    row_agrees(build, stages[id].outlook, evidence.stages, scenarios, awaited, id)
  }

  Forecast { stages, build }
}

pub spec fn is_awaited(evidence: Evidence, id: Int) -> Bool {
  0 <= id < evidence.stages.size
    and id < evidence.meters.size
    and evidence.stages[id].is_required
    and evidence.meters[id].ending is none
}

// Each of these stages feeds the next.
pub spec fn is_branch(stages: [Stage], ids: [Size]) -> Bool {
  ids.size > 0 and every at in 1..ids.size {
    ids[at] < stages.size and stages[ids[at]].inputs.has(ids[at - 1])
  }
}

spec fn Finish.last_stage(self) -> Int { @branch.last() else -1 }

// The build is never promised sooner than the stage. If the stage ends the late branch, the late
// time is its own, and if it ends the early one, the early time is within its window.
spec fn agrees_with_row(window: Window, id: Int, row: Outlook) -> Bool {
  row is :expected(own)
    and own.early.after <= window.early.after
    and own.late.after <= window.late.after
    and (id != window.late.last_stage() or window.late.after == own.late.after)
    and (id != window.early.last_stage() or window.early.after <= own.late.after)
}

spec fn has_nothing_to_go_on(evidence: Evidence, id: Int) -> Bool {
  0 <= id < evidence.meters.size
    and id < evidence.runs.size
    and evidence.meters[id].ending is none
    and evidence.runs[id].is_empty()
    and (evidence.meters[id].watch.mark.read < 3 or evidence.meters[id].watch.mark.printed < 3)
}

spec fn admits_ignorance(evidence: Evidence, played: [Played]) -> Bool {
  every id in 0..played.size {
    if has_nothing_to_go_on(evidence, id) { played[id].course is :unknown(_) }
  }
}

fn play_scenarios(evidence: Evidence) -> List<List<Played>> {
  claim result.size > 0 and result[0].size == evidence.stages.size
  claim admits_ignorance(evidence, result[0])

  var scenarios: List<List<Played>> = [
    play_build(evidence, 0, :early),
    play_build(evidence, 0, :late),
  ]
  for choice in 1..(evidence.runs.map(runs => runs.size).max() else 0) {
    for lean in Lean.all { scenarios.push(play_build(evidence, choice, lean)) }
  }

  scenarios
}

fn play_build(evidence: Evidence, choice: Size, lean: Lean) -> List<Played> {
  claim result.size == evidence.stages.size and admits_ignorance(evidence, result)

  var played = List<Played>()
  for id in 0..evidence.stages.size { played.push(play_stage(evidence, id, played, choice, lean)) }
  played
}

fn play_stage(evidence: Evidence, id: Size, earlier: [Played], choice: Size, lean: Lean) -> Played {
  claim if has_nothing_to_go_on(evidence, id) { result.course is :unknown(_) }

  meter = evidence.meters[id]
  printed = F64(meter.output.records())
  if meter.ending is not none {
    return Played { total_in: none, course: :known(Flow { printed }, 0s) }
  }

  var inputs = List<read Flow>()
  for input in evidence.stages[id].inputs {
    match earlier[input].course {
      :known(flow, _) => inputs.push(flow)
      :unknown(cause) => return Played { total_in: none, course: :unknown(cause) }
    }
  }

  total_in = inputs.sum(input => input.total())
  course: Course = {
    today = Situation { meter, total_in, now: evidence.now, lean }
    work = model.choose(evidence.runs[id], choice, today)
    played = flow.play(work, inputs, F64(meter.watch.mark.read), printed, lean)
    ends = Duration.from_float_seconds(played.ends) else fail Doubt.too_far_off
    :known(if meter.is_held_back(evidence.stages[id]) { played.held_back() } else { played }, ends)
  } catch doubt {
    :unknown(Unknown { stage: id, doubt })
  }

  Played { total_in, course }
}

fn to_come(scenarios: [List<Played>], id: Size, meter: Meter) -> (Int, Int)? {
  var counts = List<Int>()
  for played in scenarios {
    total = try played[id].total_in
    counts.push((try total.round().to_int()) - meter.input.records())
  }

  (try counts.min(), try counts.max())
}

// Says when all of these stages will have ended.
fn outlook_for(stages: [Stage], scenarios: [List<Played>], awaited: [Size]) -> Outlook {
  proved require scenarios.size > 0

  claim sums_up(result, stages, scenarios, awaited)

  var window: Window? = none
  for done, played in scenarios {
    invariant (window is none) == (done == 0) and (done == 0 or not awaited.is_empty())
    invariant if window is some(so_far) {
      scenarios.any(each => decides(so_far.early, stages, each, awaited))
        and scenarios.any(each => decides(so_far.late, stages, each, awaited))
        and every at in 0..done { ends_within(so_far, scenarios[at], awaited) }
    }

    var last: (Duration, Size)? = none
    for seen, id in awaited {
      invariant if last is some((after, latest)) {
        awaited.has(latest)
          and latest < played.size
          and played[latest].course is :known(_, ends)
          and ends == after
          and every at in 0..seen { ends_by(played, awaited[at], after) }
      }

      match played[id].course {
        :unknown(cause) => return :unknown(cause)
        :known(_, ends) => if last is none or last is some((after, _)) and after <= ends {
          last = (ends, id)
        }
      }
    }

    (after, id) = last else return :ended
    finish = Finish { after, branch: branch_to(stages, played, id) }
    window = if window is some(so_far) {
      so_far.including(finish)
    } else {
      Window { early: finish, late: finish }
    }
  }

  :expected(window else panic("there's always a scenario"))
}

fn Window.including(self, finish: Finish) -> Window {
  Window {
    early: if finish.after < @early.after { finish } else { @early },
    late: if finish.after > @late.after { finish } else { @late },
  }
}

// Follows what held each stage up, back to one that has ended or has no inputs.
fn branch_to(stages: [Stage], played: [Played], last: Size) -> List<Size> {
  claim is_branch(stages, result) and result.last() == last

  var branch: List<Size> = [last], id = last
  while played[id].course is :known(flow, _) and flow.held_up_by is some(input) {
    invariant branch.first() == last and branch.last() == id

    id = stages[id].inputs[input]
    branch.push(id)
  }

  branch.reversed()
}
