// Decides how the whole build stands, and which stages have to be stopped.
import ./meter { Meter }
import ./plan { Plan, Stage }

pub type Verdict = running | ready | failed

// Every required stage has exited successfully.
pub spec fn has_succeeded(stages: [Stage], meters: [Meter]) -> Bool {
  every id in 0..stages.size {
    if stages[id].is_required { id < meters.size and meters[id].ending is some(:exited(0)) }
  }
}

// A required stage has ended in some other way.
pub spec fn has_failed(stages: [Stage], meters: [Meter]) -> Bool {
  any id in 0..stages.size {
    stages[id].is_required and id < meters.size and has_ended_badly(meters[id])
  }
}

pub fn verdict(stages: [Stage], meters: [Meter]) -> Verdict {
  require meters.size == stages.size

  claim (result is :ready) == has_succeeded(stages, meters)
  claim (result is :failed) == has_failed(stages, meters)

  var is_running = false
  for id, stage in stages {
    if not stage.is_required { continue }
    if meters[id].has_failed() { return :failed }
    if not meters[id].has_succeeded() { is_running = true }
  }

  if is_running { :running } else { :ready }
}

// A stage is stopped if the build can't succeed, or if its own input will never be complete.
pub fn must_stop(stages: [Stage], meters: [Meter], id: Size) -> Bool {
  require meters.size == stages.size and id < stages.size

  claim result == any other in 0..stages.size {
    has_ended_badly(meters[other]) and (stages[other].is_required or stages[id].inputs.has(other))
  }

  verdict(stages, meters) is :failed or stages[id].inputs.any(input => meters[input].has_failed())
}

spec fn has_ended_badly(meter: Meter) -> Bool {
  meter.ending is some(ending) and ending is not :exited(0)
}

// Stopping a stage never costs the build: a required stage is stopped only if it's lost already.
pub proof fn a_build_that_may_succeed_goes_on(plan: Plan, meters: [Meter], id: Size) {
  require meters.size == plan.stages.size and id < plan.stages.size

  claim if plan.stages[id].is_required and must_stop(plan.stages, meters, id) {
    verdict(plan.stages, meters) is :failed
  }
}

// No stage is left waiting for input that will never be complete.
pub proof fn no_stage_waits_forever(plan: Plan, meters: [Meter], id: Size) {
  require meters.size == plan.stages.size and id < plan.stages.size

  claim if must_stop(plan.stages, meters, id) returns false {
    every input in plan.stages[id].inputs {
      meters[input].ending is none or meters[input].output.is_complete
    }
  }
}
