// Decides how the whole build stands, and which stages have to be stopped.
import ./meter { Meter }
import ./plan { Stage }

pub type Verdict = running | ready | failed

pub fn verdict(stages: [Stage], meters: [Meter]) -> Verdict {
  require meters.size == stages.size

  claim (result is :ready) == every id in 0..stages.size {
    if stages[id].is_required { meters[id].ending is some(:exited(0)) }
  }

  claim (result is :failed) == any id in 0..stages.size {
    stages[id].is_required and meters[id].ending is some(ending) and ending is not :exited(0)
  }

  var is_running = false
  for id, stage in stages {
    if not stage.is_required { continue }
    if meters[id].has_failed() { return :failed }
    if not meters[id].has_succeeded() { is_running = true }
  }

  if is_running { :running } else { :ready }
}

// A stage is stopped if the build can't succeed, or if its own input will never be complete.
pub fn must_stop(stages: [Stage], meters: [Meter], id: Size) -> Bool {
  verdict(stages, meters) is :failed or stages[id].inputs.any(input => meters[input].has_failed())
}
