import ./meter { Ending }

const stages: List<Stage> = [
  Stage { name: "scan", command: "x" },
  Stage { name: "cook", command: "x", inputs: [0] },
  Stage { name: "thumbs", command: "x", inputs: [0], is_required: false },
  Stage { name: "gallery", command: "x", inputs: [2], is_required: false },
]

fn meters_with(endings: [(Size, Ending)]) -> List<Meter> {
  var meters = List.filled(stages.size, Meter('\n'))
  for (id, ending) in endings { meters[id].ended(ending, 1s) }
  meters
}

fn stopping(meters: [Meter]) -> List<Bool> {
  List.filled_by(stages.size, id => must_stop(stages, meters, id))
}

test "the last stage finishing isn't enough" {
  expect verdict(stages, meters_with([(1, :exited(0))])) == :running
}

test "any bad ending of a required stage fails the build, and stops every stage" {
  ending: Ending = each(:exited(1), :killed(9), :broke("disk full"), :stopped)
  meters = meters_with([(0, :exited(0)), (1, ending)])
  expect verdict(stages, meters) == :failed and stopping(meters) == [true, true, true, true]
}

test "an optional stage doesn't hold the build up, and its failure stops only its readers" {
  expect verdict(stages, meters_with([(0, :exited(0)), (1, :exited(0))])) == :ready
  meters = meters_with([(2, :exited(1))])
  expect verdict(stages, meters) == :running and stopping(meters) == [false, false, false, true]
}
