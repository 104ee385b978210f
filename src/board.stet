// The meters of a running build, which all of its tasks share.
import tasks
import ./meter { Ending, Meter }
import ./plan { Plan }
import ./records { Tally }
import ./verdict

pub const output_changed = tasks.Notify.new()
pub const stage_ended = tasks.Notify.new()

pub shared port Board = Meters {
  fed,
  batch_read,
  input_closed,
  printed,
  ended,
  supplies,
  must_stop,
  snapshot,
  elapsed,
}

pub type Meters { plan: Plan, meters: List<Meter>, start: MonotonicTime }

pub fn Meters.new(plan: Plan) -> Meters {
  Meters { plan, meters: meter.at_start(plan), start: Clock.monotonic() }
}

fn Meters.elapsed(self) -> Duration { Clock.monotonic() - @start }

fn Meters.fed(edit self, id: Size, bytes: [u8]) { @meters[id].fed(bytes, @elapsed()) }

fn Meters.batch_read(edit self, id: Size) { @meters[id].batch_read(@elapsed()) }

fn Meters.input_closed(edit self, id: Size) { @meters[id].input_closed(@elapsed()) }

fn Meters.printed(edit self, id: Size, bytes: [u8]) {
  @meters[id].printed(bytes, @elapsed())
  output_changed.wake_all()
}

fn Meters.ended(edit self, id: Size, ending: Ending) {
  @meters[id].ended(ending, @elapsed())
  output_changed.wake_all()
  stage_ended.wake_all()
}

// The outputs of the stages that feed this one.
fn Meters.supplies(self, id: Size) -> List<Tally> {
  @plan.stages[id].inputs.map(input => @meters[input].output)
}

fn Meters.must_stop(self, id: Size) -> Bool { verdict.must_stop(@plan.stages, @meters, id) }

fn Meters.snapshot(self) -> List<Meter> { @meters }
