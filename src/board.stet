// The meters of a running build, which all of its tasks share.
import tasks
import ./meter { Ending, Meter }
import ./plan { Plan }
import ./records { Tally }
import ./verdict { Verdict }

pub const output_changed = tasks.Notify.new()
pub const stage_ended = tasks.Notify.new()

pub shared port Board = Meters {
  begin,
  fed,
  batch_read,
  input_closed,
  printed,
  restarted,
  ended,
  supplies,
  must_stop,
  verdict,
  is_over,
  snapshot,
}

pub type Meters { plan: Plan, meters: List<Meter>, start: MonotonicTime }
  claim @meters.size == @plan.stages.size
  claim every meter in @meters { meter.splits_at(@plan.separator.byte) }
  claim every method { @plan == old @plan }

  // Nothing that a reader could have had is ever taken back or changed, even by a retry.
  claim every method {
    every id in 0..@meters.size {
      (old self).released(id).stream.is_prefix_of(@released(id).stream)
    }
  }

// All that a stage's counts and its state depend on.
spec data Reading { fed: List<u8>, is_closed: Bool, printed: List<u8>, ending: Ending? }

spec fn Meters.reading(self, id: Int) -> Reading {
  require 0 <= id < @meters.size

  meter = @meters[id]
  Reading {
    fed: meter.input.stream,
    is_closed: meter.input.is_complete,
    printed: meter.output.stream,
    ending: meter.ending,
  }
}

// The meter of stage `id` now has this reading, and no other meter has changed.
spec fn Meters.is_update_of(self, earlier: Meters, id: Int, reading: Reading) -> Bool {
  0 <= id < @meters.size == earlier.meters.size
    and @reading(id) == reading
    and every other in 0..@meters.size {
      other == id or identical(@meters[other], earlier.meters[other])
    }
}

pub fn Meters.new(plan: Plan) -> Meters {
  claim result.plan == plan and identical(result.meters, meter.at_start(plan))

  Meters { plan, meters: meter.at_start(plan), start: Clock.monotonic() }
}

fn Meters.begin(edit self) { @start = Clock.monotonic() }

fn Meters.elapsed(self) -> Duration { Clock.monotonic() - @start }

fn Meters.fed(edit self, id: Size, bytes: [u8]) {
  spec was = (old self).reading(id)
  claim @is_update_of(old self, id, Reading { ..was, fed: was.fed + bytes })

  @meters[id].fed(bytes, @elapsed())
}

fn Meters.batch_read(edit self, id: Size) {
  claim @is_update_of(old self, id, (old self).reading(id))

  @meters[id].batch_read(@elapsed())
}

fn Meters.input_closed(edit self, id: Size) {
  spec was = (old self).reading(id)
  claim @is_update_of(old self, id, Reading { ..was, is_closed: true })

  @meters[id].input_closed(@elapsed())
}

fn Meters.printed(edit self, id: Size, bytes: [u8]) {
  spec was = (old self).reading(id)
  claim @is_update_of(old self, id, Reading { ..was, printed: was.printed + bytes })

  @meters[id].printed(bytes, @elapsed())
  output_changed.wake_all()
}

fn Meters.restarted(edit self, id: Size) {
  spec is_closed = (old @plan).stages[id].inputs.is_empty()
  claim @is_update_of(old self, id, Reading { fed: [], is_closed, printed: [], ending: none })

  // What's forgotten was never released to a reader.
  claim (old self).released(id).stream.is_empty()

  @meters[id].restarted(@plan.stages[id], @elapsed())
}

fn Meters.ended(edit self, id: Size, ending: Ending) {
  spec was = (old self).reading(id)
  claim @is_update_of(old self, id, Reading { ..was, ending })

  @meters[id].ended(ending, @elapsed())
  output_changed.wake_all()
  stage_ended.wake_all()
}

// What this stage may read of the stages that feed it.
fn Meters.supplies(self, id: Size) -> List<Tally> {
  spec inputs = @plan.stages[id].inputs
  claim result.size == inputs.size
  claim every at, input in inputs { identical(result[at], @released(input)) }

  @plan.stages[id].inputs.map(input => @released(input))
}

// As much of this stage's output as its readers may have.
fn Meters.released(self, id: Size) -> Tally {
  // A stage that has succeeded, or is on its last try, has all of its output released.
  claim if @meters[id].ending is some(:exited(0))
      or @meters[id].earlier_tries >= @plan.stages[id].retries {
    identical(result, @meters[id].output)
  } else {
    result.stream.is_empty() and not result.is_complete
  }

  meter = @meters[id]
  if meter.is_held_back(@plan.stages[id]) { Tally(@plan.separator.byte) } else { meter.output }
}

fn Meters.must_stop(self, id: Size) -> Bool {
  claim result == verdict.must_stop(@plan.stages, @meters, id)

  verdict.must_stop(@plan.stages, @meters, id)
}

fn Meters.verdict(self) -> Verdict { verdict.verdict(@plan.stages, @meters) }

fn Meters.is_over(self) -> Bool { @meters.all(meter => meter.ending is not none) }

// The meters at one moment, which is `elapsed` into the build, and `clock` by the wall clock.
pub data Snapshot { meters: List<Meter>, elapsed: Duration, clock: Moment }

pub fn Snapshot.at_start(plan: Plan, clock: Moment) -> Snapshot {
  Snapshot { meters: meter.at_start(plan), elapsed: 0s, clock }
}

fn Meters.snapshot(self) -> Snapshot {
  claim identical(result.meters, @meters)

  Snapshot { meters: @meters, elapsed: @elapsed(), clock: Clock.now() }
}
