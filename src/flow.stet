// Plays one stage's model forward against the arrival of its input, to find when its output will
// appear and when it will exit. Times are seconds from now.
import ./lean { Lean }
import ./lulls { HiddenWork, Wait }
import ./model { Model }
import ./work { Work }

// Some records that a stage will have printed by a certain time.
pub data Parcel { at: F64, records: F64 }

pub data Flow {
  printed: F64,                // So far.
  parcels: List<Parcel> = [],  // Still to be printed.
  ends: F64 = 0,
  held_up_by: Size? = none,  // Which of its inputs decides when it ends.
  is_delayed: Bool = false,  // Its output, or something that it reads, is being held back.
}

pub fn Flow.total(self) -> F64 { @printed + @parcels.sum(parcel => parcel.records) }

// How it looks to readers who get nothing until the stage has ended.
pub fn Flow.held_back(self) -> Flow {
  Flow { ..self, printed: 0, parcels: [Parcel { at: @ends, records: @total() }], is_delayed: true }
}

// The stage has read `read` records of `inputs`, and has printed `printed`.
pub fn play(model: Model, inputs: [read Flow], read: F64, printed: F64, lean: Lean) -> Flow {
  var stage = Playback {
    model,
    lean,
    arrivals: merge_arrivals(inputs, read),
    is_delayed: inputs.any(input => input.is_delayed),
    has_read: read > 0,
    hidden: model.hidden,

    // A stage that never has to wait is held up by its own backlog, so its largest input is named.
    held_up_by: inputs.find_max_by(input => input.total()),
  }

  for slice in 0..model.seconds.size { stage.read_slice(slice) }
  stage.finish_last_batch()
  if model.reads_all {
    for at, input in inputs { stage.wait_until(input.ends, at) }
  }

  stage.finish_tail()
  Playback { parcels, time, held_up_by, is_delayed, .. } = take stage
  Flow { printed, parcels, ends: time, held_up_by, is_delayed }
}

// A stage that has been played as far as `time`.
data Playback {
  model: read Model,
  lean: Lean,
  arrivals: List<Arrival>,
  is_delayed: Bool,  // Something that it reads is being held back.
  has_read: Bool,    // It had read a record before the playback began.
  hidden: HiddenWork?,
  held_up_by: Size?,  // The last input that it had to wait for.
  time: F64 = 0,
  parcels: List<Parcel> = [],
}

fn Playback.read_slice(edit self, slice: Size) {
  seconds = @model.seconds[slice]
  records = @model.to_read / F64(@model.seconds.size)
  done = F64(slice) * records
  var ready = @time

  // Work on a record begins once all of it has come. But estimated counts have fractions, and
  // waiting for one of those to be made up could be too late for the early time.
  @wait_for_record(done + @lean.pick(0.001, 1) * min(records, 1), 0)
  if slice == 0 {
    @time += @model.warmup
    if not @has_read { ready = @time }  // Until its first record, it has nothing to work on.
  }

  @time += seconds
  @wait_for_record(done + records, @lean.pick(0, seconds / max(records, 1)))
  wait = Wait { ready, seconds: @time - seconds - ready, is_held_back: @is_delayed }
  if edit @hidden is some(hidden) { @time += hidden.in_slice(slice, wait) }

  // What's been printed by one read may be the yield of the read before it.
  @parcels.push(Parcel { at: @lean.pick(ready, @time), records: @model.printed[slice] })
}

// If the stage goes on to wait for more input, then its lingering is only a lull, like the others.
fn Playback.finish_last_batch(edit self) {
  linger = @model.last_batch.linger
  @print_output(@model.last_batch)
  if @model.reads_all and edit @hidden is some(hidden) {
    @time += hidden.beyond_waiting(linger)
  } else {
    @time += linger
  }
}

fn Playback.finish_tail(edit self) {
  @print_output(@model.tail.work)
  @time += @model.tail.work.linger
}

// Plays the work as far as its last output.
fn Playback.print_output(edit self, work: Work) {
  start = @time + work.silence
  records = work.records / F64(work.offsets.size)
  for offset in work.offsets { @parcels.push(Parcel { at: start + offset, records }) }
  @time = start + work.printing
}

// Waits until `delay` after `count` records have come.
fn Playback.wait_for_record(edit self, count: F64, delay: F64) {
  // A rounding error mustn't reach into the next parcel.
  enough = count * (1 - 1e-9)
  if @arrivals.get(@arrivals.partition_point(arrival => arrival.count < enough)) is some(arrival) {
    @wait_until(arrival.at + delay, arrival.input)
  }
}

fn Playback.wait_until(edit self, time: F64, input: Size?) {
  if time > @time {
    @time = time
    @held_up_by = input
  }
}

// By the time `at`, `count` of the unread records will have come, the last of them from `input`.
data Arrival { count: F64, at: F64, input: Size? }

// Lists the unread input in order of arrival, starting with what's waiting already.
fn merge_arrivals(inputs: [read Flow], read: F64) -> List<Arrival> {
  backlog = inputs.sum(input => input.printed) - read
  var arrivals: List<Arrival> = [Arrival { count: backlog, at: 0, input: none }]
  for at, input in inputs {
    for parcel in input.parcels {
      arrivals.push(Arrival { count: parcel.records, at: parcel.at, input: at })
    }
  }

  arrivals.sort_by(arrival => arrival.at)
  for at in 1..arrivals.size { arrivals[at].count += arrivals[at - 1].count }
  arrivals
}
