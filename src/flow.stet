// Plays one stage's model forward against the arrival of its input, to find when its output will
// appear and when it will exit. Times are seconds from now.
import ./lean { Lean }
import ./model { Model }
import ./work { Work }

// Some records that a stage will have printed by a certain time.
pub data Parcel { at: F64, records: F64 }

pub data Flow {
  printed: F64,                // So far.
  parcels: List<Parcel> = [],  // Still to be printed.
  ends: F64 = 0,
  held_up_by: Size? = none,  // Which of its inputs decides when it ends.
  is_delayed: Bool = false,  // Its output, or something that it reads, is being held back.
}

pub fn Flow.total(self) -> F64 { @printed + @parcels.sum(parcel => parcel.records) }

// How it looks to readers who get nothing until the stage has ended.
pub fn Flow.held_back(self) -> Flow {
  Flow { ..self, printed: 0, parcels: [Parcel { at: @ends, records: @total() }], is_delayed: true }
}

// By the time `at`, `count` of the unread records will have come, the last of them from `input`.
data Arrival { count: F64, at: F64, input: Size? }

// How far the stage has been played, and the last input that it had to wait for.
data Cursor { time: F64, held_up_by: Size? }

fn Cursor.wait_until(edit self, time: F64, input: Size?) {
  if time > @time {
    @time = time
    @held_up_by = input
  }
}

// Waits until `delay` after `count` records have come.
fn Cursor.wait_for_record(edit self, arrivals: [Arrival], count: F64, delay: F64) {
  // A rounding error mustn't reach into the next parcel.
  enough = count * (1 - 1e-9)
  if arrivals.get(arrivals.partition_point(arrival => arrival.count < enough)) is some(arrival) {
    @wait_until(arrival.at + delay, arrival.input)
  }
}

// Plays work that needs no more input, and returns what it prints.
fn Cursor.finish(edit self, work: Work) -> List<Parcel> {
  start = @time + work.silence
  @time = start + work.printing + work.linger
  records = work.records / F64(work.offsets.size)
  work.offsets.map(offset => Parcel { at: start + offset, records })
}

// The stage has read `read` records of `inputs`, and has printed `printed`.
pub fn play(model: Model, inputs: [read Flow], read: F64, printed: F64, lean: Lean) -> Flow {
  arrivals = merge_arrivals(inputs, read)

  // A stage that never has to wait is held up by its own backlog, so its largest input is named.
  var cursor = Cursor { time: 0, held_up_by: inputs.find_max_by(input => input.total()) }
  var parcels = List<Parcel>(), unseen = model.unseen
  is_delayed = inputs.any(input => input.is_delayed)
  per_slice = model.to_read / F64(model.seconds.size)

  // Work on a record begins once all of it has come. But estimated counts have fractions, and
  // waiting for one of those to be made up could be too late for the early time.
  lead = lean.pick(0.001, 1) * min(per_slice, 1)
  for slice, seconds in model.seconds {
    done = F64(slice) * per_slice
    var ready = cursor.time
    cursor.wait_for_record(arrivals, done + lead, 0)
    if slice == 0 { cursor.time += model.warmup }
    if read + done == 0 {
      ready = cursor.time
      if edit unseen is some(work) { work.wait_for_first(until: ready, is_delayed) }
    }

    cursor.time += seconds
    cursor.wait_for_record(arrivals, done + per_slice, lean.pick(0, seconds / max(per_slice, 1)))
    if edit unseen is some(work) {
      cursor.time += work.in_slice(slice, waited: cursor.time - seconds - ready, is_delayed)
    }

    // What's been printed by one read may be the yield of the read before it.
    parcels.push(Parcel { at: lean.pick(ready, cursor.time), records: model.printed[slice] })
  }

  var last_batch = model.last_batch
  if model.reads_all and edit unseen is some(work) {
    last_batch.linger = work.beyond_waiting(last_batch.linger)
  }

  parcels.append(cursor.finish(last_batch))
  if model.reads_all {
    for at, input in inputs { cursor.wait_until(input.ends, at) }
  }

  parcels.append(cursor.finish(model.tail.work))
  Flow { printed, parcels, ends: cursor.time, held_up_by: cursor.held_up_by, is_delayed }
}

// Lists the unread input in order of arrival, starting with what's waiting already.
fn merge_arrivals(inputs: [read Flow], read: F64) -> List<Arrival> {
  backlog = inputs.sum(input => input.printed) - read
  var arrivals: List<Arrival> = [Arrival { count: backlog, at: 0, input: none }]
  for at, input in inputs {
    for parcel in input.parcels {
      arrivals.push(Arrival { count: parcel.records, at: parcel.at, input: at })
    }
  }

  arrivals.sort_by(arrival => arrival.at)
  for at in 1..arrivals.size { arrivals[at].count += arrivals[at - 1].count }
  arrivals
}
