import ./tail { Tail }

// A stage that takes `seconds` to read 64 records, and prints one for each.
fn relay(seconds: F64) -> Model {
  Model {
    to_read: 64,
    warmup: 0,
    seconds: List.filled(64, seconds / 64),
    printed: List.filled(64, 1.0),
    tail: Tail {},
    reads_all: true,
  }
}

// A stage that prints `count` records, evenly from `start` to `end`.
fn source(count: Int, start: F64, end: F64) -> Flow {
  step = (end - start) / F64(count)
  parcels = List.filled_by(count, at => Parcel { at: start + step * F64(at + 1), records: 1 })
  Flow { printed: 0, parcels, ends: end }
}

test "stages that stream overlap, so the slower one sets the time" {
  expect play(relay(64), [source(64, 0, 640)], 0, 0, :late).ends == 641
  expect play(relay(640), [source(64, 0, 64)], 0, 0, :late).ends == 641
}

test "nothing overlaps with a stage that hoards" {
  hoarder = Model {
    ..relay(0),
    printed: List.filled(64, 0.0),
    tail: Tail { work: Work { silence: 100, records: 64 } },
  }

  sorted = play(hoarder, [source(64, 0, 64)], 0, 0, :late)
  expect sorted.ends == 164 and sorted.total() == 64
  expect play(relay(64), [sorted], 0, 0, :late).ends == 228
}

test "a backlog needs no waiting" {
  expect play(relay(64), [Flow { printed: 100 }], 36, 36, :late).ends == 64
}

test "the input that decides the end needn't be the one that ends last" {
  bulk = source(63, 10, 10)
  busy = play(relay(64), [source(1, 20, 20), bulk], 0, 0, :late)
  expect busy.ends == 74 and busy.held_up_by == 1
  waiting = play(relay(64), [source(1, 200, 200), bulk], 0, 0, :late)
  expect waiting.ends == 201 and waiting.held_up_by == 0
}
