import random

// A made-up stage. One that `gulps` takes a whole batch and then works on it, as buffered tools do.
// Otherwise it takes a record at a time, as a shell does. Each cost varies by up to `jitter`
// percent.
data Reader {
  per_read: Duration = 0s,
  per_record: Duration = 0s,
  gulps: Bool = true,
  jitter: Int = 0,
}

data Fed { batches: List<Size>, took: Duration }

fn Reader.varied(self, cost: Duration, edit rng: random.Rng) -> Duration {
  cost * (100 - @jitter + rng.below(2 * @jitter + 1)) / 100
}

// Feeds it records that are all waiting from the start.
fn Reader.feed(self, edit pacer: Pacer, count: Size, seed: u64 = 0) -> Fed {
  var rng = random.new(seed), fed = Fed { batches: [], took: 0s }, in_hand = 0s, left = count
  supplied = pacer.sent + count
  while left > 0 {
    batch = min(pacer.limit, left)
    var work = @varied(@per_read, edit rng)
    for _ in 0..batch { work += @varied(@per_record, edit rng) }
    last = if @gulps { work } else { work / batch }
    pacer.batch_read(batch, wait: replace(edit in_hand, last) + work - last, supplied)
    fed.batches.push(batch)
    fed.took += work
    left -= batch
  }

  fed
}

fn Reader.fed(self, count: Size, seed: u64 = 0) -> Fed {
  var pacer = Pacer()
  @feed(edit pacer, count, seed)
}

type Milliseconds = Int where 30 <= it <= 5000
type Count = Int where 1 <= it <= 5000
type Percent = Int where 0 <= it <= 100

test "a stage that pays only for its reads makes few of them" (cost: Milliseconds, count: Count) {
  reads = Reader { per_read: 1ms * cost }.fed(count).batches.size
  expect reads <= 12 or 1 << (reads - 6) <= count
}

test "a stage that pays for both takes little longer than in a plain pipe" (
  cost: Milliseconds,
  records_per_read: Count,
  count: Count,
) {
  reader = Reader { per_read: 1ms * cost, per_record: 1ms * cost / records_per_read }
  in_plain_pipe = reader.per_read + reader.per_record * count
  percent = if records_per_read > 2 { 135 } else { 300 }
  expect reader.fed(count).took <= in_plain_pipe * percent / 100 + reader.per_read * 20
}

test "reads whose cost varies are still few" (cost: Milliseconds, seed: u64) {
  expect Reader { per_read: 1ms * cost, jitter: 20 }.fed(1000, seed).batches.size <= 60
}

test "a stage that begins to pay for its reads is given more at a time" (
  cost: Milliseconds,
  before: Milliseconds,
  count: Percent,
) {
  var pacer = Pacer()
  _ = Reader { per_record: 1ms * (before - 30) }.feed(edit pacer, count)
  expect Reader { per_read: 1ms * cost }.feed(edit pacer, 1000).batches.size <= 60
}

// The harm on the other side is a count that runs far ahead of the stage.
test "a slow stage that pays by the record is never given more than two" (
  cost: Milliseconds,
  gulps: Bool,
  count: Count,
) {
  reader = Reader { per_record: 150ms + 1ms * cost, gulps }
  batches = reader.fed(count / 10 + 1).batches
  expect batches.all(batch => batch <= 2) and batches.last() == 1
}

test "batches shrink again once the records are slow, even if the input has run short" {
  var pacer = Pacer()
  _ = Reader { per_read: 150ms }.feed(edit pacer, 5000)
  pacer.batch_read(100, wait: 100s, supplied: 5100)
  expect pacer.limit == 1
}
