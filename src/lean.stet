// A forecast is worked out twice: once reading the evidence hopefully, and once cautiously.

// `margin` scales what history says, and `sample_margin` what's known only from today.
pub table Lean | margin: F64 | sample_margin: F64 {
  early        | 0.85        | 0.6
  late         | 1.15        | 1.6
}

// Less than this share of some work says too little about the rest of it.
pub const telling_share = 0.05

// Seconds by which a stage may overrun without its history being doubted.
pub const slack = 1.0

// Chooses between two amounts that the evidence allows.
pub fn Lean.pick(self, a: F64, b: F64) -> F64 {
  match self {
    :early => min(a, b)
    :late => max(a, b)
  }
}

// Estimates what's left of an amount that grows as a stage reads, such as its time or its output.
// History says that it would be `by_now` at this point, and `total` in the end. Today it's
// `so_far`, with the share `done` of the input read.
pub fn Lean.rest(self, by_now: F64, total: F64, so_far: F64, done: F64) -> F64 {
  left = total - by_now
  at_todays_rate = if done > 0 { so_far * (1 - done) / done } else { left }
  if total <= 0 { return at_todays_rate }

  // One reading trusts today as far as the work has got, and the other trusts it entirely.
  partly = left * (so_far + left) / total
  entirely = if by_now >= total * telling_share {
    left * so_far / by_now
  } else if so_far >= total * telling_share {
    at_todays_rate
  } else {
    partly
  }

  @pick(partly, entirely)
}

// What a stage's latest records added to an amount, and what history says that they would have.
// The input that's left would make `to_go` more stretches of that many records.
pub data Stretch { today: F64, usual: F64 = 0, to_go: F64 }

// A stretch is a quarter of what's been read, so with more to go than this, little has been.
const max_stretches = 4 / telling_share

// Scaling history keeps its shape, which misleads if that run skipped work that today does. So when
// the latest records took far more than theirs did, the cautious reading is that the rest will too.
pub fn Lean.extrapolate(self, latest: Stretch, rest: F64) -> F64 {
  is_telling = latest.to_go <= max_stretches or latest.today >= rest * telling_share
  if not is_telling or latest.today <= latest.usual * 2 { return rest }
  @pick(rest, max(rest, latest.today * latest.to_go))
}

test "on a day like the last, history says what's left, however uneven the work is" {
  expect each(Lean.all).rest(by_now: 10, total: 100, so_far: 10, done: 0.9) == 90
}

test "on a slow day, both estimates grow" {
  expect Lean.early.rest(by_now: 50, total: 100, so_far: 150, done: 0.5) == 100
  expect Lean.late.rest(by_now: 50, total: 100, so_far: 150, done: 0.5) == 150
}

test "what history never saw goes on at today's rate" {
  expect each(Lean.all).rest(by_now: 0, total: 0, so_far: 5, done: 0.25) == 15
}

test "only a stretch that's far beyond history, and isn't tiny, moves the late estimate" {
  latest = Stretch { today: 30, usual: 10, to_go: 4 }
  expect Lean.late.extrapolate(latest, 50) == 120 and Lean.early.extrapolate(latest, 50) == 50
  expect Lean.late.extrapolate(Stretch { ..latest, usual: 15 }, 50) == 50
  expect Lean.late.extrapolate(Stretch { today: 1, to_go: 400 }, 50) == 50
}
