import ./rehearsal { Actor, Habit, Rehearsal, history_of }

// scan feeds textures, which discards and multiplies, and audio. Both feed pack, which hoards, and
// upload follows that.
fn game(assets: Size = 200, texture_pace: Duration = 3s, audio_pace: Duration = 1s) -> List<Actor> {
  [
    Actor { count: assets, pace: 200ms },
    Actor { inputs: [0], pace: texture_pace, yields: (3, 2) },
    Actor { inputs: [0], pace: audio_pace, yields: (1, 10) },
    Actor { inputs: [1, 2], pace: 100ms, hoards_for: 2m },
    Actor { inputs: [3], pace: 500ms, yields: (0, 1) },
  ]
}

fn forecast_at(today: Rehearsal, runs: [List<Timings>], now: Duration) -> Forecast {
  forecast(Evidence { stages: today.stages, meters: today.meters_at(now), runs, now })
}

fn window_at(today: Rehearsal, runs: [List<Timings>], now: Duration) -> Window {
  :expected(window) = forecast_at(today, runs, now).build else panic("no window at {now}")
  window
}

// From `first_tenth` of the build on, the true end is in the window, and the window is no wider
// than `percent` of the build.
fn expect_good_forecasts(today: Rehearsal, earlier: [Rehearsal], first_tenth: Int, percent: Int) {
  end = today.ends.max() else panic("no stages")
  runs = history_of(earlier)
  for tenth in first_tenth..10 {
    now = end * tenth / 10
    window = window_at(today, runs, now)
    expect window.early.after <= end - now <= window.late.after
    expect window.late.after - window.early.after <= end * percent / 100
  }
}

test "a day like the last is forecast from the start" {
  expect_good_forecasts(Rehearsal(game()), [Rehearsal(game())], first_tenth: 0, percent: 70)
  expect_good_forecasts(Rehearsal(game()), [Rehearsal(game())], first_tenth: 1, percent: 35)
}

test "a day with more or fewer assets is forecast once they've been listed" {
  today = Rehearsal(game(assets: each(60, 500)))

  // The window is wide, since one run can't show whether pack's tail depends on its input.
  expect_good_forecasts(today, [Rehearsal(game())], first_tenth: 1, percent: 60)
}

test "a slower or a faster day is forecast from its own pace" {
  today = Rehearsal(game(texture_pace: each(1500ms, 9s)))
  expect_good_forecasts(today, [Rehearsal(game())], first_tenth: 1, percent: 80)
}

test "heavy assets at the end of the list are expected" {
  var actors = game()
  actors[1].heavy_from = 180
  expect_good_forecasts(Rehearsal(actors), [Rehearsal(actors)], first_tenth: 1, percent: 35)
}

test "readers that have to wait for a stage with retries are forecast from history without any" {
  var actors = game()
  actors[each(0..4)].retries = 1
  today = Rehearsal(actors)

  // That history can't tell how much of pack's waiting for textures was work, but one more run can.
  percent = if actors[1].retries > 0 { 95 } else { 35 }
  expect_good_forecasts(today, [Rehearsal(game())], first_tenth: 1, percent)
  expect_good_forecasts(today, [Rehearsal(game()), today], first_tenth: 1, percent: 35)
}

test "a reader's work isn't expected to overlap with a stage that has retries" {
  runs = history_of([Rehearsal([Actor { count: 100, pace: 1s }, Actor { inputs: [0], pace: 1s }])])
  today = Rehearsal([Actor { count: 100, pace: 1s, retries: 1 }, Actor { inputs: [0], pace: 1s }])
  window = window_at(today, runs, 50s)
  expect today.ends[1] == 200s and window.early.after <= 150s <= window.late.after
  expect forecast_at(today, runs, 50s).stages[1].to_come is some((fewest, most))
    and 50 <= fewest <= 100 <= most
}

test "a full rebuild isn't forecast to end as quickly as the cached one before it did" {
  cached = Actor { inputs: [0], pace: 1s, heavy_from: 0, heavy_until: 60 }
  runs = history_of([Rehearsal([Actor { count: 200 }, cached])])
  today = Rehearsal([Actor { count: 200 }, Actor { inputs: [0], pace: 10s }])
  expect window_at(today, runs, 1000s).late.after >= 1000s
}

test "the work still to come allows for stages that multiply, discard and hoard" {
  today = Rehearsal(game())
  stages = forecast_at(today, history_of([today]), 300s).stages
  expect stages[1].to_come == (100, 100)
  expect stages[3].to_come is some((fewest, most)) and 148 <= fewest <= 152 and 148 <= most <= 152
  expect stages[4].to_come is some((low, high)) and 260 < low < 320 < high < 380
}

test "the branch is the one that's slow today" {
  runs = history_of([Rehearsal(game())])
  expect window_at(Rehearsal(game()), runs, 60s).late.branch == [0, 1, 3, 4]
  expect window_at(Rehearsal(game(audio_pace: 6s)), runs, 60s).late.branch == [0, 2, 3, 4]
}

test "the early and the late time may have different branches" {
  quick = Rehearsal(game(audio_pace: 1s))
  window = window_at(quick, history_of([quick, Rehearsal(game(audio_pace: 6s))]), 0s)
  expect window.early.branch == [0, 1, 3, 4] and window.late.branch == [0, 2, 3, 4]
}

test "a first run is unknown while its source runs or a stage hoards, and then it's forecast" {
  today = Rehearsal(game())
  runs = List.filled(5, List<Timings>())
  expect forecast_at(today, runs, 10s).build == :unknown(Unknown { stage: 0, doubt: :no_evidence })
  later = forecast_at(today, runs, 100s)
  expect later.build == :unknown(Unknown { stage: 3, doubt: :no_evidence })
  expect later.stages[1].outlook is :expected(window)
    and window.early.after < 500s < window.late.after
  expect later.stages[3].to_come is not none and later.stages[4].to_come is none
}

test "a source that has outgrown its history is unknown" {
  expect forecast_at(Rehearsal(game(assets: 500)), history_of([Rehearsal(game())]), 60s).build
    == :unknown(Unknown { stage: 0, doubt: :overdue })
}

test "a source has outgrown its history even if it once found nothing" {
  idle = Rehearsal([Actor { count: 100, pace: 1s, yields: (0, 1) }])
  quiet = Rehearsal([Actor { count: 10, pace: 10s }])
  today = Rehearsal([Actor { count: 1000, pace: 1s }])
  expect forecast_at(today, history_of([idle, quiet]), 50s).build
    == :unknown(Unknown { stage: 0, doubt: :overdue })
}

test "an optional stage has no say in the build's forecast" {
  var runs = history_of([Rehearsal(game())])
  window = window_at(Rehearsal(game()), runs, 0s)
  today = Rehearsal(game() + [Actor { inputs: [0], pace: 1h, is_required: false }])
  runs.push([])
  result = forecast_at(today, runs, 0s)
  expect result.build == :expected(window) and result.stages[5].outlook is :unknown(_)
}

type Few = Int where 0 <= it <= 3
type Count = Int where 0 <= it <= 40
type Percent = Int where 0 <= it < 100
data Role { inputs: (Few, Few), count: Count, pace: Count, printed: Few, read: Few, hoards: Count? }

fn cast(roles: [Role]) -> Rehearsal {
  Rehearsal(List.filled_by(roles.size, id => {
    role = roles[id]
    inputs = Set.of([role.inputs.0, role.inputs.1]).keys().filter(input => input < id)
    Actor {
      inputs: inputs.map(input => Size(input)),
      count: if inputs.is_empty() { role.count } else { 0 },
      pace: 1s * role.pace,
      yields: (role.printed, role.read + 1),
      hoards_for: role.hoards.map(seconds => 1s * seconds),
    }
  }))
}

test "a build that repeats exactly ends inside its window" (roles: [Role; 4], percent: Percent) {
  today = cast(roles)
  end = today.ends.max() else panic("no stages")
  if end == 0s { return }
  now = end * percent / 100
  window = window_at(today, history_of([today]), now)
  expect window.early.after <= end - now <= window.late.after
}

test "any history gives a sane forecast" (then: [Role; 4], roles: [Role; 4], percent: Percent) {
  today = cast(roles)
  now = (today.ends.max() else panic("no stages")) * percent / 100
  for stage in forecast_at(today, history_of([cast(then)]), now).stages {
    if stage.to_come is some((fewest, most)) { expect 0 <= fewest <= most }
    if stage.outlook is :expected(window) { expect window.early.after >= 0s }
    expect stage.outlook is not :unknown(Unknown { doubt: :too_far_off, .. })
  }
}

// A tool that takes `start_up` seconds to start, and reads a list that takes `listing` to make.
data Tool { listing: Count, start_up: Count, pace: Few, printed: Few, hoards: Count? }

fn day_of(tool: Tool, assets: Size) -> Rehearsal {
  Rehearsal([
    Actor { count: assets, hoards_for: 1s * tool.listing },
    Actor {
      inputs: [0],
      start_up: 1s * tool.start_up,
      pace: 1s * tool.pace,
      yields: (tool.printed, 1),
      hoards_for: tool.hoards.map(seconds => 1s * seconds),
    },
  ])
}

test "a day with no input ends inside its window, however much the earlier days had" (
  tool: Tool,
  earlier: [Count; 2],
  percent: Percent,
) {
  today = day_of(tool, 0)
  now = today.ends[1] * percent / 100
  if today.ends[1] == 0s { return }
  window = window_at(today, history_of(earlier.map(assets => day_of(tool, assets))), now)
  expect today.ends[1] - now <= window.late.after

  // Until the list has been made, nothing shows that it'll be empty.
  if now >= today.ends[0] { expect window.early.after <= today.ends[1] - now }
}

test "a heading doesn't end a stage's start-up on a day with no input" {
  tool = Actor { inputs: [0], heading: 1, start_up: 1m, yields: each((1, 1), (1, 10)) }
  cook = each(Actor { ..tool, hoards_for: 30s }, Actor { ..tool, start_up: 90s })
  runs = history_of([Rehearsal([Actor { count: 40 }, cook])])
  now = each(0s, 50s, 80s)
  expect window_at(Rehearsal([Actor {}, cook]), runs, now).late.after >= 90s - now
}

// Of the 400 assets, these first ones were the only ones that had changed before the earlier run.
type Changed = Int where 0 <= it <= 200

test "a stage that's steadily doing more than it used to is expected to go on" (
  changed: Changed,
  slowdown: Count,
  percent: Percent,
) {
  cached = Actor { inputs: [0], pace: 1s, heavy_from: 0, heavy_until: changed }
  runs = history_of([build_around(Actor { ..cached, discards_from: changed })])
  pace = 3s + 1s * slowdown
  today = build_around(Actor { inputs: [0], pace })

  // It's well past the assets that had changed then, which history's marks place to within 25.
  first = max((changed + 25) * 4 / 3, 40)
  read = first + (400 - first) * percent / 100
  stages = forecast_at(today, runs, pace * read).stages
  expect stages[1].outlook is :expected(window) and window.late.after >= pace * (400 - read)
  expect stages[2].to_come is some((_, most)) and most >= 400 - read
}

test "on a first run, a stage that slowed down a while ago is expected to stay slow" (
  quick: Changed,
  percent: Percent,
) {
  today = Rehearsal([Actor { count: 400 }, Actor { inputs: [0], pace: 100ms, heavy_from: quick }])
  first = max(quick * 3 / 2, 40)
  read = first + (400 - first) * percent / 100
  window = window_at(today, [[], []], 100ms * quick + 1s * (read - quick))
  expect window.late.after >= 1s * (400 - read)
}

fn build_around(cook: Actor) -> Rehearsal {
  Rehearsal([Actor { count: 400 }, cook, Actor { inputs: [1] }])
}

test "a branch goes back to a source, or to a stage that has ended" (
  roles: [Role; 4],
  percent: Percent,
) {
  today = cast(roles)
  end = today.ends.max() else panic("no stages")
  if end == 0s { return }
  now = end * percent / 100
  window = window_at(today, history_of([today]), now)
  for finish in [window.early, window.late] {
    first = finish.branch[0]
    expect today.stages[first].inputs.is_empty() or today.ends[first] <= now
  }
}

test "a record has to arrive whole before work on it begins" {
  today = Rehearsal([
    Actor { count: 2 },
    Actor { inputs: [0], pace: 1m, yields: (2, 3) },
    Actor { inputs: [1], pace: 1m },
  ])
  window = window_at(today, history_of([today]), 0s)
  expect window.early.after <= 3m <= window.late.after
}

test "the margins never turn one record into part of one" {
  today = Rehearsal([
    Actor { count: 1, hoards_for: 2m },
    Actor { count: 1, hoards_for: 1m },
    Actor { inputs: [0, 1], pace: 1m },
  ])
  window = window_at(today, history_of([today]), 0s)
  expect window.early.after <= 3m <= window.late.after
}

test "a source's first record comes as soon as its silence ends" {
  today = Rehearsal([Actor { count: 2, pace: 2m }, Actor { inputs: [0], pace: 2m }])
  window = window_at(today, history_of([today]), 115s)
  expect window.early.after <= 6m - 115s <= window.late.after
}

test "a source that prints in bursts is expected to again" {
  today =
    Rehearsal([Actor { count: 2, pace: 10m, yields: (50, 1) }, Actor { inputs: [0], pace: 6s }])
  expect_good_forecasts(today, [today], first_tenth: 0, percent: 70)
}

test "the early time doesn't wait for a fraction of a record to be made up" {
  today = Rehearsal([
    Actor { count: 2, pace: 1m, yields: (2, 1) },
    Actor { count: 2, pace: 2m, yields: (2, 3) },
    Actor { inputs: [0], yields: (1, 3) },
    Actor { inputs: [2, 1], pace: 2m },
  ])
  window = window_at(today, history_of([today]), 0s)
  expect window.early.after <= 6m <= window.late.after
}

test "a last record that may yet come is given all of its time" {
  today = Rehearsal([
    Actor { count: 80 },
    Actor { inputs: [0], pace: 2m, yields: (1, 2) },
    Actor { inputs: [0, 1], pace: 1m },
  ])
  window = window_at(today, history_of([today]), 159m + 30s)
  expect window.early.after <= 90s <= window.late.after
}

test "a record that's in hand while its supplier lingers still has its work and its yield to come" {
  today = Rehearsal([
    Actor { count: 1, lingers: 10s },
    Actor { inputs: [0], pace: 9s, yields: (15, 1), habit: :takes_first },
    Actor { inputs: [1], pace: 1s, yields: (0, 1), habit: :takes_first },
  ])

  expect today.ends[2] == 24s
  expect_good_forecasts(today, [today], first_tenth: 0, percent: 40)
  expect forecast_at(today, history_of([today]), each(0s, 4s, 8s)).stages[2].to_come == (15, 15)
}

// A stage that does its work whenever it likes, as real commands do.
data Worker { habit: Habit, pace: Count, printed: Count, lingers: Count, hoards: Count? }

// scan lists a few levels, cook makes files of them, and upload takes those.
data Chain { levels: Few, scan: Worker, cook: Worker, upload: Worker }

fn Worker.actor(self, inputs: List<Size>) -> Actor {
  Actor {
    inputs,
    habit: @habit,
    pace: 1s * @pace,
    yields: (@printed + 1, 1),
    lingers: 1s * @lingers,
    hoards_for: @hoards.map(seconds => 1s * seconds),
  }
}

fn Chain.actors(self) -> List<Actor> {
  [
    Actor { ..@scan.actor([]), count: @levels + 1, yields: (1, 1) },
    @cook.actor([0]),
    @upload.actor([1]),
  ]
}

// All through the build, each stage ends by its late time, and gets no more records than were said
// to be to come.
fn expect_nothing_left_out(today: Rehearsal, earlier: Rehearsal) {
  (runs, finally) = (history_of([earlier]), today.meters_at(forever))
  for twentieth in 0..20 {
    now = (today.ends.max() else panic("no stages")) * twentieth / 20
    meters = today.meters_at(now)
    for id, stage in forecast_at(today, runs, now).stages {
      if stage.outlook is :expected(window) { expect today.ends[id] - now <= window.late.after }
      if stage.to_come is some((_, most)) {
        expect finally[id].input.records() - meters[id].input.records() <= most
      }
    }
  }
}

test "a repeated build has nothing left out, whenever its stages do their work" (chain: Chain) {
  today = Rehearsal(chain.actors())
  expect_nothing_left_out(today, today)
  end = today.ends.max() else panic("no stages")
  if end == 0s { return }
  for tenth in 0..10 {
    now = end * tenth / 10
    expect window_at(today, history_of([today]), now).early.after <= end - now
  }
}

test "the early time stops waiting for a last record's yield that hasn't come" {
  cook = Actor { inputs: [0], pace: 9s, yields: (50, 1), habit: :takes_first }
  (scan, upload) = (Actor { count: 1, lingers: 100s }, Actor { inputs: [1], pace: 1s })
  runs = history_of([Rehearsal([scan, cook, upload])])
  today = Rehearsal([scan, Actor { ..cook, yields: (0, 1) }, upload])
  expect forecast_at(today, runs, 90s).stages[2].to_come == (0, 50)
  expect window_at(today, runs, 90s).early.after <= 10s
}

test "a stage that used to keep up with its supplier is given time when it has a backlog" {
  cook = Actor { count: 30, pace: 500ms }
  upload = Actor { inputs: [0], pace: 450ms, habit: :takes_first }
  runs = history_of([Rehearsal([cook, upload])])
  today = Rehearsal([each(Actor { ..cook, retries: 2 }, Actor { count: 30 }), upload])
  for tenth in 0..10 {
    now = today.ends[1] * tenth / 10
    left = today.ends[1] - now
    window = window_at(today, runs, now)
    expect window.early.after <= left <= window.late.after <= left * 3 / 2 + 5s
  }
}

// How a supplier differs from the earlier run. Its reader has the same work to do either way.
type Change = same | has_retries | is_cached

test "no work is left out, however a stage's records come today" (
  chain: Chain,
  levels: Count,
  changes: [Change; 2],
) {
  var actors = chain.actors()
  actors[0].count += levels / 4
  earlier = Rehearsal(actors)
  for id, change in changes {
    edit actor = actors[id]
    match change {
      :same => {}
      :has_retries => actor.retries = 1
      :is_cached if id == 0 => actor = Actor { count: actor.count }
      :is_cached => {}
    }
  }

  expect_nothing_left_out(Rehearsal(actors), earlier)
}

// The harm on the other side is a window that's wide on an ordinary day.
test "a quick reader adds next to nothing to the late time, however its records are spaced" (
  chain: Chain,
  has_heading: Bool,
  percent: Percent,
) {
  var actors = copy chain.actors()[..2]
  actors[0].count += 40
  for edit actor in actors {
    actor.heading = if has_heading { 1 } else { 0 }
  }

  for id in 1..4 { actors.push(Actor { inputs: [id], habit: :takes_first }) }
  today = Rehearsal(actors)
  now = today.ends[1] * percent / 100
  if today.ends[1] == 0s { return }
  stages = forecast_at(today, history_of([today]), now).stages
  expect stages[1].outlook is :expected(cook)
    and stages[4].outlook is :expected(last)
    and last.late.after <= cook.late.after + today.ends[1] / 10
}

test "a start-up that was hidden behind a slow supplier is expected once it shows" (
  tool: Tool,
  sooner: Count,
  percent: Percent,
) {
  today = day_of(tool, 3)
  runs = history_of([day_of(Tool { ..tool, listing: max(tool.listing, sooner) }, 3)])
  now = today.ends[0] + (today.ends[1] - today.ends[0]) * percent / 100
  if forecast_at(today, runs, now).build is :expected(window) {
    expect today.ends[1] - now <= window.late.after
  }
}

test "a run that was saved before lulls were timed doesn't make the stage look quick" {
  cook = Actor { count: 30, pace: 500ms }
  upload = Actor { inputs: [0], pace: 450ms, habit: :takes_first }
  var runs = history_of([Rehearsal([cook, upload])])
  runs[1].insert(0, Timings { input: timings.Mark { read: 30, printed: 29 }, records_out: 30 })
  expect window_at(Rehearsal([Actor { ..cook, retries: 2 }, upload]), runs, 0s).late.after >= 28.5s
}
