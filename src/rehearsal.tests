// Plays made-up builds a record at a time, with none of the forecast's code, to give its tests real
// meters and the true finishing time.
import ./meter { Ending, Meter }
import ./plan { Retries, Stage }
import ./timings { Timings }

pub data Actor {
  inputs: List<Size> = [],
  count: Size = 0,                // How many records a stage with no inputs prints.
  heading: Size = 0,              // It prints this many records at once.
  start_up: Duration = 0s,        // It reads nothing for this long.
  pace: Duration = 0s,            // For each record.
  heavy_from: Size? = none,       // From this record on, the pace is ten times slower.
  heavy_until: Size? = none,      // From this one on, it's back to normal.
  yields: (Size, Size) = (1, 1),  // It prints this many records for that many.
  discards_from: Size? = none,    // From this record on, it prints nothing.
  hoards_for: Duration? = none,   // It prints only this long after its input has ended.
  lingers: Duration = 0s,         // It exits this long after all that.
  habit: Habit = :works_first,
  is_required: Bool = true,
  retries: Retries = 0,  // With any, its readers wait for its end. Its first try succeeds.
}

// The order in which a stage takes a record from its pipe, works on it and prints what it yields.
pub type Habit =
  | works_first   // Work, print, take. So all of its work is seen, as time that the pipe is full.
  | takes_first   // Take, work, print, as `while read` does.
  | prints_first  // Take, print, work.

type Action = feed | read | close | print(Size) | exit
data Event { at: Duration, stage: Size, action: Action }

pub type Rehearsal { pub stages: List<Stage>, pub ends: List<Duration>, events: List<Event> }

pub fn Rehearsal.new(actors: [Actor]) -> Rehearsal {
  var rehearsal = Rehearsal { stages: [], ends: [], events: [] }
  for actor in actors { rehearsal.add(actor) }
  rehearsal.events.sort_by(event => event.at)
  rehearsal
}

fn Rehearsal.add(edit self, actor: Actor) {
  stage = @stages.size
  @stages.push(Stage {
    name: "s{stage}",
    command: "x",
    inputs: actor.inputs,
    is_required: actor.is_required,
    retries: actor.retries,
  })

  var arrivals = List.filled(actor.count, 0s)
  for event in @events {
    if actor.inputs.has(event.stage) and event.action is :print(count) {
      is_held_back = @stages[event.stage].retries > 0
      arrivals.grow_by(count, if is_held_back { @ends[event.stage] } else { event.at })
    }
  }

  arrivals.sort()
  var at = 0s, held = 0
  if actor.inputs.is_empty() { @events.push(Event { at, stage, action: :close }) }
  if actor.heading > 0 {
    @events.push(Event { at, stage, action: :print(actor.heading) })
  }

  var taken = 0s
  for index, arrival in arrivals {
    is_heavy =
      actor.heavy_from is some(first) and first <= index < (actor.heavy_until else arrivals.size)
    begins = max(max(at, arrival), actor.start_up)
    at = begins + if is_heavy { actor.pace * 10 } else { actor.pace }

    (printed, read) = actor.yields
    if index < (actor.discards_from else arrivals.size) {
      held += (index + 1) * printed / read - index * printed / read
    }

    var steps: List<(Duration, Action)> = [(max(taken, arrival), :feed)]
    taken = if actor.habit is :works_first { at } else { begins }
    if actor.habit is not :works_first { steps.push((taken, :read)) }
    if actor.hoards_for is none and held > 0 {
      count = replace(edit held, 0)
      steps.push((if actor.habit is :prints_first { begins } else { at }, :print(count)))
    }

    if actor.habit is :works_first { steps.push((taken, :read)) }
    for (time, action) in steps {
      if action is :print(_) or not actor.inputs.is_empty() {
        @events.push(Event { at: time, stage, action })
      }
    }
  }

  var closed = taken
  for input in actor.inputs { closed = max(closed, @ends[input]) }
  @events.push(Event { at: closed, stage, action: :close })
  at = max(max(at, closed), actor.start_up) + (actor.hoards_for else 0s)
  if held > 0 { @events.push(Event { at, stage, action: :print(held) }) }
  at += actor.lingers
  @events.push(Event { at, stage, action: :exit })
  @ends.push(at)
}

pub fn Rehearsal.meters_at(self, now: Duration) -> List<Meter> {
  var meters = List.filled(@stages.size, Meter('\n'))
  for event in @events {
    if event.at > now { break }
    edit meter = meters[event.stage]
    match event.action {
      :feed => meter.fed("\n", event.at)
      :read => meter.batch_read(event.at)
      :close => meter.input_closed(event.at)
      :print(count) => meter.printed("\n".repeat(count), event.at)
      :exit => meter.ended(:exited(0), event.at)
    }
  }

  meters
}

// The history that these builds would leave, for each stage.
pub fn history_of(builds: [Rehearsal]) -> List<List<Timings>> {
  finished = builds.map(build => build.meters_at(forever))
  List.filled_by(builds[0].stages.size, id => finished.filter_map(meters => meters[id].timings()))
}
