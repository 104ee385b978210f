// What's known about one stage's latest try: what has entered it, what has left it, when, and how
// the stage ended. Every `now` is the time since the build began.
import ./plan { Plan, Stage }
import ./records { Tally }
import ./stopwatch { Stopwatch }
import ./timings { Timings }

pub type Ending =
  | exited(Int)
  | killed(Int)
  | broke(Text)  // It couldn't be started, or its records couldn't be relayed.
  | stopped      // The runner stopped it.

pub type Meter {
  pub readonly input: Tally,
  pub readonly output: Tally,
  pub readonly watch: Stopwatch = Stopwatch(),
  pub readonly ending: Ending? = none,
  pub readonly ended_at: Duration = 0s,
  pub readonly earlier_tries: Size = 0,
}
  // Output that a failure cut short never counts as complete.
  claim @output.is_complete == (@ending is some(:exited(0)))

  // A stage is never credited with more progress than its counts show.
  claim @watch.mark.read <= @input.records() and @watch.mark.printed <= @output.records()

pub fn Meter.new(separator: u8) -> Meter {
  Meter { input: Tally(separator), output: Tally(separator) }
}

// Returns a meter for each stage. A stage with no inputs has come to their end already.
pub fn at_start(plan: Plan) -> List<Meter> {
  claim result.size == plan.stages.size
  claim every meter in result {
    meter.ending is none
      and meter.input.stream.is_empty()
      and meter.output.stream.is_empty()
      and meter.splits_at(plan.separator.byte)
  }

  plan.stages.map(stage => {
    var meter = Meter(plan.separator.byte)
    if stage.inputs.is_empty() { meter.input_closed(0s) }
    meter
  })
}

pub spec fn Meter.splits_at(self, separator: u8) -> Bool {
  @input.separator == separator and @output.separator == separator
}

pub fn Meter.has_succeeded(self) -> Bool { @ending is some(:exited(0)) }

pub fn Meter.has_failed(self) -> Bool { @ending is not none and not @has_succeeded() }

// Records can't be taken back from a reader, so none may see a try that another could replace.
pub fn Meter.is_held_back(self, stage: Stage) -> Bool {
  @earlier_tries < stage.retries and not @has_succeeded()
}

// Forgets a try that failed, as the next one starts.
pub fn Meter.restarted(edit self, stage: Stage, now: Duration) {
  require @ending is none and @is_held_back(stage)

  claim @earlier_tries == old @earlier_tries + 1

  self = Meter {
    ..Meter(@output.separator),
    watch: Stopwatch(now),
    earlier_tries: @earlier_tries + 1,
  }

  if stage.inputs.is_empty() { @input_closed(now) }
}

// These bytes have been written to the stage's input pipe.
pub fn Meter.fed(edit self, bytes: [u8], now: Duration) {
  claim @input.stream == old @input.stream + bytes and @output.stream == old @output.stream

  @input.add(bytes)
  @watch.fed(now)
}

pub fn Meter.batch_read(edit self, now: Duration) {
  @watch.batch_read(@input.records(), @output.records(), now)
}

pub fn Meter.input_closed(edit self, now: Duration) {
  @input.complete()
  @watch.input_closed(@input.records(), @output.records(), now)
}

// These bytes have been read from the stage's output pipe.
pub fn Meter.printed(edit self, bytes: [u8], now: Duration) {
  claim @output.stream == old @output.stream + bytes and @input.stream == old @input.stream

  @output.add(bytes)
  @watch.printed(@output.records(), now)
}

pub fn Meter.ended(edit self, ending: Ending, now: Duration) {
  require @ending is none

  @ending = ending
  @ended_at = now
  if ending is :exited(0) { @output.complete() }
}

// Only a run that succeeded says anything about later ones.
pub fn Meter.timings(self) -> Timings? {
  claim (result is not none) == (@ending is some(:exited(0)))

  if not @has_succeeded() { return none }
  (copy @watch).timings(@input.records(), @output.records(), @ended_at)
}
