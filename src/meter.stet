// What's known about one stage: what has entered it, what has left it and how it ended.
import ./records { Tally }

pub type Ending =
  | exited(Int)
  | killed(Int)
  | broke(Text)  // It couldn't be started, or its records couldn't be relayed.
  | stopped      // The runner stopped it.

pub type Meter {
  pub readonly input: Tally,
  pub readonly output: Tally,
  pub readonly ending: Ending? = none,
}
  // Output that a failure cut short never counts as complete.
  claim @output.is_complete == (@ending is some(:exited(0)))

pub fn Meter.new(separator: u8) -> Meter {
  Meter { input: Tally(separator), output: Tally(separator) }
}

pub fn Meter.has_succeeded(self) -> Bool { @ending is some(:exited(0)) }

pub fn Meter.has_failed(self) -> Bool { @ending is not none and not @has_succeeded() }

// These bytes have been written to the stage's input pipe.
pub fn Meter.fed(edit self, bytes: [u8]) {
  claim @input.stream == old @input.stream + bytes and @output.stream == old @output.stream

  @input.add(bytes)
}

pub fn Meter.input_closed(edit self) { @input.complete() }

// These bytes have been read from the stage's output pipe.
pub fn Meter.printed(edit self, bytes: [u8]) {
  claim @output.stream == old @output.stream + bytes and @input.stream == old @input.stream

  @output.add(bytes)
}

pub fn Meter.ended(edit self, ending: Ending) {
  require @ending is none

  @ending = ending
  if ending is :exited(0) { @output.complete() }
}
