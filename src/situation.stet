// What every estimate for a stage starts from, and how that compares with an earlier run.
import ./lean { Lean }
import ./meter { Meter }
import ./timings { Timings }

// One stage as it stands, supposing that `total_in` records reach it in all.
pub data Situation { meter: read Meter, total_in: F64, now: Duration, lean: Lean }

pub fn Situation.has_input_ended(self) -> Bool { @meter.watch.input_end is not none }

// How many records the stage will read in all, if it stops where that run did.
pub fn Situation.total_read(self, run: Timings) -> F64 {
  if run.read_all or @meter.watch.mark.read > run.input.read { return @total_in }
  min(@total_in, F64(max(run.input.read, @meter.input.records())))
}

// How many of those it has yet to read.
pub fn Situation.to_read(self, run: Timings) -> F64 {
  @total_read(run) - F64(@meter.watch.mark.read)
}

// Today's input over that run's. It's 0 if that run had some, and today has none.
pub fn Situation.scale_from(self, run: Timings) -> F64 {
  if run.input.read > 0 { @total_read(run) / F64(run.input.read) } else { 1 }
}

// The scale for something that may be fixed or may grow with the input. One run can't show which.
pub fn Situation.growth_from(self, run: Timings) -> F64 { @lean.pick(1, @scale_from(run)) }
