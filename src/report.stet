// Words the state of a build for the person who's waiting for it.
import unicode
import ./meter { Meter }
import ./plan { Stage }
import ./verdict

pub fn status(stages: [Stage], meters: [Meter]) -> Text {
  var rows: List<List<Text>> = [["Stage", "In", "Out", "State"]]
  for id, stage in stages {
    meter = meters[id]
    rows.push([
      if stage.is_required { stage.name } else { "{stage.name} (optional)" },
      if stage.inputs.is_empty() { "-" } else { meter.input.records().with_commas() },
      meter.output.records().with_commas(),
      state(meter),
    ])
  }

  unicode.format_table(rows, [:left, :right, :right]) + headline(stages, meters) + "\n"
}

fn state(meter: Meter) -> Text {
  match meter.ending {
    none => "running"
    some(:exited(0)) => "done"
    some(:exited(code)) => "failed with exit code {code}"
    some(:killed(signal)) => "killed by signal {signal}"
    some(:broke(reason)) => "failed: {reason}"
    some(:stopped) => "stopped"
  }
}

fn headline(stages: [Stage], meters: [Meter]) -> Text {
  match verdict.verdict(stages, meters) {
    :running => "The build is running."
    :ready => "The build is READY."
    :failed => "The build FAILED."
  }
}
