// Remembers the last few successful runs of each stage, in a JSON file.
import io
import json { Json }
import ./meter { Meter }
import ./plan { Stage }
import ./timings { Timings }

const runs_kept = 10

pub data History { entries: List<Entry> = [] }
pub History is Json { is_saved = true }

// A stage whose command has changed is a new stage. Its runs are in order, newest last.
pub data Entry { name: Text, command: Text, runs: List<Timings> = [] }

fn Entry.is_for(self, stage: Stage) -> Bool { @name == stage.name and @command == stage.command }

pub fn History.runs_of(self, stage: Stage) -> List<Timings> {
  // A stage never borrows the runs of another name, or of another command.
  claim result.is_empty() or any entry in @entries {
    entry.name == stage.name and entry.command == stage.command and identical(result, entry.runs)
  }

  if @entries.first_where(entry => entry.is_for(stage)) is some(found) { found.runs } else { [] }
}

fn History.add(edit self, stage: Stage, run: Timings) {
  if edit @entries.first_where(entry => entry.is_for(stage)) is some(found) {
    found.runs = found.runs.last_items(runs_kept - 1) + [run]
  } else {
    @entries.push(Entry { name: stage.name, command: stage.command, runs: [run] })
  }
}

pub fn load(path: Path) -> History {
  json.decode_saved<History>(io.read(path)) catch io.Error { reason: :missing, .. } { History {} }
}

// Adds the stages that succeeded to what the file holds now, since another build may have finished
// meanwhile. A file that can't be understood is left as it is.
pub fn record(path: Path, stages: [Stage], meters: [Meter]) {
  io.update(path, wait: 10s, contents => {
    var history = if contents is some(saved) {
      json.decode_saved<History>(saved)
    } else {
      History {}
    }

    for id, stage in stages {
      if meters[id].timings() is some(run) { history.add(stage, run) }
    }

    json.encode(history).into_bytes()
  })
}

test "a stage keeps its newest runs, for as long as its command is the same" {
  cook = Stage { name: "cook", command: "cook" }
  var history = History {}
  for records_out in 1..=12 { history.add(cook, Timings { records_out }) }
  expect history.runs_of(cook).map(run => run.records_out) == [3, 4, 5, 6, 7, 8, 9, 10, 11, 12]
  expect history.runs_of(Stage { ..cook, command: "cook --fast" }).is_empty()
}
