// Reads a build file into a Plan: the stages, and which of them feeds which.
import json { Json }

// The byte that ends each record.
pub table Separator | byte: u8 {
  newline           | '\n'
  nul               | 0
}

// How many more times a stage may be run after its first try.
pub type Retries = Int where 0 <= it <= 9

pub data Stage {
  name: Text,
  command: Text,
  inputs: List<Size> = [],  // The positions of the stages that feed it.
  output: Text? = none,
  is_required: Bool = true,
  retries: Retries = 0,
}

pub type Plan { pub readonly stages: List<Stage>, pub readonly separator: Separator }
  // A build has no cycles, and a required stage never waits for an optional one.
  claim every id in 0..@stages.size { is_well_fed(@stages, id) }
  claim any stage in @stages { stage.is_required }

spec fn is_well_fed(stages: [Stage], id: Int) -> Bool {
  require 0 <= id < stages.size

  every input in stages[id].inputs {
    input < id and (stages[input].is_required or not stages[id].is_required)
  }
}

// Whether anything needs this stage's records, apart from their count.
pub fn Plan.keeps_output(self, id: Size) -> Bool {
  claim every reader in @stages {
    if reader.inputs.has(id) { result }
  }

  claim if @stages[id].output is not none { result }

  @stages[id].output is not none or @stages.any(stage => stage.inputs.has(id))
}

pub data Invalid { message: Text }

data BuildFile is Json { stages: List<Entry>, separator: Separator = :newline }

data Entry {
  name: Text,
  run: Text,
  from: List<Text> = [],
  output: Text? = none,
  optional: Bool = false,
  retries: Retries = 0,
}

pub fn parse(source: [u8]) -> Plan {
  file = json.decode_strict<BuildFile>(source) catch e { fail Invalid { message: "{e}" } }
  var stages = List<Stage>()
  for entry in file.stages {
    check_entry(entry, stages)
    stages.push(Stage {
      name: entry.name,
      command: entry.run,
      inputs: find_inputs(entry, stages),
      output: entry.output,
      is_required: not entry.optional,
      retries: entry.retries,
    })
  }

  if not stages.any(stage => stage.is_required) {
    fail Invalid { message: "a build needs at least one stage that isn't optional" }
  }

  Plan { stages, separator: file.separator }
}

fn check_entry(entry: Entry, earlier: [Stage]) {
  if entry.name.is_blank() or entry.name.chars.any(c => c.is_unsafe_to_print() or c < ' ') {
    fail Invalid { message: "stage {earlier.size + 1} needs a printable name" }
  }

  if earlier.any(stage => stage.name == entry.name) { fail entry.invalid("its name is taken") }
  if entry.run.is_blank() { fail entry.invalid("it has no command to run") }
  if entry.run.has(0) { fail entry.invalid("its command has a NUL in it") }
  if entry.output is some(path) {
    if path.has(0) or path.split('/').any(name => name is "" | "." | "..") {
      fail entry.invalid("its output has to be a path below the current folder, as in out/list")
    }

    if earlier.any(stage => stage.output == entry.output) {
      fail entry.invalid("another stage has the same output")
    }
  }
}

fn find_inputs(entry: Entry, earlier: [Stage]) -> List<Size> {
  claim if succeeds {
    every input in result {
      input < earlier.size and (earlier[input].is_required or entry.optional)
    }
  }

  var inputs = List<Size>()
  for name in entry.from {
    input = earlier.find_where(stage => stage.name == name)
      else fail entry.invalid("it reads from {name}, which isn't listed before it")
    if inputs.has(input) { fail entry.invalid("it reads from {name} twice") }
    if not (earlier[input].is_required or entry.optional) {
      fail entry.invalid("it's required, so it can't read from the optional stage {name}")
    }

    inputs.push(input)
  }

  inputs
}

fn Entry.invalid(self, problem: Str) -> Invalid { Invalid { message: "stage {@name}: {problem}" } }
