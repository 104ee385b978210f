// Refuses a build whose outputs or status would replace a file that's needed. The plan has compared
// how they're spelled, but a link can give one file several names.
import file_details
import io
import ./plan { Invalid, Stage }

pub fn check(stages: [Stage], build_file: Path, history_file: Path) {
  var taken = Set<Text>()
  for stage in stages {
    written = stage.output else continue

    // A link that can't be followed yet may be mended by a stage. If it isn't, the save says so.
    name = file_details.resolve_inside_text(".", written, :follow) catch io.Error(_) { written }
    if taken.has(name) { fail invalid(stage, "another stage has the same output") }
    taken.add(name)

    for (file, words) in [(build_file, "the build file"), (history_file, "the history")] {
      if leads_to(written, file) { fail invalid(stage, "its output would replace {words}") }
    }
  }
}

// The status file is made before any stage starts, so it can't be a folder that's needed later
// either.
pub fn check_status(status_file: Path, stages: [Stage], build_file: Path, history_file: Path) {
  for (file, words) in [(build_file, "the build file"), (history_file, "the history")] {
    if would_replace(status_file, file) { fail Invalid { message: "it would replace {words}" } }
  }

  for stage in stages {
    if stage.output is some(written) and would_replace(status_file, below_current_folder(written)) {
      fail Invalid { message: "it would replace the output of stage {stage.name}" }
    }
  }
}

fn would_replace(status_file: Path, file: Path) -> Bool {
  io.is_within(followed(file), followed(status_file)) catch io.Error(_) { false }
}

// A save follows a link even if it leads to nothing yet.
fn followed(path: Path) -> Path {
  file_details.resolve_link(path) catch io.Error(_) { path }
}

fn invalid(stage: Stage, problem: Str) -> Invalid {
  Invalid { message: "stage {stage.name}: {problem}" }
}

// Neither file has to exist. One that can't be reached can't be replaced.
fn leads_to(output: Str, file: Path) -> Bool {
  path = below_current_folder(output)
  (io.is_within(path, file) and io.is_within(file, path)) catch io.Error(_) { false }
}

pub fn below_current_folder(path: Str) -> Path {
  current: Path = "."
  current.inside(path) else panic("the plan has checked each output's path")
}
