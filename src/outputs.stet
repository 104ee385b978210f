// Refuses a build whose outputs or status would replace a file that's needed. The plan has compared
// how they're spelled, but a link can give one file several names. They're compared in three ways:
// - An output with the others, by `resolved_name`. They're many, and all below the current folder,
//   so each gets a name that a set can hold.
// - An output with the build file and the history, by `is_same_file`. Those may be anywhere, and so
//   have no such name.
// - The status with all of them, by `is_in_the_way`. It's made first, so it can also take the place
//   of a folder that one of them will need.
import file_details
import io
import ./plan { Invalid, Stage }

pub fn check(stages: [Stage], build_file: Path, history_file: Path) {
  var taken = Set<Text>()
  for stage in stages {
    written = stage.output else continue
    name = resolved_name(written)
    if taken.has(name) { fail invalid(stage, "another stage has the same output") }
    taken.add(name)

    for (file, words) in [(build_file, "the build file"), (history_file, "the history")] {
      if is_same_file(written, file) { fail invalid(stage, "its output would replace {words}") }
    }
  }
}

pub fn check_status(status_file: Path, stages: [Stage], build_file: Path, history_file: Path) {
  for (file, words) in [(build_file, "the build file"), (history_file, "the history")] {
    if is_in_the_way(status_file, file) { fail Invalid { message: "it would replace {words}" } }
  }

  for stage in stages {
    if stage.output is some(written) and is_in_the_way(status_file, below_current_folder(written)) {
      fail Invalid { message: "it would replace the output of stage {stage.name}" }
    }
  }
}

// A link that can't be followed yet may be mended by a stage. If it isn't, the save says so.
fn resolved_name(output: Str) -> Text {
  file_details.resolve_inside_text(".", output, :follow) catch io.Error(_) { output }
}

// Unlike `io.is_same_file`, this works for files that don't exist yet. One that can't be reached
// can't be replaced.
fn is_same_file(output: Str, file: Path) -> Bool {
  path = below_current_folder(output)
  (io.is_within(path, file) and io.is_within(file, path)) catch io.Error(_) { false }
}

// Whether the status would be that file, or a folder above it.
fn is_in_the_way(status_file: Path, file: Path) -> Bool {
  io.is_within(followed(file), followed(status_file)) catch io.Error(_) { false }
}

// A save follows a link even if it leads to nothing yet.
fn followed(path: Path) -> Path {
  file_details.resolve_link(path) catch io.Error(_) { path }
}

fn invalid(stage: Stage, problem: Str) -> Invalid {
  Invalid { message: "stage {stage.name}: {problem}" }
}

pub fn below_current_folder(path: Str) -> Path {
  current: Path = "."
  current.inside(path) else panic("the plan has checked each output's path")
}
