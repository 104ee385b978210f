// whenready BUILD
//
// Runs the stages of a build file, and says when the build will be ready.
import cli
import io
import system
import ./plan { Plan }

// Runs a build, counts the records that pass between its stages, and forecasts when it will finish.
data Options { build: cli.File }

Options is cli.Cli { build as "BUILD" }

// Nothing has been started, because of a mistake in what the user gave.
data CannotStart { message: Text }

fn read_plan(path: Path) -> Plan {
  source = io.read(path) catch e { fail CannotStart { message: e.unquoted() } }
  plan.parse(source) catch e {
    fail CannotStart { message: "{path.display()}: {e.message}" }
  }
}

fn complain(message: Str) { io.print_error("whenready: {message}") }

fn main() -> u8 {
  options = cli.read<Options>("whenready") catch e { return cli.report(e) }
  build = read_plan(options.build.path()) catch e {
    complain(e.message)
    return 2
  }

  for stage in build.stages { Console.print(stage.name) }

  0
}
