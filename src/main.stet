// whenready BUILD
//
// Runs the stages of a build file, and says when the build will be ready.
import cli
import io
import sockets
import ./board { Board }
import ./plan { Plan }
import ./report
import ./runner
import ./spool { Spool }
import ./verdict

// Runs a build, counts the records that pass between its stages, and forecasts when it will finish.
data Options { build: cli.File }

Options is cli.Cli { build as "BUILD" }

// Nothing has been started, because of a mistake in what the user gave.
data CannotStart { message: Text }

fn read_plan(path: Path) -> Plan {
  source = io.read(path) catch e { fail CannotStart { message: e.unquoted() } }
  plan.parse(source) catch e {
    fail CannotStart { message: "{path.display()}: {e.message}" }
  }
}

fn complain(message: Str) { io.print_error("whenready: {message}") }

fn run(options: Options) -> u8 {
  build = read_plan(options.build.path())
  spools = List.filled_by(build.stages.size, _ => Spool()) catch e {
    fail CannotStart { message: e.unquoted() }
  }

  (meters, signal) = with Board = board.Meters(build) {
    (_, received) =
      sockets.until_signal([:int, :term, :hup], runner.grace * 3, () => runner.run(build, spools))
    (Board.snapshot(), received)
  }

  io.write_stdout(report.status(build.stages, meters)) catch _ {}
  if signal is some(kind) { Signals.exit_with_signal(kind) }
  if verdict.verdict(build.stages, meters) is :ready { 0 } else { 1 }
}

fn main() -> u8 {
  options = cli.read<Options>("whenready") catch e { return cli.report(e) }
  run(options) catch CannotStart(problem) {
    complain(problem.message)
    2
  }
}
