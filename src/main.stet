// whenready BUILD
//
// Runs the stages of a build file, and says when the build will be ready.
import cli
import io
import sockets
import tasks
import unix
import ./board { Board }
import ./display { Screen }
import ./history
import ./meter { Meter }
import ./plan { Plan }
import ./report
import ./runner
import ./spool { Spool }
import ./verdict

// Runs a build, counts the records that pass between its stages, and forecasts when it will finish.
data Options {
  build: cli.File,
  history: cli.File?,        // where to keep earlier runs (default: whenready-history.json)
  interval: Interval = 30s,  // how often to print the status when the output isn't a terminal
}

type Interval = Duration where it > 0s, "has to be more than 0"

Options is cli.Cli { build as "BUILD", interval as "--every TIME" }

// Nothing has been started, because of a mistake in what the user gave.
data CannotStart { message: Text }

fn read_plan(path: Path) -> Plan {
  source = io.read(path) catch e { fail CannotStart { message: e.unquoted() } }
  plan.parse(source) catch e {
    fail CannotStart { message: "{path.display()}: {e.message}" }
  }
}

fn complain(message: Str) { io.print_error("whenready: {message}") }

// History only helps the forecast, so trouble with it never stops a build.
fn record_history(path: Path, build: Plan, meters: [Meter]) {
  history.record(path, build.stages, meters) catch e {
    complain("this run wasn't added to {path.display()}: {e}")
  }
}

// Runs the build to its end, or until a signal comes, and shows `status` meanwhile.
fn run_build(
  build: Plan,
  interval: Duration,
  status: concurrent fn([Meter]) -> Text,
) -> (List<Meter>, unix.SignalKind?) {
  spools = List.filled_by(build.stages.size, _ => Spool()) catch e {
    fail CannotStart { message: e.unquoted() }
  }

  with Board = board.Meters(build), Screen = display.Drawing {} {
    (_, signal) = sockets.until_signal([:int, :term, :hup], runner.grace * 3, () => {
      tasks.cancel_when(
        () => runner.run(build, spools),
        () => {
          display.keep_showing(interval, () => status(Board.snapshot()))
          _ = tasks.sleep(forever)  // The build goes on even if nobody is watching.
        },
      )
    })

    display.erase()
    (Board.snapshot(), signal)
  }
}

fn run(options: Options) -> u8 {
  build = read_plan(options.build.path())
  history_path: Path = options.history?.path() else "whenready-history.json"
  (meters, signal) = run_build(build, options.interval, now => report.status(build.stages, now))
  record_history(history_path, build, meters)

  if signal is some(kind) { Signals.exit_with_signal(kind) }
  display.show_last(report.status(build.stages, meters))
  if verdict.verdict(build.stages, meters) is :ready { 0 } else { 1 }
}

fn main() -> u8 {
  options = cli.read<Options>("whenready") catch e { return cli.report(e) }
  run(options) catch CannotStart(problem) {
    complain(problem.message)
    2
  }
}
