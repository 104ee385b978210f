// whenready BUILD
// whenready --ask PATH
//
// Runs the stages of a build file, and says when the build will be ready. Or asks that of a run.
import cli
import io
import sockets
import system
import tasks
import zone { Zone }
import ./answer { Question }
import ./board { Board, Snapshot }
import ./bulletin
import ./dashboard
import ./deadline
import ./display { Screen }
import ./error_stream { ErrorStream }
import ./feeder
import ./history { History }
import ./holder { Holder }
import ./job { Job }
import ./meter { Meter }
import ./outputs
import ./plan { Plan }
import ./process
import ./publisher { Publisher }
import ./relay
import ./runner
import ./screen_lock { ScreenLock }
import ./session
import ./spool { Spool }
import ./verdict

// The relay's claims are on the functions that are listed here, so nothing may go around them.
claim never uses Board.fed except [feeder.write]
claim never uses Board.input_closed except [feeder.feed]
claim never uses Holder.release except [feeder.feed]
claim never uses Board.printed except [relay.read_output]
claim never uses Board.restarted except [runner.run_stage]
claim never uses Board.ended except [runner.run]
claim never uses session.start except [runner.run_stage]
claim never uses Spool.add except [relay.read_output]
claim never uses Spool.clear except [runner.run_stage]
claim never uses Spool.save_as except [runner.run_try]

// Runs a build, counts the records that pass between its stages, and forecasts when it will finish.
data Options {
  build: cli.File?,
  deadline: Text?,      // when the build is needed, as 14:00 or 2027-01-08T09:00
  history: cli.File?,   // where to keep earlier runs (default: whenready-history.json)
  interval: Interval?,  // how often to print the status, if not to a terminal (30s by default)
  status: cli.File?,    // where to keep the status, for --ask
  ask: cli.File?,       // run nothing, and show the status that's kept there
  since: Text?,         // with --ask, disregard a run that started before then
  json: Bool,           // with --ask, answer with one line of JSON
  quiet: Bool,          // print nothing on standard output
}
  where ask is none or (build is none and status is none and history is none and interval is none),
    "--ask can't be given with BUILD, --status, --history or --every",
    ask is not none or (since is none and not json), "--since and --json are only for --ask"

type Interval = Duration where it > 0s, "has to be more than 0"

Options is cli.Cli {
  build as "BUILD", deadline as "--by TIME", interval as "--every TIME", since as "--since TIME"
}

// Nothing has been started, because of a mistake in what the user gave.
data CannotStart { message: Text }

fn read_plan(path: Path) -> Plan {
  source = io.read(path) catch e { fail CannotStart { message: e.unquoted() } }
  plan.parse(source) catch e {
    fail CannotStart { message: "{path.display()}: {e.message}" }
  }
}

fn read_zone() -> Zone {
  zone.local(system.time_zone()) catch e { fail CannotStart { message: "{e}" } }
}

fn read_time(option: Str, given: Text?, local_zone: Zone) -> Moment? {
  deadline.parse(try given, local_zone, Clock.now())
    else fail CannotStart { message: "{option} needs a time such as 14:00 or 2027-01-08T09:00" }
}

fn complain(message: Str) { io.print_error("whenready: {message}") }

// History only helps the forecast, so trouble with it never stops a build.
fn load_history(path: Path) -> History {
  history.load(path) catch e {
    complain("{path.display()} can't be used, so there's no history: {e}")
    History {}
  }
}

fn record_history(path: Path, build: Plan, meters: [Meter]) {
  history.record(path, build.stages, meters) catch e {
    complain("this run wasn't added to {path.display()}: {e}")
  }
}

fn start_publishing(job: Job, path: Path) -> Publisher {
  Publisher(path, job) catch e { fail cannot_publish(path, "{e}") }
}

fn cannot_publish(path: Path, reason: Str) -> CannotStart {
  CannotStart { message: "the status can't be kept in {path.display()}: {reason}" }
}

// Runs the build to its end, or until a signal comes, and shows its status meanwhile.
fn run_build(
  job: Job,
  history_path: Path,
  status_path: Path?,
  interval: Duration,
  is_quiet: Bool,
) -> u8 {
  // The exit code and the last status come from one conclusion, after the stages have run.
  claim before conclude(which, quietly) {
    identical(which, job) and quietly == is_quiet and runner.run returned _
  }

  claim if succeeds {
    runner.run returned _ and last conclude returned code and result == code
  }

  // Every status is for the meters as they stand, which each of these claims of its own.
  claim never uses Job.status_text except [current_text, conclude]

  // An earlier run's status is gone before any stage starts.
  claim before runner.run(_, _) { status_path is none or start_publishing returned _ }

  build = job.build
  spools = List.filled_by(build.stages.size, _ => Spool()) catch e {
    fail CannotStart { message: e.unquoted() }
  }

  with Board = board.Meters(build),
      Screen = display.Drawing {},
      ScreenLock = screen_lock.Lock {},
      ErrorStream = error_stream.Cache {} {
    (_, signal) = sockets.until_signal([:int, :term, :hup], process.grace * 3, () => {
      // This comes after all else that can refuse the run, and no signal can cut it short.
      publishing = status_path.map(path => start_publishing(job, path))
      Board.begin()
      _ = tasks.all(
        () => runner.run(build, spools),
        () => if not is_quiet { display.keep_showing(interval, () => current_text(job)) },
        () => if publishing is some(to_file) { to_file.keep_publishing() },
      )
    })

    display.erase()

    record_history(history_path, build, Board.snapshot().meters)
    if signal is some(kind) { Signals.exit_with_signal(kind) }
    conclude(job, is_quiet)
  }
}

fn current_text(job: Job) -> Text {
  claim before Job.status_text(_, shown) { is_latest_snapshot(shown) }

  job.status_text(Board.snapshot())
}

// Shows the last status, and returns the exit code.
fn conclude(job: Job, is_quiet: Bool) -> u8 {
  // Both are for the last meters that were seen.
  claim before Job.status_text(_, shown) { is_latest_snapshot(shown) }
  claim last Board.snapshot returned seen
    and result == (if verdict.has_succeeded(job.build.stages, seen.meters) { 0 } else { 1 })
    and last Job.status_text(_, shown) returned status
    and identical(shown, seen)
    and (is_quiet or display.show_last(status) called)

  at_end = Board.snapshot()
  last_status = job.status_text(at_end)
  if not is_quiet { display.show_last(last_status) }
  if verdict.verdict(job.build.stages, at_end.meters) is :ready { 0 } else { 1 }
}

spec fn is_latest_snapshot(shown: Snapshot) -> Bool {
  last Board.snapshot returned seen and identical(shown, seen)
}

fn run(build_file: cli.File, options: Options) -> u8 {
  // If any other kind of print is lost, the runtime turns an exit code of 0 into 101.
  claim never uses Stdout except [io.write_stdout]

  // Each stage is forecast from its own history.
  claim before run_build(job, _, _, _, _) {
    last load_history returned earlier
      and job.runs.size == job.build.stages.size
      and every id, stage in job.build.stages { identical(job.runs[id], earlier.runs_of(stage)) }
  }

  build = read_plan(build_file.path())
  local_zone = read_zone()
  needed_by = read_time("--by", options.deadline, local_zone)
  history_path: Path = options.history?.path() else "whenready-history.json"
  outputs.check(build.stages, build_file.path(), history_path) catch e {
    fail CannotStart { message: e.message }
  }

  status_path = options.status?.path()
  if status_path is some(path) {
    outputs.check_status(path, build.stages, build_file.path(), history_path) catch e {
      fail cannot_publish(path, e.message)
    }
  }

  earlier = load_history(history_path)
  job = Job {
    name: build_file.text(),
    runs: build.stages.map(stage => earlier.runs_of(stage)),
    build,
    zone: local_zone,
    deadline: needed_by,
  }

  run_build(job, history_path, status_path, options.interval else 30s, options.quiet)
}

fn ask(path: Path, options: Options) -> u8 {
  // It only reads the file, so it can't disturb a build.
  claim never uses files except [files.read]
  claim never uses programs
  claim never uses Stdout except [io.write_stdout]

  // The text and the exit code are both for one reading of the file.
  claim bulletin.load.calls.size <= 1
  claim if succeeds {
    last bulletin.load returned latest
      and last Question.answer(_, found) returned told
      and found == latest
      and result == told.standing().exit_code
  }

  local_zone = read_zone()
  needed_by = read_time("--by", options.deadline, local_zone)
  since = read_time("--since", options.since, local_zone)
  found = bulletin.patiently(() => bulletin.load(path)) catch e {
    fail CannotStart { message: "{path.display()} can't be used: {e}" }
  }

  told = Question { deadline: needed_by, since, zone: local_zone, now: Clock.now() }.answer(found)
  if not options.quiet {
    display.show_last(if options.json { dashboard.line(told) } else { told.text() })
  }

  told.standing().exit_code
}

fn main() -> u8 {
  // Nothing else makes it exit with 0, apart from a request such as --help.
  claim if succeeds and result == 0 {
    run_build returned 0 or ask returned 0 or cli.report returned 0
  }

  claim every run_build returned code { succeeds and result == code }
  claim every ask returned code { succeeds and result == code }

  options = cli.read<Options>("whenready") catch e { return cli.report(e) }
  {
    if options.ask is some(file) { return ask(file.path(), options) }
    build_file = options.build
      else return cli.report(cli.invalid("whenready", "too few arguments for BUILD: expected 1"))

    run(build_file, options)
  } catch CannotStart(problem) {
    complain(problem.message)
    2
  }
}
