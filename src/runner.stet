// Runs every stage of a build at once, each as a tree of processes.
import error
import exec { Exec }
import net { Net }
import semaphore { Semaphore }
import tasks
import ./board { Board }
import ./display
import ./feeder { Pipe }
import ./holder
import ./meter { Ending }
import ./plan { Plan, Stage }
import ./session
import ./spool { Spool }

// How long a stage's processes have to exit, after its command has or after SIGTERM.
pub const grace = 5s

shared port Turns = Semaphore

// Starting a process blocks every task, and a thousand take seconds. So the stages queue up, and
// other tasks, such as the one that publishes the status, get to run between them.
fn wait_for_turn() {
  semaphore.with_permit(Turns, () => { _ = tasks.sleep(0s) }) catch _ {}
}

// `spools` has one for each stage. Every stage has an ending on the Board when this returns.
pub fn run(plan: Plan, spools: [Spool]) {
  with Turns = Semaphore.new(1) {
    tasks.each_index(plan.stages.size, id => {
      claim before run_stage(_, which, _) { which == id and run_stage never called }
      claim before Board.ended(which, recorded) {
        which == id and (recorded is not :exited(0) or run_stage(id: id) returned :exited(0))
      }

      ending: Ending = run_stage(plan, id, spools) catch e {
        if tasks.is_canceled() { :stopped } else { :broke("{e}") }
      }

      Board.ended(id, ending)
    })
  }
}

// Returns how the stage's last try ended.
fn run_stage(plan: Plan, id: Size, spools: [Spool]) -> Ending {
  // A stage is never run more than its retries allow, or again after it has succeeded.
  claim start.calls.size <= plan.stages[id].retries + 1
  claim before start(_, _) { run_try never returned :exited(0) }

  // Only the command's own failure is retried, and only while the stage is still wanted.
  claim before run_try(_, which, all, _) {
    which == id and identical(all, spools) and (run_try never called or may_retry(id))
  }

  claim before run_try(_, _, _, _) { is_wanted.calls.size == run_try.calls.size }

  // Each retry starts with an empty spool and a new meter.
  claim before Spool.clear(emptied) { identical(emptied, spools[id]) and last_try_failed() }
  claim before Board.restarted(which) { which == id and may_retry(id) }
  claim before run_try(_, _, _, _) {
    Spool.clear.calls.size == Board.restarted.calls.size == run_try.calls.size
      and Spool.clear never failed
  }

  // It ends as its last try did, and gives up early only if it isn't wanted.
  claim if succeeds { last run_try returned ending and result == ending }
  claim if succeeds {
    not last_try_failed()
      or run_try.calls.size == plan.stages[id].retries + 1
      or last is_wanted(id) returned false
  }

  stage = plan.stages[id]
  wait_for_turn()
  var ending = run_try(plan, id, spools, notice: none)
  for retry in 0..stage.retries {
    invariant last run_try returned latest and latest == ending
    invariant run_try.calls.size == start.calls.size == retry + 1
    invariant Spool.clear.calls.size == Board.restarted.calls.size == is_wanted.calls.size == retry
    invariant Spool.clear never failed

    failure = retried_failure(ending) else break
    spools[id].clear()

    // This is the last wait before the try starts, so the test below it is up to date.
    wait_for_turn()
    if not is_wanted(id) { break }

    Board.restarted(id)
    next = "try {retry + 2} of {stage.retries + 1}"
    ending =
      run_try(plan, id, spools, "whenready: {stage.name} {failure}, so it's starting {next}.")
  }

  ending
}

spec fn last_try_failed() -> Bool {
  last run_try returned ending and ending is :exited(_) | :killed(_) and ending is not :exited(0)
}

spec fn may_retry(id: Size) -> Bool { last_try_failed() and last is_wanted(id) returned true }

// Only a signal cancels a stage's task.
fn is_wanted(id: Size) -> Bool {
  claim if result { last Board.must_stop(id) returned false }

  not tasks.is_canceled() and not Board.must_stop(id)
}

// Words a failure of the command itself, which is the only kind that's retried.
fn retried_failure(ending: Ending) -> Text? {
  match ending {
    :exited(0) | :broke(_) | :stopped => none
    :exited(code) => "failed with exit code {code}"
    :killed(signal) => "was killed by signal {signal}"
  }
}

// Runs the stage's command once, on all of its input. `notice` is shown once it has started.
fn run_try(plan: Plan, id: Size, spools: [Spool], notice: Text?) -> Ending {
  // A stage succeeds only if its child was seen to exit with 0, and its output has been saved.
  claim if succeeds and result is :exited(0) {
    exec.wait_for_end returned :exited(0)
      and (plan.stages[id].output is none or Spool.save_as returned _)
  }

  // Nor may any of its output be unread, or any of its processes have been killed.
  claim if succeeds and result is :exited(0) {
    relay(id: id) returned true and Exec.killed_leftovers returned false
  }

  // An output file is only ever replaced by the whole output of its own stage, which succeeded.
  claim before Spool.save_as(from, path) {
    identical(from, spools[id])
      and plan.stages[id].output == path
      and relay(id: id) returned true
      and exec.wait_for_end returned :exited(0)
      and Exec.killed_leftovers returned false
  }

  claim before Board.must_stop(which) { which == id }
  claim before relay(_, _, _, _, _, from, _, _) {
    any start returned launched { identical(from, launched.output) }
  }

  stage = plan.stages[id]

  // The pipe has to outlast the child, or a stage that's being stopped would see its input end.
  pipe = Pipe()
  Launched { child, output, errors } = start(stage, pipe)
  if notice is some(line) { display.show_message(line) }

  // This is behind the stages that have yet to start, so relaying can't delay them.
  wait_for_turn()
  var message = List<u8>()
  is_relayed = tasks.cancel_when(
    () => relay(plan, id, spools, pipe, child, output, errors, edit message),
    () => { _ = board.stage_ended.wait_until(() => Board.must_stop(id)) },
  ) catch e {
    stop(stage, child, output, errors, message)
    fail e
  }

  if not is_relayed {
    stop(stage, child, output, errors, message)
    return :stopped
  }

  was_cut_short = Exec.killed_leftovers(child)
  match exec.wait_for_end(child) {
    :exited(0) => {}
    :exited(code) => return :exited(code)
    :killed(signal) => return :killed(signal)
    :gone | :timed_out => return :stopped
  }

  if was_cut_short {
    return :broke("it left processes running, which were killed")
  }

  if stage.output is some(path) { spools[id].save_as(path) }
  :exited(0)
}

data Launched { child: exec.Child, output: net.Conn, errors: net.Conn }

fn start(stage: Stage, pipe: Pipe) -> Launched {
  // The output that's returned is the other end of the child's own.
  claim if succeeds {
    any holder.new_pipe returned ends {
      identical(result.output, ends.0) and every exec.start(_, given) returned _ {
        given.output is :conn(to) and to == ends.1.id()
      }
    }
  }

  (output, its_output) = holder.new_pipe()
  (errors, its_errors) = holder.new_pipe()
  options = exec.Start {
    output: :conn(its_output.id()),
    error: :conn(its_errors.id()),

    // These stay open until the whole tree is gone, even if this program is killed. So its input
    // can't end, and SIGPIPE can't cut short one part of a pipeline while the next goes on.
    extra_fds: [pipe.holder.lifeline.id(), output.id(), errors.id()],
    group: :tree(grace),
    input_permit: exec.any_input(),
  }

  match session.start(stage.command, pipe.reading_end, options) {
    :started(child) => Launched { child, output, errors }
    :not_runnable => fail error.other("it couldn't be started")
    :failed(cause) => fail error.other("it couldn't be started: {cause}")
  }
}

// Returns true once the child has exited and all of its output is read, or false if it's canceled.
// `message` is then the start of a line of its standard error, which has yet to be shown.
fn relay(
  plan: Plan,
  id: Size,
  spools: [Spool],
  pipe: Pipe,
  child: exec.Child,
  output: net.Conn,
  errors: net.Conn,
  edit message: List<u8>,
) -> Bool {
  claim before read_output(which, from, into, is_kept) {
    which == id
      and identical(from, output)
      and identical(into, spools[id])
      and is_kept == plan.keeps_output(id)
  }

  claim before feeder.feed(_, which, from, to) {
    which == id and identical(from, spools) and identical(to, pipe)
  }

  claim if succeeds and result { read_output returned true }

  (_, has_exited, is_read, _) = tasks.all(
    () => show_errors(
      errors,
      edit message,
      lines => display.show_message(named(plan.stages[id], lines)),
    ),
    () => {
      // A stage may exit before it has read everything, as head does.
      tasks.cancel_when(
        () => feeder.feed(plan, id, spools, pipe),
        () => { _ = Exec.wait_without_reaping(child) },
      )
      Exec.wait_without_reaping(child) is :exited
    },
    () => read_output(id, output, spools[id], plan.keeps_output(id)),
    () => session.hang_up(child),
  )

  has_exited and is_read
}

// Gives the child its time to exit, even in a canceled task. A cleanup would hang if its pipes were
// left to fill, so its messages are still passed on, and its output is dropped.
fn stop(
  stage: Stage,
  child: exec.Child,
  output: net.Conn,
  errors: net.Conn,
  take message: List<u8>,
) {
  tasks.uncanceled(forever, () => {
    tasks.cancel_when(
      () => {
        _ = tasks.all(
          () => show_last_errors(stage, errors, edit message),
          () => drop_output(output),
        )
      },
      () => { _ = exec.stop(child, :term, grace) },
    )

    // The pipe ends with what's in it now, unless it's held by a process that couldn't be killed.
    tasks.limit_waits(1s, () => show_last_errors(stage, errors, edit message))
    if not message.is_empty() { display.show_without_blocking(named(stage, message)) }
  })
}

// If nobody reads these, the other stages still have to be stopped, and this one killed in time.
fn show_last_errors(stage: Stage, errors: net.Conn, edit line: List<u8>) {
  show_errors(errors, edit line, lines => {
    display.show_without_blocking(named(stage, lines))
    _ = tasks.sleep(0s)  // Or a flood would keep the others from their turns.
  })
}

fn drop_output(output: net.Conn) {
  var bytes = List<u8>()
  while Net.read(output, edit bytes, spool.chunk_bytes) is :ok(_) and tasks.yield_now() {
    bytes.clear()
  }
}

// Returns true at the end of the child's output, or false if the task is canceled first.
fn read_output(id: Size, output: net.Conn, into: Spool, is_kept: Bool) -> Bool {
  claim before Net.read(from, _, _) { identical(from, output) }
  claim if succeeds and result { last Net.read returned :closed }

  // What's spooled and metered is just what the last read brought.
  claim before Spool.add(to, bytes) { identical(to, into) and was_just_read(bytes) }
  claim before Board.printed(which, bytes) { which == id and was_just_read(bytes) }

  // Each read is spooled once, and then metered once. Readers hear of it from the Board, so it has
  // to be in the spool first.
  claim before Board.printed(_, _) {
    Spool.add.calls.size == if is_kept { good_reads() } else { 0 }
  }

  claim before Net.read(_, _, _) { Board.printed.calls.size == good_reads() }
  claim if succeeds {
    Board.printed.calls.size == good_reads() and Spool.add never failed
  }

  var bytes = List<u8>()
  loop {
    bytes.clear()
    match Net.read(output, edit bytes, spool.chunk_bytes) {
      :ok(_) => {}
      :closed => return true
      :canceled | :timed_out => return false
      :malformed => fail error.other("its output broke")
    }

    if is_kept { into.add(bytes) }
    Board.printed(id, bytes)
  }
}

spec fn was_just_read(bytes: [u8]) -> Bool {
  last Net.read(_, buffer, _) returned :ok(size) and bytes == buffer and bytes.size == size
}

spec fn good_reads() -> Int { Net.read.calls.count(call => call.result is some(:ok(_))) }

// Passes on the child's standard error a line at a time, so that it doesn't run through the table.
// If the task is canceled, `line` keeps what has come of the next one.
fn show_errors(errors: net.Conn, edit line: List<u8>, show: fn([u8])) {
  loop {
    match Net.read(errors, edit line, spool.chunk_bytes) {
      :ok(_) => {}
      :closed | :malformed => break
      :canceled | :timed_out => return
    }

    if line.find_last('\n') is some(at) {
      rest = line.split_off(at + 1)
      show(replace(edit line, rest))
    } else if line.size >= spool.chunk_bytes {
      show(replace(edit line, []))
    }
  }

  if not line.is_empty() { show(replace(edit line, [])) }
}

fn named(stage: Stage, lines: [u8]) -> Text {
  text = lines.utf8_lossy()
  text.lines().map(line => "{stage.name}: {line}").join("\n")
}
