// Runs every stage of a build at once, retries those that may be, and decides how each has ended.
import exec { Exec }
import semaphore { Semaphore }
import tasks
import ./board { Board }
import ./display
import ./feeder { Pipe }
import ./meter { Ending }
import ./plan { Plan, Stage }
import ./process
import ./relay
import ./spool { Spool }

shared port Turns = Semaphore

// Starting a process blocks every task, and a thousand take seconds. So the stages queue up, and
// other tasks, such as the one that publishes the status, get to run between them. That has to
// happen every time, so it takes `sleep(0s)`, and not `yield_now`, which may go straight on.
fn wait_for_turn() {
  semaphore.with_permit(Turns, () => { _ = tasks.sleep(0s) }) catch _ {}
}

// `spools` has one for each stage. Every stage has an ending on the Board when this returns.
pub fn run(plan: Plan, spools: [Spool]) {
  with Turns = Semaphore.new(1) {
    tasks.each_index(plan.stages.size, id => {
      claim before run_stage(_, which, _) { which == id and run_stage never called }
      claim before Board.ended(which, recorded) {
        which == id and (recorded is not :exited(0) or run_stage(id: id) returned :exited(0))
      }

      ending: Ending = run_stage(plan, id, spools) catch e {
        if tasks.is_canceled() { :stopped } else { :broke("{e}") }
      }

      Board.ended(id, ending)
    })
  }
}

// Returns how the stage's last try ended.
fn run_stage(plan: Plan, id: Size, spools: [Spool]) -> Ending {
  // A stage is never run more than its retries allow, or again after it has succeeded.
  claim process.start.calls.size <= plan.stages[id].retries + 1
  claim before process.start(_, _) { run_try never returned :exited(0) }

  // Only the command's own failure is retried, and only while the stage is still wanted.
  claim before run_try(_, which, all, _) {
    which == id and identical(all, spools) and (run_try never called or may_retry(id))
  }

  claim before run_try(_, _, _, _) { is_wanted.calls.size == run_try.calls.size }

  // Each retry starts with an empty spool and a new meter.
  claim before Spool.clear(emptied) { identical(emptied, spools[id]) and last_try_failed() }
  claim before Board.restarted(which) { which == id and may_retry(id) }
  claim before run_try(_, _, _, _) {
    Spool.clear.calls.size == Board.restarted.calls.size == run_try.calls.size
      and Spool.clear never failed
  }

  // It ends as its last try did, and gives up early only if it isn't wanted.
  claim if succeeds { last run_try returned ending and result == ending }
  claim if succeeds {
    not last_try_failed()
      or run_try.calls.size == plan.stages[id].retries + 1
      or last is_wanted(id) returned false
  }

  stage = plan.stages[id]
  wait_for_turn()
  var ending = run_try(plan, id, spools, notice: none)
  for retry in 0..stage.retries {
    invariant last run_try returned latest and latest == ending
    invariant run_try.calls.size == process.start.calls.size == retry + 1
    invariant Spool.clear.calls.size == Board.restarted.calls.size == is_wanted.calls.size == retry
    invariant Spool.clear never failed

    failure = retried_failure(ending) else break
    spools[id].clear()

    // This is the last wait before the try starts, so the test below it is up to date.
    wait_for_turn()
    if not is_wanted(id) { break }

    Board.restarted(id)
    next = "try {retry + 2} of {stage.retries + 1}"
    ending =
      run_try(plan, id, spools, "whenready: {stage.name} {failure}, so it's starting {next}.")
  }

  ending
}

spec fn last_try_failed() -> Bool {
  last run_try returned ending and ending is :exited(_) | :killed(_) and ending is not :exited(0)
}

spec fn may_retry(id: Size) -> Bool { last_try_failed() and last is_wanted(id) returned true }

// Only a signal cancels a stage's task.
fn is_wanted(id: Size) -> Bool {
  claim if result { last Board.must_stop(id) returned false }

  not tasks.is_canceled() and not Board.must_stop(id)
}

// Words a failure of the command itself, which is the only kind that's retried.
fn retried_failure(ending: Ending) -> Text? {
  match ending {
    :exited(0) | :broke(_) | :stopped => none
    :exited(code) => "failed with exit code {code}"
    :killed(signal) => "was killed by signal {signal}"
  }
}

// Runs the stage's command once, on all of its input. `notice` is shown once it has started.
fn run_try(plan: Plan, id: Size, spools: [Spool], notice: Text?) -> Ending {
  // A stage succeeds only if its child was seen to exit with 0, and its output has been saved.
  claim if succeeds and result is :exited(0) {
    exec.wait_for_end returned :exited(0)
      and (plan.stages[id].output is none or Spool.save_as returned _)
  }

  // Nor may any of its output be unread, or any of its processes have been killed.
  claim if succeeds and result is :exited(0) {
    relay.until_exit(id: id) returned true and Exec.killed_leftovers returned false
  }

  // An output file is only ever replaced by the whole output of its own stage, which succeeded.
  claim before Spool.save_as(from, path) {
    identical(from, spools[id])
      and plan.stages[id].output == path
      and relay.until_exit(id: id) returned true
      and exec.wait_for_end returned :exited(0)
      and Exec.killed_leftovers returned false
  }

  claim before Board.must_stop(which) { which == id }
  claim before relay.until_exit(_, _, _, _, given) {
    any process.start returned started { identical(given.output, started.output) }
  }

  stage = plan.stages[id]

  // The pipe has to outlast the child, or a stage that's being stopped would see its input end.
  pipe = Pipe()
  var running = process.start(stage, pipe)
  if notice is some(line) { display.show_message(line) }

  // This is behind the stages that have yet to start, so relaying can't delay them.
  wait_for_turn()
  is_relayed = tasks.cancel_when(
    () => relay.until_exit(plan, id, spools, pipe, edit running),
    () => { _ = board.stage_ended.wait_until(() => Board.must_stop(id)) },
  ) catch e {
    running.stop()
    fail e
  }

  if not is_relayed {
    running.stop()
    return :stopped
  }

  was_cut_short = Exec.killed_leftovers(running.child)
  match exec.wait_for_end(running.child) {
    :exited(0) => {}
    :exited(code) => return :exited(code)
    :killed(signal) => return :killed(signal)
    :gone | :timed_out => return :stopped
  }

  if was_cut_short {
    return :broke("it left processes running, which were killed")
  }

  if stage.output is some(path) { spools[id].save_as(path) }
  :exited(0)
}
