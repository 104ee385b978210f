// Carries one try's streams: its input from the spools, its output to its own, and its messages.
import error
import exec { Exec }
import net { Net }
import tasks
import ./board { Board }
import ./feeder { Pipe }
import ./plan { Plan }
import ./process { Process }
import ./session
import ./spool { Spool }

// Returns true once the child has exited and all of its output is read, or false if it's canceled.
pub fn until_exit(
  plan: Plan,
  id: Size,
  spools: [Spool],
  pipe: Pipe,
  edit running: Process,
) -> Bool {
  claim before read_output(which, from, into, is_kept) {
    which == id
      and identical(from, (old running).output)
      and identical(into, spools[id])
      and is_kept == plan.keeps_output(id)
  }

  claim before feeder.feed(_, which, from, to) {
    which == id and identical(from, spools) and identical(to, pipe)
  }

  claim if succeeds and result { read_output returned true }

  (_, has_exited, is_read, _) = tasks.all(
    () => running.messages.pass_on(),
    () => {
      // A stage may exit before it has read everything, as head does.
      tasks.cancel_when(
        () => feeder.feed(plan, id, spools, pipe),
        () => { _ = Exec.wait_without_reaping(running.child) },
      )
      Exec.wait_without_reaping(running.child) is :exited
    },
    () => read_output(id, running.output, spools[id], plan.keeps_output(id)),
    () => session.hang_up(running.child),
  )

  has_exited and is_read
}

// Returns true at the end of the child's output, or false if the task is canceled first.
fn read_output(id: Size, output: net.Conn, into: Spool, is_kept: Bool) -> Bool {
  claim before Net.read(from, _, _) { identical(from, output) }
  claim if succeeds and result { last Net.read returned :closed }

  // What's spooled and metered is just what the last read brought.
  claim before Spool.add(to, bytes) { identical(to, into) and was_just_read(bytes) }
  claim before Board.printed(which, bytes) { which == id and was_just_read(bytes) }

  // Each read is spooled once, and then metered once. Readers hear of it from the Board, so it has
  // to be in the spool first.
  claim before Board.printed(_, _) {
    Spool.add.calls.size == if is_kept { good_reads() } else { 0 }
  }

  claim before Net.read(_, _, _) { Board.printed.calls.size == good_reads() }
  claim if succeeds {
    Board.printed.calls.size == good_reads() and Spool.add never failed
  }

  var bytes = List<u8>()
  loop {
    bytes.clear()
    match Net.read(output, edit bytes, spool.chunk_bytes) {
      :ok(_) => {}
      :closed => return true
      :canceled | :timed_out => return false
      :malformed => fail error.other("its output broke")
    }

    if is_kept { into.add(bytes) }
    Board.printed(id, bytes)
  }
}

spec fn was_just_read(bytes: [u8]) -> Bool {
  last Net.read(_, buffer, _) returned :ok(size) and bytes == buffer and bytes.size == size
}

spec fn good_reads() -> Int { Net.read.calls.count(call => call.result is some(:ok(_))) }
