// If this program is killed, its end of each stage's input closes, and a quick stage would take
// that for the real end. So a second process holds that end too, and outlives this one.
import error
import exec { Exec }
import net { Net }

// The process waits for a line on `lifeline`, which the stage's tree has to be given as well. So
// unless it's released, it exits only when this program and all of that tree are gone.
pub type Holder { pub readonly lifeline: net.Conn, process: exec.Child }

pub fn Holder.new(held: net.Conn) -> Holder {
  (its_input, lifeline) = new_pipe()
  options = exec.Start {
    input: :conn(its_input.id()),
    output: :conn(held.id()),
    group: :new_session,  // A signal to this program's group mustn't reach it.
    input_permit: exec.any_input(),
  }

  match exec.start_detached(exec.any_shell("/bin/sh", "read line"), options) {
    :started(process) => Holder { lifeline, process: process.into_owner() }
    :not_runnable => fail error.other("it couldn't be started")
    :failed(cause) => fail error.other("it couldn't be started: {cause}")
  }
}

// The write only fails if the process has gone already, or the stage is being stopped.
pub fn Holder.release(self) { _ = Net.write(@lifeline, "\n") }

// Returns the reading end and the writing end.
pub fn new_pipe() -> (net.Conn, net.Conn) {
  match Exec.pipe() {
    :ok(reading_end, writing_end) => (reading_end, writing_end)
    :failed(cause) => fail error.other("no pipe could be made: {cause}")
  }
}
