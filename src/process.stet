// Starts and stops a stage's command, along with the tree of processes below it.
import error
import exec
import net { Net }
import tasks
import ./feeder { Pipe }
import ./holder
import ./messages { Messages }
import ./plan { Stage }
import ./session
import ./spool

// How long a stage's processes have to exit, after its command has or after SIGTERM.
pub const grace = 5s

// A command that has been started, and the reading ends of its standard output and error.
pub data Process { child: exec.Child, output: net.Conn, messages: Messages }

pub fn start(stage: Stage, pipe: Pipe) -> Process {
  // The output that's returned is the other end of the child's own.
  claim if succeeds {
    any holder.new_pipe returned ends {
      identical(result.output, ends.0) and every exec.start(_, given) returned _ {
        given.output is :conn(to) and to == ends.1.id()
      }
    }
  }

  (output, its_output) = holder.new_pipe()
  (errors, its_errors) = holder.new_pipe()
  options = exec.Start {
    output: :conn(its_output.id()),
    error: :conn(its_errors.id()),

    // These stay open until the whole tree is gone, even if this program is killed. So its input
    // can't end, and SIGPIPE can't cut short one part of a pipeline while the next goes on.
    extra_fds: [pipe.holder.lifeline.id(), output.id(), errors.id()],
    group: :tree(grace),
    input_permit: exec.any_input(),
  }

  match session.start(stage.command, pipe.reading_end, options) {
    :started(child) => Process { child, output, messages: Messages(stage.name, errors) }
    :not_runnable => fail error.other("it couldn't be started")
    :failed(cause) => fail error.other("it couldn't be started: {cause}")
  }
}

// Gives the child its time to exit, even in a canceled task. A cleanup would hang if its pipes were
// left to fill, so its messages are still passed on, and its output is dropped.
pub fn Process.stop(edit self) {
  tasks.uncanceled(forever, () => {
    tasks.cancel_when(
      () => {
        _ = tasks.all(() => @messages.pass_on_without_blocking(), () => drop_output(@output))
      },
      () => { _ = exec.stop(@child, :term, grace) },
    )

    @messages.finish()
  })
}

// In a flood no read has to wait, so this gives the other tasks a turn. It keeps no lock from them,
// so once a millisecond will do.
fn drop_output(output: net.Conn) {
  var bytes = List<u8>()
  while Net.read(output, edit bytes, spool.chunk_bytes) is :ok(_) and tasks.yield_now() {
    bytes.clear()
  }
}
