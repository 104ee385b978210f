// Linux pauses a stage that uses this program's terminal, as to ask for a password, and the build
// would never end. So if there is one, each stage runs in a session that has none.
//
// The setsid program won't do, since it would take the command out of the group that's killed as
// one, and hide how it ended. But exec gives a tree its own session only along with a new terminal.
// So the stage's shell starts on one, and runs the command once that has been hung up.
import error
import exec { Exec }
import io
import net { Net }

// When this shell exits, Linux will send SIGHUP to the group that last had the terminal, and that
// mustn't be the stage's. So a second shell gives it to a job, which kills that shell to keep it,
// prints a line and waits. The loop covers the moment between the job's end and the signal.
const run_after_hang_up = `
  trap 'set -- "$1" hung_up' HUP
  { : $(exec /bin/sh -mc '(kill -KILL $$; echo >&0; read line); exit'); } 2>&0
  until [ "$2" ]; do :; done
  exec /bin/sh -c "$1" <&9 9<&-
  `

// A shell line names only the descriptors below this one, so it leaves the extra ones alone.
const first_private_fd = 10

fn has_terminal() -> Bool {
  _ = io.open("/dev/tty") catch _ { return false }  // Then a stage can't open it either.
  true
}

// Starts a shell line with this input. `options` has the rest. Follow it with `hang_up`.
pub fn start(line: Str, input: net.Conn, options: exec.Start) -> exec.StartResult {
  if not has_terminal() {
    return exec.start(exec.any_shell("/bin/sh", line), exec.Start {
      ..options,
      input: :conn(input.id()),
      first_extra_fd: first_private_fd,
    })
  }

  exec.start(exec.any_command(["/bin/sh", "-c", run_after_hang_up, "sh", line]), exec.Start {
    ..options,
    input: :terminal,
    extra_fds: [input.id()] + options.extra_fds,
    first_extra_fd: first_private_fd - 1,
  })
}

// Lets the child's command begin, if it's waiting on a terminal.
pub fn hang_up(child: exec.Child) {
  terminal = Exec.stream(child, :input) else return
  var ready = List<u8>()
  if Net.read(terminal, edit ready, 1) is not :ok(_) { return }
  if Exec.foreground(terminal) is :ok(group) and group == Exec.pid(child) {
    fail error.other("/bin/sh has no job control, which a build on a terminal needs")
  }

  Net.close(terminal)
}
