// Shows the status while the build runs. A terminal gets one table that's redrawn in place, with
// the stages' messages above it. Anything else gets a new table now and then.
import exec { Exec }
import io
import net { Net }
import system { Env }
import tasks
import unicode
import unix { Stderr, Terminal }
import ./board { Board }

const redraw_interval = 250ms
const turn_ended = tasks.Notify.new()

pub shared port Screen = Drawing { replace_height, take_turn, end_turn, errors, keep_errors }

// `height` is how many lines of the terminal, just above the cursor, hold the table.
pub data Drawing { height: Size = 0, is_in_use: Bool = false, error_stream: net.ConnId? = none }

fn Drawing.errors(self) -> net.ConnId? { @error_stream }

fn Drawing.keep_errors(edit self, errors: net.ConnId) { @error_stream = errors }

fn Drawing.replace_height(edit self, height: Size) -> Size { replace(edit @height, height) }

fn Drawing.take_turn(edit self) -> Bool { not replace(edit @is_in_use, true) }

fn Drawing.end_turn(edit self) {
  @is_in_use = false
  turn_ended.wake_all()
}

// A write may wait for the terminal, and nothing else may move the cursor meanwhile.
fn in_turn(f: fn()) {
  tasks.uncanceled(forever, () => {
    _ = turn_ended.wait_until(() => Screen.take_turn())
    f()
    Screen.end_turn()
  })
}

// Returns when every stage has ended, or when nobody reads the output any more. In a log, a stage's
// end is shown at once, and otherwise there's a table after each `interval`.
//
// Only a signal should cancel this, since a write that's cut off turns an exit code of 0 into 101.
pub fn keep_showing(interval: Duration, status: fn() -> Text) {
  if Terminal.is_terminal(:output) and not (Env.get("TERM") is some(name) and name == "dumb") {
    loop {
      in_turn(() => draw(status()))
      if not goes_on_after(redraw_interval) { return }
    }
  }

  loop {
    io.write_stdout(status() + "\n") catch _ { return }
    if Board.is_over() { return }
    _ = board.stage_ended.wait(interval)

    // Stages often end together, and one table will do for all of them.
    if not goes_on_after(min(interval, redraw_interval)) { return }
  }
}

// Waits for `time`, but returns false as soon as every stage has ended or the task is canceled.
fn goes_on_after(time: Duration) -> Bool {
  not board.stage_ended.wait_until(time, () => Board.is_over()) and not tasks.is_canceled()
}

// The exit code says how the build went, so it doesn't matter if nobody is reading.
pub fn show_last(status: Str) {
  io.write_stdout(status) catch _ {}
}

pub fn show_message(message: Str) {
  in_turn(() => {
    erase()
    io.print_error(message)
  })
}

// Like `show_message`, but only this task waits for the reader.
pub fn show_without_blocking(message: Str) {
  errors = error_stream() else return show_message(message)
  var printed = Captured {}
  with Stderr = edit printed { io.print_error(message) }
  in_turn(() => {
    erase()
    _ = Net.write(errors, printed.bytes)
  })
}

// It's opened just once, since each time uses up a descriptor.
fn error_stream() -> net.ConnId? {
  if Screen.errors() is none and Exec.standard_stream(:error) is :ok(errors) {
    Screen.keep_errors(errors)
  }

  Screen.errors()
}

// Collects what a print would write, so that it's escaped in the same way.
type Captured { bytes: List<u8> = [] }

Captured is Stderr {
  fn write(edit self, bytes: [u8]) -> Stderr.write {
    @bytes.extend(bytes)
    :done
  }
}

pub fn erase() { replace_table([]) }

fn draw(status: Str) {
  (columns, rows) = if Terminal.size(:output) is :ok(c, r) and c > 1 and r > 1 {
    (c, r)
  } else {
    (80, 24)
  }

  // A line that wrapped or scrolled away couldn't be erased. The last lines matter most.
  lines = status.lines()
  replace_table(lines.last_items(rows - 1).map(line => unicode.truncate(line, columns - 1)))
}

fn replace_table(lines: [Text]) {
  height = Screen.replace_height(lines.size)
  if height == 0 and lines.is_empty() { return }
  var text = if height > 0 { "\r\u{1b}[{height}A\u{1b}[J" } else { "" }
  for line in lines { text.add("{line}\n") }
  io.write_stdout(text) catch _ {}  // The build goes on if the terminal has gone.
}
