// Shows the status while the build runs. A terminal gets one table that's redrawn in place, with
// the stages' messages above it. Anything else gets a new table now and then.
import io
import net { Net }
import system { Env }
import tasks
import unicode
import unix { Terminal }
import ./board { Board }
import ./error_stream
import ./screen_lock

const redraw_interval = 250ms

pub shared port Screen = Drawing { replace_height }

// `height` is how many lines of the terminal, just above the cursor, hold the table.
pub data Drawing { height: Size = 0 }

fn Drawing.replace_height(edit self, height: Size) -> Size { replace(edit @height, height) }

// Returns when every stage has ended, or when nobody reads the output any more. In a log, a stage's
// end is shown at once, and otherwise there's a table after each `interval`.
//
// Only a signal should cancel this, since a write that's cut off turns an exit code of 0 into 101.
pub fn keep_showing(interval: Duration, status: fn() -> Text) {
  if Terminal.is_terminal(:output) and not (Env.get("TERM") is some(name) and name == "dumb") {
    loop {
      screen_lock.hold(() => draw(status()))
      if not goes_on_after(redraw_interval) { return }
    }
  }

  loop {
    io.write_stdout(status() + "\n") catch _ { return }
    if Board.is_over() { return }
    _ = board.stage_ended.wait(interval)

    // Stages often end together, and one table will do for all of them.
    if not goes_on_after(min(interval, redraw_interval)) { return }
  }
}

// Waits for `time`, but returns false as soon as every stage has ended or the task is canceled.
fn goes_on_after(time: Duration) -> Bool {
  not board.stage_ended.wait_until(time, () => Board.is_over()) and not tasks.is_canceled()
}

// The exit code says how the build went, so it doesn't matter if nobody is reading.
pub fn show_last(status: Str) {
  io.write_stdout(status) catch _ {}
}

pub fn show_message(message: Str) {
  screen_lock.hold(() => {
    erase()
    io.print_error(message)
  })
}

// Like `show_message`, but only this task waits for the reader.
pub fn show_without_blocking(message: Str) {
  errors = error_stream.connection() else return show_message(message)
  line = error_stream.as_printed(message)
  screen_lock.hold(() => {
    erase()
    _ = Net.write(errors, line)
  })
}

pub fn erase() { replace_table([]) }

fn draw(status: Str) {
  (columns, rows) = if Terminal.size(:output) is :ok(c, r) and c > 1 and r > 1 {
    (c, r)
  } else {
    (80, 24)
  }

  // A line that wrapped or scrolled away couldn't be erased. The last lines matter most.
  lines = status.lines()
  replace_table(lines.last_items(rows - 1).map(line => unicode.truncate(line, columns - 1)))
}

fn replace_table(lines: [Text]) {
  height = Screen.replace_height(lines.size)
  if height == 0 and lines.is_empty() { return }
  var text = if height > 0 { "\r\u{1b}[{height}A\u{1b}[J" } else { "" }
  for line in lines { text.add("{line}\n") }
  io.write_stdout(text) catch _ {}  // The build goes on if the terminal has gone.
}
