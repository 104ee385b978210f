// Shows the status while the build runs. A terminal gets one table that's redrawn in place, with
// the stages' messages above it. Anything else gets a new table now and then.
import io
import system { Env, Stdout }
import tasks
import unicode
import unix { Terminal }
import ./board

const redraw_interval = 250ms

pub shared port Screen = Drawing { replace_height }

// How many lines of the terminal, just above the cursor, hold the table.
pub data Drawing { height: Size = 0 }

fn Drawing.replace_height(edit self, height: Size) -> Size { replace(edit @height, height) }

// Returns when the task is canceled, or when nobody reads the output any more. In a log, a stage's
// end is shown at once, and otherwise there's a table after each `interval`.
pub fn keep_showing(interval: Duration, status: fn() -> Text) {
  if Terminal.is_terminal(:output) and not (Env.get("TERM") is some(name) and name == "dumb") {
    loop {
      draw(status())
      if tasks.sleep(redraw_interval) is not :woke { return }
    }
  }

  while not tasks.is_canceled() {
    io.write_stdout(status() + "\n") catch _ { return }
    _ = board.stage_ended.wait(interval)

    // Stages often end together, and one table will do for all of them.
    _ = tasks.sleep(min(interval, redraw_interval))
  }
}

// The exit code says how the build went, so it doesn't matter if nobody is reading.
pub fn show_last(status: Str) {
  io.write_stdout(status) catch _ {}
}

pub fn show_message(message: Str) {
  erase()
  io.print_error(message)
}

pub fn erase() { replace_table([]) }

fn draw(status: Str) {
  (columns, rows) = if Terminal.size(:output) is :ok(c, r) and c > 1 and r > 1 {
    (c, r)
  } else {
    (80, 24)
  }

  // A line that wrapped or scrolled away couldn't be erased. The last lines matter most.
  lines = status.lines()
  replace_table(lines.last_items(rows - 1).map(line => unicode.truncate(line, columns - 1)))
}

fn replace_table(lines: [Text]) {
  height = Screen.replace_height(lines.size)
  if height == 0 and lines.is_empty() { return }
  if height > 0 { Stdout.write("\r\u{1b}[{height}A\u{1b}[J") }
  for line in lines { Stdout.write("{line}\n") }
  _ = Stdout.flush()
}
