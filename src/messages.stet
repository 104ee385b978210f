// Passes on a stage's standard error a line at a time, so that it doesn't run through the table.
import net { Net }
import tasks
import ./display
import ./spool

pub type Messages {
  stage_name: Text,
  errors: net.Conn,
  unfinished_line: List<u8> = [],  // It has been read, but not shown.
}

pub fn Messages.new(stage_name: Str, take errors: net.Conn) -> Messages {
  Messages { stage_name, errors }
}

// Returns at the end of the stream, or when the task is canceled, and a later call then carries on.
// The whole build waits for whoever reads these.
pub fn Messages.pass_on(edit self) { @read_lines(text => display.show_message(text)) }

// Like `pass_on`, for a stage that's being stopped. If nobody reads its messages, the other stages
// still have to be stopped, and this one killed in time.
pub fn Messages.pass_on_without_blocking(edit self) {
  @read_lines(text => {
    display.show_without_blocking(text)

    // The screen's lock has no queue, so a flood would take it straight back. This always lets the
    // other tasks run first, which `yield_now` does only after a millisecond of work.
    _ = tasks.sleep(0s)
  })
}

// Shows the rest, once the stage has been stopped. The pipe ends with what's in it now, unless it's
// held by a process that couldn't be killed.
pub fn Messages.finish(edit self) {
  tasks.limit_waits(1s, () => @pass_on_without_blocking())
  @show_unfinished_line(text => display.show_without_blocking(text))
}

fn Messages.read_lines(edit self, show: fn(Str)) {
  loop {
    match Net.read(@errors, edit @unfinished_line, spool.chunk_bytes) {
      :ok(_) => {}
      :closed | :malformed => return @show_unfinished_line(show)
      :canceled | :timed_out => return
    }

    if @unfinished_line.find_last('\n') is some(at) {
      show(@take_text(at + 1))
    } else if @unfinished_line.size >= spool.chunk_bytes {
      @show_unfinished_line(show)
    }
  }
}

fn Messages.show_unfinished_line(edit self, show: fn(Str)) {
  if not @unfinished_line.is_empty() { show(@take_text(@unfinished_line.size)) }
}

// Removes the first `size` bytes that have been read, and puts the stage's name before each line.
fn Messages.take_text(edit self, size: Size) -> Text {
  rest = @unfinished_line.split_off(size)
  text = replace(edit @unfinished_line, rest).utf8_lossy()
  text.lines().map(line => "{@stage_name}: {line}").join("\n")
}
