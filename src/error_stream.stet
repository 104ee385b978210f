// This program's standard error, as a connection. A print blocks every task until it's read, but a
// write to this blocks only its own.
import exec { Exec }
import io
import net
import unix { Stderr }

pub shared port ErrorStream = Cache { get, set }

// The stream is opened just once, since each time uses up a descriptor.
pub data Cache { opened: net.ConnId? = none }

fn Cache.get(self) -> net.ConnId? { @opened }

fn Cache.set(edit self, opened: net.ConnId) { @opened = opened }

// This is none if it can't be opened.
pub fn connection() -> net.ConnId? {
  if ErrorStream.get() is none and Exec.standard_stream(:error) is :ok(opened) {
    ErrorStream.set(opened)
  }

  ErrorStream.get()
}

// What a print of the message would write, so that it's escaped in the same way.
pub fn as_printed(message: Str) -> List<u8> {
  var printed = Captured {}
  with Stderr = edit printed { io.print_error(message) }
  printed.bytes
}

type Captured { bytes: List<u8> = [] }

Captured is Stderr {
  fn write(edit self, bytes: [u8]) -> Stderr.write {
    @bytes.extend(bytes)
    :done
  }
}
