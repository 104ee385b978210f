// Keeps a stage's output in a temporary file with no name, where each of its readers has a position
// of its own. So a slow branch never holds up another, and a backlog takes no memory.
import file_changes
import io
import ./outputs { below_current_folder }

pub const chunk_bytes = 256 << 10

pub type Spool { file: io.File }

pub fn Spool.new() -> Spool {
  Spool { file: file_changes.create_unnamed(io.temp_folder()) }
}

pub fn Spool.add(self, bytes: [u8]) {
  claim io.File.add.calls.size == 1
  claim before io.File.add(file, added) { identical(file, @file) and added == bytes }
  claim if succeeds { io.File.add returned _ }

  @file.add(bytes)
}

pub fn Spool.clear(self) {
  claim before io.File.resize(file, size) { identical(file, @file) and size == 0 }
  claim if succeeds { io.File.resize returned _ }

  @file.resize(0)
}

// Returns the bytes from `start` to `end`, or just the first chunk of them.
pub fn Spool.read_chunk(self, start: Size, end: Size) -> List<u8> {
  claim if succeeds { result.size == min(end - start, chunk_bytes) }
  claim if succeeds {
    last io.File.read_exact(file, at, _) returned some(bytes)
      and identical(file, @file)
      and at == start
      and result == bytes
  }

  @file.read_exact(start, min(end - start, chunk_bytes)) else fail @file.error(:changed)
}

// Replaces `path`, which is below the current folder, with all that the spool holds.
pub fn Spool.save_as(self, path: Str) {
  if path.cut_last('/') is (folder, some(_)) { io.make_folders(below_current_folder(folder)) }
  io.save_with(below_current_folder(path), add => @file.read_with(chunk => add(chunk)))
}
