// Writes a stage's input to its pipe, from the spools of the stages that feed it.
import error
import net { Net }
import tasks
import ./board { Board }
import ./holder { Holder }
import ./merge { Merge }
import ./pacing { Pacer }
import ./plan { Plan }
import ./records
import ./spool { Spool }

// This program keeps the reading end too, to see when the stage has read what was written.
pub type Pipe {
  pub readonly reading_end: net.Conn,
  writing_end: net.Conn,
  pub readonly holder: Holder,
}

pub fn Pipe.new() -> Pipe {
  (reading_end, writing_end) = holder.new_pipe()
  Pipe { holder: Holder(writing_end), reading_end, writing_end }
}

// Returns when it has closed the stage's input, or when the task is canceled.
pub fn feed(plan: Plan, id: Size, spools: [Spool], pipe: Pipe) {
  // The input ends only when one merge, of this stage's supplies, says that it's all been sent.
  claim before Net.close(_) { last Merge.next returned :finish }
  claim before Holder.release(_) { last Merge.next returned :finish }
  claim before Board.input_closed(which) { which == id and last Merge.next returned :finish }
  claim before Merge.new(_, separator) {
    separator == plan.separator.byte and Merge.new never called
  }

  claim before Board.supplies(which) { which == id }
  claim before Merge.next(_, streams) {
    last Board.supplies returned supplies and identical(streams, supplies)
  }

  // A batch is the start of the piece that the merge chose, from the spool of that piece's stage.
  claim before Spool.read_chunk(from, start, end) {
    last Merge.next returned :send(piece)
      and (start, end) == (piece.start, piece.end)
      and identical(from, spools[plan.stages[id].inputs[piece.stream]])
  }

  claim before write(_, which, batch) {
    which == id and last Spool.read_chunk returned chunk and batch.is_prefix_of(chunk)
  }

  // The merge moves on once for each batch, by just the bytes that were written.
  claim before Merge.advance(_, piece, bytes) {
    last Merge.next returned :send(chosen)
      and piece == chosen
      and last write(_, _, written) returned true
      and bytes == written
  }

  claim before Merge.next(_, _) { write.calls.size == Merge.advance.calls.size }

  inputs = plan.stages[id].inputs
  separator = plan.separator.byte
  var merge = Merge(inputs.size, separator), pacer = Pacer()
  var unread: Size = 0, start = Clock.monotonic()  // The records in the pipe, and since when.
  loop {
    _ = board.output_changed.wait_until(() => merge.next(Board.supplies(id)) is not :wait)
    if not tasks.yield_now() { return }
    match merge.next(Board.supplies(id)) {
      :wait => {}
      :send(piece) => {
        chunk = spools[inputs[piece.stream]].read_chunk(piece.start, piece.end)
        batch = records.first_records(chunk, separator, pacer.limit - unread)
        if unread == 0 { start = Clock.monotonic() }
        if not write(pipe, id, batch) { return }
        merge.advance(piece, batch)
        unread += batch.count(byte => byte == separator)

        // A whole chunk is more than the pipe holds, so writing it has already waited for the
        // stage. Otherwise, other streams may have records to make up the limit.
        if batch.size < spool.chunk_bytes {
          if unread < pacer.limit and merge.next(Board.supplies(id)) is :send(_) { continue }
          if not wait_until_read(pipe, start) { return }
        }

        Board.batch_read(id)
        supplied = Board.supplies(id).sum(supply => supply.records())
        pacer.batch_read(replace(edit unread, 0), Clock.monotonic() - start, supplied)
      }
      :finish => {
        Board.input_closed(id)
        Net.close(pipe.writing_end)
        pipe.holder.release()
        return
      }
      :clash(first, second) => {
        (a, b) = (plan.stages[inputs[first]].name, plan.stages[inputs[second]].name)
        fail error.other("the outputs of {a} and {b} both end without a {plan.separator}")
      }
    }
  }
}

// The pipe has had something in it since `start`. Returns false if the task is canceled first.
fn wait_until_read(pipe: Pipe, start: MonotonicTime) -> Bool {
  while Net.peek(pipe.reading_end) is :has_input {
    if tasks.sleep(pacing.pause_after(Clock.monotonic() - start)) is not :woke { return false }
  }

  true
}

// Meters each part as the pipe accepts it. Returns false if the task is canceled first.
fn write(pipe: Pipe, id: Size, batch: [u8]) -> Bool {
  claim before Board.fed(which, metered) {
    which == id
      and last Net.write_some(_, offered) returned :sent(accepted)
      and metered == offered[..accepted]
  }

  // Each write carries on where the pipe left off, until it has accepted the whole batch.
  claim before Net.write_some(to, offered) {
    identical(to, pipe.writing_end) and offered == batch[accepted_bytes()..]
  }

  claim if succeeds and result { accepted_bytes() == batch.size }

  // All that it has accepted is metered, once.
  claim Board.fed.calls.flat_map(call => call.args.bytes) == batch[..accepted_bytes()]

  var rest = batch
  loop {
    invariant accepted_bytes() == batch.size - rest.size and rest == batch[accepted_bytes()..]
    invariant Board.fed.calls.flat_map(call => call.args.bytes) == batch[..accepted_bytes()]

    :sent(size) = Net.write_some(pipe.writing_end, rest) else fail error.other("its input broke")
    if size > 0 { Board.fed(id, rest[..size]) }
    rest = rest[size..]
    if rest.is_empty() { return true }
    if Net.wait_for_any([], [pipe.writing_end.id()]) is not :ready(_) { return false }
  }
}

// How many bytes the pipe has accepted so far, in one call of `write`.
spec fn accepted_bytes() -> Int {
  Net.write_some.calls.sum(call => if call.result is some(:sent(size)) { size } else { 0 })
}
