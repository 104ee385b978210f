// Decides what to send a stage next, from the streams that feed it. The streams take turns, and a
// turn ends only between two records.
import ./records { Tally }

// A byte that has been sent, and the stream that it came from.
pub data Relayed { stream: Size, byte: u8 }

pub type Merge {
  pub readonly separator: u8,
  pub readonly sent: List<Size>,          // How many bytes of each stream have been sent.
  pub readonly mid_record: Size? = none,  // The stream that has had only part of a record sent.
  turn: Size = 0,
  pub readonly log: ProofOnly<List<Relayed>> = proof_only([]),
}
  // No record is spliced into another: the stream changes only after a separator.
  claim every at in 1..@log.size {
    @log[at].stream == @log[at - 1].stream or @log[at - 1].byte == @separator
  }

  claim if @log.last() is some(last) and last.byte != @separator {
    @mid_record == last.stream
  } else {
    @mid_record is none
  }

  claim if @mid_record is some(stream) { stream < @sent.size }

// The bytes from `start` to `end` of one stream.
pub data Piece { stream: Size, start: Size, end: Size }

pub type Step =
  | send(Piece)
  | wait
  | finish
  // Both streams end without a separator, so either order would join two records into one.
  | clash(Size, Size)

pub fn Merge.new(stream_count: Size, separator: u8) -> Merge {
  claim result.sent.size == stream_count and result.sent.all(size => size == 0)
  claim result.log.is_empty() and result.separator == separator

  Merge { separator, sent: List.filled(stream_count, 0) }
}

pub fn Merge.next(self, streams: [Tally]) -> Step {
  require streams.size == @sent.size

  // The input ends exactly when every stream is complete and all of it has been sent.
  claim (result is :finish)
    == every at in 0..streams.size { streams[at].is_complete and @sent[at] >= streams[at].bytes }

  claim if result is :send(piece) { @is_next(piece) and piece.end <= streams[piece.stream].bytes }

  // A piece ends with a whole record, unless it's the very end of the input.
  claim if result is :send(piece) {
    piece.end == streams[piece.stream].whole_bytes or every at in 0..streams.size {
      streams[at].is_complete and (at == piece.stream or @sent[at] >= streams[at].bytes)
    }
  }

  // No record is held back, except behind one that has been begun.
  claim every at in 0..streams.size {
    if @sent[at] < streams[at].whole_bytes and (@mid_record is none or @mid_record == at) {
      result is :send(_)
    }
  }

  claim if result is :wait { streams.any(stream => not stream.is_complete) }

  if @stream_with_records(streams) is some(stream) {
    return :send(Piece { stream, start: @sent[stream], end: streams[stream].whole_bytes })
  }

  if streams.any(stream => not stream.is_complete) { return :wait }

  // A record with no separator has to be the very last one, since adding one would change the data.
  var open_ended: Size? = none
  for stream, tally in streams {
    invariant every seen in 0..stream { @sent[seen] >= streams[seen].bytes or open_ended == seen }

    if @sent[stream] >= tally.bytes { continue }
    if (open_ended else @mid_record) is some(other) and other != stream {
      return :clash(other, stream)
    }

    open_ended = stream
  }

  stream = open_ended else return :finish
  :send(Piece { stream, start: @sent[stream], end: streams[stream].bytes })
}

// The piece carries on where its stream left off, and doesn't interrupt another stream's record.
pub spec fn Merge.is_next(self, piece: Piece) -> Bool {
  piece.stream < @sent.size
    and @sent[piece.stream] == piece.start < piece.end
    and (@mid_record is none or @mid_record == piece.stream)
}

fn Merge.stream_with_records(self, streams: [Tally]) -> Size? {
  if @mid_record is some(stream) { return @first_with_records(streams, stream, stream + 1) }
  @first_with_records(streams, @turn, streams.size)
    else @first_with_records(streams, 0, streams.size)
}

fn Merge.first_with_records(self, streams: [Tally], from: Size, to: Size) -> Size? {
  for stream in from..to {
    if @sent[stream] < streams[stream].whole_bytes { return stream }
  }

  none
}

// Notes that `bytes`, which were the start of `piece` or all of it, have been sent.
pub fn Merge.advance(edit self, piece: Piece, bytes: [u8]) {
  proved require @is_next(piece) and 0 < bytes.size <= piece.end - piece.start

  claim @sent == (old @sent).with_item_at(piece.stream, piece.start + bytes.size)
  claim @log == old @log + bytes.map(byte => Relayed { stream: piece.stream, byte })
  claim @separator == old @separator

  @sent[piece.stream] += bytes.size
  @mid_record = if bytes.last() == @separator { none } else { piece.stream }
  @turn = piece.stream + 1
  @log = proof_only(@log + bytes.map(byte => Relayed { stream: piece.stream, byte }))
}
