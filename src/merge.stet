// Decides what to send a stage next, from the streams that feed it. The streams take turns, and a
// turn ends only between two records.
import ./records { Tally }

pub type Merge {
  pub readonly sent: List<Size>,  // How many bytes of each stream have been sent.
  turn: Size = 0,
}

// The bytes from `start` to `end` of one stream.
pub data Piece { stream: Size, start: Size, end: Size }

pub type Step =
  | send(Piece)
  | wait
  | finish
  // Both streams end without a separator, so either order would join two records into one.
  | clash(Size, Size)

pub fn Merge.new(stream_count: Size) -> Merge { Merge { sent: List.filled(stream_count, 0) } }

pub fn Merge.next(self, streams: [Tally]) -> Step {
  require streams.size == @sent.size

  // The input ends exactly when every stream is complete and all of it has been sent.
  claim (result is :finish)
    == every at in 0..streams.size { streams[at].is_complete and @sent[at] >= streams[at].bytes }

  // A piece carries on where its stream left off, and has only bytes that have arrived.
  claim if result is :send(piece) {
    piece.stream < streams.size
      and @sent[piece.stream] == piece.start < piece.end <= streams[piece.stream].bytes
  }

  if @stream_with_records(streams) is some(stream) {
    return :send(Piece { stream, start: @sent[stream], end: streams[stream].whole_bytes })
  }

  if streams.any(stream => not stream.is_complete) { return :wait }

  // A record with no separator has to be the very last one, since adding one would change the data.
  var open_ended: Size? = none
  for stream, tally in streams {
    if @sent[stream] >= tally.bytes { continue }
    if open_ended is some(other) { return :clash(other, stream) }
    open_ended = stream
  }

  stream = open_ended else return :finish
  :send(Piece { stream, start: @sent[stream], end: streams[stream].bytes })
}

fn Merge.stream_with_records(self, streams: [Tally]) -> Size? {
  require streams.size == @sent.size

  for offset in 0..streams.size {
    stream = (@turn + offset) % streams.size
    if @sent[stream] < streams[stream].whole_bytes { return stream }
  }

  none
}

// Notes that `bytes`, which were the start of `piece` or all of it, have been sent.
pub fn Merge.advance(edit self, piece: Piece, bytes: [u8], separator: u8) {
  @sent[piece.stream] += bytes.size
  @turn = if bytes.last() == separator { piece.stream + 1 } else { piece.stream }
}
