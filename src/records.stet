// Counts the records in a stream that arrives in pieces of any size.

pub type Tally {
  pub readonly separator: u8,
  pub readonly bytes: Size = 0,
  pub readonly whole_bytes: Size = 0,  // Up to and including the last separator.
  pub readonly is_complete: Bool = false,
  separators: Size = 0,
  pub readonly stream: ProofOnly<List<u8>> = proof_only([]),
}
  claim @whole_bytes <= @bytes == @stream.size
  claim @separators == @stream.count(byte => byte == @separator)
  claim @whole_bytes == 0 or @stream[@whole_bytes - 1] == @separator
  claim every at in @whole_bytes..@bytes { @stream[at] != @separator }

pub fn Tally.new(separator: u8) -> Tally {
  claim result.stream.is_empty() and result.separator == separator and not result.is_complete

  Tally { separator }
}

pub fn Tally.add(edit self, piece: [u8]) {
  claim @stream == old @stream + piece
  claim @separator == old @separator and @is_complete == old @is_complete

  separator = @separator
  if piece.find_last(separator) is some(at) { @whole_bytes = @bytes + at + 1 }
  @bytes += piece.size
  @separators += piece.count(byte => byte == separator)
  @stream = proof_only(@stream + piece)
}

// Says that nothing more will come, so whatever follows the last separator is a record too.
pub fn Tally.complete(edit self) {
  claim @is_complete and @stream == old @stream and @separator == old @separator

  @is_complete = true
}

pub fn Tally.records(self) -> Size {
  // The count depends only on the stream's bytes, and not on how they were cut into pieces.
  spec ends_open = @stream.size > 0 and @stream[@stream.size - 1] != @separator
  claim result
    == @stream.count(byte => byte == @separator) + if @is_complete and ends_open { 1 } else { 0 }

  if @is_complete and @whole_bytes < @bytes { @separators + 1 } else { @separators }
}

// Returns the first `limit` records of `bytes`, or all of `bytes` if it has fewer.
pub fn first_records(bytes: [u8], separator: u8, limit: Size) -> [u8] {
  claim result.is_prefix_of(bytes)
  claim result.count(byte => byte == separator)
    == min(limit, bytes.count(byte => byte == separator))

  // It's cut only at the end of a record, so it isn't empty if there's anything to send.
  claim if limit > 0 { result == bytes or result.last() == separator }

  if limit >= bytes.size { return bytes }
  var size = 0
  for _ in 0..limit {
    at = bytes[size..].find(separator) else return bytes
    size += at + 1
  }

  bytes[..size]
}
