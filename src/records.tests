fn count_all(pieces: [Str]) -> Tally {
  var tally = Tally('\n')
  for piece in pieces { tally.add(piece) }
  tally
}

test "a record counts once its separator has come" {
  expect count_all([]).records() == 0
  expect count_all(["a", "b"]).records() == 0
  expect count_all(["a", "b\n\nc"]).records() == 2
  expect count_all(["a", "b\n\nc"]).whole_bytes == 4
}

test "a last record with no separator counts when the stream is complete" {
  (stream, expected) = each(("", 0), ("a", 1), ("a\n", 1), ("a\nb", 2))
  var tally = count_all([stream])
  tally.complete()
  expect tally.records() == expected
}

test "a batch ends after its last record" {
  expect first_records("a\nbb\nc", '\n', 1) == "a\n".bytes
  expect first_records("a\nbb\nc", '\n', 2) == "a\nbb\n".bytes
  expect first_records("a\nbb\nc", '\n', each(3, 100)) == "a\nbb\nc".bytes
}
