type Stream = Int where 0 <= it < 3
type Few = Int where 1 <= it <= 4

// Each stream's records are made of its own letter, so a spliced record has two letters.
type Event = letter(Stream) | separator(Stream) | send(Few)

type Bench {
  merge: Merge = Merge(3, '\n'),
  tallies: List<Tally> = List.filled(3, Tally('\n')),
  printed: List<Text> = ["", "", ""],
  sent: List<List<u8>> = [[], [], []],
  merged: List<u8> = [],
}

fn Bench.print(edit self, stream: Stream, text: Str) {
  @tallies[stream].add(text)
  @printed[stream].add(text)
}

fn Bench.send(edit self, max_bytes: Int) -> Step {
  step = @merge.next(@tallies)
  if step is :send(piece) {
    bytes = @printed[piece.stream].bytes[piece.start..piece.end].first_items(max_bytes)
    @merged.extend(bytes)
    @sent[piece.stream].extend(bytes)
    @merge.advance(piece, bytes)
  }

  step
}

fn Bench.send_the_rest(edit self) -> Step {
  for edit tally in @tallies { tally.complete() }
  loop {
    step = @send(2)
    if step is not :send(_) { return step }
  }
}

test "streams are merged a whole record at a time, however they arrive" (events: List<Event>) {
  var bench = Bench {}
  for event in events {
    match event {
      :letter(stream) => bench.print(stream, ["a", "b", "c"][stream])
      :separator(stream) => bench.print(stream, "\n")
      :send(max_bytes) => expect bench.send(max_bytes) is :send(_) | :wait
    }
  }

  last_step = bench.send_the_rest()
  merged = bench.merged.utf8_lossy()
  expect merged.lines().all(line => line.bytes.all(letter => letter == line[0]))
  if bench.printed.count(text => not (text.is_empty() or text.ends_with("\n"))) > 1 {
    expect last_step is :clash(_, _)
  } else {
    expect last_step is :finish
    expect bench.sent.map(bytes => bytes.utf8_lossy()) == bench.printed
    expect merged.lines().sorted() == bench.printed.flat_map(text => text.lines()).sorted()
  }
}

test "a record with no separator goes last" {
  var bench = Bench {}
  bench.print(0, "a\na")
  bench.print(2, "c\nc\n")
  expect bench.send_the_rest() is :finish and bench.merged == "a\nc\nc\na".bytes
}

test "a record that has been begun is finished first, even if it takes several sends" {
  var bench = Bench {}
  bench.print(1, "bbb\n")
  _ = bench.send(1)
  bench.print(0, "a\n")
  bench.print(2, "c\n")
  expect bench.send_the_rest() is :finish and bench.merged == "bbb\nc\na\n".bytes
}

test "a busy stream doesn't keep the others waiting" {
  var bench = Bench {}
  bench.print(0, "a\na\na\n")
  bench.print(1, "b\n")
  expect bench.send_the_rest() is :finish and bench.merged == "a\nb\na\na\n".bytes
}
