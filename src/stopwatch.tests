test "time spent waiting for another stage is kept apart from work" {
  var watch = Stopwatch()
  watch.fed(10s)
  watch.batch_read(1, 0, 13s)
  watch.fed(100s)
  watch.printed(1, 101s)
  expect watch.pause(103s) == 2s
  watch.batch_read(3, 1, 105s)
  expect watch.pause(150s) == 0s
  watch.input_closed(3, 1, 200s)
  watch.printed(2, 207s)
  watch.printed(8, 209s)

  last = Mark { read: 3, seconds: 5, printed: 1, idle: 87 }
  expect watch.timings(3, 8, 210s) == Timings {
    warmup: 3,
    first_read: 13,
    marks: [Mark { read: 1 }, last],
    input: last,
    last_lull: Lull { seconds: 95 },
    longest_lull: 95,
    longest_pause: 4,
    silence: 7,
    printing: 2,
    bursts: [Burst { printed: 1, seconds: 0 }, Burst { printed: 7, seconds: 2 }],
    linger: 1,
    records_out: 8,
  }
}

test "a stage that ignores its input is all warm-up" {
  var watch = Stopwatch()
  watch.fed(1s)
  run = watch.timings(1, 0, 61s)
  expect not run.read_all and run.warmup == 60 and run.silence == 0
}

test "a long run keeps few marks, spread over all of it" {
  var watch = Stopwatch()
  for read in 1..=10_000 {
    watch.fed(1s * read)
    watch.batch_read(read, 0, 1s * (read + 1))
  }

  marks = watch.timings(10_000, 0, 3h).marks
  expect marks.size <= max_points
  expect every tenth in 0..10 { marks.any(mark => mark.read / 1000 == tenth) }
}
