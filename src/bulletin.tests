import system { FakeDisk }
import zone { Zone }
import ./plan

with Fs, Disk, FileInfo, FileControl = FakeDisk.new()

fn start(name: Str) -> Bulletin {
  build = plan.parse(`{"stages": [{"name": "scan", "run": "scan"}]}`)
  job = Job { name, build, runs: [[]], zone: Zone.new_utc(), deadline: none }
  run = take_over("status", job)
  Bulletin { run, status: job.status(Snapshot.at_start(build, run.started)) }
}

test "any bulletin reads back as it was written" (ours: Bulletin) {
  expect update("status", ours) and load("status") == ours
}

test "a missing or empty file has no run, and can be taken over" {
  if each(false, true) { io.save("status", "") }
  expect load("status") is none
  ours = start("a")
  expect load("status") == ours
}

test "a file that isn't a whole status is refused, and left alone" {
  ours = start("a")
  whole = json.encode(ours)
  contents = each("\n", `{}`, "Playtest at 14:00, in the large room", whole[..whole.size - 1])
  io.save("status", contents)
  expect load("status") fails _
  expect start("b") fails _
  expect update("status", ours) fails _
  expect io.read_text("status") == contents
}

test "a file that calls a build ready before its stages are done isn't a status" {
  whole = json.encode(start("a"))
  (rows, _) = whole.cut_text(`"summary":`)
  ready = rows + `"summary":{"ready":{"at":"2027-01-07T09:00:00Z","took":1}}}}`
  expect parse(ready) fails _
  expect parse(ready.replace(`"is_required":true`, `"is_required":false`)) is not none
}

test "the file stays with the run that started last, even if the clock has been set back" {
  first = start("a")
  ahead = Bulletin { ..first, run: Run { ..first.run, rank: first.run.rank + each(0, 1 << 40) } }
  io.save("status", json.encode(ahead))
  second = start("b")
  expect not update("status", ahead) and load("status") == second
  expect update("status", second)
}

test "a later run takes the file back from an earlier one that found it missing" {
  (first, second) = (start("a"), start("b"))
  io.remove("status")
  expect update("status", first) and update("status", second) and not update("status", first)
  expect load("status") == second
}

test "a run that's refused has changed nothing, whichever change the disk fails" {
  first = start("a")
  Fs.failing_changes = [each(0..12)]
  expected = start("b") catch _ { first }
  expect load("status") == expected
}

test "a power cut doesn't undo a run's start, whichever change the disk fails" {
  _ = start("a")
  Fs.failing_changes = [each(0..12)]
  ours = start("b") catch _ { return }
  Disk.restart(each(0..10))
  expect load("status") == ours
}
