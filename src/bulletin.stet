// A status file holds one Bulletin: the status of the run that started last. It's only ever
// replaced whole, so a reader needs no lock.
import cores
import error
import file_details
import io
import json { Json }
import tasks
import ./board { Snapshot }
import ./job { Job }
import ./status { Status }

pub data Bulletin { run: Run, status: Status }

pub Bulletin is Json {
  is_saved = true
  run as "whenready_run"
}

const opening = `{"whenready_run":`

// `rank` puts runs in the order that they started, even if the clock was set back between them.
pub data Run { build: Text, started: Moment, deadline: Moment?, rank: Int }

// How long to wait for the disk, or for another run's write to end.
const patience = 10s

// Only this task waits for the disk, and not for ever, even if that's a share that has gone.
pub fn patiently<R: Owned, E>(f: concurrent fn() -> R fails E) -> R {
  tasks.limit_waits(patience, () => cores.without_blocking(f))
}

fn not_a_status() -> error.Error { error.other("it isn't a build's status") }

// Returns none if the file is missing or empty.
pub fn load(path: Path) -> Bulletin? {
  file = file_details.open_regular_file(path) catch io.Error { reason: :missing, .. } {
    return none
  }

  // Some other file may be far too large to read.
  if file.read_exact(0, opening.size) is some(start) and start != opening.bytes {
    fail not_a_status()
  }

  parse(file.read_all())
}

fn parse(contents: [u8]) -> Bulletin? {
  if contents.is_empty() { return none }
  json.decode_saved<Bulletin>(contents) catch _ { fail not_a_status() }
}

// Goes by the clock where it can, since the file may have been removed since the last run began.
fn next_rank(previous: Bulletin?, now: Moment) -> Int {
  claim if succeeds and previous is some(earlier) { result > earlier.run.rank }

  earlier = previous else return now.micros()
  max(now.micros(), earlier.run.rank.checked_add(1) else fail not_a_status())
}

// Starts a run, and gives it the file durably. A failure leaves the file as it was, unless the disk
// fails twice.
pub fn take_over(path: Path, job: Job) -> Run {
  before = load(path)
  save_new_run(path, job) catch e {
    if load(path) == before { fail e }

    // The last sync failed, after the file was replaced. It's too late to refuse the run cleanly,
    // but if it went on, a power cut could bring back an earlier run's READY.
    save_new_run(path, job)
  }
}

fn save_new_run(path: Path, job: Job) -> Run {
  var run: Run? = none
  io.update(path, wait: patience, contents => {
    started = Clock.now()
    rank = next_rank(parse(contents else []), started)
    ours = Run { build: job.name, started, deadline: job.deadline, rank }
    run = ours
    first = job.status(Snapshot.at_start(job.build, started))
    json.encode(Bulletin { run: ours, status: first }).into_bytes()
  })

  run else panic("the file was updated")
}

// Returns false, and leaves the file alone, if a later run has it.
pub fn update(path: Path, ours: Bulletin) -> Bool {
  // Anything may have been put here since the last write, and `io.update` would read all of it.
  // This fails at once for a pipe, a device or some other large file.
  _ = load(path)
  io.update(
    path,
    wait: patience,
    contents => replacement(parse(contents else []), ours),
  ) catch Superseded(_) {
    return false
  }

  true
}

data Superseded {}

fn replacement(found: Bulletin?, ours: Bulletin) -> List<u8> {
  // A later run's status is never replaced.
  claim if found is some(theirs) and theirs.run.rank > ours.run.rank { fails }

  if found is some(theirs) and theirs.run != ours.run and theirs.run.rank >= ours.run.rank {
    fail Superseded {}
  }

  json.encode(ours).into_bytes()
}
