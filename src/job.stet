// What stays the same throughout a run. Every status that it shows or publishes is made here.
import zone { Zone }
import ./board { Snapshot }
import ./forecast { Evidence }
import ./plan { Plan }
import ./report { Report }
import ./status { Status }
import ./timings { Timings }

pub data Job {
  name: Text,  // The build file, as the run was given it.
  build: Plan,
  runs: List<List<Timings>>,  // Each stage's history.
  zone: Zone,
  deadline: Moment?,
}

pub fn Job.status(self, seen: Snapshot) -> Status {
  claim last Status.new(given, _) returned made
    and identical(given, @evidence(seen))
    and identical(result, made)
  claim result.taken == seen.clock and result.is_true_to(@evidence(seen))

  evidence = Evidence { stages: @build.stages, meters: seen.meters, runs: @runs, now: seen.elapsed }
  Status(evidence, seen.clock)
}

pub spec fn Job.evidence(self, seen: Snapshot) -> Evidence {
  Evidence { stages: @build.stages, meters: seen.meters, runs: @runs, now: seen.elapsed }
}

// The status as the run itself shows it.
pub fn Job.status_text(self, seen: Snapshot) -> Text {
  claim last Job.status(job, given) returned found
    and identical(job, self)
    and identical(given, seen)
    and last Report.text(shown) returned text
    and result == text
    and identical(shown.status, found)
    and shown.now == found.taken
    and shown.deadline == @deadline

  Report { status: @status(seen), now: seen.clock, zone: @zone, deadline: @deadline }.text()
}
