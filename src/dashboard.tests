import zone { Zone }
import ./answer { Question }
import ./bulletin { Bulletin, Run }
import ./forecast { Evidence }
import ./meter { Ending }
import ./rehearsal { Actor, Rehearsal, history_of }
import ./status { Status }

const started = Moment.from_seconds(1_800_000_000)

// The required stages end after 2 s and 40 s, and the optional one after 80 s. If there's an
// `ending`, it's that of the stage at that position.
fn text_and_line(
  now: Duration,
  silence: Duration = 0s,
  deadline: Moment? = none,
  without_history: [Size] = [],
  ending: (Size, Ending)? = none,
) -> (Text, Text) {
  today = Rehearsal([
    Actor { count: 20, pace: 100ms },
    Actor { inputs: [0], pace: 2s },
    Actor { inputs: [0], pace: 4s, is_required: false },
  ])

  var runs = history_of([today]), meters = today.meters_at(now)
  for id in without_history { runs[id] = [] }
  if ending is some((id, how)) and meters[id].ending is none { meters[id].ended(how, now) }
  ask(Evidence { stages: today.stages, meters, runs, now }, silence, deadline)
}

fn ask(evidence: Evidence, silence: Duration = 0s, deadline: Moment? = none) -> (Text, Text) {
  heard = Status(evidence, started + evidence.now)
  found = Bulletin { run: Run { build: "b.json", started, deadline, rank: 0 }, status: heard }
  utc = Zone.new_utc()
  told = Question { zone: utc, now: heard.taken + silence }.answer(found)
  (told.text(), line(told))
}

test "a running build has its window, its branches and its stages" {
  expected = `
    {"state":"running","build":"b.json","started":1800000000,"finished":null,
    "early":1800000032,"late":1800000060,"needed_by":1800003600,"answer":"unknown",
    "early_branch":["s0","s1"],"late_branch":["s0","s1"],"no_history":["s1"],"stages":[
    {"name":"s0","optional":false,"in":null,"out":20,"state":"done"},
    {"name":"s1","optional":false,"in":10,"out":9,"state":"running"},
    {"name":"s2","optional":true,"in":5,"out":4,"state":"running"}]}
    `
  (_, encoded) = text_and_line(20s, deadline: started + 1h, without_history: [1])
  expect encoded == expected.replace("\n", "") + "\n"
}

test "the early and the late time each have their own branch" {
  builds = [1s, 9s].map(pace => Rehearsal([Actor { count: 9, pace: 3s }, Actor { count: 9, pace }]))
  (today, runs) = (builds[0], history_of(builds))
  (_, encoded) = ask(Evidence { stages: today.stages, meters: today.meters_at(0s), runs, now: 0s })
  expect encoded.contains(`"early_branch":["s0"],"late_branch":["s1"],"no_history":null`)
}

test "a lost run's running stages are unknown" {
  found = json.decode<Build>(text_and_line(20s, silence: 10s).1)
  expect found.stages.map(stage => stage.state) == ["done", "unknown", "unknown"]
}

test "a stage that was killed or broke has failed" {
  (how, state) = each(
    (Ending.killed(9), "failed"),
    (Ending.broke("no room"), "failed"),
    (Ending.exited(3), "failed"),
    (Ending.stopped, "stopped"),
  )

  found = json.parse(text_and_line(20s, ending: (1, how)).1)
  expect found.at("state").text() == "failed"
  expect found.at("stages").item(1).at("state").text() == state
}

fn clock_time(seconds: Int) -> Text {
  Zone.new_utc().format("%H:%M:%S", Moment.from_seconds(seconds))
}

type Second = Int where 0 <= it < 100
type Tenths = Int where 0 <= it < 1000
type Silence = Int where 0 <= it < 20
type Id = Int where 0 <= it < 3

test "the line has just what the text shows" (
  tenths: Tenths,
  silence: Silence,
  needed: Second?,
  without_history: Id?,
  ending: (Id, Ending)?,
) {
  (whole, encoded) = text_and_line(
    100ms * tenths,
    1s * silence,
    needed.map(second => started + 1s * second),
    if without_history is some(id) { [id] } else { [] },
    ending.map(((id, how)) => (Size(id), how)),
  )

  // Only the summary is searched, since a row's reason for failing can have any words in it.
  lines = whole.lines()
  start = lines.find_last_where(row => row.starts_with("The build") or row.starts_with("Forecast"))
  text = lines[(start else panic("there's no summary"))..].join("\n") + "\n"

  found = json.decode_strict<Build>(encoded)
  expect encoded.count("\n") == 1
  expect found.state
    == if text.contains("is READY.") {
      "ready"
    } else if text.contains("FAILED.") {
      "failed"
    } else if text.contains("last heard from") {
      "lost"
    } else {
      "running"
    }

  expect shows(text, "It finished at ", found.finished.map(at => clock_time(at)))
  expect shows(text, "Forecast: between ", found.early.map(at => clock_time(at)))
  expect shows(text, " and 08:", found.late.map(at => copy clock_time(at)[3..]))
  expect shows(
    text,
    "Needed by ",
    found.needed_by.map(at => "{clock_time(at)}: {found.answer else ""}."),
  )
  expect (found.answer is none) == (found.needed_by is none)
  expect shows(text, "Decided by: ", found.early_branch.map(names => names.join(" > ") + "\n"))
  expect shows(text, "Decided by: ", found.late_branch.map(names => names.join(" > ") + "\n"))
  expect shows(text, "No history for ", found.no_history.map(names => names.join(", ") + ", so"))
}

// The text has the words followed by the value, or if there's none, it doesn't have the words.
fn shows(text: Str, words: Str, value: Text?) -> Bool {
  if value is some(shown) { text.contains(words + shown) } else { not text.contains(words) }
}
