// These tests run the real main on a simulated machine. The scripts in test/ use real commands.
import exec { Exec, Script }
import json
import sim
import tasks
import time
import extra/tui
import server/scenarios { CommandResult, read_file, run_command, start_command, write_file }
import ./bulletin

with scenarios

fn with_build(build: Str, scene: fn()) {
  scenarios.run(main, autostart: false, files: [("build.json", build)], () => {
    script("read line", [:read_until("\n")])  // Each stage's Holder runs this.
    scene()
  })
}

test "a build file that's missing or wrong exits with 2" {
  with_build(`{"stages": [{"name": "a", "run": ""}]}`, () => {
    expect run_command("x")
      == CommandResult { exit_code: 2, stderr: "whenready: x: no such file or folder\n" }
    expect run_command("build.json") == CommandResult {
      exit_code: 2,
      stderr: "whenready: build.json: stage a: it has no command to run\n",
    }
  })
}

const diamond = `
  {"stages": [
    {"name": "scan", "run": "scan"},
    {"name": "art", "run": "art", "from": ["scan"]},
    {"name": "audio", "run": "audio", "from": ["scan"]},
    {"name": "pack", "run": "pack", "from": ["art", "audio"], "output": "out/pack"}
  ]}
  `

fn script(command: Str, steps: List<exec.ScriptStep>, code: Int = 0) {
  Exec.register("/bin/sh", Script { steps, code }, [command])
}

// It takes 100 seconds: scan ends at 10, audio at 20, art at 70 and pack at 100.
fn with_diamond(audio_code: Int = 0, scene: fn()) {
  with_build(diamond, () => {
    script("scan", [:stdout("a\nb"), :sleep(10s), :stdout("\nc\n")])
    script("art", [:read_to_end, :sleep(60s), :stdout("1\n2\n3\n4\n5\n")])
    script("audio", [:read_to_end, :sleep(10s), :stdout("x\n")], audio_code)
    script("pack", [:read_to_end, :sleep(30s), :stdout("game")])
    scene()
  })
}

test "a branching build is counted and saved" {
  with_diamond(scene: () => {
    result = run_command("build.json")
    expect result.exit_code == 0 and result.stderr == ""
    expect result.stdout.ends_with("""
      Stage  In  Out  To come  State
      scan    -    3        -  done
      art     3    5        -  done
      audio   3    1        -  done
      pack    6    1        -  done
      The build is READY. It finished at 09:01:40, after 1m40s.

      """)
    expect read_file("out/pack") == "game"
  })
}

test "a failure stops the other stages, and leaves the last output alone" {
  with_diamond(audio_code: 3, () => {
    write_file("out/pack", "yesterday")
    result = run_command("build.json")
    expect result.exit_code == 1
    expect result.stdout.ends_with("""
      Stage  In  Out  To come  State
      scan    -    3        -  done
      art     3    0        -  stopped
      audio   3    1        -  failed with exit code 3
      pack    1    0        -  stopped
      The build FAILED.

      """)
    expect read_file("out/pack") == "yesterday"
  })
}

test "a signal stops the build" {
  with_diamond(scene: () => {
    process = start_command("build.json")
    scenarios.wait(30s)
    process.signal(:term)
    expect process.wait_for_exit(20s) == 143
    expect not process.stdout().contains("READY") and read_file("out/pack") is none
  })
}

test "whatever fails, the build is only called ready if its output was saved" {
  with_diamond(scene: () => {
    result = simulate(() => run_command("build.json"))
    if result.exit_code == 0 or result.stdout.contains("READY") {
      expect read_file("out/pack") == "game"
    }
  })
}

test "whatever fails, a stage gets only what was printed, and is done only if it got it all" {
  with_diamond(scene: () => {
    result = simulate(() => run_command("build.json"))
    expect_relayed(result.stdout, "art", [["a", "b", "c"]])
    expect_relayed(result.stdout, "pack", [["1", "2", "3", "4", "5"], ["x"]])
  })
}

// `supplies` has the records of each of the stage's inputs. Either input's may come first.
fn expect_relayed(log: Str, name: Str, supplies: [List<Text>]) {
  input = inputs_of(name).first() else return
  received = input.lines().map(line => copy line)
  parts = supplies.map(supply => received.filter(record => supply.has(record)))
  expect parts.sum(part => part.size) == received.size
  for at, part in parts { expect part == supplies[at].first_items(part.size) }
  for line in log.lines() {
    if line.starts_with(name) and line.ends_with(" done") {
      expect parts == supplies and line.words().get(1) == "{received.size}"
    }
  }
}

// A stage of a generated build. It reads all of its input, works, prints its records and exits.
data Role {
  reads: [Bool; 3],
  is_optional: Bool,
  minutes: Few,
  records: Few,
  is_faulty: Bool,
  flakes: Few,  // Before that, this many tries read it all, print junk a minute later and fail.
  spare: Few,   // If it isn't faulty, it has this many retries that it doesn't need.
}

type Few = Int where 0 <= it <= 3

// The first stage is required, and a stage after an optional one is optional too.
fn stages_for(roles: [Role]) -> List<plan.Stage> {
  var stages = List<plan.Stage>()
  for id, role in roles {
    inputs = List.filled_by(id, input => Size(input)).filter(input => role.reads[input])
    is_required = id == 0 or (not role.is_optional and inputs.all(at => stages[at].is_required))
    retries = role.flakes + if role.is_faulty { 0 } else { role.spare }
    stages.push(plan.Stage { name: "s{id}", command: "s{id}", inputs, is_required, retries })
  }

  stages
}

// Its command is its name.
fn stage_named(
  name: Str,
  from: List<Size> = [],
  is_optional: Bool = false,
  retries: plan.Retries = 0,
) -> plan.Stage {
  plan.Stage { name, command: name, inputs: from, is_required: not is_optional, retries }
}

fn with_stages(stages: [plan.Stage], scene: fn()) { with_build(build_file(stages), scene) }

fn build_file(stages: [plan.Stage]) -> Text {
  entries = stages.map(stage => {
    from = json.encode(stage.inputs.map(input => stages[input].name))
    name = json.encode(stage.name)
    retries = if stage.retries > 0 { ", \"retries\": {stage.retries}" } else { "" }
    flags = "\"optional\": {not stage.is_required}{retries}"
    "\{\"name\": {name}, \"run\": {name}, \"from\": {from}, {flags}}"
  })

  `{"stages": [` + entries.join(", ") + "]}"
}

// The seconds keep any two stages from ending together.
fn work_time(roles: [Role], id: Size) -> Duration { 1m * roles[id].minutes + 1s * (1 << id) }

fn output_of(roles: [Role], id: Size) -> List<Text> {
  List.filled_by(roles[id].records, at => "s{id}.{at}\n")
}

// Whether each stage gets to its own end, by the rules in NOTES.md.
fn survivors(roles: [Role], stages: [plan.Stage]) -> List<Bool> {
  var ends = List<Duration>(), build_fails = forever
  for id, stage in stages {
    starts = stage.inputs.map(input => if roles[input].is_faulty { forever } else { ends[input] })
    start = starts.max() else 0s
    took = 1m * roles[id].flakes + work_time(roles, id)
    ends.push(if start == forever { forever } else { start + took })
    if stage.is_required and roles[id].is_faulty { build_fails = min(build_fails, ends[id]) }
  }

  ends.map(end => end != forever and end <= build_fails)
}

test "any build with no retries is relayed, counted and stopped as a plain model says" (
  roles: [Role; 4],
) {
  expect_as_modeled(roles.map(role => Role { ..role, flakes: 0, spare: 0 }))
}

test "any build with retries is relayed, counted, retried and stopped as a plain model says" (
  roles: [Role; 4],
) {
  expect_as_modeled(roles)
}

fn expect_as_modeled(roles: [Role]) {
  stages = stages_for(roles)
  with_stages(stages, () => {
    for id, role in roles {
      output = output_of(roles, id).join("")
      code = if role.is_faulty { 7 } else { 0 }
      for _ in 0..role.flakes {
        script_once("s{id}", [:read_to_end, :sleep(1m), :stdout("junk\nhal")], code: 75)
      }

      script("s{id}", [:read_to_end, :sleep(work_time(roles, id)), :stdout(output)], code)
    }

    result = run_command("build.json")
    is_ready = every id in 0..4 { not (stages[id].is_required and roles[id].is_faulty) }
    expect result.exit_code == if is_ready { 0 } else { 1 }
    expect result.stdout.contains("READY") == is_ready

    rows = result.stdout.lines().last_items(5).map(line => line.replace(" (optional)", ""))
    for id, survives in survivors(roles, stages) {
      cells = rows[id].words().list()
      tries = inputs_of("s{id}")
      notices = result.stderr.count("whenready: s{id} failed with exit code 75, so")
      expect notices + 1 == tries.size <= roles[id].flakes + 1
      expect not tries.any(input => input.contains("junk"))
      if not survives {
        expect cells[2..].join(" ") == "0 - stopped"
        continue
      }

      supply = stages[id].inputs.flat_map(input => output_of(roles, input))
      count_in = if stages[id].inputs.is_empty() { "-" } else { "{supply.size}" }
      state = if roles[id].is_faulty { "failed with exit code 7" } else { "done" }
      expect cells.join(" ") == "s{id} {count_in} {roles[id].records} - {state}"

      // The sort is stable, so this also compares the order of each stage's records.
      expect tries.size == roles[id].flakes + 1
      for input in tries {
        received = input.lines().map(line => "{line}\n")
        expect received.sorted_by(record => record[1]) == supply
      }
    }
  })
}

test "a stage that has succeeded shields those after it from a later failure" {
  stages = [
    stage_named("game"),
    stage_named("scan", is_optional: true),
    stage_named("head", from: [1], is_optional: true),
    stage_named("show", from: [2], is_optional: true),
  ]

  with_stages(stages, () => {
    script("game", [])
    script("scan", [:stdout("a\n"), :sleep(10s)], code: 1)
    script("head", [:read_until("\n"), :stdout("a\n")])
    script("show", [:sleep(1m), :read_to_end])
    result = run_command("build.json")
    expect result.exit_code == 0
      and result.stdout.contains("show (optional)   1    0        -  done")
  })
}

test "a log shows the counts as they change" {
  with_diamond(scene: () => {
    process = start_command("build.json --every 2s")
    scenarios.wait(5s)
    expect process.stdout().contains("art     1    0  unknown  running")
    scenarios.wait(94s)
    expect process.stdout().contains("pack    6    0        0  running")
    expect not process.stdout().contains("READY")
    expect process.wait_for_exit(2s) == 0
  })
}

test "the build goes on when nobody reads its status" {
  with_diamond(scene: () => {
    process = start_command("build.json")
    process.close_output()
    expect process.wait_for_exit(5m) == 0 and read_file("out/pack") == "game"
  })
}

test "a quiet build prints only its stages' messages, and has the same exit code" {
  code = each(0, 1)
  with_build(`{"stages": [{"name": "scan", "run": "scan"}]}`, () => {
    script("scan", [:sleep(1s), :stderr("oops\n")], code)
    expect run_command("build.json --quiet")
      == CommandResult { exit_code: code, stderr: "scan: oops\n" }
    process = start_command("build.json --quiet", has_terminal: true)
    expect process.wait_for_exit(1m) == code and screen_of(process) == ["scan: oops"]
  })
}

fn screen_of(process: scenarios.HostProcess) -> List<Text> {
  var pane = tui.Pane.new(80, 24, 0)
  _ = pane.push(process.terminal_output().bytes)
  text = pane.frame(0).text()
  text.trim_end().lines().map(line => copy line.trim_end())
}

test "a terminal shows one table, below the stages' messages" {
  with_build(`{"stages": [{"name": "scan", "run": "scan"}]}`, () => {
    script("scan", [:sleep(1s), :stderr("a warn"), :sleep(1s), :stderr("ing\n"), :sleep(9s)])
    process = start_command("build.json", has_terminal: true)
    scenarios.wait(5s)
    expect screen_of(process)[..2] == ["scan: a warning", "Stage  In  Out  To come  State"]
    expect process.wait_for_exit(1m) == 0
    expect screen_of(process) == [
      "scan: a warning",
      "Stage  In  Out  To come  State",
      "scan    -    0        -  done",
      "The build is READY. It finished at 09:00:11, after 11s.",
    ]
  })
}

test "stages that complain at the same time, as the table is drawn, lose no message" {
  with_stages(["a", "b"].map(name => stage_named(name)), () => {
    for name in ["a", "b"] {
      script(name, [:sleep(250ms), :stderr("oops\n"), :sleep(250ms)])
    }

    screen = simulate(only: [], () => {
      process = start_command("build.json", has_terminal: true)
      expect process.wait_for_exit(1m) == 0
      screen_of(process)
    })

    expect screen.size == 6 and screen[..2].sorted() == ["a: oops", "b: oops"]
  })
}

// How many runs of each stage the history file holds.
fn saved_runs(path: Str = "whenready-history.json") -> List<(Text, Int)> {
  saved = read_file(path) else return []
  json.decode<history.History>(saved).entries.map(entry => (entry.name, entry.runs.size))
}

test "history keeps only the stages that succeeded" {
  with_diamond(audio_code: 3, () => {
    expect run_command("build.json --history past").exit_code == 1
    expect saved_runs("past") == [("scan", 1)] and saved_runs() == []
  })
}

test "builds that finish together are all remembered" {
  with_diamond(scene: () => {
    results = simulate(only: [], () => tasks.map_index(3, _ => run_command("build.json")))
    expect results.all(result => result.exit_code == 0 and result.stderr == "")
    expect saved_runs() == [("scan", 3), ("art", 3), ("audio", 3), ("pack", 3)]
  })
}

// These builds are as short as can be, so that many more orders are tried.
test "two quick builds that finish together are both remembered" {
  with_build(`{"stages": [{"name": "scan", "run": "scan"}]}`, () => {
    script("scan", [])
    results = simulate(only: [], () => tasks.map_index(2, _ => run_command("build.json")))
    expect results.all(result => result.exit_code == 0) and saved_runs() == [("scan", 2)]
  })
}

test "stages that print at the same time are merged and counted exactly" {
  stages = [stage_named("a"), stage_named("b"), stage_named("all", from: [0, 1])]
  with_stages(stages, () => {
    script("a", [:stdout("a"), :sleep(1ms), :stdout("1\na"), :sleep(1ms), :stdout("2")])
    script("b", [:stdout("b"), :sleep(1ms), :stdout("1\nb"), :sleep(1ms), :stdout("2\n")])
    script("all", [:read_to_end])
    result = simulate(only: [], () => run_command("build.json"))
    expect result.exit_code == 0 and result.stdout.contains("all     4    0        -  done")
    expect inputs_of("all")[0] is "a1\nb1\nb2\na2" | "b1\na1\nb2\na2" | "b1\nb2\na1\na2"
  })
}

test "whatever fails, the history keeps its earlier runs" {
  with_diamond(scene: () => {
    _ = run_command("build.json")
    _ = simulate(() => run_command("build.json"))
    expect saved_runs().size == 4 and saved_runs().all(((_, runs)) => runs is 1 | 2)
  })
}

test "a damaged history doesn't stop the build, and isn't overwritten" {
  with_diamond(scene: () => {
    write_file("whenready-history.json", "oops")
    result = run_command("build.json")
    expect result.exit_code == 0 and result.stderr.contains("this run wasn't added")
    expect result.stderr.contains("so there's no history")
    expect read_file("whenready-history.json") == "oops" and read_file("out/pack") == "game"
  })
}

test "the first run's forecast is unknown, and the second run's isn't" {
  with_diamond(scene: () => {
    first = run_command("build.json").stdout
    expect first.contains("Forecast: unknown, since scan has") and not first.contains("between")
    second = run_command("build.json").stdout
    expect not second.contains("unknown")
    expect second.contains(", in 1m19s to 2m03s.\nDecided by: scan > art > pack\n")
  })
}

test "a deadline is judged before the build ends, and after" {
  with_diamond(scene: () => {
    expect run_command("build.json --by noon").exit_code == 2
    first = run_command("build.json --by 09:02").stdout
    expect first.contains("Needed by 09:02:00: unknown.\n")
    expect first.ends_with("Needed by 09:02:00: in time.\n")
    second = run_command("build.json --by 09:03:10").stdout
    expect second.contains("Needed by 09:03:10: at risk.\n")
    expect second.ends_with("Needed by 09:03:10: too late.\n")
  })
}

test "a first run that fails has no answer for a deadline, unless that has passed" {
  (needed, answer) = each(("2099-01-01", "unknown"), ("2020-01-01", "too late"))
  with_build(`{"stages": [{"name": "scan", "run": "scan"}]}`, () => {
    script("scan", [:sleep(1s)], code: 3)
    result = run_command("build.json --by {needed}T09:00")
    expect result.exit_code == 1 and result.stdout == """
      Stage  In  Out  To come  State
      scan    -    0        -  running, time left unknown
      Forecast: unknown, since scan has no history and no measurable progress.
      Needed by {needed} 09:00:00: {answer}.

      Stage  In  Out  To come  State
      scan    -    0        -  failed with exit code 3
      The build FAILED.

      """
  })
}

// Checks all that's printed by a build that fails, in which scan feeds ship.
fn expect_failure(scan: List<exec.ScriptStep>, scan_code: Int, last_rows: Str) {
  stages = [stage_named("scan"), stage_named("ship", from: [0])]
  with_stages(stages, () => {
    script("scan", scan, scan_code)
    script("ship", [:read_to_end], code: 5)
    result = run_command("build.json")
    expect result.exit_code == 1 and result.stdout == """
      Stage  In  Out  To come  State
      scan    -    0        -  running, time left unknown
      ship    0    0  unknown  running, time left unknown
      Forecast: unknown, since scan has no history and no measurable progress.

      Stage  In  Out  To come  State
      {last_rows}
      The build FAILED.

      """
  })
}

test "a stage whose supplier fails is stopped before its input ends" {
  expect_failure([:sleep(500ms), :stdout("a\n"), :sleep(500ms)], scan_code: 3, """
    scan    -    1        -  failed with exit code 3
    ship    1    0        -  stopped
    """)
}

test "a stage whose supplier succeeds sees its input end, even if it's empty" {
  count = each(0, 3)
  expect_failure([:sleep(1s), :stdout("a\n".repeat(count))], scan_code: 0, """
    scan    -    {count}        -  done
    ship    {count}    0        -  failed with exit code 5
    """)
}

fn published() -> bulletin.Bulletin {
  json.decode<bulletin.Bulletin>(read_file("today.status") else panic("there's no status"))
}

test "a run keeps its status file up to date, and ends as it would without one" {
  with_diamond(scene: () => {
    process = start_command("build.json --status today.status")
    scenarios.wait(100ms)
    for _ in 0..99 {
      expect Clock.now() - published().status.taken < 1s
        and published().status.summary is :unknown(_)
      scenarios.wait(1s)
    }

    expect process.wait_for_exit(2s) == 0 and process.stderr() == ""
    expect process.stdout().ends_with("It finished at 09:01:40, after 1m40s.\n")
    expect published().status.summary is :ready(_) and published().run.build == "build.json"
  })
}

test "a status file that holds something else is refused, and no stage starts" {
  with_diamond(scene: () => {
    write_file("notes.txt", "Playtest at 14:00\n")
    expect run_command("build.json --status notes.txt") == CommandResult {
      exit_code: 2,
      stderr: "whenready: the status can't be kept in notes.txt: it isn't a build's status\n",
    }

    expect read_file("notes.txt") == "Playtest at 14:00\n" and Exec.calls.is_empty()
  })
}

test "trouble with the status file is reported once, and the status is back when it's over" {
  with_diamond(scene: () => {
    process = start_command("build.json --status today.status")
    for _ in 0..2 {
      scenarios.wait(5s)
      write_file("today.status", "notes")
      scenarios.wait(5s)
      expect read_file("today.status") == "notes"
      scenarios.remove_file("today.status")
    }

    expect process.wait_for_exit(2m) == 0 and published().status.summary is :ready(_)
    expect process.stderr()
      == "whenready: the status wasn't saved in today.status: it isn't a build's status\n"
  })
}

const publish = "build.json --status today.status"
const no_build = CommandResult { exit_code: 4, stdout: "No build has been started.\n" }

fn asked(options: Str = "") -> CommandResult { run_command("--ask today.status {options}".trim()) }

test "an ask finds no build in a missing or empty status file" {
  with_diamond(scene: () => {
    expect asked("--by 2099-01-01T09:00") == no_build and read_file("today.status") is none
    write_file("today.status", "")
    expect asked() == no_build and asked("--quiet") == CommandResult { exit_code: 4 }
    expect asked("--json") == CommandResult { exit_code: 4, stdout: `{"state":"none"}` + "\n" }
    expect asked("--json --quiet") == CommandResult { exit_code: 4 }
  })
}

test "an asker is shown what the run shows, for their own deadline or else the run's" {
  with_diamond(scene: () => {
    _ = run_command("build.json")
    process = start_command("{publish} --by 09:05 --every 100ms")
    scenarios.wait(30.7s)
    expect asked() == CommandResult {
      exit_code: 3,
      stdout: """
        build.json, started at 09:01:40.
        Stage  In  Out  To come  State
        scan    -    3        -  done
        art     3    0        0  running, 30s to 49s left
        audio   3    1        -  done
        pack    1    0      4-6  running, 51s to 1m29s left
        Forecast: between 09:03:02 and 09:03:39, in 51s to 1m29s.
        Decided by: scan > art > pack
        Needed by 09:05:00: in time.

        """,
    }

    expect asked().stdout.cut('\n') is (_, some(shown)) and process.stdout().contains(shown)
    expect asked("--by 09:03:20").stdout.ends_with("Needed by 09:03:20: at risk.\n")
    expect asked("--by 09:03").stdout.ends_with("Needed by 09:03:00: too late.\n")

    expect process.wait_for_exit(2m) == 0
    last_shown = process.stdout().split_text("\n\n").last() else panic("nothing was shown")
    scenarios.wait(1h)
    expect asked() == CommandResult { stdout: "build.json, started at 09:01:40.\n{last_shown}" }
    expect asked("--by 09:03").stdout.ends_with("Needed by 09:03:00: too late.\n")
  })
}

test "yesterday's build has its date, and doesn't pass for today's" {
  with_diamond(scene: () => {
    _ = run_command(publish)
    day = time.date(Clock.now())
    expect asked("--since 09:00").exit_code == 0 and asked("--since 09:00:01") == no_build
    scenarios.wait(24h)
    expect asked().stdout.starts_with("build.json, started at {day} 09:00:00.\n")
    expect asked().stdout.ends_with("It finished at {day} 09:01:40, after 1m40s.\n")
    expect asked("--since 08:00") == no_build
  })
}

test "a killed run is lost after 10 seconds, and keeps its counts" {
  with_diamond(scene: () => {
    _ = run_command("build.json")
    _ = start_command("{publish} --by 09:05")
    scenarios.wait(30.7s)
    scenarios.kill()
    scenarios.wait(9.4s)
    expect asked().exit_code == 3
    scenarios.wait(600ms)
    expect asked() == CommandResult {
      exit_code: 4,
      stdout: """
        build.json, started at 09:01:40.
        Stage  In  Out  To come  State
        scan    -    3        -  done
        art     3    0        -  unknown
        audio   3    1        -  done
        pack    1    0        -  unknown
        Forecast: unknown, since the build was last heard from at 09:02:10.
        Needed by 09:05:00: unknown.

        """,
    }

    expect asked("--json").stdout.starts_with(`{"state":"lost","build":"build.json",`)
    expect asked("--by 09:02:15").stdout.ends_with("Needed by 09:02:15: too late.\n")
  })
}

// The build is ready after 1.1 s, and its optional stage goes on for an hour.
fn with_slow_extra(scene: fn()) {
  stages = [stage_named("game"), stage_named("docs", is_optional: true)]
  with_stages(stages, () => {
    script("game", [:sleep(1.1s)])
    script("docs", [:sleep(1h)])
    scene()
  })
}

test "a build is published as soon as it's ready, and stays so if its run is killed" {
  with_slow_extra(() => {
    _ = start_command(publish)
    scenarios.wait(1.2s)
    scenarios.kill()
    scenarios.wait(10s)
    expect asked().exit_code == 0
      and asked().stdout
        .ends_with("-  unknown\nThe build is READY. It finished at 09:00:01, after 1s.\n")
  })
}

test "an ask is refused for a run's options, a bad time or a file that isn't a status" {
  wrong = each("build.json", "--status s", "--history h", "--every 30s", "--by 2pm", "--since 2pm")
  with_diamond(scene: () => {
    for result in [asked(wrong), run_command("--ask build.json"), run_command("--ask .")] {
      expect result.exit_code == 2 and result.stdout == "" and result.stderr != ""
    }
  })
}

test "a run is refused for an ask's options, or with no build file" {
  with_diamond(scene: () => {
    expect run_command("{publish} --since 09:00").exit_code == 2
    expect run_command("{publish} --json").exit_code == 2
    expect run_command("--status today.status") == CommandResult {
      exit_code: 2,
      stderr: "whenready: too few arguments for BUILD: expected 1 (see --help)\n",
    }

    expect asked() == no_build and Exec.calls.is_empty()
  })
}

test "a run that a signal stops has failed, unless it was ready" {
  (delay, code) = each((1s, 1), (2s, 0))
  with_slow_extra(() => {
    process = start_command(publish)
    scenarios.wait(delay)
    process.signal(each(:int, :term, :hup))
    expect process.wait_for_exit(20s) is some(129 | 130 | 143)
    scenarios.wait(1m)
    expect asked().exit_code == code and asked().stdout.contains("-  stopped\nThe build ")
  })
}

// `early.json` is ready after `early_time`, and `late.json` fails after `late_time`.
fn with_two_builds(early_time: Duration, late_time: Duration, scene: fn()) {
  with_build("", () => {
    for (name, time, code) in [("early", early_time, 0), ("late", late_time, 1)] {
      write_file("{name}.json", build_file([stage_named(name)]))
      script(name, [:sleep(time)], code)
    }

    scene()
  })
}

test "the status file belongs to the run that started last, whichever ends last" {
  with_two_builds(each(1.2s, 3s, 9s), late_time: each(0s, 4s), () => {
    first = start_command("early.json --status today.status")
    scenarios.wait(1.1s)
    scenarios.move_clock(each(0s, -1h))
    second = start_command("late.json --status today.status")
    for _ in 0..40 {
      scenarios.wait(250ms)
      result = asked()
      expect result.stdout.starts_with("late.json, ") and result.exit_code is 1 | 3
    }

    expect first.exit_code() == 0 and first.stderr() == "" and second.exit_code() == 1
    expect asked().exit_code == 1
  })
}

test "a run that ends as the next one starts never has the last word, however they race" {
  with_two_builds(0s, late_time: 0s, () => {
    (codes, during) = simulate(only: [], () => {
      first = start_command("early.json --status today.status --quiet")
      scenarios.wait_for(1m, () => read_file("today.status") is not none)
      (second, answer) =
        tasks.all(() => run_command("late.json --status today.status --quiet"), () => asked())
      ((first.wait_for_exit(1m), second.exit_code), answer)
    })

    expect codes == (some(0), 1) and during.exit_code is 0 | 1 | 3
    expect asked().stdout.starts_with("late.json, ") and asked().exit_code == 1
  })
}

test "whatever fails, an earlier run's READY doesn't outlast the start of a stage" {
  with_two_builds(0s, late_time: 1s, () => {
    expect run_command("early.json --status today.status").exit_code == 0
    _ = simulate(() => run_command("late.json --status today.status"))
    result = asked()
    expect result.exit_code != 2 and result != no_build
    if not inputs_of("late").is_empty() {
      expect result.stdout.starts_with("late.json, ") and result.exit_code != 0
    }
  })
}

test "a failing disk under the status doesn't change how the build goes" {
  with_slow_extra(() => {
    process = start_command("{publish} --quiet")
    scenarios.wait(200ms)
    scenarios.set_disk_fault(each(:full, :error, :stalled("today.status")))
    scenarios.wait(1m)
    expect asked().exit_code != 0
    scenarios.set_disk_fault(:ok)
    scenarios.wait(12s)
    expect asked().stdout.ends_with("It finished at 09:00:01, after 1s.\n")
    expect process.wait_for_exit(1h) == 0 and process.stderr().lines().size == 1
  })
}

test "a build with a failed optional stage is ready, and the next build's failure replaces that" {
  stages = [
    stage_named("scan"),
    stage_named("pack", from: [0]),
    stage_named("thumbs", from: [0], is_optional: true),
  ]

  with_stages(stages, () => {
    script("scan", [:sleep(1s), :stdout("1\n2\n3\n4\n")])
    script("pack", [:read_to_end])
    script("thumbs", [], code: 7)
    expect run_command("{publish} --quiet") == CommandResult {}
    expect asked("--since 2020-01-01T09:00 --quiet") == CommandResult {}
    expect asked("--since 2099-01-01T09:00") == no_build

    write_file("c.json", build_file([stages[0], plan.Stage { ..stages[1], name: "ship" }]))
    script("ship", [:read_to_end, :stdout("1\n2\n3\n4\n")], code: 5)
    expect run_command("c.json --status today.status --history other") == CommandResult {
      exit_code: 1,
      stdout: """
        Stage  In  Out  To come  State
        scan    -    0        -  running, time left unknown
        ship    0    0  unknown  running, time left unknown
        Forecast: unknown, since scan has no history and no measurable progress.

        Stage  In  Out  To come  State
        scan    -    4        -  done
        ship    4    4        -  failed with exit code 5
        The build FAILED.

        """,
    }

    expect asked("--quiet") == CommandResult { exit_code: 1 }
  })
}

test "a stage with retries has its output counted at once, and passed on when it succeeds" {
  with_stages([stage_named("scan", retries: 1), stage_named("pack", from: [0])], () => {
    script("scan", [:stdout("a\nb\n"), :sleep(10s)])
    script("pack", [:read_to_end])
    process = start_command(publish)
    scenarios.wait(9s)
    expect asked().stdout.contains("scan    -    2 ") and asked().stdout.contains("pack    0    0 ")
    expect inputs_of("pack") == [""]
    expect process.wait_for_exit(2s) == 0 and inputs_of("pack") == ["a\nb\n"]
  })
}

// The command's next try does this, and later ones go back to its `script`.
fn script_once(command: Str, steps: List<exec.ScriptStep>, code: Int) {
  Exec.register_once("/bin/sh", Script { steps, code }, [command])
}

// What each try of the command read.
fn inputs_of(command: Str) -> List<Text> {
  var inputs = List<Text>()
  for at, call in Exec.calls {
    if call.last() == command { inputs.push(Exec.stdin_of(at)) }
  }

  inputs
}

test "a stage is retried until it succeeds, and its reader gets only that try's output" {
  with_stages([stage_named("scan", retries: each(2, 9)), stage_named("pack", from: [0])], () => {
    script_once("scan", [:stdout("1\nhal"), :sleep(1s)], code: 75)
    script_once("scan", [:stdout("the license server is busy\n"), :sleep(1s)], code: 75)
    script("scan", [:stdout("1\n2\n3\n")])
    script("pack", [:read_to_end])
    result = run_command("build.json")
    expect result.exit_code == 0
      and inputs_of("scan").size == 3
      and inputs_of("pack") == ["1\n2\n3\n"]
    expect result.stdout.ends_with("""
      scan    -    3        -  done
      pack    3    0        -  done
      The build is READY. It finished at 09:00:02, after 2s.

      """)
  })
}

test "a stage that never succeeds fails as its last try did" {
  with_build(`{"stages": [{"name": "sign", "run": "sign", "retries": 2}]}`, () => {
    for code in 1..=3 { script_once("sign", [:sleep(1s), :stderr("busy")], code) }
    expect run_command("build.json") == CommandResult {
      exit_code: 1,
      stdout: """
        Stage  In  Out  To come  State
        sign    -    0        -  running, time left unknown
        Forecast: unknown, since sign has no history and no measurable progress.

        Stage  In  Out  To come  State
        sign    -    0        -  failed with exit code 3
        The build FAILED.

        """,
      stderr: """
        sign: busy
        whenready: sign failed with exit code 1, so it's starting try 2 of 3.
        sign: busy
        whenready: sign failed with exit code 2, so it's starting try 3 of 3.
        sign: busy

        """,
    }
  })
}

test "a stage's last try is relayed as it prints, and its failure stops its reader" {
  with_stages([stage_named("scan", retries: 1), stage_named("pack", from: [0])], () => {
    script_once("scan", [:stdout("x\ny\n"), :sleep(1s)], code: 75)
    script("scan", [:stdout("a\n"), :sleep(1s)], code: 3)
    script("pack", [:read_to_end])
    result = run_command("build.json")
    expect result.exit_code == 1 and inputs_of("pack") == ["a\n"]
    expect result.stdout.ends_with("""
      scan    -    1        -  failed with exit code 3
      pack    1    0        -  stopped
      The build FAILED.

      """)
  })
}

test "each try gets its input from the start, and askers see the stage running" {
  sim.set_max_delay(0ms)
  with_stages([stage_named("scan"), stage_named("pack", from: [0], retries: 2)], () => {
    script("scan", [:stdout("a\nb\n"), :sleep(10s), :stdout("c\n")])
    script_once("pack", [:read_until("a\n"), :sleep(1s)], code: 1)
    script_once("pack", [:read_to_end, :sleep(1s)], code: 1)
    script("pack", [:read_to_end, :sleep(9s)])
    process = start_command(publish)
    for _ in 0..79 {
      scenarios.wait(250ms)
      expect asked().exit_code == 3 and published().status.rows[1].state is :running(_)
    }

    expect process.wait_for_exit(1s) == 0 and inputs_of("pack")[1..] == ["a\nb\nc\n", "a\nb\nc\n"]
    expect asked().stdout.contains("pack    3    0        -  done")
  })
}

test "an optional stage is retried even once the build is ready" {
  stages = [stage_named("pack"), stage_named("thumbs", is_optional: true, retries: 1)]
  with_stages(stages, () => {
    script("pack", [])
    script("thumbs", [:sleep(1s)], code: 7)
    expect run_command("build.json --quiet") == CommandResult {
      stderr: "whenready: thumbs failed with exit code 7, so it's starting try 2 of 2.\n",
    }

    expect inputs_of("thumbs").size == 2
  })
}

test "a stage that's stopped by a failure or a signal isn't retried" {
  is_signaled = each(false, true)
  with_stages([stage_named("scan"), stage_named("pack", from: [0], retries: 3)], () => {
    script("scan", [:sleep(2s)], code: 2)
    script("pack", [:sleep(8s)], code: 1)
    process = start_command("build.json --quiet")
    scenarios.wait(1s)
    if is_signaled { process.signal(:term) }
    expect process.wait_for_exit(20s) == if is_signaled { 143 } else { 1 }
    expect inputs_of("pack").size == 1 and process.stderr() == ""
  })
}

test "history keeps only the try that succeeded, whatever retries is" {
  with_build(`{"stages": [{"name": "scan", "run": "scan", "retries": 1}]}`, () => {
    script_once("scan", [:stdout("x\ny\n"), :sleep(1h)], code: 75)
    script("scan", [:sleep(10s), :stdout("a\n")])
    expect run_command("build.json").exit_code == 0
    write_file("build.json", `{"stages": [{"name": "scan", "run": "scan"}]}`)
    expect run_command("build.json").stdout.contains(", in 8s to 12s.")

    saved = read_file("whenready-history.json") else panic("there's no history")
    runs = json.decode<history.History>(saved).entries.flat_map(entry => entry.runs)
    expect runs.map(run => (run.silence.round(), run.records_out)) == [(10.0, 1), (10.0, 1)]
  })
}

test "a retry is forecast from its own start" {
  sim.set_max_delay(0ms)
  with_build(`{"stages": [{"name": "scan", "run": "scan", "retries": 1}]}`, () => {
    script("scan", [:sleep(100s), :stdout("a\n")])
    _ = run_command("build.json")
    script_once("scan", [:sleep(90s)], code: 75)
    _ = start_command(publish)
    scenarios.wait(100.2s)
    expect asked().stdout.contains("running, 1m15s to 1m45s left")
  })
}

test "whatever fails, a failed try's output reaches no reader and no file" {
  stages = `
    {"stages": [
      {"name": "scan", "run": "scan", "retries": 1, "output": "list"},
      {"name": "pack", "run": "pack", "retries": 1, "from": ["scan"]}
    ]}
    `
  with_build(stages, () => {
    script_once("scan", [:stdout("junk\nand more ju"), :sleep(1s)], code: 75)
    script("scan", [:stdout("a\nb\n")])
    script_once("pack", [:read_until("\n")], code: 75)
    script("pack", [:read_to_end])
    result = simulate(() => run_command("build.json --quiet"))
    expect inputs_of("pack").all(input => "a\nb\n".starts_with(input))
    expect read_file("list") is none | some("a\nb\n")
    expect inputs_of("scan").size <= 2 and inputs_of("pack").size <= 2
    if result.exit_code == 0 {
      expect read_file("list") == "a\nb\n" and inputs_of("pack").last() == "a\nb\n"
    }
  })
}

test "a retry that races the build's failure has its line only if it starts" {
  with_stages([stage_named("scan"), stage_named("pack", from: [0], retries: 1)], () => {
    script("scan", [:sleep(1s)], code: 2)
    script_once("pack", [:sleep(1s)], code: 75)
    script("pack", [:sleep(1h)])
    result = simulate(only: [], () => run_command("build.json"))
    expect result.exit_code == 1 and inputs_of("pack").size == 1 + result.stderr.lines().size
    expect result.stdout.ends_with("stopped\nThe build FAILED.\n")
      or inputs_of("pack").size == 1
        and result.stdout.ends_with("exit code 75\nThe build FAILED.\n")
  })
}

// Takes each of `count` records, works on it, and then prints `output`.
fn for_each_record(count: Size, work: Duration, output: Str) -> List<exec.ScriptStep> {
  each_one: List<exec.ScriptStep> = [:read_until("\n"), :sleep(work), :stdout(output)]
  List.filled(count, each_one).flat_map(steps => steps)
}

test "work that's done while a supplier lingers is expected, whether or not its stage then exits" {
  stages = [stage_named("scan"), stage_named("cook", from: [0]), stage_named("upload", from: [1])]
  with_stages(stages, () => {
    script("scan", [:stdout("level1\n"), :sleep(10s)])
    script("cook", for_each_record(1, 9s, "file\n".repeat(15)) + each([], [:read_to_end]))
    script("upload", for_each_record(15, 1s, "") + [:read_to_end])
    expect run_command("build.json").stdout.contains("It finished at 09:00:24")
    log = run_command("build.json --by 09:00:44 --every 4s").stdout
    expect log.count("upload   0    0       15  running") == 3
    expect not log.contains("in time") and not log.contains("unknown")
  })
}

test "whatever the order, stages that are being stopped lose no message and add no record" {
  with_stages(["a", "b", "sign"].map(name => stage_named(name)), () => {
    steps: List<exec.ScriptStep> = [
      :stderr("stop"),
      :sleep(3s),
      :stdout("x\n"),
      :stderr("ped\nbye"),
    ]
    for name in ["a", "b"] {
      Exec.register("/bin/sh", Script { steps, ignores_signals: true }, [name])
    }

    script("sign", [:sleep(1s)], code: 3)
    result = simulate(only: [], () => run_command("build.json"))
    expect result.stderr.lines().sorted() == ["a: bye", "a: stopped", "b: bye", "b: stopped"]
    expect result.exit_code == 1 and result.stdout.ends_with("""
      a       -    0        -  stopped
      b       -    0        -  stopped
      sign    -    0        -  failed with exit code 3
      The build FAILED.

      """)
  })
}

// A script takes its input as it comes, and queues it, as `cat | slowtool` does.
test "a reader that used to keep up isn't promised in time when its supplier gets retries" {
  output = each("", "a\n")
  with_stages([stage_named("scan"), stage_named("pack", from: [0])], () => {
    one: List<exec.ScriptStep> = [:sleep(500ms), :stdout("a\n")]
    script("scan", List.filled(30, one).flat_map(steps => steps))
    script("pack", for_each_record(30, 450ms, output) + [:read_to_end])
    expect run_command("build.json").stdout.contains("It finished at 09:00:15")
    expect not run_command("build.json --by 09:00:37 --every 1s").stdout.contains("at risk")

    write_file("build.json", build_file([
      stage_named("scan", retries: 2),
      stage_named("pack", from: [0]),
    ]))
    log = run_command("build.json --by 09:00:53 --every 1s").stdout
    expect log.contains("after 28s") and not log.contains("in time")

    // Output that far exceeds its usual last step's makes it unknown.
    expect log.contains("unknown") == (output != "")
  })
}

test "a history that was saved before lulls were timed is still used, and added to" {
  with_stages([stage_named("scan"), stage_named("pack", from: [0])], () => {
    write_file(
      "whenready-history.json",
      `
        {"entries":[
          {"name":"scan","command":"scan","runs":[{"warmup":0,"marks":[],
            "input":{"read":0,"seconds":0,"printed":0},"read_all":true,"longest_pause":0,"silence":0,
            "printing":0,"bursts":[{"printed":1,"seconds":0}],"linger":0,"records_out":1}]},
          {"name":"pack","command":"pack","runs":[{"warmup":0,
            "marks":[{"read":1,"seconds":0,"printed":0}],"input":{"read":1,"seconds":0,"printed":0},
            "read_all":true,"longest_pause":0,"silence":100,"printing":0,"bursts":[],"linger":0,
            "records_out":0}]}
        ]}
        `,
    )
    script("scan", [:stdout("a\n")])
    script("pack", [:read_to_end, :sleep(100s)])
    result = run_command("build.json")
    expect result.stderr == "" and result.stdout.contains(", in 1m25s to 1m55s.")
    expect saved_runs() == [("scan", 2), ("pack", 2)]
  })
}

// scan took 110 s to list 20 records, and cook 40 s to read them. cook's pipe also stood empty for
// `idle` seconds, a second at a time.
fn history_with_lulls(idle: Int) -> Text {
  saved = `
    {"entries": [
      {"name": "scan", "command": "scan", "runs": [{"warmup": 0, "first_read": 0, "marks": [],
        "input": {"read": 0, "seconds": 0, "printed": 0, "idle": 0},
        "last_lull": {"seconds": 0, "printed": 0, "first_output": 0, "last_output": 0},
        "longest_lull": 0, "read_all": true, "longest_pause": 0, "silence": 110, "printing": 0,
        "bursts": [{"printed": 20, "seconds": 0}], "linger": 0, "records_out": 20}]},
      {"name": "cook", "command": "cook", "runs": [{"warmup": 0, "first_read": 110,
        "marks": [{"read": 20, "seconds": 40, "printed": 20, "idle": IDLE}],
        "input": {"read": 20, "seconds": 40, "printed": 20, "idle": IDLE},
        "last_lull": {"seconds": 0, "printed": 0, "first_output": 0, "last_output": 0},
        "longest_lull": LONGEST, "read_all": true, "longest_pause": 2, "silence": 0, "printing": 0,
        "bursts": [], "linger": 0, "records_out": 20}]}
    ]}
    `
  saved.replace("IDLE", "{idle}").replace("LONGEST", "{min(idle, 1)}")
}

test "a saved history gives each stage its window, and a held-back reader's lulls count as work" {
  (retries, idle, late) = each((0, 0, "3m00s"), (1, 16, "3m18s"))
  stages = [
    stage_named("scan", retries: retries),
    stage_named("cook", from: [0]),
    stage_named("sign"),
  ]

  with_stages(stages, () => {
    write_file("past", history_with_lulls(idle))
    script("scan", [:sleep(1m)])
    script("cook", [:read_to_end])
    script("sign", [:sleep(1s)], code: 3)
    expect run_command("build.json --history past") == CommandResult {
      exit_code: 1,
      stdout: """
        Stage  In  Out  To come  State
        scan    -    0        -  running, 1m33s to 2m07s left
        cook    0    0    17-23  running, 2m02s to {late} left
        sign    -    0        -  running, time left unknown
        Forecast: unknown, since sign has no history and no measurable progress.

        Stage  In  Out  To come  State
        scan    -    0        -  stopped
        cook    0    0        -  stopped
        sign    -    0        -  failed with exit code 3
        The build FAILED.

        """,
    }
  })
}

test "a status that was saved long ago is still read, and its run is lost" {
  with_build("", () => {
    saved = `
      {"whenready_run":{"build":"b.json","started":"2020-01-01T09:00:00.000Z",
        "deadline":"2020-01-01T14:00:00.000Z","rank":1577869200000000},
       "status":{"taken":"2020-01-01T09:00:30.000Z","rows":[
        {"name":"scan","is_required":true,"records_out":4,"state":{"ended":{"exited":0}}},
        {"name":"cook","is_required":true,"records_in":2,"records_out":1,
         "state":{"running":{"to_come":[2,2]}}}],
        "summary":{"unknown":"cook has no history and no measurable progress"}}}
      `
    write_file("today.status", saved)
    line = `
      {"state":"lost","build":"b.json","started":1577869200,"finished":null,"early":null,
      "late":null,"needed_by":1577887200,"answer":"too late","early_branch":null,
      "late_branch":null,"no_history":null,"stages":[
      {"name":"scan","optional":false,"in":null,"out":4,"state":"done"},
      {"name":"cook","optional":false,"in":2,"out":1,"state":"unknown"}]}
      `
    expect asked("--json") == CommandResult { exit_code: 4, stdout: line.replace("\n", "") + "\n" }
  })
}

test "records that end at a NUL are counted, whatever newlines they hold" {
  stages = `
    {"separator": "nul", "stages": [
      {"name": "scan", "run": "scan"},
      {"name": "ship", "run": "ship", "from": ["scan"]}
    ]}
    `
  with_build(stages, () => {
    assets = "a\nb\n\u{0}c\u{0}d"
    script("scan", [:sleep(1s), :stdout(assets)])
    script("ship", [:read_to_end, :stdout(assets)], code: 5)
    result = run_command("build.json")
    expect result.exit_code == 1 and inputs_of("ship") == [assets]
    expect result.stdout.ends_with("""
      scan    -    3        -  done
      ship    3    2        -  failed with exit code 5
      The build FAILED.

      """)
  })
}

test "a stage fails if two of its inputs end in the middle of a record" {
  stages = [stage_named("art"), stage_named("audio"), stage_named("pack", from: [0, 1])]
  with_stages(stages, () => {
    script("art", [:sleep(1s), :stdout("a")])
    script("audio", [:sleep(1s), :stdout("b")])
    script("pack", [:read_to_end])
    result = run_command("build.json")
    expect result.exit_code == 1 and result.stdout.ends_with("""
      art     -    1        -  done
      audio   -    1        -  done
      pack    0    0        -  failed: the outputs of art and audio both end without a newline
      The build FAILED.

      """)
  })
}

test "a build whose output would replace the history is refused" {
  with_build(`{"stages": [{"name": "scan", "run": "scan", "output": "past"}]}`, () => {
    expect run_command("build.json --history past") == CommandResult {
      exit_code: 2,
      stderr: "whenready: stage scan: its output would replace the history\n",
    }
  })
}
