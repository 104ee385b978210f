// These tests run the real main on a simulated machine. The scripts in test/ use real commands.
// This file has the helpers that scenes share, and the tests of what's refused. The other tests
// are in scenes/, by subject.
import exec { Exec, Script }
import json
import server/scenarios { CommandResult, read_file, run_command }

with scenarios

pub fn with_build(build: Str, scene: fn()) {
  scenarios.run(main, autostart: false, files: [("build.json", build)], () => {
    script("read line", [:read_until("\n")])  // Each stage's Holder runs this.
    scene()
  })
}

pub fn with_stages(stages: [plan.Stage], scene: fn()) { with_build(build_file(stages), scene) }

// Its command is its name.
pub fn stage_named(
  name: Str,
  from: List<Size> = [],
  is_optional: Bool = false,
  retries: plan.Retries = 0,
) -> plan.Stage {
  plan.Stage { name, command: name, inputs: from, is_required: not is_optional, retries }
}

pub fn build_file(stages: [plan.Stage]) -> Text {
  entries = stages.map(stage => {
    from = json.encode(stage.inputs.map(input => stages[input].name))
    name = json.encode(stage.name)
    retries = if stage.retries > 0 { ", \"retries\": {stage.retries}" } else { "" }
    flags = "\"optional\": {not stage.is_required}{retries}"
    "\{\"name\": {name}, \"run\": {name}, \"from\": {from}, {flags}}"
  })

  `{"stages": [` + entries.join(", ") + "]}"
}

pub fn script(command: Str, steps: List<exec.ScriptStep>, code: Int = 0) {
  Exec.register("/bin/sh", Script { steps, code }, [command])
}

// The command's next try does this, and later ones go back to its `script`.
pub fn script_once(command: Str, steps: List<exec.ScriptStep>, code: Int) {
  Exec.register_once("/bin/sh", Script { steps, code }, [command])
}

// What each try of the command read.
pub fn inputs_of(command: Str) -> List<Text> {
  var inputs = List<Text>()
  for at, call in Exec.calls {
    if call.last() == command { inputs.push(Exec.stdin_of(at)) }
  }

  inputs
}

const diamond = `
  {"stages": [
    {"name": "scan", "run": "scan"},
    {"name": "art", "run": "art", "from": ["scan"]},
    {"name": "audio", "run": "audio", "from": ["scan"]},
    {"name": "pack", "run": "pack", "from": ["art", "audio"], "output": "out/pack"}
  ]}
  `

// It takes 100 seconds: scan ends at 10, audio at 20, art at 70 and pack at 100.
pub fn with_diamond(audio_code: Int = 0, scene: fn()) {
  with_build(diamond, () => {
    script("scan", [:stdout("a\nb"), :sleep(10s), :stdout("\nc\n")])
    script("art", [:read_to_end, :sleep(60s), :stdout("1\n2\n3\n4\n5\n")])
    script("audio", [:read_to_end, :sleep(10s), :stdout("x\n")], audio_code)
    script("pack", [:read_to_end, :sleep(30s), :stdout("game")])
    scene()
  })
}

pub const publish = "build.json --status today.status"

pub const no_build = CommandResult { exit_code: 4, stdout: "No build has been started.\n" }

pub fn asked(options: Str = "") -> CommandResult {
  run_command("--ask today.status {options}".trim())
}

pub fn published() -> bulletin.Bulletin {
  json.decode<bulletin.Bulletin>(read_file("today.status") else panic("there's no status"))
}

test "a build file that's missing or wrong exits with 2" {
  with_build(`{"stages": [{"name": "a", "run": ""}]}`, () => {
    expect run_command("x")
      == CommandResult { exit_code: 2, stderr: "whenready: x: no such file or folder\n" }
    expect run_command("build.json") == CommandResult {
      exit_code: 2,
      stderr: "whenready: build.json: stage a: it has no command to run\n",
    }
  })
}

test "a build whose output would replace the history is refused" {
  with_build(`{"stages": [{"name": "scan", "run": "scan", "output": "past"}]}`, () => {
    expect run_command("build.json --history past") == CommandResult {
      exit_code: 2,
      stderr: "whenready: stage scan: its output would replace the history\n",
    }
  })
}

test "a run is refused for an ask's options, or with no build file" {
  with_diamond(scene: () => {
    expect run_command("{publish} --since 09:00").exit_code == 2
    expect run_command("{publish} --json").exit_code == 2
    expect run_command("--status today.status") == CommandResult {
      exit_code: 2,
      stderr: "whenready: too few arguments for BUILD: expected 1 (see --help)\n",
    }

    expect asked() == no_build and Exec.calls.is_empty()
  })
}

test "an ask is refused for a run's options, a bad time or a file that isn't a status" {
  wrong = each("build.json", "--status s", "--history h", "--every 30s", "--by 2pm", "--since 2pm")
  with_diamond(scene: () => {
    for result in [asked(wrong), run_command("--ask build.json"), run_command("--ask .")] {
      expect result.exit_code == 2 and result.stdout == "" and result.stderr != ""
    }
  })
}
