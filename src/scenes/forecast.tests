// The times that a run gives, and its answer to a deadline.
import exec
import sim
import server/scenarios { CommandResult, run_command, start_command, write_file }
import /src/main {
  asked, build_file, publish, script, script_once, stage_named, with_build, with_diamond,
  with_stages,
}

with scenarios

// Takes each of `count` records, works on it, and then prints `output`.
fn for_each_record(count: Size, work: Duration, output: Str) -> List<exec.ScriptStep> {
  each_one: List<exec.ScriptStep> = [:read_until("\n"), :sleep(work), :stdout(output)]
  List.filled(count, each_one).flat_map(steps => steps)
}

// scan took 110 s to list 20 records, and cook 40 s to read them. cook's pipe also stood empty for
// `idle` seconds, a second at a time.
fn history_with_lulls(idle: Int) -> Text {
  saved = `
    {"entries": [
      {"name": "scan", "command": "scan", "runs": [{"warmup": 0, "first_read": 0, "marks": [],
        "input": {"read": 0, "seconds": 0, "printed": 0, "idle": 0},
        "last_lull": {"seconds": 0, "printed": 0, "first_output": 0, "last_output": 0},
        "longest_lull": 0, "read_all": true, "longest_pause": 0, "silence": 110, "printing": 0,
        "bursts": [{"printed": 20, "seconds": 0}], "linger": 0, "records_out": 20}]},
      {"name": "cook", "command": "cook", "runs": [{"warmup": 0, "first_read": 110,
        "marks": [{"read": 20, "seconds": 40, "printed": 20, "idle": IDLE}],
        "input": {"read": 20, "seconds": 40, "printed": 20, "idle": IDLE},
        "last_lull": {"seconds": 0, "printed": 0, "first_output": 0, "last_output": 0},
        "longest_lull": LONGEST, "read_all": true, "longest_pause": 2, "silence": 0, "printing": 0,
        "bursts": [], "linger": 0, "records_out": 20}]}
    ]}
    `
  saved.replace("IDLE", "{idle}").replace("LONGEST", "{min(idle, 1)}")
}

test "the first run's forecast is unknown, and the second run's isn't" {
  with_diamond(scene: () => {
    first = run_command("build.json").stdout
    expect first.contains("Forecast: unknown, since scan has") and not first.contains("between")
    second = run_command("build.json").stdout
    expect not second.contains("unknown")
    expect second.contains(", in 1m19s to 2m03s.\nDecided by: scan > art > pack\n")
  })
}

test "a deadline is judged before the build ends, and after" {
  with_diamond(scene: () => {
    expect run_command("build.json --by noon").exit_code == 2
    first = run_command("build.json --by 09:02").stdout
    expect first.contains("Needed by 09:02:00: unknown.\n")
    expect first.ends_with("Needed by 09:02:00: in time.\n")
    second = run_command("build.json --by 09:03:10").stdout
    expect second.contains("Needed by 09:03:10: at risk.\n")
    expect second.ends_with("Needed by 09:03:10: too late.\n")
  })
}

test "a first run that fails has no answer for a deadline, unless that has passed" {
  (needed, answer) = each(("2099-01-01", "unknown"), ("2020-01-01", "too late"))
  with_build(`{"stages": [{"name": "scan", "run": "scan"}]}`, () => {
    script("scan", [:sleep(1s)], code: 3)
    result = run_command("build.json --by {needed}T09:00")
    expect result.exit_code == 1 and result.stdout == """
      Stage  In  Out  To come  State
      scan    -    0        -  running, time left unknown
      Forecast: unknown, since scan has no history and no measurable progress.
      Needed by {needed} 09:00:00: {answer}.

      Stage  In  Out  To come  State
      scan    -    0        -  failed with exit code 3
      The build FAILED.

      """
  })
}

test "a saved history gives each stage its window, and a held-back reader's lulls count as work" {
  (retries, idle, late) = each((0, 0, "3m00s"), (1, 16, "3m18s"))
  stages = [
    stage_named("scan", retries: retries),
    stage_named("cook", from: [0]),
    stage_named("sign"),
  ]

  with_stages(stages, () => {
    write_file("past", history_with_lulls(idle))
    script("scan", [:sleep(1m)])
    script("cook", [:read_to_end])
    script("sign", [:sleep(1s)], code: 3)
    expect run_command("build.json --history past") == CommandResult {
      exit_code: 1,
      stdout: """
        Stage  In  Out  To come  State
        scan    -    0        -  running, 1m33s to 2m07s left
        cook    0    0    17-23  running, 2m02s to {late} left
        sign    -    0        -  running, time left unknown
        Forecast: unknown, since sign has no history and no measurable progress.

        Stage  In  Out  To come  State
        scan    -    0        -  stopped
        cook    0    0        -  stopped
        sign    -    0        -  failed with exit code 3
        The build FAILED.

        """,
    }
  })
}

test "work that's done while a supplier lingers is expected, whether or not its stage then exits" {
  stages = [stage_named("scan"), stage_named("cook", from: [0]), stage_named("upload", from: [1])]
  with_stages(stages, () => {
    script("scan", [:stdout("level1\n"), :sleep(10s)])
    script("cook", for_each_record(1, 9s, "file\n".repeat(15)) + each([], [:read_to_end]))
    script("upload", for_each_record(15, 1s, "") + [:read_to_end])
    expect run_command("build.json").stdout.contains("It finished at 09:00:24")
    log = run_command("build.json --by 09:00:44 --every 4s").stdout
    expect log.count("upload   0    0       15  running") == 3
    expect not log.contains("in time") and not log.contains("unknown")
  })
}

// A script takes its input as it comes, and queues it, as `cat | slowtool` does.
test "a reader that used to keep up isn't promised in time when its supplier gets retries" {
  output = each("", "a\n")
  with_stages([stage_named("scan"), stage_named("pack", from: [0])], () => {
    one: List<exec.ScriptStep> = [:sleep(500ms), :stdout("a\n")]
    script("scan", List.filled(30, one).flat_map(steps => steps))
    script("pack", for_each_record(30, 450ms, output) + [:read_to_end])
    expect run_command("build.json").stdout.contains("It finished at 09:00:15")
    expect not run_command("build.json --by 09:00:37 --every 1s").stdout.contains("at risk")

    write_file("build.json", build_file([
      stage_named("scan", retries: 2),
      stage_named("pack", from: [0]),
    ]))
    log = run_command("build.json --by 09:00:53 --every 1s").stdout
    expect log.contains("after 28s") and not log.contains("in time")

    // Output that far exceeds its usual last step's makes it unknown.
    expect log.contains("unknown") == (output != "")
  })
}

test "a retry is forecast from its own start" {
  sim.set_max_delay(0ms)
  with_build(`{"stages": [{"name": "scan", "run": "scan", "retries": 1}]}`, () => {
    script("scan", [:sleep(100s), :stdout("a\n")])
    _ = run_command("build.json")
    script_once("scan", [:sleep(90s)], code: 75)
    _ = start_command(publish)
    scenarios.wait(100.2s)
    expect asked().stdout.contains("running, 1m15s to 1m45s left")
  })
}
