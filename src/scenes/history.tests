// What a run adds to the history, and which history files it can use.
import json
import tasks
import server/scenarios { read_file, run_command, write_file }
import /src/history
import /src/main { script, script_once, stage_named, with_build, with_diamond, with_stages }

with scenarios

// How many runs of each stage the history file holds.
fn saved_runs(path: Str = "whenready-history.json") -> List<(Text, Int)> {
  saved = read_file(path) else return []
  json.decode<history.History>(saved).entries.map(entry => (entry.name, entry.runs.size))
}

test "history keeps only the stages that succeeded" {
  with_diamond(audio_code: 3, () => {
    expect run_command("build.json --history past").exit_code == 1
    expect saved_runs("past") == [("scan", 1)] and saved_runs() == []
  })
}

test "history keeps only the try that succeeded, whatever retries is" {
  with_build(`{"stages": [{"name": "scan", "run": "scan", "retries": 1}]}`, () => {
    script_once("scan", [:stdout("x\ny\n"), :sleep(1h)], code: 75)
    script("scan", [:sleep(10s), :stdout("a\n")])
    expect run_command("build.json").exit_code == 0
    write_file("build.json", `{"stages": [{"name": "scan", "run": "scan"}]}`)
    expect run_command("build.json").stdout.contains(", in 8s to 12s.")

    saved = read_file("whenready-history.json") else panic("there's no history")
    runs = json.decode<history.History>(saved).entries.flat_map(entry => entry.runs)
    expect runs.map(run => (run.silence.round(), run.records_out)) == [(10.0, 1), (10.0, 1)]
  })
}

test "builds that finish together are all remembered" {
  with_diamond(scene: () => {
    results = simulate(only: [], () => tasks.map_index(3, _ => run_command("build.json")))
    expect results.all(result => result.exit_code == 0 and result.stderr == "")
    expect saved_runs() == [("scan", 3), ("art", 3), ("audio", 3), ("pack", 3)]
  })
}

// These builds are as short as can be, so that many more orders are tried.
test "two quick builds that finish together are both remembered" {
  with_build(`{"stages": [{"name": "scan", "run": "scan"}]}`, () => {
    script("scan", [])
    results = simulate(only: [], () => tasks.map_index(2, _ => run_command("build.json")))
    expect results.all(result => result.exit_code == 0) and saved_runs() == [("scan", 2)]
  })
}

test "whatever fails, the history keeps its earlier runs" {
  with_diamond(scene: () => {
    _ = run_command("build.json")
    _ = simulate(() => run_command("build.json"))
    expect saved_runs().size == 4 and saved_runs().all(((_, runs)) => runs is 1 | 2)
  })
}

test "a damaged history doesn't stop the build, and isn't overwritten" {
  with_diamond(scene: () => {
    write_file("whenready-history.json", "oops")
    result = run_command("build.json")
    expect result.exit_code == 0 and result.stderr.contains("this run wasn't added")
    expect result.stderr.contains("so there's no history")
    expect read_file("whenready-history.json") == "oops" and read_file("out/pack") == "game"
  })
}

test "a history that was saved before lulls were timed is still used, and added to" {
  with_stages([stage_named("scan"), stage_named("pack", from: [0])], () => {
    write_file(
      "whenready-history.json",
      `
        {"entries":[
          {"name":"scan","command":"scan","runs":[{"warmup":0,"marks":[],
            "input":{"read":0,"seconds":0,"printed":0},"read_all":true,"longest_pause":0,"silence":0,
            "printing":0,"bursts":[{"printed":1,"seconds":0}],"linger":0,"records_out":1}]},
          {"name":"pack","command":"pack","runs":[{"warmup":0,
            "marks":[{"read":1,"seconds":0,"printed":0}],"input":{"read":1,"seconds":0,"printed":0},
            "read_all":true,"longest_pause":0,"silence":100,"printing":0,"bursts":[],"linger":0,
            "records_out":0}]}
        ]}
        `,
    )
    script("scan", [:stdout("a\n")])
    script("pack", [:read_to_end, :sleep(100s)])
    result = run_command("build.json")
    expect result.stderr == "" and result.stdout.contains(", in 1m25s to 1m55s.")
    expect saved_runs() == [("scan", 2), ("pack", 2)]
  })
}
