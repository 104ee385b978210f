// What's stopped by a failure or a signal, and what isn't.
import exec { Exec, Script }
import server/scenarios { read_file, run_command, start_command, write_file }
import /src/main { script, stage_named, with_diamond, with_stages }

with scenarios

// Checks all that's printed by a build that fails, in which scan feeds ship.
fn expect_failure(scan: List<exec.ScriptStep>, scan_code: Int, last_rows: Str) {
  stages = [stage_named("scan"), stage_named("ship", from: [0])]
  with_stages(stages, () => {
    script("scan", scan, scan_code)
    script("ship", [:read_to_end], code: 5)
    result = run_command("build.json")
    expect result.exit_code == 1 and result.stdout == """
      Stage  In  Out  To come  State
      scan    -    0        -  running, time left unknown
      ship    0    0  unknown  running, time left unknown
      Forecast: unknown, since scan has no history and no measurable progress.

      Stage  In  Out  To come  State
      {last_rows}
      The build FAILED.

      """
  })
}

test "a failure stops the other stages, and leaves the last output alone" {
  with_diamond(audio_code: 3, () => {
    write_file("out/pack", "yesterday")
    result = run_command("build.json")
    expect result.exit_code == 1
    expect result.stdout.ends_with("""
      Stage  In  Out  To come  State
      scan    -    3        -  done
      art     3    0        -  stopped
      audio   3    1        -  failed with exit code 3
      pack    1    0        -  stopped
      The build FAILED.

      """)
    expect read_file("out/pack") == "yesterday"
  })
}

test "a signal stops the build" {
  with_diamond(scene: () => {
    process = start_command("build.json")
    scenarios.wait(30s)
    process.signal(:term)
    expect process.wait_for_exit(20s) == 143
    expect not process.stdout().contains("READY") and read_file("out/pack") is none
  })
}

test "a stage whose supplier fails is stopped before its input ends" {
  expect_failure([:sleep(500ms), :stdout("a\n"), :sleep(500ms)], scan_code: 3, """
    scan    -    1        -  failed with exit code 3
    ship    1    0        -  stopped
    """)
}

test "a stage whose supplier succeeds sees its input end, even if it's empty" {
  count = each(0, 3)
  expect_failure([:sleep(1s), :stdout("a\n".repeat(count))], scan_code: 0, """
    scan    -    {count}        -  done
    ship    {count}    0        -  failed with exit code 5
    """)
}

test "a stage that has succeeded shields those after it from a later failure" {
  stages = [
    stage_named("game"),
    stage_named("scan", is_optional: true),
    stage_named("head", from: [1], is_optional: true),
    stage_named("show", from: [2], is_optional: true),
  ]

  with_stages(stages, () => {
    script("game", [])
    script("scan", [:stdout("a\n"), :sleep(10s)], code: 1)
    script("head", [:read_until("\n"), :stdout("a\n")])
    script("show", [:sleep(1m), :read_to_end])
    result = run_command("build.json")
    expect result.exit_code == 0
      and result.stdout.contains("show (optional)   1    0        -  done")
  })
}

test "whatever the order, stages that are being stopped lose no message and add no record" {
  with_stages(["a", "b", "sign"].map(name => stage_named(name)), () => {
    steps: List<exec.ScriptStep> = [
      :stderr("stop"),
      :sleep(3s),
      :stdout("x\n"),
      :stderr("ped\nbye"),
    ]
    for name in ["a", "b"] {
      Exec.register("/bin/sh", Script { steps, ignores_signals: true }, [name])
    }

    script("sign", [:sleep(1s)], code: 3)
    result = simulate(only: [], () => run_command("build.json"))
    expect result.stderr.lines().sorted() == ["a: bye", "a: stopped", "b: bye", "b: stopped"]
    expect result.exit_code == 1 and result.stdout.ends_with("""
      a       -    0        -  stopped
      b       -    0        -  stopped
      sign    -    0        -  failed with exit code 3
      The build FAILED.

      """)
  })
}
