// Stages that get more than one try.
import sim
import server/scenarios { CommandResult, read_file, run_command, start_command }
import /src/main {
  asked, inputs_of, publish, published, script, script_once, stage_named, with_build, with_stages,
}

with scenarios

test "a stage with retries has its output counted at once, and passed on when it succeeds" {
  with_stages([stage_named("scan", retries: 1), stage_named("pack", from: [0])], () => {
    script("scan", [:stdout("a\nb\n"), :sleep(10s)])
    script("pack", [:read_to_end])
    process = start_command(publish)
    scenarios.wait(9s)
    expect asked().stdout.contains("scan    -    2 ") and asked().stdout.contains("pack    0    0 ")
    expect inputs_of("pack") == [""]
    expect process.wait_for_exit(2s) == 0 and inputs_of("pack") == ["a\nb\n"]
  })
}

test "a stage is retried until it succeeds, and its reader gets only that try's output" {
  with_stages([stage_named("scan", retries: each(2, 9)), stage_named("pack", from: [0])], () => {
    script_once("scan", [:stdout("1\nhal"), :sleep(1s)], code: 75)
    script_once("scan", [:stdout("the license server is busy\n"), :sleep(1s)], code: 75)
    script("scan", [:stdout("1\n2\n3\n")])
    script("pack", [:read_to_end])
    result = run_command("build.json")
    expect result.exit_code == 0
      and inputs_of("scan").size == 3
      and inputs_of("pack") == ["1\n2\n3\n"]
    expect result.stdout.ends_with("""
      scan    -    3        -  done
      pack    3    0        -  done
      The build is READY. It finished at 09:00:02, after 2s.

      """)
  })
}

test "a stage that never succeeds fails as its last try did" {
  with_build(`{"stages": [{"name": "sign", "run": "sign", "retries": 2}]}`, () => {
    for code in 1..=3 { script_once("sign", [:sleep(1s), :stderr("busy")], code) }
    expect run_command("build.json") == CommandResult {
      exit_code: 1,
      stdout: """
        Stage  In  Out  To come  State
        sign    -    0        -  running, time left unknown
        Forecast: unknown, since sign has no history and no measurable progress.

        Stage  In  Out  To come  State
        sign    -    0        -  failed with exit code 3
        The build FAILED.

        """,
      stderr: """
        sign: busy
        whenready: sign failed with exit code 1, so it's starting try 2 of 3.
        sign: busy
        whenready: sign failed with exit code 2, so it's starting try 3 of 3.
        sign: busy

        """,
    }
  })
}

test "a stage's last try is relayed as it prints, and its failure stops its reader" {
  with_stages([stage_named("scan", retries: 1), stage_named("pack", from: [0])], () => {
    script_once("scan", [:stdout("x\ny\n"), :sleep(1s)], code: 75)
    script("scan", [:stdout("a\n"), :sleep(1s)], code: 3)
    script("pack", [:read_to_end])
    result = run_command("build.json")
    expect result.exit_code == 1 and inputs_of("pack") == ["a\n"]
    expect result.stdout.ends_with("""
      scan    -    1        -  failed with exit code 3
      pack    1    0        -  stopped
      The build FAILED.

      """)
  })
}

test "each try gets its input from the start, and askers see the stage running" {
  sim.set_max_delay(0ms)
  with_stages([stage_named("scan"), stage_named("pack", from: [0], retries: 2)], () => {
    script("scan", [:stdout("a\nb\n"), :sleep(10s), :stdout("c\n")])
    script_once("pack", [:read_until("a\n"), :sleep(1s)], code: 1)
    script_once("pack", [:read_to_end, :sleep(1s)], code: 1)
    script("pack", [:read_to_end, :sleep(9s)])
    process = start_command(publish)
    for _ in 0..79 {
      scenarios.wait(250ms)
      expect asked().exit_code == 3 and published().status.rows[1].state is :running(_)
    }

    expect process.wait_for_exit(1s) == 0 and inputs_of("pack")[1..] == ["a\nb\nc\n", "a\nb\nc\n"]
    expect asked().stdout.contains("pack    3    0        -  done")
  })
}

test "an optional stage is retried even once the build is ready" {
  stages = [stage_named("pack"), stage_named("thumbs", is_optional: true, retries: 1)]
  with_stages(stages, () => {
    script("pack", [])
    script("thumbs", [:sleep(1s)], code: 7)
    expect run_command("build.json --quiet") == CommandResult {
      stderr: "whenready: thumbs failed with exit code 7, so it's starting try 2 of 2.\n",
    }

    expect inputs_of("thumbs").size == 2
  })
}

test "a stage that's stopped by a failure or a signal isn't retried" {
  is_signaled = each(false, true)
  with_stages([stage_named("scan"), stage_named("pack", from: [0], retries: 3)], () => {
    script("scan", [:sleep(2s)], code: 2)
    script("pack", [:sleep(8s)], code: 1)
    process = start_command("build.json --quiet")
    scenarios.wait(1s)
    if is_signaled { process.signal(:term) }
    expect process.wait_for_exit(20s) == if is_signaled { 143 } else { 1 }
    expect inputs_of("pack").size == 1 and process.stderr() == ""
  })
}

test "whatever fails, a failed try's output reaches no reader and no file" {
  stages = `
    {"stages": [
      {"name": "scan", "run": "scan", "retries": 1, "output": "list"},
      {"name": "pack", "run": "pack", "retries": 1, "from": ["scan"]}
    ]}
    `
  with_build(stages, () => {
    script_once("scan", [:stdout("junk\nand more ju"), :sleep(1s)], code: 75)
    script("scan", [:stdout("a\nb\n")])
    script_once("pack", [:read_until("\n")], code: 75)
    script("pack", [:read_to_end])
    result = simulate(() => run_command("build.json --quiet"))
    expect inputs_of("pack").all(input => "a\nb\n".starts_with(input))
    expect read_file("list") is none | some("a\nb\n")
    expect inputs_of("scan").size <= 2 and inputs_of("pack").size <= 2
    if result.exit_code == 0 {
      expect read_file("list") == "a\nb\n" and inputs_of("pack").last() == "a\nb\n"
    }
  })
}

test "a retry that races the build's failure has its line only if it starts" {
  with_stages([stage_named("scan"), stage_named("pack", from: [0], retries: 1)], () => {
    script("scan", [:sleep(1s)], code: 2)
    script_once("pack", [:sleep(1s)], code: 75)
    script("pack", [:sleep(1h)])
    result = simulate(only: [], () => run_command("build.json"))
    expect result.exit_code == 1 and inputs_of("pack").size == 1 + result.stderr.lines().size
    expect result.stdout.ends_with("stopped\nThe build FAILED.\n")
      or inputs_of("pack").size == 1
        and result.stdout.ends_with("exit code 75\nThe build FAILED.\n")
  })
}
