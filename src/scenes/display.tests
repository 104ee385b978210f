// What a run shows in a log and on a terminal.
import extra/tui
import server/scenarios { CommandResult, read_file, run_command, start_command }
import /src/main { script, stage_named, with_build, with_diamond, with_stages }

with scenarios

fn screen_of(process: scenarios.HostProcess) -> List<Text> {
  var pane = tui.Pane.new(80, 24, 0)
  _ = pane.push(process.terminal_output().bytes)
  text = pane.frame(0).text()
  text.trim_end().lines().map(line => copy line.trim_end())
}

test "a log shows the counts as they change" {
  with_diamond(scene: () => {
    process = start_command("build.json --every 2s")
    scenarios.wait(5s)
    expect process.stdout().contains("art     1    0  unknown  running")
    scenarios.wait(94s)
    expect process.stdout().contains("pack    6    0        0  running")
    expect not process.stdout().contains("READY")
    expect process.wait_for_exit(2s) == 0
  })
}

test "the build goes on when nobody reads its status" {
  with_diamond(scene: () => {
    process = start_command("build.json")
    process.close_output()
    expect process.wait_for_exit(5m) == 0 and read_file("out/pack") == "game"
  })
}

test "a quiet build prints only its stages' messages, and has the same exit code" {
  code = each(0, 1)
  with_build(`{"stages": [{"name": "scan", "run": "scan"}]}`, () => {
    script("scan", [:sleep(1s), :stderr("oops\n")], code)
    expect run_command("build.json --quiet")
      == CommandResult { exit_code: code, stderr: "scan: oops\n" }
    process = start_command("build.json --quiet", has_terminal: true)
    expect process.wait_for_exit(1m) == code and screen_of(process) == ["scan: oops"]
  })
}

test "a terminal shows one table, below the stages' messages" {
  with_build(`{"stages": [{"name": "scan", "run": "scan"}]}`, () => {
    script("scan", [:sleep(1s), :stderr("a warn"), :sleep(1s), :stderr("ing\n"), :sleep(9s)])
    process = start_command("build.json", has_terminal: true)
    scenarios.wait(5s)
    expect screen_of(process)[..2] == ["scan: a warning", "Stage  In  Out  To come  State"]
    expect process.wait_for_exit(1m) == 0
    expect screen_of(process) == [
      "scan: a warning",
      "Stage  In  Out  To come  State",
      "scan    -    0        -  done",
      "The build is READY. It finished at 09:00:11, after 11s.",
    ]
  })
}

test "stages that complain at the same time, as the table is drawn, lose no message" {
  with_stages(["a", "b"].map(name => stage_named(name)), () => {
    for name in ["a", "b"] {
      script(name, [:sleep(250ms), :stderr("oops\n"), :sleep(250ms)])
    }

    screen = simulate(only: [], () => {
      process = start_command("build.json", has_terminal: true)
      expect process.wait_for_exit(1m) == 0
      screen_of(process)
    })

    expect screen.size == 6 and screen[..2].sorted() == ["a: oops", "b: oops"]
  })
}
