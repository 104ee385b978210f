// How a run keeps its status file, and what an ask finds there.
import exec { Exec }
import tasks
import time
import server/scenarios { CommandResult, read_file, run_command, start_command, write_file }
import /src/main {
  asked, build_file, inputs_of, no_build, publish, published, script, stage_named, with_build,
  with_diamond, with_stages,
}
import /src/plan

with scenarios

// The build is ready after 1.1 s, and its optional stage goes on for an hour.
fn with_slow_extra(scene: fn()) {
  stages = [stage_named("game"), stage_named("docs", is_optional: true)]
  with_stages(stages, () => {
    script("game", [:sleep(1.1s)])
    script("docs", [:sleep(1h)])
    scene()
  })
}

// `early.json` is ready after `early_time`, and `late.json` fails after `late_time`.
fn with_two_builds(early_time: Duration, late_time: Duration, scene: fn()) {
  with_build("", () => {
    for (name, time, code) in [("early", early_time, 0), ("late", late_time, 1)] {
      write_file("{name}.json", build_file([stage_named(name)]))
      script(name, [:sleep(time)], code)
    }

    scene()
  })
}

test "a run keeps its status file up to date, and ends as it would without one" {
  with_diamond(scene: () => {
    process = start_command("build.json --status today.status")
    scenarios.wait(100ms)
    for _ in 0..99 {
      expect Clock.now() - published().status.taken < 1s
        and published().status.summary is :unknown(_)
      scenarios.wait(1s)
    }

    expect process.wait_for_exit(2s) == 0 and process.stderr() == ""
    expect process.stdout().ends_with("It finished at 09:01:40, after 1m40s.\n")
    expect published().status.summary is :ready(_) and published().run.build == "build.json"
  })
}

test "a status file that holds something else is refused, and no stage starts" {
  with_diamond(scene: () => {
    write_file("notes.txt", "Playtest at 14:00\n")
    expect run_command("build.json --status notes.txt") == CommandResult {
      exit_code: 2,
      stderr: "whenready: the status can't be kept in notes.txt: it isn't a build's status\n",
    }

    expect read_file("notes.txt") == "Playtest at 14:00\n" and Exec.calls.is_empty()
  })
}

test "trouble with the status file is reported once, and the status is back when it's over" {
  with_diamond(scene: () => {
    process = start_command("build.json --status today.status")
    for _ in 0..2 {
      scenarios.wait(5s)
      write_file("today.status", "notes")
      scenarios.wait(5s)
      expect read_file("today.status") == "notes"
      scenarios.remove_file("today.status")
    }

    expect process.wait_for_exit(2m) == 0 and published().status.summary is :ready(_)
    expect process.stderr()
      == "whenready: the status wasn't saved in today.status: it isn't a build's status\n"
  })
}

test "a failing disk under the status doesn't change how the build goes" {
  with_slow_extra(() => {
    process = start_command("{publish} --quiet")
    scenarios.wait(200ms)
    scenarios.set_disk_fault(each(:full, :error, :stalled("today.status")))
    scenarios.wait(1m)
    expect asked().exit_code != 0
    scenarios.set_disk_fault(:ok)
    scenarios.wait(12s)
    expect asked().stdout.ends_with("It finished at 09:00:01, after 1s.\n")
    expect process.wait_for_exit(1h) == 0 and process.stderr().lines().size == 1
  })
}

test "a build is published as soon as it's ready, and stays so if its run is killed" {
  with_slow_extra(() => {
    _ = start_command(publish)
    scenarios.wait(1.2s)
    scenarios.kill()
    scenarios.wait(10s)
    expect asked().exit_code == 0
      and asked().stdout
        .ends_with("-  unknown\nThe build is READY. It finished at 09:00:01, after 1s.\n")
  })
}

test "a run that a signal stops has failed, unless it was ready" {
  (delay, code) = each((1s, 1), (2s, 0))
  with_slow_extra(() => {
    process = start_command(publish)
    scenarios.wait(delay)
    process.signal(each(:int, :term, :hup))
    expect process.wait_for_exit(20s) is some(129 | 130 | 143)
    scenarios.wait(1m)
    expect asked().exit_code == code and asked().stdout.contains("-  stopped\nThe build ")
  })
}

test "a build with a failed optional stage is ready, and the next build's failure replaces that" {
  stages = [
    stage_named("scan"),
    stage_named("pack", from: [0]),
    stage_named("thumbs", from: [0], is_optional: true),
  ]

  with_stages(stages, () => {
    script("scan", [:sleep(1s), :stdout("1\n2\n3\n4\n")])
    script("pack", [:read_to_end])
    script("thumbs", [], code: 7)
    expect run_command("{publish} --quiet") == CommandResult {}
    expect asked("--since 2020-01-01T09:00 --quiet") == CommandResult {}
    expect asked("--since 2099-01-01T09:00") == no_build

    write_file("c.json", build_file([stages[0], plan.Stage { ..stages[1], name: "ship" }]))
    script("ship", [:read_to_end, :stdout("1\n2\n3\n4\n")], code: 5)
    expect run_command("c.json --status today.status --history other") == CommandResult {
      exit_code: 1,
      stdout: """
        Stage  In  Out  To come  State
        scan    -    0        -  running, time left unknown
        ship    0    0  unknown  running, time left unknown
        Forecast: unknown, since scan has no history and no measurable progress.

        Stage  In  Out  To come  State
        scan    -    4        -  done
        ship    4    4        -  failed with exit code 5
        The build FAILED.

        """,
    }

    expect asked("--quiet") == CommandResult { exit_code: 1 }
  })
}

test "an ask finds no build in a missing or empty status file" {
  with_diamond(scene: () => {
    expect asked("--by 2099-01-01T09:00") == no_build and read_file("today.status") is none
    write_file("today.status", "")
    expect asked() == no_build and asked("--quiet") == CommandResult { exit_code: 4 }
    expect asked("--json") == CommandResult { exit_code: 4, stdout: `{"state":"none"}` + "\n" }
    expect asked("--json --quiet") == CommandResult { exit_code: 4 }
  })
}

test "an asker is shown what the run shows, for their own deadline or else the run's" {
  with_diamond(scene: () => {
    _ = run_command("build.json")
    process = start_command("{publish} --by 09:05 --every 100ms")
    scenarios.wait(30.7s)
    expect asked() == CommandResult {
      exit_code: 3,
      stdout: """
        build.json, started at 09:01:40.
        Stage  In  Out  To come  State
        scan    -    3        -  done
        art     3    0        0  running, 30s to 49s left
        audio   3    1        -  done
        pack    1    0      4-6  running, 51s to 1m29s left
        Forecast: between 09:03:02 and 09:03:39, in 51s to 1m29s.
        Decided by: scan > art > pack
        Needed by 09:05:00: in time.

        """,
    }

    expect asked().stdout.cut('\n') is (_, some(shown)) and process.stdout().contains(shown)
    expect asked("--by 09:03:20").stdout.ends_with("Needed by 09:03:20: at risk.\n")
    expect asked("--by 09:03").stdout.ends_with("Needed by 09:03:00: too late.\n")

    expect process.wait_for_exit(2m) == 0
    last_shown = process.stdout().split_text("\n\n").last() else panic("nothing was shown")
    scenarios.wait(1h)
    expect asked() == CommandResult { stdout: "build.json, started at 09:01:40.\n{last_shown}" }
    expect asked("--by 09:03").stdout.ends_with("Needed by 09:03:00: too late.\n")
  })
}

test "yesterday's build has its date, and doesn't pass for today's" {
  with_diamond(scene: () => {
    _ = run_command(publish)
    day = time.date(Clock.now())
    expect asked("--since 09:00").exit_code == 0 and asked("--since 09:00:01") == no_build
    scenarios.wait(24h)
    expect asked().stdout.starts_with("build.json, started at {day} 09:00:00.\n")
    expect asked().stdout.ends_with("It finished at {day} 09:01:40, after 1m40s.\n")
    expect asked("--since 08:00") == no_build
  })
}

test "a killed run is lost after 10 seconds, and keeps its counts" {
  with_diamond(scene: () => {
    _ = run_command("build.json")
    _ = start_command("{publish} --by 09:05")
    scenarios.wait(30.7s)
    scenarios.kill()
    scenarios.wait(9.4s)
    expect asked().exit_code == 3
    scenarios.wait(600ms)
    expect asked() == CommandResult {
      exit_code: 4,
      stdout: """
        build.json, started at 09:01:40.
        Stage  In  Out  To come  State
        scan    -    3        -  done
        art     3    0        -  unknown
        audio   3    1        -  done
        pack    1    0        -  unknown
        Forecast: unknown, since the build was last heard from at 09:02:10.
        Needed by 09:05:00: unknown.

        """,
    }

    expect asked("--json").stdout.starts_with(`{"state":"lost","build":"build.json",`)
    expect asked("--by 09:02:15").stdout.ends_with("Needed by 09:02:15: too late.\n")
  })
}

test "a status that was saved long ago is still read, and its run is lost" {
  with_build("", () => {
    saved = `
      {"whenready_run":{"build":"b.json","started":"2020-01-01T09:00:00.000Z",
        "deadline":"2020-01-01T14:00:00.000Z","rank":1577869200000000},
       "status":{"taken":"2020-01-01T09:00:30.000Z","rows":[
        {"name":"scan","is_required":true,"records_out":4,"state":{"ended":{"exited":0}}},
        {"name":"cook","is_required":true,"records_in":2,"records_out":1,
         "state":{"running":{"to_come":[2,2]}}}],
        "summary":{"unknown":"cook has no history and no measurable progress"}}}
      `
    write_file("today.status", saved)
    line = `
      {"state":"lost","build":"b.json","started":1577869200,"finished":null,"early":null,
      "late":null,"needed_by":1577887200,"answer":"too late","early_branch":null,
      "late_branch":null,"no_history":null,"stages":[
      {"name":"scan","optional":false,"in":null,"out":4,"state":"done"},
      {"name":"cook","optional":false,"in":2,"out":1,"state":"unknown"}]}
      `
    expect asked("--json") == CommandResult { exit_code: 4, stdout: line.replace("\n", "") + "\n" }
  })
}

test "the status file belongs to the run that started last, whichever ends last" {
  with_two_builds(each(1.2s, 3s, 9s), late_time: each(0s, 4s), () => {
    first = start_command("early.json --status today.status")
    scenarios.wait(1.1s)
    scenarios.move_clock(each(0s, -1h))
    second = start_command("late.json --status today.status")
    for _ in 0..40 {
      scenarios.wait(250ms)
      result = asked()
      expect result.stdout.starts_with("late.json, ") and result.exit_code is 1 | 3
    }

    expect first.exit_code() == 0 and first.stderr() == "" and second.exit_code() == 1
    expect asked().exit_code == 1
  })
}

test "a run that ends as the next one starts never has the last word, however they race" {
  with_two_builds(0s, late_time: 0s, () => {
    (codes, during) = simulate(only: [], () => {
      first = start_command("early.json --status today.status --quiet")
      scenarios.wait_for(1m, () => read_file("today.status") is not none)
      (second, answer) =
        tasks.all(() => run_command("late.json --status today.status --quiet"), () => asked())
      ((first.wait_for_exit(1m), second.exit_code), answer)
    })

    expect codes == (some(0), 1) and during.exit_code is 0 | 1 | 3
    expect asked().stdout.starts_with("late.json, ") and asked().exit_code == 1
  })
}

test "whatever fails, an earlier run's READY doesn't outlast the start of a stage" {
  with_two_builds(0s, late_time: 1s, () => {
    expect run_command("early.json --status today.status").exit_code == 0
    _ = simulate(() => run_command("late.json --status today.status"))
    result = asked()
    expect result.exit_code != 2 and result != no_build
    if not inputs_of("late").is_empty() {
      expect result.stdout.starts_with("late.json, ") and result.exit_code != 0
    }
  })
}
