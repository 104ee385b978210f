// What reaches each stage and each output file, and how it's counted.
import server/scenarios { read_file, run_command }
import /src/main { inputs_of, script, stage_named, with_build, with_diamond, with_stages }

with scenarios

// `supplies` has the records of each of the stage's inputs. Either input's may come first.
fn expect_relayed(log: Str, name: Str, supplies: [List<Text>]) {
  input = inputs_of(name).first() else return
  received = input.lines().map(line => copy line)
  parts = supplies.map(supply => received.filter(record => supply.has(record)))
  expect parts.sum(part => part.size) == received.size
  for at, part in parts { expect part == supplies[at].first_items(part.size) }
  for line in log.lines() {
    if line.starts_with(name) and line.ends_with(" done") {
      expect parts == supplies and line.words().get(1) == "{received.size}"
    }
  }
}

test "a branching build is counted and saved" {
  with_diamond(scene: () => {
    result = run_command("build.json")
    expect result.exit_code == 0 and result.stderr == ""
    expect result.stdout.ends_with("""
      Stage  In  Out  To come  State
      scan    -    3        -  done
      art     3    5        -  done
      audio   3    1        -  done
      pack    6    1        -  done
      The build is READY. It finished at 09:01:40, after 1m40s.

      """)
    expect read_file("out/pack") == "game"
  })
}

test "stages that print at the same time are merged and counted exactly" {
  stages = [stage_named("a"), stage_named("b"), stage_named("all", from: [0, 1])]
  with_stages(stages, () => {
    script("a", [:stdout("a"), :sleep(1ms), :stdout("1\na"), :sleep(1ms), :stdout("2")])
    script("b", [:stdout("b"), :sleep(1ms), :stdout("1\nb"), :sleep(1ms), :stdout("2\n")])
    script("all", [:read_to_end])
    result = simulate(only: [], () => run_command("build.json"))
    expect result.exit_code == 0 and result.stdout.contains("all     4    0        -  done")
    expect inputs_of("all")[0] is "a1\nb1\nb2\na2" | "b1\na1\nb2\na2" | "b1\nb2\na1\na2"
  })
}

test "records that end at a NUL are counted, whatever newlines they hold" {
  stages = `
    {"separator": "nul", "stages": [
      {"name": "scan", "run": "scan"},
      {"name": "ship", "run": "ship", "from": ["scan"]}
    ]}
    `
  with_build(stages, () => {
    assets = "a\nb\n\u{0}c\u{0}d"
    script("scan", [:sleep(1s), :stdout(assets)])
    script("ship", [:read_to_end, :stdout(assets)], code: 5)
    result = run_command("build.json")
    expect result.exit_code == 1 and inputs_of("ship") == [assets]
    expect result.stdout.ends_with("""
      scan    -    3        -  done
      ship    3    2        -  failed with exit code 5
      The build FAILED.

      """)
  })
}

test "a stage fails if two of its inputs end in the middle of a record" {
  stages = [stage_named("art"), stage_named("audio"), stage_named("pack", from: [0, 1])]
  with_stages(stages, () => {
    script("art", [:sleep(1s), :stdout("a")])
    script("audio", [:sleep(1s), :stdout("b")])
    script("pack", [:read_to_end])
    result = run_command("build.json")
    expect result.exit_code == 1 and result.stdout.ends_with("""
      art     -    1        -  done
      audio   -    1        -  done
      pack    0    0        -  failed: the outputs of art and audio both end without a newline
      The build FAILED.

      """)
  })
}

test "whatever fails, the build is only called ready if its output was saved" {
  with_diamond(scene: () => {
    result = simulate(() => run_command("build.json"))
    if result.exit_code == 0 or result.stdout.contains("READY") {
      expect read_file("out/pack") == "game"
    }
  })
}

test "whatever fails, a stage gets only what was printed, and is done only if it got it all" {
  with_diamond(scene: () => {
    result = simulate(() => run_command("build.json"))
    expect_relayed(result.stdout, "art", [["a", "b", "c"]])
    expect_relayed(result.stdout, "pack", [["1", "2", "3", "4", "5"], ["x"]])
  })
}
