// These tests run the real main on a simulated machine. The scripts in test/ use real commands.
import server/scenarios { CommandResult, run_command }

fn with_build(build: Str, scene: fn()) {
  scenarios.run(main, autostart: false, files: [("build.json", build)], scene)
}

test "a build file that's missing or wrong exits with 2" with scenarios {
  with_build(`{"stages": [{"name": "a", "run": ""}]}`, () => {
    expect run_command("x")
      == CommandResult { exit_code: 2, stderr: "whenready: x: no such file or folder\n" }
    expect run_command("build.json") == CommandResult {
      exit_code: 2,
      stderr: "whenready: build.json: stage a: it has no command to run\n",
    }
  })
}
