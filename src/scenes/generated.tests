// Generated builds, compared with a plain model of what each stage gets and how it ends.
import server/scenarios { run_command }
import /src/main { inputs_of, script, script_once, with_stages }
import /src/plan

with scenarios

// A stage of a generated build. It reads all of its input, works, prints its records and exits.
data Role {
  reads: [Bool; 3],
  is_optional: Bool,
  minutes: Few,
  records: Few,
  is_faulty: Bool,
  flakes: Few,  // Before that, this many tries read it all, print junk a minute later and fail.
  spare: Few,   // If it isn't faulty, it has this many retries that it doesn't need.
}

type Few = Int where 0 <= it <= 3

// The first stage is required, and a stage after an optional one is optional too.
fn stages_for(roles: [Role]) -> List<plan.Stage> {
  var stages = List<plan.Stage>()
  for id, role in roles {
    inputs = List.filled_by(id, input => Size(input)).filter(input => role.reads[input])
    is_required = id == 0 or (not role.is_optional and inputs.all(at => stages[at].is_required))
    retries = role.flakes + if role.is_faulty { 0 } else { role.spare }
    stages.push(plan.Stage { name: "s{id}", command: "s{id}", inputs, is_required, retries })
  }

  stages
}

// The seconds keep any two stages from ending together.
fn work_time(roles: [Role], id: Size) -> Duration { 1m * roles[id].minutes + 1s * (1 << id) }

fn output_of(roles: [Role], id: Size) -> List<Text> {
  List.filled_by(roles[id].records, at => "s{id}.{at}\n")
}

// Whether each stage gets to its own end, by the rules in README.md.
fn survivors(roles: [Role], stages: [plan.Stage]) -> List<Bool> {
  var ends = List<Duration>(), build_fails = forever
  for id, stage in stages {
    starts = stage.inputs.map(input => if roles[input].is_faulty { forever } else { ends[input] })
    start = starts.max() else 0s
    took = 1m * roles[id].flakes + work_time(roles, id)
    ends.push(if start == forever { forever } else { start + took })
    if stage.is_required and roles[id].is_faulty { build_fails = min(build_fails, ends[id]) }
  }

  ends.map(end => end != forever and end <= build_fails)
}

fn expect_as_modeled(roles: [Role]) {
  stages = stages_for(roles)
  with_stages(stages, () => {
    for id, role in roles {
      output = output_of(roles, id).join("")
      code = if role.is_faulty { 7 } else { 0 }
      for _ in 0..role.flakes {
        script_once("s{id}", [:read_to_end, :sleep(1m), :stdout("junk\nhal")], code: 75)
      }

      script("s{id}", [:read_to_end, :sleep(work_time(roles, id)), :stdout(output)], code)
    }

    result = run_command("build.json")
    is_ready = every id in 0..4 { not (stages[id].is_required and roles[id].is_faulty) }
    expect result.exit_code == if is_ready { 0 } else { 1 }
    expect result.stdout.contains("READY") == is_ready

    rows = result.stdout.lines().last_items(5).map(line => line.replace(" (optional)", ""))
    for id, survives in survivors(roles, stages) {
      cells = rows[id].words().list()
      tries = inputs_of("s{id}")
      notices = result.stderr.count("whenready: s{id} failed with exit code 75, so")
      expect notices + 1 == tries.size <= roles[id].flakes + 1
      expect not tries.any(input => input.contains("junk"))
      if not survives {
        expect cells[2..].join(" ") == "0 - stopped"
        continue
      }

      supply = stages[id].inputs.flat_map(input => output_of(roles, input))
      count_in = if stages[id].inputs.is_empty() { "-" } else { "{supply.size}" }
      state = if roles[id].is_faulty { "failed with exit code 7" } else { "done" }
      expect cells.join(" ") == "s{id} {count_in} {roles[id].records} - {state}"

      // The sort is stable, so this also compares the order of each stage's records.
      expect tries.size == roles[id].flakes + 1
      for input in tries {
        received = input.lines().map(line => "{line}\n")
        expect received.sorted_by(record => record[1]) == supply
      }
    }
  })
}

test "any build with no retries is relayed, counted and stopped as a plain model says" (
  roles: [Role; 4],
) {
  expect_as_modeled(roles.map(role => Role { ..role, flakes: 0, spare: 0 }))
}

test "any build with retries is relayed, counted, retried and stopped as a plain model says" (
  roles: [Role; 4],
) {
  expect_as_modeled(roles)
}
