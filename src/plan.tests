fn problem(stages: Str) -> Text {
  _ = parse(`{"stages": [` + stages + "]}") catch e { return e.message }
  "none"
}

const scan = `{"name": "scan", "run": "ls"}`

test "a branching build is read" {
  source = `
    {"separator": "nul", "stages": [
      {"name": "scan", "run": "ls"},
      {"name": "cook", "run": "cook", "from": ["scan"]},
      {"name": "list", "run": "sort", "from": ["cook", "scan"], "output": "a/b", "optional": true}
    ]}
    `
  plan = parse(source)
  expect plan.separator == :nul
  expect plan.stages == [
    Stage { name: "scan", command: "ls" },
    Stage { name: "cook", command: "cook", inputs: [0] },
    Stage { name: "list", command: "sort", inputs: [1, 0], output: "a/b", is_required: false },
  ]
}

test "a stage reads only from earlier stages, and from each once" {
  expect problem(`{"name": "a", "run": "x", "from": ["a"]}`)
    == "stage a: it reads from a, which isn't listed before it"
  expect problem(scan + `, {"name": "a", "run": "x", "from": ["scan", "scan"]}`)
    == "stage a: it reads from scan twice"
}

test "the build can't depend on an optional stage, or on nothing" {
  optional = `{"name": "a", "run": "x", "optional": true}`
  expect problem(optional + `, {"name": "b", "run": "x", "from": ["a"]}`)
    == "stage b: it's required, so it can't read from the optional stage a"
  expect problem(each(optional, "")) == "a build needs at least one stage that isn't optional"
}

test "names are distinct and printable, and commands aren't blank" {
  expect problem("{scan}, {scan}") == "stage scan: its name is taken"
  name = each("", " ", `a\nb`, `\u001b[2J`)
  expect problem(`{"run": "x", "name": "` + name + `"}`) == "stage 1 needs a printable name"
  expect problem(`{"name": "a", "run": " "}`) == "stage a: it has no command to run"
  expect problem(`{"name": "a", "run": "x\u0000"}`) == "stage a: its command has a NUL in it"
}

test "outputs are distinct, and stay below the current folder" {
  path = each("", "/a", "../a", "a//b", "./a", "a/")
  expect problem(`{"name": "a", "run": "x", "output": "` + path + `"}`).contains("path below")
  expect problem(`{"name":"a","run":"x","output":"o"}, {"name":"b","run":"x","output":"o"}`)
    == "stage b: another stage has the same output"
}

test "a misspelled field is refused" {
  expect problem(`{"name": "a", "run": "x", "optinal": true}`).contains("optinal")
}

fn with_retries(value: Str) -> Text { `{"name": "a", "run": "x", "retries": ` + value + "}" }

test "retries is a whole number from 0 to 9" {
  count = each(0..=9)
  expect parse(`{"stages": [` + with_retries("{count}") + "]}").stages[0].retries == count
}

test "any other value of retries is refused by name" {
  value =
    each("10", "-1", "1.5", "2.0", "1e400", "9".repeat(30), `"2"`, "true", "null", "[1]", "\{}")
  expect problem(with_retries(value)).contains("retries")
}
