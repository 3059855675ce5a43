// These tests run the real main on a simulated machine.
import tasks
import server/scenarios { CommandResult, run_command, start_command }

const example: [u8] = embed "../examples/village.json"
const example_report: Str = embed "../examples/village.txt"

fn example_text() -> Text { example.utf8() else panic("the example is text") }

fn with_tool(scene: fn()) {
  scenarios.run(main, autostart: false, files: [("village.json", example_text())], scene)
}

// Runs the command on the example, with one piece of it replaced.
fn run_changed(from: Str, to: Str) -> CommandResult {
  expect example_text().contains(from)
  run_command("", input: example_text().replace(from, to))
}

fn refused_with(message: Str) -> CommandResult {
  CommandResult { exit_code: 1, stderr: "fence-shares: {message}\n" }
}

test "the example's statements are those in examples/village.txt" with scenarios {
  with_tool(() => {
    expect run_command("village.json") == CommandResult { stdout: example_report }
  })
}

test "an owner can be given just their own statement" with scenarios {
  with_tool(() => {
    bobs = example_report.split_text("\n\n").get(1) else panic("Bob is second")
    expect run_command("village.json --owner Bob") == CommandResult { stdout: "{bobs}\n" }
    expect run_command("village.json --owner Bob --json").stdout.starts_with(`{"owner":"Bob",`)
    expect run_command("village.json --owner Di") == refused_with(`"Di" isn't one of the owners`)
  })
}

test "a name can't forge a line of a statement" with scenarios {
  with_tool(() => {
    lines = run_changed(`"Cy"`, `"Cy\nYou pay Cy 900.00"`).stdout
    expect lines.lines().size == example_report.lines().size
  })
}

test "the settlement is written as JSON" with scenarios {
  village = """
    \{"standards": [\{"name": "wire", "price": 10}],
     "owners": [\{"name": "Ann", "requires": "wire"}, \{"name": "Bob", "requires": "wire"}],
     "plots": [\{"owner": "Ann", "outline": [[0, 0], [3, 4], [0, 4]]},
               \{"owner": "Bob", "outline": [[0, 0], [3, 4], [3, 0]]}],
     "rules": \{"agreements": [\{"owner": "Ann", "neighbor": "Bob", "percent": 100}]}}
    """
  expected = `{"cost":50.00,"granted":0.00,"households":[`
    + `{"name":"Ann","grant":0.00,"statements":[{"owner":"Ann","stretches":[{"neighbor":"Bob",`
    + `"path":[[0.00,0.00],[3.00,4.00]],"length":5.00,"upkeep":5.00,"assigned":0.00,`
    + `"at_own_cost":0.00,"required":"wire","standard":"wire","cost":50.00,`
    + `"jobs":[{"task":"build","length":5.00,"ground_percent":100,"cost":50.00}]}],`
    + `"work":50.00,"balancing":{"Bob":0.00},"grant":0.00,"contribution":50.00,`
    + `"share":50.00,"repairs":0.00,"upgrade":0.00,"credit":0.00}]},`
    + `{"name":"Bob","grant":0.00,"statements":[{"owner":"Bob","stretches":[],`
    + `"work":0.00,"balancing":{"Ann":0.00},"grant":0.00,"contribution":0.00,`
    + `"share":0.00,"repairs":0.00,"upgrade":0.00,"credit":0.00}]}],"gaps":[],`
    + `"near_misses":[],"owners_without_boundary":[],"assignments_without_boundary":[]}`
  with_tool(() => {
    expect run_command("--json", input: village) == CommandResult { stdout: expected + "\n" }
  })
}

// Ann and Bob's fields, with this list of assignments.
fn two_fields_json(assignments: Str) -> Text {
  `{"standards": [{"name": "wire", "price": 10}],`
    + `"owners": [{"name": "Ann", "requires": "wire"}, {"name": "Bob", "requires": "wire"}],`
    + `"plots": [{"owner": "Ann", "outline": [[0, 0], [50, 0], [50, 100], [0, 100]]},`
    + `{"owner": "Bob", "outline": [[50, 0], [100, 0], [100, 100], [50, 100]]}],`
    + "\"assignments\": {assignments}}"
}

test "assignments are read, and are in the JSON of a statement" with scenarios {
  village = two_fields_json(
    `[{"owner": "Ann", "line": [[50, 0], [50, 30]], "at_own_cost": true},`
      + `{"owner": "Ann", "line": [[50, 30], [50, 40]]}]`
  )
  with_tool(() => {
    printed = run_command("--json --owner Ann", input: village).stdout
    expect printed.contains(`"length":65.00,"upkeep":65.00,"assigned":40.00,"at_own_cost":30.00,`)
    expect run_command("", input: village.replace("[50, 30], [50, 40]", "[50, 20], [50, 40]"))
      == refused_with("assignments 1 and 2 overlap near (50.00, 20.00)")
  })
}

test "the stretches are printed as assignments, which the village can be given" with scenarios {
  village = two_fields_json(`[{"owner": "Ann", "line": [[50, 0], [50, 30]], "at_own_cost": true}]`)
  anns = `{"owner":"Ann","line":[[50.00,0.00],[50.00,30.00]],"at_own_cost":true},`
    + `{"owner":"Ann","line":[[50.00,30.00],[50.00,65.00]],"at_own_cost":false}`
  bobs = `{"owner":"Bob","line":[[50.00,65.00],[50.00,100.00]],"at_own_cost":false}`
  options = each("--assignments", "--assignments --json")
  with_tool(() => {
    printed = run_command(options, input: village)
    expect printed == CommandResult { stdout: "[{anns},{bobs}]\n" }
    expect run_command(options, input: two_fields_json(printed.stdout)) == printed
    expect run_command("{options} --owner Bob", input: village).stdout == "[{bobs}]\n"
    expect run_command("{options} --owner Di", input: village)
      == refused_with(`"Di" isn't one of the owners`)

    all_anns = village.replace("[50, 30]", "[50, 100]")
    expect run_command("{options} --owner Bob", input: all_anns) == CommandResult { stdout: "[]\n" }
  })
}

test "a mistake in the village is refused, and says where it is" with scenarios {
  with_tool(() => {
    expect run_changed("[140, 30], [100, 30]", "[140, 30], [90, 30]")
      == refused_with(`plot 2 (Bob) and plot 3 (Cy) overlap near (100.00, 30.00)`)
    expect run_changed(`"wire", "price": 10.00`, `"wyre", "price": 10.00`)
      == refused_with(`"wire" isn't one of the standards`)
    expect run_changed("25.00", "-25") == refused_with(`"standards[1].price": can't be negative`)
    expect run_changed("25.00", "25.001")
      == refused_with(`"standards[1].price": must have at most 2 digits after the point`)
    expect run_changed("[140, 0]", "[14000000, 0]")
      == refused_with(`"plots[2].outline[1][0]": must be -10000000 to 10000000`)
    expect run_changed("household_cap", "cap") == refused_with(
      `"rules.grant": line 25: the name at column 32 isn't allowed here. Did you mean household_cap?`
    )
  })
}

// Ann and Bob each have repairs of 120.00, which the grant is enough for.
fn with_voucher(voucher: Str) -> Text {
  two_fields_json(
    `[], "fences": [{"line": [[50, 0], [50, 100]], "standard": "wire", "damage_percent": 24}],`
      + `"rules": {"grant": {"total": 1000, "household_cap": 1000, "voucher": `
      + "{voucher}}}"
  )
}

test "grants in vouchers are printed as any others are" with scenarios {
  options = each("", "--json", "--owner Bob", "--owner Bob --json", "--assignments")
  capped = with_voucher("null").replace(`"household_cap": 1000`, `"household_cap": 100`)
  with_tool(() => {
    expect run_command(options, input: with_voucher("50.00"))
      == CommandResult { stdout: run_command(options, input: capped).stdout }

    printed = run_command("", input: with_voucher("50.00")).stdout
    expect printed.lines().last_items(5).map(line => line.words().list().join(" ")) == [
      "Cost of all the work 240.00",
      "Owners' contributions 40.00",
      "Grants 200.00",
      "to Ann 100.00",
      "to Bob 100.00",
    ]
  })
}

test "a voucher that's worth nothing, or has part of a cent, is refused" with scenarios {
  with_tool(() => {
    for voucher in ["0", "-5"] {
      expect run_command("", input: with_voucher(voucher))
        == refused_with(`"rules.grant.voucher": must be more than zero`)
    }

    expect run_command("", input: with_voucher("0.005"))
      == refused_with(`"rules.grant.voucher": must have at most 2 digits after the point`)
  })
}

test "plots that nearly meet get a warning" with scenarios {
  with_tool(() => {
    outcome = run_changed("[[0, 0], [50, 0], [50, 100]", "[[0, 0], [49.7, 0], [49.7, 100]")
    expect outcome.exit_code == 0
    expect outcome.stderr
      == "fence-shares: warning: Ann and Bob share no fence along 100.00 m near "
        + "(49.70, 50.00), where their plots come within 1.00 m but don't meet\n"
        + "fence-shares: warning: Ann has no boundary with any other owner\n"
  })
}

test "every gap gets a warning, whatever is being printed" with scenarios {
  village = """
    \{"standards": [\{"name": "wire", "price": 10}],
     "owners": [\{"name": "Ann", "requires": "wire"}, \{"name": "Bob", "requires": "wire"},
                \{"name": "Cy", "requires": "wire"}],
     "plots": [\{"owner": "Ann", "outline": [[0, 0], [9.5, 0], [9.5, 8], [0, 8]]},
               \{"owner": "Bob", "outline": [[10, 0], [20, 0], [20, 8], [10, 8]]},
               \{"owner": "Cy", "outline": [[21, 0], [30, 0], [30, 6], [21, 6]]}]}
    """
  options = each("", "--json", "--owner Ann", "--owner Cy --json", "--assignments")
  with_tool(() => {
    outcome = run_command(options, input: village)
    expect outcome.exit_code == 0
    expect outcome.stderr.lines().map(line => line.cut_text(" near ").0) == [
      "fence-shares: warning: Ann and Bob share no fence along 8.00 m",
      "fence-shares: warning: Bob and Cy share no fence along 6.00 m",
      "fence-shares: warning: Ann has no boundary with any other owner",
      "fence-shares: warning: Bob has no boundary with any other owner",
      "fence-shares: warning: Cy has no boundary with any other owner",
    ]
  })
}

test "zones that narrowly miss are warned of after gaps, and before owners with no boundary"
    with scenarios {
  village = """
    \{"standards": [\{"name": "wire", "price": 10}],
     "owners": [\{"name": "Ann", "requires": "wire"}, \{"name": "Bob", "requires": "wire"},
                \{"name": "Cy", "requires": "wire"}],
     "plots": [\{"owner": "Ann", "outline": [[0, 0], [50, 0], [50, 100], [0, 100]]},
               \{"owner": "Bob", "outline": [[50, 0], [100, 0], [100, 100], [50, 100]]},
               \{"owner": "Cy", "outline": [[101, 0], [110, 0], [110, 6], [101, 6]]}],
     "terrain": [\{"outline": [[50, 0], [80, 0], [80, 100], [50.06, 100]], "cost_percent": 300}]}
    """
  warnings = "fence-shares: warning: Bob and Cy share no fence along 6.00 m near (100.00, 3.00), "
    + "where their plots come within 1.00 m but don't meet\n"
    + "fence-shares: warning: terrain 1 misses 100.00 m of the boundary between Ann and Bob "
    + "near (50.00, 50.00), where its rim comes within 1.00 m\n"
    + "fence-shares: warning: Cy has no boundary with any other owner\n"
  listed = `"near_misses":[{"zone":1,"owner":"Ann","neighbor":"Bob","length":100.00,`
    + `"place":[50.00,50.00]}],"owners_without_boundary":["Cy"],`
    + `"assignments_without_boundary":[]}`
  options = each("", "--owner Ann", "--owner Cy --json")
  with_tool(() => {
    expect run_command("--json", input: village).stdout.ends_with(listed + "\n")

    // The statements are those of a village whose zone is nowhere near.
    clear = run_command(options, input: village.replace("[50.06, 100]", "[70, 100]"))
    expect not clear.stderr.contains("terrain")
    expect run_command(options, input: village)
      == CommandResult { stdout: clear.stdout, stderr: warnings }
  })
}

test "an assignment on no shared boundary is warned of, and changes no amount" with scenarios {
  village =
    two_fields_json(`[{"owner": "Ann", "line": [[100, 0], [100, 30]], "at_own_cost": true}]`)
  options = each("", "--owner Bob", "--assignments")
  with_tool(() => {
    expect run_command(options, input: village) == CommandResult {
      stdout: run_command(options, input: two_fields_json("[]")).stdout,
      stderr: "fence-shares: warning: assignment 1 is on no shared boundary, so it's left out\n",
    }

    listed = run_command("--json", input: village).stdout
    expect listed.ends_with(`"assignments_without_boundary":[1]}` + "\n")
  })
}

test "neither an assignment that's partly on a boundary, nor a fence on none, is warned of"
    with scenarios {
  village = two_fields_json(
    `[{"owner": "Ann", "line": [[0, 0], [50, 0], [50, 30]], "at_own_cost": true}],`
      + `"fences": [{"line": [[100, 0], [100, 100]], "standard": "wire"}]`
  )
  with_tool(() => {
    outcome = run_command("--json", input: village)
    expect outcome.exit_code == 0 and outcome.stderr == ""
    expect outcome.stdout.contains(`"contribution":650.00`)
      and outcome.stdout.contains(`"contribution":350.00`)
  })
}

test "all four kinds of warning are given in order, unless the owner is unknown" with scenarios {
  village = """
    \{"standards": [\{"name": "wire", "price": 10}],
     "owners": [\{"name": "Ann", "requires": "wire"}, \{"name": "Bob", "requires": "wire"},
                \{"name": "Cy", "requires": "wire"}],
     "plots": [\{"owner": "Ann", "outline": [[0, 0], [50, 0], [50, 100], [0, 100]]},
               \{"owner": "Bob", "outline": [[50, 0], [100, 0], [100, 100], [50, 100]]},
               \{"owner": "Cy", "outline": [[101, 0], [110, 0], [110, 6], [101, 6]]}],
     "terrain": [\{"outline": [[50.5, 0], [80, 0], [80, 100], [50.5, 100]], "cost_percent": 300}],
     "assignments": [\{"owner": "Ann", "line": [[0, 0], [0, 30]], "at_own_cost": true}]}
    """
  options = each("", "--assignments")
  with_tool(() => {
    expect run_command("--json", input: village).stdout.starts_with(`{"cost":1000.00,`)

    outcome = run_command(options, input: village)
    expect outcome.exit_code == 0
    expect outcome.stderr.lines().map(line => line.cut_text(" near ").0) == [
      "fence-shares: warning: Bob and Cy share no fence along 6.00 m",
      "fence-shares: warning: terrain 1 misses 100.00 m of the boundary between Ann and Bob",
      "fence-shares: warning: Cy has no boundary with any other owner",
      "fence-shares: warning: assignment 1 is on no shared boundary, so it's left out",
    ]
    expect run_command("{options} --owner bob", input: village)
      == refused_with(`"bob" isn't one of the owners`)

    // A mistake in the village comes first.
    expect run_command("{options} --owner bob", input: village.replace("[0, 30]", "[0, 0]"))
      == refused_with("assignment 1 has no length")
  })
}

test "a file that can't be read exits with 2, and --help prints the usage" with scenarios {
  with_tool(() => {
    expect run_command("x")
      == CommandResult { exit_code: 2, stderr: "fence-shares: \"x\": no such file or folder\n" }
    expect run_command("--help").stdout.contains("usage")
  })
}

test "damaged input is settled or refused, without a hang or a panic" (
  position: u16,
  new_byte: u8?,
) {
  var input = copy example
  index = Int(position) % input.size
  if new_byte is some(byte) { input[index] = byte } else { input.truncate(index) }
  records = json.decode_strict<Village>(input) catch _ { return }
  tasks.isolated(limits: tasks.Limits { cpu: :total(1s), memory: 1 << 28 }, () => {
    _ = settlement.settle(records) catch _ {}
  })
}

test "a reader that goes away ends the tool with 141" with scenarios {
  with_tool(() => {
    process = start_command("village.json")
    process.close_output()
    expect process.wait_for_exit(1m) == 141
  })
}
