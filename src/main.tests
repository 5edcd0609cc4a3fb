// These tests run the real main on a simulated machine.
import server/scenarios { CommandResult, run_command, start_command }
import /chargers/samples { example, sixty_robots_json, three_robots_json }

const expected_report: Str = embed "../test/three-robots.txt"

fn with_tool(scene: fn()) {
  scenarios.run(main, autostart: false, files: [("in.json", three_robots_json)], scene)
}

// Spoils the input by replacing `right` with `wrong`.
fn expect_refusal(right: Str, wrong: Str, message: Str, input: Str = three_robots_json) {
  expect run_command("", input: input.replace(right, wrong))
    == CommandResult { exit_code: 2, stderr: "chargers: {message}\n" }
}

// The example, with Bolek at 70% after four minutes on D1.
const mid_charge: Text =
  three_robots_json.replace(`"level": 14`, `"level": 70, "on_dock": { "dock": "D1", "minutes": 4 }`)

const fast = `"type": "fast"`

// What to put in place of `fast`, to close D1.
fn closed(from: Str, minutes: Int) -> Text {
  "{fast}, \"closed\": [\{ \"from\": \"{from}\", \"minutes\": {minutes} }]"
}

const tote = `"tote": {`

// What to put in place of `tote`, to give it a limit.
fn limited(limit: Str) -> Text { "{tote} \"charge_limit\": {limit}," }

test "the report is the same from a file or from standard input" with scenarios {
  with_tool(() => {
    expect run_command("in.json") == CommandResult { stdout: expected_report }
    expect run_command("", input: three_robots_json) == CommandResult { stdout: expected_report }
  })
}

test "--json prints the plan as JSON" with scenarios {
  with_tool(() => {
    document = json.parse(run_command("--json in.json").stdout)
    expect document.at("below_reserve").item(0).at("robot").text() == "Bolek"
  })
}

test "a mistake in the input is refused, with where and why" with scenarios {
  with_tool(() => {
    expect_refusal(`"level": 14`, `"level": 101`, `"robots[0].level": must be 0 to 100`)
    expect_refusal(
      `"level": 14`,
      `"level": 14.0001`,
      `"robots[0].level": must have at most 3 digits after the point`,
    )
    expect_refusal(
      `"reserve"`,
      `"reserves"`,
      `"rules": line 3: reserves isn't allowed here. Did you mean reserve?`,
    )
    expect_refusal(`"reserve": 15`, `"reserve": 80`, `"rules": reserve must be below nearly_full`)
    expect_refusal(`"14:00"`, `"2 pm"`, `"demand[1].from": must be a time from 00:00 to 23:59`)
    expect_refusal(`"minutes": 120`, `"minutes": 1441`, `"shift.minutes": must be 1 to 1440`)
    expect_refusal(
      `"up_to": 100`,
      `"up_to": 90`,
      `"models.*.curves.*, line 8": the steps' up_to must rise, and end at 100`,
    )
    expect_refusal(
      `"working": 0.5`,
      `"working": 0`,
      `"models.*.drain.working, line 7": must be more than 0 and at most 100`,
    )
    expect_refusal(`"Lolek"`, `"Bolek"`, `two robots are named Bolek`)
  })
}

test "parts that don't fit together are refused, with which ones" with scenarios {
  with_tool(() => {
    expect_refusal(
      `"docks": [`,
      `"docks": [{ "name": "D1", "type": "slow" },`,
      "two docks are named D1",
    )
    expect_refusal(`"tote": {`, `"cart": {`, "robot Bolek is of model tote, which isn't in models")
    expect_refusal(
      `"north": {`,
      `"south": {`,
      "robot Bolek is in zone north, which isn't in travel_minutes",
    )
    expect_refusal(`"D1": 2`, `"D2": 2`, "zone north has a travel time to D2, which isn't in docks")
    expect_refusal(
      `"from": "13:00"`,
      `"from": "13:01"`,
      "there's no demand from 13:00, when the shift starts",
    )
    expect_refusal(`"14:00"`, `"13:00"`, "there are two demands from 13:00")
    expect_refusal(`"14:00"`, `"15:00"`, "the demand from 15:00 is outside the shift")
  })
}

test "a closed period has to begin in the shift, and last from a minute to a day" with scenarios {
  with_tool(() => {
    for from in ["12:59", "15:00"] {
      expect_refusal(fast, closed(from, 30), "dock D1 is closed from {from}, outside the shift")
    }

    for minutes in [0, 1441] {
      expect_refusal(
        fast,
        closed("13:20", minutes),
        `"docks[0].closed[0].minutes": must be 1 to 1440`,
      )
    }

    expect run_command("", input: three_robots_json.replace(fast, closed("14:59", 1440))).exit_code
      == 0
  })
}

test "a robot that can't be on its dock is refused, with both of their names" with scenarios {
  on_d1 = "robot Bolek is on dock D1"
  stays_past = "{on_d1}, and would have to stay past"
  out_of_range = `"robots[0].on_dock.minutes": must be 0 to 1440`
  cases: List<(Str, Text, Text)> = [
    (`"dock": "D1"`, `"dock": "D7"`, "robot Bolek is on dock D7, which isn't in docks"),
    (
      `"level": 35`,
      `"level": 35, "on_dock": { "dock": "D1", "minutes": 0 }`,
      "robot Lolek is on dock D1, and so is robot Bolek",
    ),
    (fast, `"type": "standard"`, "{on_d1}, which it can't use"),
    (fast, closed("13:00", 1), "{on_d1}, which is closed when the shift starts"),
    (fast, closed("13:00", 120), "{on_d1}, which is closed when the shift starts"),
    (fast, closed("13:05", 30), "{stays_past} its closing at 13:05"),
    (`"minutes": 120`, `"minutes": 5`, "{stays_past} the end of the shift"),
    (`"minutes": 4`, `"minutes": -1`, out_of_range),
    (`"minutes": 4`, `"minutes": 1441`, out_of_range),
  ]

  with_tool(() => {
    for (right, wrong, message) in cases { expect_refusal(right, wrong, message, mid_charge) }
  })
}

test "a robot that starts on a dock has no time of leaving" with scenarios {
  with_tool(() => {
    input = json.encode(samples.with_docked(example([70]), minutes: 30))
    expect run_command("", input: input).stdout
      .contains("D1    Bolek  -       13:00-13:45  13:47  70.0%  100.0%  it's full\n")
    expect run_command("--json", input: input).stdout
      .contains(`"leaves_at":null,"plugs_in_at":0,"unplugs_at":45,"back_at":47,`)
  })
}

test "a limit runs from nearly full to 100" with scenarios {
  with_tool(() => {
    for limit in ["80", "100"] {
      expect run_command("", input: three_robots_json.replace(tote, limited(limit))).exit_code == 0
    }

    for limit in ["0", "79.9"] {
      expect_refusal(tote, limited(limit), "model tote has a charge_limit below nearly_full")
    }

    for limit in ["-1", "100.001", "101"] {
      expect_refusal(tote, limited(limit), `"models.*.charge_limit, line 6": must be 0 to 100`)
    }
  })
}

test "a booking that ends at the limit says so" with scenarios {
  with_tool(() => {
    input = json.encode(samples.with_limit(example([14]), 90))
    expect run_command("", input: input).stdout
      .contains("D1    Bolek  13:00   13:02-13:54  13:56  13.0%  90.0%  it's at its limit\n")
    expect run_command("--json", input: input).stdout
      .contains(`"back_at":56,"level_in":13.000,"level_out":90.000,"ending":"at_limit"`)
  })
}

test "a limit of 100 is the same as none" with scenarios {
  with_tool(() => {
    input = sixty_robots_json.replace(`"drain":`, `"charge_limit": 100, "drain":`)
    expect input.count("charge_limit") == 2
    for args in ["", "--json"] {
      expect run_command(args, input: input)
        == CommandResult { stdout: run_command(args, input: sixty_robots_json).stdout }
    }
  })
}

test "a missing file is refused" with scenarios {
  with_tool(() => {
    expect run_command("x")
      == CommandResult { exit_code: 2, stderr: "chargers: \"x\": no such file or folder\n" }
  })
}

test "damaged input is planned or refused" (position: u16, new_byte: u8) {
  var input = copy three_robots_json.bytes
  input[Int(position) % input.size] = new_byte
  plan = chargers.plan(json.decode_strict<Warehouse>(input)) catch _ { return }
  expect report.text(plan).contains("Predicted levels")
}

test "a reader that goes away ends the tool with 141" with scenarios {
  with_tool(() => {
    process = start_command("in.json")
    process.close_output()
    expect process.wait_for_exit(1m) == 141
  })
}
