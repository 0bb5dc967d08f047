// Tests the commands on schemas with `change`.
import server/scenarios { CommandResult, run_command, write_file }
import ../main { skipped, with_tool }
import ./fixtures { changes_report }

const changes_layout: Str = embed "../../test/expected/changes.layout"
const mixed_layout: Str = embed "../../test/expected/mixed.layout"
const mixed_trial: Str = embed "../../test/expected/mixed.trial"
const checked_change_routines: Str = embed "../../test/expected/checked_change.routines"

// The packets of changes_report. They were worked out apart from this program, so don't
// replace them with its output.
const changes_packets = ["2aa08c80cffd8680", "2aa44a00d4c368", "2aa648c640c370", "2aa846e0d9ea"]

const nested_schema = `
  packet 12 bytes checked
  report a {
    id: 0..15
    down: repeat 0..6 of {
      oxygen: optional 0..500 step 0.5 change -1.00..0.5
      mode: choice { slow: 0..63 change 0..1, fast: 0..63 change 0..1 }
    }
    up: repeat 0..3 of 0..63 change 0..1
  }
  `

const nested_report = `
  {"a": {"id": 9, "down": [
    {"oxygen": 200, "mode": {"slow": 7}},
    {"oxygen": 199, "mode": {"slow": 8}},
    {"mode": {"fast": 8}},
    {"oxygen": 199, "mode": {"fast": 9}},
    {"oxygen": 199.5, "mode": {"slow": 9}}
  ], "up": [9, 10, 10]}}
  `

// Schemas, layouts and routines

test "a change in the context, that saves nothing or that's off step is refused" with scenarios {
  fields = each(
    "cycle: 0..255 change 0..1, t: repeat 0..10 of 0..255",
    "t: repeat 0..10 of 0..255 change -64..64",
    "t: repeat 0..10 of 0..2000 step 10 change -15..15",
  )
  with_tool(() => {
    write_file("bad", "packet 8 bytes\nreport a \{ {fields} }\n")
    result = run_command("layout bad")
    expect result.exit_code == 1 and result.stdout == "" and result.stderr.contains("`change`")
  })
}

test "layout shows each change's range and bits" with scenarios {
  with_tool(() => {
    expect run_command("layout changes") == CommandResult { stdout: changes_layout }
  })
}

test "layout describes each kind of report, with its changes and its check" with scenarios {
  with_tool(() => {
    expect run_command("layout mixed") == CommandResult { stdout: mixed_layout }
  })
}

test "routines shows a change's operands and the check's seed" with scenarios {
  with_tool(() => {
    write_file(
      "small",
      "packet 5 bytes checked\n"
        + `report r { id: optional 0..3, t: repeat 0..2 of 0..14 or missing change -1..0 }`,
    )
    expect run_command("routines small") == CommandResult { stdout: checked_change_routines }
  })
}

// Packing and unpacking

test "a reading is sent as a change whenever it can be" with scenarios {
  with_tool(() => {
    expect run_command("pack changes", input: changes_report)
      == CommandResult { stdout: changes_packets.join("\n") + "\n" }
  })
}

test "an absent field, another case or another repeat isn't a base" with scenarios {
  with_tool(() => {
    write_file("nested", nested_schema)
    expect run_command("pack nested", input: nested_report)
      == CommandResult { stdout: "9b82cc803e3444c77f09ffef\n9ba989e07bd2\n" }
  })
}

const changes_without_second = `
  [
    {"dive": {
      "cycle": 42,
      "levels": [
        {"depth": 2000, "temperature": 2.15},
        {"depth": 1900, "temperature": 2.25},
        {"depth": 1800, "temperature": 2.21},
        {"depth": 1700, "temperature": 2.21},
        {"$lost": 2},
        {"depth": 1400, "temperature": null},
        {"depth": 1300, "temperature": 2.40},
        {"depth": 1100, "temperature": 2.35},
        {"depth": 1000, "temperature": 2.36}
      ]
    }}
  ]

  `

test "losing a packet of changes costs only its own samples" with scenarios {
  with_tool(() => {
    lines = [3, 2, 0].map(at => changes_packets[at]).join("\n")
    expect run_command("unpack changes", input: lines)
      == CommandResult { stdout: changes_without_second }
  })
}

const last_two_cycles = `
  [
    {"dive": {
      "cycle": 6,
      "levels": [
        {"depth": 2000, "temperature": 2.15},
        {"depth": 1900, "temperature": 2.16}
      ]
    }},
    {"dive": {
      "cycle": 7,
      "levels": [
        {"depth": 100, "temperature": 29.90},
        {"depth": 0, "temperature": 30.00}
      ]
    }}
  ]

  `

test "a packet with a bad change is skipped, and one that forgoes a change isn't" with scenarios {
  no_base = "it has a change with no reading before it to change from"
  out_of_range = "it has a change that leads outside its reading's range"
  with_tool(() => {
    lines = "01102c8a00\n02204c8640e8\n03204c86406a\n04204090cfe8\n05204c80cffe\n"
      + "06204c80cfaf8340\n072040a63b7c\n"
    expect run_command("unpack changes", input: lines) == CommandResult {
      exit_code: 1,
      stdout: last_two_cycles,
      stderr: skipped(1, no_base)
        + skipped(2, no_base)
        + skipped(3, out_of_range)
        + skipped(4, out_of_range)
        + skipped(5, "it has a code that stands for no value"),
    }
  })
}

const both_drifts = `
  [
    {"drift": {
      "cycle": 3,
      "t": [
        4.0,
        4.2,
        4.5,
        4.4
      ]
    }},
    {"drift": {
      "cycle": 3,
      "t": [
        9.0,
        8.9,
        8.9,
        -2.0
      ]
    }}
  ]

  `

test "--each keeps apart checked packets of changes that have the same context" with scenarios {
  with_tool(() => {
    expect run_command("unpack --each mixed", input: "9c21e74180e11f\n9c2374a0009f15\n")
      == CommandResult { stdout: both_drifts }
  })
}

// The counts that trial prints

const changes_trial = `
  dive: 10 samples in 4 packets (worst case 5), 28 bytes
  packet  bytes  samples  hex
       1      8  0..3     2aa08c80cffd8680
       2      7  4..5     2aa44a00d4c368
       3      7  6..7     2aa648c640c370
       4      6  8..9     2aa846e0d9ea
  dive.levels.depth: 6 of 10 sent as changes
  dive.levels.temperature: 4 of 10 sent as changes
  each packet decodes alone, to exactly what was packed

  `

test "trial counts the changes that were sent, out of real and missing readings" with scenarios {
  with_tool(() => {
    expect run_command("trial changes", input: changes_report)
      == CommandResult { stdout: changes_trial }
  })
}

test "trial counts each report's readings in the schema's order, and no absent one" with scenarios {
  with_tool(() => {
    write_file("nested", nested_schema)
    sparse = `{"a": {"id": 1, "down": [{"mode": {"fast": 1}}, {"mode": {"slow": 1}}], "up": []}}`
    lines = run_command("trial nested", input: "[{nested_report}, {sparse}]").stdout.lines()
    expect lines.filter(line => line.ends_with("changes")) == [
      "a.down.oxygen: 2 of 4 sent as changes",
      "a.down.mode.slow: 1 of 3 sent as changes",
      "a.down.mode.fast: 1 of 2 sent as changes",
      "a.up: 2 of 3 sent as changes",
      "a.down.mode.slow: 0 of 1 sent as changes",
      "a.down.mode.fast: 0 of 1 sent as changes",
    ]
  })
}

const mixed_reports = `
  [{"drift": {"cycle": 3, "t": [4.0, 4.2, 4.5, 4.4]}},
  {"dive": {"cycle": 3, "health": {"faults": ["pump", {"leak": 5}]}, "levels": [
    {"depth": 600, "oxygen": 200}, {"depth": 590, "oxygen": null}, {"depth": 570}, {"depth": 540, "oxygen": 0}]}},
  {"drift": {"cycle": 4, "t": []}}]
  `

test "trial names the changes of each kind of report, in any order of kinds" with scenarios {
  with_tool(() => {
    expect run_command("trial mixed", input: mixed_reports) == CommandResult { stdout: mixed_trial }
  })
}
