// These tests run the real main on a simulated machine.
import server/scenarios { CommandResult, run_command, start_command, write_file }
import ./commands/fixtures {
  argo_reports, argo_schema, changes_report, changes_schema, checked_schema, mixed_schema,
  pressure_schema, tiny_packets, tiny_report, tiny_schema, without_second,
}
import ./harness { compact, reals_in }

// Runs a scene on a machine that has the tool, and each of these schemas as a file.
pub fn with_tool(scene: fn()) {
  files = [
    ("tiny", tiny_schema),
    ("argo", argo_schema),
    ("checked", checked_schema),
    ("changes", changes_schema),
    ("pressure", pressure_schema),
    ("mixed", mixed_schema),
  ]
  scenarios.run(main, autostart: false, files: files.map(x => (x.0, x.1.bytes)), scene)
}

// How a command ends if its schema or a report is bad.
pub fn refusal(message: Str) -> CommandResult {
  CommandResult { exit_code: 1, stderr: "floatpack: {message}\n" }
}

// What unpack says of a line of standard input that it skips.
pub fn skipped(line: Int, reason: Str) -> Text {
  "floatpack: standard input:{line}: skipped this packet, since {reason}\n"
}

pub const disagrees = "it disagrees with an earlier packet that has the same context"

pub fn unpack_tiny(packets: [Str]) -> CommandResult {
  run_command("unpack tiny", input: packets.join("\n"))
}

const argo_trial: Str = embed "../test/expected/argo.trial"
const argo_layout: Str = embed "../test/expected/argo.layout"
const checked_layout: Str = embed "../test/expected/checked.layout"
const changes_layout: Str = embed "../test/expected/changes.layout"
const tiny_routines: Str = embed "../test/expected/tiny.routines"
const mixed_layout: Str = embed "../test/expected/mixed.layout"
const mixed_trial: Str = embed "../test/expected/mixed.trial"
const checked_change_routines: Str = embed "../test/expected/checked_change.routines"

test "layout prints the widths and the worst case" with scenarios {
  with_tool(() => {
    expect run_command("layout argo") == CommandResult { stdout: argo_layout }
  })
}

test "routines prints both routines" with scenarios {
  with_tool(() => {
    expect run_command("routines tiny") == CommandResult { stdout: tiny_routines }
  })
}

test "pack prints a line for each packet" with scenarios {
  with_tool(() => {
    expect run_command("pack tiny", input: tiny_report)
      == CommandResult { stdout: tiny_packets.join("\n") + "\n" }
    expect run_command("pack tiny", input: "[]") == CommandResult {}
  })
}

test "pack prints nothing if any report is bad" with scenarios {
  with_tool(() => {
    write_file("reports", "[{tiny_report}, {tiny_report.replace("4.40", "4.405")}]")
    expect run_command("pack tiny reports") == refusal(
      "reports: [1].dive.levels[1].temperature: 4.405 isn't one of -2.00..30.00 step 0.01"
    )
    expect run_command("pack tiny", input: "\{")
      == refusal("standard input: must be JSON, but ends too soon")
  })
}

test "pack and trial print nothing, however many sound reports come first" with scenarios {
  command = each("pack", "trial")
  last = each("NaN", `{"dive": {}}`, tiny_report)
  sound = List.filled_by(256, cycle => tiny_report.replace("42", "{cycle}")).join(",")
  with_tool(() => {
    expect run_command("{command} tiny", input: "[{sound}]").exit_code == 0
    result = run_command("{command} tiny", input: "[{sound}, {last}]")
    expect result.exit_code == 1 and result.stdout == ""
  })
}

test "unpack restores a report from packets in any order, and ignores repeats" with scenarios {
  with_tool(() => {
    result = unpack_tiny([
      tiny_packets[2],
      "",
      tiny_packets[0].upper_ascii(),
      tiny_packets[1] + "\r",
      tiny_packets[2],
    ])
    expect result.exit_code == 0 and compact(result.stdout) == compact("[{tiny_report}]")
    expect run_command("pack tiny", input: result.stdout).stdout.lines() == tiny_packets
    expect unpack_tiny([]) == CommandResult { stdout: "[]\n" }
  })
}

test "a lost packet leaves a marked gap" with scenarios {
  with_tool(() => {
    expect unpack_tiny([tiny_packets[0], tiny_packets[2]])
      == CommandResult { stdout: without_second }
  })
}

table BadPacket | line: Str          | reason: Str {
  not_hex       | "2a5"              | "it isn't hex"
  cut_short     | "2a528cb2"         | "it ends too soon"
  conflicting   | "2a50b2067d90a040" | disagrees
}

test "a bad packet is named and skipped, and the others are decoded" with scenarios {
  bad = each(BadPacket.all)
  with_tool(() => {
    expect unpack_tiny([tiny_packets[0], bad.line, tiny_packets[2]])
      == CommandResult { exit_code: 1, stdout: without_second, stderr: skipped(2, bad.reason) }
  })
}

test "--each shows what every packet holds by itself" with scenarios {
  with_tool(() => {
    result = run_command("unpack tiny --each", input: "{tiny_packets[2]}\n{tiny_packets[1]}")
    expect compact(result.stdout)
      == `[{"dive":{"cycle":42,"levels":[{"$lost":4},{"depth":0,"temperature":18.92}]}},`
        + `{"dive":{"cycle":42,"levels":[{"$lost":2},{"depth":500,"temperature":null},`
        + `{"depth":100,"temperature":14.07},{"$lost":1}]}}]`
  })
}

test "after a cycle number wraps, --each recovers a packet that disagrees" with scenarios {
  with_tool(() => {
    result =
      run_command("unpack tiny --each", input: "{tiny_packets[0]}\n{BadPacket.conflicting.line}")
    expect result.exit_code == 0
    expect reals_in(result.stdout).map(real => real.number).join(" ")
      == "42 2000 2.15 1000 4.40 42 2000 2.15 1000 4.41"
  })
}

test "trial shows how each report was split" with scenarios {
  with_tool(() => {
    expect run_command("trial argo", input: argo_reports) == CommandResult { stdout: argo_trial }
  })
}

test "trial shows the one packet of a report with no samples" with scenarios {
  with_tool(() => {
    result = run_command("trial tiny", input: `{"dive": {"cycle": 42, "levels": []}}`)
    expect result.exit_code == 0
    expect result.stdout.lines()[2].words().list() == ["1", "3", "none", "2a0000"]
  })
}

test "a byte-order mark doesn't lose a file's first packet" with scenarios {
  with_tool(() => {
    write_file("packets", "\u{FEFF}{tiny_packets[0]}\n{tiny_packets[2]}\n")
    expect run_command("unpack tiny packets") == CommandResult { stdout: without_second }
  })
}

test "reports with every kind of field come back as they were sent" with scenarios {
  with_tool(() => {
    packets = run_command("pack argo", input: argo_reports).stdout
    expect compact(run_command("unpack argo", input: packets).stdout) == compact(argo_reports)
  })
}

test "a case that holds only empty groups doesn't run into the next case" with scenarios {
  with_tool(() => {
    write_file("hollow", `packet 8 bytes report r { m: choice { a: { x: {} }, b: 0..3 }, t: 0..3 }`)
    sent = `[{"r":{"m":{"a":{"x":{}}},"t":2}}]`
    expect run_command("pack hollow", input: sent) == CommandResult { stdout: "40\n" }
    expect compact(run_command("unpack hollow", input: "40").stdout) == sent
  })
}

test "a bad schema is refused, with its place" with scenarios {
  with_tool(() => {
    write_file("typo", "packet 8 bytes\nreport r \{ a 0..1 }")
    expect run_command("layout typo") == refusal("typo:2:14: expected `:`")

    write_file("tight", tiny_schema.replace("8 bytes", "4 bytes"))
    expect run_command("layout tight") == refusal(
      "tight: a sample of dive.levels, with its context, needs a packet of 37 bits, but a packet has 32"
    )

    write_file("constant", "packet 8 bytes report r \{ a: 5..5 }")
    expect run_command("layout constant")
      == refusal("constant: report r never varies, so there's nothing to send")

    write_file("binary", [u8(0xff)])
    expect run_command("layout binary") == refusal("binary: this isn't UTF-8")
  })
}

test "a file that can't be read exits with 2" with scenarios {
  with_tool(() => {
    expect run_command("layout x")
      == CommandResult { exit_code: 2, stderr: "floatpack: \"x\": no such file or folder\n" }
  })
}

test "a reader that goes away ends the tool with 141" with scenarios {
  with_tool(() => {
    process = start_command("layout tiny")
    process.close_output()
    expect process.wait_for_exit(1m) == 141
  })
}

test "a null for an optional group isn't called a field that's needed" with scenarios {
  with_tool(() => {
    expect run_command("pack argo", input: `{"profile": {"float": 1, "cycle": 2, "fix": null}}`)
      == refusal(
        "standard input: profile.fix: is null, but only a reading can be missing, and an absent field is left out"
      )
  })
}

// These were given with the definition of the check.
const checked_packets = ["2a50b2067d90a000bf40", "2a528cb2042991c0e930", "2a544020b0826f"]

const wrong_check = "its check is wrong, so it's damaged or was packed with another schema"

test "a checked packet is one of 2 bytes less, and then its check" with scenarios {
  with_tool(() => {
    expect run_command("pack checked", input: tiny_report)
      == CommandResult { stdout: checked_packets.join("\n") + "\n" }

    write_file("smaller", checked_schema.replace("10 bytes", "8 bytes"))
    expect run_command("pack smaller", input: tiny_report) == CommandResult {
      stdout: "2a50e40cf856d5\n2a51b2140028c2\n2a529964084c78\n2a538532389e84\n2a54804160a2ae\n",
    }

    write_file("one", `packet 4 bytes checked report a { t: -2..30 step 0.5 "deg C" or missing }`)
    expect run_command("pack one", input: `[{"a": {"t": 4.5}}, {"a": {"t": null}}]`)
      == CommandResult { stdout: "1a54c6\n825677\n" }
  })
}

test "a checked schema that was only tidied still reads its packets" with scenarios {
  with_tool(() => {
    write_file(
      "tidied",
      "\u{FEFF}# Tidied ashore.\r\npacket  10 bytes checked\r\n"
        + "report dive \{ cycle:0..255, levels: repeat 0..10 of \{\r\n"
        + "\tdepth: 0..2000 step 10 \"m, sensor #2\", "
        + "temperature: -2..30 step 0.01 or missing  # \"CTD\r\n}}\r\n",
    )
    expect run_command("unpack tidied", input: "{checked_packets[2]}\n{checked_packets[0]}\n")
      == CommandResult { stdout: without_second }
  })
}

test "a checked schema with another range refuses every packet" with scenarios {
  command = each("unpack revised", "unpack --each revised")
  with_tool(() => {
    write_file("revised", checked_schema.replace("-2..30", "-5..30"))
    expect run_command(command, input: checked_packets.join("\n")) == CommandResult {
      exit_code: 1,
      stdout: "[]\n",
      stderr: [1, 2, 3].map(line => skipped(line, wrong_check)).join(""),
    }
  })
}

test "a flipped bit in the first packet to arrive doesn't cost the sound ones" with scenarios {
  with_tool(() => {
    lines = "2a50b2077d90a000bf40\n" + checked_packets.join("\n")
    expect run_command("unpack checked", input: lines) == CommandResult {
      exit_code: 1,
      stdout: unpack_tiny(tiny_packets).stdout,
      stderr: skipped(1, wrong_check),
    }
  })
}

test "a checked packet that's cut short or padded is skipped" with scenarios {
  with_tool(() => {
    // This CRC still passes after zero bytes are added, so it's the length that shows padding.
    padded = checked_packets[2] + each("00", "0000", "000000")
    result = run_command(
      "unpack --each checked",
      input: "2a\n2a50b2067d90a000\n{padded}\n{checked_packets[1]}\n",
    )
    expect result == CommandResult {
      exit_code: 1,
      stdout: unpack_tiny([tiny_packets[1]]).stdout,
      stderr: skipped(1, "it's damaged, and too short to have a check")
        + skipped(2, wrong_check)
        + skipped(3, "there's data after its last sample"),
    }
  })
}

test "the sizes in a trial and in a schema's refusal include the check" with scenarios {
  with_tool(() => {
    lines = run_command("trial checked", input: tiny_report).stdout.lines().map(line => "{line}")
    expect lines[0] == "dive: 5 samples in 3 packets (worst case 5), 27 bytes"
    expect lines[4].words().list() == ["3", "7", "4..4", checked_packets[2]]

    write_file("tight", checked_schema.replace("10 bytes", "6 bytes"))
    expect run_command("layout tight") == refusal(
      "tight: a sample of dive.levels, with its context, needs a packet of 53 bits, but a packet has 48"
    )
  })
}

test "a check alone isn't something to send" with scenarios {
  with_tool(() => {
    write_file("constant", "packet 8 bytes checked report r \{ a: 5..5 }")
    expect run_command("layout constant")
      == refusal("constant: report r never varies, so there's nothing to send")
  })
}

test "a checked layout counts the check, and gives the CRC of the schema's words" with scenarios {
  with_tool(() => {
    expect run_command("layout checked") == CommandResult { stdout: checked_layout }
  })
}

// These were given with the definition of `change`.
const changes_packets = ["2aa08c80cffd8680", "2aa44a00d4c368", "2aa648c640c370", "2aa846e0d9ea"]

test "a reading is sent as a change whenever it can be" with scenarios {
  with_tool(() => {
    expect run_command("pack changes", input: changes_report)
      == CommandResult { stdout: changes_packets.join("\n") + "\n" }
  })
}

const changes_without_second = `
  [
    {"dive": {
      "cycle": 42,
      "levels": [
        {"depth": 2000, "temperature": 2.15},
        {"depth": 1900, "temperature": 2.25},
        {"depth": 1800, "temperature": 2.21},
        {"depth": 1700, "temperature": 2.21},
        {"$lost": 2},
        {"depth": 1400, "temperature": null},
        {"depth": 1300, "temperature": 2.40},
        {"depth": 1100, "temperature": 2.35},
        {"depth": 1000, "temperature": 2.36}
      ]
    }}
  ]

  `

test "losing a packet of changes costs only its own samples" with scenarios {
  with_tool(() => {
    lines = [3, 2, 0].map(at => changes_packets[at]).join("\n")
    expect run_command("unpack changes", input: lines)
      == CommandResult { stdout: changes_without_second }
  })
}

const nested_schema = `
  packet 12 bytes checked
  report a {
    id: 0..15
    down: repeat 0..6 of {
      oxygen: optional 0..500 step 0.5 change -1.00..0.5
      mode: choice { slow: 0..63 change 0..1, fast: 0..63 change 0..1 }
    }
    up: repeat 0..3 of 0..63 change 0..1
  }
  `

const nested_report = `
  {"a": {"id": 9, "down": [
    {"oxygen": 200, "mode": {"slow": 7}},
    {"oxygen": 199, "mode": {"slow": 8}},
    {"mode": {"fast": 8}},
    {"oxygen": 199, "mode": {"fast": 9}},
    {"oxygen": 199.5, "mode": {"slow": 9}}
  ], "up": [9, 10, 10]}}
  `

test "an absent field, another case or another repeat isn't a base" with scenarios {
  with_tool(() => {
    write_file("nested", nested_schema)
    expect run_command("pack nested", input: nested_report)
      == CommandResult { stdout: "9b82cc803e3444c77f09ffef\n9ba989e07bd2\n" }
  })
}

const last_two_cycles = `
  [
    {"dive": {
      "cycle": 6,
      "levels": [
        {"depth": 2000, "temperature": 2.15},
        {"depth": 1900, "temperature": 2.16}
      ]
    }},
    {"dive": {
      "cycle": 7,
      "levels": [
        {"depth": 100, "temperature": 29.90},
        {"depth": 0, "temperature": 30.00}
      ]
    }}
  ]

  `

test "a packet with a bad change is skipped, and one that forgoes a change isn't" with scenarios {
  no_base = "it has a change with no reading before it to change from"
  out_of_range = "it has a change that leads outside its reading's range"
  with_tool(() => {
    lines = "01102c8a00\n02204c8640e8\n03204c86406a\n04204090cfe8\n05204c80cffe\n"
      + "06204c80cfaf8340\n072040a63b7c\n"
    expect run_command("unpack changes", input: lines) == CommandResult {
      exit_code: 1,
      stdout: last_two_cycles,
      stderr: skipped(1, no_base)
        + skipped(2, no_base)
        + skipped(3, out_of_range)
        + skipped(4, out_of_range)
        + skipped(5, "it has a code that stands for no value"),
    }
  })
}

test "a change in the context, that saves nothing or that's off step is refused" with scenarios {
  fields = each(
    "cycle: 0..255 change 0..1, t: repeat 0..10 of 0..255",
    "t: repeat 0..10 of 0..255 change -64..64",
    "t: repeat 0..10 of 0..2000 step 10 change -15..15",
  )
  with_tool(() => {
    write_file("bad", "packet 8 bytes\nreport a \{ {fields} }\n")
    result = run_command("layout bad")
    expect result.exit_code == 1 and result.stdout == "" and result.stderr.contains("`change`")
  })
}

const changes_trial = `
  dive: 10 samples in 4 packets (worst case 5), 28 bytes
  packet  bytes  samples  hex
       1      8  0..3     2aa08c80cffd8680
       2      7  4..5     2aa44a00d4c368
       3      7  6..7     2aa648c640c370
       4      6  8..9     2aa846e0d9ea
  dive.levels.depth: 6 of 10 sent as changes
  dive.levels.temperature: 4 of 10 sent as changes
  each packet decodes alone, to exactly what was packed

  `

test "trial counts the changes that were sent, out of real and missing readings" with scenarios {
  with_tool(() => {
    expect run_command("trial changes", input: changes_report)
      == CommandResult { stdout: changes_trial }
  })
}

test "trial counts each report's readings in the schema's order, and no absent one" with scenarios {
  with_tool(() => {
    write_file("nested", nested_schema)
    sparse = `{"a": {"id": 1, "down": [{"mode": {"fast": 1}}, {"mode": {"slow": 1}}], "up": []}}`
    lines = run_command("trial nested", input: "[{nested_report}, {sparse}]").stdout.lines()
    expect lines.filter(line => line.ends_with("changes")) == [
      "a.down.oxygen: 2 of 4 sent as changes",
      "a.down.mode.slow: 1 of 3 sent as changes",
      "a.down.mode.fast: 1 of 2 sent as changes",
      "a.up: 2 of 3 sent as changes",
      "a.down.mode.slow: 0 of 1 sent as changes",
      "a.down.mode.fast: 0 of 1 sent as changes",
    ]
  })
}

test "layout shows each change's range and bits" with scenarios {
  with_tool(() => {
    expect run_command("layout changes") == CommandResult { stdout: changes_layout }
  })
}

test "a field that a CR hides in a comment isn't left out silently" with scenarios {
  with_tool(() => {
    write_file("hidden", "packet 8 bytes\nreport r \{\n  a: 0..1 # note\r  b: 0..1\n}\n")
    expect run_command("layout hidden") == refusal(
      "hidden:3:17: a carriage return alone doesn't end a comment, so it would hide what follows"
    )
  })
}

test "a CR in a comment is allowed if it hides nothing" with scenarios {
  with_tool(() => {
    write_file(
      "blank",
      "packet 8 bytes\r\nreport r \{\r\n  a: 0..1 # note\r \t\r\n  b: 0..1\r\n} # end\r",
    )
    expect run_command("pack blank", input: `{"r": {"a": 1, "b": 1}}`)
      == CommandResult { stdout: "c0\n" }
  })
}

test "the advice on NaN is to write null, and not a string" with scenarios {
  command = each("pack", "trial")
  word = each("NaN", "Infinity", "-Infinity")
  with_tool(() => {
    input = "\{\"dive\": \{\"cycle\": 42, \"levels\": [\n"
      + "  \{\"pressure\": 1100.0, \"salinity\": {word}}\n]}}\n"
    expect run_command("{command} pressure", input: input) == refusal(
      "standard input: must be JSON, which doesn't allow NaN or Infinity "
        + "(a failed reading is written as `null`, and needs `or missing` in the schema), "
        + "but has one at line 2, column 36"
    )
  })
}

test "layout describes each kind of report, with its changes and its check" with scenarios {
  with_tool(() => {
    expect run_command("layout mixed") == CommandResult { stdout: mixed_layout }
  })
}

test "routines shows a change's operands and the check's seed" with scenarios {
  with_tool(() => {
    write_file(
      "small",
      "packet 5 bytes checked\n"
        + `report r { id: optional 0..3, t: repeat 0..2 of 0..14 or missing change -1..0 }`,
    )
    expect run_command("routines small") == CommandResult { stdout: checked_change_routines }
  })
}

const mixed_reports = `
  [{"drift": {"cycle": 3, "t": [4.0, 4.2, 4.5, 4.4]}},
  {"dive": {"cycle": 3, "health": {"faults": ["pump", {"leak": 5}]}, "levels": [
    {"depth": 600, "oxygen": 200}, {"depth": 590, "oxygen": null}, {"depth": 570}, {"depth": 540, "oxygen": 0}]}},
  {"drift": {"cycle": 4, "t": []}}]
  `

test "trial names the changes of each kind of report, in any order of kinds" with scenarios {
  with_tool(() => {
    expect run_command("trial mixed", input: mixed_reports) == CommandResult { stdout: mixed_trial }
  })
}

const both_drifts = `
  [
    {"drift": {
      "cycle": 3,
      "t": [
        4.0,
        4.2,
        4.5,
        4.4
      ]
    }},
    {"drift": {
      "cycle": 3,
      "t": [
        9.0,
        8.9,
        8.9,
        -2.0
      ]
    }}
  ]

  `

test "--each keeps apart checked packets of changes that have the same context" with scenarios {
  with_tool(() => {
    expect run_command("unpack --each mixed", input: "9c21e74180e11f\n9c2374a0009f15\n")
      == CommandResult { stdout: both_drifts }
  })
}

test "a CR that hides something is named ahead of an earlier mistake" with scenarios {
  with_tool(() => {
    write_file(
      "hidden",
      "packet 8 bytes\nreport r \{\n  a: 5..1\n  b: 0..1 \"m #1\" # \"note\r  c: 0..1\n}\n",
    )
    expect run_command("layout hidden") == refusal(
      "hidden:4:25: a carriage return alone doesn't end a comment, so it would hide what follows"
    )
  })
}
