// These tests run the real main on a simulated machine.
import server/scenarios { CommandResult, run_command, start_command, write_file }
import ./commands/fixtures {
  argo_reports, argo_schema, changes_report, changes_schema, checked_schema, mixed_schema,
  pressure_schema, tiny_packets, tiny_report, tiny_schema, without_second,
}
import ./harness { compact, reals_in }

// Runs a scene on a machine that has the tool, and each of these schemas as a file.
pub fn with_tool(scene: fn()) {
  files = [
    ("tiny", tiny_schema),
    ("argo", argo_schema),
    ("checked", checked_schema),
    ("changes", changes_schema),
    ("pressure", pressure_schema),
    ("mixed", mixed_schema),
  ]
  scenarios.run(main, autostart: false, files: files.map(x => (x.0, x.1.bytes)), scene)
}

// How a command ends if its schema or a report is bad.
pub fn refusal(message: Str) -> CommandResult {
  CommandResult { exit_code: 1, stderr: "floatpack: {message}\n" }
}

// What unpack says of a line of standard input that it skips.
pub fn skipped(line: Int, reason: Str) -> Text {
  "floatpack: standard input:{line}: skipped this packet, since {reason}\n"
}

pub const disagrees = "it disagrees with an earlier packet that has the same context"

pub fn unpack_tiny(packets: [Str]) -> CommandResult {
  run_command("unpack tiny", input: packets.join("\n"))
}

const argo_trial: Str = embed "../test/expected/argo.trial"
const argo_layout: Str = embed "../test/expected/argo.layout"
const tiny_routines: Str = embed "../test/expected/tiny.routines"

test "layout prints the widths and the worst case" with scenarios {
  with_tool(() => {
    expect run_command("layout argo") == CommandResult { stdout: argo_layout }
  })
}

test "routines prints both routines" with scenarios {
  with_tool(() => {
    expect run_command("routines tiny") == CommandResult { stdout: tiny_routines }
  })
}

test "pack prints a line for each packet" with scenarios {
  with_tool(() => {
    expect run_command("pack tiny", input: tiny_report)
      == CommandResult { stdout: tiny_packets.join("\n") + "\n" }
    expect run_command("pack tiny", input: "[]") == CommandResult {}
  })
}

test "pack prints nothing if any report is bad" with scenarios {
  with_tool(() => {
    write_file("reports", "[{tiny_report}, {tiny_report.replace("4.40", "4.405")}]")
    expect run_command("pack tiny reports") == refusal(
      "reports: [1].dive.levels[1].temperature: 4.405 isn't one of -2.00..30.00 step 0.01"
    )
    expect run_command("pack tiny", input: "\{")
      == refusal("standard input: must be JSON, but ends too soon")
  })
}

test "pack and trial print nothing, however many sound reports come first" with scenarios {
  command = each("pack", "trial")
  last = each("NaN", `{"dive": {}}`, tiny_report)
  sound = List.filled_by(256, cycle => tiny_report.replace("42", "{cycle}")).join(",")
  with_tool(() => {
    expect run_command("{command} tiny", input: "[{sound}]").exit_code == 0
    result = run_command("{command} tiny", input: "[{sound}, {last}]")
    expect result.exit_code == 1 and result.stdout == ""
  })
}

test "unpack restores a report from packets in any order, and ignores repeats" with scenarios {
  with_tool(() => {
    result = unpack_tiny([
      tiny_packets[2],
      "",
      tiny_packets[0].upper_ascii(),
      tiny_packets[1] + "\r",
      tiny_packets[2],
    ])
    expect result.exit_code == 0 and compact(result.stdout) == compact("[{tiny_report}]")
    expect run_command("pack tiny", input: result.stdout).stdout.lines() == tiny_packets
    expect unpack_tiny([]) == CommandResult { stdout: "[]\n" }
  })
}

test "a lost packet leaves a marked gap" with scenarios {
  with_tool(() => {
    expect unpack_tiny([tiny_packets[0], tiny_packets[2]])
      == CommandResult { stdout: without_second }
  })
}

table BadPacket | line: Str          | reason: Str {
  not_hex       | "2a5"              | "it isn't hex"
  cut_short     | "2a528cb2"         | "it ends too soon"
  conflicting   | "2a50b2067d90a040" | disagrees
}

test "a bad packet is named and skipped, and the others are decoded" with scenarios {
  bad = each(BadPacket.all)
  with_tool(() => {
    expect unpack_tiny([tiny_packets[0], bad.line, tiny_packets[2]])
      == CommandResult { exit_code: 1, stdout: without_second, stderr: skipped(2, bad.reason) }
  })
}

test "--each shows what every packet holds by itself" with scenarios {
  with_tool(() => {
    result = run_command("unpack tiny --each", input: "{tiny_packets[2]}\n{tiny_packets[1]}")
    expect compact(result.stdout)
      == `[{"dive":{"cycle":42,"levels":[{"$lost":4},{"depth":0,"temperature":18.92}]}},`
        + `{"dive":{"cycle":42,"levels":[{"$lost":2},{"depth":500,"temperature":null},`
        + `{"depth":100,"temperature":14.07},{"$lost":1}]}}]`
  })
}

test "after a cycle number wraps, --each recovers a packet that disagrees" with scenarios {
  with_tool(() => {
    result =
      run_command("unpack tiny --each", input: "{tiny_packets[0]}\n{BadPacket.conflicting.line}")
    expect result.exit_code == 0
    expect reals_in(result.stdout).map(real => real.number).join(" ")
      == "42 2000 2.15 1000 4.40 42 2000 2.15 1000 4.41"
  })
}

test "trial shows how each report was split" with scenarios {
  with_tool(() => {
    expect run_command("trial argo", input: argo_reports) == CommandResult { stdout: argo_trial }
  })
}

test "trial shows the one packet of a report with no samples" with scenarios {
  with_tool(() => {
    result = run_command("trial tiny", input: `{"dive": {"cycle": 42, "levels": []}}`)
    expect result.exit_code == 0
    expect result.stdout.lines()[2].words().list() == ["1", "3", "none", "2a0000"]
  })
}

test "a byte-order mark doesn't lose a file's first packet" with scenarios {
  with_tool(() => {
    write_file("packets", "\u{FEFF}{tiny_packets[0]}\n{tiny_packets[2]}\n")
    expect run_command("unpack tiny packets") == CommandResult { stdout: without_second }
  })
}

test "reports with every kind of field come back as they were sent" with scenarios {
  with_tool(() => {
    packets = run_command("pack argo", input: argo_reports).stdout
    expect compact(run_command("unpack argo", input: packets).stdout) == compact(argo_reports)
  })
}

test "a case that holds only empty groups doesn't run into the next case" with scenarios {
  with_tool(() => {
    write_file("hollow", `packet 8 bytes report r { m: choice { a: { x: {} }, b: 0..3 }, t: 0..3 }`)
    sent = `[{"r":{"m":{"a":{"x":{}}},"t":2}}]`
    expect run_command("pack hollow", input: sent) == CommandResult { stdout: "40\n" }
    expect compact(run_command("unpack hollow", input: "40").stdout) == sent
  })
}

test "a bad schema is refused, with its place" with scenarios {
  with_tool(() => {
    write_file("typo", "packet 8 bytes\nreport r \{ a 0..1 }")
    expect run_command("layout typo") == refusal("typo:2:14: expected `:`")

    write_file("tight", tiny_schema.replace("8 bytes", "4 bytes"))
    expect run_command("layout tight") == refusal(
      "tight: a sample of dive.levels, with its context, needs a packet of 37 bits, but a packet has 32"
    )

    write_file("constant", "packet 8 bytes report r \{ a: 5..5 }")
    expect run_command("layout constant")
      == refusal("constant: report r never varies, so there's nothing to send")

    write_file("binary", [u8(0xff)])
    expect run_command("layout binary") == refusal("binary: this isn't UTF-8")
  })
}

test "a file that can't be read exits with 2" with scenarios {
  with_tool(() => {
    expect run_command("layout x")
      == CommandResult { exit_code: 2, stderr: "floatpack: \"x\": no such file or folder\n" }
  })
}

test "a reader that goes away ends the tool with 141" with scenarios {
  with_tool(() => {
    process = start_command("layout tiny")
    process.close_output()
    expect process.wait_for_exit(1m) == 141
  })
}

test "a null for an optional group isn't called a field that's needed" with scenarios {
  with_tool(() => {
    expect run_command("pack argo", input: `{"profile": {"float": 1, "cycle": 2, "fix": null}}`)
      == refusal(
        "standard input: profile.fix: is null, but only a reading can be missing, and an absent field is left out"
      )
  })
}

test "a field that a CR hides in a comment isn't left out silently" with scenarios {
  with_tool(() => {
    write_file("hidden", "packet 8 bytes\nreport r \{\n  a: 0..1 # note\r  b: 0..1\n}\n")
    expect run_command("layout hidden") == refusal(
      "hidden:3:17: a carriage return alone doesn't end a comment, so it would hide what follows"
    )
  })
}

test "a CR in a comment is allowed if it hides nothing" with scenarios {
  with_tool(() => {
    write_file(
      "blank",
      "packet 8 bytes\r\nreport r \{\r\n  a: 0..1 # note\r \t\r\n  b: 0..1\r\n} # end\r",
    )
    expect run_command("pack blank", input: `{"r": {"a": 1, "b": 1}}`)
      == CommandResult { stdout: "c0\n" }
  })
}

test "the advice on NaN is to write null, and not a string" with scenarios {
  command = each("pack", "trial")
  word = each("NaN", "Infinity", "-Infinity")
  with_tool(() => {
    input = "\{\"dive\": \{\"cycle\": 42, \"levels\": [\n"
      + "  \{\"pressure\": 1100.0, \"salinity\": {word}}\n]}}\n"
    expect run_command("{command} pressure", input: input) == refusal(
      "standard input: must be JSON, which doesn't allow NaN or Infinity "
        + "(a failed reading is written as `null`, and needs `or missing` in the schema), "
        + "but has one at line 2, column 36"
    )
  })
}

test "a CR that hides something is named ahead of an earlier mistake" with scenarios {
  with_tool(() => {
    write_file(
      "hidden",
      "packet 8 bytes\nreport r \{\n  a: 5..1\n  b: 0..1 \"m #1\" # \"note\r  c: 0..1\n}\n",
    )
    expect run_command("layout hidden") == refusal(
      "hidden:4:25: a carriage return alone doesn't end a comment, so it would hide what follows"
    )
  })
}
