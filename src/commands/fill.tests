// Tests `--fill` in pack, trial and unpack.
import random
import server/scenarios { CommandResult, run_command, write_file }
import ../draw
import ../fill_value { FillValue }
import ../harness { compact, program_for, reals_in }
import ../main { disagrees, refusal, skipped, with_tool }
import ./fixtures { argo_reports, tiny_packets, tiny_report, without_second }

// The packets of tiny_report with every temperature missing but the first. They were worked out
// apart from this program, so don't replace them with its output.
const filled_packets = ["2a50b2067d932040", "2a528cb2042b2040", "2a54403204"]

// For pressure_schema. The first has 1100.0 and a missing salinity, and the second 999.9 and
// 34.621.
const pressure_packets = ["2a8aaf89c410", "2a9a70f7f6d0"]

// It has a reading that can be missing in the context, a once, a sample and a list.
const everywhere_schema = `
  packet 7 bytes checked
  report a {
    battery: 8..16 step 0.5 or missing
    air: once 900..1100 or missing
    levels: repeat 0..3 of {
      oxygen: optional 0..500 or missing change -1..2
      burst: repeat 2 of 0..14 or missing
    }
  }
  `

const everywhere_report = `
  {"a": {"battery": -99.999, "air": -99.999, "levels": [
    {"oxygen": -99.999, "burst": [3, -99.999]},
    {"burst": [-99.999, 14]}
  ]}}
  `

const everywhere_packets = "8c5937d4fc44cf\n8d2fe06286\n"

fn fill_refusal(fill: Str, reason: Str) -> CommandResult {
  CommandResult {
    exit_code: 2,
    stderr: "floatpack: --fill {fill} can't mark a missing reading, since {reason}\n",
  }
}

fn unsuited(fill: Str, path: Str) -> CommandResult {
  fill_refusal(fill, "it's a real value of {path}")
}

fn arrived_as_fill(fill: Str, path: Str) -> CommandResult {
  fill_refusal(fill, "a real reading of {path} arrived with that value")
}

fn input_for(command: Str) -> Str {
  if command == "unpack" { filled_packets[0] } else { tiny_report }
}

// Which fills a command accepts

test "the help shows --fill" with scenarios {
  command = each("--help", "pack --help", "trial --help", "unpack --help")
  with_tool(() => {
    result = run_command(command)
    expect result.exit_code == 0 and result.stdout.contains("--fill NUMBER")
  })
}

test "a fill that isn't a plain JSON number is a wrong command line" with scenarios {
  command = each("pack", "trial", "unpack")
  fill = each("NaN", "007", "1e5", "-Infinity", "1234567890123456789")
  with_tool(() => {
    result = run_command("{command} --fill {fill} tiny", input: input_for(command))
    expect result.exit_code == 2 and result.stdout == "" and result.stderr.contains("--fill")
  })
}

test "a fill that could be a real reading is a wrong command line" with scenarios {
  command = each("pack", "trial", "unpack")
  fill = each("2.15", "-2", "30.000", "-0")
  with_tool(() => {
    expect run_command("{command} --fill {fill} tiny", input: input_for(command))
      == unsuited(fill, "dive.levels.temperature")
  })
}

test "a fill is ruled out by a kind of report that the file doesn't have" with scenarios {
  with_tool(() => {
    input = `{"drift": {"cycle": 3, "t": [4.0, 4.2, 4.5, 4.4]}}`
    expect run_command("pack --fill -0 mixed", input: input) == unsuited("-0", "dive.levels.oxygen")
  })
}

// Reading reports that have a fill

const filled_report = `
  {"dive": {"cycle": 42, "levels": [
    {"depth": 2000, "temperature": 2.15},
    {"depth": 1000, "temperature": 99999},
    {"depth": 500, "temperature": 99999.00},
    {"depth": 100, "temperature": 9.9999e4},
    {"depth": 0, "temperature": null}
  ]}}
  `

test "pack takes the fill for null however it's spelled, and null too" with scenarios {
  with_tool(() => {
    expect run_command("pack --fill 99999 tiny", input: filled_report)
      == CommandResult { stdout: filled_packets.join("\n") + "\n" }
  })
}

const filled_trial = `
  dive: 5 samples in 3 packets (worst case 5), 21 bytes
  packet  bytes  samples  hex
       1      8  0..1     2a50b2067d932040
       2      8  2..3     2a528c91582991c0
       3      5  4..4     2a54403204
  each packet decodes alone, to exactly what was packed

  `

test "trial takes a negative fill" with scenarios {
  with_tool(() => {
    input =
      tiny_report.replace("4.40", "-999.90").replace("null", "9.10").replace("18.92", "-999.90")
    expect run_command("trial --fill -999.9 tiny", input: input)
      == CommandResult { stdout: filled_trial }
  })
}

test "pack takes a finer fill in the context, a once, a sample and a list" with scenarios {
  with_tool(() => {
    write_file("everywhere", everywhere_schema)
    expect run_command("pack --fill -99.999 everywhere", input: everywhere_report)
      == CommandResult { stdout: everywhere_packets }
  })
}

test "a number that's only near the fill is refused" with scenarios {
  with_tool(() => {
    input = `{"dive": {"cycle": 42, "levels": [{"depth": 2000, "temperature": 99999}, `
      + `{"depth": 1000, "temperature": 99999.001}]}}`
    expect run_command("pack --fill 99999 tiny", input: input) == refusal(
      "standard input: dive.levels[1].temperature: 99999.001 isn't one of -2.00..30.00 step 0.01"
    )
  })
}

test "a reading that can't be missing takes the fill as an ordinary number" with scenarios {
  with_tool(() => {
    input = `{"dive": {"cycle": 42, "levels": [{"depth": 99999, "temperature": 2.15}]}}`
    expect run_command("pack --fill 99999 tiny", input: input)
      == refusal("standard input: dive.levels[0].depth: 99999 isn't one of 0..2000 step 10")
    expect run_command("pack --fill 1000 tiny", input: tiny_report)
      == CommandResult { stdout: tiny_packets.join("\n") + "\n" }
  })
}

test "pack takes one fill as missing where it can be, and as real elsewhere" with scenarios {
  with_tool(() => {
    input = `{"dive": {"cycle": 42, "levels": [{"pressure": 1100.0, "salinity": 999.9}, `
      + `{"pressure": 999.9, "salinity": 34.621}]}}`
    expect run_command("pack --fill 999.9 pressure", input: input)
      == CommandResult { stdout: pressure_packets.join("\n") + "\n" }
  })
}

test "a fill and a null don't tell two contexts apart" with scenarios {
  with_tool(() => {
    write_file("everywhere", everywhere_schema)
    input = "[{everywhere_report}, {everywhere_report.replace("-99.999", "null")}]"
    expect run_command("pack --fill -99.999 everywhere", input: input) == refusal(
      "standard input: [1]: has the same context as an earlier report, so their packets would be mixed up"
    )
  })
}

test "a fill with a long exponent is the same context as a null" with scenarios {
  with_tool(() => {
    write_file(
      "battery",
      `packet 4 bytes report r { battery: 8..16 step 0.5 or missing, t: repeat 1 of 0..9 }`,
    )
    input = `[{"r": {"battery": 9.9999e000000000000000000004, "t": [1]}}, `
      + `{"r": {"battery": null, "t": [2]}}]`
    expect run_command("pack --fill 99999 battery", input: input) == refusal(
      "standard input: [1]: has the same context as an earlier report, so their packets would be mixed up"
    )
  })
}

// Writing a fill

test "unpack writes the fill as it was typed, and leaves a gap's mark alone" with scenarios {
  // 500 is a real depth, but a depth can't be missing, and that one's packet was lost.
  fill = each("99999.0", "-999.900", "2.155", "500")
  with_tool(() => {
    lines = "{filled_packets[2]}\n{filled_packets[0]}\n"
    expect run_command("unpack --fill {fill} tiny", input: lines)
      == CommandResult { stdout: without_second.replace("4.40", fill).replace("18.92", fill) }
  })
}

const everywhere_apart = `
  [
    {"a": {
      "battery": -999,
      "air": -999,
      "levels": [
        {"oxygen": -999, "burst": [3, -999]},
        {"$lost": 1}
      ]
    }},
    {"a": {
      "battery": -999,
      "air": {"$lost": 1},
      "levels": [
        {"$lost": 1},
        {"burst": [-999, 14]}
      ]
    }}
  ]

  `

test "--each writes the fill in the context, a once, a sample and a list" with scenarios {
  with_tool(() => {
    write_file("everywhere", everywhere_schema)
    expect run_command("unpack --each --fill -999 everywhere", input: everywhere_packets)
      == CommandResult { stdout: everywhere_apart }
  })
}

// A real reading that arrives with the fill's value

test "unpack refuses a fill if a real reading arrived with its value" with scenarios {
  command = each("unpack", "unpack --each")
  fill = each("999.9", "999.90")
  with_tool(() => {
    expect run_command("{command} --fill {fill} pressure", input: pressure_packets.join("\n"))
      == arrived_as_fill(fill, "dive.levels.pressure")
  })
}

test "a real reading rules out a fill, though another packet was lost" with scenarios {
  with_tool(() => {
    lines = "{filled_packets[2]}\n{filled_packets[0]}\n"
    expect run_command("unpack --fill 1000 tiny", input: lines)
      == arrived_as_fill("1000", "dive.levels.depth")
  })
}

test "a real reading in a context rules out a fill, even if a packet was skipped" with scenarios {
  with_tool(() => {
    lines = "zz\n{pressure_packets.join("\n")}\n004aaf89c410\n"
    expect run_command("unpack --each --fill -0.0 pressure", input: lines)
      == arrived_as_fill("-0.0", "dive.cycle")
  })
}

const faults_schema = `
  packet 4 bytes
  report r {
    s: repeat 0..2 of { faults: repeat 0..2 of choice { pump, leak: 0..7 } }
    cycle: 0..15
  }
  `

test "the reading that's named is the first to be written, and not to be sent" with scenarios {
  with_tool(() => {
    // The packet has a cycle of 5, and then a leak of 5.
    write_file("faults", faults_schema)
    expect run_command("unpack --fill 5.0 faults", input: "54cd\n")
      == arrived_as_fill("5.0", "r.s.faults.leak")
  })
}

test "a reading in a skipped packet doesn't rule out a fill" with scenarios {
  with_tool(() => {
    lines = "{pressure_packets[0]}\n2a9a70e7f6d0\n{pressure_packets[1]}\n"
    result = run_command("unpack --fill 999.9 pressure", input: lines)
    expect result.exit_code == 1 and result.stderr == skipped(3, disagrees)
    expect compact(result.stdout)
      == `[{"dive":{"cycle":42,"levels":[{"pressure":1100.0,"salinity":999.9},`
        + `{"pressure":999.8,"salinity":34.621}]}}]`
  })
}

test "a count of lost samples doesn't rule out a fill" with scenarios {
  with_tool(() => {
    result = run_command("unpack --fill 1 pressure", input: pressure_packets[0])
    expect result.exit_code == 0
    expect compact(result.stdout)
      == `[{"dive":{"cycle":42,"levels":[{"pressure":1100.0,"salinity":1},{"$lost":1}]}}]`
  })
}

test "99999 is a fill beside a float's id, until that float reports" with scenarios {
  with_tool(() => {
    packets = run_command("pack argo", input: argo_reports).stdout
    expect compact(run_command("unpack --fill 99999 argo", input: packets).stdout)
      == compact(argo_reports.replace("null", "99999"))

    drift = `{"drift": {"float": 99999, "cycle": 1, "temperatures": [4]}}`
    more = packets + run_command("pack argo", input: drift).stdout
    expect run_command("unpack --fill 99999 argo", input: more)
      == arrived_as_fill("99999", "drift.float")
  })
}

test "a fill replaces null, unless a real reading would be written with its value" (seed: u64)
    with scenarios {
  var rng = random.new(seed)
  drawn = draw.random_schema(edit rng)
  whole = program_for(drawn).schema
  sent = draw.random_reports(edit rng, drawn).flat_map(report => report.lines)
  kept = sent.filter(_ => rng.chance(0.5))
  arrived = (kept + kept.map(line => draw.damaged(edit rng, line))).join("\n")
  command = each("unpack drawn", "unpack --each drawn")
  with_tool(() => {
    write_file("drawn", drawn.source())
    unfilled = run_command(command, input: arrived)
    written = reals_in(unfilled.stdout)

    // The small fills are often a count or a tag. The others were sent, and may have been lost.
    var reals = reals_in(run_command(command, input: sent.join("\n")).stdout)
    rng.shuffle(edit reals)
    fills =
      reals.first_items(4).map(real => real.number + if real.number.has('.') { "0" } else { "" })
    for typed in fills + ["{rng.below(2)}", "{rng.below(9)}"] {
      fill = FillValue.read(typed) else continue  // It may have over 18 digits.
      result = run_command("{command} --fill {fill}", input: arrived)
      if fill.find_unsuited_reading(whole) is not none {
        expect result.exit_code == 2 and result.stdout == ""
      } else if written.first_where(real => real.has_value_of(typed)) is some(first) {
        expect result == arrived_as_fill(typed, first.path)
      } else {
        expect result
          == CommandResult { ..unfilled, stdout: unfilled.stdout.replace("null", typed) }
      }
    }
  })
}
