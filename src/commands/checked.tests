// Tests the commands on schemas with `checked`.
import server/scenarios { CommandResult, run_command, write_file }
import ../main { refusal, skipped, unpack_tiny, with_tool }
import ./fixtures { checked_schema, tiny_packets, tiny_report, without_second }

const checked_layout: Str = embed "../../test/expected/checked.layout"

// The packets of tiny_report with checked_schema. They were worked out apart from this program, so
// don't replace them with its output.
const checked_packets = ["2a50b2067d90a000bf40", "2a528cb2042991c0e930", "2a544020b0826f"]

const wrong_check = "its check is wrong, so it's damaged or was packed with another schema"

// Sizes and packing

test "a checked layout counts the check, and gives the CRC of the schema's words" with scenarios {
  with_tool(() => {
    expect run_command("layout checked") == CommandResult { stdout: checked_layout }
  })
}

test "a checked packet is one of 2 bytes less, and then its check" with scenarios {
  with_tool(() => {
    expect run_command("pack checked", input: tiny_report)
      == CommandResult { stdout: checked_packets.join("\n") + "\n" }

    write_file("smaller", checked_schema.replace("10 bytes", "8 bytes"))
    expect run_command("pack smaller", input: tiny_report) == CommandResult {
      stdout: "2a50e40cf856d5\n2a51b2140028c2\n2a529964084c78\n2a538532389e84\n2a54804160a2ae\n",
    }

    write_file("one", `packet 4 bytes checked report a { t: -2..30 step 0.5 "deg C" or missing }`)
    expect run_command("pack one", input: `[{"a": {"t": 4.5}}, {"a": {"t": null}}]`)
      == CommandResult { stdout: "1a54c6\n825677\n" }
  })
}

test "the sizes in a trial and in a schema's refusal include the check" with scenarios {
  with_tool(() => {
    lines = run_command("trial checked", input: tiny_report).stdout.lines().map(line => "{line}")
    expect lines[0] == "dive: 5 samples in 3 packets (worst case 5), 27 bytes"
    expect lines[4].words().list() == ["3", "7", "4..4", checked_packets[2]]

    write_file("tight", checked_schema.replace("10 bytes", "6 bytes"))
    expect run_command("layout tight") == refusal(
      "tight: a sample of dive.levels, with its context, needs a packet of 53 bits, but a packet has 48"
    )
  })
}

test "a check alone isn't something to send" with scenarios {
  with_tool(() => {
    write_file("constant", "packet 8 bytes checked report r \{ a: 5..5 }")
    expect run_command("layout constant")
      == refusal("constant: report r never varies, so there's nothing to send")
  })
}

// What the check catches, and what it lets through

test "a checked schema that was only tidied still reads its packets" with scenarios {
  with_tool(() => {
    write_file(
      "tidied",
      "\u{FEFF}# Tidied ashore.\r\npacket  10 bytes checked\r\n"
        + "report dive \{ cycle:0..255, levels: repeat 0..10 of \{\r\n"
        + "\tdepth: 0..2000 step 10 \"m, sensor #2\", "
        + "temperature: -2..30 step 0.01 or missing  # \"CTD\r\n}}\r\n",
    )
    expect run_command("unpack tidied", input: "{checked_packets[2]}\n{checked_packets[0]}\n")
      == CommandResult { stdout: without_second }
  })
}

test "a checked schema with another range refuses every packet" with scenarios {
  command = each("unpack revised", "unpack --each revised")
  with_tool(() => {
    write_file("revised", checked_schema.replace("-2..30", "-5..30"))
    expect run_command(command, input: checked_packets.join("\n")) == CommandResult {
      exit_code: 1,
      stdout: "[]\n",
      stderr: [1, 2, 3].map(line => skipped(line, wrong_check)).join(""),
    }
  })
}

test "a flipped bit in the first packet to arrive doesn't cost the sound ones" with scenarios {
  with_tool(() => {
    lines = "2a50b2077d90a000bf40\n" + checked_packets.join("\n")
    expect run_command("unpack checked", input: lines) == CommandResult {
      exit_code: 1,
      stdout: unpack_tiny(tiny_packets).stdout,
      stderr: skipped(1, wrong_check),
    }
  })
}

test "a checked packet that's cut short or padded is skipped" with scenarios {
  with_tool(() => {
    // This CRC still passes after zero bytes are added, so it's the length that shows padding.
    padded = checked_packets[2] + each("00", "0000", "000000")
    result = run_command(
      "unpack --each checked",
      input: "2a\n2a50b2067d90a000\n{padded}\n{checked_packets[1]}\n",
    )
    expect result == CommandResult {
      exit_code: 1,
      stdout: unpack_tiny([tiny_packets[1]]).stdout,
      stderr: skipped(1, "it's damaged, and too short to have a check")
        + skipped(2, wrong_check)
        + skipped(3, "there's data after its last sample"),
    }
  })
}
