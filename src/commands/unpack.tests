// Tests unpack, on packets with no check.
import server/scenarios { CommandResult, run_command, write_file }
import ../harness { compact, reals_in }
import ../main { disagrees, skipped, unpack_tiny, with_tool }
import ./fixtures { argo_reports, tiny_packets, tiny_report, without_second }

// When every packet arrives

test "unpack restores a report from packets in any order, and ignores repeats" with scenarios {
  with_tool(() => {
    result = unpack_tiny([
      tiny_packets[2],
      "",
      tiny_packets[0].upper_ascii(),
      tiny_packets[1] + "\r",
      tiny_packets[2],
    ])
    expect result.exit_code == 0 and compact(result.stdout) == compact("[{tiny_report}]")
    expect run_command("pack tiny", input: result.stdout).stdout.lines() == tiny_packets
    expect unpack_tiny([]) == CommandResult { stdout: "[]\n" }
  })
}

test "reports with every kind of field come back as they were sent" with scenarios {
  with_tool(() => {
    packets = run_command("pack argo", input: argo_reports).stdout
    expect compact(run_command("unpack argo", input: packets).stdout) == compact(argo_reports)
  })
}

test "a case that holds only empty groups doesn't run into the next case" with scenarios {
  with_tool(() => {
    write_file("hollow", `packet 8 bytes report r { m: choice { a: { x: {} }, b: 0..3 }, t: 0..3 }`)
    sent = `[{"r":{"m":{"a":{"x":{}}},"t":2}}]`
    expect run_command("pack hollow", input: sent) == CommandResult { stdout: "40\n" }
    expect compact(run_command("unpack hollow", input: "40").stdout) == sent
  })
}

// When some are lost or bad

test "a lost packet leaves a marked gap" with scenarios {
  with_tool(() => {
    expect unpack_tiny([tiny_packets[0], tiny_packets[2]])
      == CommandResult { stdout: without_second }
  })
}

test "a byte-order mark doesn't lose a file's first packet" with scenarios {
  with_tool(() => {
    write_file("packets", "\u{FEFF}{tiny_packets[0]}\n{tiny_packets[2]}\n")
    expect run_command("unpack tiny packets") == CommandResult { stdout: without_second }
  })
}

table BadPacket | line: Str          | reason: Str {
  not_hex       | "2a5"              | "it isn't hex"
  cut_short     | "2a528cb2"         | "it ends too soon"
  conflicting   | "2a50b2067d90a040" | disagrees
}

test "a bad packet is named and skipped, and the others are decoded" with scenarios {
  bad = each(BadPacket.all)
  with_tool(() => {
    expect unpack_tiny([tiny_packets[0], bad.line, tiny_packets[2]])
      == CommandResult { exit_code: 1, stdout: without_second, stderr: skipped(2, bad.reason) }
  })
}

// With --each

test "--each shows what every packet holds by itself" with scenarios {
  with_tool(() => {
    result = run_command("unpack tiny --each", input: "{tiny_packets[2]}\n{tiny_packets[1]}")
    expect compact(result.stdout)
      == `[{"dive":{"cycle":42,"levels":[{"$lost":4},{"depth":0,"temperature":18.92}]}},`
        + `{"dive":{"cycle":42,"levels":[{"$lost":2},{"depth":500,"temperature":null},`
        + `{"depth":100,"temperature":14.07},{"$lost":1}]}}]`
  })
}

test "after a cycle number wraps, --each recovers a packet that disagrees" with scenarios {
  with_tool(() => {
    result =
      run_command("unpack tiny --each", input: "{tiny_packets[0]}\n{BadPacket.conflicting.line}")
    expect result.exit_code == 0
    expect reals_in(result.stdout).map(real => real.number).join(" ")
      == "42 2000 2.15 1000 4.40 42 2000 2.15 1000 4.41"
  })
}
