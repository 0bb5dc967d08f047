// Tests pack and trial, which both read reports.
import server/scenarios { CommandResult, run_command, write_file }
import ../main { refusal, with_tool }
import ./fixtures { argo_reports, tiny_packets, tiny_report }

const argo_trial: Str = embed "../../test/expected/argo.trial"

test "pack prints a line for each packet" with scenarios {
  with_tool(() => {
    expect run_command("pack tiny", input: tiny_report)
      == CommandResult { stdout: tiny_packets.join("\n") + "\n" }
    expect run_command("pack tiny", input: "[]") == CommandResult {}
  })
}

test "trial shows how each report was split" with scenarios {
  with_tool(() => {
    expect run_command("trial argo", input: argo_reports) == CommandResult { stdout: argo_trial }
  })
}

test "trial shows the one packet of a report with no samples" with scenarios {
  with_tool(() => {
    result = run_command("trial tiny", input: `{"dive": {"cycle": 42, "levels": []}}`)
    expect result.exit_code == 0
    expect result.stdout.lines()[2].words().list() == ["1", "3", "none", "2a0000"]
  })
}

// Bad reports

test "pack prints nothing if any report is bad" with scenarios {
  with_tool(() => {
    write_file("reports", "[{tiny_report}, {tiny_report.replace("4.40", "4.405")}]")
    expect run_command("pack tiny reports") == refusal(
      "reports: [1].dive.levels[1].temperature: 4.405 isn't one of -2.00..30.00 step 0.01"
    )
    expect run_command("pack tiny", input: "\{")
      == refusal("standard input: must be JSON, but ends too soon")
  })
}

test "pack and trial print nothing, however many sound reports come first" with scenarios {
  command = each("pack", "trial")
  last = each("NaN", `{"dive": {}}`, tiny_report)
  sound = List.filled_by(256, cycle => tiny_report.replace("42", "{cycle}")).join(",")
  with_tool(() => {
    expect run_command("{command} tiny", input: "[{sound}]").exit_code == 0
    result = run_command("{command} tiny", input: "[{sound}, {last}]")
    expect result.exit_code == 1 and result.stdout == ""
  })
}

test "a null for an optional group isn't called a field that's needed" with scenarios {
  with_tool(() => {
    expect run_command("pack argo", input: `{"profile": {"float": 1, "cycle": 2, "fix": null}}`)
      == refusal(
        "standard input: profile.fix: is null, but only a reading can be missing, and an absent field is left out"
      )
  })
}

test "the advice on NaN is to write null, and not a string" with scenarios {
  command = each("pack", "trial")
  word = each("NaN", "Infinity", "-Infinity")
  with_tool(() => {
    input = "\{\"dive\": \{\"cycle\": 42, \"levels\": [\n"
      + "  \{\"pressure\": 1100.0, \"salinity\": {word}}\n]}}\n"
    expect run_command("{command} pressure", input: input) == refusal(
      "standard input: must be JSON, which doesn't allow NaN or Infinity "
        + "(a failed reading is written as `null`, and needs `or missing` in the schema), "
        + "but has one at line 2, column 36"
    )
  })
}
