// Runs the real main on a simulated machine. This file has the helpers for that, and the tests that
// apply to every command. The others are in commands/, in a file for each subject.
import server/scenarios { CommandResult, run_command, start_command }
import ./commands/fixtures {
  argo_schema, changes_schema, checked_schema, mixed_schema, pressure_schema, tiny_schema,
}

// Runs a scene on a machine that has the tool, and each of these schemas as a file.
pub fn with_tool(scene: fn()) {
  files = [
    ("tiny", tiny_schema),
    ("argo", argo_schema),
    ("checked", checked_schema),
    ("changes", changes_schema),
    ("pressure", pressure_schema),
    ("mixed", mixed_schema),
  ]
  scenarios.run(main, autostart: false, files: files.map(x => (x.0, x.1.bytes)), scene)
}

// How a command ends if its schema or a report is bad.
pub fn refusal(message: Str) -> CommandResult {
  CommandResult { exit_code: 1, stderr: "floatpack: {message}\n" }
}

// What unpack says of a line of standard input that it skips.
pub fn skipped(line: Int, reason: Str) -> Text {
  "floatpack: standard input:{line}: skipped this packet, since {reason}\n"
}

pub const disagrees = "it disagrees with an earlier packet that has the same context"

pub fn unpack_tiny(packets: [Str]) -> CommandResult {
  run_command("unpack tiny", input: packets.join("\n"))
}

test "a file that can't be read exits with 2" with scenarios {
  with_tool(() => {
    expect run_command("layout x")
      == CommandResult { exit_code: 2, stderr: "floatpack: \"x\": no such file or folder\n" }
  })
}

test "a reader that goes away ends the tool with 141" with scenarios {
  with_tool(() => {
    process = start_command("layout tiny")
    process.close_output()
    expect process.wait_for_exit(1m) == 141
  })
}
