// These tests run the real main on a simulated machine.
import server/scenarios { CommandResult, run_command, start_command, write_file }

const tiny_schema: Str = embed "../examples/tiny.schema"
const argo_schema: Str = embed "../examples/argo.schema"
const argo_layout: Str = embed "../test/expected/argo.layout"
const tiny_routines: Str = embed "../test/expected/tiny.routines"

fn with_tool(scene: fn()) {
  files = [("tiny", tiny_schema), ("argo", argo_schema)]
  scenarios.run(main, autostart: false, files: files.map(x => (x.0, x.1.bytes)), scene)
}

fn refusal(message: Str) -> CommandResult {
  CommandResult { exit_code: 1, stderr: "floatpack: {message}\n" }
}

test "layout prints the widths and the worst case" with scenarios {
  with_tool(() => {
    expect run_command("layout argo") == CommandResult { stdout: argo_layout }
  })
}

test "routines prints both routines" with scenarios {
  with_tool(() => {
    expect run_command("routines tiny") == CommandResult { stdout: tiny_routines }
  })
}

test "a bad schema is refused, with its place" with scenarios {
  with_tool(() => {
    write_file("typo", "packet 8 bytes\nreport r \{ a 0..1 }")
    expect run_command("layout typo") == refusal("typo:2:14: expected `:`")

    write_file("tight", tiny_schema.replace("8 bytes", "4 bytes"))
    expect run_command("layout tight") == refusal(
      "tight: a sample of dive.levels, with its context, needs a packet of 37 bits, but a packet has 32"
    )

    write_file("binary", [u8(0xff)])
    expect run_command("layout binary") == refusal("binary: this isn't UTF-8")
  })
}

test "a file that can't be read exits with 2" with scenarios {
  with_tool(() => {
    expect run_command("layout x")
      == CommandResult { exit_code: 2, stderr: "floatpack: \"x\": no such file or folder\n" }
  })
}

test "a reader that goes away ends the tool with 141" with scenarios {
  with_tool(() => {
    process = start_command("layout tiny")
    process.close_output()
    expect process.wait_for_exit(1m) == 141
  })
}
