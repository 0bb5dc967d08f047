// Tests layout and routines, and how a schema is refused.
import server/scenarios { CommandResult, run_command, write_file }
import ../main { refusal, with_tool }
import ./fixtures { tiny_schema }

const argo_layout: Str = embed "../../test/expected/argo.layout"
const tiny_routines: Str = embed "../../test/expected/tiny.routines"

test "layout prints the widths and the worst case" with scenarios {
  with_tool(() => {
    expect run_command("layout argo") == CommandResult { stdout: argo_layout }
  })
}

test "routines prints both routines" with scenarios {
  with_tool(() => {
    expect run_command("routines tiny") == CommandResult { stdout: tiny_routines }
  })
}

test "a bad schema is refused, with its place" with scenarios {
  with_tool(() => {
    write_file("typo", "packet 8 bytes\nreport r \{ a 0..1 }")
    expect run_command("layout typo") == refusal("typo:2:14: expected `:`")

    write_file("tight", tiny_schema.replace("8 bytes", "4 bytes"))
    expect run_command("layout tight") == refusal(
      "tight: a sample of dive.levels, with its context, needs a packet of 37 bits, but a packet has 32"
    )

    write_file("constant", "packet 8 bytes report r \{ a: 5..5 }")
    expect run_command("layout constant")
      == refusal("constant: report r never varies, so there's nothing to send")

    write_file("binary", [u8(0xff)])
    expect run_command("layout binary") == refusal("binary: this isn't UTF-8")
  })
}

// A carriage return in a comment

test "a field that a CR hides in a comment isn't left out silently" with scenarios {
  with_tool(() => {
    write_file("hidden", "packet 8 bytes\nreport r \{\n  a: 0..1 # note\r  b: 0..1\n}\n")
    expect run_command("layout hidden") == refusal(
      "hidden:3:17: a carriage return alone doesn't end a comment, so it would hide what follows"
    )
  })
}

test "a CR that hides something is named ahead of an earlier mistake" with scenarios {
  with_tool(() => {
    write_file(
      "hidden",
      "packet 8 bytes\nreport r \{\n  a: 5..1\n  b: 0..1 \"m #1\" # \"note\r  c: 0..1\n}\n",
    )
    expect run_command("layout hidden") == refusal(
      "hidden:4:25: a carriage return alone doesn't end a comment, so it would hide what follows"
    )
  })
}

test "a CR in a comment is allowed if it hides nothing" with scenarios {
  with_tool(() => {
    write_file(
      "blank",
      "packet 8 bytes\r\nreport r \{\r\n  a: 0..1 # note\r \t\r\n  b: 0..1\r\n} # end\r",
    )
    expect run_command("pack blank", input: `{"r": {"a": 1, "b": 1}}`)
      == CommandResult { stdout: "c0\n" }
  })
}
