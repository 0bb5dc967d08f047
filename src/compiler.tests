import ./parser

// The pack routine between the report's tag and the final `send`, without addresses.
fn code_for(fields: Str) -> Text {
  program = compile(parser.parse("packet 20 bytes report r \{ {fields} }"))
  lines = program.pack.listing("pack").lines().map(line => line.words().list()[1..].join(" "))
  lines[5..lines.size - 1].join("; ")
}

test "an absent field is skipped" {
  expect code_for("a: optional 1..3 or missing")
    == "load r.a (present); encode 0 1 1; put 1; switch @11 @8; "
      + "load r.a; encode 1 3 1 missing; put 2; cut"
}

test "each case jumps past the others, and an empty one has no code" {
  expect code_for("a: choice \{ x: 0..1, y, z: 0..3 }")
    == "load r.a (case); encode 0 2 1; put 2; switch @8 @15 @12; "
      + "load r.a.x; encode 0 1 1; put 1; jump @15; load r.a.z; encode 0 3 1; put 2; cut"
}

test "samples come after the whole context, wherever their series is declared" {
  expect code_for("a: repeat 0..3 of 0..1, b: 0..7")
    == "load r.a (count); encode 0 3 1; put 2; set c0; load r.b; encode 0 7 1; put 3; cut; "
      + "next c0 @18; load r.a; encode 0 1 1; put 1; cut; jump @12"
}
