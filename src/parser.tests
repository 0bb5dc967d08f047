import random

fn with_fields(fields: Str) -> Text { "packet 8 bytes report r \{\n{fields}\n}" }

fn fields_of(text: Str) -> List<Field> {
  :group(fields) = parse(with_fields(text)).reports[0].shape else panic("a report is a group")
  fields
}

fn problem_in(text: Str) -> Text {
  _ = parse(text) catch e { return "{e.line}:{e.column}: {e.message}" }
  "none"
}

test "a reading is scaled to the most decimal places that it's written with" {
  scale = Scale { low: -2500, high: 40_000, step: 5, can_be_missing: true }
  expect fields_of(`t: -2.5..40 step 0.005 "°C" or missing  # a comment`)
    == [Field { name: "t", shape: :reading(Reading { scale, places: 3, unit: "°C" }) }]
}

test "keywords can be names" {
  expect fields_of("a: 0..1\nstep: 0..1\nor: 0..1, optional: 0..1").map(field => field.name)
    == ["a", "step", "or", "optional"]
}

test "a new line separates cases, even after a comment" {
  expect fields_of("a: choice \{\n  b  # first\n\tc\r\n  d: 0..1\n}")
    == fields_of("a: choice \{ b, c, d: 0..1, }")
}

test "a file may have a byte-order mark, CR LF and several reports" {
  parsed = parse("\u{FEFF}packet 31 bytes\r\nreport a \{ x: 0..1\r\n}\r\nreport b \{}\r\n")
  expect parsed.packet_bytes == 31
  expect parsed.reports.map(report => report.name) == ["a", "b"]
}

table Sized | text: Str                        | least: Int | most: Int {
  group     | `{ a: 0..7, b: optional 0..3 }`  | 4          | 6
  choice    | `choice { a, b: 0..7, c: 0..1 }` | 2          | 5
  series    | `repeat 0..1000 of 0..255`       | 10         | 10
  once      | `once 0..255`                    | 0          | 0
}

test "a shape's bits leave out its samples" {
  sized = each(Sized.all)
  expect fields_of("x: {sized.text}")[0].shape.bits()
    == schema.BitRange { least: sized.least, most: sized.most }
}

test "a repeat inside a sample is a list, and counts toward its bits" {
  :repeat(series) = fields_of("x: repeat 9 of repeat 1..4 of 0..7")[0].shape else panic("a repeat")
  expect series.kind == :series
  expect series.item.bits() == schema.BitRange { least: 5, most: 14 }
}

table Mistake    | fields: Str                          | problem: Str {
  backward       | `a: 5..1`                            | "2:4: the range's low end is above its high end"
  no_step        | `a: 0..1.5`                          | "2:10: a range with decimals needs a `step`"
  zero_step      | `a: 0..1 step 0`                     | "2:14: the step has to be above 0"
  uneven         | `a: 0..1 step 0.3`                   | "2:7: steps of 0.3 from 0 don't land on 1"
  no_number      | `a: 0..x`                            | "2:7: expected a number"
  bare_sign      | `a: -.5..1`                          | "2:4: expected a number"
  bare_point     | `a: 0..1.`                           | "2:9: expected a digit after the point"
  long_number    | `a: 0..100000000000000000 step 0.1`  | "2:7: this has over 18 digits at the reading's precision"
  too_fine       | `a: 0..0 step 0.0000000000000000001` | "2:4: a reading can have at most 18 decimal places"
  open_unit      | `a: 0..1 "m`                         | "2:11: the unit has no closing quote"
  same_field     | `a: 0..1, a: 0..1`                   | "2:10: `a` is already defined here"
  same_case      | `a: choice { b, b }`                 | "2:16: `b` is already defined here"
  stray_word     | `a: choice { b: 0..5 dbar }`         | "2:21: expected a comma or a new line"
  exponent       | `a: choice { b: 0..1e3 }`            | "2:20: expected a comma or a new line"
  no_cases       | `a: choice {}`                       | "2:12: expected a name"
  unknown_shape  | `a: float`                           | "2:4: expected a range, `\{`, `choice`, `repeat` or `once`"
  late_optional  | `a: once optional 0..1`              | "2:9: `optional` has to come right after a field's name"
  once_in_sample | `a: repeat 2 of once 0..1`           | "2:16: a sample is already sent only once"
  no_items       | `a: repeat 0 of 0..1`                | "2:11: a repeat has to allow at least one item"
  backward_count | `a: repeat 3..2 of 0..1`             | "2:11: the range's low end is above its high end"
  long_count     | `a: repeat 4294967296 of 0..1`       | "2:11: expected a whole number of at most 4294967295"
  constant_item  | `a: repeat 9 of 5..5`                | "2:16: this never varies, so there's nothing to send"
  long_list      | `a: once repeat 65 of 0..1`          | "2:22: 65 of these don't fit in a packet, and a sample can't be split"
}

test "a mistake is reported where it is" {
  mistake = each(Mistake.all)
  expect problem_in(with_fields(mistake.fields)) == mistake.problem
}

test "a schema needs a packet size and a report, and can't nest without end" {
  expect problem_in("") == "1:1: expected `packet`"
  expect problem_in("packet 0 bytes") == "1:8: a packet needs at least 1 byte"
  expect problem_in("packet 1 bytes") == "1:15: expected `report`"
  expect problem_in(with_fields("a: \{".repeat(5000))).ends_with("this is nested too deeply")
}

test "a checked packet needs a byte besides its check, and a list has to fit beside it" {
  expect problem_in("packet {each(0..=2)} bytes checked")
    == "1:8: a checked packet needs at least 3 bytes"
  expect problem_in(`packet 3 bytes checked report checked { checked: 0..255 }`) == "none"
  expect problem_in(`packet 3 bytes checked report r { a: once repeat 9 of 0..1 }`)
    == "1:55: 9 of these don't fit in a packet, and a sample can't be split"
}

fn sample_of(text: Str) -> Shape {
  :repeat(series) = fields_of("x: repeat 9 of {text}")[0].shape else panic("a repeat")
  series.item
}

test "a change is counted in steps, and its decimal places aren't the reading's" {
  expect sample_of(`0.5..500 step 1.5 "m" or missing change -3.000..1.5`) == :reading(Reading {
    scale: Scale { low: 5, high: 5000, step: 15, can_be_missing: true },
    places: 1,
    unit: "m",
    change: Change { slot: 0, low: -2, high: 1 },
  })
}

test "a reading with a change is between its flag and change, and its flag and full code" {
  expect sample_of("0..255 change -64..63").bits() == schema.BitRange { least: 8, most: 9 }
  expect sample_of("0..255 change 300..300").bits() == schema.BitRange { least: 1, most: 9 }
  expect sample_of("0..255 or missing change -64..64").bits()
    == schema.BitRange { least: 9, most: 10 }
}

test "`change` can be a name, and is a keyword only on a range's line" {
  expect fields_of("a: 0..7\nchange: 0..7").map(field => field.name) == ["a", "change"]
  :choice(cases) = sample_of("choice \{ a: 0..7 change 0..1\nchange }") else panic("a choice")
  expect cases.map(case => case.name) == ["a", "change"]
}

const misplaced =
  "`change` is for the samples of a repeat, and can't be in the context, a `once` or a list"

const off_step =
  "an end of a `change` has to be a whole number of steps of 10, with at most 18 digits"

table BadChange | shape: Str                                   | column: Int       | problem: Str {
  in_context    | `0..255 change 0..1`                         | 11                | misplaced
  under_once    | `once { b: 0..255 change 0..1 }`             | 21                | misplaced
  in_list       | `repeat 9 of repeat 2 of { b: 0..255 change 0..1 }` | 40         | misplaced
  low_off_step  | `repeat 9 of 5..2005 step 10 change -15..10` | 39                | off_step
  high_too_fine | `repeat 9 of 0..2000 step 10 change 0..10.5` | 42                | off_step
  too_long      | `repeat 9 of 0..2000 step 10 change 0..1000000000000000000` | 42 | off_step
  backward      | `repeat 9 of 0..255 change 1..0`             | 30                | "the low end of this `change` is above its high end"
  no_saving     | `repeat 9 of 0..255 change -64..64`          | 30                | "this `change` takes 8 bits, and has to take fewer than the reading's 8"
  constant      | `repeat 9 of 5..5 change 0..0`               | 28                | "this `change` takes 0 bits, and has to take fewer than the reading's 0"
}

test "a bad change is reported where it is" {
  bad = each(BadChange.all)
  expect problem_in(with_fields("a: {bad.shape}")) == "2:{bad.column}: {bad.problem}"
}

// A comment may follow any of these. The units have what could be taken for the start of one.
const commented_lines = [
  "",
  "packet 8 bytes checked",
  `report r {`,
  `a: 0..1 "#1, °C"`,
  `b: choice { c`,
  `d: 0..3 "" or`,
  `missing }, e: repeat 2`,
  `of 0..7 "#"`,
  "}",
]

const comment_pieces = ["\r", "\r", " ", "\t", "#", `"`, "é", "\u{C}", "z: 0..1"]

test "a schema means what an editor shows, or is refused at the CR that hides something" (
  seed: u64,
) {
  var rng = random.new(seed)
  comment =
    "#" + List.filled_by(rng.below(6), _ => comment_pieces[rng.below(comment_pieces.size)]).join("")
  at = each(0..commented_lines.size)
  var lines = commented_lines.map(line => "{line}")
  lines[at] += comment
  text = ["", "\u{FEFF}"][rng.below(2)] + lines.join(["\n", "\r\n"][rng.below(2)])

  shown = lines[at].split('\r').list()
  if shown[1..].all(line => line.bytes.all(byte => byte is ' ' | '\t')) {
    expect parse(text) == parse(text.replace("\r", "\n"))
  } else {
    expect problem_in(text).starts_with("{at + 1}:{shown[0].char_count() + 1}: a carriage return")
  }
}

test "a CR outside a comment hides nothing, even after a unit that has a #" {
  expect fields_of("a: 0..1 \"#\",\r b: 0..1").map(field => field.name) == ["a", "b"]
  expect problem_in(with_fields("a: 0..1 \"#\r b: 0..1")) == "2:11: the unit has no closing quote"
}
