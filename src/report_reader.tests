import decimal
import random { Rng }
import ./draw
import ./harness { program_for, read_records }
import ./model { Part }
import ./parser
import ./scale { Scaled, max_scaled }

fn read_fields(fields: Str, members: Str) -> List<Record> {
  whole = parser.parse("packet 50 bytes report r \{ {fields} }")
  read_records(whole, "\{\"r\": \{{members}}}")
}

fn problem_in(whole: Schema, source: Str) -> Text {
  _ = read_records(whole, source) catch e { return "{e}" }
  "none"
}

test "a number is read exactly, however it's spelled" {
  spelling = each("0.29", "0.290000", "29e-2", "0.0029E+2")
  expect read_fields("a: 0..1 step 0.01", "\"a\": {spelling}")[0].context[1] == :number(29)
  expect read_fields("a: 0..9007199254740993", `"a": 9007199254740993`)[0].context[1]
    == :number(9_007_199_254_740_993)
}

test "an exponent may have any number of digits" {
  spelling = each("2.9000000000000000E-0001", "0.29e0000", "0.029E+00001")
  expect read_fields("a: 0..1 step 0.01", "\"a\": {spelling}")[0].context[1] == :number(29)
}

// Spells `digits` times ten to the `exponent`, with the point anywhere and zeros that add nothing.
fn random_spelling(edit rng: Rng, digits: Str, exponent: Int) -> Text {
  zeros = rng.below(25)
  padded = "0".repeat(1 + rng.below(25)) + digits + "0".repeat(zeros)
  point = 1 + rng.below(padded.size)
  whole = padded[min(padded.skip(0, "0"), point - 1)..point]
  fraction = if point == padded.size { "" } else { ".{padded[point..]}" }
  power = exponent - zeros + padded.size - point
  "{whole}{fraction}e{if power < 0 { "-" } else { "+" }}{power.abs().zero_pad(1 + rng.below(6))}"
}

test "any scaled integer is read exactly, and nothing finer is rounded to it" (
  scaled: Scaled,
  places: decimal.Places,
  seed: u64,
) {
  var rng = random.new(seed)
  highest = decimal.text(max_scaled, places)
  field = "a: -{highest}..{highest} step {decimal.text(1, places)}"
  member = if scaled < 0 { `"a": -` } else { `"a": ` }
  exact = random_spelling(edit rng, "{scaled.abs()}", -places)
  expect read_fields(field, member + exact)[0].context[1] == :number(scaled)

  extra = 1 + rng.below(25)
  finer = random_spelling(edit rng, "{scaled.abs()}" + "1".pad_start(extra, '0'), -places - extra)
  expect read_fields(field, member + finer) fails Invalid { path: "r.a", .. }
}

test "any fill is read as missing, and nothing finer is rounded to it" (scaled: Scaled, seed: u64) {
  var rng = random.new(seed)
  places = rng.below(18)
  fill = FillValue.read(decimal.text(scaled, places)) else panic("it has at most 18 digits")

  // The range is on the other side of zero, so that the fill isn't in it.
  (range, sign) = if scaled < 0 { ("1..9", "-") } else { ("-9..-1", "") }
  whole = parser.parse("packet 9 bytes report r \{ a: {range} or missing }")
  exact = random_spelling(edit rng, "{scaled.abs()}", -places)
  expect read_records(whole, "\{\"r\": \{\"a\": {sign}{exact}}}", fill)[0].context[1] == :missing

  extra = 1 + rng.below(25)
  finer = random_spelling(edit rng, "{scaled.abs()}" + "1".pad_start(extra, '0'), -places - extra)
  expect read_records(whole, "\{\"r\": \{\"a\": {sign}{finer}}}", fill) fails Invalid {
    path: "r.a",
    ..,
  }
}

test "absent, missing and zero are three different things" {
  fields = "a: optional 0..1 or missing"
  expect read_fields(fields, "")[0].context[1..] == [:number(0)]
  expect read_fields(fields, `"a": null`)[0].context[1..] == [:number(1), :missing]
  expect read_fields(fields, `"a": 0`)[0].context[1..] == [:number(1), :number(0)]
}

test "samples are numbered in the schema's order, and not the file's" {
  expect read_fields("a: repeat 0..2 of 0..9, b: once repeat 2 of 0..9", `"b": [8, 9], "a": [7]`)
    == [
      Record {
        context: [:number(0), :number(1), :number(1)],
        samples: [[:number(7)], [:number(2), :number(8), :number(9)]],
      },
    ]
}

table Mistake  | members: Str                     | problem: Str {
  too_high     | `"t": 10.5`                      | "r.t: 10.5 isn't one of 0.0..10.0 step 0.5"
  off_step     | `"t": 0.2`                       | "r.t: 0.2 isn't one of 0.0..10.0 step 0.5"
  too_fine     | `"t": 0.501`                     | "r.t: 0.501 isn't one of 0.0..10.0 step 0.5"
  huge         | `"t": 1e99`                      | "r.t: 1e99 isn't one of 0.0..10.0 step 0.5"
  null         | `"t": null`                      | "r.t: is null, but the schema doesn't say `or missing`"
  quoted       | `"t": "1"`                       | "r.t: must be a number"
  left_out     | ""                               | "r.t: is needed"
  no_such_case | `"t": 0, "c": "z"`               | "r.c: must name just one of x, y"
  two_cases    | `"t": 0, "c": {"x": {}, "y": 0}` | "r.c: must name just one of x, y"
  bare_case    | `"t": 0, "c": "y"`               | `r.c: must be written {"y": …}`
  too_few      | `"t": 0, "s": []`                | "r.s: has 0 items, but the schema allows 1..2"
  too_many     | `"t": 0, "s": [0, 0, 0]`         | "r.s: has 3 items, but the schema allows 1..2"
  bad_sample   | `"t": 0, "s": [0, 2]`            | "r.s[1]: 2 isn't one of 0..1"
  not_a_list   | `"t": 0, "s": 1`                 | "r.s: must be a list"
  unknown      | `"t": 0, "wind": 1`              | "r.wind: isn't allowed here"
}

fn example() -> Schema {
  parser.parse(`
    packet 9 bytes
    report r { t: 0..10 step 0.5, c: optional choice { x, y: 0..1 }, s: optional repeat 1..2 of 0..1 }
    `)
}

test "a report that breaks its schema is refused, with the path" {
  mistake = each(Mistake.all)
  expect problem_in(example(), "\{\"r\": \{{mistake.members}}}") == mistake.problem
}

test "two reports that a receiver couldn't tell apart are refused" {
  expect problem_in(example(), `[{"r": {"t": 1, "s": [0]}}, {"r": {"t": 2, "s": [0]}}]`) == "none"
  expect problem_in(example(), `[{"r": {"t": 1, "s": [0]}}, {"r": {"t": 1, "s": [1]}}]`)
    == "[1]: has the same context as an earlier report, so their packets would be mixed up"
}

// A place in a report's JSON, and the part of the schema that stands there.
data Place { path: Text, part: Part }

// Returns a valid value with every field, except that it has null at the path `nulled`.
fn drawn_json(edit rng: Rng, part: Part, path: Str, nulled: Str, edit places: List<Place>) -> Text {
  written = match part {
    :optional(inner) | :once(inner) => return drawn_json(edit rng, inner, path, nulled, edit places)
    :range(range) => range.number(0)
    :group(fields) => {
      members = List.filled_by(fields.size, at => {
        "\"n{at}\":" + drawn_json(edit rng, fields[at], "{path}.n{at}", nulled, edit places)
      })

      "\{{members.join(",")}}"
    }
    :choice(cases) => {
      at = rng.below(cases.size)
      "\{\"n{at}\":{drawn_json(edit rng, cases[at], "{path}.n{at}", nulled, edit places)}}"
    }
    :repeat(low, _, item) => {
      items = List.filled_by(
        max(low, 1),
        at => drawn_json(edit rng, item, "{path}[{at}]", nulled, edit places),
      )
      "[{items.join(",")}]"
    }
  }

  places.push(Place { path, part })
  if path == nulled { "null" } else { written }
}

// The same seed picks the same cases, wherever the null is.
fn report_with_null(seed: u64, report: Part, nulled: Str) -> (Text, List<Place>) {
  var rng = random.new(seed), places = List<Place>()
  contents = drawn_json(edit rng, report, "n0", nulled, edit places)
  ("\{\"n0\":{contents}}", places)
}

test "a null anywhere is one missing reading, or is refused as a null" (seed: u64) {
  var rng = random.new(seed)
  drawn = draw.random_schema(edit rng)
  whole = program_for(drawn).schema
  for place in report_with_null(seed, drawn.reports[0], "nowhere").1 {
    source = report_with_null(seed, drawn.reports[0], place.path).0
    if place.part is :range(range) and range.or_missing {
      record = read_records(whole, source)[0]
      values = record.context + record.samples.join([])
      expect values.count(value => value is :missing) == 1
    } else {
      expect problem_in(whole, source).starts_with("{place.path}: is null, but ")
    }
  }
}

test "a NaN anywhere is refused at its place, with advice that works" (seed: u64) {
  var rng = random.new(seed)
  drawn = draw.random_schema(edit rng)
  whole = program_for(drawn).schema
  word = each("NaN", "Infinity", "-Infinity")
  for place in report_with_null(seed, drawn.reports[0], "nowhere").1 {
    advised = report_with_null(seed, drawn.reports[0], place.path).0
    offset = advised.find_bytes("null") else panic("it has one")

    // A place on the first line is given as a byte.
    for (before, position) in [("", "byte {offset}"), ("\n\n", "line 3, column {offset + 1}")] {
      problem = problem_in(whole, before + advised.replace("null", word))
      expect problem.contains("`null`") and problem.contains("`or missing`")
      expect not problem.contains("string") and problem.ends_with(" at {position}")
    }

    if place.part is :range(range) {
      expect (problem_in(whole, advised) == "none") == range.or_missing
    }
  }
}
