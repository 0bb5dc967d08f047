// Compares the printed layout with the widths that the model packs by, on random schemas.
import decimal
import random
import ./draw
import ./harness { program_for }
import ./model { Part, Range, Schema }

// A row of a table, with a dot for each level that it's indented.
fn row(depth: Int, bits: Int?, words: Str) -> Text {
  width = if bits is some(count) { "{count}" } else { "" }
  "{width}|{".".repeat(depth)}{words}"
}

// The printed lines, without the spaces that line up the columns.
fn printed_lines(drawn: Schema) -> List<Text> {
  describe(program_for(drawn)).lines().filter(line => not line.is_empty()).map(line => {
    if not line.starts_with(" ") { return "{line}" }
    indent = line[6..].size - line[6..].trim_start().size
    row(indent / 2, line[..6].trim().to_int(), line[6..].words().list().join(" "))
  })
}

fn range_words(range: Range) -> Text {
  var words = "{range.number(0)}..{range.number(range.steps)}"
  step = decimal.text(range.step, range.places)
  if step != "1" { words += " step {step}" }
  if range.or_missing { words += ", {range.steps + 1} = missing" }
  words
}

fn range_rows(range: Range, name: Str, depth: Int) -> List<Text> {
  width = model.width_for(range.codes())
  change = range.change else return [row(depth, width, "{name} {range_words(range)}")]
  differences = Range {
    ..range,
    low: change.low * range.step,
    steps: change.high - change.low,
    or_missing: false,
  }

  [
    row(depth, 1, "{name} 0 = in full, 1 = as a change from the sample before"),
    row(depth + 1, width, "(full) {range_words(range)}"),
    row(depth + 1, change.width(), "(change) {range_words(differences)}"),
  ]
}

fn named_rows(part: Part, name: Str, depth: Int, in_sample: Bool) -> List<Text> {
  var rows = List<Text>()
  match part {
    :range(range) => rows = range_rows(range, name, depth)
    :optional(inner) => {
      rows.push(row(depth, 1, "{name} 1 if present"))
      rows.append(unnamed_rows(inner, depth + 1, in_sample))
    }
    :group(_) => {
      rows.push(row(depth, none, name))
      rows.append(unnamed_rows(part, depth + 1, in_sample))
    }
    :choice(cases) => {
      tags = List.filled_by(cases.size, at => "{at} = n{at}").join(", ")
      rows.push(row(depth, model.width_for(cases.size), "{name} {tags}"))
      for at, case in cases {
        if case != :group([]) {
          rows.append(named_rows(case, "if n{at}", depth + 1, in_sample))
        }
      }
    }
    :repeat(low, high, item) => {
      counted = if in_sample { "items that follow" } else { "samples, over all packets" }
      rows.push(row(depth, model.width_for(high - low + 1), "{name} {low}..{high} {counted}"))
      if in_sample { rows.append(unnamed_rows(item, depth + 1, true)) }
    }
    :once(_) => {}
  }

  rows
}

fn unnamed_rows(part: Part, depth: Int, in_sample: Bool) -> List<Text> {
  :group(fields) = part else return named_rows(part, "(value)", depth, in_sample)
  var rows = List<Text>()
  for at, field in fields { rows.append(named_rows(field, "n{at}", depth, in_sample)) }
  rows
}

fn size_words(fewest: Int, most: Int) -> Text {
  if fewest == most { most.with_noun("bit") } else { "{fewest} to {most} bits" }
}

fn sample_lines(part: Part, path: Str, room: Int) -> List<Text> {
  var lines = List<Text>()
  match part {
    :range(_) => {}
    :optional(inner) => lines = sample_lines(inner, path, room)
    :group(parts) | :choice(parts) => for at, inner in parts {
      lines.append(sample_lines(inner, "{path}.n{at}", room))
    }
    :repeat(_, _, item) | :once(item) => {
      most = model.most_bits(item, true)
      size = size_words(model.fewest_bits(item, true), most)
      lines.push(
        if part is :once(_) {
          "{path} is sent once, in {size}"
        } else {
          "a sample of {path} takes {size}, and a packet has room for {room / most} of the largest"
        }
      )

      lines.append(unnamed_rows(item, 0, true))
    }
  }

  lines
}

fn report_lines(drawn: Schema, kind: Int) -> List<Text> {
  report = drawn.reports[kind]
  frame = drawn.frame(kind)
  tag_width = model.width_for(drawn.reports.size)
  fixed = tag_width + frame.first_width + frame.count_width
  header =
    size_words(fixed + model.fewest_bits(report, false), fixed + model.most_bits(report, false))
  var lines: List<Text> = [
    "report n{kind}",
    "worst case: {drawn.most_packets(kind).with_noun("packet")} of up to {drawn.packet_bytes().with_noun("byte")}",
    "every packet starts with {header}",
    row(0, tag_width, "(report) {kind} = n{kind}"),
  ]
  lines.append(unnamed_rows(report, 0, false))

  samples = sample_lines(report, "n{kind}", frame.room)
  if not samples.is_empty() {
    room = frame.room.with_noun("bit")
    lines.push(row(0, frame.first_width, "(first) the number of this packet's first sample"))
    lines.push(row(0, frame.count_width, "(count) how many samples follow, in up to {room}"))
  }

  lines.append(samples)
  if drawn.is_checked {
    start = "starting from {drawn.crc_hex([])} for the schema's words"
    lines.push("every packet is filled to a whole byte, and ends with 16 bits")
    lines.push(row(0, 16, "(check) CRC-16 of the other bytes, {start}"))
  }

  lines
}

test "the printed widths, their order and the worst case are the model's" (seed: u64) {
  var rng = random.new(seed)
  drawn = draw.random_schema(edit rng)
  var expected = List<Text>()
  for kind in 0..drawn.reports.size { expected.append(report_lines(drawn, kind)) }
  expect printed_lines(drawn) == expected
}
