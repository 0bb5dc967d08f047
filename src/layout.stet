// Describes the bits of a report's packets, in the order that they're sent.
import unicode
import ./budget { Budget }
import ./changes
import ./checksum { Seed }
import ./compiler { Program }
import ./scale { Scale }
import ./schema { BitRange, Case, Reading, Repeat, Shape }

// `bits` is none for a heading, which takes no bits itself.
data Row { depth: Int, bits: Int?, name: Text, meaning: Text = "" }

pub fn describe(program: Program) -> Text {
  List.filled_by(program.budgets.size, index => describe_report(program, index)).join("\n")
}

fn describe_report(program: Program, index: Int) -> Text {
  whole = program.schema
  report = whole.reports[index]
  Budget { context, frame, most_packets } = program.budgets[index]
  var text = "report {report.name}\n"
  text += "worst case: {most_packets.with_noun("packet")} of up to {frame.packet_bytes.with_noun("byte")}\n"

  var rows: List<Row> = [
    Row {
      depth: 0,
      bits: schema.tag(whole.reports).width(),
      name: "(report)",
      meaning: "{index} = {report.name}",
    },
  ]
  add_contents(edit rows, report.shape, 0)
  series = budget.series_in(report.shape, report.name)
  if not series.is_empty() {
    rows.push(Row {
      depth: 0,
      bits: frame.first_width,
      name: "(first)",
      meaning: "the number of this packet's first sample",
    })

    rows.push(Row {
      depth: 0,
      bits: frame.count_width,
      name: "(count)",
      meaning: "how many samples follow, in up to {frame.room.with_noun("bit")}",
    })
  }

  header = context.plus(frame.first_width + frame.count_width)
  text += "\nevery packet starts with {bits_text(header)}\n{table_of(rows)}"

  for each in series {
    item = each.repeat.item
    var item_rows = List<Row>()
    add_contents(edit item_rows, item, 0)
    text += if each.repeat.kind == :once {
      "\n{each.path} is sent once, in {bits_text(item.bits())}\n"
    } else {
      "\na sample of {each.path} takes {bits_text(item.bits())}, and a packet has room for {frame.room / item.bits().most} of the largest\n"
    }

    text += table_of(item_rows)
  }

  if frame.seed is some(seed) { text += describe_check(seed) }
  text
}

fn describe_check(seed: Seed) -> Text {
  bits = 8 * checksum.check_bytes
  meaning = "CRC-16 of the other bytes, starting from {seed.hex(4)} for the schema's words"
  "\nevery packet is filled to a whole byte, and ends with {bits} bits\n"
    + table_of([Row { depth: 0, bits, name: "(check)", meaning }])
}

// Adds a group's fields with no heading, or one shape that has no name of its own.
fn add_contents(edit rows: List<Row>, shape: Shape, depth: Int) {
  :group(fields) = shape else return add_shape(edit rows, shape, "(value)", depth)
  for field in fields {
    if field.is_optional {
      rows.push(Row {
        depth,
        bits: schema.presence.width(),
        name: field.name,
        meaning: "1 if present",
      })

      add_contents(edit rows, field.shape, depth + 1)
    } else {
      add_shape(edit rows, field.shape, field.name, depth)
    }
  }
}

fn add_shape(edit rows: List<Row>, shape: Shape, name: Str, depth: Int) {
  match shape {
    :reading(reading) => add_reading(edit rows, reading, name, depth)
    :group(_) => {
      rows.push(Row { depth, bits: none, name })
      add_contents(edit rows, shape, depth + 1)
    }
    :choice(cases) => {
      rows.push(Row { depth, bits: schema.tag(cases).width(), name, meaning: tags_of(cases) })
      for case in cases {
        if case.has_contents() {
          add_shape(edit rows, case.shape, "if {case.name}", depth + 1)
        }
      }
    }
    :repeat(repeat) => {
      if repeat.kind == :once { return }
      rows.push(Row { depth, bits: repeat.count.width(), name, meaning: count_of(repeat) })
      if repeat.kind == :list { add_contents(edit rows, repeat.item, depth + 1) }
    }
  }
}

fn add_reading(edit rows: List<Row>, reading: Reading, name: Str, depth: Int) {
  full = Row { depth, bits: reading.scale.width(), name, meaning: values_of(reading) }
  change = reading.change else return rows.push(full)
  meaning = "0 = in full, 1 = as a change from the sample before"
  rows.push(Row { depth, bits: changes.flag_width, name, meaning })
  rows.push(Row { ..full, depth: depth + 1, name: "(full)" })

  step = reading.scale.step
  differences = Scale { low: change.low * step, high: change.high * step, step }
  rows.push(Row {
    depth: depth + 1,
    bits: change.width(),
    name: "(change)",
    meaning: values_of(Reading { ..reading, scale: differences, change: none }),
  })
}

fn values_of(reading: Reading) -> Text {
  var text = reading.range_text()
  if not reading.unit.is_empty() { text += " {reading.unit}" }
  if reading.scale.can_be_missing { text += ", {reading.scale.last_code()} = missing" }
  text
}

fn tags_of(cases: [Case]) -> Text {
  List.filled_by(cases.size, index => "{index} = {cases[index].name}").join(", ")
}

fn count_of(repeat: Repeat) -> Text {
  counted = if repeat.kind == :list { "items that follow" } else { "samples, over all packets" }
  "{repeat.count.low}..{repeat.count.high} {counted}"
}

fn bits_text(bits: BitRange) -> Text {
  if bits.least == bits.most {
    bits.most.with_noun("bit")
  } else {
    "{bits.least} to {bits.most} bits"
  }
}

fn table_of(rows: [Row]) -> Text {
  cells = rows.map(row => {
    bits = if row.bits is some(count) { "{count}" } else { "" }
    line: List<Text> = [bits.pad_start(4), "  ".repeat(row.depth) + row.name, row.meaning]
    line
  })

  unicode.format_table(cells, [:right])
}
