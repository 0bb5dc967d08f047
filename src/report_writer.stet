// Writes what has arrived of each report as JSON, in the form that report_reader reads. A run of
// samples that never arrived is written in its place as {"$lost": count}.
import decimal
import json
import ./fill_value { FillValue }
import ./inbox { Arrived, Inbox }
import ./scale { Value }
import ./schema { Case, Field, Reading, Schema, Shape }

// A real reading arrived with the fill's value, so it would look missing. `path` is its place in
// the schema, such as dive.levels.depth.
pub data ArrivedAsFill { fill: FillValue, path: Text = "" }

// The path is built as the failure passes up, so that writing a sound report doesn't pay for it.
fn ArrivedAsFill.under(take self, name: Str) -> ArrivedAsFill {
  @path = if @path.is_empty() { name } else { "{name}.{@path}" }
  self
}

// Returns one JSON value for each report.
pub fn reports(whole: Schema, received: Inbox, fill: FillValue?) -> List<Text> {
  proved require fill_value.suits_schema(fill, whole)

  received.reports.map((context, arrived) => {
    var values = Cursor { values: context }
    var samples = Samples { arrived, waiting: arrived.keys().sorted().reversed() }
    write_choice(whole.reports, edit values, edit samples, :lines, fill)
  })
}

pub fn document(written: [Text]) -> Text { enclose("[", written, "]", :lines) + "\n" }

// A context has a line for each field, and a sample is all on one line.
type Style = lines | one_line

data Cursor { values: [Value], at: Size = 0 }

// `waiting` has the numbers that have arrived and aren't written yet, with the lowest last.
// `next` is the number that the next series starts at.
data Samples { arrived: read Arrived, waiting: List<Int>, next: Int = 0 }

fn write_shape(
  shape: Shape,
  edit values: Cursor,
  edit samples: Samples,
  style: Style,
  fill: FillValue?,
) -> Text {
  match shape {
    :reading(reading) => write_reading(reading, values.next(), fill)
    :group(fields) => write_group(fields, edit values, edit samples, style, fill)
    :choice(cases) => write_choice(cases, edit values, edit samples, style, fill)
    :repeat(repeat) => {
      count = values.next().whole_number()
      match repeat.kind {
        :series => enclose("[", write_samples(repeat.item, count, edit samples, fill), "]", style)
        :once => write_samples(repeat.item, count, edit samples, fill)[0]
        :list => {
          items = List.filled_by(
            count,
            _ => write_shape(repeat.item, edit values, edit samples, style, fill),
          )
          enclose("[", items, "]", style)
        }
      }
    }
  }
}

fn write_reading(reading: Reading, value: Value, fill: FillValue?) -> Text {
  // What's written has the fill's value just when the reading is missing.
  claim if succeeds and fill is some(given) {
    (decimal.read(result, reading.places) == decimal.read(given.typed, reading.places))
      == (value is :missing)
  }

  // No other reading is refused.
  claim fails
    == (value is :number(real)
      and fill is some(given)
      and decimal.read(given.typed, reading.places) == real)

  match value {
    :number(real) => {
      if fill is some(given) and given.equals_scaled(real, reading.places) {
        fail ArrivedAsFill { fill: given }
      }

      reading.number_text(real)
    }
    :missing => if fill is some(given) { given.typed } else { "null" }
  }
}

fn write_group(
  fields: [Field],
  edit values: Cursor,
  edit samples: Samples,
  style: Style,
  fill: FillValue?,
) -> Text {
  var members = List<Text>()
  for field in fields {
    if field.is_optional and values.next().whole_number() == 0 { continue }
    name = json.quote(field.name)
    contents = write_shape(field.shape, edit values, edit samples, style, fill) catch e {
      fail e.under(field.name)
    }

    members.push("{name}: {contents}")
  }

  enclose("\{", members, "}", style)
}

fn write_choice(
  cases: [Case],
  edit values: Cursor,
  edit samples: Samples,
  style: Style,
  fill: FillValue?,
) -> Text {
  case = cases[values.next().whole_number()]
  name = json.quote(case.name)
  if not case.has_contents() { return name }
  contents = write_shape(case.shape, edit values, edit samples, style, fill) catch e {
    fail e.under(case.name)
  }

  "\{{name}: {contents}}"
}

fn write_samples(item: Shape, count: Int, edit samples: Samples, fill: FillValue?) -> List<Text> {
  end = samples.next + count
  var written = List<Text>()
  while samples.waiting.last() is some(number) and number < end {
    _ = samples.waiting.pop()
    if number > samples.next { written.push(lost(number - samples.next)) }
    var values = Cursor { values: samples.arrived.get(number) else panic("it's one of the keys") }
    written.push(write_shape(item, edit values, edit samples, :one_line, fill))
    samples.next = number + 1
  }

  if end > samples.next { written.push(lost(end - samples.next)) }
  samples.next = end
  written
}

// No name in a schema can have a dollar sign, so this can't be mistaken for data.
fn lost(count: Int) -> Text { "\{\"$lost\": {count}}" }

fn enclose(open: Str, items: [Text], close: Str, style: Style) -> Text {
  if style == :one_line or items.is_empty() { return "{open}{items.join(", ")}{close}" }
  "{open}\n  {items.join(",\n").replace("\n", "\n  ")}\n{close}"
}

fn Cursor.next(edit self) -> Value {
  @at += 1
  @values[@at - 1]
}
