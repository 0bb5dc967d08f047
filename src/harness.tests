// Helpers that call the real program for a test, and read what it wrote.
import codec
import json
import ./compiler { Program }
import ./draw
import ./fill_value { FillValue }
import ./machine { Record }
import ./model { Report }
import ./parser
import ./receiver
import ./report_reader
import ./schema { Schema }
import ./sender

pub fn program_for(drawn: model.Schema) -> Program {
  compiler.compile(parser.parse(drawn.source()))
}

pub fn read_records(whole: Schema, source: Str, fill: FillValue? = none) -> List<Record> {
  var records = List<Record>()
  report_reader.each_record(whole, source, fill, record => records.push(record))
  records
}

// The lines that the program packs some reports into.
pub fn sent(program: Program, reports: [Report]) -> List<Text> {
  records = read_records(program.schema, "[{reports.map(report => report.json()).join(",")}]")
  records.flat_map(record => sender.pack(program, record)).map(packet => codec.hex(packet))
}

// The JSON that the program decodes some sound packets to, in the model's form.
pub fn received(program: Program, lines: [Text]) -> Text {
  reception = receiver.receive(program, lines.join("\n"))
  expect reception.refusals == []
  in_model_form(reception.json)
}

pub fn compact(text: Str) -> Text { text.words().list().join("") }

// The model writes JSON without spaces, and has a mark for each lost sample.
pub fn in_model_form(written: Str) -> Text {
  var text = compact(written)

  // No run of lost samples is longer than its repeat.
  for count in 2..=draw.longest_repeat {
    text = text.replace("\{\"$lost\":{count}}", List.filled(count, `{"$lost":1}`).join(","))
  }

  text
}

// A number in some reports' JSON, and its reading's path in the schema.
pub data Real { path: Text, number: Text }

// Returns the real readings in some reports' JSON, in the order that they're written.
pub fn reals_in(written: Str) -> List<Real> { reals_under(json.parse(written).root(), "") }

fn reals_under(node: json.Node, path: Str) -> List<Real> {
  match node.value() {
    :number(number) if not path.ends_with("$lost") => [Real { path: path[1..], number }]
    :list(items) => items.list().flat_map(item => reals_under(item, path))
    :object(members) =>
      members.list().flat_map(member => reals_under(member.value, "{path}.{member.name}"))
    else => []
  }
}

// Neither number has an exponent or is -0, so only the zeros that end a fraction can differ.
pub fn Real.has_value_of(self, fill: Str) -> Bool {
  @number.without_trailing_zeros() == fill.without_trailing_zeros()
}
