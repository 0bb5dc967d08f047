// Checks reports in JSON against a schema, and turns them into records for the pack routine.
import decimal
import json { Node }
import ./machine { Record, Values }
import ./scale { Scaled, Value }
import ./schema { Case, Field, Reading, Repeat, Schema, Shape }

// `path` is where the value is in the JSON, and is empty for the whole text.
pub data Invalid { path: Text, reason: Text }

Invalid is Shown {
  fn text(self) -> Text {
    if @path.is_empty() { @reason } else { "{@path}: {@reason}" }
  }
}

// Reads one report, or a list of them.
pub fn parse(whole: Schema, source: [u8]) -> List<Record> {
  parse_reports(whole, source) catch json.Error(e) {
    fail Invalid { path: e.path, reason: "{e.reason}" }
  }
}

fn parse_reports(whole: Schema, source: [u8]) -> List<Record> {
  document = json.parse(source)
  root = document.root()
  nodes: List<Node> = if root.as_list() is some(items) { items.list() } else { [root] }

  var records = List<Record>(), contexts = Set<Values>()
  for node in nodes {
    var context: Values = [], samples = List<Values>()
    read_choice(whole.reports, node, edit context, edit samples)

    // The context is all that tells a receiver which report a packet belongs to.
    if contexts.has(context) {
      fail invalid(
        node,
        "has the same context as an earlier report, so their packets would be mixed up",
      )
    }

    contexts.add(context)
    records.push(Record { context, samples })
  }

  records
}

fn read_shape(shape: Shape, node: Node, edit values: Values, edit samples: List<Values>) {
  match shape {
    :reading(reading) => values.push(read_value(reading, node))
    :group(fields) => read_group(fields, node, edit values, edit samples)
    :choice(cases) => read_choice(cases, node, edit values, edit samples)
    :repeat(repeat) => read_repeat(repeat, node, edit values, edit samples)
  }
}

fn read_value(reading: Reading, node: Node) -> Value {
  match node.value() {
    :null => {
      if not reading.scale.can_be_missing {
        fail invalid(node, "is null, but the schema doesn't say `or missing`")
      }

      :missing
    }
    :number(text) => {
      if decimal.read(text, reading.places) is some(units)
          and Scaled.of(units) is some(scaled)
          and reading.scale.encode(:number(scaled)) is not none {
        return :number(scaled)
      }

      fail invalid(node, "{text} isn't one of {reading.range_text()}")
    }
    else => fail invalid(node, "must be a number")
  }
}

fn read_group(fields: [Field], node: Node, edit values: Values, edit samples: List<Values>) {
  node.deny_unknown_names(fields.map(field => field.name[..]))
  for field in fields {
    member = node.get(field.name)
    if field.is_optional {
      values.push(:number(if member is none { 0 } else { 1 }))
    }

    if member is some(present) {
      read_shape(field.shape, present, edit values, edit samples)
    } else if not field.is_optional {
      fail invalid(node.at(field.name), "is needed")
    }
  }
}

// A case is written as {"name": contents}, or just as "name" if it has no contents.
fn read_choice(cases: [Case], node: Node, edit values: Values, edit samples: List<Values>) {
  if node.as_text() is some(name) {
    index = find_case(cases, name, node)
    if cases[index].has_contents() { fail invalid(node, "must be written \{\"{name}\": …}") }
    values.push(:number(index))
  } else if node.as_object() is some(members) and members.list() is [member] {
    index = find_case(cases, member.name, node)
    values.push(:number(index))
    read_shape(cases[index].shape, member.value, edit values, edit samples)
  } else {
    fail not_a_case(cases, node)
  }
}

fn find_case(cases: [Case], name: Str, node: Node) -> Size {
  cases.find_where(case => case.name == name) else fail not_a_case(cases, node)
}

fn not_a_case(cases: [Case], node: Node) -> Invalid {
  invalid(node, "must name just one of {cases.map(case => case.name).join(", ")}")
}

fn read_repeat(repeat: Repeat, node: Node, edit values: Values, edit samples: List<Values>) {
  items: List<Node> = if repeat.kind == :once { [node] } else { node.items().list() }
  if not (repeat.count.low <= items.size <= repeat.count.high) {
    fail invalid(
      node,
      "has {items.size.with_noun("item")}, but the schema allows {repeat.count.low}..{repeat.count.high}",
    )
  }

  values.push(:number(items.size))
  for item in items {
    if repeat.kind == :list {
      read_shape(repeat.item, item, edit values, edit samples)
    } else {
      var sample: Values = []
      read_shape(repeat.item, item, edit sample, edit samples)
      samples.push(sample)
    }
  }
}

fn invalid(node: Node, reason: Str) -> Invalid {
  Invalid { path: node.error("is invalid").path, reason }
}
