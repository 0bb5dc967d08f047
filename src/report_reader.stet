// Checks reports in JSON against a schema, and turns them into records for the pack routine.
import json { Node }
import ./fill_value { FillValue }
import ./machine { Record, Values }
import ./scale { Value }
import ./schema { Case, Field, Reading, Repeat, Schema, Shape }
import ./valid { Datum, Entry }

part proofs/report_reader

// `path` is where the value is in the JSON, and is empty for the whole text.
pub data Invalid { path: Text, reason: Text }

Invalid is Shown {
  fn text(self) -> Text {
    if @path.is_empty() { @reason } else { "{@path}: {@reason}" }
  }
}

// Reads one report, or a list of them. A record is many times the size of its JSON, so each goes to
// `handle` before the next is read. A later one may still be bad.
pub fn each_record(whole: Schema, source: [u8], fill: FillValue?, handle: fn(Record)) {
  proved require whole.is_well_formed() and fill_value.suits_schema(fill, whole)

  document = json.parse(source) catch e { fail from_json_error(e) }
  var contexts = Set<Values>()
  if document.root().as_list() is some(items) {
    for item in items { handle(read_report(whole, item, fill, edit contexts)) }
  } else {
    handle(read_report(whole, document.root(), fill, edit contexts))
  }
}

fn read_report(whole: Schema, node: Node, fill: FillValue?, edit contexts: Set<Values>) -> Record {
  proved require whole.is_well_formed()
  claim if succeeds { result.is_valid_for(whole) }

  var context: Values = [], samples = List<Values>()
  read_choice(whole.reports, node, fill, edit context, edit samples) catch json.Error(e) {
    fail from_json_error(e)
  }

  // The context is all that tells a receiver which report a packet belongs to.
  if contexts.has(context) {
    fail invalid(
      node,
      "has the same context as an earlier report, so their packets would be mixed up",
    )
  }

  contexts.add(context)
  proof report_is_read(whole, Record { context, samples })
  Record { context, samples }
}

fn from_json_error(e: json.Error) -> Invalid {
  // The library's advice on NaN and Infinity is wrong here, and only its words tell that case
  // apart.
  reason = "{e.reason}".replace(
    "send null or a string",
    "a failed reading is written as `null`, and needs `or missing` in the schema",
  )
  Invalid { path: e.path, reason }
}

fn read_shape(
  shape: Shape,
  node: Node,
  fill: FillValue?,
  edit values: Values,
  edit samples: List<Values>,
) {
  spec start = Read { values: old values, samples: old samples }
  claim if succeeds { Read { values, samples }.adds_shape(start, shape) }

  // A `once` is written as its item, which may be a reading.
  if node.value() is :null and shape is not :reading(_) | :repeat(Repeat { kind: :once, .. }) {
    fail invalid(
      node,
      "is null, but only a reading can be missing, and an absent field is left out",
    )
  }

  match shape {
    :reading(reading) => {
      value = read_value(reading, node, fill)
      values.push(value)
      prove Read { values, samples }.adds_datum(start, shape, :reading(value))
    }
    :group(fields) => read_group(fields, node, fill, edit values, edit samples)
    :choice(cases) => read_choice(cases, node, fill, edit values, edit samples)
    :repeat(repeat) => read_repeat(repeat, node, fill, edit values, edit samples)
  }
}

fn read_value(reading: Reading, node: Node, fill: FillValue?) -> Value {
  claim if succeeds { reading.scale.allows(result) }

  // A null or a fill is never read as a real reading, and nothing else is read as a missing one.
  claim if succeeds {
    (result is :missing)
      == (node.value() is :null or node.value() is :number(text) and is_fill(reading, text, fill))
  }

  match node.value() {
    :null => {
      if not reading.scale.can_be_missing {
        fail invalid(node, "is null, but the schema doesn't say `or missing`")
      }

      :missing
    }
    :number(text) if is_fill(reading, text, fill) => :missing
    :number(text) => {
      scaled = node.decimal(reading.scale.low, reading.scale.high, reading.places) catch _ {
        fail not_on_scale(reading, text, node)
      }

      if reading.scale.encode(:number(scaled)) is none { fail not_on_scale(reading, text, node) }
      :number(scaled)
    }
    else => fail invalid(node, "must be a number")
  }
}

fn is_fill(reading: Reading, number: Str, fill: FillValue?) -> Bool {
  fill is some(given) and reading.scale.can_be_missing and given.equals_json(number)
}

fn not_on_scale(reading: Reading, number: Str, node: Node) -> Invalid {
  invalid(node, "{number} isn't one of {reading.range_text()}")
}

fn read_group(
  fields: [Field],
  node: Node,
  fill: FillValue?,
  edit values: Values,
  edit samples: List<Values>,
) {
  spec start = Read { values: old values, samples: old samples }
  claim if succeeds { Read { values, samples }.adds_shape(start, :group(fields)) }

  node.deny_unknown_names(fields.map(field => field.name[..]))
  prove start.adds_fields(start, fields, 0, [])
  for done, field in fields {
    // What has been read so far is that of some valid fields.
    invariant any parts: List<Datum> {
      Read { values, samples }.adds_fields(start, fields, done, parts)
    }

    spec before = Read { values, samples }
    read_field(field, node, fill, edit values, edit samples)
    proof one_more_field(start, before, Read { values, samples }, fields, done)
  }
}

fn read_field(
  field: Field,
  group: Node,
  fill: FillValue?,
  edit values: Values,
  edit samples: List<Values>,
) {
  spec start = Read { values: old values, samples: old samples }
  claim if succeeds {
    any datum: Datum { Read { values, samples }.adds_field(start, field, datum) }
  }

  member = group.get(field.name)
  if field.is_optional {
    values.push(:number(if member is none { 0 } else { 1 }))
  }

  if member is some(present) {
    read_shape(field.shape, present, fill, edit values, edit samples)
  } else {
    if not field.is_optional { fail invalid(group.at(field.name), "is needed") }
    prove Read { values, samples }.adds_field(start, field, :absent)
  }
}

// A case is written as {"name": contents}, or just as "name" if it has no contents.
fn read_choice(
  cases: [Case],
  node: Node,
  fill: FillValue?,
  edit values: Values,
  edit samples: List<Values>,
) {
  spec start = Read { values: old values, samples: old samples }
  claim if succeeds { Read { values, samples }.adds_shape(start, :choice(cases)) }

  if node.as_text() is some(name) {
    index = find_case(cases, name, node)
    if cases[index].has_contents() { fail invalid(node, "must be written \{\"{name}\": …}") }
    values.push(:number(index))
    prove Read { values, samples }.adds_datum(start, :choice(cases), :choice(index, :group([])))
  } else if node.as_object() is some(members) and members.list() is [member] {
    index = find_case(cases, member.name, node)
    values.push(:number(index))
    spec tagged = Read { values, samples }
    read_shape(cases[index].shape, member.value, fill, edit values, edit samples)
    proof case_is_read(start, tagged, Read { values, samples }, cases, index)
  } else {
    fail not_a_case(cases, node)
  }
}

fn find_case(cases: [Case], name: Str, node: Node) -> Size {
  cases.find_where(case => case.name == name) else fail not_a_case(cases, node)
}

fn not_a_case(cases: [Case], node: Node) -> Invalid {
  invalid(node, "must name just one of {cases.map(case => case.name).join(", ")}")
}

fn read_repeat(
  repeat: Repeat,
  node: Node,
  fill: FillValue?,
  edit values: Values,
  edit samples: List<Values>,
) {
  spec start = Read { values: old values, samples: old samples }
  claim if succeeds { Read { values, samples }.adds_shape(start, :repeat(repeat)) }

  items: List<Node> = if repeat.kind == :once { [node] } else { node.items().list() }
  if not (repeat.count.low <= items.size <= repeat.count.high) {
    fail invalid(
      node,
      "has {items.size.with_noun("item")}, but the schema allows {repeat.count.low}..{repeat.count.high}",
    )
  }

  values.push(:number(items.size))
  spec counted = Read { values, samples }
  prove counted.adds_items(counted, repeat, 0, [])
  for done, item in items {
    // What has been read since the count is that of some valid items.
    invariant any parts: List<Datum> {
      Read { values, samples }.adds_items(counted, repeat, done, parts)
    }

    spec before = Read { values, samples }
    if repeat.kind == :list {
      read_shape(repeat.item, item, fill, edit values, edit samples)
      proof one_more_item(counted, before, Read { values, samples }, repeat, done)
    } else {
      var sample: Values = []
      read_shape(repeat.item, item, fill, edit sample, edit samples)
      proof one_more_sample(counted, before, Read { values: sample, samples }, repeat, done)
      samples.push(sample)
    }
  }

  proof repeat_is_read(start, counted, Read { values, samples }, repeat, items.size)
}

fn invalid(node: Node, reason: Str) -> Invalid {
  Invalid { path: node.error("is invalid").path, reason }
}
