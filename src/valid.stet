// What a valid report is, and which values and bits it has. Only claims use this, so it shares no
// walk of a schema with the code that they judge.
import ./bits { Bits }
import ./changes { Change, Slot }
import ./scale { Code, Scale, Value, max_scaled }
import ./schema { Case, Field, Schema, Shape }

// A whole report, of the schema's kind that has this position.
pub spec data Report { kind: Int, contents: Datum }

pub spec fn Report.is_valid_for(self, whole: Schema) -> Bool {
  fits(:choice(whole.reports), :choice(@kind, @contents))
}

pub spec fn Report.context(self, whole: Schema) -> [Entry] {
  entries(:choice(whole.reports), :choice(@kind, @contents))
}

pub spec fn Report.samples(self, whole: Schema) -> [List<Entry>] {
  samples(:choice(whole.reports), :choice(@kind, @contents))
}

// What a report says for one shape. Only an optional field may be absent.
pub spec type Datum =
  | absent
  | reading(Value)
  | group(List<Datum>)
  | choice(index: Int, contents: Datum)
  | repeat(List<Datum>)

// A group's fields, or a repeat's items.
pub spec fn Datum.parts(self) -> [Datum] {
  match self {
    :group(parts) | :repeat(parts) => parts
    else => []
  }
}

pub spec fn Datum.part(self, at: Int) -> Datum {
  if 0 <= at < @parts().size { @parts()[at] } else { :absent }
}

// A tag or a count as a value. One that's out of range is no number at all.
pub spec fn number(whole: Int) -> Value {
  if 0 <= whole <= max_scaled { :number(whole) } else { :missing }
}

pub spec fn tag_scale(cases: [Case]) -> Scale {
  Scale { low: 0, high: min(max(cases.size - 1, 0), max_scaled) }
}

// Whether a report may say this for a shape.
pub spec fn fits(shape: Shape, datum: Datum) -> Bool {
  match shape {
    :reading(reading) => datum is :reading(value) and reading.scale.allows(value)
    :group(fields) => datum is :group(parts)
      and parts.size == fields.size
      and every at, field in fields { fits_field(field, datum.part(at)) }
    :choice(cases) => datum is :choice(index, contents)
      and 0 <= index < cases.size
      and index <= max_scaled
      and fits(cases[index].shape, contents)
    :repeat(repeat) => datum is :repeat(items)
      and items.size <= max_scaled
      and repeat.count.allows(number(items.size))
      and every item in items { fits(repeat.item, item) }
  }
}

pub spec fn fits_field(field: Field, datum: Datum) -> Bool {
  if datum is :absent { field.is_optional } else { fits(field.shape, datum) }
}

// A reading, a tag, a flag or a count, with the scale that it's sent by, and any `change`.
pub spec data Entry { scale: Scale, value: Value, change: Change? = none }
  where changes.saves_bits(change, scale)

// The entries that a shape has where it stands. Of a series, that's only its count.
pub spec fn entries(shape: Shape, datum: Datum) -> [Entry] {
  match shape {
    :reading(reading) => {
      :reading(value) = datum else return []
      [Entry { scale: reading.scale, value, change: reading.change }]
    }
    :group(fields) => group_entries(fields, datum, fields.size)
    :choice(cases) => {
      :choice(index, contents) = datum else return []
      if not (0 <= index < cases.size) { return [] }
      [Entry { scale: tag_scale(cases), value: number(index) }]
        + entries(cases[index].shape, contents)
    }
    :repeat(repeat) => {
      count = Entry { scale: repeat.count, value: number(datum.parts().size) }
      if repeat.kind != :list { return [count] }
      [count] + list_entries(repeat.item, datum.parts())
    }
  }
}

// The entries of a group's first `count` fields.
pub spec fn group_entries(fields: [Field], datum: Datum, count: Int) -> [Entry] {
  if not (1 <= count <= fields.size) { return [] }
  group_entries(fields, datum, count - 1) + field_entries(fields[count - 1], datum.part(count - 1))
}

pub spec fn field_entries(field: Field, datum: Datum) -> [Entry] {
  if not field.is_optional { return entries(field.shape, datum) }
  if datum is :absent { return [Entry { scale: schema.presence, value: :number(0) }] }
  [Entry { scale: schema.presence, value: :number(1) }] + entries(field.shape, datum)
}

pub spec fn list_entries(item: Shape, items: [Datum]) -> [Entry] {
  last = items.last() else return []
  list_entries(item, items[..items.size - 1]) + entries(item, last)
}

// The entries of each sample, in the order that samples are numbered.
pub spec fn samples(shape: Shape, datum: Datum) -> [List<Entry>] {
  match shape {
    :reading(_) => []
    :group(fields) => if datum is :absent { [] } else { group_samples(fields, datum, fields.size) }
    :choice(cases) => {
      :choice(index, contents) = datum else return []
      if 0 <= index < cases.size { samples(cases[index].shape, contents) } else { [] }
    }
    :repeat(repeat) => series_samples(repeat.item, datum.parts())
  }
}

pub spec fn group_samples(fields: [Field], datum: Datum, count: Int) -> [List<Entry>] {
  if not (1 <= count <= fields.size) { return [] }
  group_samples(fields, datum, count - 1) + samples(fields[count - 1].shape, datum.part(count - 1))
}

pub spec fn series_samples(item: Shape, items: [Datum]) -> [List<Entry>] {
  items.map(each => entries(item, each))
}

// The shape of each series' samples, in order, whether or not a given report has that series.
pub spec fn series(shape: Shape) -> [Shape] {
  claim if shape.is_well_formed(true) { result.size == 0 }
  claim if shape.is_well_formed(false) { are_sample_shapes(result) }

  match shape {
    :reading(_) => []
    :group(fields) => group_series(fields, fields.size)
    :choice(cases) => choice_series(cases, cases.size)
    :repeat(repeat) => if repeat.kind == :list { [] } else { [repeat.item] }
  }
}

pub spec fn group_series(fields: [Field], count: Int) -> [Shape] {
  claim if every field in fields { field.shape.is_well_formed(true) } { result.size == 0 }
  claim if every field in fields { field.shape.is_well_formed(false) } { are_sample_shapes(result) }

  if not (1 <= count <= fields.size) { return [] }
  group_series(fields, count - 1) + series(fields[count - 1].shape)
}

pub spec fn choice_series(cases: [Case], count: Int) -> [Shape] {
  claim if every case in cases { case.shape.is_well_formed(true) } { result.size == 0 }
  claim if every case in cases { case.shape.is_well_formed(false) } { are_sample_shapes(result) }

  if not (1 <= count <= cases.size) { return [] }
  choice_series(cases, count - 1) + series(cases[count - 1].shape)
}

pub spec fn are_sample_shapes(items: [Shape]) -> Bool {
  every item in items { item.is_well_formed(true) }
}

pub spec fn Entry.code(self) -> Code { @scale.encode(@value) else 0 }

// The code of a sample's reading that has this slot, if the sample has it and it's real.
pub spec fn base_in(row: [Entry], slot: Slot) -> Code? {
  last = row.last() else return none
  if last.change is some(change) and change.slot == slot and last.scale.is_real(last.code()) {
    return last.code()
  }

  base_in(row[..row.size - 1], slot)
}

// `before` is the sample before this entry's in its packet, or empty if there's none.
pub spec fn Entry.change_code(self, before: [Entry]) -> Code? {
  change = try @change
  change.encode(@scale, @code(), base_in(before, change.slot))
}

pub spec fn Entry.bits(self, before: [Entry]) -> [Bool] {
  claim 0 <= @least_width() <= result.size <= @full_width()
  claim if before.size == 0 { result.size == @full_width() }

  full = bits.digits(@code(), @scale.width())
  change = @change else return full
  if @change_code(before) is some(sent) {
    bits.digits(1, 1) + bits.digits(sent, change.width())
  } else {
    bits.digits(0, 1) + full
  }
}

pub spec fn Entry.full_width(self) -> Int {
  if @change is none { @scale.width() } else { 1 + @scale.width() }
}

pub spec fn Entry.least_width(self) -> Int {
  if @change is some(change) { 1 + change.width() } else { @scale.width() }
}

pub spec fn bits_of(row: [Entry], before: [Entry]) -> [Bool] {
  claim least_bit_count(row) <= result.size <= bit_count(row)
  claim if before.size == 0 { result.size == bit_count(row) }

  last = row.last() else return []
  bits_of(row[..row.size - 1], before) + last.bits(before)
}

// With every reading in full.
pub spec fn bit_count(row: [Entry]) -> Int { row.sum(entry => entry.full_width()) }

// With every reading that has `change` sent as one.
pub spec fn least_bit_count(row: [Entry]) -> Int { row.sum(entry => entry.least_width()) }

pub spec fn sizes_of(rows: [List<Entry>]) -> [Int] { rows.map(row => bit_count(row)) }

pub spec fn row_before(rows: [List<Entry>], at: Int) -> [Entry] {
  if 1 <= at <= rows.size { rows[at - 1] } else { [] }
}

// The first of these samples is in full, and each of the others has its changes.
pub spec fn bits_of_each(rows: [List<Entry>]) -> [Bits] {
  range_list(0, rows.size).map(at => bits_of(rows[at], row_before(rows, at)))
}

pub spec fn following_sizes_of(rows: [List<Entry>]) -> [Int] {
  bits_of_each(rows).map(row => row.size)
}

pub spec fn values_of(row: [Entry]) -> [Value] { row.map(entry => entry.value) }

pub spec fn values_of_each(rows: [List<Entry>]) -> [List<Value>] { rows.map(row => values_of(row)) }
