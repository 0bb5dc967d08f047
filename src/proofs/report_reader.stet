// Each lemma builds the Datum of a larger part of a report from those of its smaller parts.
part of report_reader

// What has been read so far: the values of the context or of one sample, and the earlier samples.
spec data Read { values: Values, samples: List<Values> }

spec fn Read.plus(self, entries: [Entry], samples: [List<Entry>]) -> Read {
  Read {
    values: @values + valid.values_of(entries),
    samples: @samples + valid.values_of_each(samples),
  }
}

spec fn Read.plus_number(self, number: Int) -> Read {
  Read { ..self, values: @values + [valid.number(number)] }
}

// Whether reading a shape added something valid, which has these entries and, outside a sample,
// these samples.
spec fn Read.adds(
  self,
  start: Read,
  shape: Shape,
  is_valid: Bool,
  entries: [Entry],
  samples: [List<Entry>],
) -> Bool {
  (not shape.is_well_formed(true) or is_valid and self == start.plus(entries, []))
    and (not shape.is_well_formed(false) or is_valid and self == start.plus(entries, samples))
}

spec fn Read.adds_shape(self, start: Read, shape: Shape) -> Bool {
  any datum: Datum { @adds_datum(start, shape, datum) }
}

spec fn Read.adds_datum(self, start: Read, shape: Shape, datum: Datum) -> Bool {
  opaque
  @adds(
    start,
    shape,
    valid.fits(shape, datum),
    valid.entries(shape, datum),
    valid.samples(shape, datum),
  )
}

spec fn Read.adds_field(self, start: Read, field: Field, datum: Datum) -> Bool {
  opaque
  @adds(
    start,
    field.shape,
    valid.fits_field(field, datum),
    valid.field_entries(field, datum),
    valid.samples(field.shape, datum),
  )
}

spec fn Read.adds_fields(self, start: Read, fields: [Field], count: Int, parts: [Datum]) -> Bool {
  opaque
  parts.size == count
    and count <= fields.size
    and @adds(
      start,
      :group(fields),
      every at, part in parts { valid.fits_field(fields[at], part) },
      valid.group_entries(fields, :group(parts), count),
      valid.group_samples(fields, :group(parts), count),
    )
}

spec fn Read.adds_items(self, start: Read, repeat: Repeat, count: Int, items: [Datum]) -> Bool {
  opaque
  items.size == count
    and @adds(
      start,
      :repeat(repeat),
      every item in items { valid.fits(repeat.item, item) },
      if repeat.kind == :list { valid.list_entries(repeat.item, items) } else { [] },
      valid.series_samples(repeat.item, items),
    )
}

proof fn a_later_part_is_ignored(fields: [Field], parts: [Datum], later: Datum, count: Int) {
  require 0 <= count <= parts.size
  claim valid.group_entries(fields, :group(parts + [later]), count)
    == valid.group_entries(fields, :group(parts), count)
  claim valid.group_samples(fields, :group(parts + [later]), count)
    == valid.group_samples(fields, :group(parts), count)
  decreases count

  if count > 0 { a_later_part_is_ignored(fields, parts, later, count - 1) }
}

proof fn one_more_field(start: Read, middle: Read, end: Read, fields: [Field], done: Int) {
  require any parts: List<Datum> { middle.adds_fields(start, fields, done, parts) }
  require 0 <= done < fields.size and any last: Datum { end.adds_field(middle, fields[done], last) }
  claim any parts: List<Datum> { end.adds_fields(start, fields, done + 1, parts) }

  prove every parts: List<Datum>, last: Datum {
    if middle.adds_fields(start, fields, done, parts)
        and end.adds_field(middle, fields[done], last) {
      end.adds_fields(start, fields, done + 1, parts + [last])
    }
  } by {
    a_later_part_is_ignored(fields, parts, last, done)
  }
}

proof fn case_is_read(start: Read, tagged: Read, end: Read, cases: [Case], index: Size) {
  require index < cases.size
    and tagged == start.plus_number(index)
    and end.adds_shape(tagged, cases[index].shape)
  claim end.adds_shape(start, :choice(cases))

  prove every contents: Datum {
    if end.adds_datum(tagged, cases[index].shape, contents) {
      end.adds_datum(start, :choice(cases), :choice(index, contents))
    }
  }
}

proof fn one_more_item(start: Read, middle: Read, end: Read, repeat: Repeat, done: Int) {
  require done < Size.max_items() and repeat.kind == :list and end.adds_shape(middle, repeat.item)
  require any items: List<Datum> { middle.adds_items(start, repeat, done, items) }
  claim any items: List<Datum> { end.adds_items(start, repeat, done + 1, items) }

  prove every items: List<Datum>, last: Datum {
    if middle.adds_items(start, repeat, done, items) and end.adds_datum(middle, repeat.item, last) {
      end.adds_items(start, repeat, done + 1, items + [last])
    }
  }
}

proof fn one_more_sample(start: Read, middle: Read, sample: Read, repeat: Repeat, done: Int) {
  spec blank = Read { ..middle, values: [] }
  spec end = Read { ..middle, samples: sample.samples + [sample.values] }

  require done < Size.max_items() and repeat.kind != :list and sample.adds_shape(blank, repeat.item)
  require any items: List<Datum> { middle.adds_items(start, repeat, done, items) }

  claim any items: List<Datum> { end.adds_items(start, repeat, done + 1, items) }

  prove every items: List<Datum>, last: Datum {
    if middle.adds_items(start, repeat, done, items)
        and sample.adds_datum(blank, repeat.item, last) {
      end.adds_items(start, repeat, done + 1, items + [last])
    }
  }
}

proof fn repeat_is_read(start: Read, counted: Read, end: Read, repeat: Repeat, count: Size) {
  require repeat.count.low <= count <= repeat.count.high and counted == start.plus_number(count)
  require any items: List<Datum> { end.adds_items(counted, repeat, count, items) }
  claim end.adds_shape(start, :repeat(repeat))

  prove every items: List<Datum> {
    if end.adds_items(counted, repeat, count, items) {
      end.adds_datum(start, :repeat(repeat), :repeat(items))
    }
  }
}

proof fn report_is_read(whole: Schema, record: Record) {
  spec start = Read { values: [], samples: [] }
  spec end = Read { values: record.context, samples: record.samples }

  require whole.is_well_formed() and end.adds_shape(start, :choice(whole.reports))

  claim record.is_valid_for(whole)

  prove every datum: Datum {
    if end.adds_datum(start, :choice(whole.reports), datum) { record.is_valid_for(whole) }
  } by {
    if datum is :choice(kind, contents) {
      report = valid.Report { kind, contents }
      prove report.is_valid_for(whole) and record.holds(report, whole)
    }
  }
}
