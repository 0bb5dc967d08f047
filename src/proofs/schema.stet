part of schema

spec fn BitRange.bounds_field(self, field: Field) -> Bool {
  @least >= 0 and @most >= 0 and every datum: Datum {
    if valid.fits_field(field, datum) { @holds(valid.field_entries(field, datum)) }
  }
}

proof fn fields_add_up(fields: [Field], parts: [BitRange], count: Int) {
  require 0 <= count <= fields.size and parts.size == fields.size
  require every at, field in fields { parts[at].bounds_field(field) }

  spec least = parts[..count].sum(part => part.least)
  spec most = parts[..count].sum(part => part.most)
  claim least >= 0 and most >= 0
  claim every datum: Datum {
    if valid.fits(:group(fields), datum) {
      row = valid.group_entries(fields, datum, count)
      least <= valid.least_bit_count(row) and valid.bit_count(row) <= most
    }
  }

  decreases count

  if count > 0 { fields_add_up(fields, parts, count - 1) }
}

proof fn items_add_up(item: Shape, range: BitRange, items: [Datum], low: Int, high: Int) {
  require range.bounds(item) and low <= items.size <= high
  require every each in items { valid.fits(item, each) }
  claim low * range.least <= valid.least_bit_count(valid.list_entries(item, items))
  claim valid.bit_count(valid.list_entries(item, items)) <= high * range.most
  decreases items.size

  if items.size > 0 {
    items_add_up(item, range, items[..items.size - 1], low - 1, high - 1)
  }
}

proof fn list_is_bounded(repeat: Repeat, item: BitRange) {
  require item.bounds(repeat.item)
  claim every datum: Datum {
    if valid.fits(:repeat(repeat), datum) {
      row = valid.list_entries(repeat.item, datum.parts())
      repeat.count.low * item.least <= valid.least_bit_count(row)
        and valid.bit_count(row) <= repeat.count.high * item.most
    }
  } by {
    items_add_up(repeat.item, item, datum.parts(), repeat.count.low, repeat.count.high)
  }
}

proof fn cases_are_bounded(cases: [Case], parts: [BitRange], least: Int, most: Int) {
  require parts.size == cases.size
  require every at, case in cases { parts[at].bounds(case.shape) }
  require every part in parts { least <= part.least and part.most <= most }
  claim every part in parts { part.least >= 0 and part.most >= 0 }
  claim every datum: Datum {
    if valid.fits(:choice(cases), datum) {
      row = valid.entries(:choice(cases), datum)
      least <= valid.least_bit_count(row) - valid.tag_scale(cases).width()
        and valid.bit_count(row) - valid.tag_scale(cases).width() <= most
    }
  }
}
