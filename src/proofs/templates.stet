// Code stays right when other instructions are added or patched around it.
part of templates

pub proof fn shape_stays(code: Code, earlier: Code, shape: Shape, start: Place) {
  require earlier.has_shape(shape, start)
    and code.keeps(earlier, start.at, start.after_shape(shape).at)
  claim code.has_shape(shape, start)

  if shape is :group(fields) { fields_stay(code, earlier, fields, fields.size, start) }
  if shape is :choice(cases) {
    cases_stay(code, earlier, cases, cases.size, start.skip(4))
    cases_are_in_order(cases, cases.size, start.skip(4))
  }

  if shape is :repeat(repeat) and repeat.kind == :list {
    shape_stays(code, earlier, repeat.item, start.after_count().skip(1))
  }
}

pub proof fn fields_stay(code: Code, earlier: Code, fields: [Field], count: Int, start: Place) {
  require earlier.has_fields(fields, count, start)
    and code.keeps(earlier, start.at, start.after_fields(fields, count).at)
  claim code.has_fields(fields, count, start)

  if not (1 <= count <= fields.size) { return }
  fields_stay(code, earlier, fields, count - 1, start)
  last = start.after_fields(fields, count - 1)
  shape_stays(
    code,
    earlier,
    fields[count - 1].shape,
    if fields[count - 1].is_optional { last.skip(4) } else { last },
  )
}

pub proof fn cases_stay(code: Code, earlier: Code, cases: [Case], count: Int, start: Place) {
  require earlier.has_cases(cases, count, start)
    and code.keeps(earlier, start.at, start.after_cases(cases, count).at)
  claim code.has_cases(cases, count, start)

  if not (1 <= count <= cases.size) { return }
  cases_stay(code, earlier, cases, count - 1, start)
  if not is_bare(cases[count - 1]) {
    shape_stays(code, earlier, cases[count - 1].shape, start.at_case(cases, count - 1))
  }
}

pub proof fn series_stay(
  code: Code,
  earlier: Code,
  items: [Shape],
  count: Int,
  first_counter: Int,
  start: Place,
) {
  require earlier.has_series(items, count, first_counter, start)
    and code.keeps(earlier, start.at, start.after_series(items, count).at)
  claim code.has_series(items, count, first_counter, start)

  if not (1 <= count <= items.size) { return }
  series_stay(code, earlier, items, count - 1, first_counter, start)
  shape_stays(code, earlier, items[count - 1], start.after_series(items, count - 1).skip(1))
}

pub proof fn reports_stay(code: Code, earlier: Code, whole: Schema, frames: [Frame], count: Int) {
  require earlier.has_reports(whole, frames, count)
    and code.keeps(
      earlier,
      tag_address(code.direction, whole) + 4,
      after_reports(code.direction, whole, count).at,
    )
  claim code.has_reports(whole, frames, count)

  if count == 0 { return }
  reports_stay(code, earlier, whole, frames, count - 1)
  shape = whole.reports[count - 1].shape
  start = after_reports(code.direction, whole, count - 1)
  shape_stays(code, earlier, shape, start)
  items = valid.series(shape)
  series_stay(
    code,
    earlier,
    items,
    items.size,
    start.counter,
    start.after_shape(shape).after_cut(code.direction),
  )
}

proof fn cases_are_in_order(cases: [Case], count: Int, start: Place) {
  require 0 <= count <= cases.size
  claim every index in 0..=count {
    start.after_cases(cases, count).is_from(start.after_cases(cases, index))
  }

  decreases count

  if count > 0 { cases_are_in_order(cases, count - 1, start) }
}

// The addresses of the jumps between the first `count` cases.
pub spec fn Place.exits(self, cases: [Case], count: Int) -> [Int] {
  claim every exit in result { @at <= exit < @after_cases(cases, count).at }

  if not (1 <= count <= cases.size) { return [] }
  earlier = @exits(cases, count - 1)
  if is_bare(cases[count - 1]) or jumps_before(cases, count - 1) == 0 { return earlier }
  earlier + [@after_cases(cases, count - 1).at]
}

// Patching those jumps changes no case's code, and gives every case but the last its way out.
pub proof fn exits_are_patched(
  code: Code,
  earlier: Code,
  cases: [Case],
  count: Int,
  start: Place,
  end: Int,
) {
  require 0 <= count <= cases.size
    and earlier.has_cases(cases, count, start)
    and code.direction == earlier.direction
  require every at in start.at..start.after_cases(cases, count).at {
    if start.exits(cases, count).has(at) {
      code.has_jump(at, end)
    } else {
      code.get(at) == earlier.get(at)
    }
  }

  claim code.has_cases(cases, count, start)
  claim every index in 0..count {
    exit = start.after_cases(cases, index + 1).at
    is_bare(cases[index])
      or jumps_before(cases, count) == 1
        and (exit == start.after_cases(cases, count).at or code.has_jump(exit, end))
  }

  decreases count

  if count == 0 { return }
  exits_are_patched(code, earlier, cases, count - 1, start, end)
  if not is_bare(cases[count - 1]) {
    shape_stays(code, earlier, cases[count - 1].shape, start.at_case(cases, count - 1))
  }
}
