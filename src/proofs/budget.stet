part of budget

spec fn items_of(series: [Series]) -> [Shape] { series.map(each => each.repeat.item) }

spec fn has_at_most(shape: Shape, sample_count: Int) -> Bool {
  every datum: Datum {
    if valid.fits(shape, datum) { valid.samples(shape, datum).size <= sample_count }
  }
}

spec fn are_within(rows: [List<valid.Entry>], allowed: BitRange) -> Bool {
  every row in rows { allowed.holds(row) }
}

// Each sample belongs to one of the series, so it's within any range that they're all within.
proof fn samples_are_within(shape: Shape, datum: Datum, allowed: BitRange) {
  require shape.is_well_formed(false) and valid.fits(shape, datum)
  require every item in valid.series(shape) { allowed.bounds(item) }
  claim are_within(valid.samples(shape, datum), allowed)
  claim if valid.series(shape).size == 0 { valid.samples(shape, datum).size == 0 }

  if shape is :group(fields) { fields_are_within(fields, datum, fields.size, allowed) }
  if shape is :choice(cases) and datum is :choice(index, contents) {
    case_is_bounded(cases, index, cases.size, allowed)
    samples_are_within(cases[index].shape, contents, allowed)
  }
}

proof fn fields_are_within(fields: [Field], datum: Datum, count: Int, allowed: BitRange) {
  require Shape.group(fields).is_well_formed(false) and valid.fits(:group(fields), datum)
  require 0 <= count <= fields.size
  require every item in valid.group_series(fields, count) { allowed.bounds(item) }
  claim are_within(valid.group_samples(fields, datum, count), allowed)
  claim if valid.group_series(fields, count).size == 0 {
    valid.group_samples(fields, datum, count).size == 0
  }

  if count == 0 { return }
  last = fields[count - 1]
  fields_are_within(fields, datum, count - 1, allowed)
  if datum.part(count - 1) is not :absent {
    samples_are_within(last.shape, datum.part(count - 1), allowed)
  }
}

proof fn case_is_bounded(cases: [Case], index: Int, count: Int, allowed: BitRange) {
  require 0 <= index < count <= cases.size
  require every item in valid.choice_series(cases, count) { allowed.bounds(item) }
  claim every item in valid.series(cases[index].shape) { allowed.bounds(item) }
  claim valid.series(cases[index].shape).size <= valid.choice_series(cases, count).size
  decreases count

  if index < count - 1 { case_is_bounded(cases, index, count - 1, allowed) }
}

proof fn count_is_bounded(sizes: [Int], smallest: Int, room: Int) {
  require smallest > 0 and sizes.sum() <= room and every size in sizes { size >= smallest }
  claim sizes.size <= room / smallest
}

proof fn frame_has_room(
  frame: Frame,
  context_size: Int,
  shape: Shape,
  allowed: BitRange,
  sample_count: Int,
) {
  require shape.is_well_formed(false) and has_at_most(shape, sample_count)
  require allowed.most == frame.room and every item in valid.series(shape) { allowed.bounds(item) }
  require frame.has_room_for(context_size, [], []) and sample_count <= 1 << frame.first_width
  require if valid.series(shape).size > 0 {
    allowed.least > 0 and min(sample_count, frame.room / allowed.least) < 1 << frame.count_width
  }

  claim every datum: Datum {
    if valid.fits(shape, datum) {
      samples = valid.samples(shape, datum)
      frame.has_room_for(context_size, valid.sizes_of(samples), valid.following_sizes_of(samples))
    }
  } by {
    samples_are_within(shape, datum, allowed)
    sizes = valid.following_sizes_of(valid.samples(shape, datum))
    prove every end in 0..=sizes.size {
      every first in 0..=end {
        if sizes[first..end].sum() <= frame.room { end - first < 1 << frame.count_width }
      }
    } by {
      if end > first {
        count_is_bounded(sizes[first..end], allowed.least, frame.room)
      }
    }
  }
}

spec fn after_samples(start: Mark, samples: [List<valid.Entry>], room: Int) -> Mark {
  occupancy.after_each(start, valid.sizes_of(samples), room)
}

// Whether a shape's samples always end within `end`, if they begin within `start`.
spec fn ends_within(shape: Shape, start: Mark, end: Mark, room: Int) -> Bool {
  every datum: Datum, from: Mark {
    if valid.fits(shape, datum) and occupancy.within(from, start) {
      occupancy.within(after_samples(from, valid.samples(shape, datum), room), end)
    }
  }
}

spec fn fields_end_within(fields: [Field], count: Int, start: Mark, end: Mark, room: Int) -> Bool {
  every datum: Datum, from: Mark {
    if valid.fits(:group(fields), datum) and occupancy.within(from, start) {
      occupancy.within(after_samples(from, valid.group_samples(fields, datum, count), room), end)
    }
  }
}

proof fn one_more_field(
  fields: [Field],
  done: Int,
  start: Mark,
  middle: Mark,
  end: Mark,
  room: Int,
) {
  require 0 <= done < fields.size and fields_end_within(fields, done, start, middle, room)
  require occupancy.within(middle, end) and ends_within(fields[done].shape, middle, end, room)
  claim fields_end_within(fields, done + 1, start, end, room)

  prove every datum: Datum, from: Mark {
    if valid.fits(:group(fields), datum) and occupancy.within(from, start) {
      occupancy.within(after_samples(from, valid.group_samples(fields, datum, done + 1), room), end)
    }
  } by {
    front = valid.sizes_of(valid.group_samples(fields, datum, done))
    back = valid.sizes_of(valid.samples(fields[done].shape, datum.part(done)))
    occupancy.one_run_follows_another(from, front, back, room)
  }
}

proof fn series_ends_within(repeat: Repeat, item: BitRange, start: Mark, room: Int) {
  require item.bounds(repeat.item) and start.used >= 0

  spec end = occupancy.after_copies(start, repeat.count.high, item.most, room)
  claim ends_within(:repeat(repeat), start, end, room)

  prove every datum: Datum, from: Mark {
    if valid.fits(:repeat(repeat), datum) and occupancy.within(from, start) {
      occupancy.within(after_samples(from, valid.samples(:repeat(repeat), datum), room), end)
    }
  } by {
    sizes = valid.sizes_of(valid.samples(:repeat(repeat), datum))
    occupancy.most_of_the_largest_is_worst(from, sizes, start, repeat.count.high, item.most, room)
  }
}
