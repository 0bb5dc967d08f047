// A shape's code moves just its entries, and leaves the length of each of its series in a counter.
part of flow

// Whether these entries come next, and the counters that the code start..end needs are unused.
spec fn Job.is_ready(self, entries: [Entry], start: Place, end: Place, progress: Progress) -> Bool {
  @has_next(progress, entries)
    and are_zero_from(progress.counters, start.counter)
    and end.counter <= progress.counters.size
}

spec fn Progress.past(self, entries: [Entry], runs: [Run], start: Place) -> Progress {
  Progress { ..@skip(entries.size), counters: counted(@counters, start.counter, runs) }
}

// Whether the run would finish, if the code start..end moved these entries and counted these runs.
spec fn Job.only_needs(
  self,
  entries: [Entry],
  runs: [Run],
  start: Place,
  end: Place,
  progress: Progress,
) -> Bool {
  @is_ready(entries, start, end, progress)
    and @finishes_from(end.at, progress.past(entries, runs, start))
}

proof fn through_shape(
  job: Job,
  shape: Shape,
  datum: Datum,
  is_in_sample: Bool,
  start: Place,
  progress: Progress,
) {
  require shape.is_well_formed(is_in_sample)
    and valid.fits(shape, datum)
    and job.code().has_shape(shape, start)
  require job.only_needs(
    valid.entries(shape, datum),
    runs_of(shape, datum),
    start,
    start.after_shape(shape),
    progress,
  )
  claim job.finishes_from(start.at, progress)

  prove counted(progress.counters, start.counter, []) == progress.counters

  if shape is :reading(reading) and datum is :reading(value) {
    prove job.finishes_from(start.at + 3, progress.skip(1))
    entry = Entry { scale: reading.scale, value, change: reading.change }
    through_transfer(job, entry, start.at, progress)
  }

  if shape is :group(fields) {
    through_fields(job, fields, datum, fields.size, is_in_sample, start, progress)
  }

  if shape is :choice(cases) and datum is :choice(index, contents) {
    tag = Entry { scale: valid.tag_scale(cases), value: valid.number(index) }
    chosen = cases[index].shape
    inside = start.skip(4).at_case(cases, index)
    end = start.after_shape(shape).at
    after = progress.past(valid.entries(shape, datum), runs_of(shape, datum), start)
    both_are_next(job, progress, [tag], valid.entries(chosen, contents))
    has_each_case(job.code(), cases, index, cases.size, start.skip(4))
    only_the_chosen_case_counts(
      cases, index, contents, cases.size, progress.counters, start.counter,
    )
    prove job.code().links_case(cases, index, start.skip(4), end)
    prove after
      == progress.skip(1).past(valid.entries(chosen, contents), runs_of(chosen, contents), inside)
    if templates.is_bare(cases[index]) {
      prove after == progress.skip(1)
      through_switch(job, tag, start.at, end, progress)
    } else {
      exit = inside.after_shape(chosen).at
      if exit != end { through_one(job, exit, after, end, after) }
      through_shape(job, cases[index].shape, contents, is_in_sample, inside, progress.skip(1))
      through_switch(job, tag, start.at, inside.at, progress)
    }
  }

  if shape is :repeat(repeat) {
    items = datum.parts()
    count = Entry { scale: repeat.count, value: valid.number(items.size) }
    after = progress.past(valid.entries(shape, datum), runs_of(shape, datum), start)
    if repeat.kind == :list {
      end = start.after_shape(shape).at
      both_are_next(job, progress, [count], valid.list_entries(repeat.item, items))
      through_one(job, start.at + 4, after, end, after)
      prove after
        == progress
          .skip(1)
          .skip(valid.list_entries(repeat.item, items).size)
          .with_counter(start.counter, 0)
      through_items(job, repeat.item, items, 0, start.after_count(), progress.skip(1))
    } else {
      prove after == progress.skip(1).with_counter(start.counter, items.size)
    }

    through_set(job, count, items.size, start, progress)
  }
}

proof fn has_each_case(code: Code, cases: [Case], index: Int, count: Int, start: Place) {
  require 0 <= index < count <= cases.size and code.has_cases(cases, count, start)
  claim code.has_cases(cases, index + 1, start)
  claim start.after_cases(cases, count).is_from(start.after_cases(cases, index + 1))
  decreases count

  if index < count - 1 { has_each_case(code, cases, index, count - 1, start) }
}

proof fn through_fields(
  job: Job,
  fields: [Field],
  datum: Datum,
  count: Int,
  is_in_sample: Bool,
  start: Place,
  progress: Progress,
) {
  require Shape.group(fields).is_well_formed(is_in_sample) and valid.fits(:group(fields), datum)
  require 0 <= count <= fields.size and job.code().has_fields(fields, count, start)
  require job.only_needs(
    valid.group_entries(fields, datum, count),
    group_runs(fields, datum, count),
    start,
    start.after_fields(fields, count),
    progress,
  )
  claim job.finishes_from(start.at, progress)

  if count == 0 { return }

  front = valid.group_entries(fields, datum, count - 1)
  part = datum.part(count - 1)
  back = valid.field_entries(fields[count - 1], part)
  last = start.after_fields(fields, count - 1)
  middle = progress.past(front, group_runs(fields, datum, count - 1), start)
  both_are_next(job, progress, front, back)
  through_field(job, fields[count - 1], part, is_in_sample, last, middle)
  through_fields(job, fields, datum, count - 1, is_in_sample, start, progress)
}

proof fn through_field(
  job: Job,
  field: Field,
  datum: Datum,
  is_in_sample: Bool,
  start: Place,
  progress: Progress,
) {
  require field.shape.is_well_formed(is_in_sample)
    and valid.fits_field(field, datum)
    and job.code().has_field(field, start)
  require job.only_needs(
    valid.field_entries(field, datum),
    runs_of(field.shape, datum),
    start,
    start.after_field(field),
    progress,
  )
  claim job.finishes_from(start.at, progress)

  if not field.is_optional {
    through_shape(job, field.shape, datum, is_in_sample, start, progress)
    return
  }

  flag = Entry { scale: schema.presence, value: :number(if datum is :absent { 0 } else { 1 }) }
  if datum is :absent {
    through_switch(job, flag, start.at, start.after_field(field).at, progress)
  } else {
    through_shape(job, field.shape, datum, is_in_sample, start.skip(4), progress.skip(1))
    through_switch(job, flag, start.at, start.at + 4, progress)
  }
}

// A list's loop starts at `top`, and comes back there after these items with `left` more to go.
proof fn through_items(
  job: Job,
  item: Shape,
  items: [Datum],
  left: Int,
  top: Place,
  progress: Progress,
) {
  spec counter = top.counter - 1
  spec jump = top.skip(1).after_shape(item)
  spec entries = valid.list_entries(item, items)

  require item.is_well_formed(true) and every each in items { valid.fits(item, each) }
  require job.code().has_loop(counter, top.at, jump.at + 1)
    and job.code().has_shape(item, top.skip(1))
  require left >= 0 and job.is_ready(entries, top, jump, progress)
  require job.finishes_from(top.at, progress.skip(entries.size).with_counter(counter, left))

  claim job.finishes_from(top.at, progress.with_counter(counter, left + items.size))

  if items.size == 0 { return }
  front = items[..items.size - 1]
  last = items[items.size - 1]
  middle = progress.skip(valid.list_entries(item, front).size)
  entered = middle.with_counter(counter, left)
  after = progress.skip(entries.size).with_counter(counter, left)
  both_are_next(job, progress, valid.list_entries(item, front), valid.entries(item, last))
  through_one(job, jump.at, after, top.at, after)
  prove after == entered.past(valid.entries(item, last), runs_of(item, last), top.skip(1))
  through_shape(job, item, last, true, top.skip(1), entered)
  prove middle.with_counter(counter, left + 1).with_counter(counter, left) == entered
  through_one(job, top.at, middle.with_counter(counter, left + 1), top.at + 1, entered)
  through_items(job, item, front, left + 1, top, progress)
}
