// A report's samples, series by series, as the counters see them.
part of flow

spec data Run { item: Shape, samples: List<Datum> }

spec fn items_of(runs: [Run]) -> [Shape] { runs.map(run => run.item) }

spec fn are_empty(runs: [Run]) -> Bool {
  every run in runs { run.samples.size == 0 }
}

// A series whose case or optional field was skipped has a run with no samples.
spec fn runs_of(shape: Shape, datum: Datum) -> [Run] {
  claim items_of(result) == valid.series(shape)
  claim if datum is :absent { are_empty(result) }

  match shape {
    :reading(_) => []
    :group(fields) => group_runs(fields, datum, fields.size)
    :choice(cases) => choice_runs(cases, datum, cases.size)
    :repeat(repeat) => if repeat.kind == :list {
      []
    } else {
      [Run { item: repeat.item, samples: datum.parts() }]
    }
  }
}

spec fn group_runs(fields: [Field], datum: Datum, count: Int) -> [Run] {
  claim items_of(result) == valid.group_series(fields, count)
  claim if datum is :absent { are_empty(result) }

  if not (1 <= count <= fields.size) { return [] }
  group_runs(fields, datum, count - 1) + runs_of(fields[count - 1].shape, datum.part(count - 1))
}

spec fn choice_runs(cases: [Case], datum: Datum, count: Int) -> [Run] {
  claim items_of(result) == valid.choice_series(cases, count)
  claim datum is :choice(index, _) and index < count or are_empty(result)

  if not (1 <= count <= cases.size) { return [] }
  last: Datum = if datum is :choice(index, contents) and index == count - 1 {
    contents
  } else {
    :absent
  }

  choice_runs(cases, datum, count - 1) + runs_of(cases[count - 1].shape, last)
}

// Sets the counters from `first` on to the lengths of these runs.
spec fn counted(counters: [Int], first: Int, runs: [Run]) -> [Int] {
  range_list(0, counters.size).map(at => {
    if first <= at < first + runs.size { runs[at - first].samples.size } else { counters[at] }
  })
}

spec fn are_zero_from(counters: [Int], first: Int) -> Bool {
  first >= 0 and every at in first..counters.size { counters[at] == 0 }
}

// The cases that weren't chosen leave their counters at 0.
proof fn only_the_chosen_case_counts(
  cases: [Case],
  index: Int,
  contents: Datum,
  count: Int,
  counters: [Int],
  first: Int,
) {
  require 0 <= index < count <= cases.size and are_zero_from(counters, first)
  claim counted(counters, first, choice_runs(cases, :choice(index, contents), count)) == counted(
    counters,
    first + valid.choice_series(cases, index).size,
    runs_of(cases[index].shape, contents),
  )
  decreases count

  if index < count - 1 {
    only_the_chosen_case_counts(cases, index, contents, count - 1, counters, first)
  }
}

spec fn samples_in(runs: [Run]) -> [List<Entry>] {
  claim result.size == runs.sum(run => run.samples.size)
  claim if are_empty(runs) { result.size == 0 }

  last = runs.last() else return []
  samples_in(runs[..runs.size - 1]) + valid.series_samples(last.item, last.samples)
}

spec fn are_valid(runs: [Run]) -> Bool {
  every run in runs {
    every sample in run.samples { valid.fits(run.item, sample) }
  }
}

proof fn samples_in_both(front: [Run], back: [Run]) {
  claim samples_in(front + back) == samples_in(front) + samples_in(back)
  decreases back.size

  if back.size > 0 { samples_in_both(front, back[..back.size - 1]) }
}

proof fn runs_have_the_samples(shape: Shape, datum: Datum) {
  require shape.is_well_formed(false) and valid.fits(shape, datum)
  claim samples_in(runs_of(shape, datum)) == valid.samples(shape, datum)
    and are_valid(runs_of(shape, datum))

  if shape is :group(fields) { group_runs_have_the_samples(fields, datum, fields.size) }
  if shape is :choice(cases) and datum is :choice(index, contents) {
    runs_have_the_samples(cases[index].shape, contents)
    only_the_chosen_case_has_samples(cases, index, contents, cases.size)
  }
}

proof fn group_runs_have_the_samples(fields: [Field], datum: Datum, count: Int) {
  require Shape.group(fields).is_well_formed(false) and valid.fits(:group(fields), datum)
  claim samples_in(group_runs(fields, datum, count)) == valid.group_samples(fields, datum, count)
  claim are_valid(group_runs(fields, datum, count))

  if not (1 <= count <= fields.size) { return }
  part = datum.part(count - 1)
  group_runs_have_the_samples(fields, datum, count - 1)
  if part is not :absent { runs_have_the_samples(fields[count - 1].shape, part) }
  samples_in_both(group_runs(fields, datum, count - 1), runs_of(fields[count - 1].shape, part))
}

proof fn only_the_chosen_case_has_samples(cases: [Case], index: Int, contents: Datum, count: Int) {
  require 0 <= index < count <= cases.size and are_valid(runs_of(cases[index].shape, contents))

  spec runs = choice_runs(cases, :choice(index, contents), count)
  claim samples_in(runs) == samples_in(runs_of(cases[index].shape, contents)) and are_valid(runs)

  decreases count

  last: Datum = if index == count - 1 { contents } else { :absent }
  samples_in_both(
    choice_runs(cases, :choice(index, contents), count - 1),
    runs_of(cases[count - 1].shape, last),
  )
  if index < count - 1 {
    only_the_chosen_case_has_samples(cases, index, contents, count - 1)
  }
}

// Keeps those of a run's samples, which are numbered from `start`, that are among first..end.
spec fn Run.within(self, start: Int, first: Int, end: Int) -> Run {
  from = min(max(first - start, 0), @samples.size)
  Run { item: @item, samples: @samples[from..min(max(end - start, from), @samples.size)] }
}

spec fn clipped(runs: [Run], first: Int, end: Int) -> [Run] {
  claim result.size == runs.size
  claim every at, run in runs {
    result[at] == run.within(samples_in(runs[..at]).size, first, end)
  }

  last = runs.last() else return []
  front = runs[..runs.size - 1]
  clipped(front, first, end) + [last.within(samples_in(front).size, first, end)]
}

proof fn clipping_keeps_the_window(runs: [Run], first: Int, end: Int) {
  require 0 <= first <= end

  spec all = samples_in(runs)
  claim samples_in(clipped(runs, first, end)) == all[min(first, all.size)..min(end, all.size)]

  decreases runs.size

  if runs.size > 0 { clipping_keeps_the_window(runs[..runs.size - 1], first, end) }
}

proof fn counters_add_up(counters: [Int], low: Int, runs: [Run], count: Int) {
  require 0 <= low <= counters.size - runs.size and 0 <= count <= runs.size
  claim counted(counters, low, runs)[low..low + count].sum() == samples_in(runs[..count]).size
  decreases count

  if count > 0 { counters_add_up(counters, low, runs, count - 1) }
}

// `window` leaves each counter at the number of its series' samples that the packet has.
proof fn narrowing_clips(counters: [Int], low: Int, runs: [Run], first: Int, count: Int) {
  require 0 <= low <= counters.size - runs.size and count >= 0

  spec narrowed = scripts.narrowed(counted(counters, low, runs), low, low + runs.size, first, count)
  spec wanted = counted(counters, low, clipped(runs, first, first + count))
  claim narrowed == wanted

  prove every at in low..low + runs.size { narrowed[at] == wanted[at] } by {
    counters_add_up(counters, low, runs, at - low)
  }
}
