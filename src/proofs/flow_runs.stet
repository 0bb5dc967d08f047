// A report's samples, series by series, as the counters see them.
part of flow

spec data Run { item: Shape, samples: List<Datum> }

spec fn items_of(runs: [Run]) -> [Shape] { runs.map(run => run.item) }

spec fn are_empty(runs: [Run]) -> Bool {
  every run in runs { run.samples.size == 0 }
}

// A series whose case or optional field was skipped has a run with no samples.
spec fn runs_of(shape: Shape, datum: Datum) -> [Run] {
  claim items_of(result) == valid.series(shape)
  claim if datum is :absent { are_empty(result) }

  match shape {
    :reading(_) => []
    :group(fields) => group_runs(fields, datum, fields.size)
    :choice(cases) => choice_runs(cases, datum, cases.size)
    :repeat(repeat) => if repeat.kind == :list {
      []
    } else {
      [Run { item: repeat.item, samples: datum.parts() }]
    }
  }
}

spec fn group_runs(fields: [Field], datum: Datum, count: Int) -> [Run] {
  claim items_of(result) == valid.group_series(fields, count)
  claim if datum is :absent { are_empty(result) }

  if not (1 <= count <= fields.size) { return [] }
  group_runs(fields, datum, count - 1) + runs_of(fields[count - 1].shape, datum.part(count - 1))
}

spec fn choice_runs(cases: [Case], datum: Datum, count: Int) -> [Run] {
  claim items_of(result) == valid.choice_series(cases, count)
  claim datum is :choice(index, _) and index < count or are_empty(result)

  if not (1 <= count <= cases.size) { return [] }
  last: Datum = if datum is :choice(index, contents) and index == count - 1 {
    contents
  } else {
    :absent
  }

  choice_runs(cases, datum, count - 1) + runs_of(cases[count - 1].shape, last)
}

// Sets the counters from `first` on to the lengths of these runs.
spec fn counted(counters: [Int], first: Int, runs: [Run]) -> [Int] {
  range_list(0, counters.size).map(at => {
    if first <= at < first + runs.size { runs[at - first].samples.size } else { counters[at] }
  })
}

spec fn are_zero_from(counters: [Int], first: Int) -> Bool {
  first >= 0 and every at in first..counters.size { counters[at] == 0 }
}

// The cases that weren't chosen leave their counters at 0.
proof fn only_the_chosen_case_counts(
  cases: [Case],
  index: Int,
  contents: Datum,
  count: Int,
  counters: [Int],
  first: Int,
) {
  require 0 <= index < count <= cases.size and are_zero_from(counters, first)
  claim counted(counters, first, choice_runs(cases, :choice(index, contents), count)) == counted(
    counters,
    first + valid.choice_series(cases, index).size,
    runs_of(cases[index].shape, contents),
  )
  decreases count

  if index < count - 1 {
    only_the_chosen_case_counts(cases, index, contents, count - 1, counters, first)
  }
}
