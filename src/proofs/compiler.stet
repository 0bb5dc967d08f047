part of compiler

spec fn Generator.code(self) -> Code { Code { direction: @direction, instructions: @routine.code } }

spec fn Generator.place(self) -> Place {
  Place { at: @routine.code.size, counter: @routine.counter_count }
}

// Whether the generator has only added to the code that it had, and has reached `end`.
spec fn Generator.extends(self, before: Generator, end: Place) -> Bool {
  @place() == end and @code().keeps(before.code(), 0, before.place().at)
}

// Whether it has added just these series to those that are pending, with the next counter for each.
spec fn Generator.has_queued(self, before: Generator, items: [Shape]) -> Bool {
  @routine.counter_count == before.routine.counter_count + items.size
    and before.pending.is_prefix_of(@pending)
    and are_series(@pending[before.pending.size..], items, before.routine.counter_count)
}

spec fn items_of(pending: [Pending]) -> [Shape] { pending.map(each => each.item) }

spec fn are_series(pending: [Pending], items: [Shape], first_counter: Int) -> Bool {
  pending.size == items.size and every at, each in pending {
    each.item == items[at] and each.counter == first_counter + at
  }
}

spec fn Generator.has_queued_series(self, before: Generator, shape: Shape) -> Bool {
  (not shape.is_well_formed(true) or @pending == before.pending)
    and (not shape.is_well_formed(false) or @has_queued(before, valid.series(shape)))
}

spec fn are_starts(starts: [Address?], cases: [schema.Case], count: Int, start: Place) -> Bool {
  starts.size == count and count <= cases.size and every index in 0..count {
    if templates.is_bare(cases[index]) {
      starts[index] is none
    } else {
      starts[index] is some(at) and at == start.at_case(cases, index).at
    }
  }
}
