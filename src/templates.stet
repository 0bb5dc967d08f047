// Which instructions stand where in a schema's routines. Only proofs use this, as a halfway point:
// the compiler writes such code, and such code follows the script of every valid report.
import ./changes { Change }
import ./packets { Frame }
import ./routine { Direction, Instruction, Routine }
import ./scale { Scale }
import ./schema { Case, Field, Schema, Shape }
import ./scripts
import ./valid

part proofs/templates

// An address, and the first counter that no earlier code uses.
pub spec data Place { at: Int, counter: Int }

pub spec fn Place.skip(self, instructions: Int) -> Place {
  Place { ..self, at: @at + instructions }
}

// After the four instructions that move a repeat's count and set its counter.
pub spec fn Place.after_count(self) -> Place { Place { at: @at + 4, counter: @counter + 1 } }

pub spec fn Place.is_from(self, earlier: Place) -> Bool {
  @at >= earlier.at and @counter >= earlier.counter
}

pub spec fn Place.after_shape(self, shape: Shape) -> Place {
  claim result.is_from(self)
  claim if shape.is_well_formed(false) { result.counter == @counter + valid.series(shape).size }

  match shape {
    :reading(_) => @skip(3)
    :group(fields) => @after_fields(fields, fields.size)
    :choice(cases) => @skip(4).after_cases(cases, cases.size)
    :repeat(repeat) => if repeat.kind == :list {
      @after_count().skip(1).after_shape(repeat.item).skip(1)
    } else {
      @after_count()
    }
  }
}

pub spec fn Place.after_fields(self, fields: [Field], count: Int) -> Place {
  claim result.is_from(self)
  claim if every field in fields { field.shape.is_well_formed(false) } {
    result.counter == @counter + valid.group_series(fields, count).size
  }

  if not (1 <= count <= fields.size) { return self }
  @after_fields(fields, count - 1).after_field(fields[count - 1])
}

pub spec fn Place.after_field(self, field: Field) -> Place {
  claim result.is_from(self)
  claim if field.shape.is_well_formed(false) {
    result.counter == @counter + valid.series(field.shape).size
  }

  if field.is_optional { @skip(4).after_shape(field.shape) } else { @after_shape(field.shape) }
}

pub spec fn Place.after_cases(self, cases: [Case], count: Int) -> Place {
  claim result.is_from(self)
  claim if every case in cases { case.shape.is_well_formed(false) } {
    result.counter == @counter + valid.choice_series(cases, count).size
  }

  if not (1 <= count <= cases.size) { return self }
  before = @after_cases(cases, count - 1)
  if is_bare(cases[count - 1]) { return before }
  before.skip(jumps_before(cases, count - 1)).after_shape(cases[count - 1].shape)
}

pub spec fn is_bare(case: Case) -> Bool { case.shape is :group(fields) and fields.size == 0 }

// A case's code comes after the jump that ends an earlier case's, if there is one.
pub spec fn jumps_before(cases: [Case], index: Int) -> Int {
  claim 0 <= result <= 1

  if not (1 <= index <= cases.size) { return 0 }
  if is_bare(cases[index - 1]) { jumps_before(cases, index - 1) } else { 1 }
}

pub spec data Code { direction: Direction, instructions: List<Instruction> }

pub spec fn Code.get(self, at: Int) -> Instruction? { @instructions.get(at) }

pub spec fn Code.has_transfer(self, scale: Scale, change: Change?, at: Int) -> Bool {
  match @direction {
    :pack => @get(at) is some(:load(_))
      and @get(at + 1) is some(:encode(used))
      and used == scale
      and @get(at + 2) is some(put)
      and scripts.puts(put, scale, change)
    :unpack => @get(at) is some(get)
      and scripts.gets(get, scale, change)
      and @get(at + 1) is some(:decode(used))
      and used == scale
      and @get(at + 2) is some(:store(_))
  }
}

pub spec fn Code.has_jump(self, at: Int, to: Int) -> Bool {
  @get(at) is some(:jump(target)) and target == to
}

// Whether there's a `switch` that sends this value to that address.
pub spec fn Code.has_branch(self, at: Int, value: Int, to: Int) -> Bool {
  @get(at) is some(:switch(targets)) and 0 <= value < targets.size and targets[value] == to
}

// Whether top..end starts with a `next` that leaves it, and ends with a jump back to that.
pub spec fn Code.has_loop(self, counter: Int, top: Int, end: Int) -> Bool {
  @get(top) is some(:next(counted, exit))
    and counted == counter
    and exit == end
    and @has_jump(end - 1, top)
}

pub spec fn Code.has_shape(self, shape: Shape, start: Place) -> Bool {
  end = start.after_shape(shape).at
  match shape {
    :reading(reading) => @has_transfer(reading.scale, reading.change, start.at)
    :group(fields) => @has_fields(fields, fields.size, start)
    :choice(cases) => @has_transfer(valid.tag_scale(cases), none, start.at)
      and @has_cases(cases, cases.size, start.skip(4))
      and every index in 0..cases.size { @links_case(cases, index, start.skip(4), end) }
    :repeat(repeat) => @has_transfer(repeat.count, none, start.at)
      and @get(start.at + 3) is some(:set(counter))
      and counter == start.counter
      and (repeat.kind != :list
        or @has_loop(counter, start.at + 4, end)
          and @has_shape(repeat.item, start.after_count().skip(1)))
  }
}

pub spec fn Code.has_fields(self, fields: [Field], count: Int, start: Place) -> Bool {
  if not (1 <= count <= fields.size) { return true }
  @has_fields(fields, count - 1, start)
    and @has_field(fields[count - 1], start.after_fields(fields, count - 1))
}

pub spec fn Code.has_field(self, field: Field, start: Place) -> Bool {
  if not field.is_optional { return @has_shape(field.shape, start) }
  @has_transfer(schema.presence, none, start.at)
    and @has_branch(start.at + 3, 0, start.after_field(field).at)
    and @has_branch(start.at + 3, 1, start.at + 4)
    and @has_shape(field.shape, start.skip(4))
}

pub spec fn Place.at_case(self, cases: [Case], index: Int) -> Place {
  @after_cases(cases, index).skip(jumps_before(cases, index))
}

pub spec fn Code.has_cases(self, cases: [Case], count: Int, start: Place) -> Bool {
  if not (1 <= count <= cases.size) { return true }
  @has_cases(cases, count - 1, start)
    and (is_bare(cases[count - 1])
      or @has_shape(cases[count - 1].shape, start.at_case(cases, count - 1)))
}

// Whether the switch before `start` leads to a case's code, and that code leads on to `end`.
pub spec fn Code.links_case(self, cases: [Case], index: Int, start: Place, end: Int) -> Bool {
  require 0 <= index < cases.size

  if is_bare(cases[index]) { return @has_branch(start.at - 1, index, end) }
  exit = start.after_cases(cases, index + 1).at
  @has_branch(start.at - 1, index, start.at_case(cases, index).at)
    and (exit == end or @has_jump(exit, end))
}

// After the loops over the first `count` of a report's series, whose samples have these shapes.
pub spec fn Place.after_series(self, items: [Shape], count: Int) -> Place {
  claim result.is_from(self)

  if not (1 <= count <= items.size) { return self }
  @after_series(items, count - 1).skip(1).after_shape(items[count - 1]).skip(2)
}

pub spec fn Code.has_series(
  self,
  items: [Shape],
  count: Int,
  first_counter: Int,
  start: Place,
) -> Bool {
  if not (1 <= count <= items.size) { return true }
  top = start.after_series(items, count - 1)
  end = start.after_series(items, count).at
  @has_series(items, count - 1, first_counter, start)
    and @has_loop(first_counter + count - 1, top.at, end)
    and @has_shape(items[count - 1], top.skip(1))
    and @get(end - 2) is some(:cut)
}

// After the `cut` that ends a context, and the `window` that follows it when unpacking.
pub spec fn Place.after_cut(self, direction: Direction) -> Place {
  @skip(if direction is :pack { 1 } else { 2 })
}

pub spec fn Place.after_samples(self, direction: Direction, items: [Shape]) -> Place {
  @after_cut(direction).after_series(items, items.size).skip(1)
}

// Whether all that comes after a report's context is here.
pub spec fn Code.has_samples(
  self,
  items: [Shape],
  first_counter: Int,
  frame: Frame,
  start: Place,
) -> Bool {
  @get(start.at) is some(:cut)
    and (@direction is :pack or @has_window(frame, first_counter, items.size, start.at + 1))
    and @has_series(items, items.size, first_counter, start.after_cut(@direction))
    and @has_ending(frame, start.after_samples(@direction, items).at - 1)
}

pub spec fn Code.has_window(self, frame: Frame, first_counter: Int, count: Int, at: Int) -> Bool {
  @get(at) is some(:window(first_width, count_width, series))
    and first_width == frame.first_width
    and count_width == frame.count_width
    and series.size == count
    and every index, counter in series { counter == first_counter + index }
}

pub spec fn Code.has_ending(self, frame: Frame, at: Int) -> Bool {
  match @direction {
    :pack => @get(at) is some(:send(used)) and used == frame
    :unpack => @get(at) is some(:end(packet_bytes)) and packet_bytes == frame.packet_bytes
  }
}

pub spec fn Code.has_report(self, shape: Shape, frame: Frame, start: Place) -> Bool {
  @has_shape(shape, start)
    and @has_samples(valid.series(shape), start.counter, frame, start.after_shape(shape))
}

// The address of the code for the report's tag, which only a `verify` comes before.
pub spec fn tag_address(direction: Direction, whole: Schema) -> Int {
  if direction is :unpack and whole.seed is not none { 1 } else { 0 }
}

// After the report's tag, its `switch`, and the code of the first `count` reports.
pub spec fn after_reports(direction: Direction, whole: Schema, count: Int) -> Place {
  claim result.at >= tag_address(direction, whole) + 4 and result.counter >= 0

  if not (1 <= count <= whole.reports.size) {
    return Place { at: tag_address(direction, whole) + 4, counter: 0 }
  }

  shape = whole.reports[count - 1].shape
  after_reports(direction, whole, count - 1)
    .after_shape(shape)
    .after_samples(direction, valid.series(shape))
}

pub spec fn Code.has_reports(self, whole: Schema, frames: [Frame], count: Int) -> Bool {
  if not (1 <= count <= whole.reports.size and count <= frames.size) { return count == 0 }
  @has_reports(whole, frames, count - 1)
    and @has_report(
      whole.reports[count - 1].shape,
      frames[count - 1],
      after_reports(@direction, whole, count - 1),
    )
}

pub spec fn is_routine_for(
  routine: Routine,
  direction: Direction,
  whole: Schema,
  frames: [Frame],
) -> Bool {
  code = Code { direction, instructions: routine.code }
  tag = tag_address(direction, whole)
  (tag == 0 or code.get(0) is some(:verify(seed)) and whole.seed == seed)
    and code.has_transfer(valid.tag_scale(whole.reports), none, tag)
    and (every kind in 0..whole.reports.size {
      code.has_branch(tag + 3, kind, after_reports(direction, whole, kind).at)
    })
    and code.has_reports(whole, frames, whole.reports.size)
    and routine.counter_count == after_reports(direction, whole, whole.reports.size).counter
}

// Whether this code still has the instructions from..to of some earlier code.
pub spec fn Code.keeps(self, earlier: Code, from: Int, to: Int) -> Bool {
  @direction == earlier.direction and every at in from..to { @get(at) == earlier.get(at) }
}
