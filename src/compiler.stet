// Generates a schema's two routines. One walk writes both, so that they agree on the order of bits.
import ./budget { Budget }
import ./changes { Change }
import ./packets { Frame }
import ./routine { Address, Counter, Direction, Instruction, Routine }
import ./scale { Scale }
import ./schema { Schema, Shape }
import ./templates { Code, Place }
import ./valid

part proofs/compiler

// Only `compile` makes one, so its budgets and routines are always those of its schema.
pub type Program {
  pub readonly schema: Schema,
  pub readonly budgets: List<Budget>,
  pub readonly pack: Routine,
  pub readonly unpack: Routine,
}
  claim @schema.is_well_formed() and @budgets.size == @schema.reports.size
  claim every kind, report in @schema.reports {
    @budgets[kind].has_room_for(@schema, report) and @budgets[kind].is_never_exceeded(report)
  }
  claim templates.is_routine_for(@pack, :pack, @schema, frames_of(@budgets))
  claim templates.is_routine_for(@unpack, :unpack, @schema, frames_of(@budgets))

pub spec fn frames_of(budgets: [Budget]) -> [Frame] { budgets.map(each => each.frame) }

pub fn compile(take whole: Schema) -> Program {
  proved require whole.is_well_formed()
  claim if succeeds { result.schema == whole }

  budgets = whole.reports.map(report => budget.of(whole, report))
  frames = budgets.map(each => each.frame)
  pack = generate(whole, frames, :pack)
  unpack = generate(whole, frames, :unpack)
  Program { schema: whole, budgets, pack, unpack }
}

pub fn Program.listing(self) -> Text { @pack.listing("pack") + "\n" + @unpack.listing("unpack") }

// A series whose count is in the context. Its samples come after all of that.
data Pending { counter: Counter, item: Shape, path: Text }

data Generator { direction: Direction, routine: Routine = Routine {}, pending: List<Pending> = [] }

fn generate(whole: Schema, frames: [Frame], direction: Direction) -> Routine {
  proved require whole.is_well_formed()
  claim templates.is_routine_for(result, direction, whole, frames)

  var generator = Generator { direction }
  if direction == :unpack and whole.seed is some(seed) { generator.emit(:verify(seed)) }
  generator.transfer(schema.tag(whole.reports), "(report)")
  switch = generator.reserve()
  spec opening = generator
  var targets = List<Address>()
  for index, report in whole.reports {
    invariant generator.extends(opening, templates.after_reports(direction, whole, index))
    invariant generator.pending.is_empty() and generator.code().has_reports(whole, frames, index)
    invariant targets.size == index and every kind, target in targets {
      target == templates.after_reports(direction, whole, kind).at
    }

    spec before = generator
    targets.push(generator.here())
    generator.shape(report.shape, report.name)
    spec context = generator.code()
    prove items_of(generator.pending) == valid.series(report.shape)
    generator.samples(frames[index])
    proof templates.shape_stays(generator.code(), context, report.shape, before.place())
    proof templates.reports_stay(generator.code(), before.code(), whole, frames, index)
  }

  spec unpatched = generator.code()
  generator.patch(switch, :switch(targets))
  proof templates.reports_stay(generator.code(), unpatched, whole, frames, whole.reports.size)
  generator.routine
}

// Moves one value to or from the bits. It stays in the register, for a `switch` or a `set`.
fn Generator.transfer(edit self, scale: Scale, name: Str, change: Change? = none) {
  spec start = (old self).place()
  claim @extends(old self, start.skip(3)) and @code().has_transfer(scale, change, start.at)
  claim @pending == old @pending

  match @direction {
    :pack => {
      put: Instruction = if change is some(allowed) {
        :put_change(scale, allowed)
      } else {
        :put(scale.width())
      }

      @routine.code.append([:load(name), :encode(scale), put])
    }
    :unpack => {
      get: Instruction = if change is some(allowed) {
        :get_change(scale, allowed)
      } else {
        :get(scale.width())
      }

      @routine.code.append([get, :decode(scale), :store(name)])
      if change is some(allowed) { @routine.slot_names[allowed.slot] = name }
    }
  }
}

fn Generator.shape(edit self, shape: Shape, path: Str) {
  spec start = (old self).place()
  claim @extends(old self, start.after_shape(shape)) and @code().has_shape(shape, start)
  claim @has_queued_series(old self, shape)

  match shape {
    :reading(reading) => @transfer(reading.scale, path, reading.change)
    :group(fields) => for done, field in fields {
      invariant @extends(old self, start.after_fields(fields, done))
      invariant if shape.is_well_formed(true) { @pending == old @pending }
      invariant if shape.is_well_formed(false) {
        @has_queued(old self, valid.group_series(fields, done))
      }

      spec earlier = @code()
      @field(field, "{path}.{field.name}")
      proof templates.fields_stay(@code(), earlier, fields, done, start)
    }
    :choice(cases) => @choice(cases, path)
    :repeat(repeat) => {
      counter = @routine.counter_count
      @routine.counter_count += 1
      @transfer(repeat.count, "{path} (count)")
      @emit(:set(counter))
      if repeat.kind == :list {
        @each_item(counter, repeat.item, path, are_samples: false)
      } else {
        @pending.push(Pending { counter, item: repeat.item, path })
      }
    }
  }
}

fn Generator.field(edit self, field: schema.Field, path: Str) {
  spec start = (old self).place()
  claim @extends(old self, start.after_field(field)) and @code().has_field(field, start)
  claim @has_queued_series(old self, field.shape)

  if not field.is_optional { return @shape(field.shape, path) }

  @transfer(schema.presence, "{path} (present)")
  switch = @reserve()
  @shape(field.shape, path)
  spec unpatched = @code()
  @patch(switch, :switch([@here(), switch + 1]))
  proof templates.shape_stays(@code(), unpatched, field.shape, start.skip(4))
}

fn Generator.choice(edit self, cases: [schema.Case], path: Str) {
  spec start = (old self).place()
  claim @extends(old self, start.after_shape(:choice(cases)))
    and @code().has_shape(:choice(cases), start)
  claim @has_queued_series(old self, :choice(cases))

  @transfer(schema.tag(cases), "{path} (case)")
  switch = @reserve()
  branches = @branches(cases, path)

  end = @here()
  spec unpatched = self
  for done, exit in branches.exits {
    invariant @place() == unpatched.place()
      and @direction == unpatched.direction
      and @pending == unpatched.pending
    invariant every at in 0..end {
      if branches.exits[..done].has(at) {
        @code().has_jump(at, end)
      } else {
        @code().get(at) == unpatched.code().get(at)
      }
    }

    @patch(exit, :jump(end))
  }

  @patch(switch, :switch(branches.starts.map(target => target else end)))
  proof templates.exits_are_patched(
    @code(),
    unpatched.code(),
    cases,
    cases.size,
    start.skip(4),
    end,
  )
}

// A case with no contents has no code, and so no start. `exits` are the places left for jumps.
data Branches { starts: List<Address?>, exits: List<Address> }

fn Generator.branches(edit self, cases: [schema.Case], path: Str) -> Branches {
  spec start = (old self).place()
  claim @extends(old self, start.after_cases(cases, cases.size))
    and @code().has_cases(cases, cases.size, start)
  claim @has_queued_series(old self, :choice(cases))
  claim are_starts(result.starts, cases, cases.size, start)
    and result.exits == start.exits(cases, cases.size)

  var starts = List<Address?>(), exits = List<Address>(), is_first = true
  for done, case in cases {
    invariant @extends(old self, start.after_cases(cases, done))
      and @code().has_cases(cases, done, start)
    invariant if Shape.choice(cases).is_well_formed(true) { @pending == old @pending }
    invariant if Shape.choice(cases).is_well_formed(false) {
      @has_queued(old self, valid.choice_series(cases, done))
    }

    invariant are_starts(starts, cases, done, start) and exits == start.exits(cases, done)
    invariant is_first == (templates.jumps_before(cases, done) == 0)

    if not case.has_contents() {
      starts.push(none)
      continue
    }

    spec earlier = @code()

    // The case before this one has to jump past it, even if its contents needed no code.
    if not is_first { exits.push(@reserve()) }
    is_first = false
    starts.push(@here())
    @shape(case.shape, "{path}.{case.name}")
    proof templates.cases_stay(@code(), earlier, cases, done, start)
  }

  Branches { starts, exits }
}

fn Generator.each_item(edit self, counter: Counter, item: Shape, path: Str, are_samples: Bool) {
  spec body = (old self).place().skip(1)
  claim @extends(old self, body.after_shape(item).skip(if are_samples { 2 } else { 1 }))
  claim @code().has_loop(counter, body.at - 1, @place().at) and @code().has_shape(item, body)
  claim if are_samples { @code().get(@place().at - 2) is some(:cut) }
  claim if item.is_well_formed(true) { @pending == old @pending }

  top = @reserve()
  @shape(item, path)
  spec unpatched = @code()
  if are_samples { @emit(:cut) }
  @emit(:jump(top))
  @patch(top, :next(counter, @here()))
  proof templates.shape_stays(@code(), unpatched, item, body)
}

// Ends the context, and loops over each series. One whose case or optional field was skipped still
// has a counter of 0.
fn Generator.samples(edit self, frame: Frame) {
  spec start = (old self).place()
  spec items = items_of(old @pending)
  spec first_counter = start.counter - items.size
  proved require are_series(@pending, items, first_counter)
  claim @extends(old self, start.after_samples(@direction, items))
    and @code().has_samples(items, first_counter, frame, start)
  claim if every item in items { item.is_well_formed(true) } { @pending.is_empty() }

  series = replace(edit @pending, [])
  @emit(:cut)
  if @direction == :unpack {
    @emit(:window(frame.first_width, frame.count_width, series.map(each => each.counter)))
  }

  spec opening = self
  for done, each in series {
    invariant @extends(opening, opening.place().after_series(items, done))

    spec earlier = @code()
    @each_item(each.counter, each.item, each.path, are_samples: true)
    proof templates.series_stay(@code(), earlier, items, done, first_counter, opening.place())
  }

  spec earlier = @code()
  @emit(if @direction == :pack { :send(frame) } else { :end(frame.packet_bytes) })
  proof templates.series_stay(@code(), earlier, items, items.size, first_counter, opening.place())
}

fn Generator.here(self) -> Address { @routine.code.size }

fn Generator.emit(edit self, take instruction: Instruction) { @routine.code.push(instruction) }

// Leaves a place for an instruction whose targets aren't known yet.
fn Generator.reserve(edit self) -> Address {
  address = @here()
  @emit(:switch([]))
  address
}

fn Generator.patch(edit self, address: Address, take instruction: Instruction) {
  @routine.code[address] = instruction
}
