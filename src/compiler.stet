// Generates a schema's two routines. One walk writes both, so that they agree on the order of bits.
import ./budget { Budget }
import ./packets { Frame }
import ./routine { Address, Counter, Direction, Instruction, Routine }
import ./scale { Scale }
import ./schema { Schema, Shape }

// `budgets` has one entry for each of the schema's reports.
pub data Program { schema: Schema, budgets: List<Budget>, pack: Routine, unpack: Routine }

pub fn compile(take whole: Schema) -> Program {
  proved require whole.is_well_formed()

  budgets = whole.reports.map(report => budget.of(whole, report))
  pack = generate(whole, budgets, :pack)
  unpack = generate(whole, budgets, :unpack)
  Program { schema: whole, budgets, pack, unpack }
}

pub fn Program.listing(self) -> Text { @pack.listing("pack") + "\n" + @unpack.listing("unpack") }

// A series whose count is in the context. Its samples come after all of that.
data Pending { counter: Counter, item: Shape, path: Text }

data Generator { direction: Direction, routine: Routine = Routine {}, pending: List<Pending> = [] }

fn generate(whole: Schema, budgets: [Budget], direction: Direction) -> Routine {
  var generator = Generator { direction }
  generator.transfer(schema.tag(whole.reports), "(report)")
  switch = generator.reserve()
  var targets = List<Address>()
  for index, report in whole.reports {
    targets.push(generator.here())
    generator.shape(report.shape, report.name)
    generator.samples(budgets[index].frame)
  }

  generator.patch(switch, :switch(targets))
  generator.routine
}

// Moves one value to or from the bits. It stays in the register, for a `switch` or a `set`.
fn Generator.transfer(edit self, scale: Scale, name: Str) {
  match @direction {
    :pack => @routine.code.append([:load(name), :encode(scale), :put(scale.width())])
    :unpack => @routine.code.append([:get(scale.width()), :decode(scale), :store(name)])
  }
}

fn Generator.shape(edit self, shape: Shape, path: Str) {
  match shape {
    :reading(reading) => @transfer(reading.scale, path)
    :group(fields) => for field in fields { @field(field, "{path}.{field.name}") }
    :choice(cases) => @choice(cases, path)
    :repeat(repeat) => {
      counter = @routine.counter_count
      @routine.counter_count += 1
      @transfer(repeat.count, "{path} (count)")
      @emit(:set(counter))
      if repeat.kind == :list {
        @each_item(counter, repeat.item, path, are_samples: false)
      } else {
        @pending.push(Pending { counter, item: repeat.item, path })
      }
    }
  }
}

fn Generator.field(edit self, field: schema.Field, path: Str) {
  if not field.is_optional { return @shape(field.shape, path) }

  @transfer(schema.presence, "{path} (present)")
  switch = @reserve()
  @shape(field.shape, path)
  @patch(switch, :switch([@here(), switch + 1]))
}

fn Generator.choice(edit self, cases: [schema.Case], path: Str) {
  @transfer(schema.tag(cases), "{path} (case)")
  switch = @reserve()

  // A case with no contents has no code, so its target is the end, which isn't known yet.
  var starts = List<Address?>(), exits = List<Address>(), is_first = true
  for case in cases {
    if not case.has_contents() {
      starts.push(none)
      continue
    }

    // The case before this one has to jump past it, even if its contents needed no code.
    if not is_first { exits.push(@reserve()) }
    is_first = false
    starts.push(@here())
    @shape(case.shape, "{path}.{case.name}")
  }

  end = @here()
  for exit in exits { @patch(exit, :jump(end)) }
  @patch(switch, :switch(starts.map(start => start else end)))
}

fn Generator.each_item(edit self, counter: Counter, item: Shape, path: Str, are_samples: Bool) {
  top = @reserve()
  @shape(item, path)
  if are_samples { @emit(:cut) }
  @emit(:jump(top))
  @patch(top, :next(counter, @here()))
}

// Ends the context, and loops over each series. One whose case or optional field was skipped still
// has a counter of 0.
fn Generator.samples(edit self, frame: Frame) {
  series = replace(edit @pending, [])
  @emit(:cut)
  if @direction == :unpack {
    @emit(:window(frame.first_width, frame.count_width, series.map(each => each.counter)))
  }

  for each in series {
    @each_item(each.counter, each.item, each.path, are_samples: true)
  }

  @emit(if @direction == :pack { :send(frame) } else { :end(frame.packet_bytes) })
}

fn Generator.here(self) -> Address { @routine.code.size }

fn Generator.emit(edit self, take instruction: Instruction) { @routine.code.push(instruction) }

// Leaves a place for an instruction whose targets aren't known yet.
fn Generator.reserve(edit self) -> Address {
  address = @here()
  @emit(:switch([]))
  address
}

fn Generator.patch(edit self, address: Address, take instruction: Instruction) {
  @routine.code[address] = instruction
}
