// Runs the routines. It knows nothing of schemas, and keeps nothing from one run to the next.
import ./bits { Bits }
import ./changes { Bases, Change, Slot }
import ./checksum
import ./packets { Sample, Window }
import ./routine { Address, Counter, Instruction, Routine }
import ./scale { Code, Scale, Value }
import ./schema { Schema }
import ./scripts { Due, Script, State }
import ./valid { Entry, Report }

part proofs/machine

// The values of a context or of one sample, in the order of the layout. Tags, flags and counts are
// among them.
pub type Values = List<Value>

// A whole report. Its samples are numbered from 0, through all of its series.
pub data Record { context: Values, samples: List<Values> }

pub spec fn Record.is_valid_for(self, whole: Schema) -> Bool {
  any report: Report { report.is_valid_for(whole) and @holds(report, whole) }
}

pub spec fn Record.holds(self, report: Report, whole: Schema) -> Bool {
  @context == valid.values_of(report.context(whole))
    and @samples == valid.values_of_each(report.samples(whole))
}

// What one packet holds.
pub data Fragment { context: Values, first: Int, samples: List<Values>, flags: List<Flag> = [] }

// How one reading with `change` was sent.
pub data Flag { slot: Slot, is_change: Bool }

pub spec fn Fragment.end(self) -> Int { @first + @samples.size }

// Why a packet can't have come from the pack routine.
pub table Damage | message: Str {
  truncated      | "it ends too soon"
  unused_code    | "it has a code that stands for no value"
  no_base        | "it has a change with no reading before it to change from"
  out_of_range   | "it has a change that leads outside its reading's range"
  bad_window     | "its samples aren't within the report's"
  left_over      | "there's data after its last sample"
  oversized      | "it's larger than the size limit"
  no_check       | "it's damaged, and too short to have a check"
  wrong_check    | "its check is wrong, so it's damaged or was packed with another schema"
}

data Registers { at: Address = 0, value: Value = :missing, code: Int = 0, counters: List<Int> }

// Whether a pack routine follows a script that has this record's values, and room for them.
pub spec fn packs(program: Routine, script: Script, record: Record) -> Bool {
  script.direction is :pack
    and script.is_followed_by(program)
    and script.has_values(record.context, record.samples)
    and script.frame.has_room_for(
      valid.bit_count(script.context),
      valid.sizes_of(script.samples),
      valid.following_sizes_of(script.samples),
    )
}

pub fn pack(program: Routine, record: Record) -> List<List<u8>> {
  proved require any script: Script { packs(program, script, record) }
  claim never panics except ["deep recursion"]
  claim every script: Script {
    if packs(program, script, record) { script.is_sent_as(result) }
  }

  var registers = Registers { counters: List.filled(program.counter_count, 0) }

  // The first piece is the context, and the others are samples.
  var pieces = List<Sample>(), row = Sample {}, loaded = 0, bases = Bases {}
  spec var due: Due = :anything
  prove registers.counters == scripts.zeros(program.counter_count)
  loop {
    invariant is_packing(program, record, registers.state(pieces.size, loaded, due), Packed {
      code: registers.code,
      pieces,
      row,
      bases,
    })

    spec state = registers.state(pieces.size, loaded, due)
    spec done = Packed { code: registers.code, pieces, row, bases }
    instruction = program.code[registers.at]
    proof packing_goes_on(program, record, state, done)
    spec due = due_after(instruction)
    registers.at += 1
    match instruction {
      :load(_) => {
        registers.value = record.piece(pieces.size)[loaded]
        loaded += 1
      }
      :encode(scale) =>
        registers.code = scale.encode(registers.value) else panic("the record is valid")
      :put(width) => {
        row.put(registers.code, width)
        proof entry_is_packed(program, record, state, done, row, bases)
      }
      :put_change(scale, change) => {
        put_reading(edit row, scale, change, registers.code, bases.of(change))
        bases.keep(change, scale, registers.code)
        proof entry_is_packed(program, record, state, done, row, bases)
      }
      :cut => {
        bases.end_piece(is_sample: not pieces.is_empty())
        size = row.in_full.size
        pieces.push(replace(edit row, Sample {}))
        row.in_full.reserve(size)  // The next sample is likely to be about as long.
        proof piece_is_packed(program, record, state, done, pieces, bases)
        loaded = 0
      }
      :send(frame) => {
        proof samples_are_ready(program, record, pieces)
        return frame.split(pieces[0].in_full, pieces[1..])
      }
      else => registers.control(instruction)
    }
  }
}

fn put_reading(edit row: Sample, scale: Scale, change: Change, code: Code, base: Code?) {
  require code <= scale.last_code()

  if change.encode(scale, code, base) is some(sent) {
    row.put_either(0, changes.flag_width, 1, changes.flag_width)
    row.put_either(code, scale.width(), sent, change.width())
  } else {
    row.put(0, changes.flag_width)
    row.put(code, scale.width())
  }
}

// Whether an unpack routine follows a script that has this packet's bits.
pub spec fn unpacks(program: Routine, script: Script, packet: [u8]) -> Bool {
  script.direction is :unpack
    and script.is_followed_by(program)
    and script.frame.carries(
      packet,
      valid.bits_of(script.context, []),
      script.first,
      valid.bits_of_each(script.samples),
    )
}

// Whether a routine starts by testing a check that this packet doesn't have.
pub spec fn lacks_check(program: Routine, packet: [u8]) -> Bool {
  program.code.first() is some(:verify(seed)) and not checksum.passes(seed, packet)
}

// Decodes one packet, with no help from any other.
pub fn unpack(program: Routine, packet: [u8]) -> Fragment {
  claim every script: Script {
    if unpacks(program, script, packet) {
      succeeds
        and result.first == script.first
        and script.has_values(result.context, result.samples)
    }
  }

  claim if lacks_check(program, packet) { fails }

  var registers = Registers { counters: List.filled(program.counter_count, 0) }
  var input = Input { row: bits.from_bytes(packet) }
  var pieces = List<Values>(), values: Values = [], first = 0
  var bases = Bases {}, flags = List<Flag>()
  spec var due: Due = if program.code.first() is some(:verify(_)) { :verify } else { :anything }
  prove registers.counters == scripts.zeros(program.counter_count)
  loop {
    invariant if lacks_check(program, packet) { registers.at == 0 }
    invariant is_unpacking(
      program,
      packet,
      registers.state(pieces.size, values.size, due),
      Unpacked { code: registers.code, row: input.row, at: input.at, first, pieces, values, bases },
    )

    spec state = registers.state(pieces.size, values.size, due)
    spec done = Unpacked {
      code: registers.code,
      row: input.row,
      at: input.at,
      first,
      pieces,
      values,
      bases,
    }

    instruction = program.code[registers.at]
    proof unpacking_goes_on(program, packet, state, done)
    spec due = if instruction is :cut and pieces.is_empty() {
      :window
    } else {
      due_after(instruction)
    }

    registers.at += 1
    match instruction {
      :verify(seed) => {
        if packet.size < checksum.check_bytes { fail Damage.no_check }
        if not checksum.verify(seed, packet) { fail Damage.wrong_check }
        proof bits.start_has_its_bits(packet, packet.size - checksum.check_bytes)
        input.row.truncate(8 * (packet.size - checksum.check_bytes))
      }
      :get(width) => {
        registers.code = input.get(width)
        proof code_is_unpacked(program, packet, state, done, width)
      }
      :get_change(scale, change) => {
        proof reading_is_there(program, packet, state, done, scale, change)
        is_change = input.get(changes.flag_width) == 1
        registers.code = if is_change {
          input.get_change(scale, change, bases.of(change))
        } else {
          input.get(scale.width())
        }

        bases.keep(change, scale, registers.code)
        flags.push(Flag { slot: change.slot, is_change })
        proof reading_is_unpacked(program, packet, state, done, registers.code, input.at, bases)
      }
      :decode(scale) => registers.value = scale.decode(registers.code) else fail Damage.unused_code
      :store(_) => values.push(registers.value)
      :cut => {
        bases.end_piece(is_sample: not pieces.is_empty())
        pieces.push(replace(edit values, []))
        proof piece_is_unpacked(program, packet, state, done, bases)
      }
      :window(first_width, count_width, series) => {
        first = input.get(first_width)
        registers.narrow(series, first, input.get(count_width))
      }
      :end(packet_bytes) => {
        if not input.has_only_padding() { fail Damage.left_over }
        if packet.size > packet_bytes { fail Damage.oversized }
        context = pieces.remove(0)
        return Fragment { context, first, samples: pieces, flags }
      }
      else => registers.control(instruction)
    }
  }
}

fn Record.piece(self, index: Size) -> [Value] {
  if index == 0 { @context } else { @samples[index - 1] }
}

// Runs an instruction that both routines have.
fn Registers.control(edit self, instruction: Instruction) {
  claim @value == old @value and @code == old @code
  claim if scripts.control(instruction, (old self).state(0, 0, :anything)) is some(next) {
    @at == next.at and @counters == next.counters
  }

  match instruction {
    :switch(targets) => @at = targets[@value.whole_number()]
    :jump(target) => @at = target
    :set(counter) => @counters[counter] = @value.whole_number()
    :next(counter, exit) => if @counters[counter] == 0 {
      @at = exit
    } else {
      @counters[counter] -= 1
    }
    else => panic("this instruction belongs in the other routine")
  }
}

// Changes each series' counter from its samples in the report to its samples in this packet.
fn Registers.narrow(edit self, series: [Counter], first: Int, count: Int) {
  spec low = series.first() else 0
  spec high = low + series.size
  claim @at == old @at and @value == old @value
  claim if scripts.are_consecutive(series, old @counters.size) {
    succeeds == scripts.is_window(first, count, (old @counters)[low..high].sum())
      and @counters == scripts.narrowed(old @counters, low, high, first, count)
  }

  var start = 0
  for done, counter in series {
    invariant if scripts.are_consecutive(series, old @counters.size) {
      start == (old @counters)[low..low + done].sum()
        and @counters == scripts.narrowed(old @counters, low, low + done, first, count)
    }

    end = start + @counters[counter]
    @counters[counter] = max(min(end, first + count) - max(start, first), 0)
    start = end
  }

  // Only a report with no samples has an empty packet.
  if first + count > start or count == 0 and start > 0 { fail Damage.bad_window }
}

data Input { row: Bits, at: Size = 0 }

fn Input.get(edit self, width: Int) -> Int {
  claim @row == old @row and fails == (width > @row.size - old @at)
  claim if succeeds {
    width >= 0 and @at == old @at + width and result == bits.value_of(@row[old @at..@at])
  }

  if width > @row.size - @at { fail Damage.truncated }
  @at += width
  bits.to_number(@row[@at - width..@at])
}

// Reads the change that follows a flag of 1, and returns the reading's own code.
fn Input.get_change(edit self, scale: Scale, change: Change, base: Code?) -> Code {
  spec end = old @at + change.width()
  claim @row == old @row
  claim succeeds
    == (end <= @row.size
      and base is some(known)
      and change.decode(scale, bits.value_of(@row[old @at..end]), known) is not none)
  claim if succeeds {
    @at == end
      and base is some(known)
      and result == known + change.low + bits.value_of(@row[old @at..end])
  }

  earlier = base else fail Damage.no_base
  sent = @get(change.width())
  if sent > change.high - change.low { fail Damage.unused_code }
  change.decode(scale, sent, earlier) else fail Damage.out_of_range
}

fn Input.has_only_padding(self) -> Bool { @row.size - @at < 8 and not @row[@at..].has(true) }
