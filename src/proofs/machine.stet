// The machine keeps in step with every script that its routine follows and its input matches.
part of machine

// `loaded` counts an entry that's on its way to the bits, and a State doesn't yet.
spec fn Registers.state(self, piece: Int, loaded: Int, due: Due) -> State {
  moved = if due is :encode | :put { loaded - 1 } else { loaded }
  State { at: @at, value: @value, counters: @counters, piece, moved, due }
}

spec fn due_after(instruction: Instruction) -> Due {
  match instruction {
    :load(_) => :encode
    :encode(_) => :put
    :get(_) | :get_change(_, _) => :decode
    :decode(_) => :store
    else => :anything
  }
}

// Whether the registers hold the entry that's on its way, if there is one.
spec fn holds_entry(script: Script, state: State, code: Int) -> Bool {
  piece = script.piece(state.piece)
  0 <= state.piece <= script.samples.size + 1
    and 0 <= state.moved <= piece.size
    and match state.due {
      :encode | :store => state.moved < piece.size and state.value == piece[state.moved].value
      :put | :decode => state.moved < piece.size and code == piece[state.moved].code()
      :anything | :window | :verify => true
    }
}

// Whether the bases are those of the piece before this one, and of this one's first `count`
// entries.
spec fn has_bases(script: Script, piece: Int, count: Int, bases: Bases) -> Bool {
  opaque
  0 <= count <= script.piece(piece).size
    and are_bases_of(bases.before, script.piece_before(piece))
    and are_bases_of(bases.current, script.piece(piece)[..count])
}

spec fn are_bases_of(codes: Map<Slot, Code>, row: [Entry]) -> Bool {
  every slot: Slot { codes.get(slot) == valid.base_in(row, slot) }
}

spec fn has_forms(sample: Sample, row: [Entry], before: [Entry]) -> Bool {
  sample.in_full == valid.bits_of(row, []) and sample.following() == valid.bits_of(row, before)
}

spec fn has_pieces(script: Script, pieces: [Sample]) -> Bool {
  opaque
  every at, piece in pieces { has_forms(piece, script.piece(at), script.piece_before(at)) }
}

// What `pack` has written so far.
spec data Packed { code: Int, pieces: List<Sample>, row: Sample, bases: Bases }

spec fn has_packed(script: Script, state: State, done: Packed) -> Bool {
  holds_entry(script, state, done.code)
    and state.due is :anything | :encode | :put
    and done.pieces.size == state.piece
    and has_pieces(script, done.pieces)
    and has_row(script, state.piece, state.moved, done.row, done.bases)
}

// Whether the row and the bases are those of a piece's first `count` entries.
spec fn has_row(script: Script, piece: Int, count: Int, row: Sample, bases: Bases) -> Bool {
  opaque
  0 <= count <= script.piece(piece).size
    and has_forms(row, script.piece(piece)[..count], script.piece_before(piece))
    and has_bases(script, piece, count, bases)
}

// Whether a `put` has added `code` to the row, and to the bases if it has a change.
spec fn is_put(instruction: Instruction, done: Packed, row: Sample, bases: Bases) -> Bool {
  match instruction {
    :put(width) => {
      plain = bits.digits(done.code, width)
      identical(bases, done.bases) and has_added(done.row, plain, plain, row)
    }
    :put_change(scale, change) => {
      code = Code.of(done.code) else return false
      full = bits.digits(0, 1) + bits.digits(code, scale.width())
      following = if change.encode(scale, code, done.bases.of(change)) is some(sent) {
        bits.digits(1, 1) + bits.digits(sent, change.width())
      } else {
        full
      }

      is_kept(done.bases, change, scale, code, bases) and has_added(done.row, full, following, row)
    }
    else => false
  }
}

spec fn has_added(earlier: Sample, full: [Bool], following: [Bool], row: Sample) -> Bool {
  row.in_full == earlier.in_full + full and row.following() == earlier.following() + following
}

spec fn is_kept(earlier: Bases, change: Change, scale: Scale, code: Int, bases: Bases) -> Bool {
  identical(bases.before, earlier.before) and every slot: Slot {
    if slot == change.slot and Code.of(code) is some(kept) and scale.is_real(kept) {
      bases.current.get(slot) == kept
    } else {
      bases.current.get(slot) == earlier.current.get(slot)
    }
  }
}

// Whether a `cut` has ended this piece for the bases.
spec fn has_ended(earlier: Bases, piece: Int, bases: Bases) -> Bool {
  bases.current.size == 0
    and identical(bases.before, if piece > 0 { earlier.current } else { earlier.before })
}

proof fn entry_is_packed(
  program: Routine,
  record: Record,
  state: State,
  done: Packed,
  row: Sample,
  bases: Bases,
) {
  require is_packing(program, record, state, done) and 0 <= state.at < program.code.size
  require is_put(program.code[state.at], done, row, bases)
  claim every script: Script {
    if packs(program, script, record) { has_row(script, state.piece, state.moved + 1, row, bases) }
  } by {
    packing_goes_on(program, record, state, done)
    piece = script.piece(state.piece)
    prove state.due is :put and state.moved < piece.size
    entry = piece[state.moved]
    prove scripts.puts(program.code[state.at], entry.scale, entry.change)
      and done.code == entry.code()
    prove piece[..state.moved + 1][..state.moved] == piece[..state.moved]
    prove has_bases(script, state.piece, state.moved + 1, bases)
    prove row.in_full == done.row.in_full + entry.bits([])
    prove row.following() == done.row.following() + entry.bits(script.piece_before(state.piece))
  }
}

proof fn piece_is_packed(
  program: Routine,
  record: Record,
  state: State,
  done: Packed,
  pieces: [Sample],
  bases: Bases,
) {
  require is_packing(program, record, state, done) and program.code.get(state.at) is some(:cut)
  require pieces == done.pieces + [done.row] and has_ended(done.bases, state.piece, bases)
  claim every script: Script {
    if packs(program, script, record) {
      has_pieces(script, pieces) and has_row(script, state.piece + 1, 0, Sample {}, bases)
    }
  } by {
    packing_goes_on(program, record, state, done)
  }
}

// What `split` needs and gives, in the script's terms.
proof fn samples_are_ready(program: Routine, record: Record, pieces: [Sample]) {
  require pieces.size > 0

  spec samples = pieces[1..]
  claim every script: Script {
    if packs(program, script, record)
        and pieces.size == script.samples.size + 1
        and has_pieces(script, pieces) {
      pieces[0].in_full == valid.bits_of(script.context, [])
        and samples.map(sample => sample.in_full.size) == valid.sizes_of(script.samples)
        and samples.map(sample => sample.following().size)
          == valid.following_sizes_of(script.samples)
        and every sent: List<List<u8>>, windows: List<Window> {
          if script.frame.shares_out(sent, windows, pieces[0].in_full, samples) {
            script.is_shared_out(sent, windows)
          }
        }
    }
  } by {
    prove every end in 0..=samples.size {
      every first in 0..=end {
        packets.as_sent(samples[first..end]) == valid.bits_of_each(script.samples[first..end])
      }
    }
  }
}

spec fn is_packing(program: Routine, record: Record, state: State, done: Packed) -> Bool {
  opaque
  every script: Script {
    if packs(program, script, record) {
      script.finishes(program.code, state) and has_packed(script, state, done)
    }
  }
}

// Whether the registers suit a `put`, or an instruction that isn't just for packing.
spec fn can_run(instruction: Instruction, state: State, code: Int) -> Bool {
  match instruction {
    :load(_) | :encode(_) | :cut | :send(_) => true
    :put(width) => 0 <= width <= 63 and 0 <= code < 1 << width
    :put_change(scale, _) => 0 <= code <= scale.last_code()
    else => scripts.control(instruction, state) is not none
  }
}

proof fn packing_goes_on(program: Routine, record: Record, state: State, done: Packed) {
  require is_packing(program, record, state, done) and 0 <= state.at < program.code.size
  claim if any script: Script { packs(program, script, record) } {
    can_run(program.code[state.at], state, done.code)
  }

  claim every script: Script {
    if packs(program, script, record) {
      has_packed(script, state, done)
        and (script.ends_with(program.code[state.at], state)
          or script.step(program.code[state.at], state) is some(next)
            and script.finishes(program.code, next))
    }
  }
}

// What `unpack` has decoded so far, and the bit that it's at.
spec data Unpacked {
  code: Int,
  row: Bits,
  at: Int,
  first: Int,
  pieces: List<Values>,
  values: Values,
  bases: Bases,
}

// Where a piece starts in its packet.
spec fn start_of(script: Script, piece: Int) -> Int {
  if not (1 <= piece <= script.samples.size + 1) { return 0 }
  valid.bit_count(script.context)
    + script.frame.first_width
    + script.frame.count_width
    + packets.joined(valid.bits_of_each(script.samples)[..piece - 1]).size
}

// Where a piece's first `count` entries end in its packet.
spec fn place_of(script: Script, piece: Int, count: Int) -> Int {
  require 0 <= count <= script.piece(piece).size

  start_of(script, piece)
    + valid.bits_of(script.piece(piece)[..count], script.piece_before(piece)).size
}

spec fn has_unpacked(script: Script, packet: [u8], state: State, done: Unpacked) -> Bool {
  piece = script.piece(state.piece)
  entries_read = if state.due is :decode | :store { state.moved + 1 } else { state.moved }
  holds_entry(script, state, done.code)
    and state.due is :anything | :decode | :store | :window | :verify
    and done.row
      == bits.bits_in(if state.due is :verify { packet } else { script.frame.body_of(packet) })
    and done.pieces.size == state.piece
    and (every at, values in done.pieces { values == valid.values_of(script.piece(at)) })
    and done.values == valid.values_of(piece[..state.moved])
    and has_bases(script, state.piece, entries_read, done.bases)
    and if state.due is :window {
      state.piece == 1 and state.moved == 0 and done.at == valid.bit_count(script.context)
    } else {
      done.at == place_of(script, state.piece, entries_read)
        and (state.piece == 0 or done.first == script.first)
    }
}

spec fn is_unpacking(program: Routine, packet: [u8], state: State, done: Unpacked) -> Bool {
  opaque
  every script: Script {
    if unpacks(program, script, packet) {
      script.finishes(program.code, state) and has_unpacked(script, packet, state, done)
    }
  }
}

spec fn has_bits(row: [Bool], at: Int, part: [Bool]) -> Bool {
  0 <= at and at + part.size <= row.size and row[at..at + part.size] == part
}

spec fn has_number(row: [Bool], at: Int, width: Int, number: Int) -> Bool {
  0 <= at <= at + width <= row.size and bits.value_of(row[at..at + width]) == number
}

proof fn has_both(row: [Bool], at: Int, front: [Bool], back: [Bool]) {
  require has_bits(row, at, front + back)
  claim has_bits(row, at, front) and has_bits(row, at + front.size, back)
}

proof fn has_digits(row: [Bool], at: Int, width: Int, number: Int) {
  require width >= 0 and 0 <= number < 1 << width and has_bits(row, at, bits.digits(number, width))
  claim has_number(row, at, width, number)
}

// Whether a row has an entry's code at this place, or its flag and then its code or its change.
spec fn has_codes(row: [Bool], at: Int, entry: Entry, before: [Entry]) -> Bool {
  change = entry.change else return has_number(row, at, entry.scale.width(), entry.code())
  if entry.change_code(before) is some(sent) {
    has_number(row, at, 1, 1) and has_number(row, at + 1, change.width(), sent)
  } else {
    has_number(row, at, 1, 0) and has_number(row, at + 1, entry.scale.width(), entry.code())
  }
}

proof fn codes_read_back(row: [Bool], at: Int, entry: Entry, before: [Entry]) {
  require has_bits(row, at, entry.bits(before))
  claim has_codes(row, at, entry, before)

  change = entry.change else return has_digits(row, at, entry.scale.width(), entry.code())
  (flag, width, code) = if entry.change_code(before) is some(sent) {
    (1, change.width(), sent)
  } else {
    (0, entry.scale.width(), entry.code())
  }

  // The flag reads back, and so does the code after it.
  has_digits(row, at, 1, flag)
  has_digits(row, at + 1, width, code)
}

proof fn has_entry(row: [Bool], at: Int, piece: [Entry], before: [Entry], index: Int) {
  require has_bits(row, at, valid.bits_of(piece, before)) and 0 <= index < piece.size
  claim has_codes(row, at + valid.bits_of(piece[..index], before).size, piece[index], before)
  decreases piece.size

  front = piece[..piece.size - 1]
  last = piece[piece.size - 1]
  if index < front.size {
    has_entry(row, at, front, before, index)
  } else {
    codes_read_back(row, at + valid.bits_of(front, before).size, last, before)
  }
}

proof fn has_sample(row: [Bool], at: Int, samples: [Bits], index: Int) {
  require has_bits(row, at, packets.joined(samples)) and 0 <= index < samples.size
  claim has_bits(row, at + packets.joined(samples[..index]).size, samples[index])
  decreases samples.size

  front = samples[..samples.size - 1]
  if index < front.size { has_sample(row, at, front, index) }
}

// Whether a row has a script's numbering in its place, and only padding after its last sample.
spec fn has_framing(row: [Bool], script: Script) -> Bool {
  frame = script.frame
  header = valid.bit_count(script.context)
  end = start_of(script, script.samples.size + 1)
  has_number(row, header, frame.first_width, script.first)
    and has_number(row, header + frame.first_width, frame.count_width, script.samples.size)
    and 0 <= end <= row.size < end + 8
    and not row[end..].has(true)
}

proof fn has_piece(script: Script, packet: [u8], piece: Int) {
  spec context = valid.bits_of(script.context, [])
  spec samples = valid.bits_of_each(script.samples)
  spec row = bits.bits_in(script.frame.body_of(packet))

  require script.frame.carries(packet, context, script.first, samples)

  claim has_framing(row, script)
  claim if 0 <= piece <= samples.size {
    has_bits(
      row,
      start_of(script, piece),
      valid.bits_of(script.piece(piece), script.piece_before(piece)),
    )
  }

  first = bits.digits(script.first, script.frame.first_width)
  count = bits.digits(samples.size, script.frame.count_width)
  has_both(row, 0, context + first + count, packets.joined(samples))
  has_digits(row, context.size, first.size, script.first)
  if 1 <= piece <= samples.size {
    has_sample(row, context.size + first.size + count.size, samples, piece - 1)
  }
}

// Whether a row has the entry that comes next, if there is one, where the machine will look for it.
spec fn has_next_entry(row: [Bool], script: Script, state: State) -> Bool {
  piece = script.piece(state.piece)
  if piece.get(state.moved) is some(entry) {
    has_codes(
      row,
      place_of(script, state.piece, state.moved),
      entry,
      script.piece_before(state.piece),
    )
  } else {
    true
  }
}

proof fn unpacking_goes_on(program: Routine, packet: [u8], state: State, done: Unpacked) {
  require is_unpacking(program, packet, state, done) and 0 <= state.at < program.code.size
  claim every script: Script {
    if unpacks(program, script, packet) {
      row = bits.bits_in(script.frame.body_of(packet))
      has_unpacked(script, packet, state, done)
        and has_framing(row, script)
        and has_next_entry(row, script, state)
        and (script.ends_with(program.code[state.at], state)
          or script.step(program.code[state.at], state) is some(next)
            and script.finishes(program.code, next))
    }
  } by {
    unfold is_unpacking(program, packet, state, done)
    has_piece(script, packet, state.piece)
    if state.moved < script.piece(state.piece).size {
      has_entry(
        bits.bits_in(script.frame.body_of(packet)),
        start_of(script, state.piece),
        script.piece(state.piece),
        script.piece_before(state.piece),
        state.moved,
      )
    }
  }
}

proof fn code_is_unpacked(
  program: Routine,
  packet: [u8],
  state: State,
  done: Unpacked,
  width: Int,
) {
  require is_unpacking(program, packet, state, done)
  require program.code.get(state.at) == Instruction.get(width)
  claim every script: Script {
    if unpacks(program, script, packet) {
      has_bases(script, state.piece, state.moved + 1, done.bases)
        and done.at + width == place_of(script, state.piece, state.moved + 1)
    }
  }

  unpacking_goes_on(program, packet, state, done)
}

proof fn piece_is_unpacked(
  program: Routine,
  packet: [u8],
  state: State,
  done: Unpacked,
  bases: Bases,
) {
  require is_unpacking(program, packet, state, done) and program.code.get(state.at) is some(:cut)
  require has_ended(done.bases, state.piece, bases)
  claim every script: Script {
    if unpacks(program, script, packet) {
      has_bases(script, state.piece + 1, 0, bases)
        and done.at
          == if state.piece == 0 {
            valid.bit_count(script.context)
          } else {
            place_of(script, state.piece + 1, 0)
          }
    }
  }

  unpacking_goes_on(program, packet, state, done)
}

// Whether a flag comes next, and then a code or a change that isn't damaged.
spec fn can_get(scale: Scale, change: Change, done: Unpacked) -> Bool {
  start = done.at + 1
  if has_number(done.row, done.at, 1, 1) {
    start + change.width() <= done.row.size
      and done.bases.of(change) is some(base)
      and change.decode(scale, bits.value_of(done.row[start..start + change.width()]), base)
        is not none
  } else {
    start + scale.width() <= done.row.size
  }
}

proof fn reading_is_there(
  program: Routine,
  packet: [u8],
  state: State,
  done: Unpacked,
  scale: Scale,
  change: Change,
) {
  require is_unpacking(program, packet, state, done)
  require program.code.get(state.at) == Instruction.get_change(scale, change)
  claim every script: Script {
    if unpacks(program, script, packet) { can_get(scale, change, done) }
  }

  unpacking_goes_on(program, packet, state, done)
}

// Whether a `get` has read a flag and then a change or a code, up to bit `end`, and found `code`.
spec fn is_got(scale: Scale, change: Change, done: Unpacked, code: Int, end: Int) -> Bool {
  if has_number(done.row, done.at, 1, 1) {
    end == done.at + 1 + change.width()
      and end <= done.row.size
      and done.bases.of(change) is some(base)
      and code == base + change.low + bits.value_of(done.row[done.at + 1..end])
  } else {
    end == done.at + 1 + scale.width() and has_number(done.row, done.at + 1, scale.width(), code)
  }
}

proof fn reading_is_unpacked(
  program: Routine,
  packet: [u8],
  state: State,
  done: Unpacked,
  code: Int,
  end: Int,
  bases: Bases,
) {
  require is_unpacking(program, packet, state, done)
  require program.code.get(state.at) is some(:get_change(scale, change))
    and is_got(scale, change, done, code, end)
    and is_kept(done.bases, change, scale, code, bases)
  claim is_unpacking(
    program,
    packet,
    State { ..state, at: state.at + 1, due: :decode },
    Unpacked { ..done, code, at: end, bases },
  )

  unpacking_goes_on(program, packet, state, done)
  prove every script: Script {
    if unpacks(program, script, packet) {
      piece = script.piece(state.piece)
      state.due is :anything
        and state.moved < piece.size
        and code == piece[state.moved].code()
        and end == place_of(script, state.piece, state.moved + 1)
        and has_bases(script, state.piece, state.moved + 1, bases)
    }
  }
}
