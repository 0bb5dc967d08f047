// The machine keeps in step with every script that its routine follows and its input matches.
part of machine

// `loaded` counts an entry that's on its way to the bits, and a State doesn't yet.
spec fn Registers.state(self, piece: Int, loaded: Int, due: Due) -> State {
  moved = if due is :encode | :put { loaded - 1 } else { loaded }
  State { at: @at, value: @value, counters: @counters, piece, moved, due }
}

spec fn due_after(instruction: Instruction) -> Due {
  match instruction {
    :load(_) => :encode
    :encode(_) => :put
    :get(_) => :decode
    :decode(_) => :store
    else => :anything
  }
}

// Whether the registers hold the entry that's on its way, if there is one.
spec fn holds_entry(script: Script, state: State, code: Int) -> Bool {
  piece = script.piece(state.piece)
  0 <= state.piece <= script.samples.size + 1
    and 0 <= state.moved <= piece.size
    and match state.due {
      :encode | :store => state.moved < piece.size and state.value == piece[state.moved].value
      :put | :decode => state.moved < piece.size and code == piece[state.moved].code()
      :anything | :window | :verify => true
    }
}

spec fn has_packed(script: Script, state: State, code: Int, pieces: [Sample], row: Sample) -> Bool {
  holds_entry(script, state, code)
    and state.due is :anything | :encode | :put
    and pieces.size == state.piece
    and (every at, piece in pieces { piece.in_full == valid.bits_of(script.piece(at)) })
    and row.in_full == valid.bits_of(script.piece(state.piece)[..state.moved])
}

spec fn is_packing(
  program: Routine,
  record: Record,
  state: State,
  code: Int,
  pieces: [Sample],
  row: Sample,
) -> Bool {
  opaque
  every script: Script {
    if packs(program, script, record) {
      script.finishes(program.code, state) and has_packed(script, state, code, pieces, row)
    }
  }
}

proof fn packing_goes_on(
  program: Routine,
  record: Record,
  state: State,
  code: Int,
  pieces: [Sample],
  row: Sample,
) {
  require is_packing(program, record, state, code, pieces, row)
    and 0 <= state.at < program.code.size
  claim every script: Script {
    if packs(program, script, record) {
      has_packed(script, state, code, pieces, row)
        and (script.ends_with(program.code[state.at], state)
          or script.step(program.code[state.at], state) is some(next)
            and script.finishes(program.code, next))
    }
  }
}

// What `unpack` has decoded so far, and the bit that it's at.
spec data Unpacked {
  code: Int,
  row: Bits,
  at: Int,
  first: Int,
  pieces: List<Values>,
  values: Values,
}

// Where a piece starts in its packet.
spec fn start_of(script: Script, piece: Int) -> Int {
  if not (1 <= piece <= script.samples.size + 1) { return 0 }
  valid.bit_count(script.context)
    + script.frame.first_width
    + script.frame.count_width
    + packets.joined(valid.bits_of_each(script.samples)[..piece - 1]).size
}

spec fn has_unpacked(script: Script, packet: [u8], state: State, done: Unpacked) -> Bool {
  piece = script.piece(state.piece)
  holds_entry(script, state, done.code)
    and state.due is :anything | :decode | :store | :window | :verify
    and done.row
      == bits.bits_in(if state.due is :verify { packet } else { script.frame.body_of(packet) })
    and done.pieces.size == state.piece
    and (every at, values in done.pieces { values == valid.values_of(script.piece(at)) })
    and done.values == valid.values_of(piece[..state.moved])
    and if state.due is :window {
      state.piece == 1 and state.moved == 0 and done.at == valid.bit_count(script.context)
    } else {
      entries_read = if state.due is :anything | :verify { state.moved } else { state.moved + 1 }
      done.at == start_of(script, state.piece) + valid.bit_count(piece[..entries_read])
        and (state.piece == 0 or done.first == script.first)
    }
}

spec fn is_unpacking(program: Routine, packet: [u8], state: State, done: Unpacked) -> Bool {
  opaque
  every script: Script {
    if unpacks(program, script, packet) {
      script.finishes(program.code, state) and has_unpacked(script, packet, state, done)
    }
  }
}

spec fn has_bits(row: [Bool], at: Int, part: [Bool]) -> Bool {
  0 <= at and at + part.size <= row.size and row[at..at + part.size] == part
}

spec fn has_number(row: [Bool], at: Int, width: Int, number: Int) -> Bool {
  0 <= at <= at + width <= row.size and bits.value_of(row[at..at + width]) == number
}

proof fn has_both(row: [Bool], at: Int, front: [Bool], back: [Bool]) {
  require has_bits(row, at, front + back)
  claim has_bits(row, at, front) and has_bits(row, at + front.size, back)
}

proof fn has_digits(row: [Bool], at: Int, width: Int, number: Int) {
  require width >= 0 and 0 <= number < 1 << width and has_bits(row, at, bits.digits(number, width))
  claim has_number(row, at, width, number)
}

proof fn has_entry(row: [Bool], at: Int, piece: [valid.Entry], index: Int) {
  require has_bits(row, at, valid.bits_of(piece)) and 0 <= index < piece.size
  claim has_number(
    row,
    at + valid.bit_count(piece[..index]),
    piece[index].scale.width(),
    piece[index].code(),
  )
  decreases piece.size

  front = piece[..piece.size - 1]
  last = piece[piece.size - 1]
  if index < front.size {
    has_entry(row, at, front, index)
  } else {
    has_digits(row, at + valid.bit_count(front), last.scale.width(), last.code())
  }
}

proof fn has_sample(row: [Bool], at: Int, samples: [Bits], index: Int) {
  require has_bits(row, at, packets.joined(samples)) and 0 <= index < samples.size
  claim has_bits(row, at + packets.joined(samples[..index]).size, samples[index])
  decreases samples.size

  front = samples[..samples.size - 1]
  if index < front.size { has_sample(row, at, front, index) }
}

// Whether a row has a script's numbering in its place, and only padding after its last sample.
spec fn has_framing(row: [Bool], script: Script) -> Bool {
  frame = script.frame
  header = valid.bit_count(script.context)
  end = start_of(script, script.samples.size + 1)
  has_number(row, header, frame.first_width, script.first)
    and has_number(row, header + frame.first_width, frame.count_width, script.samples.size)
    and 0 <= end <= row.size < end + 8
    and not row[end..].has(true)
}

proof fn has_piece(script: Script, packet: [u8], piece: Int) {
  spec context = valid.bits_of(script.context)
  spec samples = valid.bits_of_each(script.samples)
  spec row = bits.bits_in(script.frame.body_of(packet))

  require script.frame.carries(packet, context, script.first, samples)

  claim has_framing(row, script)
  claim if 0 <= piece <= samples.size {
    has_bits(row, start_of(script, piece), valid.bits_of(script.piece(piece)))
  }

  first = bits.digits(script.first, script.frame.first_width)
  count = bits.digits(samples.size, script.frame.count_width)
  has_both(row, 0, context + first + count, packets.joined(samples))
  has_digits(row, context.size, first.size, script.first)
  if 1 <= piece <= samples.size {
    has_sample(row, context.size + first.size + count.size, samples, piece - 1)
  }
}

// Whether a row has the entry that comes next, if there is one, where the machine will look for it.
spec fn has_next_entry(row: [Bool], script: Script, state: State) -> Bool {
  piece = script.piece(state.piece)
  if piece.get(state.moved) is some(entry) {
    has_number(
      row,
      start_of(script, state.piece) + valid.bit_count(piece[..state.moved]),
      entry.scale.width(),
      entry.code(),
    )
  } else {
    true
  }
}

proof fn unpacking_goes_on(program: Routine, packet: [u8], state: State, done: Unpacked) {
  require is_unpacking(program, packet, state, done) and 0 <= state.at < program.code.size
  claim every script: Script {
    if unpacks(program, script, packet) {
      row = bits.bits_in(script.frame.body_of(packet))
      has_unpacked(script, packet, state, done)
        and has_framing(row, script)
        and has_next_entry(row, script, state)
        and (script.ends_with(program.code[state.at], state)
          or script.step(program.code[state.at], state) is some(next)
            and script.finishes(program.code, next))
    }
  } by {
    unfold is_unpacking(program, packet, state, done)
    has_piece(script, packet, state.piece)
    if state.moved < script.piece(state.piece).size {
      has_entry(
        bits.bits_in(script.frame.body_of(packet)),
        start_of(script, state.piece),
        script.piece(state.piece),
        state.moved,
      )
    }
  }
}
