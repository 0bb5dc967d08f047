part of machine

// `loaded` counts an entry that's on its way to the bits, and a State doesn't yet.
spec fn Registers.state(self, piece: Int, loaded: Int, due: Due) -> State {
  moved = if due is :encode | :put { loaded - 1 } else { loaded }
  State { at: @at, value: @value, counters: @counters, piece, moved, due }
}

spec fn due_after(instruction: Instruction) -> Due {
  match instruction {
    :load(_) => :encode
    :encode(_) => :put
    :get(_) => :decode
    :decode(_) => :store
    else => :anything
  }
}

// Whether the registers hold the entry that's on its way, if there is one.
spec fn holds_entry(script: Script, state: State, code: Int) -> Bool {
  piece = script.piece(state.piece)
  0 <= state.piece <= script.samples.size + 1
    and 0 <= state.moved <= piece.size
    and match state.due {
      :encode | :store => state.moved < piece.size and state.value == piece[state.moved].value
      :put | :decode => state.moved < piece.size and code == piece[state.moved].code()
      :anything | :window => true
    }
}

spec fn has_packed(script: Script, state: State, code: Int, pieces: [Bits], row: [Bool]) -> Bool {
  holds_entry(script, state, code)
    and state.due is :anything | :encode | :put
    and pieces.size == state.piece
    and (every at, piece in pieces { piece == valid.bits_of(script.piece(at)) })
    and row == valid.bits_of(script.piece(state.piece)[..state.moved])
}

spec fn is_packing(
  program: Routine,
  record: Record,
  state: State,
  code: Int,
  pieces: [Bits],
  row: [Bool],
) -> Bool {
  opaque
  every script: Script {
    if packs(program, script, record) {
      script.finishes(program.code, state) and has_packed(script, state, code, pieces, row)
    }
  }
}

proof fn packing_goes_on(
  program: Routine,
  record: Record,
  state: State,
  code: Int,
  pieces: [Bits],
  row: [Bool],
) {
  require is_packing(program, record, state, code, pieces, row)
    and 0 <= state.at < program.code.size
  claim every script: Script {
    if packs(program, script, record) {
      has_packed(script, state, code, pieces, row)
        and (script.ends_with(program.code[state.at], state)
          or script.step(program.code[state.at], state) is some(next)
            and script.finishes(program.code, next))
    }
  } by {
    unfold is_packing(program, record, state, code, pieces, row)
    scripts.one_step(script, program.code, state)
  }
}
