// What it means for a routine to follow a script: to move just the script's values, in order, each
// by its own scale. Only claims use this. The compiler proves that its routines follow the script
// of every valid report, and the machine proves what comes out when they do.
import ./changes { Change }
import ./occupancy
import ./packets { Frame, Window }
import ./routine { Counter, Direction, Instruction, Routine }
import ./scale { Scale, Value }
import ./valid { Entry }

// One run of a routine. For packing, `samples` has all of a report's. For unpacking, it has one
// packet's, which start at number `first`.
pub spec data Script {
  direction: Direction,
  frame: Frame,
  context: List<Entry>,
  first: Int,
  samples: List<List<Entry>>,
}

// The first piece is the context, and the others are samples.
pub spec fn Script.piece(self, index: Int) -> [Entry] {
  if index == 0 { @context } else if 1 <= index <= @samples.size { @samples[index - 1] } else { [] }
}

// The sample that a piece's changes are taken from.
pub spec fn Script.piece_before(self, index: Int) -> [Entry] {
  valid.row_before(@samples, index - 1)
}

pub spec fn Script.has_values(self, context: [Value], samples: [List<Value>]) -> Bool {
  context == valid.values_of(@context) and samples == valid.values_of_each(@samples)
}

// Whether these packets each have the script's context, and share out its samples.
pub spec fn Script.is_sent_as(self, sent: [List<u8>]) -> Bool {
  sent.size <= occupancy.packet_count(valid.sizes_of(@samples), @frame.room)
    and any windows: List<Window> { @is_shared_out(sent, windows) }
}

// A packet's bits come from the context and its own samples, and from no other.
pub spec fn Script.is_shared_out(self, sent: [List<u8>], windows: [Window]) -> Bool {
  sent.size == windows.size
    and packets.tiles(windows, @samples.size)
    and every at, window in windows {
      @frame.carries(
        sent[at],
        valid.bits_of(@context, []),
        window.first,
        valid.bits_of_each(@samples[window.first..window.end]),
      )
    }
}

// What the next instruction has to be.
pub spec type Due = anything | encode | put | decode | store | window | verify

// The machine's registers, and how far the script has got: `moved` entries into a piece.
pub spec data State {
  at: Int = 0,
  value: Value = :missing,
  counters: List<Int>,
  piece: Int = 0,
  moved: Int = 0,
  due: Due = :anything,
}

pub spec fn zeros(count: Int) -> [Int] { range_list(0, count).map(_ => 0) }

pub spec fn Script.is_followed_by(self, routine: Routine) -> Bool {
  due: Due = if @direction is :unpack and @frame.seed is not none { :verify } else { :anything }
  @finishes(routine.code, State { counters: zeros(routine.counter_count), due })
}

pub spec data Steps { count: Int }

pub spec fn Script.finishes(self, code: [Instruction], state: State) -> Bool {
  opaque
  any steps: Steps { @finishes_in(code, state, steps) }
}

spec fn Script.finishes_in(self, code: [Instruction], state: State, steps: Steps) -> Bool {
  decreases steps.count

  if steps.count <= 0 or not (0 <= state.at < code.size) { return false }
  if @ends_with(code[state.at], state) { return true }
  @step(code[state.at], state) is some(next)
    and @finishes_in(code, next, Steps { count: steps.count - 1 })
}

pub spec fn Script.ends_with(self, instruction: Instruction, state: State) -> Bool {
  state.due is :anything and state.piece == @samples.size + 1 and match instruction {
    :send(frame) => @direction is :pack and frame == @frame
    :end(packet_bytes) => @direction is :unpack and packet_bytes == @frame.packet_bytes
    else => false
  }
}

// Returns none if the instruction departs from the script.
pub spec fn Script.step(self, instruction: Instruction, state: State) -> State? {
  next = State { ..state, at: state.at + 1 }
  match instruction {
    :load(_) | :encode(_) | :put(_) | :put_change(_, _) => @transfer(instruction, next)
    :get(_) | :get_change(_, _) | :decode(_) | :store(_) => @transfer(instruction, next)
    :switch(_) | :jump(_) | :set(_) | :next(_, _) => control(instruction, next)
    :cut => @cut(next)
    :verify(seed) => {
      if state.due is not :verify or @frame.seed != seed { return none }
      State { ..next, due: :anything }
    }
    :window(first_width, count_width, series) => {
      if first_width != @frame.first_width or count_width != @frame.count_width { return none }
      @window(series, next)
    }
    :send(_) | :end(_) => none
  }
}

spec fn Script.transfer(self, instruction: Instruction, state: State) -> State? {
  entry = try @piece(state.piece).get(state.moved)
  if not entry.scale.allows(entry.value) { return none }
  done = State { ..state, moved: state.moved + 1, due: :anything }
  match (state.due, instruction) {
    (:anything, :load(_)) if @direction is :pack => State {
      ..state,
      value: entry.value,
      due: :encode,
    }
    (:encode, :encode(scale)) if scale == entry.scale => State { ..state, due: :put }
    (:put, _) if puts(instruction, entry.scale, entry.change) => done
    (:anything, _)
      if @direction is :unpack and gets(instruction, entry.scale, entry.change) => State {
        ..state,
        due: :decode,
      }
    (:decode, :decode(scale)) if scale == entry.scale => State {
      ..state,
      value: entry.value,
      due: :store,
    }
    (:store, :store(_)) => done
    else => none
  }
}

pub spec fn puts(instruction: Instruction, scale: Scale, change: Change?) -> Bool {
  match instruction {
    :put(width) => change is none and width == scale.width()
    :put_change(used, allowed) => used == scale and change == allowed
    else => false
  }
}

pub spec fn gets(instruction: Instruction, scale: Scale, change: Change?) -> Bool {
  match instruction {
    :get(width) => change is none and width == scale.width()
    :get_change(used, allowed) => used == scale and change == allowed
    else => false
  }
}

pub spec fn control(instruction: Instruction, state: State) -> State? {
  if state.due is not :anything { return none }
  match (instruction, state.value) {
    (:switch(targets), :number(index)) if 0 <= index < targets.size => State {
      ..state,
      at: targets[index],
    }
    (:jump(target), _) => State { ..state, at: target }
    (:set(counter), :number(count)) if counter < state.counters.size => State {
      ..state,
      counters: state.counters.with_item_at(counter, count),
    }
    (:next(counter, exit), _) if counter < state.counters.size => {
      left = state.counters[counter]
      if left < 0 { return none }
      if left == 0 { return State { ..state, at: exit } }
      State { ..state, counters: state.counters.with_item_at(counter, left - 1) }
    }
    else => none
  }
}

spec fn Script.cut(self, state: State) -> State? {
  if state.due is not :anything or state.piece > @samples.size { return none }
  if state.moved != @piece(state.piece).size { return none }
  due: Due = if @direction is :unpack and state.piece == 0 { :window } else { :anything }
  State { ..state, piece: state.piece + 1, moved: 0, due }
}

spec fn Script.window(self, series: [Counter], state: State) -> State? {
  if state.due is not :window or not are_consecutive(series, state.counters.size) { return none }
  low = series.first() else 0
  high = low + series.size
  if not is_window(@first, @samples.size, state.counters[low..high].sum()) { return none }
  State {
    ..state,
    counters: narrowed(state.counters, low, high, @first, @samples.size),
    due: :anything,
  }
}

pub spec fn are_consecutive(series: [Counter], counter_count: Int) -> Bool {
  (series.first() else 0) + series.size <= counter_count
    and every at, counter in series { counter == series[0] + at }
}

// Whether a packet may have `count` of a report's `total` samples, from number `first` on.
pub spec fn is_window(first: Int, count: Int, total: Int) -> Bool {
  first + count <= total and (count != 0 or total <= 0)
}

// How many of the `size` samples from number `start` on are among the `count` from `first` on.
pub spec fn overlap(start: Int, size: Int, first: Int, count: Int) -> Int {
  max(min(start + size, first + count) - max(start, first), 0)
}

// Lowers the counters low..high from their series' samples in the report to those in the window.
pub spec fn narrowed(counters: [Int], low: Int, high: Int, first: Int, count: Int) -> [Int] {
  range_list(0, counters.size).map(at => {
    if 0 <= low <= at < high {
      overlap(counters[low..at].sum(), counters[at], first, count)
    } else {
      counters[at]
    }
  })
}

// A run that's at its last instruction, or finishes from the next one, finishes.
pub proof fn step_back(script: Script, code: [Instruction], state: State) {
  require 0 <= state.at < code.size
  require script.ends_with(code[state.at], state)
    or script.step(code[state.at], state) is some(next) and script.finishes(code, next)
  claim script.finishes(code, state)

  prove if script.ends_with(code[state.at], state) {
    script.finishes_in(code, state, Steps { count: 1 })
  }

  if script.step(code[state.at], state) is some(next) {
    prove every steps: Steps {
      if script.finishes_in(code, next, steps) {
        script.finishes_in(code, state, Steps { count: steps.count + 1 })
      }
    }
  }
}
