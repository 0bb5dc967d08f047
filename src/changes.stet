// How a reading is sent as a change from its base, which is the same reading in the sample before.
//
// This works on codes, so every difference here is a number of the reading's steps.
import ./scale { Code, Scale, Scaled }

// Each reading with `change` has a slot of its own for its base.
pub type Slot = Size

pub data Change { slot: Slot, low: Scaled, high: Scaled } where low <= high

// The flag is 1 if a change follows, and 0 if the reading's own code does.
pub const flag_width = 1

// Returns the fewest bits that hold the code of every change.
pub fn Change.width(self) -> Int {
  claim 0 <= result <= 61 and @high - @low < 1 << result
  claim result == 0 or @high - @low >= 1 << (result - 1)

  (@high - @low).bit_width()
}

// Whether a reading's change, if it has one, is shorter than its own code.
pub fn saves_bits(change: Change?, scale: Scale) -> Bool {
  if change is some(allowed) { allowed.width() < scale.width() } else { true }
}

// Returns the code of the change from `base` to `code`, or none if the reading is sent in full.
pub fn Change.encode(self, scale: Scale, code: Code, base: Code?) -> Code? {
  claim (result is not none)
    == (scale.is_real(code) and base is some(earlier) and @low <= code - earlier <= @high)
  claim if result is some(sent) and base is some(earlier) {
    sent <= @high - @low and @decode(scale, sent, earlier) == code
  }

  steps = code - try base
  if scale.is_real(code) and @low <= steps <= @high { steps - @low } else { none }
}

// Returns the reading's code, or none if this change is unused or leads outside the range.
pub fn Change.decode(self, scale: Scale, sent: Int, base: Code) -> Code? {
  // A change never makes a reading missing, or puts it out of range.
  claim if result is some(code) { scale.decode(code) is some(:number(_)) }

  if not (0 <= sent <= @high - @low) { return none }
  code = base + @low + sent
  if scale.is_real(code) { code } else { none }
}

// The codes of the real readings in the sample before, and in this one so far.
pub data Bases { before: Map<Slot, Code> = Map(), current: Map<Slot, Code> = Map() }

pub fn Bases.of(self, change: Change) -> Code? { @before.get(change.slot) }

pub fn Bases.keep(edit self, change: Change, scale: Scale, code: Int) {
  if scale.is_real(code) { @current[change.slot] = code }
}

// Ends the context or a sample. A reading that the sample didn't have is left with no base. No slot
// is in two repeats, so that includes all of the next repeat's.
pub fn Bases.end_piece(edit self, is_sample: Bool) {
  if is_sample { swap(edit @before, edit @current) }
  @current.clear()
}
