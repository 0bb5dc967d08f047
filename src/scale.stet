// How a value becomes a code of a few bits, and comes back.
//
// Every number here is a scaled integer: with three decimal places, 12.345 is 12345. The lowest
// value has code 0, and each step up adds 1. A missing reading has the code after the highest.
import decimal

// With no more digits than this, the distance between any two scaled integers fits in an Int.
pub const max_digits = 18
pub const max_scaled = Int(10).pow(max_digits) - 1

// All of the digits may come after the point, and decimal.Places allows no more.
pub const max_places: decimal.Places = max_digits

pub type Scaled = Int where -max_scaled <= it <= max_scaled
pub type Step = Int where 1 <= it <= max_scaled
pub type Code = Int where 0 <= it <= 2 * max_scaled + 1

// Returns none if the number is finer than `places`, or has too many digits there.
pub fn read_scaled(number: Str, places: decimal.Places) -> Scaled? {
  units = try decimal.read(number, places)
  Scaled.of(units)
}

pub type Value = number(Scaled) | missing

// For a tag, a flag or a count.
pub fn Value.whole_number(self) -> Int {
  :number(number) = self else panic("only a reading can be missing")
  number
}

pub data Scale { low: Scaled, high: Scaled, step: Step = 1, can_be_missing: Bool = false }
  where low <= high and (high - low) % step == 0

pub spec fn Scale.allows(self, value: Value) -> Bool {
  match value {
    :number(number) => @low <= number <= @high and (number - @low) % @step == 0
    :missing => @can_be_missing
  }
}

pub fn Scale.step_count(self) -> Code { (@high - @low) / @step }

pub fn Scale.last_code(self) -> Code {
  @step_count() + if @can_be_missing { 1 } else { 0 }
}

// Whether a code stands for a number.
pub fn Scale.is_real(self, code: Int) -> Bool {
  claim result == (@decode(code) is some(:number(_)))

  0 <= code <= @step_count()
}

// Returns the fewest bits that hold every code.
pub fn Scale.width(self) -> Int {
  claim 0 <= result <= 61 and @last_code() < 1 << result
  claim result == 0 or @last_code() >= 1 << (result - 1)

  @last_code().bit_width()
}

pub fn Scale.encode(self, value: Value) -> Code? {
  claim (result is not none) == @allows(value)
  claim if result is some(code) { code <= @last_code() and @decode(code) == value }

  match value {
    :number(number) => {
      if not (@low <= number <= @high) or (number - @low) % @step != 0 { return none }
      (number - @low) / @step
    }
    :missing => if @can_be_missing { @last_code() } else { none }
  }
}

// Returns none for a code that stands for nothing.
pub fn Scale.decode(self, code: Int) -> Value? {
  claim (result is not none) == (0 <= code <= @last_code())
  claim if result is some(value) { @allows(value) }

  if not (0 <= code <= @last_code()) { return none }
  if code > @step_count() { :missing } else { :number(@low + code * @step) }
}

// The code of a missing reading is never the code of a real one.
pub proof fn missing_is_distinct(scale: Scale, number: Scaled) {
  require scale.allows(:number(number))

  claim scale.encode(:number(number)) != scale.encode(:missing)
}

// No code up to the last is wasted on a value that another code stands for.
pub proof fn no_code_is_wasted(scale: Scale, code: Code) {
  claim if scale.decode(code) is some(value) { scale.encode(value) == code }
}
