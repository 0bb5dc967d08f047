// A number that stands for a missing reading in JSON, in place of null. Packets know nothing of it.
import decimal
import json
import ./scale { Scaled, max_digits, max_places, read_scaled }
import ./schema { Reading, Schema, Shape }

// `scaled` has its value at each number of decimal places, since every reading is compared with it.
pub type FillValue { pub readonly typed: Text, scaled: List<Int?> }
  claim @scaled.size == max_places + 1
  claim every places, scaled in @scaled { scaled == decimal.read(@typed, places) }

pub FillValue is Shown {
  fn text(self) -> Text { @typed }
}

pub FillValue is FromText {
  misfit = "must be a JSON number with no exponent and at most {max_digits} digits"

  fn read(typed: Str) -> FillValue? {
    if json.Number.of(typed) is none or typed.has('e') or typed.has('E') { return none }
    if typed.bytes.count(byte => byte.is_digit()) > max_digits { return none }
    FillValue {
      typed,
      scaled: List.filled_by(max_places + 1, places => decimal.read(typed, places)),
    }
  }
}

// Whether a JSON number has exactly the fill's value, however it's spelled.
pub fn FillValue.matches(self, number: Str) -> Bool {
  exact_value(number) is some(value) and exact_value(@typed) == value
}

// Whether a real reading has exactly the fill's value.
pub fn FillValue.equals(self, real: Scaled, places: decimal.Places) -> Bool {
  claim result == (decimal.read(@typed, places) == real)

  @scaled[places] == real
}

data Exact { is_negative: Bool, digits: Text, exponent: Int }

// decimal.read and json.Number.compare won't do, since they give up on a long exponent.
fn exact_value(number: Str) -> Exact? {
  written = try decimal.split(number)
  (digits, exponent) = written.significant()
  Exact { is_negative: written.is_negative and not digits.is_empty(), digits, exponent }
}

// A fill mustn't be a real value of a reading that can be missing, or the two would look alike.
pub spec fn is_usable(fill: FillValue?, whole: Schema) -> Bool {
  given = fill else return true
  every report in whole.reports { given.suits(report.shape) }
}

spec fn FillValue.suits(self, shape: Shape) -> Bool {
  match shape {
    :reading(reading) => every real: Scaled {
      if reading.scale.allows(:missing) and reading.scale.allows(:number(real)) {
        decimal.read(@typed, reading.places) != real
      }
    }
    :group(fields) => every field in fields { @suits(field.shape) }
    :choice(cases) => every case in cases { @suits(case.shape) }
    :repeat(repeat) => @suits(repeat.item)
  }
}

// Returns the path of the first reading in which the fill could be either real or missing.
pub fn FillValue.find_clash(self, whole: Schema) -> Text? {
  claim (result is none) == is_usable(self, whole)

  for report in whole.reports {
    if @find_clash_in(report.shape, report.name) is some(found) { return found }
  }

  none
}

fn FillValue.find_clash_in(self, shape: Shape, path: Str) -> Text? {
  claim (result is none) == @suits(shape)

  match shape {
    :reading(reading) => if reading.scale.can_be_missing and @is_real_in(reading) { return path }
    :group(fields) => for field in fields {
      if @find_clash_in(field.shape, "{path}.{field.name}") is some(found) { return found }
    }
    :choice(cases) => for case in cases {
      if @find_clash_in(case.shape, "{path}.{case.name}") is some(found) { return found }
    }
    :repeat(repeat) => return @find_clash_in(repeat.item, path)
  }

  none
}

fn FillValue.is_real_in(self, reading: Reading) -> Bool {
  read_scaled(@typed, reading.places) is some(scaled)
    and reading.scale.encode(:number(scaled)) is not none
}

// Where a reading can be missing, no real value of it is written as the fill.
pub proof fn real_is_not_written_as_fill(fill: FillValue, reading: Reading, real: Scaled) {
  require fill.suits(:reading(reading))
  require reading.scale.can_be_missing and reading.scale.allows(:number(real))

  claim reading.number_text(real) != fill.typed
}
