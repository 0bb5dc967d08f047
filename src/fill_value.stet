// A number that stands for a missing reading in JSON, in place of null. Packets know nothing of it.
import decimal
import json
import ./scale { Scaled, max_digits, max_places, read_scaled }
import ./schema { Reading, Schema, Shape }

// `typed` is what's written for a missing reading. `scaled` is what numbers are compared with: the
// fill as a scaled integer at each number of decimal places, or none where it can't be one.
pub type FillValue { pub readonly typed: Text, scaled: List<Scaled?> }
  claim @scaled.size == max_places + 1
  claim every places, scaled in @scaled { scaled == read_scaled(@typed, places) }

pub FillValue is Shown {
  fn text(self) -> Text { @typed }
}

pub FillValue is FromText {
  misfit = "must be a JSON number with no exponent and at most {max_digits} digits"

  fn read(typed: Str) -> FillValue? {
    if json.Number.of(typed) is none or typed.has('e') or typed.has('E') { return none }
    if typed.bytes.count(byte => byte.is_digit()) > max_digits { return none }
    FillValue {
      typed,
      scaled: List.filled_by(max_places + 1, places => read_scaled(typed, places)),
    }
  }
}

// Whether a real reading has exactly the fill's value.
pub fn FillValue.equals_scaled(self, real: Scaled, places: decimal.Places) -> Bool {
  claim result == (decimal.read(@typed, places) == real)

  @scaled[places] == real
}

// Whether a number in JSON has exactly the fill's value, however it's spelled.
pub fn FillValue.equals_json(self, number: Str) -> Bool {
  at_fewest_places(number) is some((real, places)) and @equals_scaled(real, places)
}

// Returns a number as a scaled integer, and its decimal places. Every fill can be given so.
// decimal.read and json.Number.compare won't do, since they give up on a long exponent.
fn at_fewest_places(number: Str) -> (Scaled, decimal.Places)? {
  written = try decimal.split(number)
  (digits, exponent) = written.significant()
  places = try decimal.Places.of(max(-exponent, 0))
  magnitude = if digits.is_empty() { 0 } else { try digits.to_int() }
  units = try decimal.from_digits(
    if written.is_negative { -magnitude } else { magnitude },
    exponent,
    places,
  )
  (try Scaled.of(units), places)
}

// A fill suits a schema unless it's a real value of a reading that can be missing, where the two
// would look alike. `unpack` may still refuse one that suits, as report_writer.ArrivedAsFill says.
pub spec fn suits_schema(fill: FillValue?, whole: Schema) -> Bool {
  given = fill else return true
  every report in whole.reports { given.suits(report.shape) }
}

spec fn FillValue.suits(self, shape: Shape) -> Bool {
  match shape {
    :reading(reading) => every real: Scaled {
      if reading.scale.allows(:missing) and reading.scale.allows(:number(real)) {
        decimal.read(@typed, reading.places) != real
      }
    }
    :group(fields) => every field in fields { @suits(field.shape) }
    :choice(cases) => every case in cases { @suits(case.shape) }
    :repeat(repeat) => @suits(repeat.item)
  }
}

// Returns the path of the first reading in which the fill could be either real or missing.
pub fn FillValue.find_unsuited_reading(self, whole: Schema) -> Text? {
  claim (result is none) == suits_schema(self, whole)

  for report in whole.reports {
    if @find_unsuited_in(report.shape, report.name) is some(found) { return found }
  }

  none
}

fn FillValue.find_unsuited_in(self, shape: Shape, path: Str) -> Text? {
  claim (result is none) == @suits(shape)

  match shape {
    :reading(reading) => if reading.scale.can_be_missing and @is_real_in(reading) { return path }
    :group(fields) => for field in fields {
      if @find_unsuited_in(field.shape, "{path}.{field.name}") is some(found) { return found }
    }
    :choice(cases) => for case in cases {
      if @find_unsuited_in(case.shape, "{path}.{case.name}") is some(found) { return found }
    }
    :repeat(repeat) => return @find_unsuited_in(repeat.item, path)
  }

  none
}

fn FillValue.is_real_in(self, reading: Reading) -> Bool {
  @scaled[reading.places] is some(scaled) and reading.scale.encode(:number(scaled)) is not none
}
