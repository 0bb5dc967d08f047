// A number that stands for a missing reading in JSON, in place of null. Packets know nothing of it.
import decimal
import json

const max_digits = 18

pub type FillValue { pub readonly typed: Text }

pub FillValue is Shown {
  fn text(self) -> Text { @typed }
}

pub FillValue is FromText {
  misfit = "must be a JSON number with no exponent and at most {max_digits} digits"

  fn read(typed: Str) -> FillValue? {
    if json.Number.of(typed) is none or typed.has('e') or typed.has('E') { return none }
    if typed.bytes.count(byte => byte.is_digit()) > max_digits { return none }
    FillValue { typed }
  }
}

// Whether a JSON number has exactly the fill's value, however it's spelled.
pub fn FillValue.matches(self, number: Str) -> Bool { exact_value(number) == exact_value(@typed) }

data Exact { is_negative: Bool, digits: Text, exponent: Int }

// decimal.read and json.Number.compare won't do, since they give up on a long exponent.
fn exact_value(number: Str) -> Exact {
  written = decimal.split(number) else panic("it's a JSON number")
  (digits, exponent) = written.significant()
  Exact { is_negative: written.is_negative and not digits.is_empty(), digits, exponent }
}
