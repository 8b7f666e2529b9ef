// What a header is declared to hold, and the rules for whether a value fits that.

import ./errors { Problem }
import ./values { Fractional, Integer, Thousandths, Value, max_fractional, max_integer }

// A range includes both of its ends.
pub type ValueShape =
  | integer(Integer, Integer)
  | decimal(Fractional, Fractional)
  | token
  | string
  | flag
  | anything

ValueShape is Shown {
  fn text(self) -> Text {
    match self {
      :integer(low, high) if low == -max_integer and high == max_integer => "an integer"
      :integer(low, high) => "an integer from {low} to {high}"
      :decimal(low, high) if low == -max_fractional and high == max_fractional => "a decimal"
      :decimal(low, high) => "a decimal from {Value.decimal(low)} to {Value.decimal(high)}"
      :token => "a bare token"
      :string => "a quoted string"
      :flag => "a flag"
      :anything => "any value"
    }
  }
}

// Fails unless the value has the declared type, and is in its range.
pub fn ValueShape.check(self, value: Value) fails Problem {
  is_in_range = match (self, value) {
    (:integer(low, high), :integer(number)) => low <= number <= high
    (:decimal(low, high), :decimal(number)) => low <= number <= high
    (:token, :token(_)) | (:string, :string(_)) | (:flag, :flag(_)) | (:anything, _) => true
    else => fail :wrong_type(self)
  }

  if not is_in_range { fail :out_of_range(self) }
}

// Returns what a value that was read stands for. People write `q=1` for `q=1.0`, and that can mean
// nothing else, so an integer is accepted where a decimal was declared.
pub fn ValueShape.accept(self, take value: Value) -> Value fails Problem {
  if self is :decimal(_, _) and value is :integer(whole) {
    value = :decimal(Fractional.of(Thousandths.units(whole * 1000)) else fail :out_of_range(self))
  }

  @check(value)
  value
}
