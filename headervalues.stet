// Reads header values as typed items, lists or dictionaries, according to a declared shape, and
// writes each back in one canonical spelling.

pub module

import ./src/errors
import ./src/reader
import ./src/shapes
import ./src/values { max_fractional, max_integer }

// ## What's read and written

pub type Value = values.Value
pub type Integer = values.Integer
pub type Fractional = values.Fractional
pub type Thousandths = values.Thousandths
pub type Token = values.Token
pub type Printable = values.Printable

pub type ReadError = errors.ReadError
pub type Problem = errors.Problem

// ## Declaring a shape

pub type ValueShape = shapes.ValueShape

// An integer from `low` to `high`, both included.
pub fn integer(low: Integer = -max_integer, high: Integer = max_integer) -> ValueShape {
  require low <= high

  :integer(low, high)
}

// An exact decimal from `low` to `high`, both included. `1` is read as `1.0`.
pub fn decimal(low: Fractional = -max_fractional, high: Fractional = max_fractional) -> ValueShape {
  require low <= high

  :decimal(low, high)
}

// A bare word, such as `north`.
pub fn token() -> ValueShape { :token }

// Text in double quotes.
pub fn string() -> ValueShape { :string }

// `?1` or `?0`.
pub fn flag() -> ValueShape { :flag }

// Any of those five, for the caller to tell apart.
pub fn any_value() -> ValueShape { :anything }

// ## A header that's one item

pub type ItemHeader { value: ValueShape }

pub fn ItemHeader.new(value: ValueShape) -> ItemHeader { ItemHeader { value } }

pub fn ItemHeader.read(self, line: Str) -> Value fails ReadError {
  reader.read_item_header(line, @value)
}
