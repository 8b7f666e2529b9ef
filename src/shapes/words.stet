// How a message names the shape that was expected.

part of shapes

ValueShape is Shown {
  fn text(self) -> Text {
    :choice(choice) = self else return words_for(self)
    choice.alternatives.map(alternative => words_for(alternative)).join(" or ")
  }
}

fn words_for(shape: ValueShape) -> Text {
  require shape is not :choice(_)

  match shape {
    :integer(low, high) if low == -max_integer and high == max_integer => "an integer"
    :integer(low, high) => "an integer from {low} to {high}"
    :decimal(low, high) if low == -max_fractional and high == max_fractional => "a decimal"
    :decimal(low, high) => "a decimal from {Value.decimal(low)} to {Value.decimal(high)}"
    :token => "a bare token"
    :tokens([only]) => "the token {only}"
    :tokens(listed) => "one of the tokens ({listed.join(" ")})"
    :string => "a quoted string"
    :flag => "a flag"
    :date(low, high) if low == -max_integer and high == max_integer => "a date"
    :date(low, high) => "a date from {low} to {high}"
    :byte_sequence => "a byte sequence"
    :display_string => "a display string"
    :choice(_) => panic("choices aren't nested")
    :anything => "a single value"
  }
}
