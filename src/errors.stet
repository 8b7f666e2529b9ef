// Why a header is refused. No message repeats a value from the header, so they're safe to log.

import ./shapes { ValueShape }
import ./values { Name }

pub type Problem =
  // The text is malformed.
  | expected_key
  | expected_value
  | expected_digit
  | too_many_digits
  | invalid_flag
  | unclosed_string
  | invalid_escape
  | unprintable
  | invalid_date
  | invalid_byte_sequence
  | invalid_display_string
  | unclosed_display_string
  | unclosed_inner_list
  | expected_space
  | expected_comma
  | expected_end
  // It doesn't have the declared shape.
  | wrong_type(ValueShape)
  | out_of_range(ValueShape)
  | expected_inner_list
  | missing(Name)
  // When writing, a key is among the declared ones though the shape doesn't have it, or the
  // reverse.
  | undeclared
  | not_unknown

Problem is Shown {
  fn text(self) -> Text {
    match self {
      :expected_key => "expected a key, in lower case"
      :expected_value => "expected a value"
      :expected_digit => "expected a digit"
      :too_many_digits =>
        "an integer has at most 15 digits, and a decimal 12 before its point and 3 after"
      :invalid_flag => "a flag is ?0 or ?1"
      :unclosed_string => "the string has no closing quote"
      :invalid_escape => "only a quote or a backslash can follow a backslash"
      :unprintable => "a string can hold only printable ASCII"
      :invalid_date => "a date is a whole number of seconds, with at most 15 digits"
      :invalid_byte_sequence => "a byte sequence is standard base64 between colons"
      :invalid_display_string =>
        "a display string is printable ASCII in quotes, with UTF-8 escaped in lower-case hex"
      :unclosed_display_string => "the display string has no closing quote"
      :unclosed_inner_list => "the inner list has no closing parenthesis"
      :expected_space => "expected a space or a closing parenthesis"
      :expected_comma => "expected a comma"
      :expected_end => "expected the end of the header"
      :wrong_type(shape) => "expected {shape}"
      :out_of_range(shape) => "out of range: expected {shape}"
      :expected_inner_list => "expected an inner list, in parentheses"
      :missing(key) => "{key} is required"
      :undeclared => "the shape doesn't declare this key"
      :not_unknown => "the shape declares this key, but it's among the unknown ones"
    }
  }
}

// A problem at a byte offset in the line that's being read. The reader and the grammar both fail
// with one, and it becomes a ReadError once the line's number is known.
pub data Fault { at: Size, problem: Problem }

// Both numbers count from 1, and the column counts bytes.
pub data ReadError { line: Int, column: Int, problem: Problem }

// Whether the error is at one of the header's bytes, or just past the end of a line.
pub spec fn ReadError.points_into(self, lines: [Str]) -> Bool {
  if lines.size == 0 { return @line == 1 and @column == 1 }
  1 <= @line <= lines.size and 1 <= @column <= lines[@line - 1].size + 1
}

ReadError is Shown {
  fn text(self) -> Text { "line {@line}, column {@column}: {@problem}" }
}

// The path leads to the part that doesn't fit, as in `regions[0];weight`. It's empty if that's the
// header as a whole.
pub data WriteError { path: Text, problem: Problem }

WriteError is Shown {
  fn text(self) -> Text {
    if @path.is_empty() { "{@problem}" } else { "{@path}: {@problem}" }
  }
}
