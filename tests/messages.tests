// The words of each error, as a user would get them.

import headervalues {
  Dictionary, ItemHeader, ValueShape, any_value, byte_sequence, date, decimal, display_string, flag,
  integer, string, token,
}
import ./helpers { any_dictionary, member_of, rate_limit }

const digit_limits =
  "an integer has at most 15 digits, and a decimal 12 before its point and 3 after"

const display_rules =
  "a display string is printable ASCII in quotes, with UTF-8 escaped in lower-case hex"

test "each problem in reading has its own message" {
  (line, column, words) = each<(Str, Int, Str)>(
    ("A", 1, "expected a key, in lower case"),
    ("a=", 3, "expected a value"),
    ("a=-", 4, "expected a digit"),
    ("a=0.1234", 5, digit_limits),
    ("a=?2", 4, "a flag is ?0 or ?1"),
    (`a="b`, 3, "the string has no closing quote"),
    (`a="\b"`, 5, "only a quote or a backslash can follow a backslash"),
    (`a="é"`, 4, "a string can hold only printable ASCII"),
    ("a=@b", 3, "a date is a whole number of seconds, with at most 15 digits"),
    ("a=:b:", 3, "a byte sequence is standard base64 between colons"),
    (`a=%"%"`, 3, display_rules),
    (`a=%"b`, 3, "the display string has no closing quote"),
    ("a=(b", 3, "the inner list has no closing parenthesis"),
    ("a=(b,c)", 5, "expected a space or a closing parenthesis"),
    ("a b", 3, "expected a comma"),
    ("limit=a", 7, "expected an integer from 0 to 1000"),
    ("limit=-1", 7, "out of range: expected an integer from 0 to 1000"),
    ("regions=a", 9, "expected an inner list, in parentheses"),
    ("a", 2, "limit is required"),
  )

  expect rate_limit.read(line) fails error and "{error}" == "line 1, column {column}: {words}"
}

test "an item that's followed by more has its own message" {
  expect ItemHeader(token()).read_lines(["a", "b"]) fails error
    and "{error}" == "line 2, column 1: expected the end of the header"
}

test "a key that's wrongly declared or wrongly unknown in writing has its own message" {
  misspelled = Dictionary.of([("limt", member_of(:integer(1)))])
  expect rate_limit.write(misspelled) fails error
    and "{error}" == "limt: the shape doesn't declare this key"
  expect rate_limit.write(any_dictionary.read("limit=1")) fails error
    and "{error}" == "limit: the shape declares this key, but it's among the unknown ones"
}

test "a shape is described with its range, unless that's the widest" {
  (shape, words) = each<(ValueShape, Str)>(
    (integer(), "an integer"),
    (integer(low: 0), "an integer from 0 to 999999999999999"),
    (integer(high: 0), "an integer from -999999999999999 to 0"),
    (decimal(), "a decimal"),
    (decimal(low: 0.25), "a decimal from 0.25 to 999999999999.999"),
    (decimal(high: 1), "a decimal from -999999999999.999 to 1.0"),
    (token(), "a bare token"),
    (string(), "a quoted string"),
    (flag(), "a flag"),
    (date(), "a date"),
    (date(low: 0), "a date from 0 to 999999999999999"),
    (date(high: 0), "a date from -999999999999999 to 0"),
    (byte_sequence(), "a byte sequence"),
    (display_string(), "a display string"),
    (any_value(), "a single value"),
  )

  expect "{shape}" == words
}
