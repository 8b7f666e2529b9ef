import headervalues {
  ItemHeader, Problem, Value, ValueShape, any_value, decimal, flag, integer, string, token,
}
import ./helpers { at_column }

fn value_of(line: Str, shape: ValueShape = any_value()) -> Value {
  ItemHeader(shape).read(line).value
}

test "each type of value is read" {
  (line, value) = each<(Str, Value)>(
    ("42", :integer(42)),
    (" \t-007 \t", :integer(-7)),
    ("-0", :integer(0)),
    ("-999999999999999", :integer(-999_999_999_999_999)),
    ("1.50", :decimal(1.5)),
    ("-0.05", :decimal(-0.05)),
    ("-0.0", :decimal(0)),
    ("999999999999.999", :decimal(999_999_999_999.999)),
    ("*Text/x-1:b", :token("*Text/x-1:b")),
    (`" a,;=(\"\\"`, :string(` a,;=("\`)),
    (`""`, :string("")),
    ("?1", :flag(true)),
    ("?0", :flag(false)),
  )

  expect value_of(line) == value
}

test "a malformed value is refused where it goes wrong" {
  (line, column, problem) = each<(Str, Int, Problem)>(
    ("", 1, :expected_value),
    ("  +1", 3, :expected_value),
    (".5", 1, :expected_value),
    ("é", 1, :expected_value),
    ("<a>", 1, :expected_value),
    ("-", 2, :expected_digit),
    ("1.", 3, :expected_digit),
    ("1000000000000000", 1, :too_many_digits),
    ("-1000000000000.0", 2, :too_many_digits),
    ("0.0001", 3, :too_many_digits),
    ("1.2.3", 4, :expected_end),
    ("1e3", 2, :expected_end),
    ("a b", 3, :expected_end),
    ("aé", 2, :expected_end),
    ("a\r\n", 2, :expected_end),
    ("?", 2, :invalid_flag),
    ("?2", 2, :invalid_flag),
    (` "abc`, 2, :unclosed_string),
    (`"abc\`, 1, :unclosed_string),
    (`"abc\"`, 1, :unclosed_string),
    (`"a\n"`, 4, :invalid_escape),
    ("\"a\nb\"", 3, :unprintable),
    (`"café"`, 5, :unprintable),
  )

  error = at_column(column, problem)
  expect value_of(line) fails failure and failure == error
}

test "a value of another type is refused" {
  (shape, line) = each<(ValueShape, Str)>(
    (token(), `"north"`),
    (string(), "north"),
    (integer(), "1.0"),
    (integer(), `"1"`),
    (decimal(), "a"),
    (flag(), "1"),
    (flag(), "true"),
  )

  expect value_of(line, shape) fails failure and failure == at_column(1, :wrong_type(shape))
}

test "a range includes its ends, and nothing beyond them" {
  expect value_of("-1", integer(-1, 10)) == :integer(-1)
  expect value_of("10", integer(-1, 10)) == :integer(10)
  expect value_of("0.5", decimal(0.5, 1)) == :decimal(0.5)
  expect value_of("1.000", decimal(0.5, 1)) == :decimal(1)

  (shape, line) = each<(ValueShape, Str)>(
    (integer(-1, 10), "-2"),
    (integer(-1, 10), "11"),
    (decimal(0.5, 1), "0.499"),
    (decimal(0.5, 1), "1.001"),
    (decimal(0.5, 1), "2"),
    (decimal(), "1000000000000"),
  )

  expect value_of(line, shape) fails failure and failure == at_column(1, :out_of_range(shape))
}

test "a whole number is read as the decimal that was declared" {
  expect value_of("1", decimal(0, 1)) == :decimal(1)
}

test "an error says where, and what was expected" {
  expect value_of(" 7", decimal(0, 1.5)) fails error
    and "{error}" == "line 1, column 2: out of range: expected a decimal from 0.0 to 1.5"
  expect value_of("a", integer()) fails error
    and "{error}" == "line 1, column 1: expected an integer"
}

test "every value's spelling reads back" (value: Value) { expect value_of("{value}") == value }
