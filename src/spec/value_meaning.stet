// What any text means as a key or a value, or else where and why it's refused. Each definition
// takes a line and an offset in it, and gives what starts there and the offset at which that ends.
// The reader claims to agree with these, so they mustn't call its code or share its constants.

import codec
import ../errors { Fault }
import ../values { Name, Printable, Thousandths, Token, Value }
import ./safe_to_log

pub const digit = ascii_set_where(c => c is '0'..='9')
pub const in_hex = ascii_set_where(c => c is '0'..='9' | 'a'..='f')
pub const in_key = ascii_set_where(c => c is 'a'..='z' | '0'..='9' | '_' | '-' | '.' | '*')
pub const in_base64 = ascii_set_where(c => c is 'A'..='Z' | 'a'..='z' | '0'..='9' | '+' | '/' | '=')

// A token can have any visible character but these.
pub const in_token = ascii_set_where(c => '!' <= c <= '~' and not `"(),;<=>?@[\]{}`.has(c))

pub spec fn is_at(line: [u8], at: Int, c: u8) -> Bool { 0 <= at < line.size and line[at] == c }

// Whether a value has the type that its first byte marks. A number or a token has no mark.
pub spec fn is_marked_by(value: Value, first: u8) -> Bool {
  (value is :string(_)) == (first == '"')
    and (value is :flag(_)) == (first == '?')
    and (value is :date(_)) == (first == '@')
    and (value is :byte_sequence(_)) == (first == ':')
    and (value is :display_string(_)) == (first == '%')
}

pub spec fn key(line: Str, at: Int) -> (Name, Int) fails Fault {
  opaque

  require 0 <= at <= line.size
  claim if succeeds { at < result.1 <= line.size }
  claim if fails fault { safe_to_log.holds_nothing(fault.problem) }

  if at == line.size or line[at] is not 'a'..='z' | '*' {
    fail Fault { at, problem: :expected_key }
  }

  end = line.bytes.skip(at, in_key)
  (line[at..end], end)
}

pub spec fn value(line: Str, at: Int) -> (Value, Int) fails Fault {
  opaque

  require 0 <= at <= line.size
  claim if succeeds { at < result.1 <= line.size }
  claim if fails fault { safe_to_log.holds_nothing(fault.problem) }

  if at == line.size { fail Fault { at, problem: :expected_value } }
  match line[at] {
    '-' | '0'..='9' => number(line, at)
    'a'..='z' | 'A'..='Z' | '*' => {
      end = line.bytes.skip(at, in_token)
      (:token(line[at..end]), end)
    }
    '"' => {
      (string, end) = rest_of_string(line, at, at + 1)
      (:string(string), end)
    }
    '?' if is_at(line, at + 1, '0') => (:flag(false), at + 2)
    '?' if is_at(line, at + 1, '1') => (:flag(true), at + 2)
    '?' => fail Fault { at: at + 1, problem: :invalid_flag }
    '@' => date(line, at)
    ':' => byte_sequence(line, at)
    '%' => display_string(line, at)
    else => fail Fault { at, problem: :expected_value }
  }
}

pub spec fn number(line: Str, at: Int) -> (Value, Int) fails Fault {
  opaque

  require 0 <= at <= line.size
  claim if succeeds { at < result.1 <= line.size }
  claim if fails fault { safe_to_log.holds_nothing(fault.problem) }

  is_negative = is_at(line, at, '-')
  start = if is_negative { at + 1 } else { at }
  (whole, point) = digits(line, start, 15)
  if not is_at(line, point, '.') {
    return (:integer(if is_negative { -whole } else { whole }), point)
  }

  if point - start > 12 { fail Fault { at: start, problem: :too_many_digits } }
  (thousandths, end) = fraction(line, point + 1)
  units = whole * 1000 + thousandths
  (:decimal(Thousandths.units(if is_negative { -units } else { units })), end)
}

// The digits after a decimal point, in thousandths.
pub spec fn fraction(line: Str, at: Int) -> (Int, Int) fails Fault {
  opaque

  require 0 <= at <= line.size
  claim if succeeds { at < result.1 <= line.size and 0 <= result.0 < 1000 }
  claim if fails fault { safe_to_log.holds_nothing(fault.problem) }

  (number, end) = digits(line, at, 3)
  (number * 10.power(3 - (end - at)), end)
}

pub spec fn digits(line: Str, at: Int, at_most: Int) -> (Int, Int) fails Fault {
  opaque

  require 0 <= at <= line.size, at_most <= 15
  claim if succeeds { at < result.1 <= min(line.size, at + at_most) }
  claim if succeeds { 0 <= result.0 < 10.power(result.1 - at) }
  claim if fails fault { safe_to_log.holds_nothing(fault.problem) }

  end = line.bytes.skip(at, digit)
  if end == at { fail Fault { at, problem: :expected_digit } }
  if end - at > at_most { fail Fault { at, problem: :too_many_digits } }
  proof few_digits_are_small(line.bytes[at..end])
  (value_of_digits(line.bytes[at..end], 10), end)
}

pub proof fn few_digits_are_small(text: [u8]) {
  require text.size <= 15, every c in text { '0' <= c <= '9' }
  claim value_of_digits(text, 10) < 10.power(text.size) <= 10.power(15)

  if text.size > 0 { few_digits_are_small(text[..text.size - 1]) }
}

// The characters from `at` to the closing quote, of a string that has its first quote at `opening`.
pub spec fn rest_of_string(line: Str, opening: Int, at: Int) -> ([u8], Int) fails Fault {
  require 0 <= opening < at <= line.size
  decreases line.size - at
  claim if succeeds { at + result.0.size < result.1 <= line.size }
  claim if succeeds {
    every c in result.0 { ' ' <= c <= '~' }
  }

  claim if fails fault { safe_to_log.holds_nothing(fault.problem) }

  if is_at(line, at, '"') { return ([], at + 1) }
  place = if is_at(line, at, '\\') { at + 1 } else { at }
  if place == line.size { fail Fault { at: opening, problem: :unclosed_string } }
  c = line[place]
  if place > at and c is not '"' | '\\' { fail Fault { at: place, problem: :invalid_escape } }
  if c is not ' '..='~' { fail Fault { at: place, problem: :unprintable } }
  (rest, end) = rest_of_string(line, opening, place + 1)
  ([c] + rest, end)
}

// The date that has its `@` at `at`.
pub spec fn date(line: Str, at: Int) -> (Value, Int) fails Fault {
  opaque

  require 0 <= at < line.size
  claim if succeeds { at < result.1 <= line.size }
  claim if fails fault { fault == Fault { at, problem: :invalid_date } }

  (found, end) = number(line, at + 1) catch _ { fail Fault { at, problem: :invalid_date } }
  :integer(seconds) = found else fail Fault { at, problem: :invalid_date }
  (:date(seconds), end)
}

// The byte sequence that has its first colon at `at`.
pub spec fn byte_sequence(line: Str, at: Int) -> (Value, Int) fails Fault {
  opaque

  require 0 <= at < line.size
  claim if succeeds { at < result.1 <= line.size }
  claim if fails fault { fault == Fault { at, problem: :invalid_byte_sequence } }

  closing = line.bytes.skip(at + 1, in_base64)
  if is_at(line, closing, ':')
      and codec.base64_decoded_lenient(line.bytes[at + 1..closing]) is some(bytes) {
    return (:byte_sequence(bytes), closing + 1)
  }

  fail Fault { at, problem: :invalid_byte_sequence }
}

// The display string that has its `%` at `at`.
pub spec fn display_string(line: Str, at: Int) -> (Value, Int) fails Fault {
  opaque

  require 0 <= at < line.size
  claim if succeeds { at < result.1 <= line.size }
  claim if fails fault { fault.at == at and safe_to_log.holds_nothing(fault.problem) }

  if not is_at(line, at + 1, '"') { fail Fault { at, problem: :invalid_display_string } }
  (bytes, end) = rest_of_display_string(line, at, at + 2)
  if not is_utf8(bytes) { fail Fault { at, problem: :invalid_display_string } }
  (:display_string(bytes), end)
}

// The bytes from `at` to the closing quote, of a display string that starts at `opening`.
pub spec fn rest_of_display_string(line: Str, opening: Int, at: Int) -> ([u8], Int) fails Fault {
  require 0 <= opening < at <= line.size
  decreases line.size - at
  claim if succeeds { at + result.0.size < result.1 <= line.size }
  claim if fails fault {
    fault.at == opening and safe_to_log.holds_nothing(fault.problem)
  }

  if at == line.size {
    fail Fault { at: opening, problem: :unclosed_display_string }
  }

  if line[at] == '"' { return ([], at + 1) }
  (c, next) = display_byte(line, at)
    else fail Fault { at: opening, problem: :invalid_display_string }
  (rest, end) = rest_of_display_string(line, opening, next)
  ([c] + rest, end)
}

// The byte that a character or an escape stands for, or none if there's neither.
pub spec fn display_byte(line: Str, at: Int) -> (u8, Int)? {
  require 0 <= at < line.size

  if line[at] is not ' '..='~' { return none }
  if line[at] != '%' { return (line[at], at + 1) }
  if at + 3 > line.size or not (in_hex.has(line[at + 1]) and in_hex.has(line[at + 2])) {
    return none
  }

  (u8(digit_of(line[at + 1]) * 16 + digit_of(line[at + 2])), at + 3)
}
