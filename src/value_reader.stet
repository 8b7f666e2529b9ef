// Reads a key or a value. Each function starts at the offset `at` in a line, and moves it past what
// it read.

import codec
import ./errors { Fault }
import ./values { Name, Printable, Thousandths, Token, Value }
import ./spec/spelling
import ./spec/value_meaning

// Moves past `c` if it comes next, and returns whether it did.
pub fn eat(line: Str, edit at: Size, c: u8) -> Bool {
  if line.get(at) != c { return false }
  at += 1
  true
}

pub fn read_key(line: Str, edit at: Size) -> Name fails Fault {
  require at <= line.size
  claim if succeeds { old at < at <= line.size }
  claim if fails fault { fault.at <= line.size }
  claim if succeeds { value_meaning.key(line, old at) == (result, at) }
  claim if fails fault { value_meaning.key(line, old at) fails fault }
  claim every key: Name {
    if spelling.has_key(line, old at, key.bytes) {
      succeeds and result == key and at == old at + key.bytes.size
    }
  }

  if not (line.get(at) is some(first) and values.key_starts.has(first)) {
    fail Fault { at, problem: :expected_key }
  }

  start = at
  at = line.bytes.skip(start, values.key_characters)
  line[start..at]  // allow(slow-guard): it only looks at the key once more.
}

pub fn read_value(line: Str, edit at: Size) -> Value fails Fault {
  require at <= line.size
  claim if succeeds { old at < at <= line.size }
  claim if fails fault { fault.at <= line.size }
  claim if succeeds { value_meaning.value(line, old at) == (result, at) }
  claim if fails fault { value_meaning.value(line, old at) fails fault }
  claim every value: Value {
    if spelling.has_value(line, old at, spelling.of_value(value)) {
      succeeds and result == value and at == old at + spelling.of_value(value).size
    }
  }

  claim if succeeds { value_meaning.is_marked_by(result, line[old at]) }

  first = line.get(at) else fail Fault { at, problem: :expected_value }
  match first {
    '-' | '0'..='9' => read_number(line, edit at)
    '"' => :string(read_string(line, edit at))
    '?' => :flag(read_flag(line, edit at))
    '@' => read_date(line, edit at)
    ':' => read_byte_sequence(line, edit at)
    '%' => read_display_string(line, edit at)
    _ if values.token_starts.has(first) => :token(read_token(line, edit at))
    else => fail Fault { at, problem: :expected_value }
  }
}

fn read_number(line: Str, edit at: Size) -> Value fails Fault {
  require at <= line.size
  claim if succeeds { old at < at <= line.size }
  claim if fails fault { fault.at <= line.size }
  claim if succeeds { value_meaning.number(line, old at) == (result, at) }
  claim if fails fault { value_meaning.number(line, old at) fails fault }
  claim every value: Value {
    if value is :integer(_) | :decimal(_)
        and spelling.has_value(line, old at, spelling.of_value(value)) {
      succeeds and result == value and at == old at + spelling.of_value(value).size
    }
  }

  sign = if eat(line, edit at, '-') { -1 } else { 1 }
  whole_start = at
  whole = read_digits(line, edit at, 15)
  whole_size = at - whole_start
  if not eat(line, edit at, '.') { return :integer(sign * whole) }
  if whole_size > 12 { fail Fault { at: whole_start, problem: :too_many_digits } }
  :decimal(Thousandths.units(sign * (whole * 1000 + read_fraction(line, edit at))))
}

// Reads the digits after a decimal point, as a number of thousandths.
fn read_fraction(line: Str, edit at: Size) -> Int fails Fault {
  require at <= line.size
  claim if succeeds { old at < at <= line.size and 0 <= result < 1000 }
  claim if fails fault { fault.at <= line.size }
  claim if succeeds { value_meaning.fraction(line, old at) == (result, at) }
  claim if fails fault { value_meaning.fraction(line, old at) fails fault }
  claim every thousandths: Int {
    if 0 <= thousandths < 1000
        and spelling.has_digits(line, old at, spelling.of_fraction(thousandths)) {
      succeeds and result == thousandths and at == old at + spelling.of_fraction(thousandths).size
    }
  }

  start = at
  fraction = read_digits(line, edit at, 3)
  match at - start {
    1 => fraction * 100
    2 => fraction * 10
    else => fraction
  }
}

fn read_digits(line: Str, edit at: Size, max_digits: Int) -> Int fails Fault {
  require at <= line.size, max_digits <= 15
  claim if succeeds { old at < at <= min(line.size, old at + max_digits) }
  claim if succeeds { 0 <= result < 10.power(at - old at) }
  claim if fails fault { fault.at <= line.size }
  claim if succeeds {
    value_meaning.digits(line, old at, max_digits) == (result, at)
  }

  claim if fails fault { value_meaning.digits(line, old at, max_digits) fails fault }
  claim every number: Int {
    if 0 <= number
        and decimal(number).size <= max_digits
        and spelling.has_digits(line, old at, decimal(number)) {
      succeeds and result == number and at == old at + decimal(number).size
    }
  }

  start = at
  at = line.bytes.skip(start, values.digits)
  if at == start { fail Fault { at, problem: :expected_digit } }
  if at - start > max_digits { fail Fault { at: start, problem: :too_many_digits } }
  proof value_meaning.few_digits_are_small(line.bytes[start..at])
  line.bytes[start..at].parse_digits(10) else panic("so few digits fit in an Int")
}

fn read_string(line: Str, edit at: Size) -> Printable fails Fault {
  require at < line.size
  claim if succeeds { old at < at <= line.size }
  claim if fails fault { fault.at <= line.size }
  claim if succeeds {
    value_meaning.rest_of_string(line, old at, old at + 1) == (result.bytes, at)
  }

  claim if fails fault {
    value_meaning.rest_of_string(line, old at, old at + 1) fails fault
  }

  claim every text: Printable {
    if spelling.has_value(line, old at, spelling.of_value(:string(text))) {
      succeeds and result == text and at == old at + spelling.of_value(:string(text)).size
    }
  }

  opening = at
  at += 1
  var string = ""
  while not eat(line, edit at, '"') {
    spec whole = value_meaning.rest_of_string(line, opening, opening + 1)
    spec rest = value_meaning.rest_of_string(line, opening, at)

    invariant if rest succeeds { whole == (string.bytes + rest.0, rest.1) }
    invariant if rest fails fault { whole fails fault }
    invariant every text: Printable {
      if spelling.has_value(line, opening, spelling.of_value(:string(text))) {
        text.bytes.starts_with(string.bytes)
          and appears_at(line, spelling.of_string(text.bytes, string.size), at)
          and at + spelling.of_string(text.bytes, string.size).size
            == opening + spelling.of_value(:string(text)).size
      }
    }

    is_escaped = eat(line, edit at, '\\')
    c = line.get(at) else fail Fault { at: opening, problem: :unclosed_string }
    if is_escaped and c is not '"' | '\\' { fail Fault { at, problem: :invalid_escape } }
    if c is not ' '..='~' { fail Fault { at, problem: :unprintable } }
    string.push(c)
    at += 1
  }

  string
}

fn read_flag(line: Str, edit at: Size) -> Bool fails Fault {
  require at < line.size
  claim if succeeds { old at < at <= line.size }
  claim if fails fault { fault.at <= line.size }
  claim succeeds == (line.get(old at + 1) is some('0' | '1'))
  claim if succeeds { result == (line[old at + 1] == '1') and at == old at + 2 }
  claim if fails fault { fault == Fault { at: old at + 1, problem: :invalid_flag } }
  claim every is_on: Bool {
    if spelling.has_value(line, old at, spelling.of_value(:flag(is_on))) {
      succeeds and result == is_on and at == old at + spelling.of_value(:flag(is_on)).size
    }
  }

  at += 1
  if eat(line, edit at, '1') { return true }
  if eat(line, edit at, '0') { return false }
  fail Fault { at, problem: :invalid_flag }
}

fn read_token(line: Str, edit at: Size) -> Token {
  require at < line.size, values.token_starts.has(line[at])
  claim old at < at <= line.size
  claim at == line.bytes.skip(old at, value_meaning.in_token) and result == line[old at..at]
  claim every token: Token {
    if spelling.has_value(line, old at, token.bytes) {
      succeeds and result == token and at == old at + token.bytes.size
    }
  }

  start = at
  at = line.bytes.skip(start, values.token_characters)
  line[start..at]  // allow(slow-guard): it only looks at the token once more.
}

fn read_date(line: Str, edit at: Size) -> Value fails Fault {
  require at < line.size
  claim if succeeds { old at < at <= line.size }
  claim if succeeds { value_meaning.date(line, old at) == (result, at) }
  claim if fails fault { value_meaning.date(line, old at) fails fault }
  claim every value: Value {
    if value is :date(_) and spelling.has_value(line, old at, spelling.of_value(value)) {
      succeeds and result == value and at == old at + spelling.of_value(value).size
    }
  }

  malformed = Fault { at, problem: :invalid_date }
  at += 1
  number = read_number(line, edit at) catch _ { fail malformed }
  :integer(seconds) = number else fail malformed
  :date(seconds)
}

fn read_byte_sequence(line: Str, edit at: Size) -> Value fails Fault {
  require at < line.size
  claim if succeeds { old at < at <= line.size }
  claim if succeeds { value_meaning.byte_sequence(line, old at) == (result, at) }
  claim if fails fault { value_meaning.byte_sequence(line, old at) fails fault }
  claim every value: Value {
    if value is :byte_sequence(_) and spelling.has_value(line, old at, spelling.of_value(value)) {
      succeeds and result == value and at == old at + spelling.of_value(value).size
    }
  }

  malformed = Fault { at, problem: :invalid_byte_sequence }
  start = at + 1

  // `from_base64` would also take line breaks and the URL-safe alphabet, so it's never given those.
  at = line.bytes.skip(start, values.base64_characters)
  base64 = line.bytes[start..at]
  proof has_no_line_breaks(base64)
  if not eat(line, edit at, ':') { fail malformed }
  :byte_sequence(codec.from_base64(base64) else fail malformed)
}

proof fn has_no_line_breaks(text: [u8]) {
  require every c in text { c is not '\r' | '\n' }
  claim codec.without_line_breaks(text) == text

  if text.size > 0 { has_no_line_breaks(text[..text.size - 1]) }
}

fn read_display_string(line: Str, edit at: Size) -> Value fails Fault {
  require at < line.size
  claim if succeeds { old at < at <= line.size }
  claim if succeeds { value_meaning.display_string(line, old at) == (result, at) }
  claim if fails fault { value_meaning.display_string(line, old at) fails fault }
  claim every value: Value {
    if value is :display_string(_) and spelling.has_value(line, old at, spelling.of_value(value)) {
      succeeds and result == value and at == old at + spelling.of_value(value).size
    }
  } by {
    display_string_reads_back(line, old at, value)
  }

  opening = at
  malformed = Fault { at: opening, problem: :invalid_display_string }
  at += 1
  if not eat(line, edit at, '"') { fail malformed }
  :display_string(read_display_bytes(line, opening, edit at).into_text() else fail malformed)
}

// Reads up to the closing quote and past it, in a display string that starts at `opening`.
fn read_display_bytes(line: Str, opening: Size, edit at: Size) -> List<u8> fails Fault {
  require opening < at <= line.size
  claim if succeeds { old at < at <= line.size }
  claim if succeeds {
    value_meaning.rest_of_display_string(line, opening, old at) == (result, at)
  }

  claim if fails fault {
    value_meaning.rest_of_display_string(line, opening, old at) fails fault
  }

  var bytes = List<u8>()
  while not eat(line, edit at, '"') {
    spec whole = value_meaning.rest_of_display_string(line, opening, old at)
    spec rest = value_meaning.rest_of_display_string(line, opening, at)

    invariant if rest succeeds { whole == (bytes + rest.0, rest.1) }
    invariant if rest fails fault { whole fails fault }

    if at == line.size {
      fail Fault { at: opening, problem: :unclosed_display_string }
    }

    c = read_display_byte(line, edit at)
      else fail Fault { at: opening, problem: :invalid_display_string }
    bytes.push(c)
  }

  bytes
}

proof fn display_string_reads_back(line: Str, at: Int, value: Value) {
  spec part = spelling.of_value(value)

  require value is :display_string(_), spelling.has_value(line, at, part)

  claim value_meaning.display_string(line, at) == (value, at + part.size)

  if value is :display_string(text) { display_bytes_read_back(line, at, at + 2, text.bytes, 0) }
}

proof fn display_bytes_read_back(line: Str, opening: Int, at: Int, text: [u8], from: Int) {
  spec part = spelling.of_display_string(text, from)

  require 0 <= opening < at, 0 <= from <= text.size, appears_at(line, part, at)
  decreases text.size - from

  claim value_meaning.rest_of_display_string(line, opening, at) == (text[from..], at + part.size)

  if from < text.size {
    next = at + spelling.of_display_byte(text[from]).size
    prove value_meaning.display_byte(line, at) == some((text[from], next))
    display_bytes_read_back(line, opening, next, text, from + 1)
  }
}

// Reads a character or an escape of a display string, or returns none if there's neither.
fn read_display_byte(line: Str, edit at: Size) -> u8? {
  require at < line.size
  claim if result is some(c) { value_meaning.display_byte(line, old at) == some((c, at)) }
  claim if result is none { value_meaning.display_byte(line, old at) is none }

  c = line[at]
  at += 1
  if c is not ' '..='~' { return none }
  if c != '%' { return c }
  high = try read_hex_digit(line, edit at)
  high * 16 + (try read_hex_digit(line, edit at))
}

fn read_hex_digit(line: Str, edit at: Size) -> u8? {
  c = try line.get(at)
  at += 1
  match c {
    '0'..='9' => c - '0'
    'a'..='f' => c - 'a' + 10
    else => none
  }
}
