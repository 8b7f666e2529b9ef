// Compares the readers with the grammar itself. Each rule below tries every way to cut its text, so
// it's slow, and has nothing in common with the package's code.

import ./helpers { any_dictionary, any_item, any_list }

fn is_digits(text: [u8], at_most: Int) -> Bool {
  1 <= text.size <= at_most and text.all(c => c.is_digit())
}

fn is_number(text: [u8]) -> Bool {
  (whole, fraction) = (text.strip_prefix("-") else text).cut('.')
  if fraction is some(digits) {
    is_digits(whole, 12) and is_digits(digits, 3)
  } else {
    is_digits(whole, 15)
  }
}

fn is_token(text: [u8]) -> Bool {
  [first, ..] = text else return false
  (first.is_letter() or first == '*')
    and text.all(c => '!' <= c <= '~' and not `"(),;<=>?@[\]{}`.has(c))
}

fn is_string(text: [u8]) -> Bool {
  if text.size < 2 or text[0] != '"' or text[text.size - 1] != '"' { return false }
  unescaped = text[1..text.size - 1].replace(`\\`, "x").replace(`\"`, "x")
  unescaped.all(c => ' ' <= c <= '~' and c != '"' and c != '\\')
}

fn is_date(text: [u8]) -> Bool {
  text.starts_with("@") and is_number(text[1..]) and not text.has('.')
}

fn is_byte_sequence(text: [u8]) -> Bool {
  if text.size < 2 or text[0] != ':' or text[text.size - 1] != ':' { return false }
  any_cut(text[1..text.size - 1], (digits, padding) => {
    digits.all(c => c.is_letter() or c.is_digit() or c is '+' | '/') and match digits.size % 4 {
      0 => padding == ""
      1 => false
      2 => padding == "" or padding == "=="
      else => padding == "" or padding == "="
    }
  })
}

fn is_display_string(text: [u8]) -> Bool {
  inner = text.strip_prefix(`%"`)?.strip_suffix(`"`) else return false
  inner.all(c => ' ' <= c <= '~' and c != '"')
    and inner.split('%')
      .list()[1..]
      .all(part => part.size >= 2 and part[..2] == part[..2].lower_ascii())
    and inner.percent_decode() is some(bytes)
    and bytes.utf8() is not none
}

fn is_value(text: [u8]) -> Bool {
  is_number(text)
    or is_token(text)
    or is_string(text)
    or text == "?0"
    or text == "?1"
    or is_date(text)
    or is_byte_sequence(text)
    or is_display_string(text)
}

fn is_key(text: [u8]) -> Bool {
  [first, ..] = text else return false
  first is 'a'..='z' | '*' and text.all(c => c is 'a'..='z' | '0'..='9' | '_' | '-' | '.' | '*')
}

// Whether the text can be cut into two parts that pass the test.
fn any_cut(text: [u8], passes: fn([u8], [u8]) -> Bool) -> Bool {
  for at in 0..=text.size {
    if passes(text[..at], text[at..]) { return true }
  }

  false
}

fn is_parameter(text: [u8]) -> Bool {
  (key, value) = (text.strip_prefix(";") else return false).trim_start_chars(" ").cut('=')
  is_key(key) and (value is none or (value is some(given) and is_value(given)))
}

fn is_parameters(text: [u8]) -> Bool {
  text.is_empty() or any_cut(text, (first, rest) => is_parameter(first) and is_parameters(rest))
}

fn is_item(text: [u8]) -> Bool {
  any_cut(text, (value, rest) => is_value(value) and is_parameters(rest))
}

fn is_items(spaced: [u8]) -> Bool {
  text = spaced.trim_chars(" ")
  text.is_empty()
    or is_item(text)
    or any_cut(text, (first, rest) => rest.starts_with(" ") and is_item(first) and is_items(rest))
}

fn is_member(text: [u8]) -> Bool {
  is_item(text) or any_cut(text, (inner, rest) => {
    inner.starts_with("(")
      and inner.ends_with(")")
      and is_items(inner[1..inner.size - 1])
      and is_parameters(rest)
  })
}

fn is_entry(text: [u8]) -> Bool {
  any_cut(
    text,
    (key, rest) => is_key(key)
      and (is_parameters(rest) or (rest.starts_with("=") and is_member(rest[1..]))),
  )
}

const blanks = ascii_set(" \t")

fn is_series(text: [u8], is_keyed: Bool) -> Bool {
  any_cut(text, (spaced, rest) => {
    first = spaced.trim_chars(blanks)
    (rest.is_empty() or rest[0] == ',')
      and (if is_keyed { is_entry(first) } else { is_member(first) })
      and (rest.is_empty() or is_series(rest[1..], is_keyed))
  })
}

// Each reader accepts the line exactly if the grammar does, and what it read survives a round trip.
fn expect_agreement(line: Str) {
  trimmed = line.bytes.trim_chars(blanks)
  if is_item(trimmed) {
    value = any_item.read(line)
    expect any_item.read(any_item.write(value)) == value
  } else {
    expect any_item.read(line) fails error and 1 <= error.column <= line.size + 1
  }

  if trimmed.is_empty() or is_series(trimmed, is_keyed: false) {
    value = any_list.read(line)
    expect any_list.read(any_list.write(value)) == value
  } else {
    expect any_list.read(line) fails error and 1 <= error.column <= line.size + 1
  }

  if trimmed.is_empty() or is_series(trimmed, is_keyed: true) {
    value = any_dictionary.read(line)
    expect any_dictionary.read(any_dictionary.write(value)) == value
  } else {
    expect any_dictionary.read(line) fails error and 1 <= error.column <= line.size + 1
  }
}

fn expect_agreement_from(start: Str, more: Int) {
  expect_agreement(start)
  if more == 0 { return }
  for c in "aB1.-?\"\\;=,() \t".chars { expect_agreement_from("{start}{c}", more - 1) }
}

test "every short line is accepted exactly if the grammar allows it" {
  set_time_limit(120s)
  expect_agreement_from("", 4)
}

// Tries each text of up to `more` of the pieces, between `start` and `end`.
fn expect_agreement_between(start: Str, pieces: [Str], more: Int, end: Str) {
  expect_agreement("{start}{end}")
  if more == 0 { return }
  for piece in pieces {
    expect_agreement_between("{start}{piece}", pieces, more - 1, end)
  }
}

test "a byte sequence with padding anywhere is accepted exactly if the grammar allows it" {
  expect_agreement_between(":", ["a", "="], 10, ":")
}

test "a display string of any few characters and escapes is judged as the grammar says" {
  pieces: List<Str> = ["a", "%", `"`, `\`, "%c0", "%c3", "%ed", "%f4", "%80", "%a9"]
  expect_agreement_between(`%"`, pieces, 4, `"`)
}

test "a header with one character added, replaced or removed is judged as the grammar says" {
  set_time_limit(120s)
  sample = each(
    `k=-123456789012.125;w=?0, r=(n;a "s\"");b, f;g=T/x`,
    `123456789012345;q, ( a  "b" );c=1.5, ()`,
    `"a\\";b=c`,
    `@-123456789012345;a=@1`,
    `:aGk+/w==:;a=:aGk:;b=::`,
    `%"a\%22%e2%9f%af";b=%""`,
  )

  for at in 0..=sample.size {
    before = sample[..at]
    after = sample[min(at + 1, sample.size)..]
    expect_agreement("{before}{after}")
    for code in 0..=128 {
      expect_agreement("{before}{Char(u8(code))}{sample[at..]}")
      expect_agreement("{before}{Char(u8(code))}{after}")
    }
  }
}
