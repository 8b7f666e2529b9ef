// The canonical spelling of each part of a header. The writer claims to write these, and the reader
// claims that where one comes next, it returns the part that's spelled.

import codec
import ../keyed { Entry }
import ../members { InnerList, Item, Member }
import ../shapes { Field, MemberShape }
import ../values { Value }
import ./fitting

pub spec fn is_printable(text: [u8]) -> Bool {
  every c in text { ' ' <= c <= '~' }
}

// ## Values

pub spec fn of_value(value: Value) -> [u8] {
  claim is_printable(result)

  match value {
    :integer(number) => of_sign(number) + decimal(number.abs())
    :decimal(number) => of_sign(number.units)
      + decimal(number.units.abs() / 1000)
      + ['.']
      + of_fraction(number.units.abs() % 1000)
    :token(token) => token.bytes
    :string(string) => ['"'] + of_string(string.bytes, 0)
    :flag(is_on) => ['?', if is_on { '1' } else { '0' }]
    :date(seconds) => ['@'] + of_sign(seconds) + decimal(seconds.abs())
    :byte_sequence(bytes) => [':'] + of_base64(bytes) + [':']
    :display_string(text) => ['%', '"'] + of_display_string(text.bytes, 0)
  }
}

pub spec fn of_sign(number: Int) -> [u8] {
  if number < 0 { ['-'] } else { [] }
}

pub spec fn of_fraction(thousandths: Int) -> [u8] {
  tenths = digit(thousandths / 100)
  if thousandths % 100 == 0 { return [tenths] }
  if thousandths % 10 == 0 { return [tenths, digit(thousandths / 10)] }
  [tenths, digit(thousandths / 10), digit(thousandths)]
}

// The last digit of a number.
spec fn digit(number: Int) -> u8 { u8(48 + number.floor_mod(10)) }

// A string from the index `from` to its closing quote.
pub spec fn of_string(string: [u8], from: Int) -> [u8] {
  decreases string.size - from
  claim if is_printable(string) { is_printable(result) }

  if not 0 <= from < string.size { return ['"'] }
  c = string[from]
  (if c == '"' or c == '\\' { ['\\', c] } else { [c] }) + of_string(string, from + 1)
}

pub spec fn of_base64(bytes: [u8]) -> [u8] {
  opaque

  claim every c in result { c is 'A'..='Z' | 'a'..='z' | '0'..='9' | '+' | '/' | '=' }
  claim codec.base64_decoded_lenient(result) == some(bytes)

  proof codec.base64_round_trip(bytes, codec.base64_standard)

  codec.standard_base64_of(bytes)
}

// A display string from the index `from` to its closing quote.
pub spec fn of_display_string(text: [u8], from: Int) -> [u8] {
  decreases text.size - from
  claim is_printable(result)

  if not 0 <= from < text.size { return ['"'] }
  of_display_byte(text[from]) + of_display_string(text, from + 1)
}

pub spec fn of_display_byte(c: u8) -> [u8] {
  if ' ' <= c <= '~' and c != '%' and c != '"' { return [c] }
  ['%', hex_digit(c / 16), hex_digit(c % 16)]
}

spec fn hex_digit(number: u8) -> u8 { "0123456789abcdef"[number % 16] }

// ## Items

pub spec fn of_assignment(value: Value) -> [u8] {
  if value is :flag(true) { [] } else { ['='] + of_value(value) }
}

pub spec fn of_parameter(entry: Entry<Value>) -> [u8] {
  entry.key.bytes + of_assignment(entry.value)
}

// Each series is spelled from the part at the index `from` to its end.
pub spec fn of_parameters(entries: [Entry<Value>], from: Int) -> [u8] {
  decreases entries.size - from
  claim is_printable(result)

  if not 0 <= from < entries.size { return [] }
  [';'] + of_parameter(entries[from]) + of_parameters(entries, from + 1)
}

pub spec fn of_item(item: Item) -> [u8] {
  of_value(item.value) + of_parameters(item.parameters.entries, 0)
}

// ## Members

pub spec fn of_items(items: [Item], from: Int) -> [u8] {
  decreases items.size - from
  claim is_printable(result)

  if not 0 <= from < items.size { return [] }
  (if from > 0 { [' '] } else { [] }) + of_item(items[from]) + of_items(items, from + 1)
}

pub spec fn of_inner_list(list: InnerList) -> [u8] {
  ['('] + of_items(list.items, 0) + [')'] + of_parameters(list.parameters.entries, 0)
}

pub spec fn of_member(member: Member) -> [u8] {
  match member {
    :item(item) => of_item(item)
    :inner_list(list) => of_inner_list(list)
  }
}

pub spec fn of_member_assignment(member: Member) -> [u8] {
  if member is :item(item) and item.value is :flag(true) {
    return of_parameters(item.parameters.entries, 0)
  }

  ['='] + of_member(member)
}

pub spec fn of_dictionary_entry(entry: Entry<Member>) -> [u8] {
  entry.key.bytes + of_member_assignment(entry.value)
}

pub spec fn comma_before(index: Int) -> [u8] {
  if index > 0 { [',', ' '] } else { [] }
}

pub spec fn of_list(list: [Member], from: Int) -> [u8] {
  decreases list.size - from
  claim is_printable(result)

  if not 0 <= from < list.size { return [] }
  comma_before(from) + of_member(list[from]) + of_list(list, from + 1)
}

pub spec fn of_dictionary(entries: [Entry<Member>], from: Int) -> [u8] {
  decreases entries.size - from
  claim is_printable(result)

  if not 0 <= from < entries.size { return [] }
  comma_before(from) + of_dictionary_entry(entries[from]) + of_dictionary(entries, from + 1)
}

pub proof fn one_more_entry(entries: [Entry<Member>], last: Entry<Member>, from: Int) {
  require 0 <= from <= entries.size
  decreases entries.size - from
  claim of_dictionary(entries + [last], from)
    == of_dictionary(entries, from) + comma_before(entries.size) + of_dictionary_entry(last)

  if from < entries.size { one_more_entry(entries, last, from + 1) }
}

// The entries that a dictionary's canonical text spells out.
pub spec fn written(entries: [Entry<Member>], fields: [Field<MemberShape>]) -> [Entry<Member>] {
  entries.filter(entry => not fitting.is_default(entry, fields))
}

// ## Finding a spelling in a line
// What follows a part matters too, since `1` is at the start of `12`, and `a` of `a;b`.

pub spec fn has_member(line: [u8], at: Int, part: [u8]) -> Bool {
  end = at + part.size
  appears_at(line, part, at) and (end == line.size or line[end] is ',' | ' ' | ')')
}

pub spec fn has_value(line: [u8], at: Int, part: [u8]) -> Bool {
  end = at + part.size
  appears_at(line, part, at) and (end == line.size or line[end] is ',' | ' ' | ')' | ';')
}

pub spec fn has_key(line: [u8], at: Int, part: [u8]) -> Bool {
  end = at + part.size
  appears_at(line, part, at) and (end == line.size or line[end] is ',' | ' ' | ')' | ';' | '=')
}

pub spec fn has_digits(line: [u8], at: Int, part: [u8]) -> Bool {
  end = at + part.size
  appears_at(line, part, at) and (end == line.size or line[end] is not '0'..='9')
}
