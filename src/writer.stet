// Writes values in their canonical spelling.

import codec
import ./keyed { Entry }
import ./members { Dictionary, InnerList, Item, Member, Parameters }
import ./values { Fractional, Printable, Value }
import ./spec/spelling

// Whole entries are compared with those that are left out, parameters included.
pub fn dictionary_text(dictionary: Dictionary, left_out: [Entry<Member>]) -> Text {
  claim result
    == spelling.of_dictionary(dictionary.entries.filter(entry => not left_out.has(entry)), 0)

  var out = ""
  for index, entry in dictionary.entries {
    spec done = dictionary.entries[..index].filter(earlier => not left_out.has(earlier))

    invariant out == spelling.of_dictionary(done, 0)

    if left_out.has(entry) { continue }
    prove out.is_empty() == (done.size == 0)
    proof spelling.one_more_entry(done, entry, 0)
    if not out.is_empty() { out.add(", ") }
    add_dictionary_entry(edit out, entry)
  }

  out
}

pub fn list_text(list: [Member]) -> Text {
  claim result == spelling.of_list(list, 0)

  var out = ""
  for index, member in list {
    invariant out.bytes + spelling.of_list(list, index) == spelling.of_list(list, 0)

    if index > 0 { out.add(", ") }
    add_member(edit out, member)
  }

  out
}

pub fn item_text(item: Item) -> Text {
  claim result == spelling.of_item(item)

  var out = ""
  add_item(edit out, item)
  out
}

fn add_dictionary_entry(edit out: Text, entry: Entry<Member>) {
  claim out == old out + spelling.of_dictionary_entry(entry)

  out.add(entry.key)
  match entry.value {
    :item(item) => {
      add_assignment(edit out, item.value)
      add_parameters(edit out, item.parameters)
    }
    :inner_list(list) => {
      out.push('=')
      add_inner_list(edit out, list)
    }
  }
}

pub fn add_member(edit out: Text, member: Member) {
  claim out == old out + spelling.of_member(member)

  match member {
    :item(item) => add_item(edit out, item)
    :inner_list(list) => add_inner_list(edit out, list)
  }
}

fn add_inner_list(edit out: Text, list: InnerList) {
  claim out == old out + spelling.of_inner_list(list)

  out.push('(')
  for index, item in list.items {
    if index > 0 { out.push(' ') }
    add_item(edit out, item)
  }

  out.push(')')
  add_parameters(edit out, list.parameters)
}

fn add_item(edit out: Text, item: Item) {
  claim out == old out + spelling.of_item(item)

  add_value(edit out, item.value)
  add_parameters(edit out, item.parameters)
}

fn add_parameters(edit out: Text, parameters: Parameters) {
  claim out == old out + spelling.of_parameters(parameters.entries, 0)

  for entry in parameters.entries {
    out.push(';')
    out.add(entry.key)
    add_assignment(edit out, entry.value)
  }
}

// A flag that's on is written as its key alone.
fn add_assignment(edit out: Text, value: Value) {
  claim out == old out + spelling.of_assignment(value)

  if value is :flag(true) { return }
  out.push('=')
  add_value(edit out, value)
}

pub fn add_value(edit out: Text, value: Value) {
  claim out == old out + spelling.of_value(value)

  match value {
    :integer(number) => out.add_int(number)
    :decimal(number) => add_decimal(edit out, number)
    :token(token) => out.add(token)
    :string(string) => add_string(edit out, string)
    :flag(is_on) => out.add(if is_on { "?1" } else { "?0" })
    :date(seconds) => {
      out.push('@')
      out.add_int(seconds)
    }
    :byte_sequence(bytes) => {
      out.push(':')
      codec.add_base64(edit out, bytes, codec.base64_standard)
      out.push(':')
    }
    :display_string(text) => add_display_string(edit out, text)
  }
}

// There's always a digit after the point, which is what tells a decimal from an integer.
fn add_decimal(edit out: Text, number: Fractional) {
  claim out == old out + spelling.of_value(:decimal(number))

  if number < 0 { out.push('-') }
  thousandths = number.units.abs()
  out.add_int(thousandths / 1000)
  out.push('.')
  add_fraction(edit out, thousandths % 1000)
}

fn add_fraction(edit out: Text, thousandths: Int) {
  require 0 <= thousandths < 1000
  claim out == old out + spelling.of_fraction(thousandths)

  out.push('0' + u8(thousandths / 100))
  if thousandths % 100 != 0 { out.push('0' + u8(thousandths / 10 % 10)) }
  if thousandths % 10 != 0 { out.push('0' + u8(thousandths % 10)) }
}

fn add_string(edit out: Text, string: Printable) {
  claim out == old out + spelling.of_value(:string(string))

  out.push('"')
  for c in string.bytes {
    if c is '"' | '\\' { out.push('\\') }
    out.push(c)
  }

  out.push('"')
}

fn add_display_string(edit out: Text, text: Str) {
  claim out == old out + ['%', '"'] + spelling.of_display_string(text.bytes, 0)

  out.add(`%"`)
  for c in text.bytes { add_display_byte(edit out, c) }
  out.push('"')
}

fn add_display_byte(edit out: Text, c: u8) {
  claim out == old out + spelling.of_display_byte(c)

  if c is ' '..='~' and c is not '%' | '"' {
    out.push(c)
  } else {
    out.push('%')
    codec.add_hex(edit out, [c])
  }
}
