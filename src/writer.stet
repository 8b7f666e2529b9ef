// Writes values in their canonical spelling.

import ./keyed { Entry }
import ./members { Dictionary, InnerList, Item, Member, Parameters }
import ./values { Fractional, Printable, Value }

pub fn dictionary_text(dictionary: Dictionary) -> Text {
  var out = ""
  for index, entry in dictionary.entries {
    if index > 0 { out.add(", ") }
    add_dictionary_entry(edit out, entry)
  }

  out
}

pub fn list_text(list: [Member]) -> Text {
  var out = ""
  for index, member in list {
    if index > 0 { out.add(", ") }
    add_member(edit out, member)
  }

  out
}

pub fn item_text(item: Item) -> Text {
  var out = ""
  add_item(edit out, item)
  out
}

fn add_dictionary_entry(edit out: Text, entry: Entry<Member>) {
  out.add(entry.key)
  match entry.value {
    :item(item) => {
      add_assignment(edit out, item.value)
      add_parameters(edit out, item.parameters)
    }
    :inner_list(list) => {
      out.push('=')
      add_inner_list(edit out, list)
    }
  }
}

pub fn add_member(edit out: Text, member: Member) {
  match member {
    :item(item) => add_item(edit out, item)
    :inner_list(list) => add_inner_list(edit out, list)
  }
}

fn add_inner_list(edit out: Text, list: InnerList) {
  out.push('(')
  for index, item in list.items {
    if index > 0 { out.push(' ') }
    add_item(edit out, item)
  }

  out.push(')')
  add_parameters(edit out, list.parameters)
}

fn add_item(edit out: Text, item: Item) {
  add_value(edit out, item.value)
  add_parameters(edit out, item.parameters)
}

fn add_parameters(edit out: Text, parameters: Parameters) {
  for entry in parameters.entries {
    out.push(';')
    out.add(entry.key)
    add_assignment(edit out, entry.value)
  }
}

// A flag that's on is written as its key alone.
fn add_assignment(edit out: Text, value: Value) {
  if value is :flag(true) { return }
  out.push('=')
  add_value(edit out, value)
}

pub fn add_value(edit out: Text, value: Value) {
  match value {
    :integer(number) => out.add_int(number)
    :decimal(number) => add_decimal(edit out, number)
    :token(token) => out.add(token)
    :string(string) => add_string(edit out, string)
    :flag(is_on) => out.add(if is_on { "?1" } else { "?0" })
  }
}

// There's always a digit after the point, which is what tells a decimal from an integer.
fn add_decimal(edit out: Text, number: Fractional) {
  if number < 0 { out.push('-') }
  thousandths = number.units.abs()
  out.add_int(thousandths / 1000)
  out.push('.')
  add_fraction(edit out, thousandths % 1000)
}

fn add_fraction(edit out: Text, thousandths: Int) {
  require 0 <= thousandths < 1000

  out.push('0' + u8(thousandths / 100))
  if thousandths % 100 != 0 { out.push('0' + u8(thousandths / 10 % 10)) }
  if thousandths % 10 != 0 { out.push('0' + u8(thousandths % 10)) }
}

fn add_string(edit out: Text, string: Printable) {
  out.push('"')
  for c in string.bytes {
    if c is '"' | '\\' { out.push('\\') }
    out.push(c)
  }

  out.push('"')
}
