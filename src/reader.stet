// Reads a header, and checks each part against its shape while its position is still known.

import ./errors { Problem, ReadError }
import ./fitting
import ./keyed { Entry }
import ./members { Dictionary, InnerList, Item, Member, Parameters }
import ./shapes { Fields, InnerListShape, ItemShape, MemberShape, ValueShape }
import ./value_reader { Fault, eat, read_key, read_value }
import ./values { Value }

const blanks = ascii_set(" \t")

// ## Whole headers
// Each line is read by itself. If they were joined first, a quote that's left open on one line
// would swallow the members that someone else added on the next.

pub fn read_item_header(lines: [Str], shape: ItemShape) -> Item fails ReadError {
  claim if fails error { error.points_into(lines) }
  claim if succeeds { fitting.item_fits(result, shape) }

  line = lines.first() else fail at_end(lines, :expected_value)
  item = read_item_line(line, shape) catch fault { fail on_line(0, fault) }
  if lines.size > 1 { fail on_line(1, Fault { at: 0, problem: :expected_end }) }
  item
}

pub fn read_list_header(lines: [Str], shape: MemberShape) -> List<Member> fails ReadError {
  claim if fails error { error.points_into(lines) }
  claim if succeeds { fitting.list_fits(result, shape) }

  var list = List<Member>()
  for index, line in lines {
    list.append(read_list_line(line, shape) catch fault { fail on_line(index, fault) })
  }

  list
}

pub fn read_dictionary_header(lines: [Str], fields: Fields<MemberShape>) -> Dictionary
    fails ReadError {
  claim if fails error { error.points_into(lines) }
  claim if succeeds { fitting.dictionary_fits(result, fields) }

  var entries = List<Entry<Member>>()
  for index, line in lines {
    entries.append(read_dictionary_line(line, fields) catch fault { fail on_line(index, fault) })
  }

  dictionary = keyed.from_entries(entries)
  shapes.check_required(fields, dictionary) catch problem { fail at_end(lines, problem) }
  dictionary
}

// An error for something that was still to come when the header ended.
fn at_end(lines: [Str], take problem: Problem) -> ReadError {
  last = lines.last() else return ReadError { line: 1, column: 1, problem }
  on_line(lines.size - 1, Fault { at: last.size, problem })
}

fn on_line(index: Size, take fault: Fault) -> ReadError {
  ReadError { line: index + 1, column: fault.at + 1, problem: fault.problem }
}

// ## One line

fn read_item_line(line: Str, shape: ItemShape) -> Item fails Fault {
  claim if fails fault { fault.at <= line.size }
  claim if succeeds { fitting.item_fits(result, shape) }

  var at: Size = line.bytes.skip(0, blanks)
  item = read_item(line, edit at, shape)
  at = line.bytes.skip(at, blanks)
  if at < line.size { fail Fault { at, problem: :expected_end } }
  item
}

fn read_list_line(line: Str, shape: MemberShape) -> List<Member> fails Fault {
  claim if fails fault { fault.at <= line.size }
  claim if succeeds { fitting.list_fits(result, shape) }

  var list = List<Member>(), at: Size = line.bytes.skip(0, blanks)
  while at < line.size {
    if not list.is_empty() { read_comma(line, edit at) }
    list.push(read_member(line, edit at, shape))
    at = line.bytes.skip(at, blanks)
  }

  list
}

fn read_dictionary_line(line: Str, fields: Fields<MemberShape>) -> List<Entry<Member>> fails Fault {
  claim if fails fault { fault.at <= line.size }
  claim if succeeds {
    every entry in result { fitting.dictionary_entry_fits(entry, fields) }
  }

  var entries = List<Entry<Member>>(), at: Size = line.bytes.skip(0, blanks)
  while at < line.size {
    if not entries.is_empty() { read_comma(line, edit at) }
    entries.push(read_dictionary_entry(line, edit at, fields))
    at = line.bytes.skip(at, blanks)
  }

  entries
}

fn read_comma(line: Str, edit at: Size) fails Fault {
  require at <= line.size
  claim if succeeds { old at < at <= line.size }
  claim if fails fault { fault.at <= line.size }

  if not eat(line, edit at, ',') { fail Fault { at, problem: :expected_comma } }
  at = line.bytes.skip(at, blanks)
}

// ## The parts of a line

fn read_dictionary_entry(line: Str, edit at: Size, fields: Fields<MemberShape>) -> Entry<Member>
    fails Fault {
  require at <= line.size
  claim if succeeds { old at < at <= line.size }
  claim if fails fault { fault.at <= line.size }
  claim if succeeds { fitting.dictionary_entry_fits(result, fields) }

  key = read_key(line, edit at)
  declared = shapes.shape_of(fields, key)
  value = read_member_assignment(line, edit at, declared else :anything)
  Entry { key, value, is_declared: declared is not none }
}

// Reads what follows a dictionary's key. With no `=`, that's a flag that's on, and its parameters.
fn read_member_assignment(line: Str, edit at: Size, shape: MemberShape) -> Member fails Fault {
  require at <= line.size
  claim if succeeds { old at <= at <= line.size }
  claim if fails fault { fault.at <= line.size }
  claim if succeeds { fitting.member_fits(result, shape) }

  if eat(line, edit at, '=') { return read_member(line, edit at, shape) }
  item_shape = shape.for_item() catch problem { fail Fault { at, problem } }
  value = read_assignment(line, edit at, item_shape.value)
  :item(Item { value, parameters: read_parameters(line, edit at, item_shape.parameters) })
}

fn read_member(line: Str, edit at: Size, shape: MemberShape) -> Member fails Fault {
  require at <= line.size
  claim if succeeds { old at < at <= line.size }
  claim if fails fault { fault.at <= line.size }
  claim if succeeds { fitting.member_fits(result, shape) }

  if line.get(at) == '(' {
    list_shape = shape.for_inner_list() catch problem { fail Fault { at, problem } }
    :inner_list(read_inner_list(line, edit at, list_shape))
  } else {
    item_shape = shape.for_item() catch problem { fail Fault { at, problem } }
    :item(read_item(line, edit at, item_shape))
  }
}

fn read_inner_list(line: Str, edit at: Size, shape: InnerListShape) -> InnerList fails Fault {
  require at < line.size
  claim if succeeds { old at < at <= line.size }
  claim if fails fault { fault.at <= line.size }
  claim if succeeds { fitting.inner_list_fits(result, shape) }

  opening = at
  at = line.bytes.skip(at + 1, " ")
  var items = List<Item>()
  while not eat(line, edit at, ')') {
    if at == line.size { fail Fault { at: opening, problem: :unclosed_inner_list } }
    items.push(read_item(line, edit at, shape.item))
    if at < line.size and line[at] is not ' ' | ')' { fail Fault { at, problem: :expected_space } }
    at = line.bytes.skip(at, " ")
  }

  InnerList { items, parameters: read_parameters(line, edit at, shape.parameters) }
}

fn read_item(line: Str, edit at: Size, shape: ItemShape) -> Item fails Fault {
  require at <= line.size
  claim if succeeds { old at < at <= line.size }
  claim if fails fault { fault.at <= line.size }
  claim if succeeds { fitting.item_fits(result, shape) }

  value = read_typed_value(line, edit at, shape.value)
  Item { value, parameters: read_parameters(line, edit at, shape.parameters) }
}

fn read_parameters(line: Str, edit at: Size, fields: Fields<ValueShape>) -> Parameters fails Fault {
  require at <= line.size
  claim if succeeds { old at <= at <= line.size }
  claim if fails fault { fault.at <= line.size }
  claim if succeeds { fitting.parameters_fit(result, fields) }

  var entries = List<Entry<Value>>()
  while eat(line, edit at, ';') {
    at = line.bytes.skip(at, " ")
    entries.push(read_parameter(line, edit at, fields))
  }

  parameters = keyed.from_entries(entries)
  shapes.check_required(fields, parameters) catch problem { fail Fault { at, problem } }
  parameters
}

fn read_parameter(line: Str, edit at: Size, fields: Fields<ValueShape>) -> Entry<Value>
    fails Fault {
  require at <= line.size
  claim if succeeds { old at < at <= line.size }
  claim if fails fault { fault.at <= line.size }
  claim if succeeds { fitting.parameter_fits(result, fields) }

  key = read_key(line, edit at)
  declared = shapes.shape_of(fields, key)
  value = read_assignment(line, edit at, declared else :anything)
  Entry { key, value, is_declared: declared is not none }
}

// Reads what follows a key. A key with no `=` is a flag that's on.
fn read_assignment(line: Str, edit at: Size, shape: ValueShape) -> Value fails Fault {
  require at <= line.size
  claim if succeeds { old at <= at <= line.size }
  claim if fails fault { fault.at <= line.size }
  claim if succeeds { fitting.value_fits(result, shape) }

  if eat(line, edit at, '=') { return read_typed_value(line, edit at, shape) }
  shape.check(:flag(true)) catch problem { fail Fault { at, problem } }
  :flag(true)
}

fn read_typed_value(line: Str, edit at: Size, shape: ValueShape) -> Value fails Fault {
  require at <= line.size
  claim if succeeds { old at < at <= line.size }
  claim if fails fault { fault.at <= line.size }
  claim if succeeds { fitting.value_fits(result, shape) }

  start = at
  value = read_value(line, edit at)
  shape.accept(value) catch problem { fail Fault { at: start, problem } }
}
