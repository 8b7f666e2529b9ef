// Reads a header, and checks each part against its shape while its position is still known.

import ./errors { ReadError }
import ./keyed { Entry }
import ./members { Item, Parameters }
import ./shapes { Field, ItemShape, ValueShape }
import ./value_reader { Fault, eat, read_key, read_value }
import ./values { Value }

const blanks = ascii_set(" \t")

// ## Whole headers

pub fn read_item_header(line: Str, shape: ItemShape) -> Item fails ReadError {
  read_item_line(line, shape) catch fault { fail on_line(0, fault) }
}

fn on_line(index: Size, take fault: Fault) -> ReadError {
  ReadError { line: index + 1, column: fault.at + 1, problem: fault.problem }
}

// ## One line

fn read_item_line(line: Str, shape: ItemShape) -> Item fails Fault {
  var at: Size = line.bytes.skip(0, blanks)
  item = read_item(line, edit at, shape)
  at = line.bytes.skip(at, blanks)
  if at < line.size { fail Fault { at, problem: :expected_end } }
  item
}

// ## The parts of a line

fn read_item(line: Str, edit at: Size, shape: ItemShape) -> Item fails Fault {
  value = read_typed_value(line, edit at, shape.value)
  Item { value, parameters: read_parameters(line, edit at, shape.parameters) }
}

fn read_parameters(line: Str, edit at: Size, fields: [Field<ValueShape>]) -> Parameters
    fails Fault {
  var entries = List<Entry<Value>>()
  while eat(line, edit at, ';') {
    at = line.bytes.skip(at, " ")
    entries.push(read_parameter(line, edit at, fields))
  }

  parameters = keyed.from_entries(entries)
  shapes.check_required(fields, parameters) catch problem { fail Fault { at, problem } }
  parameters
}

fn read_parameter(line: Str, edit at: Size, fields: [Field<ValueShape>]) -> Entry<Value>
    fails Fault {
  key = read_key(line, edit at)
  declared = shapes.shape_of(fields, key)
  value = read_assignment(line, edit at, declared else :anything)
  Entry { key, value, is_declared: declared is not none }
}

// Reads what follows a key. A key with no `=` is a flag that's on.
fn read_assignment(line: Str, edit at: Size, shape: ValueShape) -> Value fails Fault {
  if eat(line, edit at, '=') { return read_typed_value(line, edit at, shape) }
  shape.check(:flag(true)) catch problem { fail Fault { at, problem } }
  :flag(true)
}

fn read_typed_value(line: Str, edit at: Size, shape: ValueShape) -> Value fails Fault {
  start = at
  value = read_value(line, edit at)
  shape.accept(value) catch problem { fail Fault { at: start, problem } }
}
