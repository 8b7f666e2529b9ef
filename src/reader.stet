// Reads a header, and checks each part against its shape while its position is still known.

import ./errors { ReadError }
import ./shapes { ValueShape }
import ./value_reader { Fault, read_value }
import ./values { Value }

const blanks = ascii_set(" \t")

pub fn read_item_header(line: Str, shape: ValueShape) -> Value fails ReadError {
  read_item_line(line, shape) catch fault { fail on_line(0, fault) }
}

fn on_line(index: Size, take fault: Fault) -> ReadError {
  ReadError { line: index + 1, column: fault.at + 1, problem: fault.problem }
}

fn read_item_line(line: Str, shape: ValueShape) -> Value fails Fault {
  var at: Size = line.bytes.skip(0, blanks)
  value = read_typed_value(line, edit at, shape)
  at = line.bytes.skip(at, blanks)
  if at < line.size { fail Fault { at, problem: :expected_end } }
  value
}

fn read_typed_value(line: Str, edit at: Size, shape: ValueShape) -> Value fails Fault {
  start = at
  value = read_value(line, edit at)
  shape.accept(value) catch problem { fail Fault { at: start, problem } }
}
