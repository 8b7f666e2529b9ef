// A part of a line means the same when that line is one of several that were joined by commas.
// There's a lemma for each definition in meaning.stet and value_meaning.stet, and
// joined_lines.stet builds on them.

import ../errors { Fault }
import ../shapes { DictionaryShape, Field, InnerListShape, ItemShape, MemberShape, ValueShape }
import ./meaning
import ./value_meaning

// The line is in `joined` at the offset `shift`, with a comma or nothing after it. `at` is in the
// line.
pub spec fn is_within(line: Str, joined: Str, shift: Int, at: Int) -> Bool {
  end = shift + line.size
  0 <= at <= line.size
    and appears_at(joined, line, shift)
    and (end == joined.size or joined[end] == ',')
}

// Whether the fault is that the line stopped in the middle of a member, where `joined` goes on.
pub spec fn is_cut_short(fault: Fault, line: Str, joined: Str, shift: Int) -> Bool {
  fault.problem is :unclosed_string | :unclosed_display_string | :unclosed_inner_list
    and shift + line.size < joined.size
}

pub spec fn is_moved(moved: Fault, fault: Fault, shift: Int) -> Bool {
  moved.at == fault.at + shift and moved.problem == fault.problem
}

pub proof fn skip(line: Str, joined: Str, shift: Int, at: Int, set: AsciiSet) {
  require is_within(line, joined, shift, at), not set.has(',')
  claim joined.bytes.skip(at + shift, set) == line.bytes.skip(at, set) + shift

  skip_is(joined.bytes, at + shift, set, line.bytes.skip(at, set) + shift)
}

// ## Keys and values

proof fn key(line: Str, joined: Str, shift: Int, at: Int) {
  spec alone = value_meaning.key(line, at)
  spec within = value_meaning.key(joined, at + shift)

  require is_within(line, joined, shift, at)

  claim if alone succeeds { within == (alone.0, alone.1 + shift) }
  claim if alone fails fault { within fails moved and is_moved(moved, fault, shift) }
}

proof fn digits(line: Str, joined: Str, shift: Int, at: Int, at_most: Int) {
  spec alone = value_meaning.digits(line, at, at_most)
  spec within = value_meaning.digits(joined, at + shift, at_most)

  require is_within(line, joined, shift, at), at_most <= 15

  claim if alone succeeds { within == (alone.0, alone.1 + shift) }
  claim if alone fails fault { within fails moved and is_moved(moved, fault, shift) }
}

proof fn fraction(line: Str, joined: Str, shift: Int, at: Int) {
  spec alone = value_meaning.fraction(line, at)
  spec within = value_meaning.fraction(joined, at + shift)

  require is_within(line, joined, shift, at)

  claim if alone succeeds { within == (alone.0, alone.1 + shift) }
  claim if alone fails fault { within fails moved and is_moved(moved, fault, shift) }
}

proof fn number(line: Str, joined: Str, shift: Int, at: Int) {
  spec alone = value_meaning.number(line, at)
  spec within = value_meaning.number(joined, at + shift)

  require is_within(line, joined, shift, at)

  claim if alone succeeds { within == (alone.0, alone.1 + shift) }
  claim if alone fails fault { within fails moved and is_moved(moved, fault, shift) }

  start = if value_meaning.is_at(line, at, '-') { at + 1 } else { at }
  digits(line, joined, shift, start, 15)
  if value_meaning.digits(line, start, 15) returns (_, point) and point < line.size {
    fraction(line, joined, shift, point + 1)
  }
}

proof fn rest_of_string(line: Str, joined: Str, shift: Int, opening: Int, at: Int) {
  spec alone = value_meaning.rest_of_string(line, opening, at)
  spec within = value_meaning.rest_of_string(joined, opening + shift, at + shift)

  require is_within(line, joined, shift, at), 0 <= opening < at
  decreases line.size - at

  claim if alone succeeds { within == (alone.0, alone.1 + shift) }
  claim if alone fails fault {
    is_cut_short(fault, line, joined, shift)
      or (within fails moved and is_moved(moved, fault, shift))
  }

  next = if value_meaning.is_at(line, at, '\\') { at + 2 } else { at + 1 }
  if next <= line.size { rest_of_string(line, joined, shift, opening, next) }
}

proof fn date(line: Str, joined: Str, shift: Int, at: Int) {
  spec alone = value_meaning.date(line, at)
  spec within = value_meaning.date(joined, at + shift)

  require is_within(line, joined, shift, at), at < line.size

  claim if alone succeeds { within == (alone.0, alone.1 + shift) }
  claim if alone fails fault { within fails moved and is_moved(moved, fault, shift) }

  number(line, joined, shift, at + 1)
}

proof fn byte_sequence(line: Str, joined: Str, shift: Int, at: Int) {
  spec alone = value_meaning.byte_sequence(line, at)
  spec within = value_meaning.byte_sequence(joined, at + shift)

  require is_within(line, joined, shift, at), at < line.size

  claim if alone succeeds { within == (alone.0, alone.1 + shift) }
  claim if alone fails fault { within fails moved and is_moved(moved, fault, shift) }
}

proof fn rest_of_display_string(line: Str, joined: Str, shift: Int, opening: Int, at: Int) {
  spec alone = value_meaning.rest_of_display_string(line, opening, at)
  spec within = value_meaning.rest_of_display_string(joined, opening + shift, at + shift)

  require is_within(line, joined, shift, at), 0 <= opening < at
  decreases line.size - at

  claim if alone succeeds { within == (alone.0, alone.1 + shift) }
  claim if alone fails fault {
    is_cut_short(fault, line, joined, shift)
      or (within fails moved and is_moved(moved, fault, shift))
  }

  next = if value_meaning.is_at(line, at, '%') { at + 3 } else { at + 1 }
  if next <= line.size { rest_of_display_string(line, joined, shift, opening, next) }
}

proof fn display_string(line: Str, joined: Str, shift: Int, at: Int) {
  spec alone = value_meaning.display_string(line, at)
  spec within = value_meaning.display_string(joined, at + shift)

  require is_within(line, joined, shift, at), at < line.size

  claim if alone succeeds { within == (alone.0, alone.1 + shift) }
  claim if alone fails fault {
    is_cut_short(fault, line, joined, shift)
      or (within fails moved and is_moved(moved, fault, shift))
  }

  if at + 2 <= line.size { rest_of_display_string(line, joined, shift, at, at + 2) }
}

proof fn value(line: Str, joined: Str, shift: Int, at: Int) {
  spec alone = value_meaning.value(line, at)
  spec within = value_meaning.value(joined, at + shift)

  require is_within(line, joined, shift, at)

  claim if alone succeeds { within == (alone.0, alone.1 + shift) }
  claim if alone fails fault {
    is_cut_short(fault, line, joined, shift)
      or (within fails moved and is_moved(moved, fault, shift))
  }

  number(line, joined, shift, at)
  skip(line, joined, shift, at, value_meaning.in_token)
  if at < line.size {
    rest_of_string(line, joined, shift, at, at + 1)
    date(line, joined, shift, at)
    byte_sequence(line, joined, shift, at)
    display_string(line, joined, shift, at)
  }
}

// ## Items

proof fn typed_value(line: Str, joined: Str, shift: Int, at: Int, shape: ValueShape) {
  spec alone = meaning.typed_value(line, at, shape)
  spec within = meaning.typed_value(joined, at + shift, shape)

  require is_within(line, joined, shift, at)

  claim if alone succeeds { within == (alone.0, alone.1 + shift) }
  claim if alone fails fault {
    is_cut_short(fault, line, joined, shift)
      or (within fails moved and is_moved(moved, fault, shift))
  }

  value(line, joined, shift, at)
}

proof fn assignment(line: Str, joined: Str, shift: Int, at: Int, shape: ValueShape) {
  spec alone = meaning.assignment(line, at, shape)
  spec within = meaning.assignment(joined, at + shift, shape)

  require is_within(line, joined, shift, at)

  claim if alone succeeds { within == (alone.0, alone.1 + shift) }
  claim if alone fails fault {
    is_cut_short(fault, line, joined, shift)
      or (within fails moved and is_moved(moved, fault, shift))
  }

  if at < line.size { typed_value(line, joined, shift, at + 1, shape) }
}

proof fn parameter(line: Str, joined: Str, shift: Int, at: Int, fields: [Field<ValueShape>]) {
  spec alone = meaning.parameter(line, at, fields)
  spec within = meaning.parameter(joined, at + shift, fields)

  require is_within(line, joined, shift, at)

  claim if alone succeeds { within == (alone.0, alone.1 + shift) }
  claim if alone fails fault {
    is_cut_short(fault, line, joined, shift)
      or (within fails moved and is_moved(moved, fault, shift))
  }

  // The key is the same, so it has the same field, whose shape the value is read with.
  key(line, joined, shift, at)
  if value_meaning.key(line, at) returns (name, end) {
    assignment(
      line,
      joined,
      shift,
      end,
      fields.first_where(field => field.key == name)?.shape else :anything,
    )
  }
}

proof fn parameter_series(
  line: Str,
  joined: Str,
  shift: Int,
  at: Int,
  fields: [Field<ValueShape>],
) {
  spec alone = meaning.parameter_series(line, at, fields)
  spec within = meaning.parameter_series(joined, at + shift, fields)

  require is_within(line, joined, shift, at)
  decreases line.size - at

  claim if alone succeeds { within == (alone.0, alone.1 + shift) }
  claim if alone fails fault {
    is_cut_short(fault, line, joined, shift)
      or (within fails moved and is_moved(moved, fault, shift))
  }

  if at < line.size {
    start = line.bytes.skip(at + 1, meaning.space)
    skip(line, joined, shift, at + 1, meaning.space)
    parameter(line, joined, shift, start, fields)
    if meaning.parameter(line, start, fields) returns (_, end) {
      parameter_series(line, joined, shift, end, fields)
    }
  }
}

proof fn parameters(line: Str, joined: Str, shift: Int, at: Int, fields: [Field<ValueShape>]) {
  spec alone = meaning.parameters(line, at, fields)
  spec within = meaning.parameters(joined, at + shift, fields)

  require is_within(line, joined, shift, at)

  claim if alone succeeds { within == (alone.0, alone.1 + shift) }
  claim if alone fails fault {
    is_cut_short(fault, line, joined, shift)
      or (within fails moved and is_moved(moved, fault, shift))
  }

  parameter_series(line, joined, shift, at, fields)
}

proof fn item(line: Str, joined: Str, shift: Int, at: Int, shape: ItemShape) {
  spec alone = meaning.item(line, at, shape)
  spec within = meaning.item(joined, at + shift, shape)

  require is_within(line, joined, shift, at)

  claim if alone succeeds { within == (alone.0, alone.1 + shift) }
  claim if alone fails fault {
    is_cut_short(fault, line, joined, shift)
      or (within fails moved and is_moved(moved, fault, shift))
  }

  typed_value(line, joined, shift, at, shape.value)
  if meaning.typed_value(line, at, shape.value) returns (_, end) {
    parameters(line, joined, shift, end, shape.parameters)
  }
}

// ## Members

proof fn rest_of_items(
  line: Str,
  joined: Str,
  shift: Int,
  opening: Int,
  at: Int,
  shape: ItemShape,
) {
  spec alone = meaning.rest_of_items(line, opening, at, shape)
  spec within = meaning.rest_of_items(joined, opening + shift, at + shift, shape)

  require is_within(line, joined, shift, at), 0 <= opening < at
  decreases line.size - at

  claim if alone succeeds { within == (alone.0, alone.1 + shift) }
  claim if alone fails fault {
    is_cut_short(fault, line, joined, shift)
      or (within fails moved and is_moved(moved, fault, shift))
  }

  start = line.bytes.skip(at, meaning.space)
  skip(line, joined, shift, at, meaning.space)
  item(line, joined, shift, start, shape)
  if meaning.item(line, start, shape) returns (_, end) {
    rest_of_items(line, joined, shift, opening, end, shape)
  }
}

proof fn inner_list(line: Str, joined: Str, shift: Int, at: Int, shape: InnerListShape) {
  spec alone = meaning.inner_list(line, at, shape)
  spec within = meaning.inner_list(joined, at + shift, shape)

  require is_within(line, joined, shift, at), at < line.size

  claim if alone succeeds { within == (alone.0, alone.1 + shift) }
  claim if alone fails fault {
    is_cut_short(fault, line, joined, shift)
      or (within fails moved and is_moved(moved, fault, shift))
  }

  rest_of_items(line, joined, shift, at, at + 1, shape.item)
  if meaning.rest_of_items(line, at, at + 1, shape.item) returns (_, end) {
    parameters(line, joined, shift, end, shape.parameters)
  }
}

pub proof fn member(line: Str, joined: Str, shift: Int, at: Int, shape: MemberShape) {
  spec alone = meaning.member(line, at, shape)
  spec within = meaning.member(joined, at + shift, shape)

  require is_within(line, joined, shift, at)

  claim if alone succeeds { within == (alone.0, alone.1 + shift) }
  claim if alone fails fault {
    is_cut_short(fault, line, joined, shift)
      or (within fails moved and is_moved(moved, fault, shift))
  }

  item(line, joined, shift, at, meaning.item_shape(shape))
  if at < line.size {
    inner_list(line, joined, shift, at, meaning.inner_list_shape(shape))
  }
}

proof fn member_assignment(line: Str, joined: Str, shift: Int, at: Int, shape: MemberShape) {
  spec alone = meaning.member_assignment(line, at, shape)
  spec within = meaning.member_assignment(joined, at + shift, shape)

  require is_within(line, joined, shift, at)

  claim if alone succeeds { within == (alone.0, alone.1 + shift) }
  claim if alone fails fault {
    is_cut_short(fault, line, joined, shift)
      or (within fails moved and is_moved(moved, fault, shift))
  }

  if at < line.size { member(line, joined, shift, at + 1, shape) }
  parameters(line, joined, shift, at, meaning.item_shape(shape).parameters)
}

pub proof fn dictionary_entry(line: Str, joined: Str, shift: Int, at: Int, shape: DictionaryShape) {
  spec alone = meaning.dictionary_entry(line, at, shape)
  spec within = meaning.dictionary_entry(joined, at + shift, shape)

  require is_within(line, joined, shift, at)

  claim if alone succeeds { within == (alone.0, alone.1 + shift) }
  claim if alone fails fault {
    is_cut_short(fault, line, joined, shift)
      or (within fails moved and is_moved(moved, fault, shift))
  }

  key(line, joined, shift, at)
  if value_meaning.key(line, at) returns (name, end) {
    member_assignment(line, joined, shift, end, meaning.shape_of_key(shape, name) else :anything)
  }
}
