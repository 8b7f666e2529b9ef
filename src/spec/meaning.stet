// What any text means as a header of some shape, or else where and why it's refused. As in
// value_meaning.stet, a part's definition gives the part and the offset at which it ends. The
// reader claims to agree with these on every input, so change a rule here first.

import ../errors { Fault, Problem, ReadError }
import ../keyed { Entry }
import ../members { Dictionary, InnerList, Item, Member, Parameters }
import ../shapes {
  DictionaryShape, Field, InnerListShape, ItemShape, MemberShape, ValueShape, any_inner_list,
  any_item,
}
import ../values { Name, Thousandths, Value }
import ./fitting
import ./safe_to_log
import ./value_meaning { is_at }

pub const space = ascii_set(" ")
pub const blank = ascii_set(" \t")

// ## Whole headers

pub spec fn item_header(lines: [Str], shape: ItemShape) -> Item fails ReadError {
  claim if fails error { safe_to_log.for_item(error.problem, shape) }

  if lines.size == 0 {
    fail ReadError { line: 1, column: 1, problem: :expected_value }
  }

  found = item_line(lines[0], shape) catch fault { fail error_at(0, fault) }
  if lines.size > 1 {
    fail ReadError { line: 2, column: 1, problem: :expected_end }
  }

  found
}

// The members on the lines from the index `from` on.
pub spec fn list_header(lines: [Str], from: Int, shape: MemberShape) -> [Member] fails ReadError {
  require 0 <= from <= lines.size
  decreases lines.size - from
  claim if fails error { safe_to_log.for_member(error.problem, shape) }

  if from == lines.size { return [] }
  first = list_line(lines[from], lines.size == 1, shape) catch fault { fail error_at(from, fault) }
  first + list_header(lines, from + 1, shape)
}

// The dictionary that was sent, before its defaults are filled in.
pub spec fn dictionary_header(lines: [Str], shape: DictionaryShape) -> Dictionary fails ReadError {
  arrivals = dictionary_lines(lines, 0, shape)
  found = keyed.from_entries(arrivals)
  if fitting.first_missing(shape.fields, found) is some(key) {
    column = if lines.size == 0 { 1 } else { lines[lines.size - 1].size + 1 }
    fail ReadError { line: max(lines.size, 1), column, problem: :missing(key) }
  }

  found
}

// Whether `whole` holds what was sent, the default of each key that wasn't, and nothing else.
pub spec fn is_filled_in(
  whole: Dictionary,
  sent: Dictionary,
  fields: [Field<MemberShape>],
) -> Bool {
  fitting.has_defaulted(whole, fields)
    and (every entry in sent.entries { whole.entries.has(entry) })
    and every entry in whole.entries {
      sent.entries.has(entry) or fitting.is_default(entry, fields)
    }
}

// The members on the lines from the index `from` on, in the order that they were sent and with
// their repeats.
pub spec fn dictionary_lines(lines: [Str], from: Int, shape: DictionaryShape) -> [Entry<Member>]
    fails ReadError {
  require 0 <= from <= lines.size
  decreases lines.size - from
  claim if fails error { safe_to_log.for_dictionary(error.problem, shape) }

  if from == lines.size { return [] }
  first = dictionary_line(lines[from], lines.size == 1, shape) catch fault {
    fail error_at(from, fault)
  }

  first + dictionary_lines(lines, from + 1, shape)
}

pub spec fn error_at(index: Int, fault: Fault) -> ReadError {
  ReadError { line: index + 1, column: fault.at + 1, problem: fault.problem }
}

// ## One line

pub spec fn item_line(line: Str, shape: ItemShape) -> Item fails Fault {
  opaque

  claim if fails fault { safe_to_log.for_item(fault.problem, shape) }

  (found, found_end) = item(line, line.bytes.skip(0, blank), shape)
  end = line.bytes.skip(found_end, blank)
  if end < line.size { fail Fault { at: end, problem: :expected_end } }
  found
}

// A line needs a member, unless it's the header's only one.
pub spec fn list_line(line: Str, is_only_line: Bool, shape: MemberShape) -> [Member] fails Fault {
  opaque

  claim if fails fault { safe_to_log.for_member(fault.problem, shape) }

  if is_only_line and line.bytes.skip(0, blank) == line.size { return [] }
  members_from(line, 0, shape)
}

// One member or more, with commas between them, from `at` to the end of the line.
pub spec fn members_from(line: Str, at: Int, shape: MemberShape) -> [Member] fails Fault {
  require 0 <= at <= line.size
  decreases line.size - at
  claim if fails fault { safe_to_log.for_member(fault.problem, shape) }

  (first, first_end) = member(line, line.bytes.skip(at, blank), shape)
  end = line.bytes.skip(first_end, blank)
  if end == line.size { return [first] }
  if line[end] != ',' { fail Fault { at: end, problem: :expected_comma } }
  [first] + members_from(line, end + 1, shape)
}

pub spec fn dictionary_line(
  line: Str,
  is_only_line: Bool,
  shape: DictionaryShape,
) -> [Entry<Member>] fails Fault {
  opaque

  claim if fails fault { safe_to_log.for_dictionary(fault.problem, shape) }

  if is_only_line and line.bytes.skip(0, blank) == line.size { return [] }
  entries_from(line, 0, shape)
}

// The same as `members_from`, for a dictionary.
pub spec fn entries_from(line: Str, at: Int, shape: DictionaryShape) -> [Entry<Member>]
    fails Fault {
  require 0 <= at <= line.size
  decreases line.size - at
  claim if succeeds { at + result.size <= line.size }
  claim if fails fault { safe_to_log.for_dictionary(fault.problem, shape) }

  (first, first_end) = dictionary_entry(line, line.bytes.skip(at, blank), shape)
  end = line.bytes.skip(first_end, blank)
  if end == line.size { return [first] }
  if line[end] != ',' { fail Fault { at: end, problem: :expected_comma } }
  [first] + entries_from(line, end + 1, shape)
}

// ## Members

pub spec fn dictionary_entry(line: Str, at: Int, shape: DictionaryShape) -> (Entry<Member>, Int)
    fails Fault {
  opaque

  require 0 <= at <= line.size
  claim if succeeds { at < result.1 <= line.size }
  claim if fails fault { safe_to_log.for_dictionary(fault.problem, shape) }

  (key, key_end) = value_meaning.key(line, at)
  declared = shape_of_key(shape, key)
  (value, end) = member_assignment(line, key_end, declared else :anything)
  (Entry { key, value, is_declared: declared is not none }, end)
}

// A named key has its own shape, and any other has that of the free keys, if there is one.
pub spec fn shape_of_key(shape: DictionaryShape, key: Name) -> MemberShape? {
  shape.fields.first_where(field => field.key == key)?.shape else shape.free_keys
}

// What follows a dictionary's key. With no `=`, that's a flag that's on, and its parameters.
pub spec fn member_assignment(line: Str, at: Int, shape: MemberShape) -> (Member, Int) fails Fault {
  opaque

  require 0 <= at <= line.size
  claim if succeeds { at <= result.1 <= line.size }
  claim if fails fault { safe_to_log.for_member(fault.problem, shape) }

  if is_at(line, at, '=') { return member(line, at + 1, shape) }
  if shape is :inner_list(_) { fail Fault { at, problem: :expected_inner_list } }
  declared = item_shape(shape)
  if not fitting.value_fits(:flag(true), declared.value) {
    fail Fault { at, problem: :wrong_type(declared.value) }
  }

  (found, end) = parameters(line, at, declared.parameters)
  (:item(Item { value: :flag(true), parameters: found }), end)
}

pub spec fn member(line: Str, at: Int, shape: MemberShape) -> (Member, Int) fails Fault {
  opaque

  require 0 <= at <= line.size
  claim if succeeds { at < result.1 <= line.size }
  claim if fails fault { safe_to_log.for_member(fault.problem, shape) }

  if is_at(line, at, '(') {
    if shape is :item(declared) { fail Fault { at, problem: :wrong_type(declared.value) } }
    (list, end) = inner_list(line, at, inner_list_shape(shape))
    (:inner_list(list), end)
  } else {
    if shape is :inner_list(_) { fail Fault { at, problem: :expected_inner_list } }
    (found, end) = item(line, at, item_shape(shape))
    (:item(found), end)
  }
}

// The shape that judges a member of each kind, where that kind is allowed.

pub spec fn item_shape(shape: MemberShape) -> ItemShape {
  match shape {
    :item(declared) | :item_or_inner_list(declared, _) => declared
    :inner_list(_) | :anything => any_item
  }
}

pub spec fn inner_list_shape(shape: MemberShape) -> InnerListShape {
  match shape {
    :inner_list(declared) | :item_or_inner_list(_, declared) => declared
    :item(_) | :anything => any_inner_list
  }
}

pub spec fn inner_list(line: Str, at: Int, shape: InnerListShape) -> (InnerList, Int) fails Fault {
  opaque

  require 0 <= at < line.size
  claim if succeeds { at < result.1 <= line.size }
  claim if fails fault { safe_to_log.for_inner_list(fault.problem, shape) }

  (items, items_end) = rest_of_items(line, at, at + 1, shape.item)
  (found, end) = parameters(line, items_end, shape.parameters)
  (InnerList { items, parameters: found }, end)
}

// The items from `at` to the closing parenthesis, of an inner list that starts at `opening`.
pub spec fn rest_of_items(line: Str, opening: Int, at: Int, shape: ItemShape) -> ([Item], Int)
    fails Fault {
  require 0 <= opening < at <= line.size
  decreases line.size - at
  claim if succeeds { at + result.0.size < result.1 <= line.size }
  claim if fails fault { safe_to_log.for_item(fault.problem, shape) }

  start = line.bytes.skip(at, space)
  if start == line.size { fail Fault { at: opening, problem: :unclosed_inner_list } }
  if line[start] == ')' { return ([], start + 1) }
  if start == at and at > opening + 1 { fail Fault { at, problem: :expected_space } }
  (first, first_end) = item(line, start, shape)
  (rest, end) = rest_of_items(line, opening, first_end, shape)
  ([first] + rest, end)
}

// ## Items

pub spec fn item(line: Str, at: Int, shape: ItemShape) -> (Item, Int) fails Fault {
  opaque

  require 0 <= at <= line.size
  claim if succeeds { at < result.1 <= line.size }
  claim if fails fault { safe_to_log.for_item(fault.problem, shape) }

  (value, value_end) = typed_value(line, at, shape.value)
  (found, end) = parameters(line, value_end, shape.parameters)
  (Item { value, parameters: found }, end)
}

pub spec fn parameters(line: Str, at: Int, fields: [Field<ValueShape>]) -> (Parameters, Int)
    fails Fault {
  opaque

  require 0 <= at <= line.size
  claim if succeeds { at <= result.1 <= line.size }
  claim if fails fault { safe_to_log.for_parameters(fault.problem, fields) }

  (arrivals, end) = parameter_series(line, at, fields)
  found = keyed.from_entries(arrivals)
  if fitting.first_missing(fields, found) is some(key) {
    fail Fault { at: end, problem: :missing(key) }
  }

  (found, end)
}

// The parameters in the order that they were sent, with their repeats.
pub spec fn parameter_series(
  line: Str,
  at: Int,
  fields: [Field<ValueShape>],
) -> ([Entry<Value>], Int) fails Fault {
  require 0 <= at <= line.size
  decreases line.size - at
  claim if succeeds { at + result.0.size <= result.1 <= line.size }
  claim if fails fault { safe_to_log.for_parameters(fault.problem, fields) }

  if not is_at(line, at, ';') { return ([], at) }
  (first, first_end) = parameter(line, line.bytes.skip(at + 1, space), fields)
  (rest, end) = parameter_series(line, first_end, fields)
  ([first] + rest, end)
}

pub spec fn parameter(line: Str, at: Int, fields: [Field<ValueShape>]) -> (Entry<Value>, Int)
    fails Fault {
  opaque

  require 0 <= at <= line.size
  claim if succeeds { at < result.1 <= line.size }
  claim if fails fault { safe_to_log.for_parameters(fault.problem, fields) }

  (key, key_end) = value_meaning.key(line, at)
  declared = fields.first_where(field => field.key == key)
  (value, end) = assignment(line, key_end, declared?.shape else :anything)
  (Entry { key, value, is_declared: declared is not none }, end)
}

// What follows a key. With no `=`, that's a flag that's on.
pub spec fn assignment(line: Str, at: Int, shape: ValueShape) -> (Value, Int) fails Fault {
  opaque

  require 0 <= at <= line.size
  claim if succeeds { at <= result.1 <= line.size }
  claim if fails fault { safe_to_log.for_value(fault.problem, shape) }

  if is_at(line, at, '=') { return typed_value(line, at + 1, shape) }
  if not fitting.value_fits(:flag(true), shape) { fail Fault { at, problem: :wrong_type(shape) } }
  (:flag(true), at)
}

pub spec fn typed_value(line: Str, at: Int, shape: ValueShape) -> (Value, Int) fails Fault {
  opaque

  require 0 <= at <= line.size
  claim if succeeds { at < result.1 <= line.size }
  claim if fails fault { safe_to_log.for_value(fault.problem, shape) }

  (value, end) = value_meaning.value(line, at)
  found = accepted(value, shape) catch problem { fail Fault { at, problem } }
  (found, end)
}

// What a well-formed value stands for in a shape.
pub spec fn accepted(value: Value, shape: ValueShape) -> Value fails Problem {
  opaque

  claim if fails problem { safe_to_log.for_value(problem, shape) }

  if fitting.value_fits(value, shape) { return value }
  alternatives = fitting.alternatives(shape)
  if alternatives.first_where(alternative => limits(alternative, value)) is some(own) {
    fail :out_of_range(own)
  }

  if value is :integer(whole)
      and alternatives.first_where(alternative => alternative is :decimal(_, _))
        is some(:decimal(low, high)) {
    if not low.units <= whole * 1000 <= high.units { fail :out_of_range(:decimal(low, high)) }
    return :decimal(Thousandths.units(whole * 1000))
  }

  fail :wrong_type(shape)
}

// Whether the shape is a range or a list for values of this one's type.
pub spec fn limits(shape: ValueShape, value: Value) -> Bool {
  match shape {
    :integer(_, _) => value is :integer(_)
    :decimal(_, _) => value is :decimal(_)
    :date(_, _) => value is :date(_)
    :tokens(_) => value is :token(_)
    else => false
  }
}
