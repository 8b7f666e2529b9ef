// Reads a header, and checks each part against its shape while its position is still known.
//
// In the grammar a series is recursive, and here it's a loop. So each loop's invariants say that
// the `whole` series is what's been read so far plus the `rest`, and fails if that does.

import ./errors { Fault, Problem, ReadError }
import ./keyed { Entry }
import ./members { Dictionary, InnerList, Item, Member, Parameters }
import ./shapes { DictionaryShape, Fields, InnerListShape, ItemShape, MemberShape, ValueShape }
import ./value_reader { eat, read_key, read_value }
import ./values { Value }
import ./spec/fitting
import ./spec/loop_invariants
import ./spec/meaning
import ./spec/spelling
import ./spec/value_meaning

const blanks = ascii_set(" \t")

// ## Whole headers
// Each line is read by itself. If they were joined first, a quote that's left open on one line
// would swallow the members that someone else added on the next.

pub fn read_item_header(lines: [Str], shape: ItemShape) -> Item fails ReadError {
  claim if fails error { error.points_into(lines) }
  claim if succeeds { fitting.item_fits(result, shape) }
  claim if succeeds { meaning.item_header(lines, shape) == result }
  claim if fails error { meaning.item_header(lines, shape) fails error }

  line = lines.first() else fail at_end(lines, :expected_value)
  item = read_item_line(line, shape) catch fault { fail on_line(0, fault) }
  if lines.size > 1 { fail on_line(1, Fault { at: 0, problem: :expected_end }) }
  item
}

pub fn read_list_header(lines: [Str], shape: MemberShape) -> List<Member> fails ReadError {
  claim if fails error { error.points_into(lines) }
  claim if succeeds { fitting.list_fits(result, shape) }
  claim if succeeds { meaning.list_header(lines, 0, shape) == result }
  claim if fails error { meaning.list_header(lines, 0, shape) fails error }
  claim every sent: List<Member> {
    if fitting.list_fits(sent, shape)
        and lines.size == 1
        and lines[0] == spelling.of_list(sent, 0) {
      succeeds and result == sent
    }
  }

  var list = List<Member>()
  for index, line in lines {
    spec whole = meaning.list_header(lines, 0, shape)
    spec rest = meaning.list_header(lines, index, shape)

    invariant if rest succeeds { whole == list + rest }
    invariant if rest fails error { whole fails error }

    found = read_list_line(line, lines.size == 1, shape) catch fault { fail on_line(index, fault) }
    list.append(found)
  }

  list
}

pub fn read_dictionary_header(lines: [Str], shape: DictionaryShape) -> Dictionary fails ReadError {
  claim if fails error { error.points_into(lines) }
  claim if succeeds { fitting.dictionary_fits(result, shape) }
  claim if succeeds { meaning.dictionary_header(lines, shape) == result }
  claim if fails error { meaning.dictionary_header(lines, shape) fails error }
  claim if succeeds {
    every sent in meaning.dictionary_lines(lines, 0, shape) {
      any entry in result.entries { entry.key == sent.key }
    }
  }

  claim if succeeds and meaning.dictionary_lines(lines, 0, shape) returns arrivals {
    (every entry in result.entries { arrivals.has(entry) }) and every index, sent in arrivals {
      if keyed.is_last_of_key(arrivals, index) { result.entries.has(sent) }
    }
  }

  claim every sent: Dictionary {
    if fitting.dictionary_fits(sent, shape)
        and lines.size == 1
        and lines[0] == spelling.of_dictionary(sent.entries, 0) {
      succeeds and result == sent
    }
  }

  var entries = List<Entry<Member>>()
  for index, line in lines {
    spec whole = meaning.dictionary_lines(lines, 0, shape)
    spec rest = meaning.dictionary_lines(lines, index, shape)

    invariant if rest succeeds { whole == entries + rest }
    invariant if rest fails error { whole fails error }
    invariant every entry in entries { fitting.dictionary_entry_fits(entry, shape) }
    invariant every sent: Dictionary {
      if fitting.dictionary_fits(sent, shape)
          and lines.size == 1
          and lines[0] == spelling.of_dictionary(sent.entries, 0) {
        if index == 0 { entries.is_empty() } else { entries == sent.entries }
      }
    }

    found = read_dictionary_line(line, lines.size == 1, shape) catch fault {
      fail on_line(index, fault)
    }

    entries.append(found)
  }

  dictionary = keyed.from_entries(entries)

  // Sorting adds no entry. Without this step, the proof takes over a minute.
  prove every entry in dictionary.entries { fitting.dictionary_entry_fits(entry, shape) }

  shapes.check_required(shape.fields, dictionary) catch problem { fail at_end(lines, problem) }
  dictionary
}

// An error for something that was still to come when the header ended.
fn at_end(lines: [Str], take problem: Problem) -> ReadError {
  last = lines.last() else return ReadError { line: 1, column: 1, problem }
  on_line(lines.size - 1, Fault { at: last.size, problem })
}

fn on_line(index: Size, take fault: Fault) -> ReadError {
  ReadError { line: index + 1, column: fault.at + 1, problem: fault.problem }
}

// ## One line

fn read_item_line(line: Str, shape: ItemShape) -> Item fails Fault {
  claim if fails fault { fault.at <= line.size }
  claim if succeeds { fitting.item_fits(result, shape) }
  claim if succeeds { meaning.item_line(line, shape) == result }
  claim if fails fault { meaning.item_line(line, shape) fails fault }
  claim every sent: Item {
    if fitting.item_fits(sent, shape) and line == spelling.of_item(sent) {
      succeeds and result == sent
    }
  }

  var at: Size = line.bytes.skip(0, blanks)
  item = read_item(line, edit at, shape)
  at = line.bytes.skip(at, blanks)
  if at < line.size { fail Fault { at, problem: :expected_end } }
  item
}

// A blank line is an empty header if it's the only one. Among others it's a missing member, as it
// would be once they were joined by commas.
fn read_list_line(line: Str, is_only_line: Bool, shape: MemberShape) -> List<Member> fails Fault {
  claim if fails fault { fault.at <= line.size }
  claim if succeeds { fitting.list_fits(result, shape) }
  claim if succeeds { meaning.list_line(line, is_only_line, shape) == result }
  claim if fails fault { meaning.list_line(line, is_only_line, shape) fails fault }
  claim every sent: List<Member> {
    if is_only_line and fitting.list_fits(sent, shape) and line == spelling.of_list(sent, 0) {
      succeeds and result == sent
    }
  }

  var list = List<Member>(), at: Size = line.bytes.skip(0, blanks)
  if is_only_line and at == line.size { return list }
  while list.is_empty() or at < line.size {
    spec whole = meaning.list_line(line, is_only_line, shape)
    spec rest = meaning.members_from(line, at + 1, shape)

    invariant if list.is_empty() {
      at == line.bytes.skip(0, blanks)
    } else if at == line.size {
      whole == list
    } else if line[at] != ',' {
      whole fails fault and fault == Fault { at, problem: :expected_comma }
    } else {
      (if rest succeeds { whole == list + rest }) and (if rest fails fault { whole fails fault })
    }

    invariant every sent: List<Member> {
      if is_only_line and fitting.list_fits(sent, shape) and line == spelling.of_list(sent, 0) {
        list.is_prefix_of(sent) and loop_invariants.in_list(line, at, sent, list.size)
      }
    }

    if not list.is_empty() { read_comma(line, edit at) }
    list.push(read_member(line, edit at, shape))
    at = line.bytes.skip(at, blanks)
  }

  list
}

fn read_dictionary_line(
  line: Str,
  is_only_line: Bool,
  shape: DictionaryShape,
) -> List<Entry<Member>> fails Fault {
  claim if fails fault { fault.at <= line.size }
  claim if succeeds {
    every entry in result { fitting.dictionary_entry_fits(entry, shape) }
  }

  claim if succeeds { meaning.dictionary_line(line, is_only_line, shape) == result }

  claim if fails fault {
    meaning.dictionary_line(line, is_only_line, shape) fails fault
  }

  claim every sent: Dictionary {
    if is_only_line
        and fitting.dictionary_fits(sent, shape)
        and line == spelling.of_dictionary(sent.entries, 0) {
      succeeds and result == sent.entries
    }
  }

  var entries = List<Entry<Member>>(), at: Size = line.bytes.skip(0, blanks)
  if is_only_line and at == line.size { return entries }
  while entries.is_empty() or at < line.size {
    spec whole = meaning.dictionary_line(line, is_only_line, shape)
    spec rest = meaning.entries_from(line, at + 1, shape)

    invariant if entries.is_empty() {
      at == line.bytes.skip(0, blanks)
    } else if at == line.size {
      whole == entries
    } else if line[at] != ',' {
      whole fails fault and fault == Fault { at, problem: :expected_comma }
    } else {
      (if rest succeeds { whole == entries + rest }) and (if rest fails fault { whole fails fault })
    }

    invariant every sent: Dictionary {
      if is_only_line
          and fitting.dictionary_fits(sent, shape)
          and line == spelling.of_dictionary(sent.entries, 0) {
        entries.is_prefix_of(sent.entries)
          and loop_invariants.in_dictionary(line, at, sent.entries, entries.size)
      }
    }

    if not entries.is_empty() { read_comma(line, edit at) }
    entries.push(read_dictionary_entry(line, edit at, shape))
    at = line.bytes.skip(at, blanks)
  }

  entries
}

fn read_comma(line: Str, edit at: Size) fails Fault {
  require at <= line.size
  claim if succeeds { old at < at <= line.size }
  claim if fails fault { fault.at <= line.size }

  if not eat(line, edit at, ',') { fail Fault { at, problem: :expected_comma } }
  at = line.bytes.skip(at, blanks)
}

// ## The parts of a line

fn read_dictionary_entry(line: Str, edit at: Size, shape: DictionaryShape) -> Entry<Member>
    fails Fault {
  require at <= line.size
  claim if succeeds { old at < at <= line.size }
  claim if fails fault { fault.at <= line.size }
  claim if succeeds { fitting.dictionary_entry_fits(result, shape) }
  claim if succeeds {
    meaning.dictionary_entry(line, old at, shape) == (result, at)
  }

  claim if fails fault { meaning.dictionary_entry(line, old at, shape) fails fault }
  claim every sent: Entry<Member> {
    if fitting.dictionary_entry_fits(sent, shape)
        and spelling.has_member(line, old at, spelling.of_dictionary_entry(sent)) {
      succeeds and result == sent and at == old at + spelling.of_dictionary_entry(sent).size
    }
  }

  key = read_key(line, edit at)
  declared = shape.for_key(key)
  value = read_member_assignment(line, edit at, declared else :anything)
  Entry { key, value, is_declared: declared is not none }
}

// Reads what follows a dictionary's key. With no `=`, that's a flag that's on, and its parameters.
fn read_member_assignment(line: Str, edit at: Size, shape: MemberShape) -> Member fails Fault {
  require at <= line.size
  claim if succeeds { old at <= at <= line.size }
  claim if fails fault { fault.at <= line.size }
  claim if succeeds { fitting.member_fits(result, shape) }
  claim if succeeds {
    meaning.member_assignment(line, old at, shape) == (result, at)
  }

  claim if fails fault { meaning.member_assignment(line, old at, shape) fails fault }
  claim every sent: Member {
    if fitting.member_fits(sent, shape)
        and spelling.has_member(line, old at, spelling.of_member_assignment(sent)) {
      succeeds and result == sent and at == old at + spelling.of_member_assignment(sent).size
    }
  }

  if eat(line, edit at, '=') { return read_member(line, edit at, shape) }
  item_shape = shape.for_item() catch problem { fail Fault { at, problem } }
  value = read_assignment(line, edit at, item_shape.value)
  :item(Item { value, parameters: read_parameters(line, edit at, item_shape.parameters) })
}

fn read_member(line: Str, edit at: Size, shape: MemberShape) -> Member fails Fault {
  require at <= line.size
  claim if succeeds { old at < at <= line.size }
  claim if fails fault { fault.at <= line.size }
  claim if succeeds { fitting.member_fits(result, shape) }
  claim if succeeds { meaning.member(line, old at, shape) == (result, at) }
  claim if fails fault { meaning.member(line, old at, shape) fails fault }
  claim every sent: Member {
    if fitting.member_fits(sent, shape)
        and spelling.has_member(line, old at, spelling.of_member(sent)) {
      succeeds and result == sent and at == old at + spelling.of_member(sent).size
    }
  }

  if line.get(at) == '(' {
    list_shape = shape.for_inner_list() catch problem { fail Fault { at, problem } }
    :inner_list(read_inner_list(line, edit at, list_shape))
  } else {
    item_shape = shape.for_item() catch problem { fail Fault { at, problem } }
    :item(read_item(line, edit at, item_shape))
  }
}

fn read_inner_list(line: Str, edit at: Size, shape: InnerListShape) -> InnerList fails Fault {
  require at < line.size
  claim if succeeds { old at < at <= line.size }
  claim if fails fault { fault.at <= line.size }
  claim if succeeds { fitting.inner_list_fits(result, shape) }
  claim if succeeds { meaning.inner_list(line, old at, shape) == (result, at) }
  claim if fails fault { meaning.inner_list(line, old at, shape) fails fault }
  claim every sent: InnerList {
    if fitting.inner_list_fits(sent, shape)
        and spelling.has_member(line, old at, spelling.of_inner_list(sent)) {
      succeeds and result == sent and at == old at + spelling.of_inner_list(sent).size
    }
  }

  opening = at
  at += 1

  // The invariants only speak of the items. This step carries a fault in those over to the claim,
  // which is about the whole inner list, once for all of the ways that the loop can fail.
  prove if meaning.rest_of_items(line, opening, at, shape.item) fails fault {
    meaning.inner_list(line, opening, shape) fails fault
  }

  var items = List<Item>()
  loop {
    spec whole = meaning.rest_of_items(line, opening, opening + 1, shape.item)
    spec rest = meaning.rest_of_items(line, opening, at, shape.item)

    invariant items.is_empty() == (at == opening + 1)
    invariant if rest succeeds { whole == (items + rest.0, rest.1) }
    invariant if rest fails fault { whole fails fault }
    invariant every sent: InnerList {
      if fitting.inner_list_fits(sent, shape)
          and spelling.has_member(line, opening, spelling.of_inner_list(sent)) {
        closing = opening + 1 + spelling.of_items(sent.items, 0).size
        items.is_prefix_of(sent.items)
          and loop_invariants.in_items(line, at, closing, sent.items, items.size)
      }
    }

    gap = at
    at = line.bytes.skip(gap, " ")
    if eat(line, edit at, ')') { break }
    if at == line.size { fail Fault { at: opening, problem: :unclosed_inner_list } }
    if at == gap and not items.is_empty() { fail Fault { at, problem: :expected_space } }
    items.push(read_item(line, edit at, shape.item))
  }

  // No item is left, so the grammar has the same ones, and looks for parameters at the same place.
  prove meaning.rest_of_items(line, opening, opening + 1, shape.item) == (items, at)
  InnerList { items, parameters: read_parameters(line, edit at, shape.parameters) }
}

fn read_item(line: Str, edit at: Size, shape: ItemShape) -> Item fails Fault {
  require at <= line.size
  claim if succeeds { old at < at <= line.size }
  claim if fails fault { fault.at <= line.size }
  claim if succeeds { fitting.item_fits(result, shape) }
  claim if succeeds { meaning.item(line, old at, shape) == (result, at) }
  claim if fails fault { meaning.item(line, old at, shape) fails fault }
  claim every sent: Item {
    if fitting.item_fits(sent, shape)
        and spelling.has_member(line, old at, spelling.of_item(sent)) {
      succeeds and result == sent and at == old at + spelling.of_item(sent).size
    }
  }

  value = read_typed_value(line, edit at, shape.value)
  Item { value, parameters: read_parameters(line, edit at, shape.parameters) }
}

fn read_parameters(line: Str, edit at: Size, fields: Fields<ValueShape>) -> Parameters fails Fault {
  require at <= line.size
  claim if succeeds { old at <= at <= line.size }
  claim if fails fault { fault.at <= line.size }
  claim if succeeds { fitting.parameters_fit(result, fields) }
  claim if succeeds { meaning.parameters(line, old at, fields) == (result, at) }
  claim if fails fault { meaning.parameters(line, old at, fields) fails fault }
  claim every sent: Parameters {
    if fitting.parameters_fit(sent, fields)
        and spelling.has_member(line, old at, spelling.of_parameters(sent.entries, 0)) {
      succeeds and result == sent and at == old at + spelling.of_parameters(sent.entries, 0).size
    }
  }

  // The invariants only speak of the series as it arrived. This step carries a fault in that over
  // to the claim, which is about the sorted and checked parameters.
  prove if meaning.parameter_series(line, at, fields) fails fault {
    meaning.parameters(line, at, fields) fails fault
  }

  var entries = List<Entry<Value>>()
  while eat(line, edit at, ';') {
    spec whole = meaning.parameter_series(line, old at, fields)
    spec rest = meaning.parameter_series(line, at, fields)

    decreases line.size - at
    invariant if rest succeeds { whole == (entries + rest.0, rest.1) }
    invariant if rest fails fault { whole fails fault }
    invariant every entry in entries { fitting.parameter_fits(entry, fields) }
    invariant every sent: Parameters {
      part = spelling.of_parameters(sent.entries, 0)
      if fitting.parameters_fit(sent, fields) and spelling.has_member(line, old at, part) {
        entries.is_prefix_of(sent.entries)
          and loop_invariants.in_parameters(
            line,
            at,
            old at + part.size,
            sent.entries,
            entries.size,
          )
      }
    }

    at = line.bytes.skip(at, " ")
    entries.push(read_parameter(line, edit at, fields))
  }

  // No parameter is left, so the grammar has the same series, and ends it at the same place.
  prove meaning.parameter_series(line, old at, fields) == (entries, at)

  // The grammar sorts its series with `from_entries` too. Identical arguments give identical
  // results, which spares the prover from reasoning about the sort.
  spec arrivals = meaning.parameter_series(line, old at, fields).0
  prove identical(arrivals, entries)
  parameters = keyed.from_entries(entries)
  prove identical(parameters, keyed.from_entries(arrivals))

  // The definition is opaque. Unfolding it shows that it looks for the same missing key.
  proof unfold meaning.parameters(line, old at, fields)
  shapes.check_required(fields, parameters) catch problem { fail Fault { at, problem } }
  parameters
}

fn read_parameter(line: Str, edit at: Size, fields: Fields<ValueShape>) -> Entry<Value>
    fails Fault {
  require at <= line.size
  claim if succeeds { old at < at <= line.size }
  claim if fails fault { fault.at <= line.size }
  claim if succeeds { fitting.parameter_fits(result, fields) }
  claim if succeeds { meaning.parameter(line, old at, fields) == (result, at) }
  claim if fails fault { meaning.parameter(line, old at, fields) fails fault }
  claim every sent: Entry<Value> {
    if fitting.parameter_fits(sent, fields)
        and spelling.has_value(line, old at, spelling.of_parameter(sent)) {
      succeeds and result == sent and at == old at + spelling.of_parameter(sent).size
    }
  }

  key = read_key(line, edit at)
  declared = shapes.shape_of(fields, key)
  value = read_assignment(line, edit at, declared else :anything)
  Entry { key, value, is_declared: declared is not none }
}

// Reads what follows a key. A key with no `=` is a flag that's on.
fn read_assignment(line: Str, edit at: Size, shape: ValueShape) -> Value fails Fault {
  require at <= line.size
  claim if succeeds { old at <= at <= line.size }
  claim if fails fault { fault.at <= line.size }
  claim if succeeds { fitting.value_fits(result, shape) }
  claim if succeeds { meaning.assignment(line, old at, shape) == (result, at) }
  claim if fails fault { meaning.assignment(line, old at, shape) fails fault }
  claim every sent: Value {
    if fitting.value_fits(sent, shape)
        and spelling.has_value(line, old at, spelling.of_assignment(sent)) {
      succeeds and result == sent and at == old at + spelling.of_assignment(sent).size
    }
  }

  if eat(line, edit at, '=') { return read_typed_value(line, edit at, shape) }
  shape.check(:flag(true)) catch problem { fail Fault { at, problem } }
  :flag(true)
}

fn read_typed_value(line: Str, edit at: Size, shape: ValueShape) -> Value fails Fault {
  require at <= line.size
  claim if succeeds { old at < at <= line.size }
  claim if fails fault { fault.at <= line.size }
  claim if succeeds { fitting.value_fits(result, shape) }
  claim if succeeds { meaning.typed_value(line, old at, shape) == (result, at) }
  claim if fails fault { meaning.typed_value(line, old at, shape) fails fault }
  claim every sent: Value {
    if fitting.value_fits(sent, shape)
        and spelling.has_value(line, old at, spelling.of_value(sent)) {
      succeeds and result == sent and at == old at + spelling.of_value(sent).size
    }
  }

  // Whatever was declared, a value isn't taken for one of another type.
  claim if succeeds { value_meaning.is_marked_by(result, line[old at]) }

  start = at
  value = read_value(line, edit at)
  shape.accept(value) catch problem { fail Fault { at: start, problem } }
}
