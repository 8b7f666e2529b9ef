// Laws about several calls of the package. This file is only here for its proofs, and the package's
// users can't import it. The lemmas that help to prove the laws are at the end.

import ./headervalues {
  Dictionary, DictionaryHeader, Fields, InnerListShape, Item, ItemHeader, ItemShape, ListHeader,
  Member, MemberShape, Name, Parameters, Printable, ReadError, Token, Value, ValueShape,
}
import ./src/keyed
import ./src/shapes
import ./src/spec/fitting
import ./src/spec/joined_lines { is_joined, is_same_error, is_split_inside_member }
import ./src/spec/meaning
import ./src/spec/spelling
import ./src/spec/unknown_dropped

// ## Round trips

// Whatever is written reads back as an equal value.

pub proof fn item_reads_back(header: ItemHeader, item: Item) {
  claim if header.write(item) returns text { header.read(text) == item }
}

pub proof fn list_reads_back(header: ListHeader, list: List<Member>) {
  claim if header.write(list) returns text { header.read(text) == list }
}

pub proof fn dictionary_reads_back(header: DictionaryHeader, dictionary: Dictionary) {
  claim if header.write(dictionary) returns text { header.read(text) == dictionary }

  // The text spells a smaller dictionary, and there's only one way to fill that in.
  shape = header.declared_shape()
  written = spelling.written(dictionary.entries, shape.fields)
  prove keyed.keys_ascend(written)
  sent = keyed.from_entries(written)
  if header.write(dictionary) returns text {
    prove fitting.dictionary_fits(sent, shape)
    if header.read(text) returns found { filled_in_one_way(found, dictionary, sent, shape.fields) }
  }
}

// Whatever is read can be written.

pub proof fn item_can_be_written(header: ItemHeader, lines: [Str]) {
  claim if header.read_lines(lines) returns item { header.write(item) succeeds }
}

pub proof fn list_can_be_written(header: ListHeader, lines: [Str]) {
  claim if header.read_lines(lines) returns list { header.write(list) succeeds }
}

pub proof fn dictionary_can_be_written(header: DictionaryHeader, lines: [Str]) {
  claim if header.read_lines(lines) returns dictionary { header.write(dictionary) succeeds }
}

// ## One line or several

// All that `read_lines` claims holds for `read` too.

pub proof fn item_on_one_line(header: ItemHeader, line: Str) {
  claim if header.read_lines([line]) returns item { header.read(line) == item }
  claim if header.read_lines([line]) fails error { header.read(line) fails error }
}

pub proof fn list_on_one_line(header: ListHeader, line: Str) {
  claim if header.read_lines([line]) returns list { header.read(line) == list }
  claim if header.read_lines([line]) fails error { header.read(line) fails error }
}

pub proof fn dictionary_on_one_line(header: DictionaryHeader, line: Str) {
  claim if header.read_lines([line]) returns dictionary { header.read(line) == dictionary }
  claim if header.read_lines([line]) fails error { header.read(line) fails error }
}

// A header that's split between members means the same as the joined line. If it's refused, so is
// the joined line, for the same problem at the same byte.

pub proof fn split_list_means_the_same(
  header: ListHeader,
  lines: [Str],
  separator: Str,
  joined: Str,
) {
  require is_joined(lines, separator, joined)
  claim if header.read_lines(lines) returns list { header.read(joined) == list }
  claim if header.read_lines(lines) fails error and not is_split_inside_member(error, lines) {
    header.read(joined) fails moved and is_same_error(moved, error, lines, separator)
  }

  joined_lines.list(lines, separator, joined, header.declared_shape())
}

pub proof fn split_dictionary_means_the_same(
  header: DictionaryHeader,
  lines: [Str],
  separator: Str,
  joined: Str,
) {
  require is_joined(lines, separator, joined)
  claim if header.read_lines(lines) returns dictionary { header.read(joined) == dictionary }
  claim if header.read_lines(lines) fails error and not is_split_inside_member(error, lines) {
    header.read(joined) fails moved and is_same_error(moved, error, lines, separator)
  }

  joined_lines.dictionary(lines, separator, joined, header.declared_shape())
}

// ## Declared, unknown and free keys

// A key that was sent is never lost. It's found by `get` if it's declared and by `unknown` if it
// isn't, and never by both.

pub proof fn no_member_is_lost(header: DictionaryHeader, lines: [Str]) {
  spec shape = header.declared_shape()

  claim if header.read_lines(lines) returns dictionary and dictionary.unknown() returns unknown {
    every sent in meaning.dictionary_lines(lines, 0, shape) {
      is_declared = shape.free_keys is not none
        or any field in shape.fields { field.key == sent.key }
      (dictionary.get(sent.key) is not none) == is_declared
        and (any pair in unknown { pair.0 == sent.key }) == not is_declared
    }
  }
}

pub proof fn no_parameter_is_lost(line: Str, at: Int, fields: Fields<ValueShape>) {
  require 0 <= at <= line.size
  claim if meaning.parameters(line, at, fields) returns (parameters, _)
      and parameters.unknown() returns unknown {
    every sent in meaning.parameter_series(line, at, fields).0 {
      is_declared = any field in fields { field.key == sent.key }
      (parameters.get(sent.key) is not none) == is_declared
        and (any pair in unknown { pair.0 == sent.key }) == not is_declared
    }
  }

  parameters_are_marked(line, at, fields)
}

// Whatever `get` or `declared` hands over under a free key has the shape of the free keys, and
// nothing is kept aside. Each free key that's written has that shape too.

pub proof fn free_keys_are_checked(header: DictionaryHeader, lines: [Str], key: Str) {
  spec shape = header.declared_shape()

  require every field in shape.fields { field.key != key }

  claim if shape.free_keys is some(free) and header.read_lines(lines) returns dictionary {
    dictionary.unknown().is_empty()
      and (if dictionary.get(key) is some(member) { fitting.member_fits(member, free) })
      and every pair in dictionary.declared() { pair.0 != key or fitting.member_fits(pair.1, free) }
  }

  claim every dictionary: Dictionary {
    if shape.free_keys is some(free) and header.write(dictionary) succeeds {
      every entry in dictionary.entries {
        entry.key != key or fitting.member_fits(entry.value, free)
      }
    }
  }
}

// ## Defaults

// A default never replaces what was sent. The last member that came under a key, on any line, is
// the one that's read, with its parameters.
pub proof fn no_member_is_replaced(header: DictionaryHeader, lines: [Str]) {
  spec arrivals = meaning.dictionary_lines(lines, 0, header.declared_shape())

  claim if header.read_lines(lines) returns dictionary {
    every index, sent in arrivals {
      if keyed.is_last_of_key(arrivals, index) { dictionary.entries.has(sent) }
    }
  }
}

// `get` finds each key that has a default, and it holds that default unless a line has the key.
pub proof fn defaults_are_filled_in(header: DictionaryHeader, lines: [Str], index: Int) {
  spec shape = header.declared_shape()
  spec field = shape.fields[index]

  require 0 <= index < shape.fields.size

  claim if field.default is some(value) and header.read_lines(lines) returns dictionary {
    was_sent = any sent in meaning.dictionary_lines(lines, 0, shape) { sent.key == field.key }
    dictionary.get(field.key) is some(:item(item))
      and (was_sent or (item.value == value and item.parameters.entries.is_empty()))
  }
}

// ## Dropping everything unknown

// Once everything unknown is dropped from what was read, no unknown key is left at any depth, all
// else is as it was, and it can be written.

pub proof fn item_is_passed_on(header: ItemHeader, lines: [Str]) {
  claim if header.read_lines(lines) returns sent {
    left = header.without_unknown(sent)
    unknown_dropped.item_is_known(left)
      and unknown_dropped.item_is_kept(left, sent)
      and header.write(left) succeeds
  }
}

pub proof fn list_is_passed_on(header: ListHeader, lines: [Str]) {
  claim if header.read_lines(lines) returns sent {
    left = header.without_unknown(sent)
    unknown_dropped.list_is_known(left)
      and unknown_dropped.list_is_kept(left, sent)
      and header.write(left) succeeds
  }
}

pub proof fn dictionary_is_passed_on(header: DictionaryHeader, lines: [Str]) {
  claim if header.read_lines(lines) returns sent {
    left = header.without_unknown(sent)
    unknown_dropped.dictionary_is_known(left)
      and unknown_dropped.dictionary_is_kept(left, sent)
      and header.write(left) succeeds
  }
}

// ## Values and their shapes

// The order of a value's tokens and alternatives changes neither what's accepted, the value that's
// read, nor where an error is.

spec fn is_alike(a: ValueShape, b: ValueShape) -> Bool {
  if a is :tokens(these) and b is :tokens(those) {
    return (every token in these { those.has(token) }) and every token in those { these.has(token) }
  }

  a == b
}

spec fn has_alternatives_of(a: ValueShape, b: ValueShape) -> Bool {
  every wanted in fitting.alternatives(b) {
    any found in fitting.alternatives(a) { is_alike(found, wanted) }
  }
}

pub proof fn order_is_ignored(line: Str, at: Int, a: ValueShape, b: ValueShape) {
  spec first = meaning.typed_value(line, at, a)
  spec second = meaning.typed_value(line, at, b)

  require 0 <= at <= line.size, has_alternatives_of(a, b), has_alternatives_of(b, a)

  claim every value: Value { fitting.value_fits(value, a) == fitting.value_fits(value, b) }
  claim if first succeeds { second == first }
  claim if first fails fault { second fails other and other.at == fault.at }
}

// However a header was declared, there's no place in it that refuses every value. Each value's
// shape is held by an item's or an inner list's.

spec fn can_be_met(shape: ValueShape) -> Bool {
  any value: Value { fitting.value_fits(value, shape) }
}

pub proof fn item_can_be_met(shape: ItemShape) {
  claim can_be_met(shape.value)
  claim every field in shape.parameters { can_be_met(field.shape) }

  has_example(shape.value)
}

pub proof fn inner_list_can_be_met(shape: InnerListShape) {
  claim every field in shape.parameters { can_be_met(field.shape) }

  prove every field in shape.parameters { can_be_met(field.shape) } by { has_example(field.shape) }
}

// A quoted string and a bare token are neither equal nor spelled alike, whatever their letters.
pub proof fn strings_are_not_tokens(string: Printable, token: Token) {
  claim Value.string(string) != Value.token(token)
  claim spelling.of_value(:string(string)) != spelling.of_value(:token(token))
}

// ## Messages

// An error's message depends only on its position and its problem. `read_lines` claims that the
// problem holds nothing that was sent.
pub proof fn message_adds_nothing(a: ReadError, b: ReadError) {
  require a.line == b.line, a.column == b.column, a.problem == b.problem
  claim "{a}" == "{b}"
}

// ## Editing

// A generic function is proved for the types that it's called with. These calls have the claims of
// `of`, `set`, `remove`, `retain_declared` and `retain_unknown` proved for the two that the package
// hands out, and for any choice of keys to keep.

pub fn edited_parameters(
  pairs: [(Name, Value)],
  key: Name,
  value: Value,
  removed: Str,
) -> Parameters {
  var parameters = Parameters.of(pairs)
  parameters.set(key, value)
  parameters.remove(removed)
  parameters
}

pub fn edited_dictionary(
  pairs: [(Name, Member)],
  key: Name,
  member: Member,
  removed: Str,
) -> Dictionary {
  var dictionary = Dictionary.of(pairs)
  dictionary.set(key, member)
  dictionary.remove(removed)
  dictionary
}

pub fn retained_parameters(
  take parameters: Parameters,
  declared: [Str],
  unknown: [Str],
) -> Parameters {
  parameters.retain_declared(key => declared.has(key))
  parameters.retain_unknown(key => unknown.has(key))
  parameters
}

pub fn retained_dictionary(
  take dictionary: Dictionary,
  declared: [Str],
  unknown: [Str],
) -> Dictionary {
  dictionary.retain_declared(key => declared.has(key))
  dictionary.retain_unknown(key => unknown.has(key))
  dictionary
}

// ## Lemmas

// There's only one dictionary that holds what was sent and the defaults of the rest.
pub proof fn filled_in_one_way(
  a: Dictionary,
  b: Dictionary,
  sent: Dictionary,
  fields: Fields<MemberShape>,
) {
  require meaning.is_filled_in(a, sent, fields), meaning.is_filled_in(b, sent, fields)
  claim a == b

  fills_in_no_more(a, b, sent, fields)  // `a` has no entry that `b` lacks.
  fills_in_no_more(b, a, sent, fields)  // `b` has none that `a` lacks.

  // They have the same entries, and both are in order of key.
  same_members_sorted(a.entries, b.entries, (first, second) => first.key < second.key)
}

proof fn fills_in_no_more(
  a: Dictionary,
  b: Dictionary,
  sent: Dictionary,
  fields: Fields<MemberShape>,
) {
  require meaning.is_filled_in(a, sent, fields), meaning.is_filled_in(b, sent, fields)
  claim every entry in a.entries {
    any other in b.entries { identical(other, entry) }
  }
}

// Each parameter that arrives is marked as declared exactly if a field has its key.
proof fn parameters_are_marked(line: Str, at: Int, fields: Fields<ValueShape>) {
  require 0 <= at <= line.size
  decreases line.size - at
  claim if meaning.parameter_series(line, at, fields) returns (series, _) {
    every sent in series {
      sent.is_declared == any field in fields { field.key == sent.key }
    }
  }

  if at < line.size
      and meaning.parameter(line, line.bytes.skip(at + 1, meaning.space), fields) returns (_, end) {
    parameters_are_marked(line, end, fields)
  }
}

// Some value fits each shape that could be declared.
proof fn has_example(shape: ValueShape) {
  require shapes.allows_a_value(shape)
  claim can_be_met(shape)

  example: Value = match fitting.alternatives(shape)[0] {
    :integer(low, _) => :integer(low)
    :decimal(low, _) => :decimal(low)
    :token => :token("a")
    :tokens(listed) => :token(listed[0])
    :string => :string("")
    :date(low, _) => :date(low)
    :byte_sequence => :byte_sequence([])
    :display_string => :display_string("")
    :flag | :choice(_) | :anything => :flag(true)
  }

  prove fitting.value_fits(example, shape)
}
