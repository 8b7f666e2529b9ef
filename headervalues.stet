// Reads header values as typed items, lists or dictionaries, according to a declared shape, and
// writes each back in one canonical spelling.

pub module

// Headers come from strangers, so every index and sum has to be proved safe.
must not panic

import ./src/checker
import ./src/defaults
import ./src/dropping
import ./src/errors
import ./src/keyed
import ./src/members
import ./src/reader
import ./src/shapes { allows_a_value, can_be_parameters }
import ./src/values { max_fractional, max_integer }
import ./src/writer
import ./src/spec/fitting
import ./src/spec/meaning
import ./src/spec/safe_to_log
import ./src/spec/spelling
import ./src/spec/unknown_dropped

// ## What's read and written

pub type Dictionary = members.Dictionary
pub type Member = members.Member
pub type InnerList = members.InnerList
pub type Item = members.Item
pub type Parameters = members.Parameters
pub type Keyed<T: Copy + Owned> = keyed.Keyed<T>
pub type Entry<T: Copy + Owned> = keyed.Entry<T>

pub type Name = values.Name
pub type Value = values.Value
pub type Integer = values.Integer
pub type Fractional = values.Fractional
pub type Thousandths = values.Thousandths
pub type Token = values.Token
pub type Printable = values.Printable

pub type ReadError = errors.ReadError
pub type WriteError = errors.WriteError
pub type Problem = errors.Problem

// ## Declaring a shape

pub type ValueShape = shapes.ValueShape
pub type Tokens = shapes.Tokens
pub type Choice = shapes.Choice
pub type ItemShape = shapes.ItemShape
pub type InnerListShape = shapes.InnerListShape
pub type MemberShape = shapes.MemberShape
pub type Field<Shape: Copy + Owned> = shapes.Field<Shape>
pub type Fields<Shape: Copy + Owned> = shapes.Fields<Shape>

// An integer from `low` to `high`, both included.
pub fn integer(low: Integer = -max_integer, high: Integer = max_integer) -> ValueShape {
  require low <= high

  :integer(low, high)
}

// An exact decimal from `low` to `high`, both included. `1` is read as `1.0`.
pub fn decimal(low: Fractional = -max_fractional, high: Fractional = max_fractional) -> ValueShape {
  require low <= high

  :decimal(low, high)
}

// A bare word, such as `north`.
pub fn token() -> ValueShape { :token }

// One of these bare words, which match whole and by case. There has to be at least one, and none
// may be repeated.
pub fn tokens(take listed: Tokens) -> ValueShape { :tokens(listed) }

// Text in double quotes.
pub fn string() -> ValueShape { :string }

// `?1` or `?0`. A key with no value, such as `strict`, is a flag that's on.
pub fn flag() -> ValueShape { :flag }

// Seconds since 1970, such as `@1688169599`, from `low` to `high`, both included.
pub fn date(low: Integer = -max_integer, high: Integer = max_integer) -> ValueShape {
  require low <= high

  :date(low, high)
}

// Bytes in base64 between colons, such as `:aGk=:`.
pub fn byte_sequence() -> ValueShape { :byte_sequence }

// Any Unicode text, with its UTF-8 escaped, such as `%"caf%c3%a9"`.
pub fn display_string() -> ValueShape { :display_string }

// Any of those eight, for the caller to tell apart.
pub fn any_value() -> ValueShape { :anything }

// A value that fits the alternative of its own type. A choice within it counts as its
// alternatives. It needs at least one, no two may have one type, and none may be `any_value()`.
pub fn choice(alternatives: [ValueShape]) -> ValueShape {
  require alternatives.size > 0, shapes.are_alternatives(shapes.flattened(alternatives))
  claim fitting.alternatives(result) == alternatives.flat_map(given => fitting.alternatives(given))
  claim every value: Value {
    fitting.value_fits(value, result)
      == any given in alternatives { fitting.value_fits(value, given) }
  }

  shapes.choice_of(shapes.flattened(alternatives))
}

// A member that's one value, with these parameters.
pub fn item(value: ValueShape, parameters: Fields<ValueShape> = []) -> MemberShape {
  require allows_a_value(value), can_be_parameters(parameters)

  :item(ItemShape { value, parameters })
}

// A member that's values in parentheses. The `parameters` follow the closing parenthesis, and the
// `item_parameters` follow each value.
pub fn inner_list(
  value: ValueShape,
  parameters: Fields<ValueShape> = [],
  item_parameters: Fields<ValueShape> = [],
) -> MemberShape {
  require allows_a_value(value), can_be_parameters(parameters), can_be_parameters(item_parameters)

  :inner_list(InnerListShape { item: ItemShape { value, parameters: item_parameters }, parameters })
}

// A member that's judged by an `inner_list(…)` if it starts with `(`, and otherwise by an
// `item(…)`. Give one of each, in either order.
pub fn item_or_inner_list(first: MemberShape, second: MemberShape) -> MemberShape {
  require (first is :item(_) and second is :inner_list(_))
    or (first is :inner_list(_) and second is :item(_))

  match (first, second) {
    (:item(single), :inner_list(list)) | (:inner_list(list), :item(single)) =>
      :item_or_inner_list(single, list)
    else => panic("one of each is required")
  }
}

// An item or an inner list of any values, all of whose parameters are unknown.
pub fn any_member() -> MemberShape { :anything }

// A key that has to be there.
pub fn required<Shape: Copy + Owned>(key: Name, take shape: Shape) -> Field<Shape> {
  Field { key, shape, is_required: true }
}

// A key that may be left out.
pub fn optional<Shape: Copy + Owned>(key: Name, take shape: Shape) -> Field<Shape> {
  Field { key, shape, is_required: false }
}

// A dictionary's key that may be left out, and then has this value. The shape has to be an
// `item(…)` that the value fits with no parameters.
pub fn defaulted(key: Name, take shape: MemberShape, take default: Value) -> Field<MemberShape> {
  require shapes.allows_default(shape, default)

  Field { key, shape, is_required: false, default }
}

// ## A header that's one item

pub type ItemHeader { shape: ItemShape }

pub fn ItemHeader.new(value: ValueShape, parameters: Fields<ValueShape> = []) -> ItemHeader {
  require allows_a_value(value), can_be_parameters(parameters)

  ItemHeader { shape: ItemShape { value, parameters } }
}

// Reads a header's value, which is the text after its name and colon.
pub fn ItemHeader.read(self, line: Str) -> Item fails ReadError { @read_lines([line]) }

// Reads the values of all the lines with the header's name. An item needs exactly one.
pub fn ItemHeader.read_lines(self, lines: [Str]) -> Item fails ReadError {
  claim never panics
  claim terminates
  claim if fails error { error.points_into(lines) }
  claim if fails error { safe_to_log.for_item(error.problem, @shape) }
  claim if succeeds { fitting.item_fits(result, @shape) }
  claim if succeeds { meaning.item_header(lines, @shape) == result }
  claim if fails error { meaning.item_header(lines, @shape) fails error }

  reader.read_item_header(lines, @shape)
}

// Returns the item with no unknown parameter. All that was declared when it was read stays.
pub fn ItemHeader.without_unknown(self, value: Item) -> Item {
  claim unknown_dropped.item_is_known(result) and unknown_dropped.item_is_kept(result, value)
  claim if fitting.item_fits(value, @shape) { fitting.item_fits(result, @shape) }

  dropping.from_item(value)
}

// Returns the canonical text, or fails if the item doesn't have this shape.
pub fn ItemHeader.write(self, value: Item) -> Text fails WriteError {
  claim succeeds == fitting.item_fits(value, @shape)
  claim if succeeds { result == spelling.of_item(value) }
  claim if succeeds { spelling.is_printable(result) }
  claim terminates

  checker.check_item(value, @shape)
  writer.item_text(value)
}

// ## A header that's a list

pub type ListHeader { shape: MemberShape }

internal spec fn ListHeader.declared_shape(self) -> MemberShape { @shape }

// Declares a list, all of whose members have this shape.
pub fn ListHeader.new(take member: MemberShape) -> ListHeader { ListHeader { shape: member } }

// Reads a header's value, which is the text after its name and colon.
pub fn ListHeader.read(self, line: Str) -> List<Member> fails ReadError { @read_lines([line]) }

// Reads the values of all the lines with the header's name, in the order that they arrived.
pub fn ListHeader.read_lines(self, lines: [Str]) -> List<Member> fails ReadError {
  claim never panics
  claim terminates
  claim if fails error { error.points_into(lines) }
  claim if fails error { safe_to_log.for_member(error.problem, @shape) }
  claim if succeeds { fitting.list_fits(result, @shape) }
  claim if succeeds { meaning.list_header(lines, 0, @shape) == result }
  claim if fails error { meaning.list_header(lines, 0, @shape) fails error }

  reader.read_list_header(lines, @shape)
}

// Returns the list with no unknown parameter at any depth. All that was declared when it was read
// stays.
pub fn ListHeader.without_unknown(self, list: [Member]) -> List<Member> {
  claim unknown_dropped.list_is_known(result) and unknown_dropped.list_is_kept(result, list)
  claim if fitting.list_fits(list, @shape) { fitting.list_fits(result, @shape) }

  left = dropping.from_list(list)
  proof unknown_dropped.list_still_fits(left, list, @shape)
  left
}

// Returns the canonical text, or fails if a member doesn't have this shape. An empty list has an
// empty text, and then the header is best left out.
pub fn ListHeader.write(self, list: [Member]) -> Text fails WriteError {
  claim succeeds == fitting.list_fits(list, @shape)
  claim if succeeds { result == spelling.of_list(list, 0) }
  claim if succeeds { spelling.is_printable(result) }
  claim terminates

  checker.check_list(list, @shape)
  writer.list_text(list)
}

// ## A header that's a dictionary

// A default is declared as a value in its `Field`, which users can see. `default_entries` holds the
// same defaults again for speed: `write` asks of each member whether it's a default, and would
// otherwise search all of the fields, and not just the few that have one.
pub type DictionaryHeader { shape: shapes.DictionaryShape, default_entries: List<Entry<Member>> }
  claim defaults.are_listed(@default_entries, @shape.fields)

internal spec fn DictionaryHeader.declared_shape(self) -> shapes.DictionaryShape { @shape }

// Declares a dictionary with these members. If `free_keys` is given, every other key is declared to
// have that shape. Otherwise any others that arrive are kept aside as unknown.
pub fn DictionaryHeader.new(
  fields: Fields<MemberShape>,
  free_keys: MemberShape? = none,
) -> DictionaryHeader {
  require shapes.can_be_members(fields)

  DictionaryHeader {
    shape: shapes.DictionaryShape { fields, free_keys },
    default_entries: defaults.entries(fields),
  }
}

// Reads a header's value, which is the text after its name and colon.
pub fn DictionaryHeader.read(self, line: Str) -> Dictionary fails ReadError { @read_lines([line]) }

// Reads the values of all the lines with the header's name, in the order that they arrived. A key
// that none of them has gets its default, if it has one.
pub fn DictionaryHeader.read_lines(self, lines: [Str]) -> Dictionary fails ReadError {
  claim never panics
  claim terminates
  claim if fails error { error.points_into(lines) }
  claim if fails error { safe_to_log.for_dictionary(error.problem, @shape) }
  claim if succeeds { fitting.is_complete(result, @shape) }
  claim if succeeds {
    meaning.dictionary_header(lines, @shape) returns sent
      and meaning.is_filled_in(result, sent, @shape.fields)
  }

  claim if fails error { meaning.dictionary_header(lines, @shape) fails error }

  var dictionary = reader.read_dictionary_header(lines, @shape)
  defaults.fill(edit dictionary, @default_entries)

  // Each default fits its member. Without these steps, the proof needs a long search.
  prove every default in @default_entries { fitting.dictionary_entry_fits(default, @shape) }
  prove every entry in dictionary.entries { fitting.dictionary_entry_fits(entry, @shape) }

  dictionary
}

// Returns the dictionary with no unknown member, and no unknown parameter at any depth. All that
// was declared when it was read stays, free keys included.
pub fn DictionaryHeader.without_unknown(self, dictionary: Dictionary) -> Dictionary {
  claim unknown_dropped.dictionary_is_known(result)
    and unknown_dropped.dictionary_is_kept(result, dictionary)
  claim if fitting.is_complete(dictionary, @shape) { fitting.is_complete(result, @shape) }

  left = dropping.from_dictionary(dictionary)
  proof unknown_dropped.dictionary_still_fits(left, dictionary, @shape)
  left
}

// Returns the canonical text, or fails if the dictionary doesn't have this shape or lacks a key
// that has a default. Unknown members are included, and members that equal their defaults aren't.
// If no member is left, the text is empty, and then the header is best left out.
pub fn DictionaryHeader.write(self, dictionary: Dictionary) -> Text fails WriteError {
  claim succeeds == fitting.is_complete(dictionary, @shape)
  claim if succeeds {
    result == spelling.of_dictionary(spelling.written(dictionary.entries, @shape.fields), 0)
  }

  claim if succeeds { spelling.is_printable(result) }
  claim terminates

  checker.check_dictionary(dictionary, @shape)
  writer.dictionary_text(dictionary, left_out: @default_entries)
}
