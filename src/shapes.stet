// What a header is declared to hold, and the rules for whether a value fits that.

import ./errors { Problem }
import ./fitting { has_required, value_fits }
import ./keyed { Keyed }
import ./meaning
import ./members { Item }
import ./values {
  Fractional, Integer, Kind, Name, Thousandths, Token, Value, max_fractional, max_integer,
}

// A range includes both of its ends.
pub type ValueShape =
  | integer(Integer, Integer)
  | decimal(Fractional, Fractional)
  | token
  | tokens(Tokens)
  | string
  | flag
  | date(Integer, Integer)
  | byte_sequence
  | display_string
  | choice(Choice)
  | anything

// The bare tokens that a value may be, in the order that messages name them.
pub type Tokens = List<Token>
  where it.size > 0,
    every i in 0..it.size {
      every j in 0..i { it[i] != it[j] }
    }

// Shapes of different types, in the order that messages name them. Only `choice_of` makes one, so
// no alternative is itself a choice.
pub type Choice { pub readonly alternatives: List<ValueShape> }
  claim @alternatives.size > 1 and are_alternatives(@alternatives)

Choice is Equal

// Declares one key of a dictionary, or one parameter.
pub data Field<Shape: Copy + Owned> {
  key: Name,
  shape: Shape,
  is_required: Bool,
  default: Value? = none,
} where default is none or not is_required

// A key that was declared twice could have two shapes, of which only one would be checked.
pub type Fields<Shape: Copy + Owned> = List<Field<Shape>>
  where every i in 0..it.size {
    every j in 0..i { it[i].key != it[j].key }
  }

// An empty range would refuse every sender, and blame them for the declarer's mistake.
pub fn allows_a_value(shape: ValueShape) -> Bool {
  match shape {
    :integer(low, high) | :date(low, high) => low <= high
    :decimal(low, high) => low <= high
    :token | :tokens(_) | :string | :flag | :byte_sequence | :display_string | :anything => true
    :choice(_) => true  // Its ranges were checked when it was made.
  }
}

// Each parameter has to allow a value, and none may have a default.
pub fn can_be_parameters(fields: [Field<ValueShape>]) -> Bool {
  fields.all(field => allows_a_value(field.shape) and field.default is none)
}

// The one type that a shape allows, or none if it allows several.
fn ValueShape.kind(self) -> Kind? {
  match self {
    :integer(_, _) => :integer
    :decimal(_, _) => :decimal
    :token | :tokens(_) => :token
    :string => :string
    :flag => :flag
    :date(_, _) => :date
    :byte_sequence => :byte_sequence
    :display_string => :display_string
    :choice(_) | :anything => none
  }
}

// Whether each shape has a type of its own, so that their order can't decide which judges a value.
pub fn are_alternatives(shapes: [ValueShape]) -> Bool {
  every i, shape in shapes {
    allows_a_value(shape)
      and shape.kind() is not none
      and every j in 0..i { shapes[j].kind() != shape.kind() }
  }
}

// Replaces each choice by its alternatives.
pub fn flattened(shapes: [ValueShape]) -> List<ValueShape> {
  claim result == shapes.flat_map(shape => fitting.alternatives(shape))

  var flat = List<ValueShape>()
  for shape in shapes {
    if shape is :choice(choice) { flat.extend(choice.alternatives) } else { flat.push(shape) }
  }

  flat
}

pub fn choice_of(take alternatives: List<ValueShape>) -> ValueShape {
  require alternatives.size > 0, are_alternatives(alternatives)

  if alternatives.size == 1 { alternatives[0] } else { :choice(Choice { alternatives }) }
}

pub data ItemShape { value: ValueShape, parameters: Fields<ValueShape> }
  where allows_a_value(value), can_be_parameters(parameters)

pub data InnerListShape { item: ItemShape, parameters: Fields<ValueShape> }
  where can_be_parameters(parameters)

pub type MemberShape =
  | item(ItemShape)
  | inner_list(InnerListShape)
  | item_or_inner_list(ItemShape, InnerListShape)
  | anything

// A key that isn't among the `fields` has the shape of the `free_keys`, or else is unknown.
pub data DictionaryShape { fields: Fields<MemberShape>, free_keys: MemberShape? }
  where can_be_members(fields)

// A default that doesn't fit would be handed to the reader as if it had been checked.
pub fn can_be_members(fields: [Field<MemberShape>]) -> Bool {
  not fields.any(field => field.default is some(value) and not allows_default(field.shape, value))
}

// Whether the member is always an item, and the value could be written as it with no parameters.
pub fn allows_default(shape: MemberShape, value: Value) -> Bool {
  claim result == (shape is :item(_) and fitting.member_fits(:item(Item { value }), shape))

  :item(item) = shape else return false
  item.value.check(value) catch _ { return false }
  item.parameters.all(parameter => not parameter.is_required)
}

// The shapes that a member of either kind has when nothing is declared about it.
pub const any_item = ItemShape { value: :anything, parameters: [] }
pub const any_inner_list = InnerListShape { item: any_item, parameters: [] }

// Returns the shape for a member that has turned out to be an item.
pub fn MemberShape.for_item(self) -> read ItemShape fails Problem {
  match self {
    :item(shape) | :item_or_inner_list(shape, _) => shape
    :inner_list(_) => fail :expected_inner_list
    :anything => any_item
  }
}

// Returns the shape for a member that has turned out to be an inner list.
pub fn MemberShape.for_inner_list(self) -> read InnerListShape fails Problem {
  match self {
    :item(shape) => fail :wrong_type(shape.value)
    :inner_list(shape) | :item_or_inner_list(_, shape) => shape
    :anything => any_inner_list
  }
}

ValueShape is Shown {
  fn text(self) -> Text {
    :choice(choice) = self else return words_for(self)
    choice.alternatives.map(alternative => words_for(alternative)).join(" or ")
  }
}

fn words_for(shape: ValueShape) -> Text {
  require shape is not :choice(_)

  match shape {
    :integer(low, high) if low == -max_integer and high == max_integer => "an integer"
    :integer(low, high) => "an integer from {low} to {high}"
    :decimal(low, high) if low == -max_fractional and high == max_fractional => "a decimal"
    :decimal(low, high) => "a decimal from {Value.decimal(low)} to {Value.decimal(high)}"
    :token => "a bare token"
    :tokens([only]) => "the token {only}"
    :tokens(listed) => "one of the tokens ({listed.join(" ")})"
    :string => "a quoted string"
    :flag => "a flag"
    :date(low, high) if low == -max_integer and high == max_integer => "a date"
    :date(low, high) => "a date from {low} to {high}"
    :byte_sequence => "a byte sequence"
    :display_string => "a display string"
    :choice(_) => panic("choices aren't nested")
    :anything => "a single value"
  }
}

// Returns the shape that judges a value of this type. That's a choice's alternative of that type if
// there is one, and otherwise the whole shape.
fn ValueShape.for_kind(self, kind: Kind) -> read ValueShape {
  :choice(choice) = self else return self
  choice.alternatives.first_where(alternative => alternative.kind() == kind) else self
}

// Fails unless the value has the declared type, and is in its range or among its tokens.
pub fn ValueShape.check(self, value: Value) fails Problem {
  claim succeeds == value_fits(value, self)

  shape = @for_kind(values.kind_of(value))
  is_in_range = match (shape, value) {
    (:integer(low, high), :integer(number)) => low <= number <= high
    (:decimal(low, high), :decimal(number)) => low <= number <= high
    (:date(low, high), :date(seconds)) => low <= seconds <= high
    (:tokens(listed), :token(token)) => listed.has(token)
    (:token, :token(_)) | (:string, :string(_)) | (:flag, :flag(_)) | (:anything, _) => true
    (:byte_sequence, :byte_sequence(_)) | (:display_string, :display_string(_)) => true
    else => fail :wrong_type(self)
  }

  if not is_in_range { fail :out_of_range(shape) }
}

// Returns what a value that was read stands for. People write `q=1` for `q=1.0`, and that can mean
// nothing else, so an integer is accepted where a decimal was declared and no integer was.
pub fn ValueShape.accept(self, take value: Value) -> Value fails Problem {
  claim if succeeds { value_fits(result, self) }
  claim if value_fits(old value, self) { succeeds and result == old value }
  claim if succeeds { meaning.accepted(old value, self) == result }
  claim if fails problem { meaning.accepted(old value, self) fails problem }

  // A number that doesn't fit is refused, and never changed to one that does.
  claim if succeeds {
    result == old value
      or (old value is :integer(whole)
        and result is :decimal(number)
        and number.units == whole * 1000)
  }

  // An integer can't get around its own range by passing for a decimal.
  claim if succeeds
      and (any alternative in fitting.alternatives(self) { alternative is :integer(_, _) }) {
    result == old value
  }

  if value is :integer(whole) and @for_kind(:integer) is not :integer(_, _) {
    shape = @for_kind(:decimal)
    if shape is :decimal(_, _) {
      number = Fractional.of(Thousandths.units(whole * 1000)) else fail :out_of_range(shape)
      value = :decimal(number)
    }
  }

  @check(value)
  value
}

// Returns the shape that's declared for a key, or none if the key is unknown.
pub fn shape_of<Shape: Copy + Owned>(fields: Fields<Shape>, key: Str) -> read Shape? {
  claim (result is not none) == any field in fields { field.key == key }
  claim every field in fields {
    field.key != key or (result is some(shape) and identical(shape, field.shape))
  }

  (try fields.first_where(field => field.key == key)).shape
}

// Returns the shape for a dictionary's key, named or free, or none if the key is unknown.
pub fn DictionaryShape.for_key(self, key: Str) -> read MemberShape? {
  shape_of(@fields, key) else @free_keys
}

pub fn check_required<Shape: Copy + Owned, T: Copy + Owned>(fields: [Field<Shape>], found: Keyed<T>)
    fails Problem {
  claim succeeds == has_required(found, fields)
  claim if fitting.first_missing(fields, found) is some(key) {
    fails problem and problem == :missing(key)
  } else {
    succeeds
  }

  for field in fields {
    if field.is_required and found.get(field.key) is none { fail :missing(field.key) }
  }
}
