// What a header is declared to hold. The parts find the mistakes in a shape, word one for a
// message, and judge what was sent by it. They're parts, and not modules, since users can call
// their methods.

part shapes/mistakes, shapes/words, shapes/judging

import ./errors { Problem }
import ./keyed { Keyed }
import ./members { Dictionary, Item }
import ./values {
  Fractional, Integer, Kind, Name, Thousandths, Token, Value, max_fractional, max_integer,
}
import ./spec/fitting { has_required, value_fits }
import ./spec/meaning

// ## Values

// A range includes both of its ends.
pub type ValueShape =
  | integer(Integer, Integer)
  | decimal(Fractional, Fractional)
  | token
  | tokens(Tokens)
  | string
  | flag
  | date(Integer, Integer)
  | byte_sequence
  | display_string
  | choice(Choice)
  | anything

// The bare tokens that a value may be, in the order that messages name them.
pub type Tokens = List<Token>
  where it.size > 0,
    every i in 0..it.size {
      every j in 0..i { it[i] != it[j] }
    }

// ## Choices

// Shapes of different types, in the order that messages name them. Only `choice_of` makes one, so
// no alternative is itself a choice.
pub type Choice { pub readonly alternatives: List<ValueShape> }
  claim @alternatives.size > 1 and are_alternatives(@alternatives)

Choice is Equal

// Replaces each choice by its alternatives.
pub fn flattened(shapes: [ValueShape]) -> List<ValueShape> {
  claim result == shapes.flat_map(shape => fitting.alternatives(shape))

  var flat = List<ValueShape>()
  for shape in shapes {
    if shape is :choice(choice) { flat.extend(choice.alternatives) } else { flat.push(shape) }
  }

  flat
}

pub fn choice_of(take alternatives: List<ValueShape>) -> ValueShape {
  require alternatives.size > 0, are_alternatives(alternatives)

  if alternatives.size == 1 { alternatives[0] } else { :choice(Choice { alternatives }) }
}

// The one type that a shape allows, or none if it allows several.
fn ValueShape.kind(self) -> Kind? {
  match self {
    :integer(_, _) => :integer
    :decimal(_, _) => :decimal
    :token | :tokens(_) => :token
    :string => :string
    :flag => :flag
    :date(_, _) => :date
    :byte_sequence => :byte_sequence
    :display_string => :display_string
    :choice(_) | :anything => none
  }
}

// Returns the shape that judges a value of this type. That's a choice's alternative of that type if
// there is one, and otherwise the whole shape.
fn ValueShape.for_kind(self, kind: Kind) -> read ValueShape {
  :choice(choice) = self else return self
  choice.alternatives.first_where(alternative => alternative.kind() == kind) else self
}

// ## Keys

// Declares one key of a dictionary, or one parameter.
pub data Field<Shape: Copy + Owned> {
  key: Name,
  shape: Shape,
  is_required: Bool,
  default: Value? = none,
} where default is none or not is_required

// A key that was declared twice could have two shapes, of which only one would be checked.
pub type Fields<Shape: Copy + Owned> = List<Field<Shape>>
  where every i in 0..it.size {
    every j in 0..i { it[i].key != it[j].key }
  }

// ## Members

pub data ItemShape { value: ValueShape, parameters: Fields<ValueShape> }
  where allows_a_value(value), can_be_parameters(parameters)

pub data InnerListShape { item: ItemShape, parameters: Fields<ValueShape> }
  where can_be_parameters(parameters)

pub type MemberShape =
  | item(ItemShape)
  | inner_list(InnerListShape)
  | item_or_inner_list(ItemShape, InnerListShape)
  | anything

// A key that isn't among the `fields` has the shape of the `free_keys`, or else is unknown.
pub data DictionaryShape { fields: Fields<MemberShape>, free_keys: MemberShape? }
  where can_be_members(fields)

// The shapes that a member of either kind has when nothing is declared about it.
pub const any_item = ItemShape { value: :anything, parameters: [] }
pub const any_inner_list = InnerListShape { item: any_item, parameters: [] }

// ## Looking up a key

// Returns the shape that's declared for a key, or none if the key is unknown.
pub fn shape_of<Shape: Copy + Owned>(fields: Fields<Shape>, key: Str) -> read Shape? {
  claim (result is not none) == any field in fields { field.key == key }
  claim every field in fields {
    field.key != key or (result is some(shape) and identical(shape, field.shape))
  }

  (try fields.first_where(field => field.key == key)).shape
}

// Returns the shape for a dictionary's key, named or free, or none if the key is unknown.
pub fn DictionaryShape.for_key(self, key: Str) -> read MemberShape? {
  shape_of(@fields, key) else @free_keys
}
