// What it means for a header to have its declared shape. The claims of the reader and the checker
// are in these terms, which call none of their code.

import ../keyed { Entry, Keyed }
import ../members { Dictionary, InnerList, Item, Member, Parameters }
import ../shapes {
  DictionaryShape, Field, InnerListShape, ItemShape, MemberShape, ValueShape, any_inner_list,
  any_item,
}
import ../values { Name, Value }

// A shape that isn't a choice is its own only alternative.
pub spec fn alternatives(shape: ValueShape) -> [ValueShape] {
  if shape is :choice(choice) { choice.alternatives } else { [shape] }
}

pub spec fn value_fits(value: Value, shape: ValueShape) -> Bool {
  any alternative in alternatives(shape) { fits_alternative(value, alternative) }
}

pub spec fn fits_alternative(value: Value, shape: ValueShape) -> Bool {
  match shape {
    :integer(low, high) => value is :integer(number) and low <= number <= high
    :decimal(low, high) => value is :decimal(number) and low <= number <= high
    :token => value is :token(_)
    :tokens(listed) => value is :token(token) and listed.has(token)
    :string => value is :string(_)
    :flag => value is :flag(_)
    :date(low, high) => value is :date(seconds) and low <= seconds <= high
    :byte_sequence => value is :byte_sequence(_)
    :display_string => value is :display_string(_)
    :choice(_) => false  // No alternative is a choice.
    :anything => true
  }
}

// A parameter counts as declared exactly if a field has its key, and then it has that field's
// shape.
pub spec fn parameter_fits(entry: Entry<Value>, fields: [Field<ValueShape>]) -> Bool {
  entry.is_declared == (any field in fields { field.key == entry.key }) and every field in fields {
    field.key != entry.key or value_fits(entry.value, field.shape)
  }
}

pub spec fn has_required<Shape: Copy + Owned, T: Copy + Owned>(
  found: Keyed<T>,
  fields: [Field<Shape>],
) -> Bool {
  every field in fields {
    not field.is_required
      or any entry in found.entries { entry.key == field.key and entry.is_declared }
  }
}

// The key that's reported as missing: the first in the shape that's required and isn't there.
pub spec fn first_missing<Shape: Copy + Owned, T: Copy + Owned>(
  fields: [Field<Shape>],
  found: Keyed<T>,
) -> Name? {
  fields.first_where(field => field.is_required and found.get(field.key) is none)?.key
}

pub spec fn parameters_fit(parameters: Parameters, fields: [Field<ValueShape>]) -> Bool {
  has_required(parameters, fields)
    and every entry in parameters.entries { parameter_fits(entry, fields) }
}

pub spec fn item_fits(item: Item, shape: ItemShape) -> Bool {
  value_fits(item.value, shape.value) and parameters_fit(item.parameters, shape.parameters)
}

pub spec fn inner_list_fits(list: InnerList, shape: InnerListShape) -> Bool {
  parameters_fit(list.parameters, shape.parameters)
    and every item in list.items { item_fits(item, shape.item) }
}

pub spec fn member_fits(member: Member, shape: MemberShape) -> Bool {
  match shape {
    :item(declared) => member is :item(item) and item_fits(item, declared)
    :inner_list(declared) => member is :inner_list(list) and inner_list_fits(list, declared)
    :item_or_inner_list(for_item, for_list) => match member {
      :item(item) => item_fits(item, for_item)
      :inner_list(list) => inner_list_fits(list, for_list)
    }
    :anything => match member {
      :item(item) => item_fits(item, any_item)
      :inner_list(list) => inner_list_fits(list, any_inner_list)
    }
  }
}

pub spec fn list_fits(list: [Member], shape: MemberShape) -> Bool {
  every member in list { member_fits(member, shape) }
}

pub spec fn dictionary_entry_fits(entry: Entry<Member>, shape: DictionaryShape) -> Bool {
  is_named = any field in shape.fields { field.key == entry.key }
  entry.is_declared == (is_named or shape.free_keys is not none)
    and (is_named or member_fits(entry.value, shape.free_keys else :anything))
    and every field in shape.fields {
      field.key != entry.key or member_fits(entry.value, field.shape)
    }
}

pub spec fn dictionary_fits(dictionary: Dictionary, shape: DictionaryShape) -> Bool {
  has_required(dictionary, shape.fields)
    and every entry in dictionary.entries { dictionary_entry_fits(entry, shape) }
}

// What's sent only has to fit. What's handed to a caller or taken from one has to be complete.
pub spec fn is_complete(dictionary: Dictionary, shape: DictionaryShape) -> Bool {
  dictionary_fits(dictionary, shape) and has_defaulted(dictionary, shape.fields)
}

// Whether each key that has a default is there, with any value.
pub spec fn has_defaulted(dictionary: Dictionary, fields: [Field<MemberShape>]) -> Bool {
  every field in fields {
    field.default is none
      or any entry in dictionary.entries { entry.key == field.key and entry.is_declared }
  }
}

// Whether the entry says nothing that its key's default doesn't, so it has no parameters.
pub spec fn is_default(entry: Entry<Member>, fields: [Field<MemberShape>]) -> Bool {
  entry.is_declared
    and entry.value is :item(item)
    and item.parameters.entries.is_empty()
    and any field in fields { field.key == entry.key and field.default == item.value }
}
