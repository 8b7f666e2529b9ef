// Checks that a header has its shape before it's written, so that nothing is sent which the same
// shape would refuse, or would read as something else.

import ./errors { Problem, WriteError }
import ./keyed { Entry }
import ./members { Dictionary, InnerList, Item, Member, Parameters }
import ./shapes { DictionaryShape, Fields, InnerListShape, ItemShape, MemberShape, ValueShape }
import ./values { Value }
import ./spec/fitting

pub fn check_dictionary(dictionary: Dictionary, shape: DictionaryShape) fails WriteError {
  claim succeeds == fitting.is_complete(dictionary, shape)

  for entry in dictionary.entries {
    check_dictionary_entry(entry, shape) catch error { fail under(entry.key, error) }
  }

  shapes.check_complete(shape.fields, dictionary) catch problem { fail here(problem) }
}

fn check_dictionary_entry(entry: Entry<Member>, shape: DictionaryShape) fails WriteError {
  claim succeeds == fitting.dictionary_entry_fits(entry, shape)

  declared = shape.for_key(entry.key)
  check_side(entry.is_declared, declared is not none)
  check_member(entry.value, declared else :anything)
}

pub fn check_list(list: [Member], shape: MemberShape) fails WriteError {
  claim succeeds == fitting.list_fits(list, shape)

  for index, member in list {
    check_member(member, shape) catch error { fail under("[{index}]", error) }
  }
}

fn check_member(member: Member, shape: MemberShape) fails WriteError {
  claim succeeds == fitting.member_fits(member, shape)

  match member {
    :item(item) => check_item(item, shape.for_item() catch problem { fail here(problem) })
    :inner_list(list) => {
      check_inner_list(list, shape.for_inner_list() catch problem { fail here(problem) })
    }
  }
}

fn check_inner_list(list: InnerList, shape: InnerListShape) fails WriteError {
  claim succeeds == fitting.inner_list_fits(list, shape)

  for index, item in list.items {
    check_item(item, shape.item) catch error { fail under("[{index}]", error) }
  }

  check_parameters(list.parameters, shape.parameters)
}

pub fn check_item(item: Item, shape: ItemShape) fails WriteError {
  claim succeeds == fitting.item_fits(item, shape)

  shape.value.check(item.value) catch problem { fail here(problem) }
  check_parameters(item.parameters, shape.parameters)
}

fn check_parameters(parameters: Parameters, fields: Fields<ValueShape>) fails WriteError {
  claim succeeds == fitting.parameters_fit(parameters, fields)

  for entry in parameters.entries {
    check_parameter(entry, fields) catch error { fail under(";{entry.key}", error) }
  }

  shapes.check_required(fields, parameters) catch problem { fail here(problem) }
}

fn check_parameter(entry: Entry<Value>, fields: Fields<ValueShape>) fails WriteError {
  claim succeeds == fitting.parameter_fits(entry, fields)

  declared = shapes.shape_of(fields, entry.key)
  check_side(entry.is_declared, declared is not none)
  (declared else :anything).check(entry.value) catch problem { fail here(problem) }
}

// An entry has to be on the side, declared or unknown, where reading would put it.
fn check_side(is_declared: Bool, is_in_shape: Bool) fails WriteError {
  if is_declared and not is_in_shape { fail here(:undeclared) }
  if is_in_shape and not is_declared { fail here(:not_unknown) }
}

fn here(take problem: Problem) -> WriteError { WriteError { path: "", problem } }

fn under(step: Str, take error: WriteError) -> WriteError {
  WriteError { path: "{step}{error.path}", problem: error.problem }
}
