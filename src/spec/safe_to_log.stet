// What an error may hold. Its message is safe to log if each shape or key in it comes from the
// reader's own declaration, since nothing in it then comes from the sender.

import ../errors { Problem }
import ../shapes { DictionaryShape, Field, InnerListShape, ItemShape, MemberShape, ValueShape }
import ./fitting

// There's no `else`, so that a problem that's added has to be put on one side.
pub spec fn holds_nothing(problem: Problem) -> Bool {
  match problem {
    :wrong_type(_) | :out_of_range(_) | :missing(_) => false
    :expected_key | :expected_value | :expected_digit | :too_many_digits | :invalid_flag => true
    :unclosed_string | :invalid_escape | :unprintable | :unclosed_inner_list => true
    :expected_space | :expected_comma | :expected_end | :expected_inner_list => true
    :invalid_date | :invalid_byte_sequence => true
    :invalid_display_string | :unclosed_display_string => true
    :undeclared | :not_unknown => true
  }
}

pub spec fn for_value(problem: Problem, shape: ValueShape) -> Bool {
  holds_nothing(problem)
    or problem == :wrong_type(shape)
    or any alternative in fitting.alternatives(shape) { problem == :out_of_range(alternative) }
}

pub spec fn for_parameters(problem: Problem, fields: [Field<ValueShape>]) -> Bool {
  holds_nothing(problem) or any field in fields {
    problem == :missing(field.key) or for_value(problem, field.shape)
  }
}

pub spec fn for_item(problem: Problem, shape: ItemShape) -> Bool {
  for_value(problem, shape.value) or for_parameters(problem, shape.parameters)
}

pub spec fn for_inner_list(problem: Problem, shape: InnerListShape) -> Bool {
  for_item(problem, shape.item) or for_parameters(problem, shape.parameters)
}

pub spec fn for_member(problem: Problem, shape: MemberShape) -> Bool {
  match shape {
    :item(declared) => for_item(problem, declared)
    :inner_list(declared) => for_inner_list(problem, declared)
    :item_or_inner_list(item, list) => for_item(problem, item) or for_inner_list(problem, list)
    :anything => for_item(problem, shapes.any_item)
  }
}

pub spec fn for_dictionary(problem: Problem, shape: DictionaryShape) -> Bool {
  for_member(problem, shape.free_keys else :anything) or any field in shape.fields {
    problem == :missing(field.key) or for_member(problem, field.shape)
  }
}
