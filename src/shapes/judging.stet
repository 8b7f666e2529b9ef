// Judges what was sent, or is about to be, by its shape. The reader and the checker share these.

part of shapes

// ## Values

// Fails unless the value has the declared type, and is in its range or among its tokens.
pub fn ValueShape.check(self, value: Value) fails Problem {
  claim succeeds == value_fits(value, self)

  shape = @for_kind(values.kind_of(value))
  is_in_range = match (shape, value) {
    (:integer(low, high), :integer(number)) => low <= number <= high
    (:decimal(low, high), :decimal(number)) => low <= number <= high
    (:date(low, high), :date(seconds)) => low <= seconds <= high
    (:tokens(listed), :token(token)) => listed.has(token)
    (:token, :token(_)) | (:string, :string(_)) | (:flag, :flag(_)) | (:anything, _) => true
    (:byte_sequence, :byte_sequence(_)) | (:display_string, :display_string(_)) => true
    else => fail :wrong_type(self)
  }

  if not is_in_range { fail :out_of_range(shape) }
}

// Returns what a value that was read stands for. People write `q=1` for `q=1.0`, and that can mean
// nothing else, so an integer is accepted where a decimal was declared and no integer was.
pub fn ValueShape.accept(self, take value: Value) -> Value fails Problem {
  claim if succeeds { value_fits(result, self) }
  claim if value_fits(old value, self) { succeeds and result == old value }
  claim if succeeds { meaning.accepted(old value, self) == result }
  claim if fails problem { meaning.accepted(old value, self) fails problem }

  // A number that doesn't fit is refused, and never changed to one that does.
  claim if succeeds {
    result == old value
      or (old value is :integer(whole)
        and result is :decimal(number)
        and number.units == whole * 1000)
  }

  // An integer can't get around its own range by passing for a decimal.
  claim if succeeds
      and (any alternative in fitting.alternatives(self) { alternative is :integer(_, _) }) {
    result == old value
  }

  if value is :integer(whole) and @for_kind(:integer) is not :integer(_, _) {
    shape = @for_kind(:decimal)
    if shape is :decimal(_, _) {
      number = Fractional.of(Thousandths.units(whole * 1000)) else fail :out_of_range(shape)
      value = :decimal(number)
    }
  }

  @check(value)
  value
}

// ## Members

// Returns the shape for a member that has turned out to be an item.
pub fn MemberShape.for_item(self) -> read ItemShape fails Problem {
  match self {
    :item(shape) | :item_or_inner_list(shape, _) => shape
    :inner_list(_) => fail :expected_inner_list
    :anything => any_item
  }
}

// Returns the shape for a member that has turned out to be an inner list.
pub fn MemberShape.for_inner_list(self) -> read InnerListShape fails Problem {
  match self {
    :item(shape) => fail :wrong_type(shape.value)
    :inner_list(shape) | :item_or_inner_list(_, shape) => shape
    :anything => any_inner_list
  }
}

// ## Missing keys

// Fails if a required key isn't there.
pub fn check_required<Shape: Copy + Owned, T: Copy + Owned>(fields: [Field<Shape>], found: Keyed<T>)
    fails Problem {
  claim succeeds == has_required(found, fields)
  claim if fitting.first_missing(fields, found) is some(key) {
    fails problem and problem == :missing(key)
  } else {
    succeeds
  }

  check_present(fields, found, field => field.is_required)
}

// Also fails if a key with a default isn't there, since such a dictionary would be read back as one
// that has it.
pub fn check_complete(fields: [Field<MemberShape>], found: Dictionary) fails Problem {
  claim succeeds == (has_required(found, fields) and fitting.has_defaulted(found, fields))

  check_present(fields, found, field => field.is_required or field.default is not none)
}

// Of the needed keys that are missing, this reports the one that was declared first.
fn check_present<Shape: Copy + Owned, T: Copy + Owned>(
  fields: [Field<Shape>],
  found: Keyed<T>,
  is_needed: pure fn(Field<Shape>) -> Bool,
) fails Problem {
  for field in fields {
    if is_needed(field) and found.get(field.key) is none { fail :missing(field.key) }
  }
}
