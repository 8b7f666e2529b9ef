// Finds the mistakes in declaring a shape. Each is a panic where the shape is declared, so that no
// sender is blamed for it. The types `Tokens` and `Fields` rule out repeats by themselves.

part of shapes

// ## Values and choices

// An empty range would refuse every sender, and blame them for the declarer's mistake.
pub fn allows_a_value(shape: ValueShape) -> Bool {
  match shape {
    :integer(low, high) | :date(low, high) => low <= high
    :decimal(low, high) => low <= high
    :token | :tokens(_) | :string | :flag | :byte_sequence | :display_string | :anything => true
    :choice(_) => true  // Its ranges were checked when it was made.
  }
}

// Whether each shape has a type of its own, so that their order can't decide which judges a value.
pub fn are_alternatives(shapes: [ValueShape]) -> Bool {
  every i, shape in shapes {
    allows_a_value(shape)
      and shape.kind() is not none
      and every j in 0..i { shapes[j].kind() != shape.kind() }
  }
}

// ## Parameters and members

// Each parameter has to allow a value, and none may have a default.
pub fn can_be_parameters(fields: [Field<ValueShape>]) -> Bool {
  fields.all(field => allows_a_value(field.shape) and field.default is none)
}

// A default that doesn't fit would be handed to the reader as if it had been checked.
pub fn can_be_members(fields: [Field<MemberShape>]) -> Bool {
  not fields.any(field => field.default is some(value) and not allows_default(field.shape, value))
}

// Whether the member is always an item, and the value could be written as it with no parameters.
pub fn allows_default(shape: MemberShape, value: Value) -> Bool {
  claim result == (shape is :item(_) and fitting.member_fits(:item(Item { value }), shape))

  :item(item) = shape else return false
  item.value.check(value) catch _ { return false }
  item.parameters.all(parameter => not parameter.is_required)
}
