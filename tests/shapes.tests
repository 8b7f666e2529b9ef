// A mistake in a shape is the declarer's, so it mustn't be blamed on each sender.

import headervalues {
  DictionaryHeader, Field, Fields, InnerListShape, ItemHeader, ItemShape, MemberShape, Token, Value,
  ValueShape, any_member, any_value, choice, date, decimal, defaulted, flag, inner_list, integer,
  item, item_or_inner_list, optional, required, string, token, tokens,
}
import sim
import tasks

test "a shape can't declare a key twice" {
  expect Fields<ValueShape>.of([required("a", integer()), optional("a", flag())]) is none
  expect Fields<ValueShape>.of([required("a", integer()), optional("b", flag())]) is not none
}

test "a range that's empty is a panic, even if it's written as a case" {
  sim.allow_panics(1)
  (low, high) = each((10, 1), (0, -1))
  expect tasks.isolated(() => ItemHeader(:integer(low, high))) fails report
    and report.reason == :panic
}

// The ways to put a value's shape in a member's.
type Place =
  | item
  | parameter
  | inner_item
  | inner_list_parameter
  | inner_item_parameter
  | record
  | inner_list_record

fn member_with(shape: ValueShape, place: Place) -> MemberShape {
  match place {
    :item => item(shape)
    :parameter => item(token(), [optional("a", token()), optional("b", shape)])
    :inner_item => inner_list(shape)
    :inner_list_parameter => inner_list(token(), [optional("a", shape)])
    :inner_item_parameter => inner_list(token(), [], [optional("a", shape)])
    :record => :item(ItemShape { value: shape, parameters: [] })
    :inner_list_record => :inner_list(InnerListShape {
      item: ItemShape { value: token(), parameters: [] },
      parameters: [optional("a", shape)],
    })
  }
}

test "an empty range is a panic wherever it's declared" {
  sim.allow_panics(1)
  shape = each<ValueShape>(:integer(5, 4), :decimal(0.5, 0.499), :date(5, 4))
  place = each(Place.all)
  expect tasks.isolated(() => member_with(shape, place)) fails report and report.reason == :panic
}

test "a range can hold a single number" {
  expect ItemHeader(integer(5, 5)).read("5").value == :integer(5)
  expect ItemHeader(decimal(0.5, 0.5)).read("0.5").value == :decimal(0.5)
  expect ItemHeader(date(5, 5)).read("@5").value == :date(5)
}

test "no tokens, a repeated token or one that can't be spelled is a panic" {
  sim.allow_panics(1)
  words = each<List<Text>>([], ["a", "a"], ["a", "b", "a"], ["1x"], ["a", ""], ["a b"])
  expect tasks.isolated(() => tokens(words.map(word => Token(word)))) fails report
    and report.reason == :panic
}

test "tokens that differ in case aren't repeats" {
  line = each<Str>("a", "A")
  expect ItemHeader(tokens(["a", "A"])).read(line).value.as_token() == line
}

test "a choice that's empty, overlaps or holds an empty range is a panic" {
  sim.allow_panics(1)
  alternatives = each<List<ValueShape>>(
    [],
    [any_value()],
    [flag(), any_value()],
    [integer(0, 5), integer(10, 20)],
    [flag(), date(), flag()],
    [tokens(["a"]), tokens(["b"])],
    [token(), choice([flag(), tokens(["a"])])],
    [choice([flag(), date()]), choice([token(), date()])],
    [:integer(5, 4)],
    [flag(), :decimal(0.5, 0.499)],
    [:date(5, 4), flag()],
  )

  expect tasks.isolated(() => choice(alternatives)) fails report and report.reason == :panic
}

test "a member's two shapes have to be one item and one inner list" {
  sim.allow_panics(1)
  (single, several) = (item(token()), inner_list(token()))
  shapes = [single, several, any_member(), item_or_inner_list(single, several)]
  (i, j) = (each(0..4), each(0..4))
  if (i, j) is (0, 1) | (1, 0) {
    expect item_or_inner_list(shapes[i], shapes[j]) == shapes[3]
  } else {
    expect tasks.isolated(() => item_or_inner_list(shapes[i], shapes[j])) fails report
      and report.reason == :panic
  }
}

test "a default that couldn't be written as its member, or whose member may be a list, is a panic" {
  sim.allow_panics(2)
  (shape, default) = each<(MemberShape, Value)>(
    (item(integer(0, 7)), :integer(8)),
    (item(decimal()), :integer(1)),
    (item(tokens(["a", "b"])), :token("c")),
    (item(choice([string(), date()])), :token("a")),
    (item(token(), [optional("p", flag()), required("q", flag())]), :token("a")),
    (inner_list(token()), :token("a")),
    (item_or_inner_list(item(token()), inner_list(token())), :token("a")),
    (any_member(), :token("a")),
  )

  expect tasks.isolated(() => defaulted("k", shape, default)) fails report
    and report.reason == :panic

  by_hand = Field { key: "k", shape, is_required: false, default }
  expect tasks.isolated(() => DictionaryHeader([by_hand])) fails stop and stop.reason == :panic
}

test "a default may be at the end of its range, and its member may have optional parameters" {
  (shape, default) = each<(MemberShape, Value)>(
    (item(integer(0, 7)), :integer(7)),
    (item(any_value()), :date(0)),
    (item(token(), [optional("p", flag())]), :token("a")),
  )

  expect defaulted("k", shape, default).default == default
}

fn with_flag_default<Shape: Copy + Owned>(take field: Field<Shape>) -> Field<Shape> {
  Field { ..field, default: :flag(true) }
}

test "a default that's put by hand on a required member or on a parameter is a panic" {
  sim.allow_panics(1)
  parameter = with_flag_default(optional("p", flag()))
  place = each(0..5)
  expect tasks.isolated(() => {
    match place {
      0 => _ = with_flag_default(required("k", item(flag())))
      1 => _ = ItemHeader(token(), [parameter])
      2 => _ = item(token(), [parameter])
      3 => _ = inner_list(token(), [parameter])
      else => _ = inner_list(token(), [], [parameter])
    }
  }) fails report and report.reason == :panic
}
