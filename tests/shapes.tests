// A shape that nothing could fit is the declarer's mistake, so it mustn't be blamed on each sender.

import sim
import tasks
import headervalues {
  InnerListShape, ItemHeader, ItemShape, MemberShape, Token, ValueShape, any_member, any_value,
  choice, date, decimal, flag, inner_list, integer, item, item_or_inner_list, optional, token,
  tokens,
}

test "a range that's empty is a panic, even if it's written as a case" {
  sim.allow_panics(1)
  (low, high) = each((10, 1), (0, -1))
  expect tasks.isolated(() => ItemHeader(:integer(low, high))) fails report
    and report.reason == :panic
}

// The ways to put a value's shape in a member's.
type Place =
  | item
  | parameter
  | inner_item
  | inner_list_parameter
  | inner_item_parameter
  | record
  | inner_list_record

fn member_with(shape: ValueShape, place: Place) -> MemberShape {
  match place {
    :item => item(shape)
    :parameter => item(token(), [optional("a", token()), optional("b", shape)])
    :inner_item => inner_list(shape)
    :inner_list_parameter => inner_list(token(), [optional("a", shape)])
    :inner_item_parameter => inner_list(token(), [], [optional("a", shape)])
    :record => :item(ItemShape { value: shape, parameters: [] })
    :inner_list_record => :inner_list(InnerListShape {
      item: ItemShape { value: token(), parameters: [] },
      parameters: [optional("a", shape)],
    })
  }
}

test "it's a panic wherever it's declared" {
  sim.allow_panics(1)
  shape = each<ValueShape>(:integer(5, 4), :decimal(0.5, 0.499), :date(5, 4))
  place = each(Place.all)
  expect tasks.isolated(() => member_with(shape, place)) fails report and report.reason == :panic
}

test "a range can hold a single number" {
  expect ItemHeader(integer(5, 5)).read("5").value == :integer(5)
  expect ItemHeader(decimal(0.5, 0.5)).read("0.5").value == :decimal(0.5)
  expect ItemHeader(date(5, 5)).read("@5").value == :date(5)
}

test "no tokens, a repeated token or one that can't be spelled is a panic" {
  sim.allow_panics(1)
  words = each<List<Text>>([], ["a", "a"], ["a", "b", "a"], ["1x"], ["a", ""], ["a b"])
  expect tasks.isolated(() => tokens(words.map(word => Token(word)))) fails report
    and report.reason == :panic
}

test "tokens that differ in case aren't repeats" {
  line = each<Str>("a", "A")
  expect ItemHeader(tokens(["a", "A"])).read(line).value.as_token() == line
}

test "a choice that's empty, overlaps or holds an empty range is a panic" {
  sim.allow_panics(1)
  alternatives = each<List<ValueShape>>(
    [],
    [any_value()],
    [flag(), any_value()],
    [integer(0, 5), integer(10, 20)],
    [flag(), date(), flag()],
    [tokens(["a"]), tokens(["b"])],
    [token(), choice([flag(), tokens(["a"])])],
    [choice([flag(), date()]), choice([token(), date()])],
    [:integer(5, 4)],
    [flag(), :decimal(0.5, 0.499)],
    [:date(5, 4), flag()],
  )

  expect tasks.isolated(() => choice(alternatives)) fails report and report.reason == :panic
}

test "a member's two shapes have to be one item and one inner list" {
  sim.allow_panics(1)
  (single, several) = (item(token()), inner_list(token()))
  shapes = [single, several, any_member(), item_or_inner_list(single, several)]
  (i, j) = (each(0..4), each(0..4))
  if (i, j) is (0, 1) | (1, 0) {
    expect item_or_inner_list(shapes[i], shapes[j]) == shapes[3]
  } else {
    expect tasks.isolated(() => item_or_inner_list(shapes[i], shapes[j])) fails report
      and report.reason == :panic
  }
}
