import headervalues {
  InnerList, Item, ListHeader, Member, Parameters, Problem, Value, decimal, flag, inner_list, item,
  optional, required, token,
}
import ./helpers { any_list, at_column }

const languages = ListHeader(item(token(), [optional("q", decimal(0, 1))]))

const routes =
  ListHeader(inner_list(token(), [required("strict", flag())], [optional("q", decimal(0, 1))]))

fn spellings(list: [Member]) -> List<Text> { list.map(member => "{member}") }

test "a list's members keep their order, and their repeats" {
  list = languages.read(" fr;q=1,en \t,\tfr;q=0.50 ")
  expect spellings(list) == ["fr;q=1.0", "en", "fr;q=0.5"]
  expect list[0].value() == :token("fr") and list[0].items() is none
  expect list[2].parameters().get("q") == :decimal(0.5)
}

test "a blank header is an empty list" { expect languages.read(each("", " \t")).is_empty() }

test "an inner list has parameters, and so do its items" {
  north = Item { value: :token("north"), parameters: Parameters.of([("q", :decimal(0.5))]) }
  items: List<Item> = [north, Item { value: :token("south") }]
  parameters = Parameters.of([("strict", :flag(true))])
  list = routes.read("(  north;q=0.5  south );strict")
  expect list == [:inner_list(InnerList { items, parameters })]
  expect list[0].value() is none
    and list[0].items() == items[..]
    and list[0].parameters() == parameters
  expect spellings(list) == ["(north;q=0.5 south);strict"]
}

test "an inner list gives all of its items, even if it has none" (values: List<Value>) {
  member = any_list.read("({values.map(value => "{value}").join(" ")})")[0]
  expect member.items() is some(items) and items.map(found => found.value) == values
}

test "a list of any members can mix types, and punctuation in a string is just text" {
  expect spellings(any_list.read(`a,"a",( ),("), (" 1);x,?1`))
    == ["a", `"a"`, "()", `("), (" 1);x`, "?1"]
}

test "a malformed list is refused where it goes wrong" {
  (line, column, problem) = each<(Str, Int, Problem)>(
    (",a", 1, :expected_value),
    ("a,,b", 3, :expected_value),
    ("a, ", 4, :expected_value),
    ("a b", 3, :expected_comma),
    ("a=1", 2, :expected_comma),
    ("(a)b", 4, :expected_comma),
    ("a, (", 4, :unclosed_inner_list),
    ("a, (b c", 4, :unclosed_inner_list),
    ("(a, b)", 3, :expected_space),
    ("(a\tb)", 3, :expected_space),
    (`("a""b")`, 5, :expected_space),
    ("((a))", 2, :expected_value),
  )

  expect any_list.read(line) fails error and error == at_column(column, problem)
}

test "a member of another shape is refused" {
  (header, line, column, problem) = each<(ListHeader, Str, Int, Problem)>(
    (languages, "en, (fr)", 5, :wrong_type(token())),
    (languages, `en, "fr"`, 5, :wrong_type(token())),
    (languages, "en, fr;q=1.5", 10, :out_of_range(decimal(0, 1))),
    (routes, "north;strict", 1, :expected_inner_list),
    (routes, "(north 1);strict", 8, :wrong_type(token())),
    (routes, "(north;q=2);strict", 10, :out_of_range(decimal(0, 1))),
    (routes, "(north;strict)", 15, :missing("strict")),
  )

  expect header.read(line) fails error and error == at_column(column, problem)
}
