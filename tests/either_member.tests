import headervalues {
  DictionaryHeader, InnerList, Item, ListHeader, Member, Parameters, Problem, WriteError, flag,
  inner_list, integer, item, item_or_inner_list, optional, required, token,
}
import ./helpers { at_column }

const single = item(flag(), [optional("i", integer()), optional("both", integer())])
const several = inner_list(token(), [required("l", flag()), optional("both", token())])

test "a member's own kind says which of its parameters are declared" {
  (first, second) = each((single, several), (several, single))
  list = ListHeader(item_or_inner_list(first, second))
  line = "?0;both=1;i=2;l=3, (a b);both=c;i=d;l"
  members = list.read(line)
  expect members[0].parameters().unknown() == [("l", :integer(3))]
  expect members[1].parameters().unknown() == [("i", :token("d"))]
  expect list.write(members) == line
}

const either = item_or_inner_list(single, several)
const dictionary = DictionaryHeader([optional("k", either)])

test "a member that may be an item or an inner list gets the errors of its own kind alone" {
  (line, column, problem) = each<(Str, Int, Problem)>(
    ("k=a", 3, :wrong_type(flag())),
    ("k=", 3, :expected_value),
    ("k;both=a", 8, :wrong_type(integer())),
    ("k=(?1);l", 4, :wrong_type(token())),
    ("k=();both=1", 11, :wrong_type(token())),
    ("k=(a)", 6, :missing("l")),
  )

  expect dictionary.read(line) fails error and error == at_column(column, problem)
}

test "a key alone is an item, where its member may also be an inner list" {
  header = dictionary.read("k;i=1")
  expect header.get("k")?.value() == :flag(true)
  expect header.get("k")?.parameters().get("i") == :integer(1)
}

test "a member that may be an item or an inner list is written by the shape of its own kind" {
  of_list = Parameters.of([("l", :flag(true))])
  of_item = Parameters.of([("i", :integer(1))])
  (member, path, problem) = each<(Member, Text, Problem)>(
    (:item(Item { value: :token("a") }), "[0]", :wrong_type(flag())),
    (:item(Item { value: :flag(true), parameters: of_list }), "[0];l", :undeclared),
    (:inner_list(InnerList { items: [] }), "[0]", :missing("l")),
    (:inner_list(InnerList { items: [], parameters: of_item }), "[0];i", :undeclared),
  )

  expect ListHeader(either).write([member]) fails error and error == WriteError { path, problem }
}
