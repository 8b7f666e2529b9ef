import headervalues {
  Dictionary, DictionaryHeader, InnerList, Item, ItemHeader, ListHeader, Member, Name, Parameters,
  Problem, ValueShape, WriteError, decimal, flag, inner_list, integer, item, optional, token,
}
import ./helpers { any_dictionary, any_list, member_of, priority, rate_limit }

test "a header that's built by hand is written in canonical spelling" {
  regions = InnerList {
    items: [Item { value: :token("north") }, Item { value: :token("south") }],
    parameters: Parameters.of([("strict", :flag(true))]),
  }

  var header = Dictionary.new()
  header.set("regions", :inner_list(regions))
  header.set("limit", member_of(:integer(100), [("window", :integer(60))]))
  text = rate_limit.write(header)
  expect text == "limit=100;window=60, regions=(north south);strict"
  expect rate_limit.read(text) == header
}

test "what was read is written back, with its unknown members" {
  header =
    rate_limit.read_lines([`z=?0;a=?1,limit=007; x=1.50`, `dry-run=?1;until=-0,a=( "\\" b )`])
  text = rate_limit.write(header)
  expect text == `a=("\\" b), dry-run;until=0, limit=7;x=1.5, z=?0;a`
  expect rate_limit.read(text) == header
}

test "a member can be changed, and the unknown ones are passed on" {
  var header = rate_limit.read("limit=900, trace=abc")
  header.set("limit", member_of(:integer(50)))
  expect rate_limit.write(header) == "limit=50, trace=abc"
  header.remove("trace")
  expect rate_limit.write(header) == "limit=50"
}

test "an unknown member that's set counts as declared, and so isn't written until it's removed" {
  var header = priority.read("u=1, z=5")
  header.set("z", member_of(:integer(6)))
  expect header.unknown().is_empty()
  expect priority.write(header) fails error and "{error}" == "z: the shape doesn't declare this key"

  header.remove("z")
  expect priority.write(header) == "u=1"
}

test "only the unknown members that are wanted are passed on, each with its parameters" {
  var header = rate_limit.read("limit=900;x, trace=abc;y, beta, regions=(), zone=1")
  header.retain_unknown(key => key == "trace")
  expect rate_limit.write(header) == "limit=900;x, regions=(), trace=abc;y"
  header.retain_unknown(_ => false)
  expect rate_limit.write(header) == "limit=900;x, regions=()"
}

test "a list, an item and an empty header are written in canonical spelling" {
  expect any_list.write(any_list.read(`b,"b" ,( 1  2.0 );x=?1,?1`)) == `b, "b", (1 2.0);x, ?1`
  expect any_list.write([]) == "" and any_dictionary.write(Dictionary.new()) == ""
  expect ItemHeader(flag()).write(Item { value: :flag(true) }) == "?1"
}

test "a member that wouldn't read back isn't written" {
  quoted = InnerList { items: [Item { value: :token("a") }, Item { value: :string("b") }] }
  marked = InnerList { items: [], parameters: Parameters.of([("strict", :integer(1))]) }
  (key, member, path, problem) = each<(Name, Member, Text, Problem)>(
    ("limit", member_of(:integer(1001)), "limit", :out_of_range(integer(0, 1000))),
    ("limit", member_of(:decimal(1)), "limit", :wrong_type(integer(0, 1000))),
    ("limit", :inner_list(quoted), "limit", :wrong_type(integer(0, 1000))),
    (
      "limit",
      member_of(:integer(1), [("window", :integer(0))]),
      "limit;window",
      :out_of_range(integer(1, 3600)),
    ),
    ("limit", member_of(:integer(1), [("widow", :integer(1))]), "limit;widow", :undeclared),
    ("limt", member_of(:integer(1)), "limt", :undeclared),
    ("regions", member_of(:token("a")), "regions", :expected_inner_list),
    ("regions", :inner_list(quoted), "regions[1]", :wrong_type(token())),
    ("regions", :inner_list(marked), "regions;strict", :wrong_type(flag())),
  )

  var header = rate_limit.read("limit=1")
  header.set(key, member)
  expect rate_limit.write(header) fails error and error == WriteError { path, problem }
}

test "a value that was never checked can't be written under a declared key" {
  unchecked = any_dictionary.read("limit=5")
  expect rate_limit.write(unchecked) fails WriteError { path: "limit", problem: :not_unknown }
}

test "an error in writing says which part doesn't fit" {
  expect rate_limit.write(Dictionary.new()) fails error and "{error}" == "limit is required"

  weights: List<Member> = [member_of(:decimal(1)), member_of(:integer(1))]
  expect ListHeader(item(decimal())).write(weights) fails error
    and "{error}" == "[1]: expected a decimal"
  expect ItemHeader(token()).write(Item { value: :string("a") }) fails error
    and "{error}" == "expected a bare token"
}

fn weighted_tokens(weight: ValueShape) -> DictionaryHeader {
  DictionaryHeader([optional("r", inner_list(token(), item_parameters: [optional("q", weight)]))])
}

test "an error in writing leads to an inner item's parameter" {
  (wide, narrow) = (weighted_tokens(decimal()), weighted_tokens(decimal(0, 1)))
  header = wide.read("r=(a b;q=2)")
  expect narrow.write(header) fails error
    and "{error}" == "r[1];q: out of range: expected a decimal from 0.0 to 1.0"
}
