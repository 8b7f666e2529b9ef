// The package sets no limit on a header's size, so a large one mustn't take quadratic time.

import headervalues {
  Dictionary, DictionaryHeader, ItemHeader, Keyed, Member, Name, Parameters, Value, defaulted, flag,
  integer, item,
}
import ./helpers { any_dictionary, any_list, member_of, rate_limit }

const count = 50_000

test "a dictionary with many keys, in the worst order and each twice" {
  var members = List<Text>()
  for n in reverse 0..2 * count { members.push("k{(n % count).zero_pad(5)}={n}") }

  header = any_dictionary.read_lines(members)
  expect header.unknown().size == count
  expect any_dictionary.write(header) == members[count..].reversed().join(", ")
}

test "a long string, a long inner list and many parameters" {
  parameters = List.filled_by(count, n => ";p{n.zero_pad(5)}").join("")
  line = `"` + `\"`.repeat(count) + `", (` + "a ".repeat(count) + "a)" + parameters
  expect any_list.write(any_list.read(line)) == line
}

test "a long byte sequence and a long display string" {
  line = ":" + "aGkh".repeat(10 * count) + `:, %"` + "a%c3%a9".repeat(10 * count) + `"`
  expect any_list.write(any_list.read(line)) == line
}

// Quadratic work on short keys is cheap enough that `count` of them would still pass.
const flood = 250_000

test "many unknown members are dropped before a header is passed on" {
  var header = rate_limit.read("limit=1" + List.filled_by(flood, n => ",k{n}").join(""))
  header.retain_unknown(_ => false)
  expect rate_limit.write(header) == "limit=1"
}

test "a flood of free keys is read, listed, sifted and written" {
  shape = DictionaryHeader([], free_keys: item(flag()))
  sent = List.filled_by(flood, n => "k{n}")
  var header = shape.read(sent.join(","))
  header.retain_unknown(_ => false)
  wanted = Dictionary.of(header.declared().filter(pair => not pair.0.ends_with("7")))
  expect shape.write(wanted) == sent.filter(key => not key.ends_with("7")).sorted().join(", ")
}

test "defaults are filled in among a flood of keys, and left out again" {
  fields = List.filled_by(10, n => defaulted("k{n}-", item(flag()), :flag(true)))
  shape = DictionaryHeader(fields, free_keys: item(flag()))
  sent = List.filled_by(flood, n => "k{n}")
  header = shape.read(sent.join(","))
  expect header.declared().size == flood + 10
  expect shape.write(header) == sent.sorted().join(", ")
}

const counters = DictionaryHeader([], free_keys: item(integer()))

// Reads `k0=1;x, k1=1;x, …`, or the same with another member.
fn many_counters(member: Str) -> Dictionary {
  counters.read(List.filled_by(200_000, n => "k{n}={member}").join(", "))
}

test "each of many free keys is replaced in turn" {
  var header = many_counters("1;x")
  for (key, _) in header.declared() { header.set(key, member_of(:integer(2))) }
  expect header == many_counters("2")
}

test "every second one of many free keys is dropped in one go" {
  dropped = Set.of(List.filled_by(100_000, n => "k{2 * n + 1}"))
  var header = many_counters("1;x")
  header.retain_declared(key => not dropped.has(key))
  expect header == counters.read(List.filled_by(100_000, n => "k{2 * n}=1;x").join(", "))
}

test "most of a flood of declared parameters are dropped in one go" {
  sent = List.filled_by(flood, n => (Name("k{n}"), Value.integer(n)))
  var parameters = Parameters.of(sent)
  parameters.retain_declared(key => key.ends_with("7"))
  expect parameters == Parameters.of(sent.filter(pair => pair.0.ends_with("7")))
}

// Where a sender can put as many keys as it likes.
type Place = members | item_parameters | inner_list_parameters | inner_item_parameters

test "any share of a flood of unknown keys can be dropped, wherever they were sent" {
  // The service wants the keys that end with this, which is none, a tenth or all of them.
  ending = each<Str>("x", "7", "")
  sent = List.filled_by(flood, n => "k{n}")
  wanted = sent.filter(key => key.ends_with(ending)).sorted()
  left = match each(Place.all) {
    :members => keys_left(any_dictionary.read(sent.join(",")), ending)
    :item_parameters => keys_left(only_member("a;{sent.join(";")}").parameters(), ending)
    :inner_list_parameters => keys_left(only_member("();{sent.join(";")}").parameters(), ending)
    :inner_item_parameters => {
      member = only_member("(a;{sent.join(";")})")
      keys_left((try member.items())[0].parameters, ending)
    }
  }

  expect left == wanted
}

test "each of a flood of keys can be replaced in turn, wherever they were sent" {
  sent = List.filled_by(flood, n => "k{n}")
  match each(Place.all) {
    :members => expect_replaced(any_dictionary.read(sent.join(",")), only_member("2"))
    :item_parameters => expect_replaced(only_member("a;{sent.join(";")}").parameters(), :integer(2))
    :inner_list_parameters => {
      expect_replaced(only_member("();{sent.join(";")}").parameters(), :integer(2))
    }
    :inner_item_parameters => {
      member = only_member("(a;{sent.join(";")})")
      expect_replaced((try member.items())[0].parameters, :integer(2))
    }
  }
}

// The keys are unknown the first time around, and declared the second.
fn expect_replaced<T: Copy + Owned + Equal>(take keyed: Keyed<T>, value: T) {
  sent = keyed.unknown()
  for (key, _) in sent { keyed.set(key, value) }
  expect keyed.declared() == sent.map(((key, _)) => (key, value))

  for (key, original) in reverse sent { keyed.set(key, original) }
  expect keyed.declared() == sent and sent.size == flood
}

fn only_member(line: Str) -> Member { any_list.read(line)[0] }

fn keys_left<T: Copy + Owned>(take keyed: Keyed<T>, ending: Str) -> List<Text> {
  keyed.retain_unknown(key => key.ends_with(ending))
  keyed.unknown().map(pair => "{pair.0}")
}

test "everything unknown is dropped from many free keys" {
  expect counters.without_unknown(many_counters("1;x")) == many_counters("1")
}

test "everything unknown is dropped from a flood of members, items or parameters" {
  keys = List.filled_by(flood, n => "k{n}")
  expect rate_limit.without_unknown(rate_limit.read("limit=1,{keys.join(",")}"))
    == rate_limit.read("limit=1")

  single = ItemHeader(integer())
  expect single.without_unknown(single.read("1;{keys.join(";")}")) == single.read("1")

  sent = "a;x, ".repeat(flood) + "(" + "a;x ".repeat(flood) + ");" + keys.join(";")
  expect any_list.without_unknown(any_list.read(sent))
    == any_list.read(sent.cut(')').0.replace(";x", "") + ")")
}
