// The package sets no limit on a header's size, so a large one mustn't take quadratic time.

import headervalues {
  Dictionary, DictionaryHeader, ItemHeader, Keyed, Name, Parameters, Value, defaulted, flag,
  integer, item,
}
import ./helpers { any_dictionary, any_list, member_of, rate_limit }

// Quadratic work on short keys is cheap enough that 50,000 of them would still pass.
const flood = 250_000

// Returns `k0`, `k1`, and so on. That isn't their sorted order.
fn flood_of_keys() -> List<Text> { List.filled_by(flood, n => "k{n}") }

const counters = DictionaryHeader([], free_keys: item(integer()))

// Reads a flood of free keys, each of which has this member.
fn flood_of_counters(member: Str) -> Dictionary {
  counters.read(flood_of_keys().map(key => "{key}={member}").join(", "))
}

// Where a sender can put as many parameters as it likes.
type Place = item | inner_list | inner_item

// Reads a flood of unknown parameters that were sent in this place.
fn flood_of_parameters(place: Place) -> Parameters {
  sent = flood_of_keys().join(";")
  match place {
    :item => any_list.read("a;{sent}")[0].parameters()
    :inner_list => any_list.read("();{sent}")[0].parameters()
    :inner_item => {
      member = any_list.read("(a;{sent})")[0]
      (member.items() else panic("it's an inner list"))[0].parameters
    }
  }
}

// A service wants the keys with one of these endings, which is none, a tenth or all of a flood.
const endings: List<Text> = ["x", "7", ""]

fn sorted_keys_ending_with(ending: Str) -> List<Text> {
  flood_of_keys().filter(key => key.ends_with(ending)).sorted()
}

// Sets each of a flood of keys twice. They're unknown the first time, and declared the second.
fn expect_replaced<T: Copy + Owned + Equal>(take keyed: Keyed<T>, value: T) {
  sent = keyed.unknown()
  for (key, _) in sent { keyed.set(key, value) }
  expect keyed.declared() == sent.map(((key, _)) => (key, value))

  for (key, original) in reverse sent { keyed.set(key, original) }
  expect keyed.declared() == sent and sent.size == flood
}

// ## Reading and writing

test "a flood of keys is read and written, in the worst order and each twice" {
  var members = List<Text>()
  for n in reverse 0..2 * flood { members.push("k{(n % flood).zero_pad(6)}={n}") }

  header = any_dictionary.read_lines(members)
  expect header.unknown().size == flood
  expect any_dictionary.write(header) == members[flood..].reversed().join(", ")
}

test "a long string, a long inner list and a flood of parameters are read and written" {
  parameters = flood_of_keys().sorted().join(";")
  line = `"` + `\"`.repeat(flood) + `", (` + "a ".repeat(flood) + "a);" + parameters
  expect any_list.write(any_list.read(line)) == line
}

test "a long byte sequence and a long display string are read and written" {
  line = ":" + "aGkh".repeat(2 * flood) + `:, %"` + "a%c3%a9".repeat(2 * flood) + `"`
  expect any_list.write(any_list.read(line)) == line
}

test "defaults are filled in among a flood of keys, and left out again" {
  fields = List.filled_by(10, n => defaulted("k{n}-", item(flag()), :flag(true)))
  shape = DictionaryHeader(fields, free_keys: item(flag()))
  sent = flood_of_keys()
  header = shape.read(sent.join(","))
  expect header.declared().size == flood + 10
  expect shape.write(header) == sent.sorted().join(", ")
}

// ## Replacing keys

test "each of a flood of free keys is replaced in turn" {
  var header = flood_of_counters("1;x")
  for (key, _) in header.declared() { header.set(key, member_of(:integer(2))) }
  expect header == flood_of_counters("2")
}

test "each of a flood of unknown members is replaced in turn" {
  expect_replaced(any_dictionary.read(flood_of_keys().join(",")), member_of(:integer(2)))
}

test "each of a flood of unknown parameters is replaced in turn, wherever they were sent" {
  expect_replaced(flood_of_parameters(each(Place.all)), :integer(2))
}

// ## Dropping declared keys

test "a flood of free keys is read, listed, sifted and written" {
  shape = DictionaryHeader([], free_keys: item(flag()))
  sent = flood_of_keys()
  var header = shape.read(sent.join(","))
  expect Dictionary.of(header.declared()) == header

  header.retain_unknown(_ => false)
  header.retain_declared(key => not key.ends_with("7"))
  expect shape.write(header) == sent.filter(key => not key.ends_with("7")).sorted().join(", ")
}

test "every second one of a flood of free keys is dropped in one go" {
  dropped = Set.of(List.filled_by(flood / 2, n => "k{2 * n + 1}"))
  var header = flood_of_counters("1;x")
  header.retain_declared(key => not dropped.has(key))
  expect header == counters.read(List.filled_by(flood / 2, n => "k{2 * n}=1;x").join(", "))
}

test "most of a flood of declared parameters are dropped in one go" {
  sent = List.filled_by(flood, n => (Name("k{n}"), Value.integer(n)))
  var parameters = Parameters.of(sent)
  parameters.retain_declared(key => key.ends_with("7"))
  expect parameters == Parameters.of(sent.filter(pair => pair.0.ends_with("7")))
}

// ## Dropping unknown keys

test "any share of a flood of unknown members is dropped, and the rest is passed on" {
  ending = each(endings)
  wanted = sorted_keys_ending_with(ending)
  var header = rate_limit.read("limit=1,{flood_of_keys().join(",")}")
  header.retain_unknown(key => key.ends_with(ending))
  expect header.unknown().map(pair => "{pair.0}") == wanted
  expect rate_limit.write(header) == (wanted + ["limit=1"]).join(", ")
}

test "any share of a flood of unknown parameters is dropped, wherever they were sent" {
  ending = each(endings)
  var parameters = flood_of_parameters(each(Place.all))
  parameters.retain_unknown(key => key.ends_with(ending))
  expect parameters.unknown().map(pair => "{pair.0}") == sorted_keys_ending_with(ending)
}

test "everything unknown is dropped from a flood of free keys" {
  expect counters.without_unknown(flood_of_counters("1;x")) == flood_of_counters("1")
}

test "everything unknown is dropped from a flood of members, items or parameters" {
  keys = flood_of_keys()
  expect rate_limit.without_unknown(rate_limit.read("limit=1,{keys.join(",")}"))
    == rate_limit.read("limit=1")

  single = ItemHeader(integer())
  expect single.without_unknown(single.read("1;{keys.join(";")}")) == single.read("1")

  sent = "a;x, ".repeat(flood) + "(" + "a;x ".repeat(flood) + ");" + keys.join(";")
  expect any_list.without_unknown(any_list.read(sent))
    == any_list.read(sent.cut(')').0.replace(";x", "") + ")")
}
