import headervalues {
  DictionaryHeader, ItemHeader, ListHeader, Name, any_member, any_value, decimal, defaulted, flag,
  inner_list, integer, item, optional, token,
}
import ./helpers { any_dictionary, permissions_policy, priority }

const routing = DictionaryHeader([
  optional("u", item(integer(0, 7))),
  optional("r", inner_list(token(), [optional("strict", flag())])),
])

// ## Dropping declared keys

test "dropping declared keys leaves the unknown ones" {
  var header = routing.read("u=1;x=1, r=(a;y b), z")
  header.retain_declared(key => key != "r")
  expect routing.write(header) == "u=1;x=1, z"
  expect header.get("z") is none and header.unknown().map(pair => "{pair.0}") == ["z"]

  header.retain_declared(_ => false)
  expect routing.write(header) == "z"
}

// With only four keys, the same one is often declared, sent and dropped.
type Word = a | aa | b | c

fn members_text(sent: [(Word, u8)]) -> Text {
  sent.map(((word, n)) => "{word.name}=({n};a);b").join(", ")
}

fn item_text(sent: [(Word, u8)]) -> Text {
  "t" + sent.map(((word, n)) => ";{word.name}={n}").join("")
}

test "dropped members might as well not have been sent" (
  named: Set<Word>,
  has_free_keys: Bool,
  sent: List<(Word, u8)>,
  dropped: Set<Word>,
) {
  fields = named.map(word => optional(Name(word.name), any_member()))
  dictionary = DictionaryHeader(fields, free_keys: if has_free_keys { any_member() } else { none })
  left = sent.filter(((word, _)) => not (dropped.has(word) and (has_free_keys or named.has(word))))

  var header = dictionary.read(members_text(sent))
  header.retain_declared(key => not dropped.any(word => word.name == key))
  expect header == dictionary.read(members_text(left))
}

test "dropped parameters might as well not have been sent" (
  named: Set<Word>,
  sent: List<(Word, u8)>,
  dropped: Set<Word>,
) {
  single = ItemHeader(token(), named.map(word => optional(Name(word.name), any_value())))
  left = sent.filter(((word, _)) => not (dropped.has(word) and named.has(word)))

  var header = single.read(item_text(sent))
  header.parameters.retain_declared(key => not dropped.any(word => word.name == key))
  expect header == single.read(item_text(left))
}

// ## Dropping everything unknown

test "a default isn't passed on for the sake of an unknown parameter" {
  header = priority.without_unknown(priority.read("u=3;x=1, z"))
  expect priority.write(header) == "" and header == priority.read("")
}

test "a default is passed on for the sake of a declared parameter" {
  shape = DictionaryHeader([defaulted("u", item(integer(), [optional("p", flag())]), :integer(3))])
  expect shape.write(shape.without_unknown(shape.read("u=3;x;p, z"))) == "u=3;p"
}

test "what another shape kept aside is dropped as unknown, and no default takes its place" {
  header = priority.without_unknown(any_dictionary.read("u=1, i"))
  expect header.declared().is_empty() and header.unknown().is_empty()
  expect priority.write(header) fails error and "{error}" == "u is required"
}

test "a dictionary loses what's unknown at every depth, and keeps what's declared" {
  header = routing.without_unknown(routing.read("u=1;x=1, r=(a;y b);strict;w=2, z"))
  expect routing.write(header) == "r=(a b);strict, u=1"
}

test "free keys stay, without their unknown parameters" {
  free = DictionaryHeader([], free_keys: any_member())
  header = free.without_unknown(free.read("a=1;x, b=(c;y);z"))
  expect free.write(header) == "a=1, b=(c)"
}

test "a parameter stays only where the shape of its member's own kind declares it" {
  sent = permissions_policy.read("usb=(self;report-to=a);report-to=b, camera=*;report-to=c")
  expect permissions_policy.write(permissions_policy.without_unknown(sent))
    == "camera=*, usb=(self);report-to=b"
}

test "a list's members keep just their declared parameters" {
  list = ListHeader(item(token(), [optional("q", decimal())]))
  expect list.write(list.without_unknown(list.read("a;q=0.5;x, b;y=1"))) == "a;q=0.5, b"
}

test "an inner list and its items keep just the parameters that their own shapes declare" {
  list = ListHeader(inner_list(token(), [optional("x", flag())], [optional("y", flag())]))
  expect list.write(list.without_unknown(list.read("(a;x;y b);x;y, ();z"))) == "(a;y b);x, ()"
}

test "an item keeps just its declared parameters" {
  limit = ItemHeader(integer(), [optional("window", integer())])
  expect limit.write(limit.without_unknown(limit.read("100;window=60;x"))) == "100;window=60"
}
