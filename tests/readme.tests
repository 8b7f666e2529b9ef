// README.md's examples, each whole as it's shown there, so they share no helpers.

import headervalues {
  Dictionary, DictionaryHeader, InnerList, Item, Name, choice, defaulted, flag, inner_list, integer,
  item, item_or_inner_list, optional, required, string, token, tokens,
}

const rate_limit = DictionaryHeader([
  required("limit", item(integer(0, 1000), [optional("window", integer(1, 3600))])),
  optional("regions", inner_list(token(), [optional("strict", flag())])),
])

test "read a header, change it and write it" {
  var header = rate_limit.read_lines(["regions=(north south);strict, beta", "limit=100; window=60"])
  expect header.get("limit")?.value()?.as_integer() == 100
  expect header.get("limit")?.parameters().get("window") == :integer(60)
  expect header.get("beta") is none and header.unknown().size == 1

  header.set("limit", :item(Item { value: :integer(50) }))
  expect rate_limit.write(header) == "beta, limit=50, regions=(north south);strict"

  expect rate_limit.read("limit=5000") fails error
    and "{error}" == "line 1, column 7: out of range: expected an integer from 0 to 1000"
}

const priority = DictionaryHeader([
  defaulted("u", item(integer(0, 7)), :integer(3)),
  defaulted("i", item(flag()), :flag(false)),
])

test "read a priority" {
  expect priority.read("i").get("u")?.value()?.as_integer() == 3
  expect priority.read("u=3") == priority.read_lines([])
}

test "build a priority to send" {
  // Start from the defaults, since `write` needs every key that has one.
  var header = priority.read("")
  expect priority.write(header) == ""  // There's no need to send this one.

  header.set("u", :item(Item { value: :integer(1) }))
  expect priority.write(header) == "u=1"
}

const response_priority =
  DictionaryHeader([optional("u", item(integer(0, 7))), optional("i", item(flag()))])

test "change a client's priority in a response" {
  var header = response_priority.read("")
  header.set("u", :item(Item { value: :integer(3) }))
  expect response_priority.write(header) == "u=3"

  header.set("i", :item(Item { value: :flag(false) }))
  expect response_priority.write(header) == "i=?0, u=3"
}

const allowlist = item_or_inner_list(
  item(tokens(["*", "self"])),
  inner_list(choice([tokens(["self"]), string()]), [optional("report-to", token())]),
)

const permissions_policy = DictionaryHeader([], free_keys: allowlist)

test "read a policy, list its features and turn one off" {
  var policy = permissions_policy.read(`geolocation=(self "https://a.example"), fullscreen=*`)
  expect policy.declared().map(((feature, allowed)) => "{feature}: {allowed}")
    == ["fullscreen: *", `geolocation: (self "https://a.example")`]

  policy.set("geolocation", :inner_list(InnerList { items: [] }))
  expect permissions_policy.write(policy) == "fullscreen=*, geolocation=()"

  expect permissions_policy.read("camera=(*)") fails error
    and "{error}" == "line 1, column 9: out of range: expected the token self"
}

type InvalidFeature { name: Text }

// Builds a policy from names that are only known at run time.
fn deny_all(features: [Str]) -> Dictionary {
  keys = features.map(name => Name.of(name) else fail InvalidFeature { name })
  Dictionary.of(keys.map(key => (key, :inner_list(InnerList { items: [] }))))
}

test "build a policy" {
  expect permissions_policy.write(deny_all(["usb", "camera"])) == "camera=(), usb=()"
  expect deny_all(["Web USB"]) fails InvalidFeature { .. }
}

// ## Beyond the examples

test "a response's Priority says just what the server set, so the client keeps the rest" {
  var header = response_priority.read(""), said = List<Text>()
  expect header.declared().is_empty()

  if each(false, true) {
    is_on = each(false, true)
    header.set("i", :item(Item { value: :flag(is_on) }))
    said.push(if is_on { "i" } else { "i=?0" })
  }

  if each(false, true) {
    urgency = each(0..=7)
    header.set("u", :item(Item { value: :integer(urgency) }))
    said.push("u={urgency}")
  }

  expect response_priority.write(header) == said.join(", ")
}
