// README.md's worked example.

import headervalues {
  Dictionary, DictionaryHeader, InnerList, Name, choice, inner_list, item, item_or_inner_list,
  optional, string, token, tokens,
}

const allowlist = item_or_inner_list(
  item(tokens(["*", "self"])),
  inner_list(choice([tokens(["self"]), string()]), [optional("report-to", token())]),
)

const permissions_policy = DictionaryHeader([], free_keys: allowlist)

test "read a policy, list its features and turn one off" {
  var policy = permissions_policy.read(`geolocation=(self "https://a.example"), fullscreen=*`)
  expect policy.declared().map(((feature, allowed)) => "{feature}: {allowed}")
    == ["fullscreen: *", `geolocation: (self "https://a.example")`]

  policy.set("geolocation", :inner_list(InnerList { items: [] }))
  expect permissions_policy.write(policy) == "fullscreen=*, geolocation=()"

  expect permissions_policy.read("camera=(*)") fails error
    and "{error}" == "line 1, column 9: out of range: expected the token self"
}

type InvalidFeature { name: Text }

// Builds a policy from names that are only known at run time.
fn deny_all(features: [Str]) -> Dictionary {
  keys = features.map(name => Name.of(name) else fail InvalidFeature { name })
  Dictionary.of(keys.map(key => (key, :inner_list(InnerList { items: [] }))))
}

test "build a policy" {
  expect permissions_policy.write(deny_all(["usb", "camera"])) == "camera=(), usb=()"
  expect deny_all(["Web USB"]) fails InvalidFeature { .. }
}
