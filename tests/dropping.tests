import headervalues {
  Dictionary, DictionaryHeader, Keyed, flag, inner_list, integer, item, optional, token,
}

const shape = DictionaryHeader([
  optional("u", item(integer(0, 7))),
  optional("r", inner_list(token(), [optional("strict", flag())])),
])

// The way that README.md gives to drop many keys in one go.
fn retain_declared<T: Copy + Owned>(edit keyed: Keyed<T>, is_wanted: pure fn(Str) -> Bool) {
  keyed = Keyed.of(keyed.declared().filter(pair => is_wanted(pair.0)))
}

// ## Dropping declared keys

test "dropping declared keys leaves the unknown ones" {
  var header = shape.read("u=1;x=1, r=(a;y b), z")
  retain_declared(edit header, key => key != "r")
  expect shape.write(header) == "u=1;x=1, z"
  expect header.get("z") is none and header.unknown().map(pair => "{pair.0}") == ["z"]

  retain_declared(edit header, _ => false)
  expect shape.write(header) == "z"
}
