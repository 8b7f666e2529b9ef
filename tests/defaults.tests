import headervalues {
  DictionaryHeader, Item, Member, Value, defaulted, flag, integer, item, required,
}

const priority = DictionaryHeader([
  defaulted("u", item(integer(0, 7)), :integer(3)),
  defaulted("i", item(flag()), :flag(false)),
])

const quota = DictionaryHeader(
  [
    required("limit", item(integer())),
    defaulted("burst", item(integer()), :integer(0)),
    defaulted("shared", item(flag()), :flag(true)),
  ],
  free_keys: item(integer()),
)

fn bare(value: Value) -> Member { :item(Item { value }) }

// ## Reading

test "a default that's filled in is like one that was sent" {
  lines = each<List<Text>>([], [""], [" \t"], ["u=3"], ["i=?0, u=03"])
  header = priority.read_lines(lines)
  expect header == priority.read("i=?0, u=3")
  expect header.declared() == [("i", bare(:flag(false))), ("u", bare(:integer(3)))]
}

test "only the keys that weren't sent are filled in" {
  expect priority.read("u=1").declared() == [("i", bare(:flag(false))), ("u", bare(:integer(1)))]
  expect priority.read("i").get("u") == bare(:integer(3))
  expect priority.read("u=3, i, x=5").unknown() == [("x", bare(:integer(5)))]
}

test "a default doesn't replace what came on another line" {
  lines = each<List<Text>>(["u=1", "i"], ["i", "u=1"], ["u=1", "i", "x"], ["u=3, i", "u=1"])
  expect priority.read_lines(lines).declared()
    == [("i", bare(:flag(true))), ("u", bare(:integer(1)))]
}

test "a bad member is refused, and doesn't fall back on its default" {
  expect priority.read(each("u=9", "u=9, u=3")) fails error
    and "{error}" == "line 1, column 3: out of range: expected an integer from 0 to 7"
}

test "a required key still has to be sent" {
  expect quota.read("burst=2") fails error and "{error}" == "line 1, column 8: limit is required"
}
