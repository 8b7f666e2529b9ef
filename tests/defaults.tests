import headervalues {
  Dictionary, DictionaryHeader, WriteError, any_value, choice, decimal, defaulted, flag, integer,
  item, optional, required, string, token,
}
import ./helpers { any_dictionary, member_of, priority }

const quota = DictionaryHeader(
  [
    required("limit", item(integer())),
    defaulted("burst", item(integer()), :integer(0)),
    defaulted("shared", item(flag()), :flag(true)),
  ],
  free_keys: item(integer()),
)

// ## Reading

test "a default that's filled in is like one that was sent" {
  lines = each<List<Text>>([], [""], [" \t"], ["u=3"], ["i=?0, u=03"])
  header = priority.read_lines(lines)
  expect header == priority.read("i=?0, u=3")
  expect header.declared() == [("i", member_of(:flag(false))), ("u", member_of(:integer(3)))]
}

test "only the keys that weren't sent are filled in" {
  expect priority.read("u=1").declared()
    == [("i", member_of(:flag(false))), ("u", member_of(:integer(1)))]
  expect priority.read("i").get("u") == member_of(:integer(3))
  expect priority.read("u=3, i, x=5").unknown() == [("x", member_of(:integer(5)))]
}

test "a default doesn't replace what came on another line" {
  lines = each<List<Text>>(["u=1", "i"], ["i", "u=1"], ["u=1", "i", "x"], ["u=3, i", "u=1"])
  expect priority.read_lines(lines).declared()
    == [("i", member_of(:flag(true))), ("u", member_of(:integer(1)))]
}

test "a bad member is refused, and doesn't fall back on its default" {
  expect priority.read(each("u=9", "u=9, u=3")) fails error
    and "{error}" == "line 1, column 3: out of range: expected an integer from 0 to 7"
}

test "a required key still has to be sent" {
  expect quota.read("burst=2") fails error and "{error}" == "line 1, column 8: limit is required"
}

// ## Writing

test "a member that equals its default is left out" {
  (lines, text) = each<(List<Text>, Str)>(
    ([], ""),
    ([""], ""),
    (["u=3"], ""),
    (["i=?0, u=03"], ""),
    (["u=1"], "u=1"),
    (["i"], "i"),
    (["u=3, i, x=5"], "i, x=5"),
    (["u=1", "i"], "i, u=1"),
    (["u=1", "u=3"], ""),
  )

  expect priority.write(priority.read_lines(lines)) == text
}

test "a value equals its default however it was spelled, but not if it has another type" {
  shape = DictionaryHeader([
    defaulted("q", item(decimal(0, 1)), :decimal(1.0)),
    defaulted("mode", item(choice([token(), string()])), :token("auto")),
    defaulted("n", item(any_value()), :integer(1)),
  ])

  expect shape.write(shape.read("q=1, mode=auto")) == ""
  expect shape.write(shape.read(`q=1.000, mode="auto"`)) == `mode="auto"`
  for line in ["n=1.0", "n=@1"] { expect shape.write(shape.read(line)) == line }
}

test "a default leaves out its own key, and no required or free one" {
  expect quota.write(quota.read("limit=0, burst=0, other=0, shared")) == "limit=0, other=0"
  expect quota.write(quota.read("limit=1, shared=?0")) == "limit=1, shared=?0"
}

test "a member with its default value is written if it has parameters, declared or unknown" {
  shape = DictionaryHeader([defaulted("u", item(integer(), [optional("p", flag())]), :integer(3))])
  line = each<Str>("u=3;p", "u=3;p=?0", "u=3;x=1")
  expect shape.write(shape.read(line)) == line
}

test "a key that has a default can be set to it, but not removed" {
  var header = priority.read("u=1")
  header.set("u", member_of(:integer(3)))
  expect priority.write(header) == ""
  header.remove("u")
  expect priority.write(header) fails error and "{error}" == "u is required"
}

test "a dictionary isn't written once `retain_declared` drops a required or defaulted key" {
  var header = priority.read("u=1, z")
  header.retain_declared(key => key != "u")
  expect priority.write(header) fails error and "{error}" == "u is required"

  var limits = quota.read("limit=1, other=2")
  limits.retain_declared(key => key != "limit")
  expect quota.write(limits) fails error and "{error}" == "limit is required"
}

test "of the keys that were never set, the one that was declared first is reported" {
  expect priority.write(Dictionary.new()) fails WriteError { path: "", problem: :missing("u") }

  (a, b) = (required("a", item(flag())), defaulted("b", item(flag()), :flag(true)))
  fields = each([a, b], [b, a])
  expect DictionaryHeader([fields[0], fields[1]]).write(Dictionary.new()) fails error
    and error.problem == :missing(fields[0].key)
}

test "a member that another shape kept aside isn't taken for the default that it equals" {
  var header = any_dictionary.read("u=3")
  header.set("i", member_of(:flag(false)))
  expect priority.write(header) fails WriteError { path: "u", problem: :not_unknown }
}
