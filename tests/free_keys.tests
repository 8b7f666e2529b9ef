import headervalues {
  Dictionary, DictionaryHeader, Name, WriteError, byte_sequence, integer, item, required,
}
import ./helpers { at_column, member_of, permissions_policy }

test "every key of a Permissions-Policy is declared" {
  geolocation = `geolocation=(self "https://a.example");report-to=main`
  others = "camera=(), fullscreen=*;report-to=5"
  policy = permissions_policy.read_lines([geolocation, others])
  expect policy.declared().map(pair => "{pair.0}") == ["camera", "fullscreen", "geolocation"]
  expect policy.unknown().is_empty()
  expect policy.get("geolocation")?.parameters().get("report-to") == :token("main")
  expect (try policy.get("fullscreen")).parameters().unknown() == [("report-to", :integer(5))]
  expect permissions_policy.write(policy) == "{others}, {geolocation}"
  expect permissions_policy.read("{geolocation}, {others}") == policy
}

test "a free key's member is checked" {
  (line, column, words) = each<(Str, Int, Str)>(
    ("camera=();report-to=5", 21, "expected a bare token"),
    ("camera=(*)", 9, "out of range: expected the token self"),
    ("camera", 7, "expected one of the tokens (* self)"),
  )

  expect permissions_policy.read(line) fails error
    and "{error}" == "line 1, column {column}: {words}"
}

const limit = required("limit", item(integer(0, 1000)))
const digests = DictionaryHeader([limit], free_keys: item(byte_sequence()))
const digest = member_of(:byte_sequence(['h', 'i']))

test "a free key is got, set and removed, and isn't dropped as unknown" {
  var header = digests.read("sha-512=:YQ:;v=2, limit=5")
  header.set("sha-256", digest)
  header.retain_unknown(_ => false)
  expect header.get("sha-256") == digest
  expect digests.write(header) == "limit=5, sha-256=:aGk=:, sha-512=:YQ==:;v=2"

  header.set("md5", member_of(:integer(1)))
  expect digests.write(header) fails error and "{error}" == "md5: expected a byte sequence"
  header.remove("md5")
  header.remove("sha-512")
  expect digests.write(header) == "limit=5, sha-256=:aGk=:"
}

test "a named key is judged by its own shape alone" {
  expect digests.read("limit=:aGk=:") fails error
    and error == at_column(7, :wrong_type(integer(0, 1000)))
  expect digests.write(Dictionary.of([("limit", digest)])) fails error
    and error == WriteError { path: "limit", problem: :wrong_type(integer(0, 1000)) }
}

test "of a repeated free key the last wins, but each has to fit, and no error names it" {
  expect digests.write(digests.read("limit=5, a=:YQ:;x, a=::")) == "a=::, limit=5"
  expect digests.read("limit=5, secret=1, secret=::") fails error
    and "{error}" == "line 1, column 17: expected a byte sequence"
}

test "a free key doesn't stand in for a required one" {
  expect digests.read("sha-256=::") fails error
    and "{error}" == "line 1, column 11: limit is required"
}

test "a member that another shape kept aside isn't written, even if it would fit" {
  unchecked = DictionaryHeader([limit]).read("limit=5, a=::")
  expect digests.write(unchecked) fails WriteError { path: "a", problem: :not_unknown }
}

test "a shape without free keys doesn't write one" {
  expect DictionaryHeader([limit]).write(digests.read("limit=5, a=::")) fails WriteError {
    path: "a",
    problem: :undeclared,
  }
}

test "a dictionary is built from keys that are learned at run time" (sent: List<(u8, List<u8>)>) {
  shape = DictionaryHeader([], free_keys: item(byte_sequence()))
  header =
    Dictionary.of(sent.map(((n, bytes)) => (Name("sha-{n}"), member_of(:byte_sequence(bytes)))))
  expect shape.read(shape.write(header)) == header
}
