import headervalues { Problem, flag, integer, token }
import ./helpers { at_column, rate_limit }

test "the example in the spec" {
  header = rate_limit.read("limit=100;window=60, regions=(north south);strict")
  limit = header.get("limit") else panic("it's required")
  expect limit.value() == :integer(100) and limit.parameters().get("window") == :integer(60)

  regions = header.get("regions") else panic("it was sent")
  items = regions.items() else panic("it's declared as an inner list")
  expect items.map(region => region.value) == [:token("north"), :token("south")]
  expect regions.parameters().get("strict") == :flag(true)
  expect header.get("dry-run") is none and header.unknown().is_empty()
}

test "a key with no value is a flag that's on, and can have parameters" {
  header = rate_limit.read("dry-run;until=5, limit=1")
  expect header.get("dry-run")?.value() == :flag(true)
  expect header == rate_limit.read("limit=1,dry-run=?1;until=5")
}

test "unknown members are kept aside, whatever their types" {
  header = rate_limit.read(`zones=(1 "b");x, limit=1, burst=99999;window=-1, beta`)
  expect header.get("burst") is none
  expect header.unknown().map(((key, member)) => "{key} {member}")
    == ["beta ?1", "burst 99999;window=-1", `zones (1 "b");x`]
}

test "an unknown key is kept, whatever its characters" {
  key = each("*", "*limit", "limit*", "limit.", "l", "z0_-.*")
  header = rate_limit.read("limit=1;{key}=2, {key}=3")
  expect header.unknown().map(((name, member)) => "{name} {member}") == ["{key} 3"]
  expect header.get("limit")?.parameters().unknown() == [(key, :integer(2))]
}

test "the last of a repeated key wins whole, without the parameters of the others" {
  expect rate_limit.read("limit=1;window=5, limit=2") == rate_limit.read("limit=2")
}

test "a bad member is refused where it goes wrong" {
  (line, column, problem) = each<(Str, Int, Problem)>(
    ("", 1, :missing("limit")),
    ("limits=1", 9, :missing("limit")),
    ("Limit=1", 1, :expected_key),
    ("limit=1,", 9, :expected_key),
    ("limit=", 7, :expected_value),
    ("limit=1 regions=()", 9, :expected_comma),
    (`limit=1, other="a`, 16, :unclosed_string),
    ("limit", 6, :wrong_type(integer(0, 1000))),
    ("limit=(1)", 7, :wrong_type(integer(0, 1000))),
    ("limit=1001", 7, :out_of_range(integer(0, 1000))),
    ("limit=1001, limit=1", 7, :out_of_range(integer(0, 1000))),
    ("limit=1;window=0", 16, :out_of_range(integer(1, 3600))),
    ("limit=1, regions", 17, :expected_inner_list),
    ("limit=1, regions=north", 18, :expected_inner_list),
    (`limit=1, regions=("north")`, 19, :wrong_type(token())),
    ("limit=1, dry-run=1", 18, :wrong_type(flag())),
  )

  expect rate_limit.read(line) fails error and error == at_column(column, problem)
}

test "a member of a type that I don't use is kept aside, and the header is still read" {
  sent = each(":aGk=:", "@1688169599", `%"caf%c3%a9"`)
  header = rate_limit.read("limit=100, sig={sent}")
  expect header.get("limit")?.value() == :integer(100)
  expect header.unknown().map(((key, member)) => "{key} {member}") == ["sig {sent}"]
}

test "unknown byte sequences, dates and display strings are passed on in canonical spelling" {
  header = rate_limit.read(`sig=:aGk:, limit=100;until=@01688169599, note=%"caf%c3%a9 %61"`)
  limit = header.get("limit") else panic("it's required")
  expect limit.value() == :integer(100)
  expect limit.parameters().unknown() == [("until", :date(1_688_169_599))]
  expect header.unknown().map(pair => "{pair.0}") == ["note", "sig"]
  expect rate_limit.write(header) == `limit=100;until=@1688169599, note=%"caf%c3%a9 a", sig=:aGk=:`
}

test "the declared members and parameters are listed in order of key, without the unknown ones" {
  header = rate_limit.read("regions=(north), beta, limit=5;x;window=60")
  expect header.declared().map(((key, member)) => "{key}: {member}")
    == ["limit: 5;window=60;x", "regions: (north)"]
  expect (try header.get("limit")).parameters().declared() == [("window", :integer(60))]
}
