import headervalues {
  DictionaryHeader, ItemHeader, ListHeader, ValueShape, WriteError, choice, decimal, flag,
  inner_list, integer, item, optional, string, token, tokens,
}
import ./helpers { at_column, member_of }

const reasons = tokens(["miss", "stale"])
const cache_status = ListHeader(item(choice([token(), string()]), [optional("fwd", reasons)]))

test "a token and a string stay apart in a choice of both" {
  caches = cache_status.read_lines(["Edge; fwd=miss; stored", `"Edge"`])
  expect caches[0].value() == :token("Edge") and caches[1].value() == :string("Edge")
  expect cache_status.write(caches) == `Edge;fwd=miss;stored, "Edge"`
  expect cache_status.read("Edge;fwd=gone") fails error
    and error == at_column(10, :out_of_range(reasons))
}

test "a value of another type is told every alternative" {
  (line, column) = each<(Str, Int)>(("Edge, 42", 7), ("(Edge)", 1))
  expect cache_status.read(line) fails error
    and "{error}" == "line 1, column {column}: expected a bare token or a quoted string"
}

test "an integer is judged as one if the choice has an integer, in either order" {
  (whole, fractional) = (integer(0, 10), decimal(0, 100))
  list = ListHeader(item(choice(each([whole, fractional], [fractional, whole]))))
  numbers = list.read("5, 5.0, 50.00")
  expect numbers[0].value() == :integer(5)
  expect numbers[1].value() == :decimal(5) and numbers[2].value() == :decimal(50)
  expect list.write(numbers) == "5, 5.0, 50.0"
  expect list.read("50") fails error
    and "{error}" == "line 1, column 1: out of range: expected an integer from 0 to 10"
}

const weight = choice([decimal(0, 1), tokens(["auto"])])
const weights = ListHeader(item(weight))

test "in a choice with no integer, an integer is read as a decimal but isn't written as one" {
  expect weights.write(weights.read("1, auto")) == "1.0, auto"
  expect weights.write([member_of(:integer(1))]) fails error
    and error == WriteError { path: "[0]", problem: :wrong_type(weight) }
}

test "a value that's out of range is told only its own alternative" {
  (line, words) = each<(Str, Str)>(
    ("2", "out of range: expected a decimal from 0.0 to 1.0"),
    ("999999999999999", "out of range: expected a decimal from 0.0 to 1.0"),
    ("none", "out of range: expected the token auto"),
    ("@1", "expected a decimal from 0.0 to 1.0 or the token auto"),
  )

  expect weights.read(line) fails error and "{error}" == "line 1, column 1: {words}"
}

test "in writing, a value that's out of range is told only its own alternative" {
  expect weights.write([member_of(:decimal(2))]) fails error
    and error == WriteError { path: "[0]", problem: :out_of_range(decimal(0, 1)) }
}

test "a key alone fits a choice that has a flag" {
  control = DictionaryHeader([optional("no-cache", item(choice([flag(), string()])))])
  expect control.read("no-cache") == control.read("no-cache=?1")
  expect control.write(control.read("no-cache=?1")) == "no-cache"
  expect control.read(`no-cache="set-cookie"`).get("no-cache")?.value() == :string("set-cookie")
  expect control.read("no-cache=5") fails error
    and "{error}" == "line 1, column 10: expected a flag or a quoted string"
}

test "an inner item or a parameter can be a choice" {
  parameters = [optional("a", choice([string(), flag()])), optional("q", weight)]
  list = ListHeader(inner_list(weight, parameters, parameters))
  expect list.write(list.read(`(1;a;q=0 auto);a="b";q=auto`)) == `(1.0;a;q=0.0 auto);a="b";q=auto`
  expect list.read("();q") fails error and error == at_column(5, :wrong_type(weight))
}

test "a choice within a choice counts as its alternatives" {
  nested = choice([flag(), choice([weight, string()]), integer()])
  expect nested == choice([flag(), decimal(0, 1), tokens(["auto"]), string(), integer()])
  expect "{nested}"
    == "a flag or a decimal from 0.0 to 1.0 or the token auto or a quoted string or an integer"
  expect ItemHeader(nested).read("1").value == :integer(1)
}

test "a choice of one is that one" {
  shape = each<ValueShape>(decimal(0, 1), reasons, weight)
  expect choice([shape]) == shape
}
