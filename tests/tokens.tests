import headervalues { Item, ItemHeader, ListHeader, WriteError, inner_list, optional, tokens }
import ./helpers { at_column }

const sites = tokens(["same-origin", "same-site", "cross-site", "none"])
const fetch_site = ItemHeader(sites)
const expected = "expected one of the tokens (same-origin same-site cross-site none)"

test "each listed token is read and written" {
  line = each<Str>("same-origin", "same-site", "cross-site", "none")
  expect fetch_site.read(line).value.as_token() == line
  expect fetch_site.write(fetch_site.read(line)) == line
}

test "a listed token keeps its unknown parameters" {
  site = fetch_site.read("same-site;x=1")
  expect site.value == :token("same-site")
  expect site.parameters.unknown() == [("x", :integer(1))]
}

test "a token has to match whole, and by case" {
  expect fetch_site.read(each("Same-Site", "same", "site", "same-site2")) fails error
    and "{error}" == "line 1, column 1: out of range: {expected}"
}

test "a value that isn't a token has the wrong type, whatever its letters" {
  expect fetch_site.read(each(`"none"`, `%"none"`, ":none:", "1", "?1")) fails error
    and "{error}" == "line 1, column 1: {expected}"
}

test "only a listed token is written" {
  expect fetch_site.write(Item { value: :token("other") }) fails error
    and error == WriteError { path: "", problem: :out_of_range(sites) }
  expect fetch_site.write(Item { value: :string("none") }) fails error
    and error == WriteError { path: "", problem: :wrong_type(sites) }
}

test "tokens can be listed for an inner item or a parameter" {
  only = tokens(["self"])
  list = ListHeader(inner_list(only, [optional("a", only)], [optional("b", only)]))
  expect "{only}" == "the token self"
  expect list.write(list.read("(self;b=self);a=self")) == "(self;b=self);a=self"
  expect list.read("(self);a") fails error and error == at_column(9, :wrong_type(only))

  (line, column) = each<(Str, Int)>(("(self x)", 7), ("(self;b=x)", 9), ("();a=x", 6))
  expect list.read(line) fails error and error == at_column(column, :out_of_range(only))
}
