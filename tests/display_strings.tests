import headervalues { Item, ItemHeader, display_string, string }
import ./helpers { any_list, at_column }

const title = ItemHeader(display_string())
const quoted = ItemHeader(string())

test "a display string escapes exactly percent signs, quotes and what isn't printable ASCII" {
  text = `5% "ü"\` + "\n"
  spelling = `%"5%25 %22%c3%bc%22\%0a"`
  expect title.write(Item { value: :display_string(text) }) == spelling
  expect title.read(spelling).value.as_display_string() == text
}

test "any text can be written as a display string, and read back" (text: Text) {
  spelling = title.write(Item { value: :display_string(text) })
  expect title.read(spelling).value.as_display_string() == text
}

test "a display string isn't a quoted string" {
  expect title.read(`%"a"`) != quoted.read(`"a"`)
  expect title.read(`"a"`) fails error and error == at_column(1, :wrong_type(display_string()))
  expect quoted.read(`%"a"`) fails error and error == at_column(1, :wrong_type(string()))
}

test "a malformed display string is reported at its first byte" {
  bad = each(
    `%"%C3%A9"`,
    `%"%c3"`,
    `%"%ed%a0%80"`,
    `%"%4"`,
    `%"é"`,
    `%"%c0%80"`,
    "%\"\t\"",
    "%",
    "%a",
  )
  expect any_list.read("x, {bad}") fails error and error == at_column(4, :invalid_display_string)
}

test "a display string that's left open is reported at its first byte" {
  expect any_list.read(`x, %"open`) fails error and error == at_column(4, :unclosed_display_string)
}
