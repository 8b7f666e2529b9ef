import headervalues { Item, ItemHeader, ListHeader, byte_sequence, item, optional, string, token }
import ./helpers { any_list, at_column }

const policies = ListHeader(item(string(), [optional("pk", byte_sequence())]))

test "a byte sequence holds its bytes, and is written with its spare bits zero" {
  list = policies.read(`"peruser";pk=:cHsdsRa894==:`)
  key: List<u8> = [0x70, 0x7b, 0x1d, 0xb1, 0x16, 0xbc, 0xf7]
  expect list[0].parameters().get("pk")?.as_byte_sequence() == key[..]
  expect policies.write(list) == `"peruser";pk=:cHsdsRa89w==:`
}

test "a byte sequence can be empty" {
  list = policies.read(`"a";pk=::`)
  expect list[0].parameters().get("pk")?.as_byte_sequence() is some(bytes) and bytes.is_empty()
}

test "any bytes of my own can be written, and read back" (bytes: List<u8>) {
  header = ItemHeader(byte_sequence())
  text = header.write(Item { value: :byte_sequence(bytes) })
  expect header.read(text).value.as_byte_sequence() == bytes[..]
}

test "a byte sequence isn't a string or a token" {
  expect policies.read(`"a";pk="aGk="`) fails error
    and error == at_column(8, :wrong_type(byte_sequence()))
  shape = each(string(), token())
  expect ItemHeader(shape).read(":aGk:") fails error and error == at_column(1, :wrong_type(shape))
}

test "a malformed byte sequence is reported at its first byte" {
  bad = each(
    ":a:",
    ":aQ=:",
    ":aGk==:",
    ":a=Gk:",
    ":_-8=:",
    ":aGk=",
    ":",
    ":====:",
    ":aG k:",
    ":aG\r\nk=:",
  )

  expect any_list.read("x, {bad}") fails error and error == at_column(4, :invalid_byte_sequence)
}
