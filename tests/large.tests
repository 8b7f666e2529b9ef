// The package sets no limit on a header's size, so a large one mustn't take quadratic time.

import headervalues { DictionaryHeader, ListHeader, any_member }

const count = 50_000

test "a dictionary with many keys, in the worst order and each twice" {
  var members = List<Text>()
  for n in reverse 0..2 * count { members.push("k{(n % count).zero_pad(5)}={n}") }

  shape = DictionaryHeader([])
  header = shape.read_lines(members)
  expect header.unknown().size == count
  expect shape.write(header) == members[count..].reversed().join(", ")
}

test "a long string, a long inner list and many parameters" {
  parameters = List.filled_by(count, n => ";p{n.zero_pad(5)}").join("")
  line = `"` + `\"`.repeat(count) + `", (` + "a ".repeat(count) + "a)" + parameters
  shape = ListHeader(any_member())
  expect shape.write(shape.read(line)) == line
}
