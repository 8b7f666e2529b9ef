// Reads a rate-limit header, says what's in it, and writes it back. Each line of standard input is
// the value of one header line.

import headervalues { DictionaryHeader, flag, inner_list, integer, item, optional, required, token }
import io

const rate_limit = DictionaryHeader([
  required("limit", item(integer(0, 1000), [optional("window", integer(1, 3600))])),
  optional("regions", inner_list(token(), [optional("strict", flag())])),
])

const default_window = 1

fn main() -> u8 {
  input = io.read_stdin().utf8_lossy()
  header = rate_limit.read_lines(input.lines()) catch error {
    Console.print("refused: {error}")
    return 1
  }

  limit = header.get("limit") else panic("the shape requires a limit")
  requests = limit.value()?.as_integer() else panic("the shape makes it an integer")
  seconds = limit.parameters().get("window")?.as_integer() else default_window
  Console.print("{requests} requests every {seconds} s")

  if header.get("regions") is some(regions) {
    items = regions.items() else panic("the shape makes it an inner list")
    verb = if regions.parameters().get("strict") == :flag(true) {
      "only in"
    } else {
      "preferably in"
    }

    for region in items { Console.print("{verb} {region.value}") }
  }

  for (key, member) in header.unknown() { Console.print("kept aside: {key} is {member}") }
  Console.print("canonical: {rate_limit.write(header)}")
  0
}
