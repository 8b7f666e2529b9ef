// Whatever value RFC 9651 lets a peer send under a key that I didn't declare, I get my own members,
// and can pass that value on. These tests make each text from the RFC's rules, without the
// package's types or any library's encoder.

import sim
import ./helpers { rate_limit }

// Each place where a value can stand, marked by `_`, in headers that are otherwise canonical.
const places: List<Text> = [
  "a=_, limit=100",
  "limit=100, z=_",
  "limit=100;a=_;window=60",
  "limit=100, regions=(north;a=_ south);z=_",
  "limit=100, z=_;a=_;b",
  "limit=100, z;a=_",
  "limit=100, z=(_ a _;b=_);c=_",
]

fn expect_kept_aside(sent: Str, canonical: Str) {
  for place in places {
    header = rate_limit.read(place.replace("_", sent))
    expect header.get("limit")?.value() == :integer(100)
    expect rate_limit.write(header) == place.replace("_", canonical)
  }
}

const alphabet = "ABCDEFGHIJKLMNOPQRSTUVWXYZabcdefghijklmnopqrstuvwxyz0123456789+/"

fn base64_of(sextets: [Int]) -> Text { sextets.map(n => "{Char(alphabet[n])}").join("") }

test "any byte sequence is kept aside, padded or not, with any spare bits" (bytes: List<u8>) {
  var sextets = List.filled_by((bytes.size * 8).ceil_div(6), _ => Sim.below(64))
  padding = "=".repeat((-sextets.size).floor_mod(4))
  sent = ":{base64_of(sextets)}{sim.one_of<Str>([padding, ""])}:"

  if not sextets.is_empty() {
    edit last = sextets[sextets.size - 1]
    last -= last % 4.pow(padding.size)
  }

  expect_kept_aside(sent, ":{base64_of(sextets)}{padding}:")
}

test "any date is kept aside, with any needless zeros" (is_negative: Bool, _seed: u32) {
  seconds = Sim.below(10.pow(Sim.below(16)))
  sent = "@{if is_negative { "-" } else { "" }}{seconds.zero_pad(Sim.below(16))}"
  expect_kept_aside(sent, "@{if is_negative { -seconds } else { seconds }}")
}

test "any display string is kept aside, with any needless escapes" (text: Text) {
  var sent = "", canonical = ""
  for c in text.bytes {
    escape = "%{Int(c).hex(2)}"
    shortest = if ' ' <= c <= '~' and c is not '%' | '"' { "{Char(c)}" } else { escape }
    sent.add(sim.one_of([shortest, shortest, escape]))
    canonical.add(shortest)
  }

  expect_kept_aside("%\"{sent}\"", "%\"{canonical}\"")
}
