// The proofs compare the reader with src/spec/meaning.stet, which could share a mistake with it.
// These tests start from the other end. A careless sender picks values and spells them in any way
// that's allowed, so it knows what each header means, and where each part is, without reading it.

import headervalues {
  DictionaryHeader, Member, Parameters, Problem, ReadError, any_value, decimal, defaulted,
  inner_list, integer, item, optional, token,
}
import sim
import ./helpers { any_item, any_list }

const weight = optional("q", decimal(0, 1))

const dictionary = DictionaryHeader([
  optional("n", item(integer(-500, 500), [weight])),
  optional("l", inner_list(token(), [weight], [weight])),
])

// There are few enough for keys to repeat. Only `n` and `l` are declared, and `q` as a parameter.
const keys: List<Text> = ["n", "l", "q", "a", "n1", "*", "*n", "z-_.*"]

// What the shape asks of a value.
type Kind = count | weight | token | anything

// Where a value was sent, as offsets in one of the lines.
data Place { line: Int, start: Int, end: Int, kind: Kind }

// Each method that sends a part returns that part's canonical spelling.
type Sender { lines: List<Text> = [""], places: List<Place> = [] }

fn chance(one_in: Int) -> Bool { Sim.below(one_in) == 0 }

fn spaces() -> Text { " ".repeat(Sim.below(3)) }

fn blanks() -> Str { sim.one_of<Str>(["", "", " ", "\t", " \t "]) }

fn Sender.add(edit self, text: Str) { @lines[@lines.size - 1].add(text) }

fn Sender.offset(self) -> Int { @lines[@lines.size - 1].size }

// Sends a sign and the digits before any point, with needless zeros up to `width` digits.
fn Sender.whole(edit self, is_negative: Bool, number: Int, width: Int) {
  if is_negative { @add("-") }
  @add(number.zero_pad(Sim.below(width + 1)))
}

fn Sender.integer(edit self, at_most: Int) -> Text {
  number = Sim.below(at_most + 1)
  is_negative = chance(3)
  @whole(is_negative, number, 15)
  "{if is_negative { -number } else { number }}"
}

fn Sender.decimal(edit self, is_negative: Bool, thousandths: Int) -> Text {
  var places = (thousandths % 1000).zero_pad(3)
  while places.size > 1 and places.ends_with("0") { _ = places.pop() }
  @whole(is_negative, thousandths / 1000, 12)
  @add(".{places}{"0".repeat(Sim.below(4 - places.size))}")
  "{if is_negative and thousandths > 0 { "-" } else { "" }}{thousandths / 1000}.{places}"
}

fn Sender.exactly(edit self, choices: [Str]) -> Text {
  text = choices[Sim.below(choices.size)]
  @add(text)
  text
}

fn Sender.any_value(edit self) -> Text {
  match Sim.below(8) {
    0 => @integer(10.pow(Sim.below(16)) - 1)
    1 => @decimal(chance(3), Sim.below(10.pow(Sim.below(16))))
    2 => @exactly(["a", "*", "Text/x-1:b"])
    3 => @exactly([`""`, `"a"`, `"1"`, `" a, b=(c);d "`, `"\\"`, `"\", \""`])
    4 => {
      @add("@")
      "@" + @integer(10.pow(Sim.below(16)) - 1)
    }
    5 => @exactly(["::", ":YQ==:", ":+/8=:", ":aGkh:"])
    6 => @exactly([`%""`, `%"a"`, `%" a, b=(c);d "`, `%"\"`, `%"%22%25%c3%a9"`])
    else => @exactly(["?0", "?1"])
  }
}

fn Sender.value(edit self, kind: Kind) -> Text {
  start = @offset()
  canonical = match kind {
    :count => @integer(500)
    :weight if chance(4) => @exactly(["0", "1"]) + ".0"
    :weight => @decimal(false, Sim.below(1001))
    :token => @exactly(["north", "*", "N/w"])
    :anything => @any_value()
  }

  @places.push(Place { line: @lines.size - 1, start, end: @offset(), kind })
  canonical
}

fn Sender.assignment(edit self, kind: Kind) -> Text {
  if kind is :anything and chance(3) { return "" }
  @add("=")
  value = @value(kind)
  if value == "?1" { "" } else { "={value}" }
}

// Each key once, in order, with what was last sent for it.
fn spellings(sent: Map<Text, Text>) -> List<Text> {
  sent.keys().sorted().map(key => "{key}{sent[key]}")
}

fn Sender.parameters(edit self, is_declared: Bool) -> Text {
  var sent = Map<Text, Text>()
  for _ in 0..sim.one_of([0, 0, 1, 2, 6]) {
    key = keys[Sim.below(keys.size)]
    @add(";{spaces()}{key}")
    sent[key] = @assignment(if is_declared and key == "q" { :weight } else { :anything })
  }

  spellings(sent).map(parameter => ";{parameter}").join("")
}

fn Sender.item(edit self, kind: Kind) -> Text {
  value = @value(kind)
  value + @parameters(kind is not :anything)
}

fn Sender.inner_list(edit self, kind: Kind) -> Text {
  var items = List<Text>()
  @add("({spaces()}")
  for index in 0..Sim.below(4) {
    if index > 0 { @add(" {spaces()}") }
    items.push(@item(kind))
  }

  @add("{spaces()})")
  "({items.join(" ")})" + @parameters(kind is not :anything)
}

// Sends what comes before a member, which may start a new line.
fn Sender.separator(edit self, index: Int) {
  @add(blanks())
  if index == 0 { return }
  if chance(3) { @lines.push("") } else { @add(",") }
  @add(blanks())
}

fn Sender.list(edit self, size: Int) -> Text {
  var members = List<Text>()
  for index in 0..size {
    @separator(index)
    members.push(if chance(3) { @inner_list(:anything) } else { @item(:anything) })
  }

  members.join(", ")
}

fn Sender.dictionary(edit self, size: Int) -> Map<Text, Text> {
  var sent = Map<Text, Text>()
  for index in 0..size {
    @separator(index)
    key = keys[Sim.below(keys.size)]
    @add(key)
    sent[key] = if key == "l" or (key != "n" and chance(3)) {
      @add("=")
      "=" + @inner_list(if key == "l" { :token } else { :anything })
    } else {
      assignment = @assignment(if key == "n" { :count } else { :anything })
      assignment + @parameters(key == "n")
    }
  }

  sent
}

// Each parameter is on one side, and only a declared member's `q` is among the declared ones.
fn expect_sides(member: Member, is_declared: Bool) {
  var all: List<Parameters> = [member.parameters()]
  if member.items() is some(items) { all.append(items.map(each_item => each_item.parameters)) }
  for parameters in all {
    sent = parameters.entries.map(entry => entry.key)
    expect (parameters.get("q") is not none) == (is_declared and sent.has("q"))
    expect parameters.unknown().map(pair => pair.0)
      == sent.filter(key => not (is_declared and key == "q"))
  }
}

test "an item is read as what was sent, however it's spelled" (_seed: u32) {
  var sender = Sender {}
  sender.add(blanks())
  canonical = sender.item(:anything)
  sender.add(blanks())
  expect "{any_item.read_lines(sender.lines)}" == canonical
}

test "a list is read as what was sent, however it's spelled" (size: u8) {
  var sender = Sender {}
  canonical = sender.list(size % 8)
  expect any_list.write(any_list.read_lines(sender.lines)) == canonical
}

test "a dictionary is read as what was sent, with every unknown key kept aside" (size: u8) {
  var sender = Sender {}
  sent = sender.dictionary(size % 40)
  header = dictionary.read_lines(sender.lines)
  expect dictionary.write(header) == spellings(sent).join(", ")

  unknown = sent.keys().sorted().filter(key => key != "n" and key != "l")
  expect header.unknown().map(pair => "{pair.0}") == unknown
  for (_, member) in header.unknown() { expect_sides(member, is_declared: false) }
  for key in keys {
    expect (header.get(key) is not none) == (sent.has(key) and not unknown.has(key))
    if header.get(key) is some(member) { expect_sides(member, is_declared: true) }
  }
}

test "defaults stand in for just the keys that weren't sent, and aren't written" (size: u8) {
  shape = DictionaryHeader([
    defaulted("n", item(integer(-500, 500), [weight]), :integer(0)),
    optional("l", inner_list(token(), [weight], [weight])),
  ])

  var sender = Sender {}
  var sent = sender.dictionary(size % 12)

  // The sender would seldom hit on the default by itself.
  if chance(2) {
    sender.separator(sent.size)
    sender.add("n=")
    value = sender.integer(0)
    sent["n"] = "={value}{sender.parameters(true)}"
  }

  header = shape.read_lines(sender.lines)
  if not sent.has("n") { sent["n"] = "=0" }
  expect dictionary.write(header) == spellings(sent).join(", ")
  expect shape.write(header) == spellings(sent).filter(member => member != "n=0").join(", ")
}

// What can't stand in place of a value, with the offset in it that's at fault.
fn bad_values(kind: Kind) -> List<(Text, Int, Problem)> {
  malformed: List<(Text, Int, Problem)> = [
    ("#", 0, :expected_value),
    ("@", 0, :invalid_date),
    ("@1.5", 0, :invalid_date),
    (":aQ=:", 0, :invalid_byte_sequence),
    (":aGk=", 0, :invalid_byte_sequence),
    (`%"a%c3"`, 0, :invalid_display_string),
    ("-x", 1, :expected_digit),
    ("12.x", 3, :expected_digit),
    ("-0000000000000001", 1, :too_many_digits),
    ("0.1230", 2, :too_many_digits),
    ("?x", 1, :invalid_flag),
    (`"a\b"`, 3, :invalid_escape),
    ("\"ab\r\n\"", 3, :unprintable),
  ]

  misfits: List<(Text, Int, Problem)> = match kind {
    :count => [
      ("-501", 0, :out_of_range(integer(-500, 500))),
      ("1.0", 0, :wrong_type(integer(-500, 500))),
      ("@5", 0, :wrong_type(integer(-500, 500))),
    ]
    :weight => [("2", 0, :out_of_range(decimal(0, 1))), ("?1", 0, :wrong_type(decimal(0, 1)))]
    :token => [(`"north"`, 0, :wrong_type(token()))]
    :anything => []
  }

  malformed + misfits
}

test "a bad value is reported where it is, anywhere in a header" (size: u8) {
  var sender = Sender {}
  _ = sender.dictionary(1 + size % 6)
  for place in sender.places {
    line = sender.lines[place.line]
    for (bad, offset, problem) in bad_values(place.kind) {
      var lines = copy sender.lines
      lines[place.line] = "{line[..place.start]}{bad}{line[place.end..]}"
      expected = ReadError { line: place.line + 1, column: place.start + offset + 1, problem }
      expect dictionary.read_lines(lines) fails error and error == expected
    }
  }
}
