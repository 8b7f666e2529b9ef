test "each type of value has its spelling" {
  (value, spelling) = each<(Value, Str)>(
    (:integer(0), "0"),
    (:integer(-max_integer), "-999999999999999"),
    (:decimal(2), "2.0"),
    (:decimal(-0.05), "-0.05"),
    (:decimal(1.5), "1.5"),
    (:decimal(1.001), "1.001"),
    (:decimal(max_fractional), "999999999999.999"),
    (:token("text/html"), "text/html"),
    (:string(""), `""`),
    (:string(`say "a\b"`), `"say \"a\\b\""`),
    (:flag(true), "?1"),
    (:flag(false), "?0"),
    (:date(0), "@0"),
    (:date(-max_integer), "@-999999999999999"),
    (:byte_sequence([]), "::"),
    (:byte_sequence([0xfb, 0xff]), ":+/8=:"),
    (:display_string(""), `%""`),
    (:display_string(" ~\u{7f}\u{0}😀"), `%" ~%7f%00%f0%9f%98%80"`),
  )

  expect "{value}" == spelling
}

test "a quoted string isn't the token with the same letters" (token: Token) {
  bare = Value.token(token)
  quoted = Value.string(token)
  expect bare != quoted and "{bare}" != "{quoted}"
  expect bare.as_token() == token and bare.as_string() is none
  expect quoted.as_string() == token and quoted.as_token() is none
}

test "a number or a flag is returned only as its own type" {
  expect Value.integer(1).as_integer() == 1 and Value.integer(1).as_decimal() is none
  expect Value.decimal(1).as_decimal() == 1.0 and Value.decimal(1).as_integer() is none
  expect Value.flag(false).as_flag() == false and Value.integer(1).as_flag() is none
}

test "any value is returned unchanged as its own type, and as no other" (value: Value) {
  var returned = List<Value>()
  if value.as_integer() is some(number) { returned.push(:integer(number)) }
  if value.as_decimal() is some(number) { returned.push(:decimal(number)) }
  if value.as_token() is some(token) { returned.push(:token(token)) }
  if value.as_string() is some(string) { returned.push(:string(string)) }
  if value.as_flag() is some(is_on) { returned.push(:flag(is_on)) }
  if value.as_date() is some(seconds) { returned.push(:date(seconds)) }
  if value.as_byte_sequence() is some(bytes) { returned.push(:byte_sequence(bytes)) }
  if value.as_display_string() is some(text) { returned.push(:display_string(text)) }
  expect returned == [value]
}

test "a string keeps the spaces at its ends" { expect Value.string(" a ").as_string() == " a " }

test "what can't be spelled isn't a value" {
  expect Token.of(each("", "1st", "a b", "a,b", "a;b", `a"`, "é")) is none
  expect Printable.of(each("a\r\nSet-Cookie: b", "\t", "é")) is none
  expect Integer.of(each(max_integer + 1, -max_integer - 1)) is none
}
