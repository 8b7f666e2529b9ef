// What a header can hold. The types admit only what can be spelled, so writing a value never has to
// round it or drop a character.

import ./writer

pub const digits = ascii_set("0123456789")
pub const token_starts = ascii_set_where(c => c is 'a'..='z' | 'A'..='Z' | '*')

pub const token_characters =
  ascii_set("abcdefghijklmnopqrstuvwxyzABCDEFGHIJKLMNOPQRSTUVWXYZ0123456789!#$%&'*+-.^_`|~:/")

pub const key_starts = ascii_set_where(c => c is 'a'..='z' | '*')
pub const key_characters = ascii_set("abcdefghijklmnopqrstuvwxyz0123456789_-.*")

pub const base64_characters =
  ascii_set("ABCDEFGHIJKLMNOPQRSTUVWXYZabcdefghijklmnopqrstuvwxyz0123456789+/=")

// The limits on numbers are those of RFC 9651.
pub const max_integer = 999_999_999_999_999
pub const max_fractional: Thousandths = 999_999_999_999.999

pub type Integer = Int where -max_integer <= it <= max_integer
pub type Thousandths = Decimal(3)
pub type Fractional = Thousandths where -max_fractional <= it <= max_fractional

// The key of a parameter or of a dictionary's member, such as `max-age`.
pub type Name = Text where is_name(it)

// A bare word, such as `north` or `text/html`.
pub type Token = Text where is_token(it)

// What a quoted string can hold. With no line breaks, it can't start a header of its own.
pub type Printable = Text where it.bytes.all(c => ' ' <= c <= '~')

pub type Value =
  | integer(Integer)
  | decimal(Fractional)
  | token(Token)
  | string(Printable)
  | flag(Bool)
  | date(Integer)  // In seconds since 1970.
  | byte_sequence(List<u8>)
  | display_string(Text)

pub type Kind = integer | decimal | token | string | flag | date | byte_sequence | display_string

// Which of the eight types a value has.
pub fn kind_of(value: Value) -> Kind {
  match value {
    :integer(_) => :integer
    :decimal(_) => :decimal
    :token(_) => :token
    :string(_) => :string
    :flag(_) => :flag
    :date(_) => :date
    :byte_sequence(_) => :byte_sequence
    :display_string(_) => :display_string
  }
}

// A value prints in its canonical spelling.
Value is Shown {
  fn text(self) -> Text {
    var out = ""
    writer.add_value(edit out, self)
    out
  }
}

fn is_name(text: Str) -> Bool {
  text.size > 0 and key_starts.has(text[0]) and text.bytes.all(c => key_characters.has(c))
}

fn is_token(text: Str) -> Bool {
  text.size > 0 and token_starts.has(text[0]) and text.bytes.all(c => token_characters.has(c))
}

// Each of these returns none if the value has another type.

pub fn Value.as_integer(self) -> Integer? {
  if self is :integer(number) { number } else { none }
}

pub fn Value.as_decimal(self) -> Fractional? {
  if self is :decimal(number) { number } else { none }
}

pub fn Value.as_token(self) -> Str? {
  if self is :token(token) { token[..] } else { none }
}

pub fn Value.as_string(self) -> Str? {
  if self is :string(string) { string[..] } else { none }
}

pub fn Value.as_flag(self) -> Bool? {
  if self is :flag(is_on) { is_on } else { none }
}

pub fn Value.as_date(self) -> Integer? {
  if self is :date(seconds) { seconds } else { none }
}

pub fn Value.as_byte_sequence(self) -> [u8]? {
  if self is :byte_sequence(bytes) { bytes[..] } else { none }
}

pub fn Value.as_display_string(self) -> Str? {
  if self is :display_string(text) { text[..] } else { none }
}
