# Notes

## Open questions about the spec
None.

## Rules that must always hold
1. What I write reads back as an equal value, is spelled in one way, and is printable ASCII, for all
   eight types and every shape.
2. What I read or write has the types that I declared. No number or date is outside its range, no
   token is outside its list, no type is outside its choice, no free key is unchecked, and nothing
   that I required is missing.
3. No value equals one of another type, or is taken for one: a quoted string isn't a bare token, a
   date isn't an integer, and a display string isn't a quoted string. The one exception is in
   reading, where an integer stands for a decimal if I declared a decimal and no integer.
4. A list or a dictionary that's split between members means the same as its joined line, blank
   lines included. If it's refused, that's for the same problem at the same place.
5. A member or a parameter that I didn't declare is never handed to me as one that I did, and a free
   key counts as declared. No key, declared or unknown, is lost in reading, or is lost or changed
   when I replace or drop other keys.
6. Once I've dropped everything unknown from what I read, no unknown key is left at any depth, all
   else is as it was, and it can be written.
7. Each dictionary that I read holds every key that has a default, and a default never replaces a
   value that was sent, whichever line it came on.
8. A malformed header never crashes or hangs my service. It gives me an error that says where, and
   whose message never repeats what was sent, not even a free key, so I can log it.
9. However many keys a sender puts in a header, free ones included, I can read it, list its keys,
   replace them all, drop any of them in one go, drop everything unknown and write it without
   quadratic work.
10. Each mistake in a shape that README.md lists stops me where I declare it, and is never blamed on
    a sender.
11. The order of my tokens or alternatives never changes what's accepted, the value that's read, or
    where an error is.

## Other rules
- A key is in lower case.
- Where a key is repeated, the earlier values must still fit the shape, though the last wins.
- A required flag has to be present, but may be off.
- A choice of one is that one.
- A byte sequence's spare bits are ignored in reading.
- A date may be negative, and has no decimal point.
- In a display string, `%` and two lower-case hex digits stand for a byte, a backslash is ordinary,
  and the bytes must be valid UTF-8.
- Spaces and tabs may surround a line and its commas, and a line with nothing else is blank. Spaces
  alone may follow a `;` and pad an inner list. Nothing may come before a `;`, or on either side of
  a `=`. A comma with nothing after it is refused.
- Of several problems, the first that's met in reading is reported. Of several missing keys, it's
  the one that was declared first. In writing, that may be a required key or one with a default.
- A missing key is reported where it could last have come: at the end of the parameters, or of the
  last line. A blank line among others is reported just past its last byte. An unclosed string or
  inner list is reported where it opens.
- A malformed byte sequence, date or display string is reported at its first byte, with a message
  that names the type. Any value that starts with `:`, `@` or `%` counts as one of those.
- A token that isn't among those listed is out of range, and any other value has the wrong type.
  Messages say "the token self" or "one of the tokens (miss stale)", in my order.
- In a choice, the message for a value that's out of range names only its own alternative. A value
  of any other type gets every alternative, in my order, joined by " or ".
