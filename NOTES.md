# Notes

## Open questions about the spec
None.

## Rules that must always hold
1. What I write reads back as an equal value, is spelled in one way, and is printable ASCII, for all
   eight types.
2. What I read or write has the types that I declared. No number or date is outside its range, and
   nothing that I required is missing.
3. No value equals one of another type, or is taken for one: a quoted string isn't a bare token, a
   date isn't an integer, and a display string isn't a quoted string. The one exception is that an
   integer is read as a decimal where I declared that.
4. A list or a dictionary that's split between members means the same as its joined line, blank
   lines included. If it's refused, that's for the same problem at the same place.
5. A member or a parameter that I didn't declare isn't lost, and is never handed to me as one that
   I did.
6. A malformed header gives me an error that says where. It never crashes or hangs my service.
7. The message of an error in reading never repeats what was sent, so I can log it.
8. However many keys a sender puts in a header, I can read it, drop the unknown ones and write it
   without quadratic work.
9. A range that no number or date could fit is my mistake. It stops me where I declare it, and is
   never blamed on a sender.

## Other rules
- The syntax is that of Structured Fields, with its limits: an integer has at most 15 digits, a
  decimal has 12 before the point and 3 after, a key is in lower case, and a quoted string is
  printable ASCII.
- Keys are written sorted, whatever order they came in.
- Of repeated keys the last wins, and the earlier ones must still fit the shape.
- A key that I didn't declare can be passed on or dropped, but not added or changed.
- A byte sequence's `=` padding is complete or left out, and its spare bits are ignored.
- A date may be negative, and has no decimal point.
- In a display string, `%` and two lower-case hex digits stand for a byte, a backslash is ordinary,
  and the bytes must be valid UTF-8.
- A malformed byte sequence, date or display string is reported at its first byte, with a message
  that names the type. Any value that starts with `:`, `@` or `%` counts as one of those.
- Each line has to hold whole members, so a quoted string, a display string or an inner list can't
  go on to the next.
- In a list or a dictionary of two or more lines, a blank line (empty, or only spaces and tabs) is
  refused. Its problem is the joined line's, and its position is just past its last byte. A comma
  with nothing after it is refused too.
- No lines, or one blank line alone, is an empty list or dictionary, unless a member is required. An
  item needs exactly one line.
- Spaces and tabs may surround a line and its commas. Spaces alone may follow a `;` and pad an inner
  list. Nothing may come before a `;`, or on either side of a `=`.
- A missing key is reported where it could last have come: at the end of the parameters, or of the
  last line. An unclosed string or inner list is reported where it opens.
- Of several problems, the first that's met in reading is reported. Of several missing keys, it's
  the one that was declared first.
- A required flag has to be present, but may be off.
- An integer stands for a decimal only in reading. `write` refuses `:integer(1)` for a decimal.
