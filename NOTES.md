# Notes

## Open questions about the spec
None.

## Rules that must always hold
1. What I write reads back as an equal value, is spelled in one way, and is printable ASCII, for all
   eight types and every shape.
2. What I read or write has the types that I declared. No number or date is outside its range, no
   token is outside its list, no type is outside its choice, no free key is unchecked, and nothing
   that I required is missing.
3. No value equals one of another type, or is taken for one: a quoted string isn't a bare token, a
   date isn't an integer, and a display string isn't a quoted string. The one exception is that an
   integer is read as a decimal where I declared a decimal and no integer.
4. A list or a dictionary that's split between members means the same as its joined line, blank
   lines included. If it's refused, that's for the same problem at the same place.
5. A member or a parameter that I didn't declare isn't lost, and is never handed to me as one that
   I did. A free key counts as declared.
6. A malformed header gives me an error that says where. It never crashes or hangs my service.
7. The message of an error in reading never repeats what was sent, not even a free key, so I can log
   it.
8. However many keys a sender puts in a header, free ones included, I can read it, list its keys,
   replace them all, drop any of them in one go, drop everything unknown and write it without
   quadratic work.
9. A mistake in a shape stops me where I declare it, and is never blamed on a sender. These are
   mistakes: an empty range, even inside a choice; no tokens, a repeated token, or one that can't be
   spelled; a choice that's empty, includes any value, or has two alternatives of one type; a
   member's two shapes that aren't one item and one inner list; a default that couldn't be written
   as its member; and a default for anything but a dictionary's optional member that's only an item.
10. The order of my tokens or alternatives never changes what's accepted, the value that's read, or
    where an error is.
11. A default never replaces a value that was sent, whichever line it came on.
12. Each dictionary that I read holds every key that has a default.
13. Replacing or dropping declared keys never loses or changes any other key, declared or unknown.
14. Once I've dropped everything unknown from what I read, no unknown key is left at any depth, all
    else is as it was, and it can be written.

## Other rules
- The syntax is that of Structured Fields, with its limits: an integer has at most 15 digits, a
  decimal has 12 before the point and 3 after, a key is in lower case, and a quoted string is
  printable ASCII.
- Keys are written sorted, whatever order they came in.
- Of repeated keys the last wins, and the earlier ones must still fit the shape.
- A key that I didn't declare can be passed on or dropped, but not added or changed.
- A byte sequence's `=` padding is complete or left out, and its spare bits are ignored.
- A date may be negative, and has no decimal point.
- In a display string, `%` and two lower-case hex digits stand for a byte, a backslash is ordinary,
  and the bytes must be valid UTF-8.
- A malformed byte sequence, date or display string is reported at its first byte, with a message
  that names the type. Any value that starts with `:`, `@` or `%` counts as one of those.
- Each line has to hold whole members, so a quoted string, a display string or an inner list can't
  go on to the next.
- In a list or a dictionary of two or more lines, a blank line (empty, or only spaces and tabs) is
  refused. Its problem is the joined line's, and its position is just past its last byte. A comma
  with nothing after it is refused too.
- No lines, or one blank line alone, is an empty list or dictionary, unless a member is required. An
  item needs exactly one line.
- Spaces and tabs may surround a line and its commas. Spaces alone may follow a `;` and pad an inner
  list. Nothing may come before a `;`, or on either side of a `=`.
- A missing key is reported where it could last have come: at the end of the parameters, or of the
  last line. An unclosed string or inner list is reported where it opens.
- Of several problems, the first that's met in reading is reported. Of several missing keys, it's
  the one that was declared first. In writing, that may be a required key or one with a default.
- A required flag has to be present, but may be off.
- An integer stands for a decimal only in reading. `write` refuses `:integer(1)` for a decimal.
- Listed tokens match whole, and case matters. Another token is out of range, and any other value has
  the wrong type. Messages say "the token self" or "one of the tokens (miss stale)", in my order.
- In a choice, a value is judged by the alternative of its own type alone, and if it's out of range
  the message names only that one. A value of any other type gets every alternative, in my order,
  joined by " or ". A key alone is a flag that's on.
- A choice within a choice counts as its alternatives, and a choice of one is that one.
- Where a member is an item or an inner list, one that starts with `(` is judged by the inner list's
  shape alone, and any other by the item's, parameters included. I can give the two in either order.
- A named key is judged by its own shape alone, and never by that of the free keys.
- A dictionary with free keys has no unknown members, and won't write one that another shape kept
  aside. Its members' undeclared parameters are still unknown.
- A default is a value with no parameters, so an item with a required parameter can't have one.
