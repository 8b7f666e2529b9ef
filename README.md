# headervalues
Reads header values such as `limit=100;window=60, regions=(north south);strict` as typed items,
lists or dictionaries, according to a shape that you declare, and writes each back in one canonical
spelling. The syntax is that of Structured Fields (RFC 9651), with all eight of its types, but keys
are written in sorted order.

Add it to your project with `stet add PATH/TO/THIS/FOLDER local/headervalues`.

```stet
import local/headervalues {
  DictionaryHeader, Item, flag, inner_list, integer, item, optional, required, token,
}

const rate_limit = DictionaryHeader([
  required("limit", item(integer(0, 1000), [optional("window", integer(1, 3600))])),
  optional("regions", inner_list(token(), [optional("strict", flag())])),
])

test "read a header, change it and write it" {
  var header = rate_limit.read_lines(["regions=(north south);strict, beta", "limit=100; window=60"])
  expect header.get("limit")?.value()?.as_integer() == 100
  expect header.get("limit")?.parameters().get("window") == :integer(60)
  expect header.get("beta") is none and header.unknown().size == 1

  header.set("limit", :item(Item { value: :integer(50) }))
  expect rate_limit.write(header) == "beta, limit=50, regions=(north south);strict"

  expect rate_limit.read("limit=5000") fails error
    and "{error}" == "line 1, column 7: out of range: expected an integer from 0 to 1000"
}
```

demo/main.stet is a whole program, which reads that header from standard input:

    stet build demo/main.stet -o tmp/demo
    echo 'limit=100;window=60, regions=(north south);strict' | tmp/demo

## Declaring a shape
| Header | It's read as |
|-|-|
| `ItemHeader(value, parameters)` | an `Item`, which has a `value` and `parameters` |
| `ListHeader(member)` | a `List<Member>` |
| `DictionaryHeader(fields)` | a `Dictionary` of `Member`s |

A member is `item(value, parameters)`, `inner_list(value, parameters, item_parameters)` or
`any_member()`. Parameters and fields are lists of `required(key, shape)` and
`optional(key, shape)`, and parameters can be left out. A value is one of these:

| Shape | Text | `Value` |
|-|-|-|
| `integer()`, `integer(low, high)` | `-42`, with up to 15 digits | `:integer(-42)` |
| `decimal()`, `decimal(low, high)` | `0.25`, with up to 12 digits and 3 places. `1` is read as `1.0` | `:decimal(0.25)`, which is exact |
| `token()` | `text/html` | `:token("text/html")` |
| `string()` | `"say \"hi\""`, in printable ASCII | `:string(…)` |
| `flag()` | `?1`, `?0`, or a key alone for `?1` | `:flag(true)` |
| `date()`, `date(low, high)` | `@1688169599`, in seconds since 1970, with up to 15 digits | `:date(1688169599)` |
| `byte_sequence()` | `:aGk=:`, in standard base64, with all of its padding or none | `:byte_sequence(bytes)` |
| `display_string()` | `%"caf%c3%a9"`, which holds any text | `:display_string("café")` |
| `any_value()` | any of those | |

## Reading and writing
Each header has `read(line)`, `read_lines(lines)` and `write(value)`.

- Reading fails with a `ReadError`, which has the `line`, the `column` and the `problem`. One bad
  member refuses the whole header. The message never repeats what was sent, so it's safe to log.
- A list or a dictionary is empty if it has no lines, or one blank line. A blank line among others
  is refused, as `a, , b` is.
- A `Member` has `value()` if it's an item, `items()` if it's an inner list, and `parameters()`.
  Match on a `Value`, or use `as_integer()`, `as_decimal()`, `as_token()`, `as_string()`,
  `as_flag()`, `as_date()`, `as_byte_sequence()` or `as_display_string()`. Values, items and members
  print in canonical spelling.
- A `Dictionary` or `Parameters` has `get(key)` for what you declared, and `unknown()` for the rest.
  Make one with `new()` or `of(pairs)`, and change it with `set` and `remove`. `write` refuses a key
  from `of` or `set` that the shape doesn't declare, so an unknown key can be passed on or dropped,
  but not added or changed.
- Writing fails with a `WriteError` if the value doesn't have the shape. Unknown members and
  parameters are written too.
- To choose which unknown keys are passed on, call `retain_unknown(key => key == "trace")`, or
  `retain_unknown(_ => false)` for none. A member that stays keeps its own unknown parameters. Don't
  `remove` them one by one: each `set` or `remove` looks at every key, and the sender chooses how
  many there are.
- Canonical text has its keys sorted, `, ` between members, one space between inner items, no
  needless zeros, and no `=?1`. A byte sequence is padded, with its spare bits zero. A display
  string escapes exactly `%`, `"` and the bytes that aren't printable ASCII.
- **A header whose order matters, such as a signed one, has to be passed on as it came.** `write`
  sorts the keys and respells the values, so keep the lines that you read, and send those.
- To make a value from outside data, use `Token.of(text)`, `Printable.of(text)`, `Name.of(key)`,
  `Integer.of(n)` or `Fractional.of(n)`, which return none for what can't be spelled. Without them,
  that's a panic, and so is a shape with a repeated key or an empty range. A date's seconds are an
  `Integer`. A byte sequence can hold any bytes, and a display string any text.
- There's no limit on a header's size. What's read takes some tens of times the memory of its text,
  so keep your server's limit on headers.

## What's proved
These hold for every shape and every input. proved.stet and headervalues.stet have the claims, and
src/meaning.stet, value_meaning.stet, fitting.stet, spelling.stet, joining.stet and discretion.stet
define their terms, with std's definitions of base64 and UTF-8.

- Any text, canonical or not, is read as the grammar in src/meaning.stet says. It's accepted exactly
  if the grammar accepts it, with the grammar's value, and otherwise it's refused with the grammar's
  problem, line and column. An item is refused unless it has exactly one line.
- A list or a dictionary that's split between members means the same as its lines joined by a comma
  and any spaces or tabs. If it's refused, so is the joined line, for the same problem at the same
  byte. That includes blank lines. It leaves out a header with a line before its last that's refused
  for leaving a quoted string, a display string or an inner list open.
- No member or parameter that was sent is lost, unless a later one has the same key, and then the
  last wins whole. `get` finds it if it's declared, `unknown` lists it if it isn't, and never both.
- `write` returns the canonical text, and `read` with the same shape turns that back into an equal
  value, unknown members and parameters included. Whatever is read can be written.
- What's read has the declared types, each number and date is in its range, each required key is
  there, and a key counts as declared exactly if the shape names it. `write` fails exactly when that
  isn't so.
- A quoted string and a bare token are never equal, and never spelled alike.
- Whatever you declared, a value that's spelled out is read as a quoted string, a flag, a date, a
  byte sequence or a display string exactly if it starts with `"`, `?`, `@`, `:` or `%`, in that
  order. So a date is never taken for an integer, nor a display string for a quoted one.
- What's written is printable ASCII, so it can't start another header.
- A `ReadError`'s message repeats nothing that was sent. It depends only on the position and the
  problem, and any key or range in the problem is one that you declared.
- `of` keeps the last value of each key. `set` and `remove` change their own key and no other.
  `retain_unknown` removes the unknown keys that you don't want, and changes nothing else.
- Reading and writing always end, and never panic, unless memory runs out. A `ReadError` points into
  the lines it was given.

`stet prove deps` proves these again in your project. But Stet can't yet carry "never panic" into
your own code that reads a header, so give that `must only panic explicitly`, and not
`must not panic` or `claim never panics`.

These are only tested:

- That the grammar is the right one, since it's laid out like the reader and could share a mistake
  with it. What's accepted is compared with a second grammar that tries every way to cut a line, on
  every line of up to 4 characters from a set of 15, on short byte sequences and display strings,
  and on damaged samples. Values, unknown keys and the positions of bad values are compared with
  what a random sender meant. The positions of other errors have fixed cases.
- The words of each message, and a `WriteError`'s path and problem. The path is made of keys from
  the value that you gave to `write`.
- The functions that declare a shape, a member's `value`, `items` and `parameters`, the `as_`
  methods, and how a value, an item or a member prints.
- That reading, writing and `retain_unknown` don't take quadratic time on a large header.

These are checked at run time: that a shape has no repeated key or empty range, and that a key or a
value that you make can be spelled.
