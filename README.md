# headervalues
This package reads and writes HTTP header values such as
`limit=100;window=60, regions=(north south);strict`, so that you don't have to parse them by hand.
You declare the header's shape, which says what it may hold. The package then turns its text into
typed values, or tells you where the text is wrong, and writes values back in one canonical
spelling. The syntax is that of Structured Fields (RFC 9651), with all eight of its types, but keys
are written in sorted order.

## Getting started
Add the package to your project with `stet add PATH/TO/THIS/FOLDER local/headervalues`. Then save
this example as src/example.tests, and run it with `stet test`. It declares a header that has a
`limit` and may have `regions`. The shape doesn't name `beta`, so that's kept aside as unknown.

```stet
import local/headervalues {
  DictionaryHeader, Item, flag, inner_list, integer, item, optional, required, token,
}

const rate_limit = DictionaryHeader([
  required("limit", item(integer(0, 1000), [optional("window", integer(1, 3600))])),
  optional("regions", inner_list(token(), [optional("strict", flag())])),
])

test "read a header, change it and write it" {
  var header = rate_limit.read_lines(["regions=(north south);strict, beta", "limit=100; window=60"])
  expect header.get("limit")?.value()?.as_integer() == 100
  expect header.get("limit")?.parameters().get("window") == :integer(60)
  expect header.get("beta") is none and header.unknown().size == 1

  header.set("limit", :item(Item { value: :integer(50) }))
  expect rate_limit.write(header) == "beta, limit=50, regions=(north south);strict"

  expect rate_limit.read("limit=5000") fails error
    and "{error}" == "line 1, column 7: out of range: expected an integer from 0 to 1000"
}
```

demo/main.stet is a whole program, which reads that header from standard input. In this folder, you
can build it with `stet build demo/main.stet -o tmp/demo`, and then try it:

    $ echo 'limit=100;window=60, regions=(north south);strict' | tmp/demo
    100 requests every 60 s
    only in north
    only in south
    canonical: limit=100;window=60, regions=(north south);strict

    $ echo 'limit=5000' | tmp/demo
    refused: line 1, column 7: out of range: expected an integer from 0 to 1000

## Declaring a shape
A header is one item, a list of members, or a dictionary, in which each member has a key. An *item*
is a value with any *parameters*, as in `100;window=60`. A *member* is an item or an *inner list*,
which is items in parentheses with any parameters of its own, as in `(north south);strict`.

| Header | It's read as |
|-|-|
| `ItemHeader(value, parameters)` | an `Item`, which has a `value` and `parameters` |
| `ListHeader(member)` | a `List<Member>` |
| `DictionaryHeader(fields)`, `DictionaryHeader(fields, free_keys: member)` | a `Dictionary` of `Member`s |

A member's shape is `item(value, parameters)`, `inner_list(value, parameters, item_parameters)`,
`item_or_inner_list(item(…), inner_list(…))` or `any_member()`. Parameters and fields are lists of
`required(key, shape)` and `optional(key, shape)`, and parameters can be left out. A dictionary's
field can also be `defaulted(key, item(…), default)`. A value's shape is one of these:

| Shape | Text | `Value` |
|-|-|-|
| `integer()`, `integer(low, high)` | `-42`, with up to 15 digits | `:integer(-42)` |
| `decimal()`, `decimal(low, high)` | `0.25`, with up to 12 digits and 3 places. `1` is read as `1.0` | `:decimal(0.25)`, which is exact |
| `token()` | `text/html` | `:token("text/html")` |
| `tokens(["miss", "stale"])` | one of those, whole and in the same case | `:token("miss")` |
| `string()` | `"say \"hi\""`, in printable ASCII | `:string(…)` |
| `flag()` | `?1`, `?0`, or a key alone for `?1` | `:flag(true)` |
| `date()`, `date(low, high)` | `@1688169599`, in seconds since 1970, with up to 15 digits | `:date(1688169599)` |
| `byte_sequence()` | `:aGk=:`, in standard base64, with all of its padding or none | `:byte_sequence(bytes)` |
| `display_string()` | `%"caf%c3%a9"`, which holds any text | `:display_string("café")` |
| `choice([token(), string()])` | whatever one of the alternatives allows | |
| `any_value()` | any of the eight types | |

- **A choice** has alternatives of different types, and listed tokens count as tokens. A value is
  judged by the alternative of its own type alone, so `1` is read as `1.0` only if there's a decimal
  and no integer. A choice within a choice counts as its alternatives.
- **An item or an inner list** is judged by the inner list's shape if it starts with `(`, and
  otherwise by the item's. Each has its own parameters, and you can give the two in either order.
- **Free keys** are all the keys that `fields` doesn't name, so a named key is judged by its own
  shape alone. They count as declared, so such a dictionary has no unknown members, and `write`
  refuses one that another shape kept aside. Their undeclared parameters are still unknown.
- **A default** is a `Value`. Reading fills it in if none of the lines has its key, and it's then a
  declared member like any other. `write` leaves out a member that equals its default, but not one
  with parameters, such as `u=3;x=1`. It refuses a dictionary that lacks the key, as
  "u is required".

### Mistakes in a shape
A mistake in a shape is a panic where you declare it, and in a `const` it stops the build. It's a
mistake if:

- a key is repeated;
- a range is empty, even inside a choice;
- a list of tokens is empty, repeats a token or has one that can't be spelled;
- a choice is empty, includes `any_value()` or has two alternatives of one type;
- an `item_or_inner_list` isn't given one of each;
- a default is for anything but a dictionary's optional member that's an `item(…)`;
- `write` would refuse a default, as it would `:integer(1)` for a decimal, or any default for an
  item with a required parameter.

## Reading
Call `read(line)` with a header's value, which is the text after its name and colon. If the header
may come on several lines, call `read_lines(lines)` with all of them.

An item needs exactly one line. A list or a dictionary can be split between its members, but each
line has to hold whole members. With no lines, or one blank line, it's empty apart from its
defaults, and so it's refused if a member is required. A blank line among others is refused, as
`a, , b` is.

Reading fails with a `ReadError`, which has the `line`, the `column` and the `problem`. One bad
member refuses the whole header. The message never repeats what was sent, so it's safe to log.

You look inside the result like this:

- A `Dictionary` or `Parameters` has `get(key)` and `declared()` for what you declared, and
  `unknown()` for the rest. Both lists are of `(key, value)` pairs, in order of key.
- A `Member` has `value()` if it's an item, `items()` if it's an inner list, and `parameters()`.
- You can match on a `Value`, or use `as_integer()`, `as_decimal()`, `as_token()`, `as_string()`,
  `as_flag()`, `as_date()`, `as_byte_sequence()` or `as_display_string()`.

## Building and editing
Make a `Dictionary` or `Parameters` with `new()` or `of(pairs)`, and change it with `set` and
`remove`. `write` refuses a key from `of` or `set` that the shape doesn't declare, so an unknown key
can be passed on or dropped, but not added or changed.

To drop any number of declared keys, free ones included, call
`retain_declared(key => key != "md5")`. Every other key stays as it was, declared or unknown. If you
drop one that's required or has a default, `write` refuses what's left.

To make a value from outside data, use `Token.of(text)`, `Printable.of(text)`, `Name.of(key)`,
`Integer.of(n)` or `Fractional.of(n)`, which return none for what can't be spelled. Without them,
such a value is a panic. A date's seconds are an `Integer`. A byte sequence can hold any bytes, and
a display string any text.

## Writing
`write(value)` returns the canonical text, with any unknown members and parameters. It fails with a
`WriteError` if the value doesn't have the shape. Unlike a `ReadError`, that names the key at fault,
even a free one.

Canonical text has its keys sorted, `, ` between members, one space between inner items, no needless
zeros, and no `=?1`. A byte sequence is padded, with its spare bits zero. A display string escapes
exactly `%`, `"` and the bytes that aren't printable ASCII. Values, items and members print in this
spelling too.

## Passing a header on
**To pass on nothing unchecked,** call the header's `without_unknown(value)`, as in
`rate_limit.write(rate_limit.without_unknown(header))`. It returns the value with no unknown member,
and no unknown parameter on a member, an inner list or one of its items. All that was declared when
it was read stays, free keys included.

To choose among the unknown keys of one `Dictionary` or `Parameters`, call
`retain_unknown(key => key == "trace")`. It doesn't look inside a member, so one that stays keeps
its own unknown parameters.

**A header whose order matters, such as a signed one, has to be passed on as it came.** `write`
sorts the keys and respells the values, so keep the lines that you read, and send those.

## Large headers
- The package sets no limit on a header's size. What's read takes some tens of times the memory of
  its text, so keep your server's limit on headers.
- Don't `remove` a sender's keys one by one. Each `remove` looks at every key, and the sender
  chooses how many there are. Use `retain_declared` or `retain_unknown` instead.
- A `set` of a key that's already there takes only a binary search, so you can replace every key in
  turn. A `set` of a new key moves the keys after it, so build a large dictionary with `of`.

## Example: Priority, which has defaults
In a request's Priority header, the urgency `u` is 3 and the flag `i` is off unless the client says
otherwise. **This shape is only for requests.**

```stet
import local/headervalues { DictionaryHeader, Item, defaulted, flag, integer, item }

const priority = DictionaryHeader([
  defaulted("u", item(integer(0, 7)), :integer(3)),
  defaulted("i", item(flag()), :flag(false)),
])

test "read a priority" {
  expect priority.read("i").get("u")?.value()?.as_integer() == 3
  expect priority.read("u=3") == priority.read_lines([])
}

test "build a priority to send" {
  // Start from the defaults, since `write` needs every key that has one.
  var header = priority.read("")
  expect priority.write(header) == ""  // There's no need to send this one.

  header.set("u", :item(Item { value: :integer(1) }))
  expect priority.write(header) == "u=1"
}
```

If your shape has a required key, `read("")` is refused. Build that dictionary with
`Dictionary.of(pairs)`, and give it each key that's required or has a default.

In a response, a key that's left out means "keep the client's value". The shape above would write
`u=3` as an empty text, and so change nothing. Declare a response's shape with no
defaults:

```stet
import local/headervalues { DictionaryHeader, Item, flag, integer, item, optional }

const response_priority =
  DictionaryHeader([optional("u", item(integer(0, 7))), optional("i", item(flag()))])

test "change a client's priority in a response" {
  var header = response_priority.read("")
  header.set("u", :item(Item { value: :integer(3) }))
  expect response_priority.write(header) == "u=3"

  header.set("i", :item(Item { value: :flag(false) }))
  expect response_priority.write(header) == "i=?0, u=3"
}
```

## Example: a server
This is a whole program, which answers 400 to a bad Priority. The package needs no server itself.

```stet
import error
import local/headervalues { DictionaryHeader, defaulted, flag, integer, item }
import settings
import server/auth
import server/http
import server/verbs { Verbs }

const priority = DictionaryHeader([
  defaulted("u", item(integer(0, 7)), :integer(3)),
  defaulted("i", item(flag()), :flag(false)),
])

fn show_urgency(_: http.Anyone, request: http.Request) -> http.Response {
  // `headers_to_forward` would leave out a line that isn't UTF-8, so refuse that first.
  if request.header_bytes("priority") is some(bytes) and not bytes.is_ascii() {
    fail error.bad_request("Priority isn't ASCII")
  }

  lines = request.headers_to_forward(["priority"]).map(((_, line)) => line)
  header = priority.read_lines(lines) catch _ { fail error.bad_request("Priority is malformed") }
  urgency = header.get("u")?.value() else panic("u has a default")
  http.text(200, "u is {urgency}")
}

fn main() {
  port = settings.port("PORT") else 8080
  http.serve("127.0.0.1", port, http.Config {}, auth.no_sign_in, http.json_errors, router => {
    router.read("GET /", show_urgency)
  })
}
```

It asks for the header twice, because each simpler way goes wrong:

- `headers_to_forward` alone keeps the lines apart, but silently leaves out one that isn't UTF-8.
  So `u=1, x="é"` in Latin-1 would be read as no header, and `u` would be 3. `header_bytes` leaves
  out nothing, and a good header is all ASCII.
- `header` or `header_bytes` alone joins the lines. So the three lines `x="a`, `u=1` and `b"` would
  be read as one string, and `u` would be 3 again.
- `headers_with_prefix` also looks at other headers, and would refuse a good request for a
  `Priority-Hint` that isn't UTF-8.

If a list or a dictionary of your own may come on several lines, put its name in
`http.Config { repeatable_headers: […] }`, or `header_bytes` will refuse the second line. The server
already knows that of Priority.

## Example: Permissions-Policy, which has free keys
The sender chooses this header's keys. Each member is `*`, `self`, or an inner list of `self` and
quoted origins, which may name where reports go.

```stet
import local/headervalues {
  Dictionary, DictionaryHeader, InnerList, Name, choice, inner_list, item, item_or_inner_list,
  optional, string, token, tokens,
}

const allowlist = item_or_inner_list(
  item(tokens(["*", "self"])),
  inner_list(choice([tokens(["self"]), string()]), [optional("report-to", token())]),
)

const permissions_policy = DictionaryHeader([], free_keys: allowlist)

test "read a policy, list its features and turn one off" {
  var policy = permissions_policy.read(`geolocation=(self "https://a.example"), fullscreen=*`)
  expect policy.declared().map(((feature, allowed)) => "{feature}: {allowed}")
    == ["fullscreen: *", `geolocation: (self "https://a.example")`]

  policy.set("geolocation", :inner_list(InnerList { items: [] }))
  expect permissions_policy.write(policy) == "fullscreen=*, geolocation=()"

  expect permissions_policy.read("camera=(*)") fails error
    and "{error}" == "line 1, column 9: out of range: expected the token self"
}

type InvalidFeature { name: Text }

// Builds a policy from names that are only known at run time.
fn deny_all(features: [Str]) -> Dictionary {
  keys = features.map(name => Name.of(name) else fail InvalidFeature { name })
  Dictionary.of(keys.map(key => (key, :inner_list(InnerList { items: [] }))))
}

test "build a policy" {
  expect permissions_policy.write(deny_all(["usb", "camera"])) == "camera=(), usb=()"
  expect deny_all(["Web USB"]) fails InvalidFeature { .. }
}
```

## What's proved
These hold for every shape and every input. They start from the shape that a header holds. That it's
the shape you declared, with your ranges, required keys, defaults and free keys, is only tested.

- Any text, canonical or not, is read as the grammar in src/spec/meaning.stet says. It's accepted
  exactly if the grammar accepts it, with the grammar's value, and otherwise it's refused with the
  grammar's problem, line and column. A dictionary then gains its defaults, and nothing else. An
  item is refused unless it has exactly one line.
- A list or a dictionary that's split between members means the same as its lines joined by a comma
  and any spaces or tabs. If it's refused, so is the joined line, for the same problem at the same
  byte. That holds with blank lines too. It doesn't hold for a split inside a quoted string, a
  display string or an inner list, which is refused even if the joined line would be accepted.
- No member or parameter that was sent is lost, unless a later one has the same key, and then the
  last wins whole. `get` finds it if it's declared, `unknown` lists it if it isn't, and never both.
- A default never replaces a member that was sent, on any line. In each dictionary that's read,
  `get` finds every key that has a default, and one that wasn't sent holds its default.
- `write` leaves out exactly the members that have their default value and no parameters.
- `write` returns the canonical text, and `read` with the same shape turns that back into an equal
  value, unknown members and parameters included. Whatever is read can be written.
- What's read fits the shape, and `write` refuses exactly what doesn't. To fit means that:
  - each value has a declared type, even under a free key;
  - each number and date is in its range, and each token is among any that are listed;
  - each key that's required or has a default is there;
  - a key is among the unknown ones exactly if the shape doesn't name it and it isn't a free key.
- A value fits a `choice` exactly if it fits one of the alternatives, however they're nested. That's
  about values, and not texts: `decimal(0, 10)` reads `7` as `7.0`, but a choice of that and
  `integer(0, 5)` refuses `7`, as an integer that's out of range.
- Reordering a value's tokens or alternatives changes neither which values fit it, what a text is
  read as, nor where it's refused. That's proved of one value, and only tested of whole headers.
- A quoted string and a bare token are never equal, and never spelled alike.
- Whatever you declared, five types are told from all others by their first character: `"` for a
  quoted string, `?` for a flag (unless it's a key alone), `@` for a date, `:` for a byte sequence
  and `%` for a display string. So a date is never taken for an integer, nor a display string for a
  quoted one.
- What's written is printable ASCII, so it can't start another header.
- A `ReadError`'s message repeats nothing that was sent. It depends only on the position and the
  problem, and any key or shape in the problem is one that you named, so never a free key.
- `of` keeps the last value of each key. `set` and `remove` change their own key and no other.
  `retain_declared` removes the declared keys that you don't want, `retain_unknown` removes the
  unknown ones that you don't want, and neither changes anything else. `declared` lists exactly the
  declared keys, with their values, in order of key.
- `without_unknown` leaves no unknown key at any depth, and all else as it was. If the value could
  be written, as whatever is read can, so can what's left.
- Reading and writing always end, and never panic, unless memory runs out. A `ReadError` points into
  the lines it was given.

proved.stet, headervalues.stet and src/keyed.stet have the main claims. Most of their terms are
defined in src/spec/, none of which runs, and std defines base64 and UTF-8.

`stet prove deps` proves these again in your project. But Stet can't yet carry "never panic" into
your own code that reads a header, so give that `must only panic explicitly`, and not
`must not panic` or `claim never panics`.

## What's only tested
- The grammar is laid out like the reader and could share a mistake with it, so tests check that
  it's the right one. What's accepted is compared with a second grammar that tries every way to cut
  a line, on every line of up to 4 characters from a set of 15, on short byte sequences and display
  strings, and on damaged samples. Values, unknown keys and the positions of bad values are compared
  with what a random sender meant. Random choices, in any order and nesting, are compared with a
  table. The positions of other errors have fixed cases.
- Tests check the words of each message, and a `WriteError`'s path and problem. The path is made of
  keys from the value that you gave to `write`.
- They check a member's `value`, `items` and `parameters`, the `as_` methods, and how a value, an
  item or a member prints.
- They run the examples on this page, and send the server every three lines from a set of good and
  bad ones.
- They check that reading, writing, `declared`, `of`, `retain_declared`, `retain_unknown`,
  `without_unknown` and replacing each key in turn don't take quadratic time on a large header.

Two things are checked at run time: that a shape has no mistake, and that a key or a value that you
make can be spelled.
