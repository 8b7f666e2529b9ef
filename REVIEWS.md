# Reviews

## 2027-01-06, at 0fac536
**No bug found.**

### What I tried
All of it was from separate projects that import the package.

- 400,000 generated headers, some damaged, against a reader and writer that I wrote in Python. They
  covered items, lists and dictionaries of 0 to 3 lines, a default of each of the eight types, other
  spellings of a default (`03`, `-0.0`, `@-0`, `:aGl:`), repeated and free keys, the limits on
  numbers, and bad base64 and UTF-8. Both accepted the same 143,243, with the same values and
  canonical text, and each of those read back equal. Errors' positions were only sampled by hand.
- Headers of 250,000 and of a million keys, lines, repeats, parameters and inner items, and a 15 MB
  string. Time grew about as the size did, and none took over 1.3 s to read, write and read again.
  A list of tiny members took 45 to 66 times the memory of its text, as README.md warns.
- Eight bad defaults in a `const`, each of which stopped the build. A default on a repeated key was
  a panic. I also wrote dictionaries with a shape other than the one that read them.
- README.md's examples, and `stet prove` and `stet prove deps` in a caller. All pass. A caller's
  `must not panic` isn't proved, as README.md says.

### For the owner to decide
Each of these is deliberate or documented, but could hurt a user.

1. **Priority in a response.** The README's shape writes `u=3` as an empty text, as the ticket asks.
   That suits a request. But as I recall RFC 9218 (I couldn't look it up), a key that a response
   leaves out means "keep the client's value". A server with that shape then couldn't change a
   client's `u=1` to 3. Should the example say that it's for requests?
2. **One bad part refuses the whole header.** `u=1, i=1` is refused, so the good `u=1` is lost too.
   The same goes for the lines `u=9` and `u=1`, though the last would win, and for `u=1` followed by
   a blank line.
3. **A default value with a parameter is written.** `u=3;x=1` is written whole, and doesn't equal
   `u=3`. The ticket's words would leave it out. This is the open question in NOTES.md.
4. **Dropping the unknown keys still passes on unknown parameters.** Read `u=3;x=1, z` and call
   `retain_unknown(_ => false)`, and it's written as `u=3;x=1`. To pass on nothing unchecked, a
   caller has to do the same to each member's parameters.
5. **Writing reorders a signed header.** `sig=("a");keyid="k";created=1` is written as
   `sig=("a");created=1;keyid="k"`. README.md warns of it, but `write` can't.

## 2027-01-06, at 9026e7e
**No bug found.** This review looked where the one above didn't.

### What I tried
Apart from the demo, all of it was from separate projects that import the package.

- 20,000 generated shapes, since declaring one isn't proved, with 600,000 reads, builds and edits
  against a model that I wrote in Python after reading the code. It compared each error's words,
  position or path, the accessors, and how values and members print. Nothing differed. Nor did it
  for 200 shapes in a `const`, 1,000 in a development build and 1,000 in a JavaScript build.
- 385 mistaken shapes made at run time, and four written as bare cases or `Field`s. Each was a panic
  where it was declared. The five `of` checks, such as `Token.of`, were right on 27,140 inputs.
- 200,000 keys in five orders meant to slow a sort, keys that share their first 2,000 bytes, and
  shapes of 3,000 tokens, parameters or defaults. None took over 0.3 s, or 1 s in JavaScript. Memory
  didn't grow over 3 million reads of a header cut short at each byte.
- Priority in a Stet HTTP server, with split, blank and non-UTF-8 lines. Then 4,000 requests from 16
  callers at once, each of which got its own answer.
- Editing through `get`, `parameters()` or `entries`. It doesn't compile, so no such edit is lost.
- The demo, with no input, CR LF, bad UTF-8, and a string or a parameter that looks like a member.

### For the owner to decide
Each of these is documented, here or by Stet, but could hurt a user.

6. **README.md doesn't say how to get a header's lines from Stet's server, and both ways can hide a
   bad line.** `headers_to_forward` leaves out a line that isn't UTF-8, so `u=1, x="é"` in Latin-1
   is read as no header, and `u` is 3. `Request.header` joins Priority's lines, so `x="a`, `u=1` and
   `b"` become one string, and `u` is 3 again, where `read_lines` would refuse them. The package is
   right about what it's given. Should README.md show a server?
7. **The recipe for dropping many free keys loses unknown members, if the shape has no free keys.**
   Declare `u` and `r`, read `u=1;x=1, r=(a;y b), z`, and drop `r` by
   `Dictionary.of(header.declared().filter(…))`. It's written as `u=1;x=1`, with no error for `z`.
8. **Calling `set` on each free key is quadratic,** as README.md warns. It took 0.6 s for 10,000
   keys (59 KB), and 20 s for 50,000 (339 KB). That loop is the obvious way to drop each member's
   unknown parameters, as point 4 calls for.
