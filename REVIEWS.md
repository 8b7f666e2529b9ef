# Reviews

## 2027-01-06, at 0fac536
**No bug found.**

### What I tried
All of it was from separate projects that import the package.

- 400,000 generated headers, some damaged, against a reader and writer that I wrote in Python. They
  covered items, lists and dictionaries of 0 to 3 lines, a default of each of the eight types, other
  spellings of a default (`03`, `-0.0`, `@-0`, `:aGl:`), repeated and free keys, the limits on
  numbers, and bad base64 and UTF-8. Both accepted the same 143,243, with the same values and
  canonical text, and each of those read back equal. Errors' positions were only sampled by hand.
- Headers of 250,000 and of a million keys, lines, repeats, parameters and inner items, and a 15 MB
  string. Time grew about as the size did, and none took over 1.3 s to read, write and read again.
  A list of tiny members took 45 to 66 times the memory of its text, as README.md warns.
- Eight bad defaults in a `const`, each of which stopped the build. A default on a repeated key was
  a panic. I also wrote dictionaries with a shape other than the one that read them.
- README.md's examples, and `stet prove` and `stet prove deps` in a caller. All pass. A caller's
  `must not panic` isn't proved, as README.md says.

### For the owner to decide
Each of these is deliberate or documented, but could hurt a user.

1. **Priority in a response.** The README's shape writes `u=3` as an empty text, as the ticket asks.
   That suits a request. But as I recall RFC 9218 (I couldn't look it up), a key that a response
   leaves out means "keep the client's value". A server with that shape then couldn't change a
   client's `u=1` to 3. Should the example say that it's for requests?
2. **One bad part refuses the whole header.** `u=1, i=1` is refused, so the good `u=1` is lost too.
   The same goes for the lines `u=9` and `u=1`, though the last would win, and for `u=1` followed by
   a blank line.
3. **A default value with a parameter is written.** `u=3;x=1` is written whole, and doesn't equal
   `u=3`. The ticket's words would leave it out. This is the open question in NOTES.md.
4. **Dropping the unknown keys still passes on unknown parameters.** Read `u=3;x=1, z` and call
   `retain_unknown(_ => false)`, and it's written as `u=3;x=1`. To pass on nothing unchecked, a
   caller has to do the same to each member's parameters.
5. **Writing reorders a signed header.** `sig=("a");keyid="k";created=1` is written as
   `sig=("a");created=1;keyid="k"`. README.md warns of it, but `write` can't.
