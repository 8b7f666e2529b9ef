import headervalues {
  DictionaryHeader, ItemHeader, ListHeader, ReadError, flag, inner_list, integer, item, required,
}
import ./helpers { any_dictionary, any_list, at_column, rate_limit }

// Puts each member on a new line or on the one before it, as its Bool says.
fn split(members: [(Text, Bool)]) -> List<Text> {
  var lines = List<Text>()
  for (member, starts_line) in members {
    if starts_line or lines.is_empty() {
      lines.push(member)
    } else {
      lines[lines.size - 1] += ",{member}"
    }
  }

  lines
}

const list_members: List<Text> = ["a", " 01.50 ", `"x, y"`, "( a  b;c );d", "?1;z;a=1", "\t()"]

const dictionary_members: List<Text> = [
  "limit=1",
  " limit=2;window=3",
  "regions=(a b)",
  "x",
  `x="a,b" `,
]

test "a list means the same however it's split between members" (picks: List<(u8, Bool)>) {
  members =
    picks.map(((pick, starts_line)) => (list_members[Int(pick) % list_members.size], starts_line))
  lines = split(members)
  joined = any_list.read(lines.join(", "))
  expect joined.size == members.size and any_list.read_lines(lines) == joined
}

test "a dictionary means the same however it's split between members, even if its keys repeat" (
  picks: List<(u8, Bool)>,
) {
  members = picks.map(
    ((pick, starts_line)) => (dictionary_members[Int(pick) % dictionary_members.size], starts_line)
  )
  lines = split(members) + ["limit=7"]
  expect rate_limit.read_lines(lines) == rate_limit.read(lines.join(", "))
}

test "a bad member is refused alike on its own line and in the joined one" {
  bad = each(
    "",
    " \t",
    "limit=1001",
    "regions=(a 1)",
    "x=?2",
    "x;",
    "x=1.",
    "x y",
    "x,",
    "X",
    `x="\n"`,
    "x=@",
    "x=:aGk=",
    "x=%",
    `x=%"%4`,
  )
  lines: List<Str> = ["limit=1", "a, b", bad, "c"]
  expect rate_limit.read_lines(lines) fails apart
    and rate_limit.read(lines.join(", ")) fails joined
    and apart.line == 3
    and joined == at_column("limit=1, a, b, ".size + apart.column, apart.problem)
}

test "a comma in a display string doesn't split it, on its own line or the joined one" {
  lines: List<Str> = [`%"a, b", (@1 :YQ:)`, "::"]
  members = any_list.read_lines(lines)
  expect members.size == 3 and members == any_list.read(lines.join(", "))
  expect any_list.write(members) == `%"a, b", (@1 :YQ==:), ::`
}

test "a required member can be on any line" {
  expect rate_limit.read_lines(["x", "limit=1", "y"]) == rate_limit.read("limit=1, x, y")
  expect rate_limit.read_lines(["x", "yz"]) fails ReadError {
    line: 2,
    column: 3,
    problem: :missing("limit"),
  }
}

test "the first missing key to be declared is reported, at the very end of the last line" {
  shape = DictionaryHeader([required("b", item(flag())), required("a", item(flag()))])
  expect shape.read("x") fails error and "{error}" == "line 1, column 2: b is required"
  expect shape.read_lines(["b", "xy "]) fails error
    and "{error}" == "line 2, column 4: a is required"
}

test "one blank line alone has no members, and nor does a header that's absent" {
  blank = each("", "  ", "\t")
  expect any_list.read_lines([blank]).is_empty()
  expect any_dictionary.read_lines([blank]).entries.is_empty()
  expect any_list.read_lines([]).is_empty() and any_dictionary.read_lines([]).entries.is_empty()
  expect rate_limit.read_lines([]) fails ReadError {
    line: 1,
    column: 1,
    problem: :missing("limit"),
  }
}

test "a blank line among others is refused, just past its last byte" {
  (lines, words) = each<(List<Text>, Str)>(
    (["a", "", "b"], "line 2, column 1: expected a value"),
    (["", "a"], "line 1, column 1: expected a value"),
    (["", ""], "line 1, column 1: expected a value"),
    (["a", " \t "], "line 2, column 4: expected a value"),
  )

  expect any_list.read_lines(lines) fails error and "{error}" == words
}

test "a blank line has the joined line's problem, unless an earlier one comes first" {
  expect rate_limit.read_lines(["limit=1", "  "]) fails error
    and "{error}" == "line 2, column 3: expected a key, in lower case"
  expect rate_limit.read_lines(["limit=5000", ""]) fails error
    and error == at_column(7, :out_of_range(integer(0, 1000)))
  expect ListHeader(inner_list(integer())).read_lines(["(1)", ""]) fails error
    and error == ReadError { line: 2, column: 1, problem: :expected_inner_list }
}

test "a member can't be split, so an open quote can't swallow the next line" {
  expect any_list.read_lines([`a, "b`, `c"`]) fails ReadError {
    line: 1,
    column: 4,
    problem: :unclosed_string,
  }

  expect any_list.read_lines([`a, %"b`, `c"`]) fails ReadError {
    line: 1,
    column: 4,
    problem: :unclosed_display_string,
  }

  expect any_list.read_lines(["(a", "b)"]) fails ReadError {
    line: 1,
    column: 1,
    problem: :unclosed_inner_list,
  }

  expect any_list.read_lines(["a", ";b"]) fails ReadError {
    line: 2,
    column: 1,
    problem: :expected_value,
  }
}

test "an error gives its own line, and the column in that line" {
  expect rate_limit.read_lines(["limit=1", "w", "x, y=?"]) fails ReadError {
    line: 3,
    column: 7,
    problem: :invalid_flag,
  }
}

test "an item needs exactly one line" {
  count = ItemHeader(integer())
  expect count.read_lines(["5"]).value == :integer(5)
  expect count.read_lines([]) fails ReadError { line: 1, column: 1, problem: :expected_value }
  expect count.read_lines(["5", "6"]) fails ReadError { line: 2, column: 1, problem: :expected_end }
}

test "an item is refused with any number of further lines, even blank or equal ones" {
  lines = ["5"] + List.filled(each(1..10), each<Text>("5", "6", ""))
  expect ItemHeader(integer()).read_lines(lines) fails ReadError {
    line: 2,
    column: 1,
    problem: :expected_end,
  }
}
