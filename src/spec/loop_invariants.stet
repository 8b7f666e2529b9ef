// How far the reader has got through a series that's in canonical spelling. Each loop's invariant
// is one of these definitions, and the lemma below it says what the loop will find next.

import ../keyed { Entry }
import ../members { Item, Member }
import ../values { Value }
import ./spelling { has_member, has_value }

// The parameters from the index `done` on are spelled from `at` to `end`.
pub spec fn in_parameters(
  line: [u8],
  at: Int,
  end: Int,
  entries: [Entry<Value>],
  done: Int,
) -> Bool {
  opaque
  rest = spelling.of_parameters(entries, done)
  0 <= done <= entries.size and has_member(line, at, rest) and at + rest.size == end
}

proof fn next_parameter(line: [u8], at: Int, end: Int, entries: [Entry<Value>], done: Int) {
  about in_parameters(line, at, end, entries, done)

  require in_parameters(line, at, end, entries, done)

  claim 0 <= done <= entries.size and 0 <= at <= line.size
  claim if done == entries.size { at == end and (at == line.size or line[at] != ';') }
  claim if done < entries.size {
    part = spelling.of_parameter(entries[done])
    at + 1 < line.size
      and line[at] == ';'
      and line[at + 1] != ' '
      and has_value(line, at + 1, part)
      and in_parameters(line, at + 1 + part.size, end, entries, done + 1)
  }
}

// The items from the index `done` on are spelled from `at` to the closing parenthesis at `end`.
pub spec fn in_items(line: [u8], at: Int, end: Int, items: [Item], done: Int) -> Bool {
  opaque
  rest = spelling.of_items(items, done)
  0 <= done <= items.size
    and appears_at(line, rest, at)
    and at + rest.size == end
    and end < line.size
    and line[end] == ')'
}

proof fn next_item(line: [u8], at: Int, end: Int, items: [Item], done: Int) {
  about in_items(line, at, end, items, done)

  require in_items(line, at, end, items, done)

  claim 0 <= done <= items.size and 0 <= at < line.size
  claim if done == items.size { at == end and line[at] == ')' }
  claim if done < items.size {
    part = spelling.of_item(items[done])
    start = if done > 0 { at + 1 } else { at }
    start < line.size
      and (done == 0 or line[at] == ' ')
      and line[start] is not ' ' | ')'
      and has_member(line, start, part)
      and in_items(line, start + part.size, end, items, done + 1)
  }
}

// The members of a list from the index `done` on are spelled from `at` to the end of the line.
pub spec fn in_list(line: [u8], at: Int, members: [Member], done: Int) -> Bool {
  opaque
  rest = spelling.of_list(members, done)
  0 <= done <= members.size and appears_at(line, rest, at) and at + rest.size == line.size
}

proof fn next_member(line: [u8], at: Int, members: [Member], done: Int) {
  about in_list(line, at, members, done)

  require in_list(line, at, members, done)

  claim 0 <= done <= members.size and 0 <= at <= line.size
  claim (done == members.size) == (at == line.size)
  claim if done < members.size {
    part = spelling.of_member(members[done])
    start = if done > 0 { at + 2 } else { at }
    start < line.size
      and (done == 0 or (line[at] == ',' and line[at + 1] == ' '))
      and line[start] is not ' ' | '\t'
      and has_member(line, start, part)
      and in_list(line, start + part.size, members, done + 1)
  }
}

// The same, for a dictionary.
pub spec fn in_dictionary(line: [u8], at: Int, members: [Entry<Member>], done: Int) -> Bool {
  opaque
  rest = spelling.of_dictionary(members, done)
  0 <= done <= members.size and appears_at(line, rest, at) and at + rest.size == line.size
}

proof fn next_entry(line: [u8], at: Int, members: [Entry<Member>], done: Int) {
  about in_dictionary(line, at, members, done)

  require in_dictionary(line, at, members, done)

  claim 0 <= done <= members.size and 0 <= at <= line.size
  claim (done == members.size) == (at == line.size)
  claim if done < members.size {
    part = spelling.of_dictionary_entry(members[done])
    start = if done > 0 { at + 2 } else { at }
    start < line.size
      and (done == 0 or (line[at] == ',' and line[at + 1] == ' '))
      and line[start] is not ' ' | '\t'
      and has_member(line, start, part)
      and in_dictionary(line, start + part.size, members, done + 1)
  }
}
