// What it means to join a header's lines, and why that changes neither its members nor its error.
// proved.stet states the law.

import ../errors { ReadError }
import ../shapes { DictionaryShape, MemberShape }
import ./joined_parts { is_cut_short, is_moved, is_within }
import ./meaning

// Whether `joined` is the lines with `separator` between them, which is a comma and any spaces or
// tabs.
pub spec fn is_joined(lines: [Str], separator: Str, joined: Str) -> Bool {
  lines.size > 0 and joined == lines.join(separator) and is_separator(separator)
}

pub spec fn is_separator(text: [u8]) -> Bool {
  text.size > 0 and text[0] == ',' and every i in 1..text.size { text[i] is ' ' | '\t' }
}

// Whether the error shows that the header was split inside a string of either kind or an inner
// list, and so not between members.
pub spec fn is_split_inside_member(error: ReadError, lines: [Str]) -> Bool {
  error.problem is :unclosed_string | :unclosed_display_string | :unclosed_inner_list
    and error.line < lines.size
}

// Whether `moved` has the error's problem, and is at the same byte once the lines are joined.
pub spec fn is_same_error(
  moved: ReadError,
  error: ReadError,
  lines: [Str],
  separator: Str,
) -> Bool {
  moved.problem == error.problem
    and moved.line == 1
    and moved.column == start_of(lines, separator, error.line - 1) + error.column
}

// The offset at which the line at `index` starts once the lines are joined.
pub spec fn start_of(lines: [Str], separator: Str, index: Int) -> Int {
  claim result >= 0

  if not 0 < index <= lines.size { return 0 }
  start_of(lines, separator, index - 1) + lines[index - 1].size + separator.size
}

// ## Where each line is

proof fn prefix_has_line(lines: [Str], separator: Str, count: Int, index: Int) {
  spec text = lines[..count].join(separator)
  spec start = start_of(lines, separator, index)

  require 0 <= index < count <= lines.size
  decreases count

  claim text.size + separator.size == start_of(lines, separator, count)
  claim appears_at(text, lines[index], start)
  claim if index + 1 < count { appears_at(text, separator, start + lines[index].size) }

  if count > 1 {
    prefix_has_line(lines, separator, count - 1, min(index, count - 2))
  }
}

proof fn line_is_within(lines: [Str], separator: Str, joined: Str, index: Int) {
  spec start = start_of(lines, separator, index)
  spec end = start + lines[index].size

  require is_joined(lines, separator, joined), 0 <= index < lines.size

  claim is_within(lines[index], joined, start, 0)
  claim (end == joined.size) == (index + 1 == lines.size)
  claim if end < joined.size {
    next = start_of(lines, separator, index + 1)
    end < next <= joined.size
      and joined.bytes.skip(end + 1, meaning.blank) == joined.bytes.skip(next, meaning.blank)
  }

  prefix_has_line(lines, separator, lines.size, index)
}

// ## Lists

proof fn members_from(line: Str, joined: Str, shift: Int, at: Int, shape: MemberShape) {
  spec alone = meaning.members_from(line, at, shape)
  spec within = meaning.members_from(joined, at + shift, shape)
  spec later = meaning.members_from(joined, shift + line.size + 1, shape)

  require is_within(line, joined, shift, at)
  decreases line.size - at

  claim if alone succeeds and shift + line.size == joined.size { within == alone }
  claim if alone succeeds and shift + line.size < joined.size {
    (if later succeeds { within == alone + later })
      and (if later fails fault { within fails fault })
  }

  claim if alone fails fault {
    is_cut_short(fault, line, joined, shift)
      or (within fails moved and is_moved(moved, fault, shift))
  }

  start = line.bytes.skip(at, meaning.blank)
  joined_parts.skip(line, joined, shift, at, meaning.blank)
  joined_parts.member(line, joined, shift, start, shape)
  if meaning.member(line, start, shape) returns (_, first_end) {
    end = line.bytes.skip(first_end, meaning.blank)
    joined_parts.skip(line, joined, shift, first_end, meaning.blank)
    if end < line.size { members_from(line, joined, shift, end + 1, shape) }
  }
}

proof fn list_header(lines: [Str], separator: Str, joined: Str, from: Int, shape: MemberShape) {
  spec start = start_of(lines, separator, from)
  spec apart = meaning.list_header(lines, from, shape)
  spec together = meaning.members_from(joined, start, shape)

  require is_joined(lines, separator, joined), lines.size > 1, 0 <= from < lines.size
  decreases lines.size - from

  claim start <= joined.size
  claim if apart succeeds { together == apart }
  claim if apart fails error {
    is_split_inside_member(error, lines)
      or (together fails fault
        and is_same_error(meaning.error_at(0, fault), error, lines, separator))
  }

  line_is_within(lines, separator, joined, from)
  members_from(lines[from], joined, start, 0, shape)
  if from + 1 < lines.size { list_header(lines, separator, joined, from + 1, shape) }
}

pub proof fn list(lines: [Str], separator: Str, joined: Str, shape: MemberShape) {
  spec apart = meaning.list_header(lines, 0, shape)
  spec together = meaning.list_header([joined], 0, shape)

  require is_joined(lines, separator, joined)

  claim if apart succeeds { together == apart }
  claim if apart fails error {
    is_split_inside_member(error, lines)
      or (together fails moved and is_same_error(moved, error, lines, separator))
  }

  if lines.size > 1 { list_header(lines, separator, joined, 0, shape) }
}

// ## Dictionaries

proof fn entries_from(line: Str, joined: Str, shift: Int, at: Int, shape: DictionaryShape) {
  spec alone = meaning.entries_from(line, at, shape)
  spec within = meaning.entries_from(joined, at + shift, shape)
  spec later = meaning.entries_from(joined, shift + line.size + 1, shape)

  require is_within(line, joined, shift, at)
  decreases line.size - at

  claim if alone succeeds and shift + line.size == joined.size { within == alone }
  claim if alone succeeds and shift + line.size < joined.size {
    (if later succeeds { within == alone + later })
      and (if later fails fault { within fails fault })
  }

  claim if alone fails fault {
    is_cut_short(fault, line, joined, shift)
      or (within fails moved and is_moved(moved, fault, shift))
  }

  start = line.bytes.skip(at, meaning.blank)
  joined_parts.skip(line, joined, shift, at, meaning.blank)
  joined_parts.dictionary_entry(line, joined, shift, start, shape)
  if meaning.dictionary_entry(line, start, shape) returns (_, first_end) {
    end = line.bytes.skip(first_end, meaning.blank)
    joined_parts.skip(line, joined, shift, first_end, meaning.blank)
    if end < line.size { entries_from(line, joined, shift, end + 1, shape) }
  }
}

proof fn dictionary_lines(
  lines: [Str],
  separator: Str,
  joined: Str,
  from: Int,
  shape: DictionaryShape,
) {
  spec start = start_of(lines, separator, from)
  spec apart = meaning.dictionary_lines(lines, from, shape)
  spec together = meaning.entries_from(joined, start, shape)

  require is_joined(lines, separator, joined), lines.size > 1, 0 <= from < lines.size
  decreases lines.size - from

  claim start <= joined.size
  claim if apart succeeds { together == apart }
  claim if apart fails error {
    is_split_inside_member(error, lines)
      or (together fails fault
        and is_same_error(meaning.error_at(0, fault), error, lines, separator))
  }

  line_is_within(lines, separator, joined, from)
  entries_from(lines[from], joined, start, 0, shape)
  if from + 1 < lines.size { dictionary_lines(lines, separator, joined, from + 1, shape) }
}

pub proof fn dictionary(lines: [Str], separator: Str, joined: Str, shape: DictionaryShape) {
  spec apart = meaning.dictionary_header(lines, shape)
  spec together = meaning.dictionary_header([joined], shape)

  require is_joined(lines, separator, joined)

  claim if apart succeeds { together == apart }
  claim if apart fails error {
    is_split_inside_member(error, lines)
      or (together fails moved and is_same_error(moved, error, lines, separator))
  }

  if lines.size > 1 { dictionary_lines(lines, separator, joined, 0, shape) }
  line_is_within(lines, separator, joined, lines.size - 1)
}
