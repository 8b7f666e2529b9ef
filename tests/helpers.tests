import headervalues {
  DictionaryHeader, Problem, ReadError, flag, inner_list, integer, item, optional, required, token,
}

// The shape of SPEC.md's example.
pub const rate_limit = DictionaryHeader([
  required("limit", item(integer(0, 1000), [optional("window", integer(1, 3600))])),
  optional("regions", inner_list(token(), [optional("strict", flag())])),
  optional("dry-run", item(flag(), [optional("until", integer())])),
])

// An error on a header's first line.
pub fn at_column(column: Int, problem: Problem) -> ReadError {
  ReadError { line: 1, column, problem }
}
