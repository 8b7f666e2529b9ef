import headervalues { Problem, ReadError }

// An error on a header's first line.
pub fn at_column(column: Int, problem: Problem) -> ReadError {
  ReadError { line: 1, column, problem }
}
