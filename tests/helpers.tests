import headervalues {
  DictionaryHeader, Item, ItemHeader, ListHeader, Member, Name, Parameters, Problem, ReadError,
  Value, any_member, any_value, choice, defaulted, flag, inner_list, integer, item,
  item_or_inner_list, optional, required, string, token, tokens,
}

// The shape of SPEC.md's example.
pub const rate_limit = DictionaryHeader([
  required("limit", item(integer(0, 1000), [optional("window", integer(1, 3600))])),
  optional("regions", inner_list(token(), [optional("strict", flag())])),
  optional("dry-run", item(flag(), [optional("until", integer())])),
])

// README.md's shape for a request.
pub const priority = DictionaryHeader([
  defaulted("u", item(integer(0, 7)), :integer(3)),
  defaulted("i", item(flag()), :flag(false)),
])

const allowlist = item_or_inner_list(
  item(tokens(["*", "self"])),
  inner_list(choice([tokens(["self"]), string()]), [optional("report-to", token())]),
)

// README.md's shape for Permissions-Policy.
pub const permissions_policy = DictionaryHeader([], free_keys: allowlist)

// Headers that take any value, and keep every key aside as unknown.
pub const any_item = ItemHeader(any_value())
pub const any_list = ListHeader(any_member())
pub const any_dictionary = DictionaryHeader([])

// A member that's one item, all of whose parameters count as declared.
pub fn member_of(value: Value, parameters: [(Name, Value)] = []) -> Member {
  :item(Item { value, parameters: Parameters.of(parameters) })
}

// An error on a header's first line.
pub fn at_column(column: Int, problem: Problem) -> ReadError {
  ReadError { line: 1, column, problem }
}
