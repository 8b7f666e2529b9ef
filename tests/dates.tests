import headervalues { Item, ItemHeader, Value, date, decimal, integer }
import ./helpers { any_list, at_column }

const range = date(0, 2_000_000_000)
const expiry = ItemHeader(range)

test "a date holds its seconds, and is written as that integer is" {
  expect expiry.read("@1688169599").value.as_date() == 1_688_169_599
  expect expiry.write(expiry.read("@-0")) == "@0"
  expect expiry.write(expiry.read("@002000000000")) == "@2000000000"
  expect ItemHeader(date()).write(Item { value: :date(-1) }) == "@-1"
}

test "a date outside its range is neither read nor written" {
  seconds = each(-1, 2_000_000_001)
  expect expiry.read("@{seconds}") fails error and error == at_column(1, :out_of_range(range))
  expect expiry.write(Item { value: :date(seconds) }) fails error
    and error.problem == :out_of_range(range)
}

test "a date isn't a number" {
  expect Value.date(5) != Value.integer(5)
  expect expiry.read("1688169599") fails error and error == at_column(1, :wrong_type(range))
  shape = each(integer(), decimal())
  expect ItemHeader(shape).read("@5") fails error and error == at_column(1, :wrong_type(shape))
}

test "a malformed date is reported at its first byte" {
  bad = each("@", "@1.5", "@1234567890123456", "@-", "@1.", "@1.0", "@+1", "@ 1", "@@1")
  expect any_list.read("x, {bad}") fails error and error == at_column(4, :invalid_date)
}
