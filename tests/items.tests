import headervalues { Item, ItemHeader, Parameters, Problem, flag, integer, optional, required }
import ./helpers { at_column }

const quota =
  ItemHeader(integer(0, 1000), [required("window", integer(1, 3600)), optional("strict", flag())])

test "an item's parameters are read as their declared types" {
  parameters = Parameters.of([("window", :integer(60)), ("strict", :flag(true))])
  expect quota.read("100;window=60; strict") == Item { value: :integer(100), parameters }
  expect quota.read("100;window=60").parameters.get("strict") is none
}

test "an unknown parameter is kept aside, and written back" {
  item = quota.read(`100;zone="eu";window=60;burst`)
  expect item.parameters.get("zone") is none
  expect item.parameters.unknown() == [("burst", :flag(true)), ("zone", :string("eu"))]
  expect "{item}" == `100;burst;window=60;zone="eu"`
}

test "every way to write an item has the same canonical spelling" {
  line = each(
    "5;strict;window=9",
    " 05; window=009;  strict=?1\t",
    "5;window=1;strict=?0;strict;window=9",
  )
  expect "{quota.read(line)}" == "5;strict;window=9"
}

test "a flag that's off keeps its value" {
  expect "{quota.read("5;window=9;strict=?0")}" == "5;strict=?0;window=9"
}

test "a bad parameter is refused where it goes wrong" {
  (line, column, problem) = each<(Str, Int, Problem)>(
    ("5;", 3, :expected_key),
    ("5;Window=9", 3, :expected_key),
    ("5;window=", 10, :expected_value),
    ("5;window= 9", 10, :expected_value),
    ("5;window=9;x=(a)", 14, :expected_value),
    ("5;window=9 ;strict", 12, :expected_end),
    ("5;window=9, 6", 11, :expected_end),
    ("5;window", 9, :wrong_type(integer(1, 3600))),
    ("5;window=0", 10, :out_of_range(integer(1, 3600))),
    ("5;window=0;window=9", 10, :out_of_range(integer(1, 3600))),
    ("5;strict", 9, :missing("window")),
  )

  expect quota.read(line) fails error and error == at_column(column, problem)
}

test "an item's optional parameter can be dropped, but it isn't written without a required one" {
  var item = quota.read("5;window=9;strict;x")
  item.parameters.retain_declared(key => key != "strict")
  expect quota.write(item) == "5;window=9;x"

  item.parameters.retain_declared(key => key != "window")
  expect quota.write(item) fails error and "{error}" == "window is required"
}
