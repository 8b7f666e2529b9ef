// The structure of a header: values with parameters.

import ./keyed { Keyed }
import ./values { Value }
import ./writer

pub type Parameters = Keyed<Value>

pub data Item { value: Value, parameters: Parameters = Parameters.new() }

// An item prints in its canonical spelling.
Item is Shown {
  fn text(self) -> Text {
    var out = ""
    writer.add_item(edit out, self)
    out
  }
}
