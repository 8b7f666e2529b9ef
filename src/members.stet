// The structure of a header: values with parameters, alone or in inner lists.

import ./keyed { Keyed }
import ./values { Value }
import ./writer

pub type Parameters = Keyed<Value>

pub data Item { value: Value, parameters: Parameters = Parameters.new() }

// Items in parentheses, as in `(north south);strict`. They can't be nested.
pub data InnerList { items: List<Item>, parameters: Parameters = Parameters.new() }

pub type Member = item(Item) | inner_list(InnerList)

pub type Dictionary = Keyed<Member>

// Returns an item's value, or none for an inner list.
pub fn Member.value(self) -> read Value? {
  if self is :item(item) { item.value } else { none }
}

// Returns an inner list's items, or none for an item.
pub fn Member.items(self) -> [Item]? {
  if self is :inner_list(list) { list.items[..] } else { none }
}

pub fn Member.parameters(self) -> read Parameters {
  match self {
    :item(item) => item.parameters
    :inner_list(list) => list.parameters
  }
}

// Items and members print in their canonical spellings.

Item is Shown {
  fn text(self) -> Text { writer.item_text(self) }
}

Member is Shown {
  fn text(self) -> Text {
    var out = ""
    writer.add_member(edit out, self)
    out
  }
}
