// The members that a dictionary holds when nothing was sent for them.

import ./members { Dictionary, Item }
import ./shapes { Fields, MemberShape }

// Adds the default of each key that wasn't sent.
pub fn fill(edit dictionary: Dictionary, fields: Fields<MemberShape>) {
  for field in fields {
    if field.default is some(value) and dictionary.get(field.key) is none {
      dictionary.set(field.key, :item(Item { value }))
    }
  }
}
