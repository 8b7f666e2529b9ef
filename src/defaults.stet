// The members that a dictionary holds when nothing was sent for them.

import ./keyed { Entry }
import ./members { Dictionary, Item, Member }
import ./shapes { Fields, MemberShape }

// Returns each default as the entry that sending it would make.
pub fn entries(fields: Fields<MemberShape>) -> List<Entry<Member>> {
  var found = List<Entry<Member>>()
  for field in fields {
    if field.default is some(value) {
      found.push(Entry { key: field.key, value: :item(Item { value }), is_declared: true })
    }
  }

  found
}

// Adds the default of each key that wasn't sent.
pub fn fill(edit dictionary: Dictionary, fields: Fields<MemberShape>) {
  for field in fields {
    if field.default is some(value) and dictionary.get(field.key) is none {
      dictionary.set(field.key, :item(Item { value }))
    }
  }
}
