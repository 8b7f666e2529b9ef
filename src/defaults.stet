// The members that a dictionary holds when nothing was sent for them. A DictionaryHeader lists them
// once, when it's declared, so that reading and writing needn't look for them among its fields.

import ./keyed { Entry }
import ./members { Dictionary, Item, Member }
import ./shapes { Field, Fields, MemberShape }
import ./spec/fitting

// Whether the entries are the fields' defaults, with none missing.
pub spec fn are_listed(defaults: [Entry<Member>], fields: [Field<MemberShape>]) -> Bool {
  (every default in defaults { fitting.is_default(default, fields) }) and every field in fields {
    field.default is none or any default in defaults { default.key == field.key }
  }
}

// Returns each default as the entry that sending it would make.
pub fn entries(fields: Fields<MemberShape>) -> List<Entry<Member>> {
  claim are_listed(result, fields)

  var found = List<Entry<Member>>()
  for field in fields {
    if field.default is some(value) {
      found.push(Entry { key: field.key, value: :item(Item { value }), is_declared: true })
    }
  }

  found
}

// Adds the default of each key that wasn't sent.
pub fn fill(edit dictionary: Dictionary, defaults: [Entry<Member>]) {
  // This isn't a `proved require`, since each project that imports the package would then have to
  // prove it, and couldn't.
  spec are_declared = every default in defaults {
    default.is_declared
      and every entry in (old dictionary).entries { entry.key != default.key or entry.is_declared }
  }

  claim every default in defaults { dictionary.get(default.key) is not none }
  claim if are_declared {
    every entry in (old dictionary).entries { dictionary.entries.has(entry) }
  }

  claim if are_declared {
    every entry in dictionary.entries { (old dictionary).entries.has(entry) or defaults.has(entry) }
  }

  for default in defaults {
    if dictionary.get(default.key) is none { dictionary.set(default.key, default.value) }
  }
}
