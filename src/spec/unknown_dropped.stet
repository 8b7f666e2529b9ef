// What it means to have dropped everything unknown, and nothing else.

import ../members { Dictionary, Item, Member, Parameters }
import ../shapes { DictionaryShape, MemberShape }
import ./fitting

// ## No unknown key is left, at any depth

pub spec fn item_is_known(item: Item) -> Bool {
  every entry in item.parameters.entries { entry.is_declared }
}

pub spec fn member_is_known(member: Member) -> Bool {
  match member {
    :item(item) => item_is_known(item)
    :inner_list(list) => (every entry in list.parameters.entries { entry.is_declared })
      and every item in list.items { item_is_known(item) }
  }
}

pub spec fn list_is_known(list: [Member]) -> Bool {
  every member in list { member_is_known(member) }
}

pub spec fn dictionary_is_known(dictionary: Dictionary) -> Bool {
  every entry in dictionary.entries { entry.is_declared and member_is_known(entry.value) }
}

// ## All that was declared is as it was

pub spec fn parameters_are_kept(after: Parameters, before: Parameters) -> Bool {
  identical(after.entries, before.entries.filter(entry => entry.is_declared))
}

pub spec fn item_is_kept(after: Item, before: Item) -> Bool {
  identical(after.value, before.value) and parameters_are_kept(after.parameters, before.parameters)
}

pub spec fn member_is_kept(after: Member, before: Member) -> Bool {
  match before {
    :item(was) => after is :item(item) and item_is_kept(item, was)
    :inner_list(was) => after is :inner_list(list)
      and parameters_are_kept(list.parameters, was.parameters)
      and list.items.size == was.items.size
      and every i, item in list.items { item_is_kept(item, was.items[i]) }
  }
}

pub spec fn list_is_kept(after: [Member], before: [Member]) -> Bool {
  after.size == before.size and every i, member in after { member_is_kept(member, before[i]) }
}

pub spec fn dictionary_is_kept(after: Dictionary, before: Dictionary) -> Bool {
  declared = before.entries.filter(entry => entry.is_declared)
  after.entries.size == declared.size and every i, entry in after.entries {
    entry.key == declared[i].key and member_is_kept(entry.value, declared[i].value)
  }
}

// ## What had a shape still has it

proof fn member_still_fits(after: Member, before: Member) {
  require member_is_kept(after, before)
  claim every shape: MemberShape {
    if fitting.member_fits(before, shape) { fitting.member_fits(after, shape) }
  }
}

pub proof fn list_still_fits(after: [Member], before: [Member], shape: MemberShape) {
  require list_is_kept(after, before)
  claim if fitting.list_fits(before, shape) { fitting.list_fits(after, shape) }

  if fitting.list_fits(before, shape) {
    prove every i, member in after { fitting.member_fits(member, shape) } by {
      member_still_fits(member, before[i])
    }
  }
}

pub proof fn dictionary_still_fits(after: Dictionary, before: Dictionary, shape: DictionaryShape) {
  require dictionary_is_known(after), dictionary_is_kept(after, before)
  claim if fitting.is_complete(before, shape) { fitting.is_complete(after, shape) }

  declared = before.entries.filter(entry => entry.is_declared)
  if fitting.is_complete(before, shape) {
    prove every i, entry in after.entries { fitting.dictionary_entry_fits(entry, shape) } by {
      member_still_fits(entry.value, declared[i].value)
    }
  }
}
