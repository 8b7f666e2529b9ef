// Drops everything unknown, at any depth, in one pass.

import ./keyed { Entry }
import ./members { Dictionary, InnerList, Item, Member, Parameters }
import ./spec/unknown_dropped

pub fn from_dictionary(dictionary: Dictionary) -> Dictionary {
  claim unknown_dropped.dictionary_is_known(result)
    and unknown_dropped.dictionary_is_kept(result, dictionary)

  declared = dictionary.entries.filter(entry => entry.is_declared)
  keyed.from_entries(declared.map(entry => Entry {
    key: entry.key,
    value: from_member(entry.value),
    is_declared: true,
  }))
}

pub fn from_list(list: [Member]) -> List<Member> {
  claim unknown_dropped.list_is_known(result) and unknown_dropped.list_is_kept(result, list)

  list.map(member => from_member(member))
}

fn from_member(member: Member) -> Member {
  claim unknown_dropped.member_is_known(result) and unknown_dropped.member_is_kept(result, member)

  match member {
    :item(item) => :item(from_item(item))
    :inner_list(list) => :inner_list(InnerList {
      items: list.items.map(item => from_item(item)),
      parameters: from_parameters(list.parameters),
    })
  }
}

pub fn from_item(item: Item) -> Item {
  claim unknown_dropped.item_is_known(result) and unknown_dropped.item_is_kept(result, item)

  Item { value: item.value, parameters: from_parameters(item.parameters) }
}

fn from_parameters(parameters: Parameters) -> Parameters {
  claim unknown_dropped.parameters_are_kept(result, parameters)

  keyed.from_entries(parameters.entries.filter(entry => entry.is_declared))
}
