// Values by key, as in a dictionary or an item's parameters, with the unknown ones kept aside.

import ./values { Name }

pub data Entry<T: Copy + Owned> { key: Name, value: T, is_declared: Bool }

// The entries are sorted by key, and no key is there twice. So the order in which they arrived
// affects neither `==` nor the spelling.
pub type Keyed<T: Copy + Owned> { pub readonly entries: List<Entry<T>> }

Keyed is Equal

pub fn Keyed.new() -> Keyed<T> { Keyed { entries: [] } }

// Holds each value under a declared key. If a key is repeated, the last one wins.
pub fn Keyed.of(pairs: [(Name, T)]) -> Keyed<T> {
  from_entries(pairs.map(((key, value)) => Entry { key, value, is_declared: true }))
}

// Takes entries in the order that they arrived. If a key is repeated, the last one wins.
pub fn from_entries<T: Copy + Owned>(take entries: List<Entry<T>>) -> Keyed<T> {
  if not is_in_order(entries) {
    // The sort is stable, so this puts the last to arrive first among its equals.
    entries.reverse()
    entries.sort_by(entry => entry.key[..])
    entries.dedup_by(entry => entry.key[..])
  }

  Keyed { entries }
}

fn is_in_order<T: Copy + Owned>(entries: [Entry<T>]) -> Bool {
  every i in 1..entries.size { entries[i - 1].key < entries[i].key }
}

// Returns the value of a declared key. It never finds an unknown one, which nothing has checked.
pub fn Keyed.get(self, key: Str) -> read T? {
  entry = try @entries.get(@place_for(key))
  if entry.key == key and entry.is_declared { entry.value } else { none }
}

// Returns what came under keys that the shape doesn't declare, in order of key.
pub fn Keyed.unknown(self) -> List<(Name, T)> {
  @entries.filter(entry => not entry.is_declared).map(entry => (entry.key, entry.value))
}

// Adds or replaces the value of a declared key.
pub fn Keyed.set(edit self, key: Name, take value: T) {
  @remove(key)
  @entries.insert(@place_for(key), Entry { key, value, is_declared: true })
}

// Removes a key if it's there, whether it's declared or unknown.
pub fn Keyed.remove(edit self, key: Str) { @entries.retain(entry => entry.key != key) }

// The index at which a key is, or else would be inserted.
fn Keyed.place_for(self, key: Str) -> Int { @entries.partition_point(entry => entry.key < key) }
