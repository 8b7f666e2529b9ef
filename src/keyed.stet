// Values by key, as in a dictionary or an item's parameters, with the unknown ones kept aside.

import ./values { Name }

pub data Entry<T: Copy + Owned> { key: Name, value: T, is_declared: Bool }

// The entries are sorted by key, and no key is there twice. So the order in which they arrived
// affects neither `==` nor the spelling.
pub type Keyed<T: Copy + Owned> { pub readonly entries: List<Entry<T>> }
  claim keys_ascend(@entries)

Keyed is Equal

pub spec fn keys_ascend<T: Copy + Owned>(entries: [Entry<T>]) -> Bool {
  every j in 0..entries.size {
    every i in 0..j { entries[i].key < entries[j].key }
  }
}

// Whether no later entry has the key of the one at `index`.
pub spec fn is_last_of_key<T: Copy + Owned>(entries: [Entry<T>], index: Int) -> Bool {
  0 <= index < entries.size
    and every later in index + 1..entries.size { entries[later].key != entries[index].key }
}

pub fn Keyed.new() -> Keyed<T> {
  claim result.entries.is_empty()

  Keyed { entries: [] }
}

// Holds each value under a declared key. If a key is repeated, the last one wins.
pub fn Keyed.of(pairs: [(Name, T)]) -> Keyed<T> {
  claim every entry in result.entries {
    entry.is_declared and any pair in pairs { pair.0 == entry.key }
  }

  claim every index, pair in pairs {
    if every later in index + 1..pairs.size { pairs[later].0 != pair.0 } {
      result.get(pair.0) is some(value) and identical(value, pair.1)
    }
  }

  from_entries(pairs.map(((key, value)) => Entry { key, value, is_declared: true }))
}

// Takes entries in the order that they arrived. If a key is repeated, the last one wins.
pub fn from_entries<T: Copy + Owned>(take entries: List<Entry<T>>) -> Keyed<T> {
  claim every entry in result.entries {
    any arrived in old entries { identical(arrived, entry) }
  }

  claim every arrived in old entries {
    any entry in result.entries { entry.key == arrived.key }
  }

  claim every index, arrived in old entries {
    if is_last_of_key(old entries, index) {
      any entry in result.entries { identical(entry, arrived) }
    }
  }

  claim if keys_ascend(old entries) { identical(result.entries, old entries) }

  if is_in_order(entries) { return Keyed { entries } }

  // The sort is stable, so repeats stay in the order that they arrived.
  entries.sort_by(entry => entry.key[..])
  Keyed { entries: last_of_each_key(entries) }
}

fn last_of_each_key<T: Copy + Owned>(take sorted: List<Entry<T>>) -> List<Entry<T>> {
  proved require every j in 0..sorted.size {
    every i in 0..j { sorted[i].key <= sorted[j].key }
  }

  claim keys_ascend(result)
  claim every entry in result {
    any arrived in old sorted { identical(arrived, entry) }
  }

  claim every arrived in old sorted {
    any entry in result { entry.key == arrived.key }
  }

  claim every entry in result {
    any index, arrived in old sorted {
      identical(arrived, entry) and is_last_of_key(old sorted, index)
    }
  }

  var kept = List<Entry<T>>()
  for index, next in take sorted {
    // The last entry that's kept has the key of the one before `next`, so only it can be repeated.
    invariant keys_ascend(kept)
    invariant if index == 0 {
      kept.size == 0
    } else {
      kept.size > 0 and kept[kept.size - 1].key == (old sorted)[index - 1].key
    }

    if kept.size > 0 and kept[kept.size - 1].key == next.key {
      kept[kept.size - 1] = next
    } else {
      kept.push(next)
    }
  }

  kept
}

fn is_in_order<T: Copy + Owned>(entries: [Entry<T>]) -> Bool {
  claim result == keys_ascend(entries)

  every i in 1..entries.size { entries[i - 1].key < entries[i].key }
}

// Returns the value of a declared key. It never finds an unknown one, which nothing has checked.
pub fn Keyed.get(self, key: Str) -> read T? {
  claim (result is not none) == any entry in @entries { entry.key == key and entry.is_declared }
  claim if result is some(value) {
    every entry in @entries {
      if entry.key == key { identical(entry.value, value) }
    }
  }

  entry = try @entries.get(@place_for(key))
  if entry.key == key and entry.is_declared { entry.value } else { none }
}

// Returns the declared keys with what they hold, in order of key.
pub fn Keyed.declared(self) -> List<(Name, T)> {
  claim every entry in @entries {
    not entry.is_declared
      or any pair in result { pair.0 == entry.key and identical(pair.1, entry.value) }
  }

  claim every pair in result {
    any entry in @entries {
      entry.is_declared and pair.0 == entry.key and identical(pair.1, entry.value)
    }
  }

  claim every j in 0..result.size {
    every i in 0..j { result[i].0 < result[j].0 }
  }

  @entries.filter(entry => entry.is_declared).map(entry => (entry.key, entry.value))
}

// Returns what came under keys that the shape doesn't declare, in order of key.
pub fn Keyed.unknown(self) -> List<(Name, T)> {
  claim every entry in @entries {
    entry.is_declared
      or any pair in result { pair.0 == entry.key and identical(pair.1, entry.value) }
  }

  claim every pair in result {
    any entry in @entries {
      not entry.is_declared and pair.0 == entry.key and identical(pair.1, entry.value)
    }
  }

  claim every j in 0..result.size {
    every i in 0..j { result[i].0 < result[j].0 }
  }

  @entries.filter(entry => not entry.is_declared).map(entry => (entry.key, entry.value))
}

// Adds or replaces the value of a declared key. Replacing one takes only a binary search, but
// adding one moves all the entries after it.
pub fn Keyed.set(edit self, key: Name, take value: T) {
  claim @get(key) is some(found) and identical(found, old value)
  claim identical(@others(key), (old self).others(key))

  place = @place_for(key)
  entry = Entry { key, value, is_declared: true }
  if place < @entries.size and @entries[place].key == key {
    @entries[place] = entry
  } else {
    @entries.insert(place, entry)
  }
}

// Removes a key if it's there, whether it's declared or unknown. It looks at every entry, so use
// `retain_declared` or `retain_unknown` for keys whose number is up to the sender.
pub fn Keyed.remove(edit self, key: Str) {
  claim identical(@entries, (old self).others(key))

  @entries.retain(entry => entry.key != key)
}

// Keeps the declared keys that are wanted and removes the other declared ones, in one pass. The
// unknown keys all stay.
pub fn Keyed.retain_declared(edit self, is_wanted: pure fn(Str) -> Bool) {
  claim every entry in (old self).entries {
    (not entry.is_declared or is_wanted(entry.key))
      == any kept in @entries { identical(kept, entry) }
  }

  claim every kept in @entries {
    any entry in (old self).entries { identical(kept, entry) }
  }

  @entries.retain(entry => not entry.is_declared or is_wanted(entry.key))
}

// Keeps the unknown keys that are wanted and removes the other unknown ones, in one pass. It
// doesn't look inside a value, so a member that stays keeps all of its parameters.
pub fn Keyed.retain_unknown(edit self, is_wanted: pure fn(Str) -> Bool) {
  claim every entry in (old self).entries {
    (entry.is_declared or is_wanted(entry.key)) == any kept in @entries { identical(kept, entry) }
  }

  claim every kept in @entries {
    any entry in (old self).entries { identical(kept, entry) }
  }

  @entries.retain(entry => entry.is_declared or is_wanted(entry.key))
}

// The entries, declared or unknown, that don't have this key.
pub spec fn Keyed.others(self, key: [u8]) -> [Entry<T>] {
  @entries.filter(entry => entry.key != key)
}

// The index at which a key is, or else would be inserted.
fn Keyed.place_for(self, key: Str) -> Int {
  claim 0 <= result <= @entries.size
  claim every i, entry in @entries { (i < result) == (entry.key < key) }

  @entries.partition_point(entry => entry.key < key)
}
