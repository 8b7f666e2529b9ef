// With only four keys, random steps often use the same one.
type Word = a | aa | b | c
type Step = set(Word, u8) | remove(Word)

test "a Keyed agrees with a Map, whatever is set and removed" (
  arrivals: List<(Word, u8, Bool)>,
  steps: List<Step>,
) {
  var entries = List<Entry<u8>>(), model = Map<Text, (u8, Bool)>()
  for (word, value, is_declared) in arrivals {
    entries.push(Entry { key: word.name, value, is_declared })
    model[word.name] = (value, is_declared)
  }

  var keyed = from_entries(entries)
  expect_agreement(keyed, model)
  for step in steps {
    match step {
      :set(word, value) => {
        keyed.set(word.name, value)
        model[word.name] = (value, true)
      }
      :remove(word) => {
        keyed.remove(word.name)
        model.swap_remove(word.name)
      }
    }

    expect_agreement(keyed, model)
  }
}

fn expect_agreement(keyed: Keyed<u8>, model: Map<Text, (u8, Bool)>) {
  var listed = List<(Name, u8)>(), unknown = List<(Name, u8)>()
  for word in Word.all {
    declared: u8? = if model.get(word.name) is some((value, true)) { value } else { none }
    expect keyed.get(word.name) == declared
    if declared is some(value) { listed.push((word.name, value)) }
    if model.get(word.name) is some((value, false)) { unknown.push((word.name, value)) }
  }

  expect keyed.declared() == listed
  expect keyed.unknown() == unknown and keyed.entries.size == model.size
}

test "the order of keys doesn't matter, except among repeats" {
  expect Keyed<Int>.of([("b", 9), ("a", 1), ("b", 2)]) == Keyed<Int>.of([("a", 1), ("b", 2)])
}

test "a key is in lower case, and starts with a letter or a star" {
  expect Name.of(each("a", "*", "max-age", "v1.2_b")) is not none
  expect Name.of(each("", "A", "aB", "1a", "-a", "a=b", "a/b")) is none
}
