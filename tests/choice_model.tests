// Compares choices of random alternatives, in random order and nesting, with a table of what each
// alternative should do. The table comes from README.md and NOTES.md, and not from the package.

import sim
import headervalues {
  DictionaryHeader, Problem, ValueShape, byte_sequence, choice, date, decimal, display_string, flag,
  inner_list, integer, item, item_or_inner_list, optional, string, tokens,
}
import ./helpers { at_column }

// A shape, with values of its type that fit it and that don't.
data Sample { shape: ValueShape, inside: List<Text>, outside: List<Text> = [] }

const whole = Sample { shape: integer(0, 10), inside: ["5"], outside: ["50", "500"] }
const fractional = Sample { shape: decimal(0, 100), inside: ["0.5"], outside: ["100.001"] }

fn shuffled<T: Copy + Owned>(take items: List<T>) -> List<T> {
  for i in 0..items.size { items.swap(i, Sim.below(i + 1)) }
  items
}

fn one_of_each_type() -> List<Sample> {
  [
    whole,
    fractional,
    Sample { shape: tokens(shuffled(["a", "ab", "*"])), inside: ["a", "ab", "*"], outside: ["A"] },
    Sample { shape: string(), inside: [`"a"`] },
    Sample { shape: flag(), inside: ["?0"] },
    Sample { shape: date(0, 10), inside: ["@5"], outside: ["@50"] },
    Sample { shape: byte_sequence(), inside: [":YQ==:"] },
    Sample { shape: display_string(), inside: [`%"a"`] },
  ]
}

fn nested_choice(shapes: [ValueShape]) -> ValueShape {
  cut = Sim.below(shapes.size)
  if cut == 0 { return choice(shapes) }
  choice([nested_choice(shapes[..cut]), nested_choice(shapes[cut..])])
}

type Outcome = written(Text) | refused(Problem)

fn outcome(text: Str, own: Sample, chosen: [ValueShape]) -> Outcome {
  if chosen.has(own.shape) {
    if own.inside.has(text) { :written(text) } else { :refused(:out_of_range(own.shape)) }
  } else if own == whole and chosen.has(fractional.shape) {
    if text == "500" { :refused(:out_of_range(fractional.shape)) } else { :written("{text}.0") }
  } else {
    :refused(:wrong_type(choice(chosen)))
  }
}

test "a choice's order and nesting change no outcome, wherever it stands" (_seed: u32) {
  samples = shuffled(one_of_each_type())
  chosen = samples[..1 + Sim.below(samples.size)].map(sample => sample.shape)
  value = nested_choice(chosen)
  fields = [optional("p", value)]
  member = item_or_inner_list(item(value), inner_list(value, fields))
  shape = DictionaryHeader([optional("n", item(flag(), fields))], free_keys: member)

  for place in ["k=_", "k=(_)", "k=();p=_", "n;p=_"] {
    column = (try place.find('_')) + 1
    for sample in samples {
      for text in sample.inside + sample.outside {
        line = place.replace("_", text)
        match outcome(text, sample, chosen) {
          :written(canonical) =>
            expect shape.write(shape.read(line)) == place.replace("_", canonical)
          :refused(problem) =>
            expect shape.read(line) fails error and error == at_column(column, problem)
        }
      }
    }
  }
}
