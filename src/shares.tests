import ./label
import ./samples { Sample, register_of }

fn counted(text: Str, entries: [Text] = []) -> Text {
  shares = of(label.read(text), register_of(entries))
  listed = shares.parts.map((name, parts) => "{name} {parts}").join(", ")
  "{listed} of 2^{shares.generations}"
}

test "each parent gives half" {
  expect counted("A") == "A 1 of 2^0"
  expect counted("A/B//C") == "A 1, B 1, C 2 of 2^2"
  expect counted("A/B//C/A") == "A 2, B 1, C 1 of 2^2"
  expect counted("A/A") == "A 2 of 2^1"
}

test "each cross back halves what's left of the other parent" {
  expect counted(each("A*2/B", "A//A/B")) == "A 3, B 1 of 2^2"
  expect counted("A/3*B") == "A 1, B 7 of 2^3"
  expect counted("A/B*2//C") == "A 3, B 3, C 2 of 2^3"
  expect counted("A*70/B") == "A 1180591620717411303423, B 1 of 2^70"
}

test "a named line gives its share to its own founders, in the full form's order" {
  entries: List<Text> = ["Y = X*2/C", "X = A/B", "Unused = D/E"]
  expect counted("X", entries) == "A 1, B 1 of 2^1"
  expect counted("X/B", entries) == "A 1, B 3 of 2^2"
  expect counted("X//C/D", entries) == "A 1, B 1, C 1, D 1 of 2^2"
  expect counted("Y", entries) == "A 3, B 3, C 2 of 2^3"
  expect counted(each("X/Y", "Y/X"), entries) == "A 7, B 7, C 2 of 2^4"
}

// The model makes every cross one at a time, and takes the average of the two parents' shares.
data Fraction { above: Nat, below: Nat }

fn average(a: Fraction, b: Fraction) -> Fraction {
  Fraction {
    above: a.above.mul(b.below).add(b.above.mul(a.below)),
    below: a.below.mul(b.below).mul(Nat.from_u64(2)),
  }
}

fn model_share(sample: Sample, name: Str) -> Fraction {
  match sample {
    :founder(variety) => Fraction {
      above: Nat.from_u64(if variety.text == name { 1 } else { 0 }),
      below: Nat.from_u64(1),
    }
    :seed_repeated(repeated, other, times) | :pollen_repeated(other, repeated, times) => {
      parent = model_share(repeated, name)
      var offspring = model_share(other, name)
      for _ in 0..times { offspring = average(offspring, parent) }
      offspring
    }
  }
}

test "shares match a model that makes one cross at a time" (sample: Sample) {
  shares = of(sample.tree(), Register())
  whole = Nat.from_u64(1).shl(shares.generations)
  for variety in samples.Variety.all {
    expected = model_share(sample, variety.text)
    parts = shares.parts.get(variety.text) else Nat.zero()
    expect parts.mul(expected.below) == expected.above.mul(whole)
    expect shares.parts.has(variety.text) == not expected.above.is_zero()
  }
}
