import ./label
import ./samples { register_of }

test "a line is as deep as its full form, wherever its parents' entries are" {
  texts = ["X = A*3/B", "Y = X/C", "Z = X/Y"]
  (first, second, third) = each((0, 1, 2), (0, 2, 1), (1, 0, 2), (1, 2, 0), (2, 0, 1), (2, 1, 0))
  lines = register_of([texts[first], texts[second], texts[third]])
  expect lines.depth_of(label.read("A")) == Depth { levels: 1, generations: 0 }
  expect lines.depth_of(label.read("X")) == Depth { levels: 2, generations: 3 }
  expect lines.depth_of(label.read("Z/2*A")) == Depth { levels: 5, generations: 7 }
}

test "a line that only descends from a loop isn't blamed for it" {
  expect register_of(["X = Y/A", "Y = A/Z", "Z = Y/B"]) fails Mistake {
    place: "line 2",
    problem: :own_ancestor("Y"),
  }
}

type Letter = a | b | c | d | e | f | g

fn ancestors_of(letter: Letter, parents: Map<Letter, (Letter, Letter)>) -> Set<Letter> {
  var found = Set<Letter>()
  for _ in Letter.all {
    for child, (seed, pollen) in parents {
      if child == letter or found.has(child) { found.extend([seed, pollen]) }
    }
  }

  found
}

test "a register is refused just when it has a loop, and the line that's named is in one" (
  parents: Map<Letter, (Letter, Letter)>,
) {
  texts = parents.map((child, (seed, pollen)) => "{child.name} = {seed.name}/{pollen.name}")
  looped = parents.keys().filter(child => ancestors_of(child, parents).has(child))
  _ = register_of(texts) catch Mistake(mistake) {
    expect mistake.problem is :own_ancestor(name) and looped.any(child => child.name == name)
    return
  }

  expect looped.is_empty()
}

fn chain(crosses: Int) -> List<Text> { List.filled_by(crosses, i => "L{i + 1} = L{i}/A") }

test "an entry's full form may be 4,096 levels deep" {
  expect register_of(chain(4095)).depth_of(:founder("L4095")).levels == 4096
  expect register_of(chain(4097)) fails Mistake { place: "line 4096", problem: :too_deep }
}
