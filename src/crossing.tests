import ./samples { Sample }

fn crossed(seed: Str, pollen: Str) -> Text {
  label.write(cross(label.read(seed), label.read(pollen)))
}

test "the new cross outranks both parents, with the seed parent on the left" {
  expect crossed("A", "B") == "A/B"
  expect crossed("B", "A") == "B/A"
  expect crossed("A", "A") == "A/A"
  expect crossed("A/B", "C") == "A/B//C"
  expect crossed("C", "A/B") == "C//A/B"
  expect crossed("A/B", "C/D//E") == "A/B/3/C/D//E"
  expect crossed("A*3/B", "2 Tone/2*C") == "A*3/B//2 Tone/2*C"
}

test "a cross back to a parent in the same role gets a star" {
  expect crossed("A", "A/B") == "A*2/B"
  expect crossed("A/B", "B") == "A/2*B"
  expect crossed("A", each("A*2/B", "A//A/B")) == "A*3/B"
  expect crossed("A/B", "A/B//C") == "A/B*2//C"
  expect crossed("C//A/2*B", "A/B//B") == "C//2*A/2*B"
}

test "a parent that changes its role gets no star" {
  expect crossed("A/B", "A") == "A/B//A"
  expect crossed("B", "A/B") == "B//A/B"
  expect crossed("A*2/B", "B") == "A*2/B//B"
  expect crossed("A", "A/2*B") == "A//A/2*B"
  expect crossed("B/A", "A/B//C") == "B/A/3/A/B//C"
}

test "where two runs share a cross, a star that was typed is kept" {
  expect crossed("A//2*A/B", "A/B") == "A//3*A/B"
  expect crossed("A*2/B//A/B", "A/B") == "A*2/B//2*A/B"
  expect is_same_family(label.read("A//3*A/B"), label.read("A*2/B//2*A/B"))
}

expect crossed("A", "A*100/B") == "A//A*100/B"
expect crossed("A", "A//A*100/B") == "A*2//A*100/B"

// Spells out the last cross of a tree, and returns its seed parent and its pollen parent.
fn parents(tree: Pedigree) -> (Pedigree, Pedigree)? {
  :cross(seed, pollen, doses) = tree else return none
  if doses.seed > 1 {
    return (seed, :cross(seed, pollen, Doses { seed: doses.seed - 1 }))
  }

  if doses.pollen > 1 {
    return (:cross(seed, pollen, Doses { pollen: doses.pollen - 1 }), pollen)
  }

  (seed, pollen)
}

fn is_same_family(a: Pedigree, b: Pedigree) -> Bool {
  if a == b { return true }

  (some(of_a), some(of_b)) = (parents(a), parents(b)) else return false
  is_same_family(of_a.0, of_b.0) and is_same_family(of_a.1, of_b.1)
}

// Unrelated samples seldom make a backcross, so a packet may be crossed with its own parent.
type Partner = stranger(Sample) | own_seed_parent | own_pollen_parent

test "a new label reads back as its two packets, and unlike its reverse" (
  sample: Sample,
  partner: Partner,
) {
  packet = sample.tree()
  other = match partner {
    :stranger(stranger) => stranger.tree()
    :own_seed_parent => parents(packet)?.0 else packet
    :own_pollen_parent => parents(packet)?.1 else packet
  }

  (seed, pollen) = if each(false, true) { (packet, other) } else { (other, packet) }
  written = label.write(cross(seed, pollen))
  (left, right) = parents(label.read(written)) else panic("{written} isn't a cross")
  expect is_same_family(left, seed) and is_same_family(right, pollen)
  expect is_same_family(seed, pollen) or written != label.write(cross(pollen, seed))
}

type Star = Int where 1 <= it <= 100

test "long runs of backcrosses keep every cross, with no star above 100" (
  first: Star,
  second: Star,
) {
  (seed, pollen) = each(("A", "A*{second}//A*{first}/B"), ("B/{first}*A//{second}*A", "A"))
  written = crossed(seed, pollen)
  expect written.split_in(ascii_set("/*")).filter_map(part => part.to_int()).all(n => n <= 100)

  var tree = label.read(written)
  for _ in 0..=first + second {
    (left, right) = parents(tree) else panic("{written} has too few crosses")
    (repeated, rest) = if seed == "A" { (left, right) } else { (right, left) }
    expect repeated == :founder("A")
    tree = rest
  }

  expect tree == :founder("B")
}
