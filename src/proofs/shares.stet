// Why counting a repeated parent all at once gives the same shares as spelling out each cross.
part of shares

spec fn depth(tree: Pedigree) -> Int {
  claim result >= 0

  match tree {
    :founder(_) => 0
    :cross(seed, pollen, doses) => max(depth(seed), depth(pollen)) + max(doses.seed, doses.pollen)
  }
}

proof fn depth_covers_family(tree: Pedigree) {
  claim height(family_of(tree)) <= depth(tree)

  if tree is :cross(seed, pollen, doses) {
    depth_covers_family(seed)
    depth_covers_family(pollen)
    repeated_height(family_of(seed), family_of(pollen), max(doses.seed, doses.pollen))
  }
}

proof fn repeated_height(seed: Family, pollen: Family, times: Int) {
  require times >= 0
  claim height(seed_repeated(seed, pollen, times)) <= max(height(seed), height(pollen)) + times
  claim height(pollen_repeated(seed, pollen, times)) <= max(height(seed), height(pollen)) + times

  if times > 0 { repeated_height(seed, pollen, times - 1) }
}

// Beyond the earliest cross, each generation doubles every variety's count, so its share is fixed.
proof fn further_back(family: Family, name: Text, generations: Int, more: Int) {
  require generations >= height(family), more >= 0
  claim ancestors(family, name, generations + more)
    == power(2, more) * ancestors(family, name, generations)

  match family {
    :variety(_) => big.exponents_add(2, generations, more)
    :offspring(seed, pollen) => {
      further_back(seed, name, generations - 1, more)
      further_back(pollen, name, generations - 1, more)
    }
  }
}

proof fn seed_repeated_ancestors(seed: Family, pollen: Family, times: Int, name: Text, left: Int) {
  require times >= 0, left >= height(seed)
  claim ancestors(seed_repeated(seed, pollen, times), name, left + times)
    == (power(2, times) - 1) * ancestors(seed, name, left) + ancestors(pollen, name, left)

  if times > 0 {
    seed_repeated_ancestors(seed, pollen, times - 1, name, left)
    further_back(seed, name, left, times - 1)
  }
}

proof fn pollen_repeated_ancestors(
  seed: Family,
  pollen: Family,
  times: Int,
  name: Text,
  left: Int,
) {
  require times >= 0, left >= height(pollen)
  claim ancestors(pollen_repeated(seed, pollen, times), name, left + times)
    == ancestors(seed, name, left) + (power(2, times) - 1) * ancestors(pollen, name, left)

  if times > 0 {
    pollen_repeated_ancestors(seed, pollen, times - 1, name, left)
    further_back(pollen, name, left, times - 1)
  }
}
