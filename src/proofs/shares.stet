// Why counting a repeated parent or a named line all at once gives the same shares as spelling out
// each cross.
part of shares

proof fn depth_covers_family(tree: Pedigree) {
  claim height(family_of(tree)) <= generations_of(tree) <= 100 * (levels_of(tree) - 1)

  if tree is :cross(seed, pollen, doses) {
    depth_covers_family(seed)
    depth_covers_family(pollen)
    repeated_height(family_of(seed), family_of(pollen), max(doses.seed, doses.pollen))
  }
}

proof fn repeated_height(seed: Family, pollen: Family, times: Int) {
  require times >= 0
  claim height(seed_repeated(seed, pollen, times)) <= max(height(seed), height(pollen)) + times
  claim height(pollen_repeated(seed, pollen, times)) <= max(height(seed), height(pollen)) + times

  if times > 0 { repeated_height(seed, pollen, times - 1) }
}

// Beyond the earliest cross, each generation doubles every variety's count, so its share is fixed.
proof fn further_back(family: Family, name: Text, generations: Int, more: Int) {
  require generations >= height(family), more >= 0
  claim ancestors(family, name, generations + more)
    == power(2, more) * ancestors(family, name, generations)

  match family {
    :variety(_) => big.exponents_add(2, generations, more)
    :offspring(seed, pollen) => {
      further_back(seed, name, generations - 1, more)
      further_back(pollen, name, generations - 1, more)
    }
  }
}

proof fn seed_repeated_ancestors(seed: Family, pollen: Family, times: Int, name: Text, left: Int) {
  require times >= 0, left >= height(seed)
  claim ancestors(seed_repeated(seed, pollen, times), name, left + times)
    == (power(2, times) - 1) * ancestors(seed, name, left) + ancestors(pollen, name, left)

  if times > 0 {
    seed_repeated_ancestors(seed, pollen, times - 1, name, left)
    further_back(seed, name, left, times - 1)
  }
}

proof fn pollen_repeated_ancestors(
  seed: Family,
  pollen: Family,
  times: Int,
  name: Text,
  left: Int,
) {
  require times >= 0, left >= height(pollen)
  claim ancestors(pollen_repeated(seed, pollen, times), name, left + times)
    == ancestors(seed, name, left) + (power(2, times) - 1) * ancestors(pollen, name, left)

  if times > 0 {
    pollen_repeated_ancestors(seed, pollen, times - 1, name, left)
    further_back(pollen, name, left, times - 1)
  }
}

// Whose ancestors are being counted.
spec type Whose = anyone | variety(name: Text)

spec fn count_in(full: Pedigree, whose: Whose, generations: Int) -> Int {
  match whose {
    :anyone => power(2, generations)
    :variety(name) => ancestors(family_of(full), name, generations)
  }
}

// The ancestors that one copy of a founder or a named line stands for.
spec fn per_copy(register: Register, name: Text, whose: Whose) -> Int {
  opaque

  full = register.full_form(:founder(name))
  count_in(full, whose, generations_of(full))
}

// The ancestors that all of the parts stand for. Handing on a line's parts doesn't change this.
spec fn worth(parts: Map<Text, Nat>, register: Register, whose: Whose) -> Int {
  parts.entry_list().sum(entry => entry.value.value() * per_copy(register, entry.key, whose))
}

proof fn name_counts_by_copies(register: Register, name: Text, whose: Whose, more: Int) {
  require more >= 0

  spec full = register.full_form(:founder(name))
  claim count_in(full, whose, generations_of(full) + more)
    == power(2, more) * per_copy(register, name, whose)

  depth_covers_family(full)
  match whose {
    :anyone => big.exponents_add(2, generations_of(full), more)
    :variety(own) => further_back(family_of(full), own, generations_of(full), more)
  }
}

proof fn cross_counts_by_doses(
  seed: Pedigree,
  pollen: Pedigree,
  doses: Doses,
  whose: Whose,
  left: Int,
) {
  require left >= generations_of(seed), left >= generations_of(pollen)
  claim count_in(:cross(seed, pollen, doses), whose, left + doses.generations())
    == (power(2, doses.seed) - 1) * count_in(seed, whose, left)
      + (power(2, doses.pollen) - 1) * count_in(pollen, whose, left)

  match whose {
    :anyone => big.exponents_add(2, doses.generations(), left)
    :variety(name) => {
      // What's left reaches beyond every cross in both parents.
      depth_covers_family(seed)
      depth_covers_family(pollen)  // The same holds on this side.
      seed_repeated_ancestors(family_of(seed), family_of(pollen), doses.seed, name, left)
      pollen_repeated_ancestors(family_of(seed), family_of(pollen), doses.pollen, name, left)
    }
  }
}

proof fn founders_stand_for_themselves(parts: Map<Text, Nat>, register: Register, whose: Whose) {
  require every name, _ in parts { not register.has(name) }
  claim worth(parts, register, whose)
    == if whose is :variety(name) { parts_of(parts, name) } else { total(parts) }

  if whose is :variety(name) {
    prove every entry in parts.entry_list() {
      per_copy(register, entry.key, whose) == if entry.key == name { 1 } else { 0 }
    }
  }
}
