// Each founder's expected share of a plant.
//
// A parent gives half, so every share is a whole number of equal parts, where the plant has one
// part for each of its ancestors in the earliest generation. That makes the arithmetic exact.
part proofs/shares

import big { Nat, power }
import ./pedigree {
  Dose, Doses, Family, Pedigree, family_of, generations_of, levels_of, mentions, pollen_repeated,
  seed_repeated,
}
import ./register { Register }

// A founder's share is its parts over 2^generations. Founders are in the full form's order.
pub data Shares { generations: Size, parts: Map<Text, Nat> }

// How many of a plant's 2^generations ancestors, that far back, are of this variety. A founder's
// own ancestors all count as its variety.
pub spec fn ancestors(family: Family, name: Text, generations: Int) -> Int {
  match family {
    :variety(own) => if own == name { power(2, generations) } else { 0 }
    :offspring(seed, pollen) =>
      ancestors(seed, name, generations - 1) + ancestors(pollen, name, generations - 1)
  }
}

spec fn height(family: Family) -> Int {
  claim result >= 0

  match family {
    :variety(_) => 0
    :offspring(seed, pollen) => 1 + max(height(seed), height(pollen))
  }
}

spec fn parts_of(parts: Map<Text, Nat>, name: Text) -> Int {
  if parts.get(name) is some(found) { found.value() } else { 0 }
}

spec fn total(parts: Map<Text, Nat>) -> Int { parts.values().sum(found => found.value()) }

pub fn of(tree: Pedigree, register: Register) -> Shares {
  spec full = register.full_form(tree)

  // The shares total exactly one, and nobody is listed who has none.
  claim total(result.parts) == power(2, result.generations)
  claim every _, found in result.parts { found.value() > 0 }

  // Each variety's share is its share of the full form's ancestors, back beyond every cross.
  claim result.generations >= height(family_of(full))
  claim every name: Text {
    parts_of(result.parts, name) == ancestors(family_of(full), name, result.generations)
  }

  // A small tree never gets an enormous fraction.
  claim result.generations <= 100 * (levels_of(full) - 1)

  proof depth_covers_family(full)
  generations = register.depth_of(tree).generations
  ancestry = register.ancestry_of(tree)
  var parts = Map<Text, Nat>()
  for name in ancestry {
    invariant every _, found in parts { found.value() == 0 }
    invariant every whose: Whose { worth(parts, register, whose) == 0 }

    parts[name] = Nat.zero()  // This settles the founders' order.
  }

  add_parts(edit parts, register, tree, Nat.from_u64(1), generations)

  // Each named line hands its parts on to its parents, once it has them from all its offspring.
  for at, name in reverse ancestry {
    invariant every whose: Whose {
      worth(parts, register, whose) == count_in(full, whose, generations)
    }

    invariant every line: Text {
      if register.has(line) and parts_of(parts, line) != 0 { ancestry[..at].has(line) }
    }

    if register.pedigree_of(name) is some(own) {
      prove every whose: Whose {
        per_copy(register, name, whose)
          == count_in(register.full_form(own), whose, generations_of(register.full_form(own)))
      }

      copies = replace(edit parts[name], Nat.zero())
      add_parts(edit parts, register, own, copies, register.depth_of(own).generations)
    }
  }

  parts.retain((_, found) => not found.is_zero())
  prove every whose: Whose {
    worth(parts, register, whose) == count_in(full, whose, generations)
  }

  proof founders_stand_for_themselves(parts, register, :anyone)
  prove every name: Text {
    parts_of(parts, name) == count_in(full, :variety(name), generations)
  } by {
    founders_stand_for_themselves(parts, register, :variety(name))
  }

  Shares { generations, parts }
}

// Adds the ancestors, `generations` back, of so many `copies` of this plant. A founder that's
// nearer than that stands for all of its own ancestors. A named line is counted in copies of
// itself, each of which stands for its ancestors as far back as its own pedigree goes.
fn add_parts(
  edit parts: Map<Text, Nat>,
  register: Register,
  tree: Pedigree,
  copies: Nat,
  generations: Size,
) {
  spec full = register.full_form(tree)
  proved require generations >= generations_of(full)
  claim every whose: Whose {
    worth(parts, register, whose)
      == worth(old parts, register, whose) + copies.value() * count_in(full, whose, generations)
  }

  claim every name: Text {
    mentions(tree, name) or parts_of(parts, name) == parts_of(old parts, name)
  }

  match tree {
    :founder(name) => {
      further = generations - register.depth_of(tree).generations
      prove every whose: Whose {
        count_in(full, whose, generations) == power(2, further) * per_copy(register, name, whose)
      } by {
        name_counts_by_copies(register, name, whose, further)
      }

      earlier = parts.get(name) else Nat.zero()
      parts[name] = earlier.add(copies.shl(further))
    }
    :cross(seed, pollen, doses) => {
      left = generations - doses.generations()
      prove every whose: Whose {
        count_in(full, whose, generations)
          == (power(2, doses.seed) - 1) * count_in(register.full_form(seed), whose, left)
            + (power(2, doses.pollen) - 1) * count_in(register.full_form(pollen), whose, left)
      } by {
        cross_counts_by_doses(
          register.full_form(seed),
          register.full_form(pollen),
          doses,
          whose,
          left,
        )
      }

      add_parts(edit parts, register, seed, parent_copies(copies, doses.seed), left)
      add_parts(edit parts, register, pollen, parent_copies(copies, doses.pollen), left)
    }
  }
}

// Of the 2^n ancestors that are n crosses back, all but one are the parent that was used n times.
// So a parent counts 2^dose - 1 times, which is once for a dose of one.
fn parent_copies(copies: Nat, dose: Dose) -> Nat {
  claim result.value() == copies.value() * (power(2, dose) - 1)

  copies.shl(dose).checked_sub(copies) else panic("doubling doesn't make a number smaller")
}
