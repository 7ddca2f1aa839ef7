// Each founder's expected share of a plant.
//
// A parent gives half, so every share is a whole number of equal parts, where the plant has one
// part for each of its ancestors in the earliest generation. That makes the arithmetic exact.
part proofs/shares

import big { Nat, power }
import ./pedigree { Dose, Family, Pedigree, family_of, pollen_repeated, seed_repeated }
import ./register { Register }

// A founder's share is its parts over 2^generations. Founders are in the full form's order.
pub data Shares { generations: Size, parts: Map<Text, Nat> }

// How many of a plant's 2^generations ancestors, that far back, are of this variety. A founder's
// own ancestors all count as its variety.
pub spec fn ancestors(family: Family, name: Text, generations: Int) -> Int {
  match family {
    :variety(own) => if own == name { power(2, generations) } else { 0 }
    :offspring(seed, pollen) =>
      ancestors(seed, name, generations - 1) + ancestors(pollen, name, generations - 1)
  }
}

spec fn height(family: Family) -> Int {
  claim result >= 0

  match family {
    :variety(_) => 0
    :offspring(seed, pollen) => 1 + max(height(seed), height(pollen))
  }
}

spec fn parts_of(parts: Map<Text, Nat>, name: Text) -> Int {
  if parts.get(name) is some(found) { found.value() } else { 0 }
}

spec fn total(parts: Map<Text, Nat>) -> Int { parts.values().sum(found => found.value()) }

pub fn of(tree: Pedigree, register: Register) -> Shares {
  // The shares total exactly one, and nobody is listed who has none.
  claim total(result.parts) == power(2, result.generations)
  claim every _, found in result.parts { found.value() > 0 }

  // Each variety's share is its share of the ancestors, back beyond every cross.
  claim result.generations >= height(family_of(tree))
  claim every name: Text {
    parts_of(result.parts, name) == ancestors(family_of(tree), name, result.generations)
  }

  // A small tree never gets an enormous fraction.
  claim result.generations <= 100 * (pedigree.levels_of(tree) - 1)

  proof depth_covers_family(tree)
  generations = register.depth_of(tree).generations
  ancestry = register.ancestry_of(tree)
  var parts = Map<Text, Nat>()
  for name in ancestry { parts[name] = Nat.zero() }  // This settles the founders' order.
  add_parts(edit parts, register, tree, Nat.from_u64(1), generations)

  // Each named line hands its parts on to its parents, once it has them from all its offspring.
  for name in reverse ancestry {
    if register.pedigree_of(name) is some(own) {
      copies = replace(edit parts[name], Nat.zero())
      add_parts(edit parts, register, own, copies, register.depth_of(own).generations)
    }
  }

  parts.retain((_, found) => not found.is_zero())
  Shares { generations, parts }
}

// Adds the ancestors, `generations` back, of so many `copies` of this plant. A founder that's
// nearer than that stands for all of its own ancestors. A named line is counted in copies of
// itself, each of which stands for its ancestors as far back as its own pedigree goes.
fn add_parts(
  edit parts: Map<Text, Nat>,
  register: Register,
  tree: Pedigree,
  copies: Nat,
  generations: Size,
) {
  proved require generations >= depth(tree)
  proved require copies.value() > 0
  proved require every _, found in parts { found.value() > 0 }
  claim every _, found in parts { found.value() > 0 }
  claim total(parts) == total(old parts) + copies.value() * power(2, generations)
  claim every name: Text {
    parts_of(parts, name)
      == parts_of(old parts, name) + copies.value() * ancestors(family_of(tree), name, generations)
  }

  match tree {
    :founder(name) => {
      earlier = parts.get(name) else Nat.zero()
      parts[name] = earlier.add(copies.shl(generations - register.depth_of(tree).generations))
    }
    :cross(seed, pollen, doses) => {
      left = generations - doses.generations()
      proof big.exponents_add(2, doses.generations(), left)
      prove every name: Text {
        ancestors(family_of(tree), name, generations)
          == (power(2, doses.seed) - 1) * ancestors(family_of(seed), name, left)
            + (power(2, doses.pollen) - 1) * ancestors(family_of(pollen), name, left)
      } by {
        // What's left reaches beyond every cross in both parents.
        depth_covers_family(seed)
        depth_covers_family(pollen)  // The same holds on this side.
        seed_repeated_ancestors(family_of(seed), family_of(pollen), doses.seed, name, left)
        pollen_repeated_ancestors(family_of(seed), family_of(pollen), doses.pollen, name, left)
      }

      add_parts(edit parts, register, seed, parent_copies(copies, doses.seed), left)
      add_parts(edit parts, register, pollen, parent_copies(copies, doses.pollen), left)
    }
  }
}

// Of the 2^n ancestors that are n crosses back, all but one are the parent that was used n times.
// So a parent counts 2^dose - 1 times, which is once for a dose of one.
fn parent_copies(copies: Nat, dose: Dose) -> Nat {
  claim result.value() == copies.value() * (power(2, dose) - 1)

  copies.shl(dose).checked_sub(copies) else panic("doubling doesn't make a number smaller")
}
