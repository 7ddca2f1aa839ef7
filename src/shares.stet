// Each founder's expected share of a plant.
//
// A parent gives half, so every share is a whole number of equal parts, where the plant has one
// part for each of its ancestors in the earliest generation. That makes the arithmetic exact.
import big { Nat }
import ./pedigree { Dose, Pedigree }

// A founder's share is its parts over 2^generations. Founders are in the label's order.
pub data Shares { generations: Size, parts: Map<Text, Nat> }

pub fn of(tree: Pedigree) -> Shares {
  generations = generations_of(tree)
  var parts = Map<Text, Nat>()
  add_parts(edit parts, tree, Nat.from_u64(1), generations)
  Shares { generations, parts }
}

// The longest run of crosses from a founder to this plant.
fn generations_of(tree: Pedigree) -> Size {
  match tree {
    :founder(_) => 0
    :cross(seed, pollen, doses) =>
      max(generations_of(seed), generations_of(pollen)) + doses.generations()
  }
}

// Adds the ancestors, `generations` back, of so many `copies` of this plant. A founder that's
// nearer than that stands for all of its own ancestors.
fn add_parts(edit parts: Map<Text, Nat>, tree: Pedigree, copies: Nat, generations: Size) {
  match tree {
    :founder(name) => {
      earlier = parts.get(name) else Nat.zero()
      parts[name] = earlier.add(copies.shl(generations))
    }
    :cross(seed, pollen, doses) => {
      left = generations - doses.generations()
      add_parts(edit parts, seed, parent_copies(copies, doses.seed), left)
      add_parts(edit parts, pollen, parent_copies(copies, doses.pollen), left)
    }
  }
}

// Of the 2^n ancestors that are n crosses back, all but one are the parent that was used n times.
// So a parent counts 2^dose - 1 times, which is once for a dose of one.
fn parent_copies(copies: Nat, dose: Dose) -> Nat {
  copies.shl(dose).checked_sub(copies) else panic("doubling doesn't make a number smaller")
}
