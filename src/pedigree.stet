// A plant's family tree.
import ./names

pub const max_levels = 4096  // A deeper tree is rejected, so that it can't overflow the stack.

// How many times a parent was used in a row. A larger number is surely a slip, such as a year.
pub type Dose = Int where 1 <= it <= 100

// A plain cross uses each parent once. In a backcross, the offspring is crossed again and again
// with one of them.
pub data Doses { seed: Dose = 1, pollen: Dose = 1 } where seed == 1 or pollen == 1

pub type Pedigree = founder(name: Text) | cross(seed: Pedigree, pollen: Pedigree, doses: Doses)

// How many crosses were made, one after another.
pub fn Doses.generations(self) -> Dose { max(@seed, @pollen) }

// The names in a tree, from left to right, with any repeats.
pub fn names_in(tree: Pedigree) -> List<Text> {
  claim every name: Text { result.has(name) == mentions(tree, name) }

  var found = List<Text>()
  add_names(edit found, tree)
  found
}

fn add_names(edit found: List<Text>, tree: Pedigree) {
  claim every name: Text {
    found.has(name) == ((old found).has(name) or mentions(tree, name))
  }

  match tree {
    :founder(name) => found.push(name)
    :cross(seed, pollen, _) => {
      add_names(edit found, seed)
      add_names(edit found, pollen)
    }
  }
}

pub spec fn mentions(tree: Pedigree, name: Text) -> Bool {
  match tree {
    :founder(own) => own == name
    :cross(seed, pollen, _) => mentions(seed, name) or mentions(pollen, name)
  }
}

// Repeats count, but stars don't.
pub spec fn name_count(tree: Pedigree) -> Int {
  claim result >= 1

  match tree {
    :founder(_) => 1
    :cross(seed, pollen, _) => name_count(seed) + name_count(pollen)
  }
}

// The longest run of crosses from a founder to this plant.
pub spec fn generations_of(tree: Pedigree) -> Int {
  claim result >= 0

  match tree {
    :founder(_) => 0
    :cross(seed, pollen, doses) =>
      max(generations_of(seed), generations_of(pollen)) + max(doses.seed, doses.pollen)
  }
}

// How many levels the tree has as it's drawn, so a star adds none.
pub spec fn levels_of(tree: Pedigree) -> Int {
  claim result >= 1

  match tree {
    :founder(_) => 1
    :cross(seed, pollen, _) => 1 + max(levels_of(seed), levels_of(pollen))
  }
}

pub fn is_deeper_than(tree: Pedigree, levels: Size) -> Bool {
  claim result == (levels_of(tree) > levels)

  if levels == 0 { return true }

  :cross(seed, pollen, _) = tree else return false
  is_deeper_than(seed, levels - 1) or is_deeper_than(pollen, levels - 1)
}

pub spec fn has_tidy_names(tree: Pedigree) -> Bool {
  match tree {
    :founder(name) => names.is_tidy(name)
    :cross(seed, pollen, _) => has_tidy_names(seed) and has_tidy_names(pollen)
  }
}

// What a pedigree means, for claims: a family tree with every cross spelled out, and no stars.
pub spec type Family = variety(name: Text) | offspring(seed: Family, pollen: Family)

pub spec fn family_of(tree: Pedigree) -> Family {
  match tree {
    :founder(name) => :variety(name)
    :cross(seed, pollen, doses) if doses.pollen == 1 =>
      seed_repeated(family_of(seed), family_of(pollen), doses.seed)
    :cross(seed, pollen, doses) => pollen_repeated(family_of(seed), family_of(pollen), doses.pollen)
  }
}

pub spec fn seed_repeated(seed: Family, pollen: Family, times: Int) -> Family {
  if times <= 0 { pollen } else { :offspring(seed, seed_repeated(seed, pollen, times - 1)) }
}

pub spec fn pollen_repeated(seed: Family, pollen: Family, times: Int) -> Family {
  if times <= 0 { seed } else { :offspring(pollen_repeated(seed, pollen, times - 1), pollen) }
}
