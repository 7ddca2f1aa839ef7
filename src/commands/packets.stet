// The label on a packet, as both commands take it.
import ../label
import ../pedigree { Pedigree, levels_of, max_levels }
import ../register { Register, only_lines_add_levels }
import ../varieties { Varieties }
import ./outcome { complain }

// The full form of a tree that was typed isn't too deep.
pub spec fn fits(known: Varieties, register: Register, tree: Pedigree) -> Bool {
  levels_of(register.full_form(known.tree_of(tree))) <= 4096
}

// Reads a label, or says why it can't. `place` tells the user which label that was.
pub fn read_label(known: Varieties, register: Register, place: Str, text: Str) -> Pedigree? {
  claim if result is some(tree) { label.read(text) == tree and fits(known, register, tree) }
  claim if result is none {
    label.read(text) fails
      or (not register.is_empty() and not fits(known, register, label.read(text)))
  }

  tree = label.read(text) catch e {
    complain("{place}: {e.explain(text)}")
    return none
  }

  proof only_lines_add_levels(register, known, tree)

  // With no named lines, the tree is its own full form, and reading it has checked its depth.
  if not register.is_empty() and levels_in_full(known, register, tree) > max_levels {
    complain("{place}: {label.Reason.too_deep.message()}")
    return none
  }

  tree
}

// The tree isn't renamed for this, since a label that may yet be rejected settles no spelling.
fn levels_in_full(known: Varieties, register: Register, tree: Pedigree) -> Size {
  claim result == levels_of(register.full_form(known.tree_of(tree)))

  match tree {
    :founder(name) => register.depth_of(:founder(known.look_up(name))).levels
    :cross(seed, pollen, _) =>
      1 + max(levels_in_full(known, register, seed), levels_in_full(known, register, pollen))
  }
}
