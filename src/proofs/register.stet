// Why the depth that's kept for each line is that of its full form.
part of register

// These take each named line's depth on trust.
spec fn levels_among(lines: Map<Text, NamedLine>, tree: Pedigree) -> Int {
  claim result >= 0

  match tree {
    :founder(name) => if lines.get(name) is some(line) { line.depth.levels } else { 1 }
    :cross(seed, pollen, _) => 1 + max(levels_among(lines, seed), levels_among(lines, pollen))
  }
}

spec fn generations_among(lines: Map<Text, NamedLine>, tree: Pedigree) -> Int {
  match tree {
    :founder(name) => if lines.get(name) is some(line) { line.depth.generations } else { 0 }
    :cross(seed, pollen, doses) => max(
      generations_among(lines, seed),
      generations_among(lines, pollen),
    ) + max(doses.seed, doses.pollen)
  }
}

spec fn is_measured(lines: Map<Text, NamedLine>, line: NamedLine) -> Bool {
  line.tree is :cross(_, _, _)
    and line.depth.levels == levels_among(lines, line.tree)
    and line.depth.generations == generations_among(lines, line.tree)
    and line.depth.levels <= 4096
}

// This gets smaller at each step from a cross to a parent, or from a line to its pedigree.
spec fn Register.steps_back(self, tree: Pedigree) -> Int {
  2 * levels_among(@lines, tree) + if tree is :founder(_) { 1 } else { 0 }
}

// Each line so far is as its entry gives it, and was added after every line that it uses.
spec fn is_built_from(lines: Map<Text, NamedLine>, named: Map<Text, Entry>) -> Bool {
  every name, line in lines {
    is_measured(lines, line)
      and named.get(name) is some(entry)
      and entry.tree == line.tree
      and every used: Text {
        if mentions(line.tree, used) and named.has(used) { lines.has(used) }
      }
  }
}

proof fn unused_line_changes_no_depth(
  before: Map<Text, NamedLine>,
  after: Map<Text, NamedLine>,
  added: Text,
  tree: Pedigree,
) {
  require not mentions(tree, added)
  require every other: Text { other == added or after.get(other) == before.get(other) }
  claim levels_among(after, tree) == levels_among(before, tree)
  claim generations_among(after, tree) == generations_among(before, tree)

  if tree is :cross(seed, pollen, _) {
    unused_line_changes_no_depth(before, after, added, seed)
    unused_line_changes_no_depth(before, after, added, pollen)
  }
}

proof fn kept_depths_are_right(register: Register, tree: Pedigree) {
  decreases register.steps_back(tree)
  claim levels_among(register.lines, tree) == levels_of(register.full_form(tree))
  claim generations_among(register.lines, tree) == generations_of(register.full_form(tree))

  match tree {
    :founder(name) => if register.lines.get(name) is some(line) {
      kept_depths_are_right(register, line.tree)
    }
    :cross(seed, pollen, _) => {
      kept_depths_are_right(register, seed)
      kept_depths_are_right(register, pollen)
    }
  }
}

proof fn parent_is_shallower(register: Register, known: Varieties, tree: Pedigree, name: Text) {
  require known.has_met(tree), known.has_met(:founder(name)), known.is_used_in(tree, name)
  claim levels_among(register.lines, :founder(known.name_of(name)))
      + (if tree is :founder(_) { 0 } else { 1 })
    <= levels_among(register.lines, known.tree_of(tree))

  match tree {
    :founder(used) => varieties.one_variety_is_one_founder(known, used, name)
    :cross(seed, pollen, _) => {
      if known.is_used_in(seed, name) { parent_is_shallower(register, known, seed, name) }
      if known.is_used_in(pollen, name) { parent_is_shallower(register, known, pollen, name) }
    }
  }
}

proof fn ancestor_is_shallower(register: Register, known: Varieties, chain: [Entry]) {
  require chain.size >= 1, every entry in chain { register.has_entry(entry, known) }
  require every i in 1..chain.size { known.is_used_in(chain[i - 1].tree, chain[i].name) }
  claim levels_among(register.lines, :founder(known.name_of(chain[chain.size - 1].name)))
      + chain.size
      - 1
    <= levels_among(register.lines, :founder(known.name_of(chain[0].name)))

  if chain.size > 1 {
    ancestor_is_shallower(register, known, chain[..chain.size - 1])
    parent_is_shallower(register, known, chain[chain.size - 2].tree, chain[chain.size - 1].name)
  }
}

pub proof fn only_lines_add_levels(register: Register, known: Varieties, tree: Pedigree) {
  spec levels = levels_of(register.full_form(known.tree_of(tree)))
  claim levels >= levels_of(tree) and if register.is_empty() { levels == levels_of(tree) }

  if tree is :cross(seed, pollen, _) {
    only_lines_add_levels(register, known, seed)
    only_lines_add_levels(register, known, pollen)
  }
}
