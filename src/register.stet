// The register of named lines. In a pedigree, a named line stands where a founder would.
//
// A label's full form can double in size at each generation, so what's needed of a line is worked
// out once, from its parents', and not from its full form.
part proofs/register

import ./entries { Entry }
import ./mistakes { Mistake }
import ./names { key_of }
import ./pedigree { Pedigree, generations_of, levels_of, max_levels, mentions }
import ./varieties { Varieties }

// How far back a full form goes. A star adds generations, but no levels.
pub data Depth { levels: Size, generations: Size }

data NamedLine { tree: Pedigree, depth: Depth }

// Every name here is as it's printed, and so must those be in a tree that's looked up.
pub type Register { lines: Map<Text, NamedLine> }
  claim every _, line in @lines { is_measured(@lines, line) }

// Each named line's pedigree is in its place, as one whole parent, all the way down.
pub spec fn Register.full_form(self, tree: Pedigree) -> Pedigree {
  decreases @steps_back(tree)

  match tree {
    :founder(name) => if @lines.get(name) is some(line) { @full_form(line.tree) } else { tree }
    :cross(seed, pollen, doses) => :cross(@full_form(seed), @full_form(pollen), doses)
  }
}

pub spec fn Register.has(self, name: Text) -> Bool { @lines.has(name) }

pub spec fn Register.has_entry(self, entry: Entry, known: Varieties) -> Bool {
  known.has_met(:founder(entry.name))
    and known.has_met(entry.tree)
    and @lines.get(known.name_of(entry.name)) is some(line)
    and line.tree == known.tree_of(entry.tree)
}

// The register has these entries and no others, with synonyms applied on both sides of the =.
pub spec fn Register.has_just(self, listed: [Entry], known: Varieties) -> Bool {
  (every entry in listed { @has_entry(entry, known) }) and every name, _ in @lines {
    any entry in listed { known.name_of(entry.name) == name }
  }
}

pub fn Register.new() -> Register { Register { lines: Map() } }

pub fn Register.of(listed: [Entry], edit known: Varieties) -> Register {
  claim if succeeds { result.has_just(listed, known) }
  claim known.agrees_with(old known)
  claim if listed.is_empty() {
    succeeds and result.is_empty() and identical(known, old known)
  }

  named = entries.by_name(listed, edit known)
  var lines = Map<Text, NamedLine>()
  for name, _ in named {
    invariant is_built_from(lines, named)
    invariant every other, _ in named { _rest.has(other) or lines.has(other) }

    add_with_ancestors(edit lines, named, name)
  }

  Register { lines }
}

// Adds each line after its parents. A chain or a loop may be any length, so this doesn't recurse.
fn add_with_ancestors(edit lines: Map<Text, NamedLine>, named: Map<Text, Entry>, first: Text) {
  proved require is_built_from(lines, named)
  claim if succeeds { is_built_from(lines, named) and lines.has(first) }
  claim every name, _ in old lines { lines.has(name) }

  var pending: List<Text> = [first], begun = Set<Text>()
  while pending.pop() is some(name) {
    invariant is_built_from(lines, named)
    invariant lines.has(first) or pending.first() == first
    invariant every other, _ in old lines { lines.has(other) }

    if lines.has(name) { continue }

    entry = named[name]
    awaited = pedigree.names_in(entry.tree).filter(used => named.has(used) and not lines.has(used))
    if awaited.is_empty() {
      depth = depth_among(lines, entry.tree)
      if depth.levels > max_levels { fail Mistake { place: entry.place, problem: :too_deep } }
      prove every used: Text {
        if mentions(entry.tree, used) and named.has(used) { lines.has(used) }
      }

      spec before = lines
      lines[name] = NamedLine { tree: entry.tree, depth }
      prove every _, line in lines { is_measured(lines, line) } by {
        unused_line_changes_no_depth(before, lines, name, line.tree)
      }
    } else {
      // It has come up again before its parents are done, so one of its ancestors asked for it.
      if not begun.add(name) {
        fail Mistake { place: entry.place, problem: :own_ancestor(name) }
      }

      pending.push(name)
      pending.append(awaited)
    }
  }
}

pub fn Register.is_empty(self) -> Bool { @lines.is_empty() }

// This is none for a founder.
pub fn Register.pedigree_of(self, name: Text) -> read Pedigree? { @lines.get(name)?.tree }

pub fn Register.depth_of(self, tree: Pedigree) -> Depth {
  claim result.levels == levels_of(@full_form(tree))
  claim result.generations == generations_of(@full_form(tree))

  proof kept_depths_are_right(self, tree)
  depth_among(@lines, tree)
}

fn depth_among(lines: Map<Text, NamedLine>, tree: Pedigree) -> Depth {
  claim result.levels == levels_among(lines, tree)
  claim result.generations == generations_among(lines, tree)

  match tree {
    :founder(name) => lines.get(name)?.depth else Depth { levels: 1, generations: 0 }
    :cross(seed, pollen, doses) => {
      (left, right) = (depth_among(lines, seed), depth_among(lines, pollen))
      Depth {
        levels: max(left.levels, right.levels) + 1,
        generations: max(left.generations, right.generations) + doses.generations(),
      }
    }
  }
}

// Each name in a tree or behind its named lines, once. The founders are in the full form's order,
// and each line comes after all of its ancestors.
pub fn Register.ancestry_of(self, tree: Pedigree) -> List<Text> {
  claim are_all_in(tree, result) and @has_parents_first(result)

  var found = Set<Text>()
  @add_ancestry(edit found, tree)
  found.into_list()
}

pub spec fn are_all_in(tree: Pedigree, listed: [Text]) -> Bool {
  every name: Text {
    if mentions(tree, name) { listed.has(name) }
  }
}

pub spec fn Register.has_parents_first(self, listed: [Text]) -> Bool {
  every at, name in listed {
    if @lines.get(name) is some(line) { are_all_in(line.tree, listed[..at]) }
  }
}

fn Register.add_ancestry(self, edit found: Set<Text>, tree: Pedigree) {
  proved require @has_parents_first(found.keys())
  claim are_all_in(tree, found.keys()) and @has_parents_first(found.keys())
  claim (old found).keys().is_prefix_of(found.keys())

  match tree {
    :founder(name) => if not found.has(name) {
      if @pedigree_of(name) is some(own) { @add_ancestry(edit found, own) }
      found.add(name)
    }
    :cross(seed, pollen, _) => {
      @add_ancestry(edit found, seed)
      @add_ancestry(edit found, pollen)
    }
  }
}

// Returns a tree's full form. Each name in it takes one from `room`, and if that runs out, this
// gives up at once.
pub fn Register.spelled_out(self, tree: Pedigree, edit room: Size) -> Pedigree? {
  spec needed = pedigree.name_count(@full_form(tree))
  claim (result is none) == (needed > old room)
  claim if result is some(full) { full == @full_form(tree) and room == old room - needed }

  match tree {
    :founder(name) => {
      if @pedigree_of(name) is some(own) { return @spelled_out(own, edit room) }
      if room == 0 { return none }

      room -= 1
      tree
    }
    :cross(seed, pollen, doses) => {
      full_seed = try @spelled_out(seed, edit room)
      full_pollen = try @spelled_out(pollen, edit room)
      Pedigree.cross(full_seed, full_pollen, doses)
    }
  }
}

// If each of a chain of entries uses the next one's line, under any of its names, the chain never
// comes back to the line that it began with.
pub proof fn no_line_is_its_own_ancestor(register: Register, known: Varieties, chain: [Entry]) {
  require chain.size >= 2, every entry in chain { register.has_entry(entry, known) }
  require every i in 1..chain.size { known.is_used_in(chain[i - 1].tree, chain[i].name) }
  claim known.variety_of(chain[0].name) != known.variety_of(chain[chain.size - 1].name)

  ancestor_is_shallower(register, known, chain)
}

pub proof fn empty_register_changes_nothing(register: Register, tree: Pedigree) {
  require register.is_empty()
  claim register.full_form(tree) == tree
}

pub proof fn no_line_is_too_deep(register: Register, name: Text) {
  claim levels_of(register.full_form(:founder(name))) <= 4096

  kept_depths_are_right(register, :founder(name))
}

// The names that later labels bring change nothing about the register.
pub proof fn entries_stay(register: Register, listed: [Entry], known: Varieties, later: Varieties) {
  require register.has_just(listed, known), later.keeps_names_of(known)
  claim register.has_just(listed, later)

  prove every entry in listed { register.has_entry(entry, later) } by {
    varieties.settled_tree_stays(known, later, entry.tree)
  }
}

// The trees differ at most in how a name is spelled, as in its case.
pub spec fn are_alike(a: Pedigree, b: Pedigree) -> Bool {
  match a {
    :founder(name) => b is :founder(other) and key_of(name) == key_of(other)
    :cross(seed, pollen, doses) => b is :cross(left, right, stars)
      and are_alike(seed, left)
      and are_alike(pollen, right)
      and doses == stars
  }
}

// Each entry is one of the others, though it may be in another place.
pub spec fn are_among(listed: [Entry], others: [Entry]) -> Bool {
  every entry in listed {
    any other in others { other.name == entry.name and other.tree == entry.tree }
  }
}

// What a run has, once it has read its register.
pub spec data Run { listed: List<Entry>, known: Varieties, register: Register }

// Two runs with the same synonyms and entries, in any order, give a label the same full form.
pub proof fn order_is_ignored(a: Run, b: Run, tree: Pedigree) {
  require a.register.has_just(a.listed, a.known), b.register.has_just(b.listed, b.known)
  require are_among(a.listed, b.listed), are_among(b.listed, a.listed)
  require every name: Text { a.known.variety_of(name) == b.known.variety_of(name) }
  require a.known.has_met(tree), b.known.has_met(tree)
  decreases a.register.steps_back(a.known.tree_of(tree))
  claim are_alike(
    a.register.full_form(a.known.tree_of(tree)),
    b.register.full_form(b.known.tree_of(tree)),
  )

  match tree {
    :founder(name) => {
      prove every entry in a.listed + b.listed {
        (a.known.name_of(entry.name) == a.known.name_of(name))
          == (b.known.name_of(entry.name) == b.known.name_of(name))
      } by {
        varieties.one_variety_is_one_founder(a.known, entry.name, name)
        varieties.one_variety_is_one_founder(b.known, entry.name, name)
      }

      if a.listed.first_where(entry => a.known.name_of(entry.name) == a.known.name_of(name))
          is some(own) {
        order_is_ignored(a, b, own.tree)
      }
    }
    :cross(seed, pollen, _) => {
      order_is_ignored(a, b, seed)
      order_is_ignored(a, b, pollen)
    }
  }
}
