// The register of named lines. In a pedigree, a named line stands where a founder would.
//
// A label's full form can double in size at each generation, so what's needed of a line is worked
// out once, from its parents', and not from its full form.
import ./entries { Entry, Mistake }
import ./pedigree { Pedigree, max_levels }
import ./varieties { Varieties }

// How far back a full form goes. A star adds generations, but no levels.
pub data Depth { levels: Size, generations: Size }

data Line { tree: Pedigree, depth: Depth }

// Every name here is as it's printed, and so must those be in a tree that's looked up.
pub type Register { lines: Map<Text, Line> }

pub fn Register.new() -> Register { Register { lines: Map() } }

pub fn Register.of(listed: [Entry], edit known: Varieties) -> Register {
  named = entries.by_name(listed, edit known)
  var lines = Map<Text, Line>()
  for name, _ in named { add_with_ancestors(edit lines, named, name) }
  Register { lines }
}

// Adds each line after its parents. A chain or a loop may be any length, so this doesn't recurse.
fn add_with_ancestors(edit lines: Map<Text, Line>, named: Map<Text, Entry>, first: Text) {
  var pending: List<Text> = [first], begun = Set<Text>()
  while pending.pop() is some(name) {
    if lines.has(name) { continue }

    entry = named[name]
    awaited = pedigree.names_in(entry.tree).filter(used => named.has(used) and not lines.has(used))
    if awaited.is_empty() {
      depth = depth_among(lines, entry.tree)
      if depth.levels > max_levels { fail Mistake { place: entry.place, problem: :too_deep } }
      lines[name] = Line { tree: entry.tree, depth }
    } else {
      // It has come up again before its parents are done, so one of its ancestors asked for it.
      if not begun.add(name) {
        fail Mistake { place: entry.place, problem: :own_ancestor(name) }
      }

      pending.push(name)
      pending.append(awaited)
    }
  }
}

pub fn Register.is_empty(self) -> Bool { @lines.is_empty() }

// This is none for a founder.
pub fn Register.pedigree_of(self, name: Text) -> read Pedigree? { @lines.get(name)?.tree }

pub fn Register.depth_of(self, tree: Pedigree) -> Depth { depth_among(@lines, tree) }

fn depth_among(lines: Map<Text, Line>, tree: Pedigree) -> Depth {
  match tree {
    :founder(name) => lines.get(name)?.depth else Depth { levels: 1, generations: 0 }
    :cross(seed, pollen, doses) => {
      (left, right) = (depth_among(lines, seed), depth_among(lines, pollen))
      Depth {
        levels: max(left.levels, right.levels) + 1,
        generations: max(left.generations, right.generations) + doses.generations(),
      }
    }
  }
}

// Each name in a tree or behind its named lines, once. The founders are in the full form's order,
// and each line comes after all of its ancestors.
pub fn Register.ancestry_of(self, tree: Pedigree) -> List<Text> {
  var found = Set<Text>()
  @add_ancestry(edit found, tree)
  found.into_list()
}

fn Register.add_ancestry(self, edit found: Set<Text>, tree: Pedigree) {
  match tree {
    :founder(name) => if not found.has(name) {
      if @pedigree_of(name) is some(own) { @add_ancestry(edit found, own) }
      found.add(name)
    }
    :cross(seed, pollen, _) => {
      @add_ancestry(edit found, seed)
      @add_ancestry(edit found, pollen)
    }
  }
}

// Returns a tree's full form. Each name in it takes one from `room`, and if that runs out, this
// gives up at once.
pub fn Register.spelled_out(self, tree: Pedigree, edit room: Size) -> Pedigree? {
  match tree {
    :founder(name) => {
      if @pedigree_of(name) is some(own) { return @spelled_out(own, edit room) }
      if room == 0 { return none }

      room -= 1
      tree
    }
    :cross(seed, pollen, doses) => {
      full_seed = try @spelled_out(seed, edit room)
      full_pollen = try @spelled_out(pollen, edit room)
      Pedigree.cross(full_seed, full_pollen, doses)
    }
  }
}
