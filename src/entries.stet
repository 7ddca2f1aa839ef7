// The entries of a register, such as `Sunrise = Brandywine/Stupice`.
import unicode
import ./label
import ./mistakes { Mistake }
import ./names
import ./notation
import ./pedigree { Pedigree }
import ./varieties { Varieties }

// `place` tells the user where the entry is.
pub data Entry { place: Text, name: Text, tree: Pedigree } where tree is :cross(_, _, _)

pub fn read(place: Str, text: Str) -> Entry {
  // The name is what's before the one =, and the tree is what the label after it says.
  spec sides = text.split('=').remaining()
  claim if succeeds {
    sides.size == 2
      and names.parsed(sides[0]) == result.name
      and notation.is_label_of(unicode.trim(sides[1]), result.tree)
  }

  [left, right] = text.split('=').list() else fail Mistake { place, problem: :not_one_equals_sign }
  name = names.parse(left) catch e { fail Mistake { place, problem: :name(e) } }
  typed = unicode.trim(right)
  tree = label.read(typed) catch e { fail Mistake { place, problem: :label(typed, e) } }
  if tree is :founder(_) { fail Mistake { place, problem: :no_cross } }

  Entry { place, name, tree }
}

// Returns each named line's first entry, with every name as it's printed.
pub fn by_name(listed: [Entry], edit known: Varieties) -> Map<Text, Entry> {
  claim known.agrees_with(old known)
  claim if listed.is_empty() {
    succeeds and result.is_empty() and identical(known, old known)
  }

  // Every entry's pedigree is kept, and no line is made up.
  claim if succeeds { are_kept(listed, result, known) }

  // A line's own entry settles its spelling, even if an earlier entry uses that line.
  for entry in listed {
    invariant known.agrees_with(old known)

    _ = known.name_for(entry.name)
  }

  var found = Map<Text, Entry>()
  for at, entry in listed {
    invariant known.agrees_with(old known)
    invariant are_kept(listed[..at], found, known)

    spec before = known
    name = known.name_for(entry.name)
    tree = known.renamed(entry.tree)
    prove every earlier in listed[..at] {
      known.has_met(earlier.tree) and known.tree_of(earlier.tree) == before.tree_of(earlier.tree)
    } by {
      varieties.settled_tree_stays(before, known, earlier.tree)
    }

    prove every earlier in listed[..at] {
      known.has_met(:founder(earlier.name))
        and known.name_of(earlier.name) == before.name_of(earlier.name)
    }

    prove known.name_of(entry.name) == name and known.has_met(:founder(entry.name))
    first = found.get_or_insert(name, Entry { place: entry.place, name, tree })
    if first.tree != tree {
      fail Mistake { place: entry.place, problem: :second_pedigree(name, first.place) }
    }
  }

  found
}

pub spec fn are_kept(listed: [Entry], found: Map<Text, Entry>, known: Varieties) -> Bool {
  (every entry in listed {
    known.has_met(:founder(entry.name))
      and known.has_met(entry.tree)
      and found.get(known.name_of(entry.name)) is some(kept)
      and kept.tree == known.tree_of(entry.tree)
  })
    and every name, _ in found {
      any entry in listed { known.name_of(entry.name) == name }
    }
}
