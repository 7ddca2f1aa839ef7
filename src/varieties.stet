// The one name that each variety is printed under. That's its preferred name in the synonym list,
// or else the first spelling that the run met, so this grows as the register and labels are read.
part proofs/varieties

import ./names { key_of }
import ./pedigree { Family, Pedigree, family_of, pollen_repeated, seed_repeated }

// For the key of each name that's been listed or met, the name that its variety is printed under.
pub type Varieties { printed: Map<Text, Text> }
  // A printed name is never a synonym of some other variety.
  claim every _, name in @printed { @printed.get(key_of(name)) == name }

pub type BadEntry = one_name | name(names.BadName) | taken(name: Text, owner: Text)

pub fn BadEntry.message(self) -> Text {
  match self {
    :one_name => "expected a variety's names with = between them, as in Stupice = Stupické"
    :name(problem) => problem.message
    :taken(name, owner) if names.key(name) == names.key(owner) =>
      "\"{name}\" is already listed as a variety of its own"
    :taken(name, owner) => "\"{name}\" is already a name of \"{owner}\""
  }
}

// Which variety a name stands for, as the key of that variety's printed name.
pub spec fn Varieties.variety_of(self, name: Text) -> Text { key_of(@name_of(name)) }

// With no list, each name is a variety of its own.
pub fn Varieties.new() -> Varieties {
  claim every name: Text { result.variety_of(name) == key_of(name) }

  Varieties { printed: Map() }
}

// Adds a line such as `Cherokee Purple = CP = Cherokee`, whose first name is the preferred one.
pub fn Varieties.add_entry(edit self, line: Str) {
  claim if fails { identical(self, old self) }
  claim @keeps_names_of(old self)

  // Every name between the = signs joins the first one's variety, and no other name moves.
  spec parts = line.split('=').remaining()
  claim if succeeds {
    every part in parts { @variety_of(name_in(part)) == key_of(name_in(parts[0])) }
  }

  claim every other: Text {
    if every part in parts { key_of(name_in(part)) != key_of(other) } {
      @variety_of(other) == (old self).variety_of(other)
    }
  }

  // A line is accepted just when it has two names or more, and none is another variety's.
  claim succeeds
    == (parts.size >= 2 and every part in parts {
      names.parsed(part) is not none and not (old self).is_taken(name_in(part), name_in(parts[0]))
    })

  listed = line.split('=').map(read_name)
  if listed.size < 2 { fail BadEntry.one_name }
  @add_names(listed)
}

// This is empty if the text isn't a name.
spec fn name_in(text: [u8]) -> Text { names.parsed(text) else "" }

fn read_name(text: Str) -> Text {
  claim if succeeds { names.parsed(text) == result } else { names.parsed(text) is none }

  names.parse(text) catch e { fail BadEntry.name(e) }
}

// The name has been given to a variety other than `first`.
spec fn Varieties.is_taken(self, name: Text, first: Text) -> Bool {
  @printed.has(key_of(name)) and @variety_of(name) != key_of(first)
}

// A name that two varieties claim is refused, since it could stand for either.
fn Varieties.add_names(edit self, listed: [Text]) {
  require not listed.is_empty()
  claim fails == any name in listed { (old self).is_taken(name, listed[0]) }
  claim if fails { identical(self, old self) }
  claim @keeps_names_of(old self)

  // The names on this line become one variety, and no other name changes its variety.
  claim if succeeds {
    every name in listed { @name_of(name) == (old self).name_of(listed[0]) }
  }

  claim if succeeds {
    every name in listed { @variety_of(name) == key_of(listed[0]) }
  }

  claim every other: Text {
    if every name in listed { key_of(name) != key_of(other) } {
      @variety_of(other) == (old self).variety_of(other)
    }
  }

  first = listed[0]
  for at, name in listed {
    invariant every earlier in listed[..at] { not @is_taken(earlier, first) }

    if @printed.get(names.key(name)) is some(owner) and names.key(owner) != names.key(first) {
      fail BadEntry.taken(name, owner)
    }
  }

  variety = @name_for(first)
  spec before = @printed
  prove every name in listed {
    if before.get(key_of(name)) is some(owner) { owner == variety }
  }

  for at, name in listed {
    // A name that's already listed belongs to this variety, so no entry is changed.
    invariant every key, owner in before { @printed.get(key) == owner }
    invariant every i in 0..at { @printed.get(key_of(listed[i])) == variety }
    invariant every key, owner in @printed {
      before.get(key) == owner or (owner == variety and any i in 0..at { key_of(listed[i]) == key })
    }

    @printed[names.key(name)] = variety
  }
}

// The name that's printed in place of this one.
pub spec fn Varieties.name_of(self, name: Text) -> Text { @printed.get(key_of(name)) else name }

// The same tree, with the same sides and stars, and only its names changed.
pub spec fn Varieties.tree_of(self, tree: Pedigree) -> Pedigree {
  match tree {
    :founder(name) => :founder(@name_of(name))
    :cross(seed, pollen, doses) => :cross(@tree_of(seed), @tree_of(pollen), doses)
  }
}

// The same, for a family tree that's spelled out.
pub spec fn Varieties.renamed_family(self, family: Family) -> Family {
  match family {
    :variety(name) => :variety(@name_of(name))
    :offspring(seed, pollen) => :offspring(@renamed_family(seed), @renamed_family(pollen))
  }
}

// The tree has this variety, under any of its names.
pub spec fn Varieties.is_used_in(self, tree: Pedigree, name: Text) -> Bool {
  match tree {
    :founder(own) => @variety_of(own) == @variety_of(name)
    :cross(seed, pollen, _) => @is_used_in(seed, name) or @is_used_in(pollen, name)
  }
}

// Every founder's printed name is settled.
pub spec fn Varieties.has_met(self, tree: Pedigree) -> Bool {
  match tree {
    :founder(name) => @printed.has(key_of(name))
    :cross(seed, pollen, _) => @has_met(seed) and @has_met(pollen)
  }
}

// No name that was settled has changed since.
pub spec fn Varieties.keeps_names_of(self, earlier: Varieties) -> Bool {
  every key, name in earlier.printed { @printed.get(key) == name }
}

// The varieties and their settled names are still the same, though more may have been met.
pub spec fn Varieties.agrees_with(self, earlier: Varieties) -> Bool {
  @keeps_names_of(earlier) and every name: Text { @variety_of(name) == earlier.variety_of(name) }
}

// A variety that isn't listed keeps the spelling that it was first seen with.
pub fn Varieties.name_for(edit self, name: Text) -> Text {
  claim result == (old self).name_of(name) and @printed.get(key_of(name)) == result
  claim @keeps_names_of(old self)
  claim every other: Text { @variety_of(other) == (old self).variety_of(other) }

  @printed.get_or_insert(names.key(name), name)
}

// Returns the same tree, with each founder under its printed name, and settles any new spelling.
pub fn Varieties.renamed(edit self, tree: Pedigree) -> Pedigree {
  claim result == @tree_of(tree)
  claim family_of(result) == @renamed_family(family_of(tree)) by {
    renaming_keeps_family(self, tree)
  }

  claim @has_met(tree) and @keeps_names_of(old self)

  // Reading a label never merges two varieties, or splits one.
  claim every name: Text { @variety_of(name) == (old self).variety_of(name) }

  match tree {
    :founder(name) => :founder(@name_for(name))
    :cross(seed, pollen, doses) => {
      renamed_seed = @renamed(seed)
      spec midway = self
      renamed_pollen = @renamed(pollen)
      proof settled_tree_stays(midway, self, seed)
      :cross(renamed_seed, renamed_pollen, doses)
    }
  }
}

// Unlike `name_for`, this settles no spelling.
pub fn Varieties.look_up(self, name: Text) -> Text {
  claim result == @name_of(name)

  @printed.get(names.key(name)) else name
}

// Two founders are printed, and so counted, under one name just when they're one variety.
pub proof fn one_variety_is_one_founder(known: Varieties, a: Text, b: Text) {
  require known.has_met(:founder(a)), known.has_met(:founder(b))
  claim (known.name_of(a) == known.name_of(b)) == (known.variety_of(a) == known.variety_of(b))
}

// A printed name stands for itself, so a label that's printed and read again keeps its names.
pub proof fn renaming_twice_changes_nothing(known: Varieties, tree: Pedigree) {
  claim known.tree_of(known.tree_of(tree)) == known.tree_of(tree)

  if tree is :cross(seed, pollen, _) {
    renaming_twice_changes_nothing(known, seed)
    renaming_twice_changes_nothing(known, pollen)
  }
}
