// The synonym list, which gives each variety one name.
part proofs/varieties

import ./names
import ./pedigree { Family, Pedigree, family_of, pollen_repeated, seed_repeated }

// For each name's key, the name that its variety goes by.
pub type Varieties { preferred: Map<Text, Text> }

pub type BadEntry = one_name | name(names.BadName) | taken(name: Text, owner: Text)

pub fn BadEntry.message(self) -> Text {
  match self {
    :one_name => "expected a variety's names with = between them, as in Stupice = Stupické"
    :name(problem) => problem.message
    :taken(name, owner) if names.key(name) == names.key(owner) =>
      "\"{name}\" is already listed as a variety of its own"
    :taken(name, owner) => "\"{name}\" is already a name of \"{owner}\""
  }
}

pub fn Varieties.new() -> Varieties { Varieties { preferred: Map() } }

// Adds a line such as `Cherokee Purple = CP = Cherokee`, whose first name is the preferred one.
// A name that two varieties claim is refused, since it could stand for either.
pub fn Varieties.add_entry(edit self, line: Str) {
  listed = line.split('=').map(names.parse) catch e { fail BadEntry.name(e) }
  [first, _, ..] = listed else fail BadEntry.one_name
  for name in listed {
    if @preferred.get(names.key(name)) is some(owner) and names.key(owner) != names.key(first) {
      fail BadEntry.taken(name, owner)
    }
  }

  variety = @name_for(first)
  for name in listed { @preferred[names.key(name)] = variety }
}

// The name that's printed in place of this one.
pub spec fn Varieties.name_of(self, name: Text) -> Text {
  @preferred.get(names.key(name)) else name
}

// The same tree, with the same sides and stars, and only its names changed.
pub spec fn Varieties.tree_of(self, tree: Pedigree) -> Pedigree {
  match tree {
    :founder(name) => :founder(@name_of(name))
    :cross(seed, pollen, doses) => :cross(@tree_of(seed), @tree_of(pollen), doses)
  }
}

// The same, for a family tree that's spelled out.
pub spec fn Varieties.renamed_family(self, family: Family) -> Family {
  match family {
    :variety(name) if name.size > Size.max_items() => family  // Only a proof has so long a name.
    :variety(name) => :variety(@name_of(name))
    :offspring(seed, pollen) => :offspring(@renamed_family(seed), @renamed_family(pollen))
  }
}

// Every founder's printed name is settled.
pub spec fn Varieties.has_met(self, tree: Pedigree) -> Bool {
  match tree {
    :founder(name) => @preferred.has(names.key(name))
    :cross(seed, pollen, _) => @has_met(seed) and @has_met(pollen)
  }
}

// No name that was settled has changed since.
pub spec fn Varieties.keeps_names_of(self, earlier: Varieties) -> Bool {
  every key, name in earlier.preferred { @preferred.get(key) == name }
}

// A variety that isn't listed keeps the spelling that it was first seen with.
fn Varieties.name_for(edit self, name: Text) -> Text {
  claim result == (old self).name_of(name) and @preferred.get(names.key(name)) == result
  claim @keeps_names_of(old self)

  @preferred.get_or_insert(names.key(name), name)
}

// Returns the same tree, with each founder under its preferred name.
pub fn Varieties.renamed(edit self, tree: Pedigree) -> Pedigree {
  claim result == @tree_of(tree)
  claim family_of(result) == @renamed_family(family_of(tree)) by {
    renaming_keeps_family(self, tree)
  }

  claim @has_met(tree) and @keeps_names_of(old self)

  match tree {
    :founder(name) => :founder(@name_for(name))
    :cross(seed, pollen, doses) => {
      renamed_seed = @renamed(seed)
      spec midway = self
      renamed_pollen = @renamed(pollen)
      proof settled_tree_stays(midway, self, seed)
      :cross(renamed_seed, renamed_pollen, doses)
    }
  }
}
