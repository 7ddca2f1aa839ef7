// The synonym list, which gives each variety one name.
import ./names
import ./pedigree { Pedigree }

// For each name's key, the name that its variety goes by.
pub type Varieties { preferred: Map<Text, Text> }

pub type BadEntry = one_name | name(names.BadName) | taken(name: Text, owner: Text)

pub fn BadEntry.message(self) -> Text {
  match self {
    :one_name => "expected a variety's names with = between them, as in Stupice = Stupické"
    :name(problem) => problem.message
    :taken(name, owner) if names.key(name) == names.key(owner) =>
      "\"{name}\" is already listed as a variety of its own"
    :taken(name, owner) => "\"{name}\" is already a name of \"{owner}\""
  }
}

pub fn Varieties.new() -> Varieties { Varieties { preferred: Map() } }

// Adds a line such as `Cherokee Purple = CP = Cherokee`, whose first name is the preferred one.
// A name that two varieties claim is refused, since it could stand for either.
pub fn Varieties.add_entry(edit self, line: Str) {
  listed = line.split('=').map(names.parse) catch e { fail BadEntry.name(e) }
  [first, _, ..] = listed else fail BadEntry.one_name
  for name in listed {
    if @preferred.get(names.key(name)) is some(owner) and names.key(owner) != names.key(first) {
      fail BadEntry.taken(name, owner)
    }
  }

  variety = @name_for(first)
  for name in listed { @preferred[names.key(name)] = variety }
}

// A variety that isn't listed keeps the spelling that it was first seen with.
fn Varieties.name_for(edit self, name: Str) -> Text {
  @preferred.get_or_insert(names.key(name), name)
}

// Returns the same tree, with each founder under its preferred name.
pub fn Varieties.renamed(edit self, tree: Pedigree) -> Pedigree {
  match tree {
    :founder(name) => :founder(@name_for(name))
    :cross(seed, pollen, doses) => {
      renamed_seed = @renamed(seed)
      :cross(renamed_seed, @renamed(pollen), doses)
    }
  }
}
