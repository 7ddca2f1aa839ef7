// The `cross` command, which prints the label for crossing two packets.
import io
import ../crossing
import ../label
import ../pedigree { Pedigree, family_of, has_tidy_names, name_count }
import ../register { Register, only_lines_add_levels }
import ../varieties { Varieties }
import ./outcome { Outcome, complain }
import ./packets { fits, read_label }

const max_names_in_full = 10_000

// A packet as it goes into a new cross.
spec fn as_parent(register: Register, packet: Pedigree, in_full: Bool) -> Pedigree {
  if in_full { register.full_form(packet) } else { packet }
}

spec fn is_too_long(register: Register, seed: Pedigree, pollen: Pedigree) -> Bool {
  name_count(register.full_form(seed)) + name_count(register.full_form(pollen)) > 10_000
}

// Returns the cross of two packets, or says that it's too long to write in full.
fn new_tree(register: Register, seed: Pedigree, pollen: Pedigree, in_full: Bool) -> Pedigree? {
  claim (result is none) == (in_full and is_too_long(register, seed, pollen))
  claim if result is some(made) {
    made == crossing.cross(as_parent(register, seed, in_full), as_parent(register, pollen, in_full))
  }

  if not in_full { return crossing.cross(seed, pollen) }

  var room: Size = max_names_in_full
  full_seed = register.spelled_out(seed, edit room)
  full_pollen = register.spelled_out(pollen, edit room)
  (some(left), some(right)) = (full_seed, full_pollen) else {
    complain("the new cross: too long to write in full, with more than 10,000 names")
    return none
  }

  crossing.cross(left, right)
}

// Returns the label for crossing two packets, or says why there's none.
fn new_label(
  edit known: Varieties,
  register: Register,
  seed_label: Str,
  pollen_label: Str,
  in_full: Bool,
) -> Text? {
  // It reads back as the two labels that were typed, crossed, under their preferred names.
  claim if result is some(written) and not in_full {
    family_of(label.read(written)) == :offspring(
      known.renamed_family(family_of(label.read(seed_label))),
      known.renamed_family(family_of(label.read(pollen_label))),
    )
  }

  // In full, it reads back as their full forms, crossed, and those aren't too long.
  claim if result is some(written) and in_full {
    a = known.tree_of(label.read(seed_label))
    b = known.tree_of(label.read(pollen_label))
    not is_too_long(register, a, b)
      and family_of(label.read(written))
        == :offspring(family_of(register.full_form(a)), family_of(register.full_form(b)))
  }

  claim if result is some(written) { fits(known, register, label.read(written)) }
  claim known.agrees_with(old known)

  // Two labels that can be read are only refused if their cross is too deep, or too long in full.
  claim if label.read(seed_label) returns a and fits(old known, register, a) {
    if label.read(pollen_label) returns b and fits(old known, register, b) {
      (left, right) = (known.tree_of(a), known.tree_of(b))
      if crossing.cross(
        as_parent(register, left, in_full),
        as_parent(register, right, in_full),
      ) returns made {
        result is not none
          or not has_tidy_names(made)
          or not fits(known, register, made)
          or (in_full and is_too_long(register, left, right))
      }
    }
  }

  seed = read_label(known, register, "seed parent", seed_label)
  pollen = read_label(known, register, "pollen parent", pollen_label)
  (some(seed_tree), some(pollen_tree)) = (seed, pollen) else return none
  renamed_seed = known.renamed(seed_tree)
  spec midway = known
  tree = try new_tree(register, renamed_seed, known.renamed(pollen_tree), in_full)
  proof varieties.settled_tree_stays(midway, known, seed_tree)
  proof varieties.renaming_keeps_family(known, seed_tree)
  proof only_lines_add_levels(register, known, tree)
  written = label.write(tree)

  // The new tree is a level deeper than its parents', which may be too deep to be read.
  read_back = try read_label(known, register, "the new cross", written)

  // `label.reads_back` proves that they're equal, but only if the names are tidy.
  if read_back != tree {
    panic("the new label doesn't read back as the cross that was made")
  }

  written
}

pub fn run(
  take known: Varieties,
  register: Register,
  seed_label: Str,
  pollen_label: Str,
  in_full: Bool,
) -> Outcome {
  claim if succeeds {
    any new_label(list, lines, seed, pollen, is_full) returned made {
      list.agrees_with(old known)
        and identical(lines, register)
        and is_full == in_full
        and seed == seed_label
        and pollen == pollen_label
        and if made is some(written) {
          result is :done and io.printed() == written + "\n"
        } else {
          result is :rejected and io.printed() == ""
        }
    }
  }

  written = new_label(edit known, register, seed_label, pollen_label, in_full) else return :rejected
  io.with_stdout(add => add("{written}\n"))
  :done
}
