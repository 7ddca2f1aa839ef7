// The `cross` command, which prints the label for crossing two packets.
import io
import ../crossing
import ../label
import ../pedigree { Pedigree, family_of, has_tidy_names, name_count }
import ../register { Register, only_lines_add_levels }
import ../varieties { Varieties }
import ./outcome { Outcome, complain }
import ./packets { fits, read_label }

const max_names_in_full = 10_000

pub fn run(
  take known: Varieties,
  register: Register,
  seed_label: Str,
  pollen_label: Str,
  in_full: Bool,
) -> Outcome {
  claim if succeeds {
    any new_label(list, lines, seed, pollen, is_full) returned made {
      list.agrees_with(old known)
        and identical(lines, register)
        and is_full == in_full
        and seed == seed_label
        and pollen == pollen_label
        and if made is some(written) {
          result is :done and io.printed() == written + "\n"
        } else {
          result is :rejected and io.printed() == ""
        }
    }
  }

  written = new_label(edit known, register, seed_label, pollen_label, in_full) else return :rejected
  io.with_stdout(add => add("{written}\n"))
  :done
}

// Returns the label for crossing two packets, or says why there's none.
fn new_label(
  edit known: Varieties,
  register: Register,
  seed_label: Str,
  pollen_label: Str,
  in_full: Bool,
) -> Text? {
  claim known.agrees_with(old known)
  claim if result is some(written) {
    (seed, pollen, made) = (label.read(seed_label), label.read(pollen_label), label.read(written))
    is_cross_of(known, register, seed, pollen, in_full, made) and fits(known, register, made)
  }

  claim if label.read(seed_label) returns a and label.read(pollen_label) returns b {
    if result is none and fits(old known, register, a) and fits(old known, register, b) {
      may_refuse(known, register, known.tree_of(a), known.tree_of(b), in_full)
    }
  }

  seed = read_label(known, register, "seed parent", seed_label)
  pollen = read_label(known, register, "pollen parent", pollen_label)
  (some(seed_tree), some(pollen_tree)) = (seed, pollen) else return none
  renamed_seed = known.renamed(seed_tree)
  spec midway = known
  renamed_pollen = known.renamed(pollen_tree)
  proof varieties.settled_tree_stays(midway, known, seed_tree)
  proof varieties.renaming_keeps_family(known, seed_tree)

  tree = try new_tree(register, renamed_seed, renamed_pollen, in_full)
  checked_label(known, register, tree)
}

// Returns the cross of two packets, or says that it's too long to write in full.
fn new_tree(register: Register, seed: Pedigree, pollen: Pedigree, in_full: Bool) -> Pedigree? {
  claim (result is none) == (in_full and is_too_long(register, seed, pollen))
  claim if result is some(made) {
    made == crossing.cross(as_parent(register, seed, in_full), as_parent(register, pollen, in_full))
  }

  if not in_full { return crossing.cross(seed, pollen) }

  var room: Size = max_names_in_full
  full_seed = register.spelled_out(seed, edit room)
  full_pollen = register.spelled_out(pollen, edit room)
  (some(left), some(right)) = (full_seed, full_pollen) else {
    complain("the new cross: too long to write in full, with more than 10,000 names")
    return none
  }

  crossing.cross(left, right)
}

// Writes a new cross's label and reads it back, or says that it's too deep. That can happen since
// the new tree is a level deeper than its parents'.
fn checked_label(known: Varieties, register: Register, tree: Pedigree) -> Text? {
  claim if result is some(written) { label.read(written) == tree and fits(known, register, tree) }
  claim if result is none { not has_tidy_names(tree) or not fits(known, register, tree) }

  proof only_lines_add_levels(register, known, tree)
  written = label.write(tree)
  read_back = try read_label(known, register, "the new cross", written)

  // `label.reads_back` proves that they're equal, but only if the names are tidy.
  if read_back != tree {
    panic("the new label doesn't read back as the cross that was made")
  }

  written
}

// `made` is the two trees that were typed, crossed, under their preferred names. In full, it's
// their full forms, crossed, and those aren't too long.
spec fn is_cross_of(
  known: Varieties,
  register: Register,
  seed: Pedigree,
  pollen: Pedigree,
  in_full: Bool,
  made: Pedigree,
) -> Bool {
  if not in_full {
    return family_of(made)
      == :offspring(known.renamed_family(family_of(seed)), known.renamed_family(family_of(pollen)))
  }

  (a, b) = (known.tree_of(seed), known.tree_of(pollen))
  not is_too_long(register, a, b)
    and family_of(made)
      == :offspring(family_of(register.full_form(a)), family_of(register.full_form(b)))
}

// Two packets that are accepted are only refused if their cross is too long in full, is too deep,
// or has a name that doesn't read back.
spec fn may_refuse(
  known: Varieties,
  register: Register,
  seed: Pedigree,
  pollen: Pedigree,
  in_full: Bool,
) -> Bool {
  (left, right) = (as_parent(register, seed, in_full), as_parent(register, pollen, in_full))
  (in_full and is_too_long(register, seed, pollen))
    or if crossing.cross(left, right) returns made {
      not fits(known, register, made) or not has_tidy_names(made)
    }
}

// A packet as it goes into a new cross.
spec fn as_parent(register: Register, packet: Pedigree, in_full: Bool) -> Pedigree {
  if in_full { register.full_form(packet) } else { packet }
}

spec fn is_too_long(register: Register, seed: Pedigree, pollen: Pedigree) -> Bool {
  name_count(register.full_form(seed)) + name_count(register.full_form(pollen)) > 10_000
}
