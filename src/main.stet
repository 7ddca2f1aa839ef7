// The pedigree command. Only this module prints anything.
import cli
import io
import ./crossing
import ./input
import ./label
import ./lists { read_register, read_synonyms }
import ./mistakes { Mistake, Problem }
import ./pedigree { Pedigree, family_of, has_tidy_names, levels_of, max_levels, name_count }
import ./register { Register, only_lines_add_levels }
import ./report
import ./varieties { Varieties }

// Reads plant pedigrees such as A/B//C, which is A crossed with B, and the result with C.
data Options {
  synonyms: List<cli.File>,   // a list of varieties, with lines such as: Cherokee Purple = CP
  registers: List<cli.File>,  // named lines, with entries such as: Sunrise = Brandywine/Stupice
  command: Command,
}

type Command =
  | show(Show)  // draw each label's family tree, and list its founders' shares
  | cross(seed: Text, pollen: Text, Cross)  // write the label for crossing two packets

data Show {
  labels: List<Text>,     // without these or --file, labels are read from standard input
  files: List<cli.File>,  // read labels from this file, one on each line
} where labels.is_empty() or files.is_empty(), "give labels or --file, but not both"

data Cross {
  in_full: Bool,  // write each named line's pedigree in place of its name
}

Options is cli.Cli {
  synonyms as "-s --synonyms FILE", registers as "-r --register FILE", command as "COMMAND"
}

Show is cli.Cli { labels as "LABEL", files as "-f --file FILE" }
Cross is cli.Cli { in_full as "--in-full" }

table Outcome | exit_code: u8 {
  done        | 0
  rejected    | 1
  failed      | 2
}

const max_names_in_full = 10_000

fn complain(message: Str) { io.print_error("pedigree: {message}") }

// The full form of a tree that was typed isn't too deep.
spec fn fits(known: Varieties, register: Register, tree: Pedigree) -> Bool {
  levels_of(register.full_form(known.tree_of(tree))) <= 4096
}

// Reads a label, or says why it can't. `place` tells the user which label that was.
fn read_label(known: Varieties, register: Register, place: Str, text: Str) -> Pedigree? {
  claim if result is some(tree) { label.read(text) == tree and fits(known, register, tree) }
  claim if result is none {
    label.read(text) fails
      or (not register.is_empty() and not fits(known, register, label.read(text)))
  }

  tree = label.read(text) catch e {
    complain("{place}: {e.explain(text)}")
    return none
  }

  proof only_lines_add_levels(register, known, tree)

  // With no named lines, the tree is its own full form, and reading it has checked its depth.
  if not register.is_empty() and register.depth_of(known.previewed(tree)).levels > max_levels {
    complain("{place}: {label.Reason.too_deep.message()}")
    return none
  }

  tree
}

// How far a run of `show` has got. A rejected label doesn't stop the ones after it.
type Progress { known: Varieties, has_printed: Bool = false, outcome: Outcome = :done }

fn Progress.show(edit self, register: Register, place: Str, typed: [u8]) {
  // What's printed is the report on the typed label's tree, under its preferred names, or nothing.
  claim if succeeds and typed.utf8() is some(text) {
    if label.read(text) returns tree and fits(old @known, register, tree) {
      io.printed()
        == (if old @has_printed { "\n" } else { "" }) + report.of(@known.tree_of(tree), register)
    }
  }

  claim if typed.utf8() is some(text) {
    if label.read(text) fails { io.printed() == "" and @outcome is :rejected }
  }

  claim if typed.utf8() is some(text) {
    if label.read(text) returns tree and not fits(old @known, register, tree) {
      io.printed() == "" and @outcome is :rejected
    }
  }

  // Neither the synonyms nor an earlier rejection is forgotten.
  claim @known.agrees_with(old @known)
  claim if typed.utf8() is some(text) {
    if label.read(text) returns tree and fits(old @known, register, tree) {
      @outcome == old @outcome
    }
  }

  text = typed.utf8() else {
    complain("{place}: {Problem.not_utf8.message()}")
    @outcome = :rejected
    return
  }

  as_typed = read_label(@known, register, place, text) else {
    @outcome = :rejected
    return
  }

  tree = @known.renamed(as_typed)
  gap = if @has_printed { "\n" } else { "" }
  io.with_stdout(add => add("{gap}{report.of(tree, register)}"))
  @has_printed = true
}

fn show(take known: Varieties, register: Register, options: Show) -> Outcome {
  // Every label is read with the synonyms and the register that were given.
  claim before Progress.show(so_far, lines, _, _) {
    so_far.known.agrees_with(old known) and identical(lines, register)
  }

  var progress = Progress { known }
  for index, typed in options.labels {
    invariant progress.known.agrees_with(old known)

    progress.show(register, "label {index + 1}", typed)
  }

  input.for_each_line(options.files, none, (place, line) => {
    invariant progress.known.agrees_with(old known)

    progress.show(register, place, line)
  })

  if options.labels.is_empty() and options.files.is_empty() {
    input.for_each_stdin_line((place, line) => {
      invariant progress.known.agrees_with(old known)

      progress.show(register, place, line)
    })
  }

  progress.outcome
}

// A packet as it goes into a new cross.
spec fn as_parent(register: Register, packet: Pedigree, in_full: Bool) -> Pedigree {
  if in_full { register.full_form(packet) } else { packet }
}

spec fn is_too_long(register: Register, seed: Pedigree, pollen: Pedigree) -> Bool {
  name_count(register.full_form(seed)) + name_count(register.full_form(pollen)) > 10_000
}

// Returns the cross of two packets, or says that it's too long to write in full.
fn new_tree(register: Register, seed: Pedigree, pollen: Pedigree, in_full: Bool) -> Pedigree? {
  claim (result is none) == (in_full and is_too_long(register, seed, pollen))
  claim if result is some(made) {
    made == crossing.cross(as_parent(register, seed, in_full), as_parent(register, pollen, in_full))
  }

  if not in_full { return crossing.cross(seed, pollen) }

  var room: Size = max_names_in_full
  full_seed = register.spelled_out(seed, edit room)
  full_pollen = register.spelled_out(pollen, edit room)
  (some(left), some(right)) = (full_seed, full_pollen) else {
    complain("the new cross: too long to write in full, with more than 10,000 names")
    return none
  }

  crossing.cross(left, right)
}

// Returns the label for crossing two packets, or says why there's none.
fn new_label(
  edit known: Varieties,
  register: Register,
  seed_label: Str,
  pollen_label: Str,
  in_full: Bool,
) -> Text? {
  // It reads back as the two labels that were typed, crossed, under their preferred names.
  claim if result is some(written) and not in_full {
    family_of(label.read(written)) == :offspring(
      known.renamed_family(family_of(label.read(seed_label))),
      known.renamed_family(family_of(label.read(pollen_label))),
    )
  }

  // In full, it reads back as their full forms, crossed, and those aren't too long.
  claim if result is some(written) and in_full {
    a = known.tree_of(label.read(seed_label))
    b = known.tree_of(label.read(pollen_label))
    not is_too_long(register, a, b)
      and family_of(label.read(written))
        == :offspring(family_of(register.full_form(a)), family_of(register.full_form(b)))
  }

  claim if result is some(written) { fits(known, register, label.read(written)) }
  claim known.agrees_with(old known)

  // Two labels that can be read are only refused if their cross is too deep, or too long in full.
  claim if label.read(seed_label) returns a and fits(old known, register, a) {
    if label.read(pollen_label) returns b and fits(old known, register, b) {
      (left, right) = (known.tree_of(a), known.tree_of(b))
      if crossing.cross(
        as_parent(register, left, in_full),
        as_parent(register, right, in_full),
      ) returns made {
        result is not none
          or not has_tidy_names(made)
          or not fits(known, register, made)
          or (in_full and is_too_long(register, left, right))
      }
    }
  }

  seed = read_label(known, register, "seed parent", seed_label)
  pollen = read_label(known, register, "pollen parent", pollen_label)
  (some(seed_tree), some(pollen_tree)) = (seed, pollen) else return none
  renamed_seed = known.renamed(seed_tree)
  spec midway = known
  tree = try new_tree(register, renamed_seed, known.renamed(pollen_tree), in_full)
  proof varieties.settled_tree_stays(midway, known, seed_tree)
  proof varieties.renaming_keeps_family(known, seed_tree)
  proof only_lines_add_levels(register, known, tree)
  written = label.write(tree)

  // The new tree is a level deeper than its parents', which may be too deep to be read.
  read_back = try read_label(known, register, "the new cross", written)

  // `label.reads_back` proves that they're equal, but only if the names are tidy.
  if read_back != tree {
    panic("the new label doesn't read back as the cross that was made")
  }

  written
}

fn cross(
  take known: Varieties,
  register: Register,
  seed_label: Str,
  pollen_label: Str,
  in_full: Bool,
) -> Outcome {
  claim if succeeds {
    any new_label(list, lines, seed, pollen, is_full) returned made {
      list.agrees_with(old known)
        and identical(lines, register)
        and is_full == in_full
        and seed == seed_label
        and pollen == pollen_label
        and if made is some(written) {
          result is :done and io.printed() == written + "\n"
        } else {
          result is :rejected and io.printed() == ""
        }
    }
  }

  written = new_label(edit known, register, seed_label, pollen_label, in_full) else return :rejected
  io.with_stdout(add => add("{written}\n"))
  :done
}

// These are the synonyms and the register that were read. With no register, no spelling is settled.
spec fn were_read(options: Options, known: Varieties, register: Register) -> Bool {
  (any read_register(_, _) returned lines { identical(register, lines) })
    and any read_synonyms(_) returned listed {
      known.agrees_with(listed)
        and if options.registers.is_empty() { register.is_empty() and identical(known, listed) }
    }
}

fn run(options: Options) -> Outcome {
  // Each command gets the lists that were read, and the parents keep their order.
  claim before show(list, lines, _) { were_read(options, list, lines) }
  claim before cross(list, lines, _, _, _) { were_read(options, list, lines) }
  claim before cross(_, _, seed, pollen, in_full) {
    options.command is :cross(first, second, how)
      and seed == first
      and pollen == second
      and in_full == how.in_full
  }

  var known = read_synonyms(options.synonyms)
  register = read_register(options.registers, edit known)
  match options.command {
    :show(what) => show(known, register, what)
    :cross(seed, pollen, how) => cross(known, register, seed, pollen, how.in_full)
  }
}

fn main() -> u8 {
  options = cli.read<Options>("pedigree") catch e { return cli.report(e) }
  outcome = run(options) catch e {
    match e {
      Mistake(bad) => complain("{bad.place}: {bad.problem.message()}")
      io.Error(reason) => complain("{reason}")
    }

    Outcome.failed
  }

  outcome.exit_code
}
