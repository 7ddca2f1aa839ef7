// The `show` command, which prints a report on each label.
import io
import ../input
import ../label
import ../mistakes { Problem }
import ../register { Register }
import ../report
import ../varieties { Varieties }
import ./options { Show }
import ./outcome { Outcome, complain }
import ./packets { fits, read_label }

// How far a run of `show` has got. A rejected label doesn't stop the ones after it.
type Progress { known: Varieties, has_printed: Bool = false, outcome: Outcome = :done }

fn Progress.show(edit self, register: Register, place: Str, typed: [u8]) {
  claim @known.agrees_with(old @known)  // The synonyms aren't forgotten.

  // A label that's accepted doesn't undo an earlier rejection. What's printed is the report on its
  // own tree, under its preferred names.
  claim if typed.utf8() is some(text) {
    if label.read(text) returns tree and fits(old @known, register, tree) {
      @outcome == old @outcome
        and if succeeds {
          io.printed()
            == (if old @has_printed { "\n" } else { "" })
              + report.of(@known.tree_of(tree), register)
        }
    }
  }

  // Any other label is rejected, and gets no report.
  claim if typed.utf8() is some(text) {
    if label.read(text) fails
        or (label.read(text) returns tree and not fits(old @known, register, tree)) {
      io.printed() == "" and @outcome is :rejected
    }
  }

  text = typed.utf8() else {
    complain("{place}: {Problem.not_utf8.message()}")
    @outcome = :rejected
    return
  }

  as_typed = read_label(@known, register, place, text) else {
    @outcome = :rejected
    return
  }

  tree = @known.renamed(as_typed)
  gap = if @has_printed { "\n" } else { "" }
  io.with_stdout(add => add("{gap}{report.of(tree, register)}"))
  @has_printed = true
}

pub fn run(take known: Varieties, register: Register, options: Show) -> Outcome {
  // Every label is read with the synonyms and the register that were given.
  claim before Progress.show(so_far, lines, _, _) {
    so_far.known.agrees_with(old known) and identical(lines, register)
  }

  var progress = Progress { known }
  for index, typed in options.labels { progress.show(register, "label {index + 1}", typed) }

  input.for_each_line(options.files, none, (place, line) => {
    progress.show(register, place, line)
  })

  if options.labels.is_empty() and options.files.is_empty() {
    input.for_each_stdin_line((place, line) => { progress.show(register, place, line) })
  }

  progress.outcome
}
