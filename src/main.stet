// The pedigree command. Only this module reads or prints anything.
import cli
import io
import unicode
import ./crossing
import ./label
import ./pedigree { Pedigree }
import ./report
import ./varieties { Varieties }

// Reads plant pedigrees such as A/B//C, which is A crossed with B, and the result with C.
data Options {
  synonyms: cli.File?,  // a list of varieties, with lines such as: Cherokee Purple = CP = Cherokee
  command: Command,
}

type Command =
  | show(Show)                       // draw each label's family tree, and list its founders' shares
  | cross(seed: Text, pollen: Text)  // write the label for crossing two packets

data Show {
  labels: List<Text>,  // without these or --file, labels are read from standard input
  file: cli.File?,     // read labels from this file, one on each line
} where labels.is_empty() or file is none, "give labels or --file, but not both"

Options is cli.Cli { synonyms as "-s --synonyms FILE", command as "COMMAND" }
Show is cli.Cli { labels as "LABEL", file as "-f --file FILE" }

table Outcome | exit_code: u8 {
  done        | 0
  rejected    | 1
  failed      | 2
}

const not_utf8 = "the text isn't UTF-8"

fn complain(message: Str) { io.print_error("pedigree: {message}") }

// Calls `handle` with each line that isn't blank or a comment, and its number.
fn for_each_entry<E>(take input: io.Reader, handle: fn(Int, [u8]) fails E) {
  var number = 0
  input.each_line(line => {
    number += 1
    words = unicode.words(line.utf8_lossy())
    if words.first() is some(first) and first != "#" { handle(number, line) }
  })
}

// A synonym list with a mistake stops the run, since every share could depend on it.
type BadList { line: Int, problem: Text }

fn read_synonyms(path: Path) -> Varieties {
  var known = Varieties()
  for_each_entry(io.reader(path), (number, line) => {
    text = line.utf8() else fail BadList { line: number, problem: not_utf8 }
    known.add_entry(text) catch e { fail BadList { line: number, problem: e.message() } }
  })

  known
}

// Reads a label, or says why it can't. `place` tells the user which label that was.
fn read_label(edit known: Varieties, place: Str, typed: [u8]) -> Pedigree? {
  text = typed.utf8() else {
    complain("{place}: {not_utf8}")
    return none
  }

  tree = label.read(text) catch e {
    complain("{place}: {e.explain(text)}")
    return none
  }

  known.renamed(tree)
}

// How far a run of `show` has got. A rejected label doesn't stop the ones after it.
type Progress { known: Varieties, has_printed: Bool = false, outcome: Outcome = :done }

fn Progress.show(edit self, place: Str, typed: [u8]) {
  tree = read_label(edit @known, place, typed) else {
    @outcome = :rejected
    return
  }

  gap = if @has_printed { "\n" } else { "" }
  io.with_stdout(add => add("{gap}{report.of(tree)}"))
  @has_printed = true
}

fn show(take known: Varieties, options: Show) -> Outcome {
  var progress = Progress { known }
  for index, typed in options.labels { progress.show("label {index + 1}", typed) }
  if options.labels.is_empty() {
    input = io.reader_or_stdin(options.file?.path())
    for_each_entry(input, (number, line) => progress.show("line {number}", line))
  }

  progress.outcome
}

fn cross(take known: Varieties, seed_label: Str, pollen_label: Str) -> Outcome {
  seed = read_label(edit known, "seed parent", seed_label)
  pollen = read_label(edit known, "pollen parent", pollen_label)
  (some(seed_tree), some(pollen_tree)) = (seed, pollen) else return :rejected
  written = label.write(crossing.cross(seed_tree, pollen_tree))

  // The new tree is a level deeper than its parents', which may be too deep to be read.
  if read_label(edit known, "the new cross", written) is none { return :rejected }

  io.with_stdout(add => add("{written}\n"))
  :done
}

fn run(options: Options) -> Outcome {
  known = if options.synonyms is some(file) { read_synonyms(file.path()) } else { Varieties() }
  match options.command {
    :show(what) => show(known, what)
    :cross(seed, pollen) => cross(known, seed, pollen)
  }
}

fn main() -> u8 {
  options = cli.read<Options>("pedigree") catch e { return cli.report(e) }
  outcome = run(options) catch e {
    match e {
      BadList(bad) => complain("synonyms, line {bad.line}: {bad.problem}")
      io.Error(reason) => complain("{reason}")
    }

    Outcome.failed
  }

  outcome.exit_code
}
