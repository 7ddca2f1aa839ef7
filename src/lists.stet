// Reads the two lists that a run may be given: its synonyms and its register.
import cli
import ./entries
import ./input
import ./mistakes { Mistake }
import ./register { Register }
import ./varieties { Varieties }

pub fn read_synonyms(files: [cli.File]) -> Varieties {
  var known = Varieties()
  input.for_each_line(files, "synonyms", (place, line) => {
    text = text_of(place, line)
    known.add_entry(text) catch e { fail Mistake { place, problem: :synonyms(e) } }
  })

  known
}

pub fn read_register(files: [cli.File], edit known: Varieties) -> Register {
  claim known.agrees_with(old known)
  claim if files.is_empty() {
    succeeds and result.is_empty() and identical(known, old known)
  }

  var listed = List<entries.Entry>()
  input.for_each_line(files, "register", (place, line) => {
    listed.push(entries.read(place, text_of(place, line)))
  })

  Register.of(listed, edit known)
}

fn text_of(place: Str, line: [u8]) -> Str {
  from line

  line.utf8() else fail Mistake { place, problem: :not_utf8 }
}
