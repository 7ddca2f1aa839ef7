// Generated pedigrees, registers and names, and a way to show a tree, for other tests.
import ./entries
import ./pedigree { Dose, Doses, Pedigree }
import ./register { Register }
import ./varieties { Varieties }

// There are only a few, so that they recur. Some have digits where a label has its own.
pub table Variety | text: Str {
  a               | "A"
  b               | "B"
  line_two        | "Line 2"
  four_winds      | "4 Winds"
}

pub type FewTimes = Int where 1 <= it <= 3

pub type Sample =
  | founder(Variety)
  | seed_repeated(Sample, Sample, FewTimes)
  | pollen_repeated(Sample, Sample, FewTimes)

pub fn Sample.tree(self) -> Pedigree {
  match self {
    :founder(variety) => :founder(variety.text)
    :seed_repeated(seed, pollen, times) => :cross(seed.tree(), pollen.tree(), Doses { seed: times })
    :pollen_repeated(seed, pollen, times) =>
      :cross(seed.tree(), pollen.tree(), Doses { pollen: times })
  }
}

// Shows a tree with brackets around each cross, and a repeat as in `A [3 times]`.
pub fn bracketed(tree: Pedigree) -> Text {
  match tree {
    :founder(name) => name
    :cross(seed, pollen, doses) =>
      "({bracketed(seed)}{repeats(doses.seed)} + {bracketed(pollen)}{repeats(doses.pollen)})"
  }
}

fn repeats(dose: Dose) -> Text {
  if dose == 1 { "" } else { " [{dose} times]" }
}

pub fn register_of(texts: [Text]) -> Register {
  var known = Varieties(), listed = List<entries.Entry>()
  for index, text in texts { listed.push(entries.read("line {index + 1}", text)) }
  Register.of(listed, edit known)
}

// Every text that's made of at most `most` pieces, with any repeats.
pub fn joinings(pieces: [Str], most: Int) -> List<Text> {
  if most == 0 { return [""] }

  var found: List<Text> = [""]
  for start in joinings(pieces, most - 1) {
    for piece in pieces { found.push(start + piece) }
  }

  found
}

// Texts that may or may not be names, with an x at every distance from their ends.
pub fn tricky_names() -> List<Text> {
  joinings(["N", " x", "× ", " X ", "\u{a0}", "\t", "\u{200b}", "'"], 5)
}
