// What a label's text says, for claims. This is the notation that label.stet has to follow.
import unicode
import ./cross_x
import ./names
import ./pedigree { Pedigree }
import ./ranking { CrossMark, Row, spells }

// The whole number that some text gives, which may have spaces around it.
pub spec fn number_in(text: [u8]) -> Int? {
  opaque

  claim if result is some(number) {
    number >= 0 and text.size > 0 and not text.has('/') and not text.has('*')
  }

  if text.size > Size.max_items() or not is_utf8(text) { return none }

  digits = unicode.trim(text).bytes
  if digits.size > 0 and every b in digits { '0' <= b <= '9' } {
    value_of_digits(digits, 10)
  } else {
    none
  }
}

// A word is what stands between two runs of slashes, such as `2*A*3`. This is its 2.
pub spec fn star_before(word: [u8]) -> Int? {
  opaque

  if word.cut('*') is (digits, some(_)) { number_in(digits) } else { none }
}

// This is its `A*3`.
pub spec fn from_name(word: [u8]) -> [u8] {
  if star_before(word) is none { word } else { word[word.find_or_end('*') + 1..] }
}

// This is its 3.
pub spec fn star_after(word: [u8]) -> Int? {
  opaque

  if from_name(word).cut('*') is (_, some(digits)) { number_in(digits) } else { none }
}

// This is its A, or none if what's left without the stars isn't a name.
pub spec fn name_in(word: [u8]) -> Text? {
  opaque

  rest = from_name(word)
  names.parsed(if star_after(word) is none { rest } else { rest.cut('*').0 })
}

pub spec fn is_dose(star: Int?) -> Bool { 1 <= (star else 1) <= 100 }

pub spec fn is_word(word: [u8]) -> Bool {
  name_in(word) is not none and is_dose(star_before(word)) and is_dose(star_after(word))
}

// A run is some slashes, as in `//`, or a number between two, as in `/3/`.
pub spec fn is_numbered(run: [u8]) -> Bool {
  any b in run { b != '/' }
}

pub spec fn rank_in(run: [u8]) -> Int? {
  opaque

  if run.size == 0 or run[0] != '/' or run[run.size - 1] != '/' { return none }
  if is_numbered(run) { number_in(run[1..run.size - 1]) } else { run.size }
}

// Where a run of slashes starts and ends in a label. The words are what's left between the runs.
pub spec data Span { start: Int, end: Int }

pub spec fn word_start(runs: [Span], index: Int) -> Int {
  if 0 < index <= runs.size { runs[index - 1].end } else { 0 }
}

pub spec fn word_end(label: [u8], runs: [Span], index: Int) -> Int {
  if 0 <= index < runs.size { runs[index].start } else { label.size }
}

pub spec fn piece(label: [u8], start: Int, end: Int) -> [u8] {
  if 0 <= start <= end <= label.size { label[start..end] } else { [] }
}

pub spec fn word_at(label: [u8], runs: [Span], index: Int) -> [u8] {
  piece(label, word_start(runs, index), word_end(label, runs, index))
}

pub spec fn has_no_slash(label: [u8], start: Int, end: Int) -> Bool {
  0 <= start <= end <= label.size and every at in start..end { label[at] != '/' }
}

// The runs are in order, and every slash is in one of them.
pub spec fn is_cut_at(label: [u8], runs: [Span]) -> Bool {
  (every index in 0..=runs.size {
    has_no_slash(label, word_start(runs, index), word_end(label, runs, index))
  })
    and every run in runs {
      0 <= run.start < run.end <= label.size
        and rank_in(piece(label, run.start, run.end)) is not none
    }
}

// No word is empty or a number, so none can be taken for a part of a run. And each rank is an Int.
pub spec fn is_clearly_cut_at(label: [u8], runs: [Span]) -> Bool {
  opaque

  is_cut_at(label, runs)
    and (every index in 0..=runs.size {
      word_at(label, runs, index).size > 0 and number_in(word_at(label, runs, index)) is none
    })
    and every run in runs {
      (rank_in(piece(label, run.start, run.end)) else 0) <= Int.max_value()
    }
}

// A way to cut a label, as something that `every` and `any` can range over.
pub spec data Cut { runs: List<Span> }

// Every word is a name with its stars, and no star is at an end of the label.
pub spec fn has_words(label: [u8], runs: [Span]) -> Bool {
  (every index in 0..=runs.size { is_word(word_at(label, runs, index)) })
    and star_before(word_at(label, runs, 0)) is none
    and star_after(word_at(label, runs, runs.size)) is none
}

// This mark has its run's rank, and the number of the one star, if any, that's beside that run.
pub spec fn is_mark_at(label: [u8], runs: [Span], index: Int, mark: CrossMark) -> Bool {
  if not 0 <= index < runs.size { return false }

  seed = star_after(word_at(label, runs, index))
  pollen = star_before(word_at(label, runs, index + 1))
  rank_in(piece(label, runs[index].start, runs[index].end)) == mark.rank
    and (seed is none or pollen is none)
    and mark.doses.seed == (seed else 1)
    and mark.doses.pollen == (pollen else 1)
}

pub spec fn cross_count(marks: [CrossMark]) -> Int {
  marks.sum(mark => Int(mark.doses.generations()))
}

// Cut at these runs, the label says these names and marks. `ranking.spells` gives their tree.
pub spec fn says(label: [u8], runs: [Span], row: Row) -> Bool {
  opaque

  row.names.size == runs.size + 1
    and row.marks.size == runs.size
    and is_cut_at(label, runs)
    and has_words(label, runs)
    and (every index, name in row.names { name_in(word_at(label, runs, index)) == name })
    and (every index, mark in row.marks { is_mark_at(label, runs, index, mark) })
    and every index, run in runs {
      if is_numbered(piece(label, run.start, run.end)) {
        2 <= row.marks[index].rank <= cross_count(row.marks)
      }
    }
}

// The text says a row whose tree is this one.
pub spec fn is_slashed_label_of(label: [u8], tree: Pedigree) -> Bool {
  any cut: Cut {
    any row: Row {
      says(label, cut.runs, row) and spells(row.names, row.marks, tree)
    }
  }
}

// A label has at most one x that marks a cross. That's the last cross, with the seed parent's label
// on its left and the pollen parent's on its right.
pub spec fn is_label_of(label: [u8], tree: Pedigree) -> Bool {
  found = cross_x.found_in(label)
  if found.size == 0 { return is_slashed_label_of(label, tree) }

  found.size == 1
    and tree is :cross(seed, pollen, doses)
    and doses.seed == 1
    and doses.pollen == 1
    and is_slashed_label_of(piece(label, 0, found[0].start), seed)
    and is_slashed_label_of(piece(label, found[0].end, label.size), pollen)
}
