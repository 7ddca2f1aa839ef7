// A pedigree as it's written on a packet, such as `A*2/B//C/3/D` or `A/B x C`.
part proofs/reading, proofs/writing

import printf
import unicode
import ./cross_x
import ./names
import ./notation {
  Cut, Span, is_clearly_cut_at, is_cut_at, has_no_slash, is_word, name_in, number_in, piece,
  rank_in, star_after, star_before, word_at, word_end, word_start,
}
import ./pedigree { Dose, Doses, Pedigree, has_tidy_names, levels_of, max_levels }
import ./ranking { CrossMark, Row, has_tie, levels, spells }

// Why a label was rejected. `spots` are the byte offsets in the label that the reason is about.
pub data BadLabel { reason: Reason, spots: List<Int> }

pub type Reason =
  | name(names.BadName)
  | ambiguous
  | stray_star
  | two_stars
  | bad_dose
  | bad_rank
  | too_deep

pub fn Reason.message(self) -> Text {
  match self {
    :name(problem) => problem.message
    :ambiguous => "ambiguous: two crosses rank equally, so either could be the last"
    :stray_star => "a star and its number go between a parent and its slashes: A*2/B or A/2*B"
    :two_stars => "only one parent of a cross can be repeated"
    :bad_dose => "a star's number has to be from 1 to 100"
    :bad_rank => "this number can't be a slash count here, and a variety is written as in No. 8156"
    :too_deep => "the family tree is more than 4,096 levels deep"
  }
}

// What stands between two marks: a name, and the numbers of any stars before and after it.
data Word { before: Dose?, name: Text, after: Dose? }

// A run of slashes, or a number between two single ones, and where it starts and ends.
data Slashes { rank: Int, is_numbered: Bool, start: Int, end: Int }

pub fn read(label: Str) -> Pedigree {
  claim never panics except ["deep recursion"]

  // The tree is the one that the text says.
  claim if succeeds {
    notation.is_label_of(label, result) and levels_of(result) <= 4096
  }

  // Every label of a tree is read as that tree, unless it's too deep.
  claim every tree: Pedigree {
    if notation.is_label_of(label, tree) {
      succeeds == (levels_of(tree) <= 4096) and if succeeds { result == tree }
    }
  }

  // If no x marks a cross, the slashes alone give the tree, or the reason and its spots.
  claim if cross_x.found_in(label).size == 0 {
    (if succeeds { read_slashed(label) returns tree and tree == result })
      and if fails BadLabel(why) { read_slashed(label) fails BadLabel(same) and same == why }
  }

  found = cross_x.find(label)
  (some(first), some(last)) = (found.first(), found.last()) else return read_slashed(label)
  seed = read_slashed(label[..first.start])
  pollen = read_slashed(label[last.end..]) catch e {
    fail BadLabel { reason: e.reason, spots: e.spots.map(at => last.end + at) }
  }

  if found.size > 1 {
    fail BadLabel { reason: :ambiguous, spots: [first.start, found[1].start] }
  }

  tree = Pedigree.cross(seed, pollen, Doses {})
  if pedigree.is_deeper_than(tree, max_levels) { fail BadLabel { reason: :too_deep, spots: [] } }

  tree
}

// Reads a label in which only slashes mark crosses.
fn read_slashed(label: Str) -> Pedigree {
  claim if succeeds {
    notation.is_slashed_label_of(label, result) and levels_of(result) <= 4096
  }

  claim if fails BadLabel(why) { points_within(why, 0, label.size) }
  claim every tree: Pedigree {
    if notation.is_slashed_label_of(label, tree) {
      succeeds == (levels_of(tree) <= 4096) and if succeeds { result == tree }
    }
  }

  // A label that follows the notation is read in no other way, and is rejected only for a tie or
  // for its depth.
  claim every cut: Cut {
    every row: Row {
      if notation.says(label, cut.runs, row) {
        succeeds == (not has_tie(row.marks) and levels(row.marks) <= 4096)
          and (if succeeds { spells(row.names, row.marks, result) })
          and (if fails BadLabel(why) {
            if why.reason is :ambiguous {
              has_tie(row.marks)
            } else {
              why.reason is :too_deep and levels(row.marks) > 4096
            }
          })
      }
    }
  }

  prove every cut: Cut {
    every row: Row {
      if notation.says(label, cut.runs, row) { is_clearly_cut_at(label, cut.runs) }
    }
  } by {
    sound_label_is_clearly_cut(label, cut.runs, row)
  }

  slashes = find_slashes(label)
  row = read_row(label, slashes)
  ranking.to_pedigree(row.names, row.marks) catch e {
    fail match e {
      ranking.Ambiguous(tie) => BadLabel {
        reason: :ambiguous,
        spots: [slashes[tie.first].start, slashes[tie.second].start],
      }
      TooDeep(_) => BadLabel { reason: :too_deep, spots: [] }
    }
  }
}

fn read_row(label: Str, slashes: [Slashes]) -> Row {
  proved require is_cut_at(label, spans(slashes)), every run in slashes { is_run_in(label, run) }
  claim if fails BadLabel(why) { points_within(why, 0, label.size) }
  claim if succeeds {
    notation.says(label, spans(slashes), result) and result.names.size == result.marks.size + 1
  }

  claim every row: Row {
    if notation.says(label, spans(slashes), row) { succeeds and result == row }
  }

  words = read_words(label, slashes)
  marks = read_marks(slashes, words)
  Row { names: words.map(word => word.name), marks }
}

fn bad(reason: Reason, at: Int) -> BadLabel { BadLabel { reason, spots: [at] } }

spec fn points_within(why: BadLabel, start: Int, end: Int) -> Bool {
  every at in why.spots { start <= at <= end }
}

spec fn spans(slashes: [Slashes]) -> [Span] {
  slashes.map(run => Span { start: run.start, end: run.end })
}

spec fn is_run_in(label: [u8], run: Slashes) -> Bool {
  text = piece(label, run.start, run.end)
  0 <= run.start < run.end <= label.size
    and rank_in(text) == run.rank
    and run.is_numbered == notation.is_numbered(text)
}

fn find_slashes(label: Str) -> List<Slashes> {
  claim if succeeds {
    is_cut_at(label, spans(result)) and every run in result { is_run_in(label, run) }
  }

  // If the label can be cut clearly, that's the cut that's found.
  claim every cut: Cut {
    if is_clearly_cut_at(label, cut.runs) { succeeds and spans(result) == cut.runs }
  }

  var found = List<Slashes>(), start = label.find_or_end('/')
  while start < label.size {
    invariant has_no_slash(label, word_start(spans(found), found.size), start)
    invariant start == label.size or label[start] == '/'
    invariant every i in 0..found.size {
      has_no_slash(label, word_start(spans(found), i), found[i].start)
        and is_run_in(label, found[i])
    }

    invariant every cut: Cut {
      if is_clearly_cut_at(label, cut.runs) {
        spans(found).is_prefix_of(cut.runs) and start == word_end(label, cut.runs, found.size)
      }
    }

    prove every cut: Cut {
      if is_clearly_cut_at(label, cut.runs) {
        found.size < cut.runs.size
          and run_end(label, start) == cut.runs[found.size].end
          and (rank_in(piece(label, start, run_end(label, start))) else 0) <= Int.max_value()
          and next_slash(label, run_end(label, start)) == word_end(label, cut.runs, found.size + 1)
      }
    } by {
      clear_run_is_found(label, cut.runs, found.size)
    }

    slashes = slashes_at(label, start)
    found.push(slashes)
    start = slashes.end + label[slashes.end..].find_or_end('/')
  }

  found
}

fn slashes_at(label: Str, start: Int) -> Slashes {
  proved require 0 <= start < label.size and label[start] == '/'
  claim if succeeds {
    result.start == start and result.end == run_end(label, start) and is_run_in(label, result)
  }

  claim if fails {
    (rank_in(piece(label, start, run_end(label, start))) else 0) > Int.max_value()
  }

  end = label.bytes.skip(start, "/")
  next = end + label[end..].find_or_end('/')
  between = label[end..next]
  if end == start + 1 and is_numeral(between) and label.bytes.skip(next, "/") == next + 1 {
    prove piece(label, start, next + 1)[1..next - start] == between
    prove between.size > 0 and piece(label, start, next + 1)[1] != '/'
    prove rank_in(piece(label, start, next + 1)) == number_in(between)
    rank = unicode.trim(between).to_int() else fail bad(:bad_rank, start)
    return Slashes { rank, is_numbered: true, start, end: next + 1 }
  }

  Slashes { rank: end - start, is_numbered: false, start, end }
}

fn read_words(label: Str, slashes: [Slashes]) -> List<Word> {
  spec runs = spans(slashes)
  proved require is_cut_at(label, runs)
  claim succeeds == notation.has_words(label, runs)
  claim if fails BadLabel(why) { points_within(why, 0, label.size) }
  claim if succeeds {
    result.size == slashes.size + 1
      and every index, word in result { is_read_as(word_at(label, runs, index), word) }
  }

  var words = List<Word>(), start = 0
  for index in 0..slashes.size + 1 {
    invariant words.size == index and (index > slashes.size or start == word_start(runs, index))
    invariant every i in 0..index {
      is_word(word_at(label, runs, i)) and is_read_as(word_at(label, runs, i), words[i])
    }

    invariant index == 0 or words[0].before is none
    invariant index <= slashes.size or words[slashes.size].after is none

    following = slashes.get(index)
    text = label[start..(following?.start else label.size)]
    prove text == word_at(label, runs, index)
    word = read_word(text, start) catch e { fail note_in(text, start) else e }
    prove if word.after is not none { text.bytes.has('*') }
    if index == 0 and word.before is not none { fail bad(:stray_star, text.find_or_end('*')) }
    if following is none and word.after is not none and text.find_last('*') is some(star) {
      fail bad(:stray_star, start + star)
    }

    words.push(word)
    start = following?.end else label.size
  }

  words
}

// A note may hold anything, so its # is blamed before any other fault of the word that it's in.
fn note_in(word: Str, at: Int) -> BadLabel? {
  hash = try names.find_stray_hash(word)
  bad(:name(:stray_hash), at + hash)
}

spec fn is_read_as(text: [u8], word: Word) -> Bool {
  word.before == star_before(text) and word.name == name_in(text) and word.after == star_after(text)
}

fn read_word(text: Str, at: Int) -> Word {
  claim succeeds == is_word(text)
  claim if fails BadLabel(why) { points_within(why, at, at + text.size) }
  claim if succeeds { is_read_as(text, result) }

  var leading: Str? = none, after: Dose? = none, name = text
  if name.cut('*') is (digits, some(rest)) and is_numeral(digits) {
    leading = digits
    name = rest
  }

  name_at = at + text.size - name.size
  if name.cut('*') is (rest, some(digits)) {
    star_at = name_at + rest.size
    if not is_numeral(digits) { fail bad(:stray_star, star_at) }
    after = read_dose(digits, star_at + 1)
    name = rest
  }

  // The name is read first, since the 8156 in `8156*2/B` is a variety and not a star's number.
  variety = read_name(name, name_at)
  before: Dose? = if leading is some(digits) { read_dose(digits, at) } else { none }
  Word { before, name: variety, after }
}

fn read_name(text: Str, at: Int) -> Text {
  claim if succeeds { names.parsed(text) == result } else { names.parsed(text) is none }

  names.parse(text) catch e { fail bad(:name(e), at) }
}

fn is_numeral(text: Str) -> Bool {
  claim result == (number_in(text) is not none)

  names.is_number(unicode.trim(text))
}

fn read_dose(digits: Str, at: Int) -> Dose {
  proved require number_in(digits) is not none
  claim succeeds == notation.is_dose(number_in(digits))
  claim if succeeds { number_in(digits) == result }

  number = unicode.trim(digits).to_int() else fail bad(:bad_dose, at)
  Dose.of(number) else fail bad(:bad_dose, at)
}

spec fn is_mark_of(run: Slashes, left: Word, right: Word, mark: CrossMark) -> Bool {
  mark.rank == run.rank
    and (left.after is none or right.before is none)
    and mark.doses.seed == (left.after else 1)
    and mark.doses.pollen == (right.before else 1)
}

spec fn are_marks_of(slashes: [Slashes], words: [Word], marks: [CrossMark]) -> Bool {
  marks.size == slashes.size and words.size == slashes.size + 1 and every index, run in slashes {
    is_mark_of(run, words[index], words[index + 1], marks[index])
      and if run.is_numbered { 2 <= run.rank <= notation.cross_count(marks) }
  }
}

fn read_marks(slashes: [Slashes], words: [Word]) -> List<CrossMark> {
  proved require words.size == slashes.size + 1
  claim if succeeds { are_marks_of(slashes, words, result) }
  claim if fails BadLabel(why) {
    any run in slashes { why.spots == [run.start] }
  }

  claim every row: Row {
    if are_marks_of(slashes, words, row.marks) { succeeds and result == row.marks }
  }

  var marks = List<CrossMark>()
  for index, run in slashes {
    invariant marks.size == index
    invariant every i in 0..index { is_mark_of(slashes[i], words[i], words[i + 1], marks[i]) }

    seed = words[index].after
    pollen = words[index + 1].before
    if seed is not none and pollen is not none { fail bad(:two_stars, run.start) }
    marks.push(CrossMark {
      rank: run.rank,
      doses: Doses { seed: seed else 1, pollen: pollen else 1 },
    })
  }

  crosses = marks.sum(mark => Int(mark.doses.generations()))
  for run in slashes {
    if run.is_numbered and not is_likely_rank(run.rank, crosses) { fail bad(:bad_rank, run.start) }
  }

  marks
}

// Any other number is surely a variety, as in `A/5/B`, and to take it for a rank would drop a
// founder and hide an ambiguity.
fn is_likely_rank(rank: Int, crosses: Int) -> Bool { 2 <= rank <= crosses }

// Writes the label in its usual form, with `/`, `//`, and then `/3/`, `/4/` and so on.
pub fn write(tree: Pedigree) -> Text {
  claim if has_tidy_names(tree) {
    notation.is_label_of(result, tree) and cross_x.is_absent_from(result)
  }

  row = ranking.to_row(tree)
  var label = copy row.names[0]
  for index, mark in row.marks {
    invariant label == text_before(row, index) + prefix(row, index) + row.names[index]

    if mark.doses.seed > 1 { label.add("*{mark.doses.seed}") }
    label.add(if mark.rank <= 2 { "/".repeat(mark.rank) } else { "/{mark.rank}/" })
    if mark.doses.pollen > 1 { label.add("{mark.doses.pollen}*") }
    label.add(row.names[index + 1])
  }

  spec cut = Cut { runs: runs_of(row) }
  prove if has_tidy_names(tree) {
    notation.says(label, cut.runs, row) and cross_x.is_absent_from(label)
  } by {
    ranking.spelled_names_are_tidy(row.names, row.marks, tree)
    text_says_its_row(row)
    text_has_no_x(row, row.marks.size)
  }

  label
}

// A label that's written reads back as the same tree, and is only rejected if that's too deep.
pub proof fn reads_back(tree: Pedigree) {
  require has_tidy_names(tree)
  claim if write(tree) returns label {
    (if read(label) returns back { back == tree })
      and if read(label) fails { levels_of(tree) > 4096 }
  }
}

// A label with an x has the very tree of the slashed label that's printed for it, and so its
// shares.
pub proof fn x_reads_as_slashes(label: Str) {
  claim if read(label) returns tree and has_tidy_names(tree) {
    if write(tree) returns slashed {
      cross_x.is_absent_from(slashed)
        and (if read(slashed) returns same { same == tree })
        and not (read(slashed) fails)
    }
  }
}

// Gives the reason, and below it the label with a caret under each spot.
pub fn BadLabel.explain(self, label: Str) -> Text {
  if @spots.is_empty() { return @reason.message() }

  var carets = ""
  for at in @spots {
    column = unicode.display_width(printf.replace_control_chars(label[..at]))
    carets = "{carets.pad_end(column)}^"
  }

  "{@reason.message()}\n  {printf.replace_control_chars(label)}\n  {carets}"
}
