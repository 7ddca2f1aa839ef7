// The order of crosses. A label is a row of names with a mark between each two, and the mark of
// the highest rank is the last cross.
import ./names { is_tidy }
import ./pedigree { Doses, Pedigree, has_tidy_names, levels_of, max_levels, name_count }

// The slashes between two names, and any star beside them. `//` has rank 2.
pub data CrossMark { rank: Int, doses: Doses = Doses {} }

// The positions, among a label's marks, of two that could each be the last cross.
pub data Ambiguous { first: Int, second: Int }

spec fn is_last_cross(marks: [CrossMark], at: Int) -> Bool {
  0 <= at < marks.size
    and every other in 0..marks.size { other == at or marks[other].rank < marks[at].rank }
}

// Two marks rank equally, and no later cross comes between them.
spec fn is_tie(marks: [CrossMark], first: Int, second: Int) -> Bool {
  0 <= first < second < marks.size
    and marks[first].rank == marks[second].rank
    and every between in first..second { marks[between].rank <= marks[first].rank }
}

pub spec fn has_tie(marks: [CrossMark]) -> Bool {
  any first in 0..marks.size {
    any second in 0..marks.size { is_tie(marks, first, second) }
  }
}

spec fn first_highest(marks: [CrossMark]) -> Int {
  require marks.size > 0
  claim 0 <= result < marks.size
  claim every mark in marks { mark.rank <= marks[result].rank }

  last = marks.size - 1
  if last == 0 { return 0 }

  earlier = first_highest(marks[..last])
  if marks[last].rank > marks[earlier].rank { last } else { earlier }
}

// How many levels a row's tree has, counting the founders as one.
pub spec fn levels(marks: [CrossMark]) -> Int {
  decreases marks.size
  claim 1 <= result <= marks.size + 1

  if marks.size == 0 { return 1 }

  at = first_highest(marks)
  1 + max(levels(marks[..at]), levels(marks[at + 1..]))
}

// What a label means: its highest mark is the last cross, with the seed parent on its left.
pub spec fn spells(names: [Text], marks: [CrossMark], tree: Pedigree) -> Bool {
  if names.size != marks.size + 1 { return false }

  match tree {
    :founder(name) => marks.size == 0 and names[0] == name
    :cross(seed, pollen, doses) => {
      at = name_count(seed) - 1
      is_last_cross(marks, at)
        and marks[at].doses == doses
        and spells(names[..at + 1], marks[..at], seed)
        and spells(names[at + 1..], marks[at + 1..], pollen)
    }
  }
}

// Returns the position of the highest mark. `skipped` is how many marks the label has before these.
fn last_cross(marks: [CrossMark], skipped: Int) -> Int {
  require not marks.is_empty()
  proved require 0 <= skipped <= Size.max_items()
  claim if succeeds { is_last_cross(marks, result) }
  claim if fails { has_tie(marks) }
  claim if fails Ambiguous(tie) { is_tie(marks, tie.first - skipped, tie.second - skipped) }

  var highest = 0, rival: Int? = none
  for at in 1..marks.size {
    invariant every i in 0..at { marks[i].rank <= marks[highest].rank }

    // A rival is only kept until a higher mark outranks them both.
    invariant if rival is some(other) { other < at and is_tie(marks, highest, other) }

    if marks[at].rank > marks[highest].rank {
      highest = at
      rival = none
    } else if marks[at].rank == marks[highest].rank and rival is none {
      rival = at
    }
  }

  if rival is some(at) {
    fail Ambiguous { first: skipped + highest, second: skipped + at }
  }

  highest
}

// Builds the pedigree that a label's names and marks stand for.
pub fn to_pedigree(names: [Text], marks: [CrossMark]) -> Pedigree {
  require names.size == marks.size + 1
  claim if succeeds { spells(names, marks, result) }

  // A row is accepted unless it has a tie, at any level, or really is too deep.
  claim succeeds == (not has_tie(marks) and levels(marks) <= 4096)
  claim if fails Ambiguous(tie) { has_tie(marks) and is_tie(marks, tie.first, tie.second) }
  claim if fails TooDeep(_) { levels(marks) > 4096 }
  claim every tree: Pedigree {
    if spells(names, marks, tree) { succeeds == (levels_of(tree) <= 4096) }
  }

  claim if succeeds {
    every tree: Pedigree {
      if spells(names, marks, tree) { result == tree }
    }
  } by {
    has_one_reading(names, marks, result, tree)
  }

  prove every tree: Pedigree {
    if spells(names, marks, tree) { not has_tie(marks) and levels(marks) == levels_of(tree) }
  } by {
    spelled_row_is_sound(names, marks, tree)
  }

  subtree(names, marks, 0, max_levels)
}

// Builds one parent, which may have `room` levels. They're counted here and not by `max_depth`,
// since a proof can't tell when that fails.
fn subtree(names: [Text], marks: [CrossMark], skipped: Int, room: Size) -> Pedigree {
  require names.size == marks.size + 1
  proved require 0 <= skipped <= Size.max_items() - marks.size
  claim if succeeds {
    spells(names, marks, result) and name_count(result) == names.size
  }

  claim if succeeds { not has_tie(marks) and levels(marks) <= room }
  claim if fails Ambiguous(tie) {
    has_tie(marks) and is_tie(marks, tie.first - skipped, tie.second - skipped)
  }

  claim if fails TooDeep(_) { levels(marks) > room }

  if room == 0 { fail TooDeep {} }
  if marks.is_empty() { return :founder(names[0]) }

  at = last_cross(marks, skipped)
  seed = subtree(names[..at + 1], marks[..at], skipped, room - 1)
  pollen = subtree(names[at + 1..], marks[at + 1..], skipped + at + 1, room - 1)
  :cross(seed, pollen, marks[at].doses)
}

// A label's names and marks, from left to right.
pub data Row { names: List<Text> = [], marks: List<CrossMark> = [] }

// Lays a pedigree out for writing, and gives each cross the lowest rank that it can have.
pub fn to_row(tree: Pedigree) -> Row {
  claim spells(result.names, result.marks, tree)
  claim every mark in result.marks { 1 <= mark.rank <= result.marks.size }

  var row = Row {}
  _ = add_to_row(edit row, tree)
  row
}

// Returns the rank of the tree's last cross, or 0 for a founder.
fn add_to_row(edit row: Row, tree: Pedigree) -> Int {
  spec names_before = (old row).names.size
  spec marks_before = (old row).marks.size
  claim (old row).names.is_prefix_of(row.names) and (old row).marks.is_prefix_of(row.marks)
  claim row.names.size == names_before + name_count(tree)
  claim spells(row.names[names_before..], row.marks[marks_before..], tree)
  claim every at in marks_before..row.marks.size { 1 <= row.marks[at].rank <= result }
  claim 0 <= result < name_count(tree)

  match tree {
    :founder(name) => {
      row.names.push(name)
      0
    }
    :cross(seed, pollen, doses) => {
      seed_rank = add_to_row(edit row, seed)
      at = row.marks.size
      row.marks.push(CrossMark { rank: 0, doses })  // Its rank depends on the pollen parent too.
      rank = max(seed_rank, add_to_row(edit row, pollen)) + 1
      row.marks[at].rank = rank
      rank
    }
  }
}

// A row can't be read in two ways, so what `to_row` lays out can only read back as the same tree.
pub proof fn has_one_reading(names: [Text], marks: [CrossMark], a: Pedigree, b: Pedigree) {
  require spells(names, marks, a), spells(names, marks, b)
  claim a == b

  if a is :cross(a_seed, a_pollen, _) and b is :cross(b_seed, b_pollen, _) {
    at = name_count(a_seed) - 1
    has_one_reading(names[..at + 1], marks[..at], a_seed, b_seed)
    has_one_reading(names[at + 1..], marks[at + 1..], a_pollen, b_pollen)
  }
}

// What `to_row` lays out is never rejected as ambiguous, and is only too deep if its tree is.
pub proof fn spelled_row_is_sound(names: [Text], marks: [CrossMark], tree: Pedigree) {
  require spells(names, marks, tree)
  claim not has_tie(marks)
  claim levels(marks) == levels_of(tree)

  if tree is :cross(seed, pollen, _) {
    at = name_count(seed) - 1
    spelled_row_is_sound(names[..at + 1], marks[..at], seed)
    spelled_row_is_sound(names[at + 1..], marks[at + 1..], pollen)
  }
}

pub proof fn spelled_names_are_tidy(names: [Text], marks: [CrossMark], tree: Pedigree) {
  require spells(names, marks, tree), has_tidy_names(tree)
  claim every name in names { is_tidy(name) }

  if tree is :cross(seed, pollen, _) {
    at = name_count(seed) - 1
    spelled_names_are_tidy(names[..at + 1], marks[..at], seed)
    spelled_names_are_tidy(names[at + 1..], marks[at + 1..], pollen)
  }
}
