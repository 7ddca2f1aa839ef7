// Why a label is read as the notation says.
part of label

spec fn next_slash(label: [u8], from: Int) -> Int {
  if 0 <= from <= label.size { from + label[from..].find_or_end('/') } else { label.size }
}

// Where `slashes_at` takes the run at `start` to end.
spec fn run_end(label: [u8], start: Int) -> Int {
  opaque

  if not 0 <= start < label.size { return start }

  end = label.skip(start, "/")
  next = next_slash(label, end)
  is_numbered = end == start + 1
    and number_in(label[end..next]) is not none
    and label.skip(next, "/") == next + 1
  if is_numbered { next + 1 } else { end }
}

proof fn word_ends_at_next_slash(label: [u8], runs: [Span], index: Int) {
  require is_clearly_cut_at(label, runs), 0 <= index <= runs.size

  spec start = word_start(runs, index)
  spec end = word_end(label, runs, index)
  claim 0 <= start < end <= label.size and label[start] != '/'
  claim next_slash(label, start) == end and number_in(label[start..end]) is none
}

proof fn clear_run_is_found(label: [u8], runs: [Span], index: Int) {
  require is_clearly_cut_at(label, runs), 0 <= index < runs.size

  spec run = runs[index]
  spec text = piece(label, run.start, run.end)
  claim run_end(label, run.start) == run.end
  claim (rank_in(text) else 0) <= Int.max_value()
  claim next_slash(label, run.end) == word_end(label, runs, index + 1)

  word_ends_at_next_slash(label, runs, index + 1)
  prove 0 <= run.start < run.end < label.size and rank_in(text) is not none
  prove label[run.start] == '/' and label[run.end - 1] == '/' and label[run.end] != '/'
  if notation.is_numbered(text) {
    digits = label[run.start + 1..run.end - 1]
    prove number_in(digits) is not none
    prove digits[0] != '/'
    prove label.skip(run.start, "/") == run.start + 1
  }
}

proof fn word_is_not_a_number(word: [u8]) {
  require is_word(word)
  claim word.size > 0 and number_in(word) is none
}

proof fn sound_label_is_clearly_cut(label: [u8], runs: [Span], row: Row) {
  require notation.says(label, runs, row)
  require every mark in row.marks { mark.rank <= Int.max_value() }
  claim is_clearly_cut_at(label, runs)

  prove every index in 0..=runs.size {
    word_at(label, runs, index).size > 0 and number_in(word_at(label, runs, index)) is none
  } by {
    word_is_not_a_number(word_at(label, runs, index))
  }
}
