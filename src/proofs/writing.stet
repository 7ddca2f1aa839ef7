// Why the text that `write` gives says just the names and marks that it was written from.
part of label

spec fn prefix(row: Row, index: Int) -> [u8] {
  if 0 < index <= row.marks.size { dose_prefix(row.marks[index - 1].doses.pollen) } else { [] }
}

spec fn dose_prefix(dose: Int) -> [u8] {
  if dose > 1 { decimal(dose) + "*" } else { [] }
}

spec fn dose_suffix(dose: Int) -> [u8] {
  if dose > 1 { "*" + decimal(dose) } else { [] }
}

spec fn word_text(row: Row, index: Int) -> [u8] {
  if not 0 <= index < row.names.size { return [] }

  suffix = if index < row.marks.size { dose_suffix(row.marks[index].doses.seed) } else { [] }
  prefix(row, index) + row.names[index] + suffix
}

spec fn run_text(rank: Int) -> [u8] {
  if rank <= 1 { "/" } else if rank == 2 { "//" } else { "/" + decimal(rank) + "/" }
}

// All that comes before one word.
spec fn text_before(row: Row, index: Int) -> [u8] {
  if not 0 < index <= row.marks.size { return [] }
  text_before(row, index - 1) + word_text(row, index - 1) + run_text(row.marks[index - 1].rank)
}

spec fn row_text(row: Row) -> [u8] {
  text_before(row, row.marks.size) + word_text(row, row.marks.size)
}

spec fn runs_of(row: Row) -> [Span] {
  range_list(0, row.marks.size).map(index => Span {
    start: text_before(row, index).size + word_text(row, index).size,
    end: text_before(row, index + 1).size,
  })
}

proof fn decimal_is_a_number(number: Int) {
  require 0 <= number <= Int.max_value()
  claim number_in(decimal(number)) == number

  number_reads_back(number, 0)
}

proof fn word_says_its_parts(before: Int, name: Text, after: Int) {
  require 1 <= before <= 100, 1 <= after <= 100, names.is_tidy(name)

  spec word = dose_prefix(before) + name + dose_suffix(after)
  claim star_before(word) == if before > 1 { some(before) } else { none }
  claim star_after(word) == if after > 1 { some(after) } else { none }
  claim name_in(word) == name and not word.has('/')

  decimal_is_a_number(before)
  prove not name.bytes.has('*') and not name.bytes.has('/') and number_in(name) is none
  rest = name + dose_suffix(after)
  prove rest.find_or_end('*') == name.size
  prove rest[..name.size] == name
  if before > 1 {
    prove word.find_or_end('*') == decimal(before).size
    prove word[..decimal(before).size] == decimal(before)
    prove word[decimal(before).size + 1..] == rest
  } else {
    prove word == rest
  }

  prove notation.from_name(word) == rest
}

proof fn text_grows(row: Row, index: Int) {
  require 0 <= index <= row.marks.size
  decreases row.marks.size - index
  claim (text_before(row, index) + word_text(row, index)).is_prefix_of(row_text(row))

  if index < row.marks.size { text_grows(row, index + 1) }
}

proof fn word_is_in_place(row: Row, index: Int) {
  require 0 <= index <= row.marks.size

  spec label = row_text(row)
  spec runs = runs_of(row)
  claim 0 <= word_start(runs, index) <= word_end(label, runs, index) <= label.size
  claim word_at(label, runs, index) == word_text(row, index)

  text_grows(row, index)
}

proof fn run_is_in_place(row: Row, index: Int) {
  require 0 <= index < row.marks.size

  spec run = runs_of(row)[index]
  claim 0 <= run.start < run.end <= row_text(row).size
  claim piece(row_text(row), run.start, run.end) == run_text(row.marks[index].rank)

  text_grows(row, index + 1)
}

spec fn can_be_written(row: Row) -> Bool {
  row.names.size == row.marks.size + 1
    and (every name in row.names { names.is_tidy(name) })
    and every mark in row.marks { 1 <= mark.rank <= min(row.marks.size, Int.max_value()) }
}

spec fn star_for(dose: Int) -> Int? {
  if dose > 1 { dose } else { none }
}

proof fn word_reads_back(row: Row, index: Int) {
  require can_be_written(row), 0 <= index <= row.marks.size

  spec label = row_text(row)
  spec runs = runs_of(row)
  spec word = word_at(label, runs, index)
  spec before = if index > 0 { row.marks[index - 1].doses.pollen } else { 1 }
  spec after = if index < row.marks.size { row.marks[index].doses.seed } else { 1 }
  claim has_no_slash(label, word_start(runs, index), word_end(label, runs, index))
  claim is_word(word) and name_in(word) == row.names[index]
  claim star_before(word) == star_for(before) and star_after(word) == star_for(after)

  word_is_in_place(row, index)
  word_says_its_parts(before, row.names[index], after)
}

proof fn text_says_its_row(row: Row) {
  require can_be_written(row)

  spec label = row_text(row)
  spec runs = runs_of(row)
  claim notation.says(label, runs, row)

  prove every index in 0..=runs.size {
    has_no_slash(label, word_start(runs, index), word_end(label, runs, index))
      and is_word(word_at(label, runs, index))
      and name_in(word_at(label, runs, index)) == row.names[index]
  } by {
    word_reads_back(row, index)
  }

  prove every index in 0..runs.size {
    0 <= runs[index].start < runs[index].end <= label.size
      and notation.is_mark_at(label, runs, index, row.marks[index])
  } by {
    run_is_in_place(row, index)
    word_reads_back(row, index)
    word_reads_back(row, index + 1)
  }

  word_reads_back(row, 0)
  word_reads_back(row, runs.size)
}

proof fn word_has_no_x(before: Int, name: Text, after: Int) {
  require names.is_tidy(name)
  claim cross_x.is_absent_from(dose_prefix(before) + name + dose_suffix(after))

  if after > 1 { cross_x.joining_adds_none(name, '*', decimal(after)) }
}

proof fn run_adds_no_x(left: [u8], rank: Int, right: [u8]) {
  require cross_x.is_absent_from(left), cross_x.is_absent_from(right)
  claim cross_x.is_absent_from(left + run_text(rank) + right)

  if rank <= 1 {
    cross_x.joining_adds_none(left, '/', right)
  } else {
    spec digits: [u8] = if rank == 2 { [] } else { decimal(rank) }
    cross_x.joining_adds_none(left, '/', digits + ['/'] + right)
  }
}

proof fn text_has_no_x(row: Row, index: Int) {
  require can_be_written(row), 0 <= index <= row.marks.size
  claim cross_x.is_absent_from(text_before(row, index) + word_text(row, index))

  spec before = if index > 0 { row.marks[index - 1].doses.pollen } else { 1 }
  spec after = if index < row.marks.size { row.marks[index].doses.seed } else { 1 }
  word_has_no_x(before, row.names[index], after)
  if index > 0 {
    text_has_no_x(row, index - 1)
    spec earlier = text_before(row, index - 1) + word_text(row, index - 1)
    run_adds_no_x(earlier, row.marks[index - 1].rank, word_text(row, index))
  }
}
