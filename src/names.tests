// Every rule for a name, tried on the name alone and within a label.
import ./label { read, reading, rejection }
import ./pedigree { Pedigree }
import ./samples

fn is_name(typed: Str) -> Bool {
  (parse(typed) catch _ { none }) is not none
}

// Every invisible character that a name may have.
fn invisibles() -> List<Char> {
  List
    .filled_by(0xf_0000, code => u32(code))
    .filter_map(code => Char.of(code))
    .filter(c => unicode.is_default_ignorable(c) and not c.is_unsafe_to_print())
}

// ---- What may be a name ----

test "a name keeps its spelling, with single spaces" {
  expect parse("  Cherokee   Purple\t") == "Cherokee Purple"
  expect parse("Brandywine (Sudduth's)") == "Brandywine (Sudduth's)"
  expect parse("Rose ([a] \{b})") == "Rose ([a] \{b})"
  expect parse("No. 8156") == "No. 8156"
  expect parse("4th of July #2") == "4th of July #2"
  expect parse("桃太郎") == "桃太郎"
  for name in ["農林１０号", "桃太郎（Ｆ１）", "Danvers ½ Long", "„Berner Rose“"] {
    expect parse(name) == name
  }
}

test "what could be misread isn't a name" {
  expect parse(each("", "  ", "\u{200b}")) fails :empty
  expect parse(each("8156", " 3 ", "3\u{200b}")) fails :number
  expect parse(each("A/B", "A*2", "Lot 4 = A", "A=\u{338}B")) fails :reserved
  expect parse("#5") fails :comment
  expect parse(each("(A", "B)", ")A(", "[A", "(A]", "([A)]")) fails :open_bracket
  expect parse(each("A\tB", "A\nB", "\u{1b}[0m")) fails :unprintable
}

test "a name with several faults is refused for the first in the order of the rules" {
  expect parse("A\tB # note") fails :stray_hash
  expect parse("A\tB=C") fails :unprintable
  expect parse("#5=") fails :reserved
  expect parse("#5 (") fails :comment
  expect parse(each("(A∗", "(A＊", "'#5 ('")) fails :open_bracket
  expect parse(each("A∗ x B", "A＊ x B", "（A∗")) fails :look_alike
  expect parse("（A x B") fails :open_bracket
  expect parse("'A x B") fails :cross
  expect parse(each("'A ✕ B", "'A'³")) fails :quotation
  expect parse("A ✕ B³") fails :like_x
}

test "a missing or misleading name is rejected" {
  expect rejection("") == (:name(:empty), [0])
  expect rejection("/A") == (:name(:empty), [0])
  expect rejection(each("A/", "A/ /B", "A/*2//B")) == (:name(:empty), [2])
  expect rejection(each("A/3", "A/3//B")) == (:name(:number), [2])
  expect rejection("8156*2/B") == (:name(:number), [5])
  expect rejection("(A/B)//C") == (:name(:open_bracket), [0])
}

// ---- Notation in another form ----

// `typed` is another form of `plain`, and is tried wherever a label has notation.
fn expect_read_as_it_looks(typed: Str, plain: Str) {
  for pattern in ["A_B", "A_2/B", "A/2_B", "A/_/B", "_/B", "_A/B", "A/B_"] {
    as_typed = reading(pattern.replace("_", typed)) catch _ { continue }
    as_it_looks = reading(pattern.replace("_", plain)) catch _ { "rejected" }
    expect as_typed.replace(typed, plain) == as_it_looks
  }
}

test "notation in any other form is rejected, or else is read as it looks" {
  set_time_limit(120s)
  for code in 0x80..0x2_0000 {
    c = Char.of(u32(code)) else continue
    plain = unicode.nfkc("{c}")
    if plain != "{c}" and plain.chars.any(part => part is '\u{2044}' | '\u{2215}') {
      // A sign such as ½ or ㎧ has a stroke of its own, which nobody would take for a cross.
      expect reading("A{c}/B") == "(A{c} + B)"
    } else if plain.bytes.any(b => b.is_digit() or "/*=#()[]\{}".bytes.has(b)) {
      expect_read_as_it_looks("{c}", plain)
    }
  }
}

test "a slash or a star that's pasted from print is rejected" {
  for c in "\u{2044}\u{2215}\u{29f8}\u{2571}⫽⫻∗⁎✱".chars {
    for label in ["A{c}B/C", "A{c}2/B"] { expect rejection(label) == (:name(:look_alike), [0]) }
  }
}

// ---- Notes and numbers after a # ----

test "a note is blamed for whatever else is wrong in it" {
  note = each("", " 5* taste", " a = b", " 1/5/2024", " :)", "\tMay", " \u{ff0f}", "#2")
  expect rejection("A/B #{note}") == (:name(:stray_hash), [4])
  expect rejection("A/ #{note}") == (:name(:stray_hash), [3])
}

expect rejection(each("A/#2", "A/＃２")) == (:name(:comment), [2])

// What a reader takes a piece of a name for.
type Look = hash | digit | nothing | other

table NamePiece | text: Str  | look: Look {
  hash          | "#"        | :hash
  wide_hash     | "＃"       | :hash
  digit         | "2"        | :digit
  wide_digit    | "２"       | :digit
  invisible     | "\u{200b}" | :nothing
  letter        | "é"        | :other
  space         | " "        | :other
}

test "a name is kept whole if each # numbers it, and else is refused at the first that doesn't" (
  pieces: List<NamePiece>,
) {
  var name = "B", seen = List<(Int, Look)>()
  for piece in pieces {
    if piece.look is not :nothing { seen.push((name.size, piece.look)) }
    name.add(piece.text)
  }

  var notes = List<Int>()
  for index, (at, look) in seen {
    if look is :hash and seen.get(index + 1)?.1 != :digit { notes.push(at) }
  }

  (before, after) = each(("", ""), ("", "*2/C"), ("A/2*", ""), ("A/", "/2/C"))
  label = "{before}{name}{after}"
  if notes.first() is some(at) {
    expect rejection(label)?.1 == [before.size + at]
  } else {
    expect reading(label).contains(name.words().list().join(" "))
  }
}

test "every form of # needs a digit after it, and every form of a digit will do" {
  set_time_limit(120s)
  for code in 0..0x2_0000 {
    c = Char.of(u32(code)) else continue
    plain = unicode.nfkc("{c}")
    if plain.contains("#") {
      expect rejection("A {c} note")?.1 == [2]
      expect reading("A {c}2") == "A {c}2"
    }

    if "⁰¹²³⁴⁵⁶⁷⁸⁹".contains("{c}") {
      expect rejection("A #{c}") == (:name(:raised), [0])
      expect reading("A #{c}b") == "A #{c}b"
    } else if plain[0].is_digit() {
      expect reading("A #{c}") == "A #{c}"
    } else if code < 0x80 or plain != "{c}" {
      expect rejection("A #{c}")?.1 == [2]
    }
  }
}

// The sharp sign isn't a #.
expect parse("CP ♯ purple") == "CP ♯ purple"

// ---- Brackets ----

// Unicode files these with its brackets.
const quotation_marks = "\u{201a}\u{201e}\u{2e42}\u{301d}\u{301e}\u{301f}"

fn brackets(category: unicode.Category) -> List<Char> {
  List
    .filled_by(0x2_0000, code => u32(code))
    .filter_map(code => Char.of(code))
    .filter(c => unicode.category(c) == category and not quotation_marks.contains("{c}"))
}

test "every bracket in Unicode has to close within a name, with its own kind" {
  set_time_limit(120s)
  (openings, closings) = (brackets(:open_punctuation), brackets(:close_punctuation))
  expect openings.size == closings.size
  for at, opening in openings {
    // Unicode lists both halves in the same order, but for two pairs that it crosses.
    own = if opening == '⦍' { '⦐' } else if opening == '⦏' { '⦎' } else { closings[at] }
    expect rejection("{opening}A/B{own}//B") == (:name(:open_bracket), [0])
    expect rejection("A/B{own}") == (:name(:open_bracket), [2])
    for name in ["A {opening}red{own}", "A{opening}B{own}"] {
      expect reading("{name}/B") == "({name} + B)"
    }

    for other in closings {
      if unicode.nfkc("{other}") != unicode.nfkc("{own}") {
        expect rejection("A {opening}red{other}") == (:name(:open_bracket), [0])
      }
    }
  }
}

test "a low or an East Asian quotation mark isn't a bracket" {
  for c in quotation_marks.chars { expect reading("A {c}B") == "A {c}B" }
}

// ---- Quotation marks ----

test "just one pair of like quotation marks is dropped, and no name begins with a mark" {
  (single, double) = ("'‘’".char_list(), "\"“”".char_list())
  hidden = each("", "\u{200b}", " \u{2060} ")
  for first in single + double {
    expect parse("{hidden}{first}") fails _
    expect parse("{hidden}{first}A") fails _
    for last in single + double {
      if single.has(first) == single.has(last) {
        expect parse("{hidden}{first} A{last}s {last}{hidden}") == "A{last}s"
      } else {
        expect parse("{hidden}{first}A{last}{hidden}") fails _
      }

      expect parse("{first}{hidden}{last}A{last}{first}") fails _
    }
  }
}

fn tree_if_any(text: Str) -> Pedigree? {
  read(text) catch _ { none }
}

test "a name means the same in quotation marks as without them, wherever it stands" {
  set_time_limit(120s)
  (before, after) = each(("'", "'"), ("“ ", " ”"), ("\u{200b} ‘\u{a0}", " ' \u{ad}"))
  for name in samples.joinings(["N", "x", " X ", " ", "\u{200b}", "2", "#", "s'", "s\""], 4) {
    quoted = "{before}{name}{after}"
    if tree_if_any(name) is not some(:founder(_)) {
      expect tree_if_any(quoted) is not some(:founder(_))
      continue
    }

    for pattern in ["_", "_/_", "A/2*_*3//B", "_ x B", "B x _", "_ x _"] {
      if tree_if_any(pattern.replace("_", name)) is some(tree) {
        expect read(pattern.replace("_", quoted)) == tree
      }
    }
  }
}

test "a quotation mark that isn't one of a pair doesn't hide a cross" {
  for label in ["A x '", "” x B", "'A' x ”", "A x '/B'", "A' x '", "'A x B x '"] {
    expect tree_if_any(label) is none
  }
}

// ---- What looks like an x ----

test "a name is refused just when a reader sees an x alone between its other words" {
  set_time_limit(120s)
  x = each("x", "X", "×", "ｘ", "Ｘ", "✕", "✖", "⨯", "\u{445}", "\u{425}")
  for middle in samples.joinings(["N", x, " ", "\u{3000}", "\u{200b}"], 5) {
    typed = "A{middle}B"
    seen = typed.replace("\u{200b}", "").replace("\u{3000}", " ")
    expect is_name(typed) == not seen.contains(" {x} ")
  }

  for name in ["{x}", "{x} {x}", "{x}\u{ad} A", "A \u{ad}{x}"] { expect parse(name) == name }
}

test "no invisible character hides an x" {
  set_time_limit(120s)
  for c in invisibles() {
    for typed in ["A {c}x B", "A ×{c} B", "A {c}✕{c} B"] { expect not is_name(typed) }
  }
}

// ---- Raised digits ----

test "a name is refused just when a reader sees a raised digit at one of its ends" {
  set_time_limit(120s)
  digit = each("⁰¹²³⁴⁵⁶⁷⁸⁹".char_list())
  ends = samples.joinings(["{digit}", "2", "₂", "ⁿ", " ", "\u{200b}"], 3)
  for end in ends {
    for typed in ["A{end}", "{end}A", "A #1{end}", "' {end}A{end} '"] {
      seen = typed.replace("\u{200b}", "").replace("'", "").replace(" ", "")
      expect is_name(typed) == not (seen.starts_with("{digit}") or seen.ends_with("{digit}"))
    }
  }

  expect parse(each("{digit}", "1{digit}", "{digit}\u{200b}{digit}")) fails :number
}

test "no invisible character hides a raised digit" {
  set_time_limit(120s)
  for c in invisibles() {
    for typed in ["A³{c}", "{c} ³A"] { expect not is_name(typed) }
  }
}

// ---- When two names are the same ----

test "names that read the same have one key" {
  expect key("Aunt  Ruby’s") == key("aunt ruby's")
  expect key("Cœur de Bœuf") == key("CŒUR\u{a0}DE BŒUF")
  expect key("Jalape\u{f1}o") == key("Jalapen\u{303}o")
  expect key("Sun\u{ad}gold") == key("Sungold")
}

test "names that read differently don't" {
  expect key("Sun Gold") != key("Sungold")
  expect key("Rosé") != key("Rose")
}

// Each piece is typed in one way, and seen as `seen`, in lower case. No two pieces' `seen` can join
// to make a third's.
table Piece  | typed: Str | seen: Str {
  small      | "a"        | "a"
  capital    | "A"        | "a"
  other      | "e"        | "e"
  accented   | "\u{e9}"   | "é"
  combined   | "E\u{301}" | "é"
  digit      | "1"        | "1"
  hyphen     | "-"        | "-"
  comma      | ","        | ","
  apostrophe | "'"        | "'"
  curly      | "’"        | "'"
  opening    | "‘"        | "'"
  reversed   | "‛"        | "'"
  letter     | "\u{2bc}"  | "'"
  turned     | "\u{2bb}"  | "'"
  acute      | "´"        | "'"
  backtick   | "`"        | "'"
  prime      | "′"        | "'"
  wide_quote | "＇"       | "'"
  space      | " "        | " "
  wide_space | "\u{3000}" | " "
  invisible  | "\u{200b}" | ""
}

fn typed_as(pieces: [Piece]) -> Text { pieces.map(piece => piece.typed).join("") }

fn seen_as(pieces: [Piece]) -> Text {
  pieces.map(piece => piece.seen).join("").words().list().join(" ")
}

test "changing one piece of a name changes its key just when a reader would see it" (
  before: List<Piece>,
  after: List<Piece>,
  one: Piece,
) {
  a = before + [one] + after
  for other in Piece.all {
    b = before + [other] + after
    expect (key(typed_as(a)) == key(typed_as(b))) == (seen_as(a) == seen_as(b))
  }
}

test "no character's case, or the way that its accent was typed, changes a key" {
  set_time_limit(120s)
  for code in 0..0x2_0000 {
    c = Char.of(u32(code)) else continue
    typed = "{c}"

    // The capital of the Turkish ı is also the capital of i, so it's left to the synonym list.
    capital = if c == 'ı' { typed } else { unicode.upper(typed) }
    for other in [capital, unicode.lower(typed), unicode.nfd(typed)] {
      if other != typed { expect key(other) == key(typed) }
    }
  }
}

// ---- A printed name reads back ----

// The proofs that a label reads back rest on this.
fn reads_as_itself(typed: Str) -> Bool {
  name = parse(typed) catch _ { return true }
  again = parse(name) catch _ { return false }
  again == name and key(name) == key(quotes.inside(typed) else typed)
}

test "a name that's printed reads as itself" (pieces: List<Piece>, text: Text) {
  expect reads_as_itself(typed_as(pieces)) and reads_as_itself(text)
  expect reads_as_itself(typed_as(pieces) + text)
}

test "a name with any space, control or invisible character reads as itself once it's printed" {
  set_time_limit(120s)
  for code in 0..0x11_0000 {
    c = Char.of(u32(code)) else continue
    if code < 0x100 or c.is_space() or c.is_unsafe_to_print() or unicode.is_default_ignorable(c) {
      expect reads_as_itself("{c}") and reads_as_itself("{c} 1{c}")
      expect reads_as_itself("{c} A{c} {c}B {c}")
    }
  }
}
