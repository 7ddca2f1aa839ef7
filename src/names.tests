import ./samples

test "a name keeps its spelling, with single spaces" {
  expect parse("  Cherokee   Purple\t") == "Cherokee Purple"
  expect parse("Brandywine (Sudduth's)") == "Brandywine (Sudduth's)"
  expect parse("Rose ([a] \{b})") == "Rose ([a] \{b})"
  expect parse("No. 8156") == "No. 8156"
  expect parse("4th of July #2") == "4th of July #2"
  expect parse("桃太郎") == "桃太郎"
  for name in ["農林１０号", "桃太郎（Ｆ１）", "Danvers ½ Long", "„Berner Rose“"] {
    expect parse(name) == name
  }
}

test "what could be misread isn't a name" {
  expect parse(each("", "  ", "\u{200b}")) fails :empty
  expect parse(each("8156", " 3 ", "3\u{200b}")) fails :number
  expect parse(each("A/B", "A*2", "Lot 4 = A", "A=\u{338}B")) fails :reserved
  expect parse("#5") fails :comment
  expect parse(each("(A", "B)", ")A(", "[A", "(A]", "([A)]")) fails :open_bracket
  expect parse(each("A\tB", "A\nB", "\u{1b}[0m")) fails :unprintable
}

test "a name with several faults is refused for the first in the order of the rules" {
  expect parse("A\tB # note") fails :stray_hash
  expect parse("A\tB=C") fails :unprintable
  expect parse("#5=") fails :reserved
  expect parse("#5 (") fails :comment
  expect parse(each("(A∗", "(A＊", "'#5 ('")) fails :open_bracket
  expect parse(each("A∗ x B", "A＊ x B", "（A∗")) fails :look_alike
  expect parse("（A x B") fails :open_bracket
  expect parse("'A x B") fails :cross
  expect parse(each("'A ✕ B", "'A'³")) fails :quotation
  expect parse("A ✕ B³") fails :like_x
}

test "names that read the same have one key" {
  expect key("Aunt  Ruby’s") == key("aunt ruby's")
  expect key("Cœur de Bœuf") == key("CŒUR\u{a0}DE BŒUF")
  expect key("Jalape\u{f1}o") == key("Jalapen\u{303}o")
  expect key("Sun\u{ad}gold") == key("Sungold")
}

test "names that read differently don't" {
  expect key("Sun Gold") != key("Sungold")
  expect key("Rosé") != key("Rose")
}

// Each piece is typed in one way, and seen as `seen`, in lower case. No two pieces' `seen` can join
// to make a third's.
table Piece  | typed: Str | seen: Str {
  small      | "a"        | "a"
  capital    | "A"        | "a"
  other      | "e"        | "e"
  accented   | "\u{e9}"   | "é"
  combined   | "E\u{301}" | "é"
  digit      | "1"        | "1"
  hyphen     | "-"        | "-"
  comma      | ","        | ","
  apostrophe | "'"        | "'"
  curly      | "’"        | "'"
  opening    | "‘"        | "'"
  reversed   | "‛"        | "'"
  letter     | "\u{2bc}"  | "'"
  turned     | "\u{2bb}"  | "'"
  acute      | "´"        | "'"
  backtick   | "`"        | "'"
  prime      | "′"        | "'"
  wide_quote | "＇"       | "'"
  space      | " "        | " "
  wide_space | "\u{3000}" | " "
  invisible  | "\u{200b}" | ""
}

fn typed_as(pieces: [Piece]) -> Text { pieces.map(piece => piece.typed).join("") }

fn seen_as(pieces: [Piece]) -> Text {
  pieces.map(piece => piece.seen).join("").words().list().join(" ")
}

test "changing one piece of a name changes its key just when a reader would see it" (
  before: List<Piece>,
  after: List<Piece>,
  one: Piece,
) {
  a = before + [one] + after
  for other in Piece.all {
    b = before + [other] + after
    expect (key(typed_as(a)) == key(typed_as(b))) == (seen_as(a) == seen_as(b))
  }
}

test "no character's case, or the way that its accent was typed, changes a key" {
  set_time_limit(120s)
  for code in 0..0x2_0000 {
    c = Char.of(u32(code)) else continue
    typed = "{c}"

    // The capital of the Turkish ı is also the capital of i, so it's left to the synonym list.
    capital = if c == 'ı' { typed } else { unicode.upper(typed) }
    for other in [capital, unicode.lower(typed), unicode.nfd(typed)] {
      if other != typed { expect key(other) == key(typed) }
    }
  }
}

// The proofs that a label reads back rest on this.
fn reads_as_itself(typed: Str) -> Bool {
  name = parse(typed) catch _ { return true }
  again = parse(name) catch _ { return false }
  again == name and key(name) == key(quotes.inside(typed) else typed)
}

test "a name that's printed reads as itself" (pieces: List<Piece>, text: Text) {
  expect reads_as_itself(typed_as(pieces)) and reads_as_itself(text)
  expect reads_as_itself(typed_as(pieces) + text)
}

test "so does a name with any space, control or invisible character" {
  set_time_limit(120s)
  for code in 0..0x11_0000 {
    c = Char.of(u32(code)) else continue
    if code < 0x100 or c.is_space() or c.is_unsafe_to_print() or unicode.is_default_ignorable(c) {
      expect reads_as_itself("{c}") and reads_as_itself("{c} 1{c}")
      expect reads_as_itself("{c} A{c} {c}B {c}")
    }
  }
}

// The sharp sign isn't a #.
expect parse("CP ♯ purple") == "CP ♯ purple"

test "just one pair of like quotation marks is dropped, and no name begins with a mark" {
  (single, double) = ("'‘’".char_list(), "\"“”".char_list())
  hidden = each("", "\u{200b}", " \u{2060} ")
  for first in single + double {
    expect parse("{hidden}{first}") fails _
    expect parse("{hidden}{first}A") fails _
    for last in single + double {
      if single.has(first) == single.has(last) {
        expect parse("{hidden}{first} A{last}s {last}{hidden}") == "A{last}s"
      } else {
        expect parse("{hidden}{first}A{last}{hidden}") fails _
      }

      expect parse("{first}{hidden}{last}A{last}{first}") fails _
    }
  }
}

fn is_name(typed: Str) -> Bool {
  (parse(typed) catch _ { none }) is not none
}

test "a name is refused just when a reader sees an x alone between its other words" {
  set_time_limit(120s)
  x = each("x", "X", "×", "ｘ", "Ｘ", "✕", "✖", "⨯", "\u{445}", "\u{425}")
  for middle in samples.joinings(["N", x, " ", "\u{3000}", "\u{200b}"], 5) {
    typed = "A{middle}B"
    seen = typed.replace("\u{200b}", "").replace("\u{3000}", " ")
    expect is_name(typed) == not seen.contains(" {x} ")
  }

  for name in ["{x}", "{x} {x}", "{x}\u{ad} A", "A \u{ad}{x}"] { expect parse(name) == name }
}

// Every invisible character that a name may have.
fn invisibles() -> List<Char> {
  List
    .filled_by(0xf_0000, code => u32(code))
    .filter_map(code => Char.of(code))
    .filter(c => unicode.is_default_ignorable(c) and not c.is_unsafe_to_print())
}

test "no invisible character hides an x" {
  set_time_limit(120s)
  for c in invisibles() {
    for typed in ["A {c}x B", "A ×{c} B", "A {c}✕{c} B"] { expect not is_name(typed) }
  }
}

test "a name is refused just when a reader sees a raised digit at one of its ends" {
  set_time_limit(120s)
  digit = each("⁰¹²³⁴⁵⁶⁷⁸⁹".char_list())
  ends = samples.joinings(["{digit}", "2", "₂", "ⁿ", " ", "\u{200b}"], 3)
  for end in ends {
    for typed in ["A{end}", "{end}A", "A #1{end}", "' {end}A{end} '"] {
      seen = typed.replace("\u{200b}", "").replace("'", "").replace(" ", "")
      expect is_name(typed) == not (seen.starts_with("{digit}") or seen.ends_with("{digit}"))
    }
  }

  expect parse(each("{digit}", "1{digit}", "{digit}\u{200b}{digit}")) fails :number
}

test "no invisible character hides a raised digit" {
  set_time_limit(120s)
  for c in invisibles() {
    for typed in ["A³{c}", "{c} ³A"] { expect not is_name(typed) }
  }
}
