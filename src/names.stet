// The names of varieties: what may be one, and when two are the same.
import unicode
import ./cross_x
import ./quotes

pub table BadName | message: Str {
  empty           | "a variety's name is missing"
  number          | "a name can't be just a number, so write it as in No. 8156"
  reserved        | "a name can't contain /, * or ="
  look_alike      | "a character here only looks like /, * or =, so type the plain one"
  comment         | "a name can't begin with #, and a comment needs a space after its #"
  stray_hash      | "a comment needs its own line that begins with # and a space, and a number is written as in #2"
  open_bracket    | "a bracket has to close within one name, since only slashes group crosses"
  unprintable     | "a name can't contain a tab or another control character"
  cross           | "a name with an x between spaces would be read as a cross, so close up a space, as in Mentha ×piperita"
  quotation       | "a name can't begin with a quotation mark, though one pair may go around all of it"
  like_x          | "a word here only looks like an x, so for a cross type a plain one, or else close up a space"
  raised          | "a name can't begin or end with a raised digit, so write a backcross with a star, as in A*3/B"
}

pub fn is_number(text: Str) -> Bool { not text.is_empty() and text.bytes.all(b => b.is_digit()) }

// Returns the name as it's printed, with single spaces between its words and no quotation marks
// around it.
//
// Each rule looks at the form of the name in which its fault shows. A name that breaks several is
// refused for the first, so the order of the rules picks the message.
pub fn parse(text: Str) -> Text {
  // `typed` is all that stands in the label, so none of it may be notation. A note may hold
  // anything, so its # comes first. `unquoted` has just the characters that are kept, so a tab
  // right inside the quotation marks is no fault.
  typed = unicode.trim(text)
  unquoted = unicode.trim(quotes.inside(typed) else typed)
  if find_stray_hash(typed) is not none { fail BadName.stray_hash }
  if unquoted.chars.any(c => c.is_unsafe_to_print()) { fail BadName.unprintable }
  refuse_notation(typed, for_symbol: :reserved)
  if unquoted.chars.any(is_typeset_notation) { fail BadName.look_alike }

  // `seen` is what a reader takes in, so no quotation mark or invisible character hides a fault
  // there. NFKC makes its full-width and other forms plain.
  seen = key(unquoted)
  refuse_notation(unicode.nfkc(seen), for_symbol: :look_alike)

  // `printed` goes into new labels, where it has to be read as this one name again.
  printed = unicode.words(unquoted).join(" ")
  if not cross_x.find(printed).is_empty() { fail BadName.cross }
  if quotes.begins_with_quote(printed) { fail BadName.quotation }

  // These would read back, but a reader sees a cross or a backcross in them. A real x looks like
  // one too, so they come after the rule for that.
  if has_inner_x(seen) { fail BadName.like_x }
  if unicode.trim_where(seen, is_raised_digit) != seen { fail BadName.raised }

  printed
}

// Fails if the text could be taken for a part of the notation: a gap, a rank, a symbol, a comment
// or a group of crosses. `for_symbol` is the fault that a /, * or = in it stands for.
fn refuse_notation(text: Str, for_symbol: BadName) {
  if text.is_empty() { fail BadName.empty }
  if is_number(text) { fail BadName.number }
  if text.bytes.any(b => b is '/' | '*' | '=') { fail for_symbol }
  if text.starts_with("#") { fail BadName.comment }
  if not brackets_close(text) { fail BadName.open_bracket }
}

// Returns the byte offset of the first # that a reader sees no digit right after. It could start a
// note, while one with a digit numbers a selection.
pub fn find_stray_hash(text: Str) -> Size? {
  var waiting: Size? = none
  for (at, c) in unicode.char_indices(text) {
    if waiting is none {
      if c is '#' | '＃' | '﹟' { waiting = at }
    } else if looks_like_digit(c) {
      waiting = none
    } else if not unicode.is_default_ignorable(c) {
      break
    }
  }

  waiting
}

fn looks_like_digit(c: Char) -> Bool { unicode.nfkc("{c}").get(0) is some('0'..='9') }

// The slashes and stars of print, which NFKC doesn't turn into plain ones.
fn is_typeset_notation(c: Char) -> Bool {
  c is '\u{2044}' | '\u{2215}' | '\u{29f8}' | '\u{2571}' | '⫽' | '⫻' | '∗' | '⁎' | '✱'
}

// Some word but the first or last looks like an x. `seen` is a key, so it has no capitals and
// nothing invisible. U+0445 is the Cyrillic letter.
fn has_inner_x(seen: Str) -> Bool {
  (_, some(rest)) = seen.cut(' ') else return false
  (inner, some(_)) = rest.cut_last(' ') else return false
  inner.words().any(word => word is "x" | "×" | "ｘ" | "✕" | "✖" | "⨯" | "\u{445}")
}

// Breeders' books write `A*3/B` as `A³/B`.
fn is_raised_digit(c: Char) -> Bool { c is '⁰' | '¹' | '²' | '³' | '⁴'..='⁹' }

// What `parse` gives, for claims, or none if the text isn't a name.
pub spec fn parsed(typed: [u8]) -> Text? {
  opaque

  // Wherever a name comes from, a label can't take it for a cross.
  claim if result is some(name) { cross_x.is_absent_from(name) }

  if typed.size > Size.max_items() or not is_utf8(typed) { none } else { parse_if_any(typed) }
}

// The name is as `parse` would print it, so it reads as itself in a label. That all of `parse`'s
// results are tidy is only tested.
pub spec fn is_tidy(name: Text) -> Bool { parsed(name) == name }

// This is only here for the prover. It knows nothing about a call that might not return, and
// `parse` builds lists, so it could run out of memory. But it takes an ordinary function's optional
// result to be none in that case. So where this gives a name, a proof can use the body of `parse`.
fn parse_if_any(typed: Str) -> Text? {
  // Nothing in a name can be taken for a label's slashes, ranks or stars.
  claim if result is not none {
    not typed.is_empty()
      and not is_number(unicode.trim(typed))
      and not typed.bytes.has('/')
      and not typed.bytes.has('*')
  }

  parse(typed) catch _ { none }
}

// Unicode's pairs, apart from the full-width and other forms that NFKC turns into these.
const opening_brackets: List<Char> =
  "([\{༺༼᚛⁅⌈⌊❨❪❬❮❰❲\u{2774}⟅⟦⟨⟪⟬⟮⦃⦅⦇⦉⦋⦍⦏⦑⦓⦕⦗⧘⧚⧼⸢⸤⸦⸨⹕⹗⹙⹛〈《「『【〔〖〘〚\u{fd3f}".char_list()

const closing_brackets: List<Char> =
  ")]}༻༽᚜⁆⌉⌋❩❫❭❯❱❳\u{2775}⟆⟧⟩⟫⟭⟯⦄⦆⦈⦊⦌⦐⦎⦒⦔⦖⦘⧙⧛⧽⸣⸥⸧⸩⹖⹘⹚⹜〉》」』】〕〗〙〛\u{fd3e}".char_list()

// Without this check, `(A/B)//C` would have the founders "(A" and "B)".
fn brackets_close(name: Str) -> Bool {
  var awaited = List<Char>()
  for c in name.chars {
    if unicode.category(c) is not :open_punctuation | :close_punctuation { continue }
    if opening_brackets.find(c) is some(kind) { awaited.push(closing_brackets[kind]) }
    if closing_brackets.has(c) and awaited.pop() != c { return false }
  }

  awaited.is_empty()
}

// Two names have the same key if they differ only in case, spacing, invisible characters, the
// style of an apostrophe or how an accent was typed.
pub fn key(name: Str) -> Text {
  claim result == key_of(name)

  folded(name)
}

// The key, for claims. A proof's text may be longer than any that code can hold.
pub spec fn key_of(name: Str) -> Text {
  opaque

  if name.size > Size.max_items() { name } else { folded(name) }
}

fn folded(name: Str) -> Text {
  visible = unicode.split_where(name, unicode.is_default_ignorable).join("")
  caseless = unicode.name_key(unicode.words(visible).join(" "))
  unicode.split_where(caseless, is_apostrophe).join("'")
}

// What keyboards and word processors give for one. U+02BB and U+02BC are letters, as in Hawaiʻi.
fn is_apostrophe(c: Char) -> Bool {
  c is '\'' | '’' | '‘' | '‛' | '´' | '`' | '′' | '＇' | '\u{2bb}' | '\u{2bc}'
}
