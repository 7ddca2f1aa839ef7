// The quotation marks that may go around a name, as in `'Sunrise'`.
import unicode

table Mark     | text: Str | is_double: Bool {
  single       | "'"       | false
  left_single  | "‘"       | false
  right_single | "’"       | false
  double       | "\""      | true
  left_double  | "“"       | true
  right_double | "”"       | true
}

// Returns what's between the marks, or none unless a pair goes around the whole text.
pub fn inside(text: Str) -> Str? {
  (opening, rest) = try cut_opening(text)
  closing = try Mark.all.first_where(mark => {
    mark.is_double == opening.is_double and rest.ends_with(mark.text)
  })

  rest.strip_suffix(closing.text)
}

pub fn begins_with_mark(text: Str) -> Bool { cut_opening(text) is not none }

pub fn is_lone_mark(text: Str) -> Bool { cut_opening(text) is some((_, rest)) and rest.is_empty() }

// Returns the mark that a reader sees first, and the rest of what they see.
fn cut_opening(text: Str) -> (Mark, Str)? {
  seen = unicode.trim_where(text, is_blank)
  opening = try Mark.all.first_where(mark => seen.starts_with(mark.text))
  (opening, try seen.strip_prefix(opening.text))
}

// A mark that sets the direction of text is invisible too, but no name may have one.
fn is_blank(c: Char) -> Bool {
  c.is_space() or (unicode.is_default_ignorable(c) and not c.is_unsafe_to_print())
}
