// The quotation marks that may go around a name, as in `'Sunrise'`.
import unicode

type Kind = single | double

table kind_of(c: Char) -> Kind? {
  '\'' or '‘' or '’' => :single
  '"' or '“' or '”'  => :double
  else               => none
}

fn is_quote(c: Char) -> Bool { kind_of(c) is not none }

// Returns what's between the marks, or none unless a pair goes around the whole text.
pub fn inside(text: Str) -> Str? {
  seen = unicode.trim_where(text, is_blank)
  opening = try seen.chars.first()
  kind = try kind_of(opening)
  rest = try seen.strip_prefix("{opening}")
  closing = try rest.chars.last()
  if kind_of(closing) != kind { return none }

  rest.strip_suffix("{closing}")
}

pub fn begins_with_quote(text: Str) -> Bool {
  text.chars.first_where(c => not is_blank(c)) is some(first) and is_quote(first)
}

// This is asked at every x of a label, so it stops at the first character that rules it out.
pub fn is_lone_quote(text: Str) -> Bool {
  var count = 0
  for c in text.chars {
    if is_quote(c) { count += 1 } else if not is_blank(c) { return false }
  }

  count == 1
}

// A mark that sets the direction of text is invisible too, but no name may have one.
fn is_blank(c: Char) -> Bool {
  c.is_space() or (unicode.is_default_ignorable(c) and not c.is_unsafe_to_print())
}
