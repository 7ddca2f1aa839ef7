// The x that marks a cross, as in `Brandywine x Stupice`.
import unicode
import ./quotes

// Where an x starts in a text, and where the spaces after it end.
pub data CrossX { start: Int, end: Int }

const separators = ascii_set("/*")

// Returns each x that marks a cross, from left to right.
pub fn find(label: Str) -> List<CrossX> {
  claim result == found_in(label)

  find_by_stretches(label)
}

pub fn is_in(text: Str) -> Bool {
  claim result == not is_absent_from(text)

  not find_by_stretches(text).is_empty()
}

fn find_by_stretches(label: Str) -> List<CrossX> {
  claim result.is_empty() == is_absent_from(label)
  claim every x in result { can_cut(label, x) }

  var found = List<CrossX>(), start = 0
  while start < label.size {
    invariant is_absent_from(label)
      == (found.is_empty() and is_absent_from(label.bytes[min(start, label.size)..]))

    end = start + (label.bytes[start..].find_in(separators) else label.size - start)
    inside = find_in_stretch(label[start..end])
    found.append(inside.map(x => CrossX { start: start + x.start, end: start + x.end }))
    start = end + 1
  }

  found
}

// A stretch is the text from one slash, star or end of a label to the next.
fn find_in_stretch(stretch: Str) -> List<CrossX> {
  claim every x in result { can_cut(stretch, x) }

  var found = List<CrossX>()
  for start in 0..stretch.size {
    after = match stretch.bytes[start..] {
      ['x' | 'X', ..] => stretch[start + 1..]
      [0xc3, 0x97, ..] => stretch[start + 2..]  // This is ×.
      else => continue
    }

    (left, left_gap) = unicode.split_suffix_where(stretch[..start], c => c.is_space())
    (right_gap, right) = unicode.split_prefix_where(after, c => c.is_space())
    if has_space(left_gap)
        and has_space(right_gap)
        and not left.is_empty()
        and not right.is_empty() {
      found.push(CrossX { start, end: stretch.size - right.size })
    }
  }

  // The spaces just inside a name's quotation marks don't count, as in `" X Files "` and
  // `" Malcolm X "`.
  if found.first() is some(first) and quotes.is_lone_mark(stretch[..first.start]) {
    found.remove(0)
  }

  if found.last() is some(last) and quotes.is_lone_mark(stretch[last.end..]) {
    name_start = found.get(found.size - 2)?.end else 0
    if quotes.inside(stretch[name_start..]) is not none { found.pop() }
  }

  found
}

// A tab or a line break isn't one.
fn has_space(gap: Str) -> Bool { gap.chars.any(c => not c.is_unsafe_to_print()) }

// It begins at an x, and doesn't end inside a character.
pub spec fn can_cut(text: [u8], x: CrossX) -> Bool {
  0 <= x.start < x.end < text.size
    and text[x.start] is 'x' | 'X' | 0xc3
    and text[x.end] is not 0x80..=0xbf
}

// What `find` gives, for claims.
pub spec fn found_in(label: [u8]) -> [CrossX] {
  opaque

  claim if is_absent_from(label) { result.is_empty() }

  if label.size > Size.max_items() or not is_utf8(label) { [] } else { find_if_any(label) else [] }
}

// To a proof, this is none if the search doesn't return.
fn find_if_any(label: Str) -> List<CrossX>? { find_by_stretches(label) }

// No x in this text marks a cross.
pub spec fn is_absent_from(text: [u8]) -> Bool {
  decreases text.size

  end = text.find_in(separators) else return is_absent_from_stretch(text)
  is_absent_from_stretch(text[..end]) and is_absent_from(text[end + 1..])
}

spec fn is_absent_from_stretch(text: [u8]) -> Bool {
  opaque

  claim if every b in text { '0' <= b <= '9' } { result }

  text.size > Size.max_items() or not is_utf8(text) or first_in_stretch(text) is none
}

fn first_in_stretch(stretch: Str) -> CrossX? { find_in_stretch(stretch).first() }

// Nothing beyond a slash or a star can make an x mark a cross.
pub proof fn joining_adds_none(left: [u8], separator: u8, right: [u8]) {
  require is_absent_from(left), separator is '/' | '*', is_absent_from(right)
  decreases left.size
  claim is_absent_from(left + [separator] + right)

  if left.find_in(separators) is some(end) { joining_adds_none(left[end + 1..], separator, right) }
}
