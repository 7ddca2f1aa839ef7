// The x that marks a cross, as in `Brandywine x Stupice`.
import unicode
import ./quotes

// Where an x starts in a text, and where the spaces after it end.
pub data CrossX { start: Int, end: Int }

const separators = ascii_set("/*")

// Returns each x that marks a cross, from left to right.
pub fn find(label: Str) -> List<CrossX> {
  claim result == found_in(label)
  claim result.is_empty() == is_absent_from(label)
  claim every x in result { can_cut(label, x) }

  var found = List<CrossX>(), start = 0
  while start < label.size {
    invariant found_from(label, 0) == found + found_from(label, start)
    invariant is_absent_from(label)
      == (found.is_empty() and is_absent_from(label.bytes[min(start, label.size)..]))

    end = start + (label.bytes[start..].find_in(separators) else label.size - start)
    inside = find_in_stretch(label[start..end])
    found.append(inside.map(x => CrossX { start: start + x.start, end: start + x.end }))
    start = end + 1
  }

  found
}

// A stretch is the text from one slash, star or end of a label to the next.
fn find_in_stretch(stretch: Str) -> List<CrossX> {
  claim every x in result { can_cut(stretch, x) }

  var found = List<CrossX>()
  var name = stretch  // This is all that follows the last x that was found.
  for start in 0..stretch.size {
    invariant every x in found { can_cut(stretch, x) }

    after = match stretch.bytes[start..] {
      ['x' | 'X', ..] => stretch[start + 1..]
      [0xc3, 0x97, ..] => stretch[start + 2..]  // This is ×.
      else => continue
    }

    (left, left_gap) = unicode.split_suffix_where(stretch[..start], c => c.is_space())
    (right_gap, right) = unicode.split_prefix_where(after, c => c.is_space())
    if not has_space(left_gap) or not has_space(right_gap) { continue }

    // An x at an end of the stretch is part of a name. So is one with only its name's quotation
    // mark beyond it, as in `" X Files "` and `" Malcolm X "`.
    begins_name = left.is_empty() or (found.is_empty() and quotes.is_lone_quote(left))
    ends_name =
      right.is_empty() or (quotes.is_lone_quote(right) and quotes.inside(name) is not none)
    if not begins_name and not ends_name {
      found.push(CrossX { start, end: stretch.size - right.size })
      name = right
    }
  }

  found
}

// A tab or a line break isn't one. The usual space is looked for first, since that's quicker.
fn has_space(gap: Str) -> Bool {
  gap.get(0) == ' ' or gap.chars.any(c => not c.is_unsafe_to_print())
}

// It begins at an x, and doesn't end inside a character.
pub spec fn can_cut(text: [u8], x: CrossX) -> Bool {
  0 <= x.start < x.end < text.size
    and text[x.start] is 'x' | 'X' | 0xc3
    and text[x.end] is not 0x80..=0xbf
}

// What `find` gives, for claims.
pub spec fn found_in(label: [u8]) -> [CrossX] {
  opaque

  claim if is_absent_from(label) { result.is_empty() }

  found_from(label, 0)
}

spec fn found_from(label: [u8], start: Int) -> [CrossX] {
  decreases label.size - start
  claim if 0 <= start <= label.size and is_absent_from(label[start..]) { result.is_empty() }

  if not 0 <= start < label.size { return [] }

  end = start + (label[start..].find_in(separators) else label.size - start)
  inside = found_in_stretch(label[start..end])
  inside.map(x => CrossX { start: start + x.start, end: start + x.end })
    + found_from(label, end + 1)
}

// No x in this text marks a cross.
pub spec fn is_absent_from(text: [u8]) -> Bool {
  decreases text.size

  end = text.find_in(separators) else return found_in_stretch(text).is_empty()
  found_in_stretch(text[..end]).is_empty() and is_absent_from(text[end + 1..])
}

spec fn found_in_stretch(text: [u8]) -> [CrossX] {
  opaque

  claim if every b in text { '0' <= b <= '9' } { result.is_empty() }
  claim every x in result { can_cut(text, x) }

  if text.size > Size.max_items() or not is_utf8(text) { [] } else { find_in_stretch(text) }
}

// Nothing beyond a slash or a star can make an x mark a cross.
pub proof fn joining_adds_none(left: [u8], separator: u8, right: [u8]) {
  require is_absent_from(left), separator is '/' | '*', is_absent_from(right)
  decreases left.size
  claim is_absent_from(left + [separator] + right)

  if left.find_in(separators) is some(end) { joining_adds_none(left[end + 1..], separator, right) }
}
