// The x that marks a cross, as in `Brandywine x Stupice`.
import unicode

// Where an x starts and ends in a text.
pub data Sign { start: Int, end: Int }

const separators = ascii_set("/*")

// Returns each x that marks a cross, from left to right.
pub fn find(label: Str) -> List<Sign> {
  var found = List<Sign>(), start = 0
  while start < label.size {
    end = start + (label.bytes[start..].find_in(separators) else label.size - start)
    for sign in find_in_stretch(label[start..end]) {
      found.push(Sign { start: start + sign.start, end: start + sign.end })
    }

    start = end + 1
  }

  found
}

pub fn is_in(text: Str) -> Bool { not find(text).is_empty() }

// A stretch is the text from one slash, star or end of a label to the next.
fn find_in_stretch(stretch: Str) -> List<Sign> {
  var found = List<Sign>()
  for start in 0..stretch.size {
    end = match stretch.bytes[start..] {
      ['x' | 'X', ..] => start + 1
      [0xc3, 0x97, ..] => start + 2  // This is ×.
      else => continue
    }

    if stands_between(stretch[..start], stretch[end..]) { found.push(Sign { start, end }) }
  }

  found
}

// On each side there's a space, and something beyond it.
fn stands_between(before: Str, after: Str) -> Bool {
  (left, left_gap) = unicode.split_suffix_where(before, c => c.is_space())
  (right_gap, right) = unicode.split_prefix_where(after, c => c.is_space())
  has_space(left_gap) and has_space(right_gap) and not left.is_empty() and not right.is_empty()
}

// A tab or a line break isn't one.
fn has_space(gap: Str) -> Bool { gap.chars.any(c => not c.is_unsafe_to_print()) }
