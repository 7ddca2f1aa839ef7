// The lines of a file or of standard input, each with its place, such as `old.txt, line 2`.
import cli
import io
import unicode

// Calls `handle` with the place and the bytes of each line that isn't blank or a comment. If there
// are several files, a place names its own. Otherwise it names the `kind` of file, if that's given.
pub fn for_each_line<E>(files: [cli.File], kind: Str?, handle: fn(Str, [u8]) fails E) {
  for file in files {
    source = if files.size > 1 { some(file.text()) } else { kind }
    read_lines(io.reader(file.path()), source, handle)
  }
}

pub fn for_each_stdin_line<E>(handle: fn(Str, [u8]) fails E) {
  read_lines(io.stdin(), none, handle)
}

fn read_lines<E>(take reader: io.Reader, source: Str?, handle: fn(Str, [u8]) fails E) {
  var number = 0
  reader.each_line(text => {
    for line in split_at_other_line_ends(text) {
      number += 1
      if not is_blank_or_comment(line) { handle(place(source, number), line) }
    }
  })
}

// `each_line` only splits at LF and CR LF, which would let a comment hide the lines after it.
fn split_at_other_line_ends(text: [u8]) -> List<List<u8>> {
  var plain = copy text
  for ending in ["\r", "\u{b}", "\u{c}", "\u{85}", "\u{2028}", "\u{2029}"] {
    plain = plain.replace(ending, "\n")
  }

  plain.split('\n').map(line => copy line)
}

fn is_blank_or_comment(line: [u8]) -> Bool {
  text = line.utf8_lossy()
  (first_word, _) = unicode.split_prefix_where(unicode.trim(text), c => not c.is_space())
  first_word is "" | "#"
}

fn place(source: Str?, number: Int) -> Text {
  if source is some(name) { "{name}, line {number}" } else { "line {number}" }
}
