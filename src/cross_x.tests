// What a reader takes a piece of a label for.
type Look = x | space | separator | other

table Piece  | text: Str  | look: Look {
  small      | "x"        | :x
  capital    | "X"        | :x
  times      | "×"        | :x
  space      | " "        | :space
  wide_space | "\u{3000}" | :space
  slash      | "/"        | :separator
  star       | "*"        | :separator
  accented   | "à"        | :other
  digit      | "2"        | :other
}

// The pieces on one side of an x, nearest first, let it mark a cross.
fn allows_cross(side: [Piece]) -> Bool {
  side.first()?.look == :space
    and side.first_where(piece => piece.look is not :space) is some(neighbour)
    and neighbour.look is not :separator
}

fn expect_found_as_read(pieces: [Piece]) {
  var label = "", expected = List<CrossX>()
  for at, piece in pieces {
    start = label.size
    label.add(piece.text)
    if piece.look is :x and allows_cross(pieces[..at].reversed()) {
      rest = pieces[at + 1..]
      if allows_cross(rest) and rest.find_where(next => next.look is not :space) is some(spaces) {
        end = label.size + rest[..spaces].sum(space => space.text.size)
        expected.push(CrossX { start, end })
      }
    }
  }

  expect find(label) == expected
}

test "an x marks a cross just when it has spaces, and no slash, star or end, on each side" (
  before: List<Piece>,
  after: List<Piece>,
) {
  expect_found_as_read(before + after)
  for middle in Piece.all {
    expect_found_as_read(before + [Piece.space, middle, Piece.space] + after)
  }
}

test "any space will do, but a tab or a look-alike won't" {
  for gap in [" ", "\u{a0}", "\u{2009}", "\u{202f}", "\u{3000}", "\t "] {
    expect find("A{gap}x{gap}B").size == 1
    expect find("A{gap}X{gap}/B").is_empty()
  }

  for label in ["A\tx\tB", "A x\nB", "A \u{200b}x B", "A ｘ B", "A ✕ B", "Malcolm X \t/B"] {
    expect find(label).is_empty()
  }
}
