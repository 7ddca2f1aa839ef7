import ./samples { Sample, bracketed }

// Shows how a label was read.
pub fn reading(label: Str) -> Text { bracketed(read(label)) }

// Returns why a label is rejected, and where.
pub fn rejection(label: Str) -> (Reason, List<Int>)? {
  _ = read(label) catch e { return (e.reason, e.spots) }
  none
}

test "more slashes mark a later cross" {
  expect reading("Sungold") == "Sungold"
  expect reading("A/B//C") == "((A + B) + C)"
  expect reading("A//B/C") == "(A + (B + C))"
  expect reading(" Green Zebra / B // C ") == "((Green Zebra + B) + C)"
  expect reading("A/B//C///D////E") == "((((A + B) + C) + D) + E)"
}

test "a number between single slashes stands for that many" {
  expect reading(each("A/B//C/3/D", "A/B/2/C/ 3 /D")) == "(((A + B) + C) + D)"
  expect reading("A*7/B//C/9/D") == "(((A [7 times] + B) + C) + D)"
  expect reading("A/2/B////C") == "((A + B) + C)"
  expect reading("A*10/B/11/C") == "((A [10 times] + B) + C)"
}

test "a star repeats the whole parent on its side of the slashes" {
  expect reading(each("A*3/B", "A * 3 / B")) == "(A [3 times] + B)"
  expect reading("A/3*B") == "(A + B [3 times])"
  expect reading("A/B*2//C") == "((A + B) [2 times] + C)"
  expect reading("A//2*B/C") == "(A + (B + C) [2 times])"
  expect reading("A/2*B*3//C") == "((A + B [2 times]) [3 times] + C)"
  expect reading("A*2/3/4*B/C") fails BadLabel { reason: :two_stars, .. }
  expect reading(each("A*1/B", "A/1*B")) == "(A + B)"
  expect reading("Line 2*3/4 Winds") == "(Line 2 [3 times] + 4 Winds)"
}

test "a tie for a last cross is ambiguous, however its ranks are written" {
  expect rejection("A/B/C") == (:ambiguous, [1, 3])
  expect rejection("A/B//C//D") == (:ambiguous, [3, 6])
  expect rejection("A///B/3/C/D") == (:ambiguous, [1, 5])
  expect rejection("A//B/C/D") == (:ambiguous, [4, 6])
  expect rejection("A*2/B/C") == (:ambiguous, [3, 5])
}

test "a star in the wrong place is rejected" {
  expect rejection(each("A*2", "2*A/B", "A*B/C", "A*/B", "A*2*3/B", "A*-2/B")) == (:stray_star, [1])
  expect rejection("A/B*2") == (:stray_star, [3])
  expect rejection("A/2*B*3") == (:stray_star, [5])
  expect rejection("A*2/2*B") == (:two_stars, [3])
}

test "a number out of range is rejected" {
  expect rejection(each("A*0/B", "A/0*B", "A*4294967296/B", "A*99999999999999999999/B"))
    == (:bad_dose, [2])
  expect rejection(each("A/0/B", "A/10/B", "A/8156/B", "A/99999999999999999999/B"))
    == (:bad_rank, [1])
  expect rejection(each("A/1/B/2/C/ 3 /D", "A/3/B////C")) == (:bad_rank, [1])
  expect rejection(each("A/B//C/9/D", "A*1//B/7/C")) == (:bad_rank, [6])
  expect rejection("A///B/3/C") == (:bad_rank, [5])
}

fn crosses_in(sample: Sample) -> Int {
  match sample {
    :founder(_) => 0
    :seed_repeated(seed, pollen, times) | :pollen_repeated(seed, pollen, times) =>
      crosses_in(seed) + times + crosses_in(pollen)
  }
}

test "a number between two pedigrees is refused unless it could count their crosses" (
  left: Sample,
  right: Sample,
) {
  (before, after) = (write(left.tree()), write(right.tree()))
  crosses = crosses_in(left) + 1 + crosses_in(right)
  for number in [0, 1, 2, 9, crosses, crosses + 1] {
    is_refused = rejection("{before}/{number}/{after}") == (:bad_rank, [before.size])
    expect is_refused == (number < 2 or number > crosses)
  }
}

table Piece | text: Str {
  name      | "A"
  accented  | "é"
  slash     | "/"
  star      | "*"
  two       | "2"
  zero      | "0"
  space     | " "
  x         | " x "
  times     | "×"
}

test "any text is read or rejected, at spots inside it" (pieces: List<Piece>) {
  label = pieces.map(piece => piece.text).join("")
  if rejection(label) is some((_, spots)) { expect spots.all(at => label.slice(0, at) is not none) }
}

test "a label is written in its usual form" {
  for label in ["A", "A/B//C", "A//B/C", "A*3/B//2*C/3/D/E", "A/B*2//C"] {
    expect write(read(label)) == label
  }

  expect write(read("A / B // C /// D //// E")) == "A/B//C/3/D/4/E"
  expect write(read("A*1//B/7/6*C")) == "A/B//6*C"
}

test "what's written reads back the same" (sample: Sample) {
  expect read(write(sample.tree())) == sample.tree()
}

test "the deepest tree reads back, and a deeper one is rejected" {
  set_time_limit(120s)
  var label = "A/B//B"
  for rank in 3..4096 { label.add("/{rank}/B") }
  expect write(read(label)) == label
  expect rejection("{label}/4096/B") == (:too_deep, [])
}

test "an x marks a later cross than any slashes do" {
  expect reading(each("A x B", "A X B", "A × B", " A  x  B ", "A\u{a0}×\u{3000}B")) == "(A + B)"
  expect reading("A/B × C") == "((A + B) + C)"
  expect reading("A X B/C////D") == "(A + ((B + C) + D))"
  expect reading("A*3/B x C/2*D") == "((A [3 times] + B) + (C + D [2 times]))"
  expect reading("X x Y") == "(X + Y)"
  expect reading("A/ X x X /B") == "((A + X) + (X + B))"
}

test "any other x is part of a name" {
  for name in ["Oxheart", "4x4", "A xB", "A× B", "Malcolm X", "X Files", "X X", "x"] {
    expect reading(" {name} ") == name
    expect reading("{name} / {name}") == "({name} + {name})"
    expect reading("A / 2 * {name} * 3 // B") == "((A + {name} [2 times]) [3 times] + B)"
  }
}

test "each side of an x has to be a label by itself" {
  expect rejection("A*2 x B") == (:stray_star, [1])
  expect rejection("A x 2*B") == (:stray_star, [5])
  expect rejection("A ×  8156") == (:name(:number), [6])
  expect rejection("(A x B)/C") == (:name(:open_bracket), [0])
  expect rejection("A x B/C/D") == (:ambiguous, [5, 7])
  expect rejection("A x B # saved") == (:name(:stray_hash), [6])

  // The crosses beyond a side don't make its number a rank.
  expect rejection("A/B/3/C x D") == (:bad_rank, [3])
  expect rejection("A/B x C/2/D") == (:bad_rank, [7])
}

test "two x's tie for the last cross" {
  expect rejection(each("A x B x C", "A X B × C x D")) == (:ambiguous, [2, 6])
  expect rejection("A x B//C x D") == (:ambiguous, [2, 9])
  expect rejection("Malcolm X x Stupice") == (:ambiguous, [8, 10])
  expect rejection("(A x B) x C") == (:name(:open_bracket), [0])
  expect rejection("A x (B x C)") == (:name(:open_bracket), [9])
}

test "an x gives the tree that slashes give" (left: Sample, right: Sample) {
  (before, after) = (write(left.tree()), write(right.tree()))
  slashes = "/".repeat(before.size + after.size)
  expect read("{before} {each("x", "X", "×")} {after}") == read("{before}{slashes}{after}")
}

test "an x adds a level, on either side" {
  set_time_limit(120s)
  var label = "A/B//B"
  for rank in 3..4095 { label.add("/{rank}/B") }
  expect read("{label} x B") == read("{label}/4095/B")
  expect read("B x {label}") == read("B/4095/{label}")
  expect rejection("{label}/4095/B x B") == (:too_deep, [])
  expect rejection("B x {label}/4095/B") == (:too_deep, [])
}
