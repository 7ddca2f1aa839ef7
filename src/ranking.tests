import ./samples { bracketed }

// Builds a pedigree of the varieties A, B, C and so on, from marks of these ranks.
fn ranked(ranks: [Int]) -> Pedigree {
  names = List.filled_by(ranks.size + 1, at => "{Char(u8(65 + at))}")
  to_pedigree(names, ranks.map(rank => CrossMark { rank }))
}

test "the highest mark is the last cross" {
  expect bracketed(ranked([])) == "A"
  expect bracketed(ranked([1, 2])) == "((A + B) + C)"
  expect bracketed(ranked([2, 1])) == "(A + (B + C))"
  expect bracketed(ranked([1, 2, 1])) == "((A + B) + (C + D))"
  expect bracketed(ranked([1, 7, 2, 1])) == "((A + B) + (C + (D + E)))"
}

test "a tie for the last cross is ambiguous, in a parent too" {
  expect ranked([1, 1]) fails Ambiguous { first: 0, second: 1 }
  expect ranked([1, 2, 1, 2, 2]) fails Ambiguous { first: 1, second: 3 }
  expect ranked([1, 1, 2]) fails Ambiguous { first: 0, second: 1 }
  expect ranked([1, 3, 2, 1, 1]) fails Ambiguous { first: 3, second: 4 }
}

test "a tree may fill its room on either side, and no more" {
  marks = each([1, 2, 3], [3, 2, 1], [1, 3, 2], [2, 1, 3]).map(rank => CrossMark { rank })
  names: List<Text> = ["A", "B", "C", "D"]
  needed = if marks[1].rank == 3 { 3 } else { 4 }
  expect subtree(names, marks, 0, needed) == to_pedigree(names, marks)
  expect subtree(names, marks, 0, needed - 1) fails TooDeep {}
}
