test "a name keeps its spelling, with single spaces" {
  expect parse("  Cherokee   Purple\t") == "Cherokee Purple"
  expect parse("Brandywine (Sudduth's)") == "Brandywine (Sudduth's)"
  expect parse("No. 8156") == "No. 8156"
  expect parse("4th of July #2") == "4th of July #2"
  expect parse("桃太郎") == "桃太郎"
}

test "what could be misread isn't a name" {
  expect parse(each("", "  ", "\u{200b}")) fails :empty
  expect parse(each("8156", " 3 ", "3\u{200b}")) fails :number
  expect parse(each("A/B", "A*2", "Lot 4 = A", "A=\u{338}B")) fails :reserved
  expect parse("#5") fails :comment
  expect parse(each("(A", "B)", ")A(", "[A")) fails :open_bracket
  expect parse(each("A\tB", "A\nB", "\u{1b}[0m")) fails :unprintable
}

test "names that read the same have one key" {
  expect key("Aunt  Ruby’s") == key("aunt ruby's")
  expect key("Cœur de Bœuf") == key("CŒUR\u{a0}DE BŒUF")
  expect key("Jalape\u{f1}o") == key("Jalapen\u{303}o")
  expect key("Sun\u{ad}gold") == key("Sungold")
}

test "names that read differently don't" {
  expect key("Sun Gold") != key("Sungold")
  expect key("Rosé") != key("Rose")
}
