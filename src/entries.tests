import ./mistakes { Problem }
import ./samples

fn problem_in(text: Str) -> Problem? {
  _ = read("here", text) catch e { return e.problem }
  none
}

test "an entry is a name, one = and a label with a cross" {
  expect read("here", each("Early Red=A/B", " Early  Red\t=\tA / B "))
    == Entry { place: "here", name: "Early Red", tree: label.read("A/B") }
  expect problem_in(each("S", "A/B", "S: A/B", "S == A/B", "S = T = A/B", "S ＝ A/B"))
    == :not_one_equals_sign
  expect problem_in(each("S = A", "S = S")) == :no_cross
}

test "a name or a label is refused for the usual reason" {
  expect problem_in("= A/B") == :name(:empty)
  expect problem_in("12 = A/B") == :name(:number)
  expect problem_in("A/B = S") == :name(:reserved)

  typed = each("", "A/B/C", "A/B # mine", "A*101/B", "A/5/B")
  expect problem_in("S = {typed}") is some(:label(_, why))
    and label.rejection(typed) == (why.reason, why.spots)
}

fn printed(texts: [Str]) -> List<Text> {
  var known = Varieties(), listed = List<Entry>()
  known.add_entry("Sunrise = SR")
  for index, text in texts { listed.push(read("line {index + 1}", text)) }
  by_name(listed, edit known).map((name, entry) => "{name} = {label.write(entry.tree)}")
}

test "a line is spelled by the synonym list, or else by its own first entry" {
  expect printed(["sr = DAWN/rose", "Dawn = Rose/b", "dawn = ROSE/B"])
    == ["Sunrise = Dawn/rose", "Dawn = rose/b"]
}

test "a second entry is accepted just when its label would be written alike" {
  name = each("Sunrise", "SUNRISE", "sr")
  expect printed(["Sunrise = A/B", "{name} = {each("a // b", "A*1/B")}"]) == ["Sunrise = A/B"]
  expect printed([
    "Sunrise = A*2/B",
    "X = A/B",
    "{name} = {each("B/2*A", "A//A/B", "A/X")}",
  ]) fails Mistake { place: "line 3", problem: :second_pedigree("Sunrise", "line 1") }
}

expect printed(["X = A/B", "Y = A/B"]) == ["X = A/B", "Y = A/B"]

test "every name that an entry accepts means its line in a label" {
  set_time_limit(120s)
  for name in samples.tricky_names() {
    entry = read("here", "{name} = A/B") catch _ { continue }
    expect label.read(name) == :founder(entry.name)
  }
}
