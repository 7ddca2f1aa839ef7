import ./label
import ./samples { Sample }

fn listing(lines: [Str]) -> Varieties {
  var varieties = Varieties()
  for line in lines { varieties.add_entry(line) }
  varieties
}

fn relabeled(lines: [Str], text: Str) -> Text {
  var varieties = listing(lines)
  label.write(varieties.renamed(label.read(text)))
}

test "every name of a variety gives way to its first" {
  expect relabeled(["Cherokee Purple = CP = Cherokee"], "cp*2/B//CHEROKEE/cherokee  purple")
    == "Cherokee Purple*2/B//Cherokee Purple/Cherokee Purple"
}

test "a variety may have several lines, and repeat a name" {
  expect relabeled(["Rose = B = B", "ROSE = C = B"], "B/C") == "Rose/Rose"
}

test "an unlisted variety keeps its first spelling" {
  expect relabeled([], "Sungold/B//SUNGOLD") == "Sungold/B//Sungold"
}

test "only whole names are replaced" {
  expect relabeled(["A = Pink, Large"], "Pink/Large//Pink, Large") == "Pink/Large//A"
}

test "a name can't belong to two varieties" {
  expect listing(["A = B", "C = b"]) fails :taken("b", "A")
  expect listing(["A = B", "B = C"]) fails :taken("B", "A")
  expect listing(["A = B", "C = A"]) fails :taken("A", "A")
  expect listing(["A = B", "B = A"]) fails :taken("B", "A")
}

test "a line has two names or more" {
  expect listing([each("A", "A, B", "A: B")]) fails :one_name
  expect listing([each("A =", "= B", "A == B")]) fails :name(:empty)
  expect listing(["A = B/C"]) fails :name(:reserved)
}

type Letter = a | b | c | d | e

test "two names are merged just when the list leads both to one variety" (
  entries: List<(Letter, Letter)>,
  one: Letter,
  other: Letter,
) {
  var varieties = Varieties(), accepted = List<(Letter, Letter)>()
  for (first, second) in entries {
    varieties.add_entry("{first.name} = {second.name}") catch _ { continue }
    accepted.push((first, second))
  }

  for (first, second) in accepted { expect varieties.name_for(second.name) == first.name }
  one_variety = accepted.first_where(entry => entry.1 == one)?.0 else one
  other_variety = accepted.first_where(entry => entry.1 == other)?.0 else other
  one_name = varieties.name_for(one.name)
  expect (one_name == varieties.name_for(other.name)) == (one_variety == other_variety)
}

test "a synonym keeps its side and its star" (sample: Sample) {
  var varieties = listing(["Rose = A", "Lily = B"])
  expected = label.write(sample.tree()).replace("A", "Rose").replace("B", "Lily")
  expect label.write(varieties.renamed(sample.tree())) == expected
}

// A name is typed in either case. In the model, a variety is a list of letters, preferred one
// first.
data Typed { letter: Letter, is_upper: Bool }
data SynonymLine { first: Typed, second: Typed, more: Typed? }

fn Typed.text(self) -> Text {
  if @is_upper { @letter.name.upper_ascii() } else { @letter.name }
}

test "a line is refused just when it takes another variety's name" (lines: List<SynonymLine>) {
  var varieties = Varieties(), groups = List<List<Letter>>()
  for line in lines {
    listed = [line.first, line.second, line.more else line.second]
    letters = listed.map(typed => typed.letter)
    text = listed.map(typed => typed.text()).join("=")
    if groups.any(group => group[0] != letters[0] and group.any(letter => letters.has(letter))) {
      expect varieties.add_entry(text) fails :taken(_, _)
    } else {
      varieties.add_entry(text)
      groups.push(letters)
    }
  }

  for letter in Letter.all {
    expected = groups.first_where(group => group.has(letter))?.first() else letter
    expect varieties.name_for(letter.name).lower_ascii() == expected.name
  }
}

test "no note is taken for part of a synonym, whatever it says" (note: Text) {
  line = each("A = B", "A = B ", "A = B = ", "A = B #2 ")
  expect listing(["{line}{each("# ", "#n", "＃ ")}{note}"]) fails :name(_)
}

test "every name that the list accepts means its variety in a label" {
  set_time_limit(120s)
  for name in samples.tricky_names() {
    var varieties = listing(["Rose = {name}"]) catch _ { continue }
    expect varieties.renamed(label.read(name)) == :founder("Rose")
  }
}
