// Where labels and lists come from, and how their lines are split and numbered.
import server/scenarios { CommandResult, run_command, write_file }
import ../main { with_tool }
import ./helpers { a_by_b, just_c, stopped }
import ./messages { ambiguous }

test "labels come from arguments, a file or standard input" with scenarios {
  with_tool(() => {
    list = "\u{feff}# This year's packets\r\nA / B\r\n\r\n  #\r\nC"
    write_file("packets", list)
    expected = CommandResult { stdout: "{a_by_b}\n{just_c}" }
    expect run_command("show A/B C") == expected
    expect run_command("show --file packets") == expected
    expect run_command("show", input: list) == expected
    expect run_command("show") == CommandResult {}
  })
}

test "a label that looks like a comment isn't skipped in silence" with scenarios {
  with_tool(() => { expect run_command("show", input: "#5/B\n").exit_code == 1 })
}

test "a comment doesn't swallow a list whose lines end with CR" with scenarios {
  with_tool(() => {
    write_file("names", "# Tomatoes\rCherokee = CP\r")
    expect run_command("cross CP B -s names") == CommandResult { stdout: "Cherokee/B\n" }
    expect run_command("show", input: "# Packets\rA/B\r") == CommandResult { stdout: a_by_b }
  })
}

// Every line ending that Unicode knows.
table LineEnd  | text: Str {
  lf           | "\n"
  cr_lf        | "\r\n"
  cr           | "\r"
  vertical_tab | "\u{b}"
  form_feed    | "\u{c}"
  next_line    | "\u{85}"
  line         | "\u{2028}"
  paragraph    | "\u{2029}"
}

table ListLine | text: Str {
  comment      | "# A/B"
  blank        | " "
  sound        | "C"
  tied         | "A/B/C"
}

test "each label in a list is shown or explained, however its lines end" (
  lines: List<(ListLine, LineEnd)>,
) with scenarios {
  var list = "", reports = List<Text>(), complaints = ""
  for index, (line, ending) in lines {
    list.add(line.text + ending.text)
    if line is :sound { reports.push(just_c) }
    if line is :tied {
      complaints.add("pedigree: line {index + 1}: {ambiguous}\n  A/B/C\n   ^ ^\n")
    }
  }

  with_tool(() => {
    expect run_command("show", input: list) == CommandResult {
      exit_code: if complaints.is_empty() { 0 } else { 1 },
      stdout: reports.join("\n"),
      stderr: complaints,
    }
  })
}

test "a second synonym list doesn't replace the first in silence" with scenarios {
  with_tool(() => {
    write_file("club", "Cherokee = CP\n")
    write_file("mine", "Stupice = S\n")
    expect run_command("cross CP S -s club -s mine")
      == CommandResult { stdout: "Cherokee/Stupice\n" }
  })
}

test "every file that's named is read, however its option is written" with scenarios {
  lists = ["-s ", "-s", "--synonyms ", "--synonyms="]
  packets = ["-f ", "-f", "--file ", "--file="]
  (first, second) = (each(0..4), each(0..4))
  with_tool(() => {
    write_file("club", "A = X")
    write_file("mine", "B = Y")
    write_file("old", "A/B")
    write_file("new", "C")
    club = "{lists[first]}club"
    mine = "{lists[second]}mine"
    expect run_command("{club} {mine} show X/Y") == CommandResult { stdout: a_by_b }
    expect run_command("{club} show X/Y {mine}") == CommandResult { stdout: a_by_b }
    expect run_command("cross X {club} Y {mine}") == CommandResult { stdout: "A/B\n" }
    expect run_command("show {packets[first]}old {packets[second]}new", input: "D")
      == CommandResult { stdout: "{a_by_b}\n{just_c}" }
  })
}

test "with several files, a message says which one has the mistake" with scenarios {
  with_tool(() => {
    write_file("club", "A = X")
    write_file("mine", "B = X")
    write_file("old", "A/B/C")
    write_file("new", "C")
    expect run_command("show C -s club -s mine")
      == stopped("mine, line 1: \"X\" is already a name of \"A\"")

    expect run_command("show -f old -f new") == CommandResult {
      exit_code: 1,
      stdout: just_c,
      stderr: "pedigree: old, line 1: {ambiguous}\n  A/B/C\n   ^ ^\n",
    }
  })
}
