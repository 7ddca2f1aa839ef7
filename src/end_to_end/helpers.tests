// What the tests in this folder share. They run the real main on a simulated machine.
import shlex
import server/scenarios { CommandResult, run_command, write_file }
import ../model
import ../samples { Sample }

// What `show` prints for `A/B` and for `C`.
pub const a_by_b = """
  A/B
  ├─ seed: A
  └─ pollen: B

  Founder  Share  Exactly
  A        50.0%  1/2
  B        50.0%  1/2

  """

pub const just_c = "C\n\nFounder   Share  Exactly\nC        100.0%  1\n"

// Each line is a cross of the two before it, so L50's full form has some 20 billion names.
pub fn fifty_generations() -> Text {
  List.filled_by(49, i => "L{50 - i} = L{49 - i}/L{48 - i}\n").join("")
}

// L4095's full form has all the levels that are allowed.
pub fn deepest_register() -> Text { List.filled_by(4095, i => "L{i + 1} = L{i}/V\n").join("") }

// The report has this drawing, and the shares that the plain model gives the sample.
pub fn expect_report(shown: CommandResult, drawing: [Text], sample: Sample) {
  expect shown.exit_code == 0 and shown.stderr == ""

  (drawn, some(shares)) = shown.stdout.cut_text("\n\n") else panic("there's no table")
  expect drawn == drawing.join("\n")
  expect shares.lines()[1..].map(line => line.words().list().join(" ")) == model.share_lines(sample)
}

// The label is explained wherever it's given. `show` goes on to the next, and `cross` prints
// nothing.
pub fn expect_refused(label: Str, reason: Str, carets: Str) {
  explained = "{reason}\n  {label}\n  {carets}\n"
  quoted = shlex.quote(label)
  for (command, place, stdout) in [
    ("show {quoted} C", "label 1", just_c),
    ("show", "line 1", just_c),
    ("cross {quoted} C", "seed parent", ""),
    ("cross C {quoted}", "pollen parent", ""),
  ] {
    expect run_command(command, input: "{label}\nC")
      == CommandResult { exit_code: 1, stdout, stderr: "pedigree: {place}: {explained}" }
  }
}

// A label that begins with this name is rejected, and so is each list that has it.
pub fn expect_name_refused(name: Str, reason: Str) {
  expect_refused("{name}/B", reason, "^")
  for (option, text, message) in [
    ("-s", "{name} = B", "synonyms, line 1: {reason}"),
    ("-s", "B = {name}", "synonyms, line 1: {reason}"),
    ("-r", "{name} = A/B", "register, line 1: {reason}"),
    ("-r", "S = {name}/B", "register, line 1: {reason}\n  {name}/B\n  ^"),
  ] {
    write_file("list", text)
    expect run_command("cross {option} list C D") == stopped(message)
  }
}

// A run that a mistake in a list, or a missing file, has stopped.
pub fn stopped(message: Str) -> CommandResult {
  CommandResult { exit_code: 2, stderr: "pedigree: {message}\n" }
}
