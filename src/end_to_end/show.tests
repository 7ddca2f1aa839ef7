// What `show` prints for labels that it accepts, and for those that it rejects.
import server/scenarios { CommandResult, run_command, write_file }
import ../main { with_tool }
import ../model
import ../samples { Sample }
import ./helpers { a_by_b, expect_report, just_c }
import ./messages { ambiguous }

test "a rejected label is explained, and the others are still shown" with scenarios {
  with_tool(() => {
    expect run_command("show", input: "A/B\n\n桃/é/C\nC\n") == CommandResult {
      exit_code: 1,
      stdout: "{a_by_b}\n{just_c}",
      stderr: "pedigree: line 3: {ambiguous}\n  桃/é/C\n    ^ ^\n",
    }

    expect run_command("show C A/") == CommandResult {
      exit_code: 1,
      stdout: just_c,
      stderr: "pedigree: label 2: a variety's name is missing\n  A/\n    ^\n",
    }

    expect run_command("show", input: [0xff, '\n', 'C']) == CommandResult {
      exit_code: 1,
      stdout: just_c,
      stderr: "pedigree: line 1: the text isn't UTF-8\n",
    }
  })
}

fn expect_shown(label: Str, sample: Sample) {
  expect_report(run_command("show -s names", input: label), model.drawing(sample), sample)
}

test "show agrees with a plain model, however a label is typed" (sample: Sample, style: model.Style)
    with scenarios {
  with_tool(() => {
    write_file("names", model.synonyms)
    expect_shown(model.typed(sample, style), sample)
  })
}

test "show agrees with a plain model if the last cross is typed with an x" (
  seed: Sample,
  pollen: Sample,
  style: model.Style,
) with scenarios {
  with_tool(() => {
    write_file("names", model.synonyms)
    label = "{model.typed(seed, style)} x {model.typed(pollen, style)}"
    expect_shown(label, :seed_repeated(seed, pollen, 1))
  })
}

test "a share is rounded to a tenth, but never to none or all" with scenarios {
  stdout = """
    A*11/B
    ├─ seed, 11 times: A
    └─ pollen: B

    Founder   Share  Exactly
    A        >99.9%  2047/2048
    B         <0.1%  1/2048

    A/10*B
    ├─ seed: A
    └─ pollen, 10 times: B

    Founder  Share  Exactly
    B        99.9%  1023/1024
    A         0.1%  1/1024

    A*4/B
    ├─ seed, 4 times: A
    └─ pollen: B

    Founder  Share  Exactly
    A        93.8%  15/16
    B         6.3%  1/16

    """
  with_tool(() => {
    expect run_command("show A*11/B A/10*B A*4/B") == CommandResult { stdout }
  })
}

test "a name keeps its spelling from the first label that's accepted, in any file" with scenarios {
  stdout = """
    Sungold/Aunt Ruby's
    ├─ seed: Sungold
    └─ pollen: Aunt Ruby's

    Founder      Share  Exactly
    Sungold      50.0%  1/2
    Aunt Ruby's  50.0%  1/2

    Aunt Ruby's/Sungold
    ├─ seed: Aunt Ruby's
    └─ pollen: Sungold

    Founder      Share  Exactly
    Aunt Ruby's  50.0%  1/2
    Sungold      50.0%  1/2

    """
  stderr = "pedigree: old.txt, line 2: {ambiguous}\n  SUNGOLD/b/c\n         ^ ^\n"
  with_tool(() => {
    write_file("old.txt", "# last year\rSUNGOLD/b/c\rSungold/Aunt Ruby's\r")
    write_file("new.txt", "aunt  ruby’s x sungold\r\n")
    expect run_command("show -f old.txt -f new.txt")
      == CommandResult { exit_code: 1, stdout, stderr }
  })
}
