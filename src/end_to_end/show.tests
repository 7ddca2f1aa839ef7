// What `show` prints for labels that it accepts, and for those that it rejects.
import server/scenarios { CommandResult, run_command, write_file }
import ../main { with_tool }
import ../model
import ../samples { Sample }
import ./helpers { a_by_b, expect_report, just_c }
import ./messages { ambiguous }

test "a rejected label is explained, and the others are still shown" with scenarios {
  with_tool(() => {
    expect run_command("show", input: "A/B\n\n桃/é/C\nC\n") == CommandResult {
      exit_code: 1,
      stdout: "{a_by_b}\n{just_c}",
      stderr: "pedigree: line 3: {ambiguous}\n  桃/é/C\n    ^ ^\n",
    }

    expect run_command("show C A/") == CommandResult {
      exit_code: 1,
      stdout: just_c,
      stderr: "pedigree: label 2: a variety's name is missing\n  A/\n    ^\n",
    }

    expect run_command("show", input: [0xff, '\n', 'C']) == CommandResult {
      exit_code: 1,
      stdout: just_c,
      stderr: "pedigree: line 1: the text isn't UTF-8\n",
    }
  })
}

fn expect_shown(label: Str, sample: Sample) {
  expect_report(run_command("show -s names", input: label), model.drawing(sample), sample)
}

test "show agrees with a plain model, however a label is typed" (sample: Sample, style: model.Style)
    with scenarios {
  with_tool(() => {
    write_file("names", model.synonyms)
    expect_shown(model.typed(sample, style), sample)
  })
}

test "show agrees with a plain model if the last cross is typed with an x" (
  seed: Sample,
  pollen: Sample,
  style: model.Style,
) with scenarios {
  with_tool(() => {
    write_file("names", model.synonyms)
    label = "{model.typed(seed, style)} x {model.typed(pollen, style)}"
    expect_shown(label, :seed_repeated(seed, pollen, 1))
  })
}
