// These tests run the real main on a simulated machine, as do those in end_to_end/, by subject.
import server/scenarios { CommandResult, run_command, start_command, write_file }
import ./gardens { Garden }
import ./model
import ./samples { Sample }
import ./end_to_end/helpers {
  a_by_b, deepest_register, expect_refused, expect_report, fifty_generations, just_c, stopped,
}
import ./end_to_end/messages { ambiguous, stray_hash, too_deep }

pub fn with_tool(scene: fn()) { scenarios.run(main, autostart: false, scene) }

test "a rejected label is explained, and the others are still shown" with scenarios {
  with_tool(() => {
    expect run_command("show", input: "A/B\n\n桃/é/C\nC\n") == CommandResult {
      exit_code: 1,
      stdout: "{a_by_b}\n{just_c}",
      stderr: "pedigree: line 3: {ambiguous}\n  桃/é/C\n    ^ ^\n",
    }

    expect run_command("show C A/") == CommandResult {
      exit_code: 1,
      stdout: just_c,
      stderr: "pedigree: label 2: a variety's name is missing\n  A/\n    ^\n",
    }

    expect run_command("show", input: [0xff, '\n', 'C']) == CommandResult {
      exit_code: 1,
      stdout: just_c,
      stderr: "pedigree: line 1: the text isn't UTF-8\n",
    }
  })
}

test "a wrong command line or a missing file exits with 2" with scenarios {
  with_tool(() => {
    expect run_command("show -f x") == stopped("\"x\": no such file or folder")
    expect run_command("show A/B -f x").stderr.contains("not both")
    expect run_command("").exit_code == 2
    expect run_command("--help").stdout.contains("usage")
  })
}

test "a reader that goes away ends the tool with 141" with scenarios {
  with_tool(() => {
    process = start_command("show A/B")
    process.close_output()
    expect process.wait_for_exit(1m) == 141
  })
}

test "a variety's shares are added up under its preferred name" with scenarios {
  with_tool(() => {
    write_file("names", "# Tomatoes\n\nCherokee Purple = CP = Cherokee\n")
    expected = """
      Cherokee Purple/Stupice//Cherokee Purple
      ├─ seed: Cherokee Purple/Stupice
      │  ├─ seed: Cherokee Purple
      │  └─ pollen: Stupice
      └─ pollen: Cherokee Purple

      Founder          Share  Exactly
      Cherokee Purple  75.0%  3/4
      Stupice          25.0%  1/4

      """
    expect run_command("show CP/Stupice//cherokee -s names") == CommandResult { stdout: expected }
    expect run_command("--synonyms names show CP/Stupice//cherokee").stdout == expected
  })
}

test "a mistake in the synonym list stops the run" with scenarios {
  with_tool(() => {
    write_file("clash", "A = B\n\nC = B\n")
    write_file("chain", "A = B\nC = A\n")
    write_file("damaged", [0xff])
    write_file("commas", "A, B\n")
    write_file("label", "A = B/C\n")
    for (file, message) in [
      ("clash", "synonyms, line 3: \"B\" is already a name of \"A\""),
      ("chain", "synonyms, line 2: \"A\" is already listed as a variety of its own"),
      ("damaged", "synonyms, line 1: the text isn't UTF-8"),
      (
        "commas",
        "synonyms, line 1: expected a variety's names with = between them, as in Stupice = Stupické",
      ),
      ("label", "synonyms, line 1: a name can't contain /, * or ="),
      ("missing", "\"missing\": no such file or folder"),
    ] {
      expect run_command("show A/B -s {file}") == stopped(message)
    }
  })
}

test "cross prints just the new label, and sees a backcross through a synonym" with scenarios {
  with_tool(() => {
    write_file("names", "Cherokee Purple = CP\n")
    expect run_command("cross A/B C") == CommandResult { stdout: "A/B//C\n" }
    expect run_command("cross CP 'cherokee purple/B' -s names")
      == CommandResult { stdout: "Cherokee Purple*2/B\n" }
    expect run_command("show", input: run_command("cross A B").stdout).stdout == a_by_b
    expect run_command("cross A").exit_code == 2
  })
}

test "cross prints no label if either parent's is rejected" with scenarios {
  with_tool(() => expect_refused("A/B/C", ambiguous, " ^ ^"))
}

test "a cross and its reverse get different labels, which show reads as their parents"
    with scenarios {
  with_tool(() => {
    write_file("names", "Rose = R\n")
    forward = run_command("cross r*2/B C/3*D -s names").stdout
    reversed = run_command("cross C/3*D r*2/B -s names").stdout
    expect forward == "Rose*2/B//C/3*D\n" and reversed == "C/3*D//Rose*2/B\n"

    drawn = run_command("show", input: forward).stdout
    expect drawn.contains("\n├─ seed: Rose*2/B\n") and drawn.contains("\n└─ pollen: C/3*D\n")
  })
}

fn expect_shown(label: Str, sample: Sample) {
  expect_report(run_command("show -s names", input: label), model.drawing(sample), sample)
}

test "show agrees with a plain model, however a label is typed" (sample: Sample, style: model.Style)
    with scenarios {
  with_tool(() => {
    write_file("names", model.synonyms)
    expect_shown(model.typed(sample, style), sample)
  })
}

test "show agrees with a plain model if the last cross is typed with an x" (
  seed: Sample,
  pollen: Sample,
  style: model.Style,
) with scenarios {
  with_tool(() => {
    write_file("names", model.synonyms)
    label = "{model.typed(seed, style)} x {model.typed(pollen, style)}"
    expect_shown(label, :seed_repeated(seed, pollen, 1))
  })
}

test "cross counts a star up to 100, and then starts another cross" with scenarios {
  with_tool(() => {
    expect run_command("cross A A*99/B") == CommandResult { stdout: "A*100/B\n" }
    expect run_command("cross A A*100/B") == CommandResult { stdout: "A//A*100/B\n" }
    expect run_command("cross A/100*B B") == CommandResult { stdout: "A/100*B//B\n" }
  })
}

test "show keeps a named line in its labels, and counts its founders" with scenarios {
  stdout = """
    Sunrise/Stupice
    ├─ seed: Sunrise = Brandywine/Stupice
    │  ├─ seed: Brandywine
    │  └─ pollen: Stupice
    └─ pollen: Stupice

    Founder     Share  Exactly
    Stupice     75.0%  3/4
    Brandywine  25.0%  1/4

    Sunrise/Sungold//Sunrise
    ├─ seed: Sunrise/Sungold
    │  ├─ seed: Sunrise = Brandywine/Stupice
    │  │  ├─ seed: Brandywine
    │  │  └─ pollen: Stupice
    │  └─ pollen: Sungold
    └─ pollen, drawn above: Sunrise

    Founder     Share  Exactly
    Brandywine  37.5%  3/8
    Stupice     37.5%  3/8
    Sungold     25.0%  1/4

    """
  with_tool(() => {
    write_file("lines.txt", "Sunrise = Brandywine/Stupice\n")
    expect run_command("show --register lines.txt Sunrise/Stupice Sunrise/Sungold//Sunrise")
      == CommandResult { stdout }
  })
}

test "several registers are read as one, with synonyms on both sides" with scenarios {
  stdout = """
    Dusk = Sunrise*2/Early Red
    ├─ seed, 2 times: Sunrise = Brandywine/Stupice
    │  ├─ seed: Brandywine
    │  └─ pollen: Stupice
    └─ pollen: Early Red = Cherokee Purple/Stupice
       ├─ seed: Cherokee Purple
       └─ pollen: Stupice

    Founder          Share  Exactly
    Stupice          50.0%  1/2
    Brandywine       37.5%  3/8
    Cherokee Purple  12.5%  1/8

    Cherokee Purple/Dusk//3*Sunrise
    ├─ seed: Cherokee Purple/Dusk
    │  ├─ seed: Cherokee Purple
    │  └─ pollen: Dusk = Sunrise*2/Early Red
    │     ├─ seed, 2 times: Sunrise = Brandywine/Stupice
    │     │  ├─ seed: Brandywine
    │     │  └─ pollen: Stupice
    │     └─ pollen: Early Red = Cherokee Purple/Stupice
    │        ├─ seed: Cherokee Purple
    │        └─ pollen: Stupice
    └─ pollen, 3 times, drawn above: Sunrise

    Founder          Share  Exactly
    Stupice          46.9%  15/32
    Brandywine       46.1%  59/128
    Cherokee Purple   7.0%  9/128

    """
  stderr = "pedigree: line 2: {ambiguous}\n  Dusk/A/B\n      ^ ^\n"
  with_tool(() => {
    write_file("names.txt", "Cherokee Purple = CP\nSunrise = SR\n")
    write_file("new.txt", "# this year's\nDusk = sr*2/early red\n\n")
    write_file(
      "old.txt",
      "Early Red = CP///Stupice\nSR = Brandywine/stupice\nsunrise = brandywine // Stupice\n",
    )
    packets = "dusk\nDusk/A/B\nCP/Dusk//3*SR\n"
    expect run_command("show -s names.txt -r new.txt -r old.txt", input: packets)
      == CommandResult { exit_code: 1, stdout, stderr }
  })
}

test "a mistake in the register stops both commands, though no label uses it" with scenarios {
  with_tool(() => {
    write_file("names", "Cherokee Purple = CP\nSunrise = SR\n")
    for (text, message) in [
      ("X = Y = C/D", "1: expected a name, one = and a label, as in Sunrise = Brandywine/Stupice"),
      ("# Ours\r\n\rC/D = X", "3: a name can't contain /, * or ="),
      ("X = C/D/E", "1: {ambiguous}\n  C/D/E\n   ^ ^"),
      ("X = C/D # mine", "1: {stray_hash}\n  C/D # mine\n      ^"),
      (
        "Sunrise = Stupice",
        "1: the label has no cross, and another name for a variety goes in the synonym list",
      ),
      (
        "Sunrise = Brandywine/Stupice\nSR = Stupice/Brandywine\n",
        "2: \"Sunrise\" already has a pedigree, at register, line 1",
      ),
      ("Sunrise = Dusk/Stupice\nDusk = Sungold/SR\n", "1: \"Sunrise\" is its own ancestor"),
      ("X = C/D\nY = X/y", "2: \"Y\" is its own ancestor"),
    ] {
      write_file("lines", text)
      refused = stopped("register, line {message}")
      expect run_command("show -s names -r lines A/B") == refused
      expect run_command("-r lines cross A B -s names") == refused
    }
  })
}

test "with several registers, a message says which one has the mistake" with scenarios {
  with_tool(() => {
    write_file("club", "X = A/Y")
    write_file("clash", "\nx = A/B")
    write_file("loop", "Y = X/B")
    write_file("damaged", [0xff])
    for (file, message) in [
      ("clash", "clash, line 2: \"X\" already has a pedigree, at club, line 1"),
      ("loop", "club, line 1: \"X\" is its own ancestor"),
      ("damaged", "damaged, line 1: the text isn't UTF-8"),
      ("missing", "\"missing\": no such file or folder"),
    ] {
      expect run_command("show C -r club -r {file}") == stopped(message)
    }
  })
}

test "show doesn't spell out a full form" with scenarios {
  var stdout = "L50 = L49/L48\n"
  for n in reverse 2..50 {
    stdout.add("{"│  ".repeat(49 - n)}├─ seed: L{n} = L{n - 1}/L{n - 2}\n")
  }

  stdout.add("{"│  ".repeat(48)}├─ seed: L1\n")
  for n in 0..49 {
    above = if n >= 2 { ", drawn above" } else { "" }
    stdout.add("{"│  ".repeat(48 - n)}└─ pollen{above}: L{n}\n")
  }

  stdout.add("""

    Founder  Share  Exactly
    L1       66.7%  375299968947541/562949953421312
    L0       33.3%  187649984473771/562949953421312

    """)
  with_tool(() => {
    write_file("lines.txt", fifty_generations())
    expect run_command("show -r lines.txt L50") == CommandResult { stdout }
  })
}

test "a label whose full form is too deep is rejected, and settles no spelling" with scenarios {
  with_tool(() => {
    write_file("lines", deepest_register())
    write_file("names", "L4095 = Last")
    expect run_command("show -s names -r lines last/c C")
      == CommandResult { exit_code: 1, stdout: just_c, stderr: "pedigree: label 1: {too_deep}\n" }
  })
}

test "cross keeps named lines, and two with one pedigree stay two" with scenarios {
  with_tool(() => {
    write_file("lines.txt", "Sunrise = Brandywine/Stupice\nSunset = Brandywine/Stupice\n")
    for (packets, written) in [
      ("Sunrise Stupice", "Sunrise/Stupice"),
      ("sunrise Sunset/stupice", "Sunrise//Sunset/Stupice"),
      ("sunrise Sunrise/A", "Sunrise*2/A"),
      ("Sunrise Brandywine/Stupice//A", "Sunrise/3/Brandywine/Stupice//A"),
    ] {
      expect run_command("cross -r lines.txt {packets}") == CommandResult { stdout: "{written}\n" }
    }
  })
}

test "cross refuses a parent or a new cross whose full form is too deep" with scenarios {
  with_tool(() => {
    write_file("lines", deepest_register())
    expect run_command("cross -r lines L4094 A") == CommandResult { stdout: "L4094/A\n" }
    expect run_command("cross -r lines L4094/A A") == CommandResult { stdout: "L4094/2*A\n" }
    for (packets, place) in [
      ("L4095/A B", "seed parent"),
      ("B A/L4095", "pollen parent"),
      ("A L4095", "the new cross"),
    ] {
      expect run_command("cross -r lines {packets}")
        == CommandResult { exit_code: 1, stderr: "pedigree: {place}: {too_deep}\n" }
    }
  })
}

test "cross --in-full writes the cross of the two full forms" with scenarios {
  with_tool(() => {
    write_file("lines.txt", "Dawn = Sunrise/Stupice\nSunrise = Brandywine/Stupice\n")
    for (packets, written) in [
      ("Sunrise Stupice", "Brandywine/2*Stupice"),
      ("Stupice Sunrise", "Stupice//Brandywine/Stupice"),
      ("Dawn Sunrise*2/Sungold", "Brandywine/2*Stupice/3/Brandywine/Stupice*2//Sungold"),
    ] {
      expect run_command("cross --in-full -r lines.txt {packets}")
        == CommandResult { stdout: "{written}\n" }
    }

    expect run_command("cross A/B B --in-full") == CommandResult { stdout: "A/2*B\n" }
    expect run_command("show --in-full A/B").exit_code == 2
  })
}

const too_long = CommandResult {
  exit_code: 1,
  stderr: "pedigree: the new cross: too long to write in full, with more than 10,000 names\n",
}

test "cross --in-full refuses enormous full forms at once" with scenarios {
  with_tool(() => {
    write_file("lines.txt", fifty_generations())
    expect run_command("cross --in-full -r lines.txt L50 L49") == too_long
  })
}

test "two full forms may hold 10,000 names between them, whatever their stars" with scenarios {
  var text = "X9999 = X8192/X1024//X512/3/X256/4/X8/5/X4/6/X2/7/100*X1\n"
  for n in 0..13 { text.add("X{2 << n} = X{1 << n}/X{1 << n}\n") }
  with_tool(() => {
    write_file("lines", text)
    expect run_command("cross --in-full -r lines X9999 A").stdout.ends_with("/A\n")
    expect run_command("cross --in-full -r lines A X9999").stdout.starts_with("A/")
    expect run_command("cross --in-full -r lines X9999 A/A") == too_long
    expect run_command("cross --in-full -r lines X2 X9999") == too_long
  })
}

test "both commands agree with a plain model, whatever the register's order" (garden: Garden)
    with scenarios {
  (last, other) = (garden.plants() - 1, garden.plants() - 2)
  var drawn = Set<Int>()
  drawing = garden.drawing(last, edit drawn)
  packets = [last, other].map(plant => "'{garden.label(plant)}'").join(" ")
  pasted = [last, other].map(plant => "'{model.typed(garden.full_form(plant), :usual)}'").join(" ")
  with_tool(() => {
    write_file("names", model.synonyms)
    write_file("lines", garden.register())
    shown = run_command("show -s names -r lines", input: garden.label(last))
    expect_report(shown, drawing, garden.full_form(last))
    expect run_command("cross -s names -r lines --in-full {packets}")
      == CommandResult { stdout: run_command("cross {pasted}").stdout }
  })
}
