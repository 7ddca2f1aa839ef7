// The register of named lines.
import server/scenarios { CommandResult, run_command, write_file }
import ../gardens { Garden }
import ../main { with_tool }
import ../model
import ./helpers { deepest_register, expect_report, fifty_generations, just_c, stopped }
import ./messages { ambiguous, stray_hash, too_deep }

test "show keeps a named line in its labels, and counts its founders" with scenarios {
  stdout = """
    Sunrise/Stupice
    ├─ seed: Sunrise = Brandywine/Stupice
    │  ├─ seed: Brandywine
    │  └─ pollen: Stupice
    └─ pollen: Stupice

    Founder     Share  Exactly
    Stupice     75.0%  3/4
    Brandywine  25.0%  1/4

    Sunrise/Sungold//Sunrise
    ├─ seed: Sunrise/Sungold
    │  ├─ seed: Sunrise = Brandywine/Stupice
    │  │  ├─ seed: Brandywine
    │  │  └─ pollen: Stupice
    │  └─ pollen: Sungold
    └─ pollen, drawn above: Sunrise

    Founder     Share  Exactly
    Brandywine  37.5%  3/8
    Stupice     37.5%  3/8
    Sungold     25.0%  1/4

    """
  with_tool(() => {
    write_file("lines.txt", "Sunrise = Brandywine/Stupice\n")
    expect run_command("show --register lines.txt Sunrise/Stupice Sunrise/Sungold//Sunrise")
      == CommandResult { stdout }
  })
}

test "several registers are read as one, with synonyms on both sides" with scenarios {
  stdout = """
    Dusk = Sunrise*2/Early Red
    ├─ seed, 2 times: Sunrise = Brandywine/Stupice
    │  ├─ seed: Brandywine
    │  └─ pollen: Stupice
    └─ pollen: Early Red = Cherokee Purple/Stupice
       ├─ seed: Cherokee Purple
       └─ pollen: Stupice

    Founder          Share  Exactly
    Stupice          50.0%  1/2
    Brandywine       37.5%  3/8
    Cherokee Purple  12.5%  1/8

    Cherokee Purple/Dusk//3*Sunrise
    ├─ seed: Cherokee Purple/Dusk
    │  ├─ seed: Cherokee Purple
    │  └─ pollen: Dusk = Sunrise*2/Early Red
    │     ├─ seed, 2 times: Sunrise = Brandywine/Stupice
    │     │  ├─ seed: Brandywine
    │     │  └─ pollen: Stupice
    │     └─ pollen: Early Red = Cherokee Purple/Stupice
    │        ├─ seed: Cherokee Purple
    │        └─ pollen: Stupice
    └─ pollen, 3 times, drawn above: Sunrise

    Founder          Share  Exactly
    Stupice          46.9%  15/32
    Brandywine       46.1%  59/128
    Cherokee Purple   7.0%  9/128

    """
  stderr = "pedigree: line 2: {ambiguous}\n  Dusk/A/B\n      ^ ^\n"
  with_tool(() => {
    write_file("names.txt", "Cherokee Purple = CP\nSunrise = SR\n")
    write_file("new.txt", "# this year's\nDusk = sr*2/early red\n\n")
    write_file(
      "old.txt",
      "Early Red = CP///Stupice\nSR = Brandywine/stupice\nsunrise = brandywine // Stupice\n",
    )
    packets = "dusk\nDusk/A/B\nCP/Dusk//3*SR\n"
    expect run_command("show -s names.txt -r new.txt -r old.txt", input: packets)
      == CommandResult { exit_code: 1, stdout, stderr }
  })
}

test "show doesn't spell out a full form" with scenarios {
  var stdout = "L50 = L49/L48\n"
  for n in reverse 2..50 {
    stdout.add("{"│  ".repeat(49 - n)}├─ seed: L{n} = L{n - 1}/L{n - 2}\n")
  }

  stdout.add("{"│  ".repeat(48)}├─ seed: L1\n")
  for n in 0..49 {
    above = if n >= 2 { ", drawn above" } else { "" }
    stdout.add("{"│  ".repeat(48 - n)}└─ pollen{above}: L{n}\n")
  }

  stdout.add("""

    Founder  Share  Exactly
    L1       66.7%  375299968947541/562949953421312
    L0       33.3%  187649984473771/562949953421312

    """)
  with_tool(() => {
    write_file("lines.txt", fifty_generations())
    expect run_command("show -r lines.txt L50") == CommandResult { stdout }
  })
}

test "both commands agree with a plain model, whatever the register's order" (garden: Garden)
    with scenarios {
  (last, other) = (garden.plants() - 1, garden.plants() - 2)
  var drawn = Set<Int>()
  drawing = garden.drawing(last, edit drawn)
  packets = [last, other].map(plant => "'{garden.label(plant)}'").join(" ")
  pasted = [last, other].map(plant => "'{model.typed(garden.full_form(plant), :usual)}'").join(" ")
  with_tool(() => {
    write_file("names", model.synonyms)
    write_file("lines", garden.register())
    shown = run_command("show -s names -r lines", input: garden.label(last))
    expect_report(shown, drawing, garden.full_form(last))
    expect run_command("cross -s names -r lines --in-full {packets}")
      == CommandResult { stdout: run_command("cross {pasted}").stdout }
  })
}

test "a label whose full form is too deep is rejected, and settles no spelling" with scenarios {
  with_tool(() => {
    write_file("lines", deepest_register())
    write_file("names", "L4095 = Last")
    expect run_command("show -s names -r lines last/c C")
      == CommandResult { exit_code: 1, stdout: just_c, stderr: "pedigree: label 1: {too_deep}\n" }
  })
}

test "a mistake in the register stops both commands, though no label uses it" with scenarios {
  with_tool(() => {
    write_file("names", "Cherokee Purple = CP\nSunrise = SR\n")
    for (text, message) in [
      ("X = Y = C/D", "1: expected a name, one = and a label, as in Sunrise = Brandywine/Stupice"),
      ("# Ours\r\n\rC/D = X", "3: a name can't contain /, * or ="),
      ("X = C/D/E", "1: {ambiguous}\n  C/D/E\n   ^ ^"),
      ("X = C/D # mine", "1: {stray_hash}\n  C/D # mine\n      ^"),
      (
        "Sunrise = Stupice",
        "1: the label has no cross, and another name for a variety goes in the synonym list",
      ),
      (
        "Sunrise = Brandywine/Stupice\nSR = Stupice/Brandywine\n",
        "2: \"Sunrise\" already has a pedigree, at register, line 1",
      ),
      ("Sunrise = Dusk/Stupice\nDusk = Sungold/SR\n", "1: \"Sunrise\" is its own ancestor"),
      ("X = C/D\nY = X/y", "2: \"Y\" is its own ancestor"),
    ] {
      write_file("lines", text)
      refused = stopped("register, line {message}")
      expect run_command("show -s names -r lines A/B") == refused
      expect run_command("-r lines cross A B -s names") == refused
    }
  })
}

test "with several registers, a message says which one has the mistake" with scenarios {
  with_tool(() => {
    write_file("club", "X = A/Y")
    write_file("clash", "\nx = A/B")
    write_file("loop", "Y = X/B")
    write_file("damaged", [0xff])
    for (file, message) in [
      ("clash", "clash, line 2: \"X\" already has a pedigree, at club, line 1"),
      ("loop", "club, line 1: \"X\" is its own ancestor"),
      ("damaged", "damaged, line 1: the text isn't UTF-8"),
      ("missing", "\"missing\": no such file or folder"),
    ] {
      expect run_command("show C -r club -r {file}") == stopped(message)
    }
  })
}

test "an entry that can't be read is reported before a loop or a second pedigree" with scenarios {
  no_cross = "the label has no cross, and another name for a variety goes in the synonym list"
  with_tool(() => {
    write_file("lines.txt", "Dawn = Dusk/A\nDusk = Dawn/B\nDawn = A/B\nSunrise = Stupice\n")
    expect run_command("show -r lines.txt A/B") == stopped("register, line 4: {no_cross}")
  })
}
