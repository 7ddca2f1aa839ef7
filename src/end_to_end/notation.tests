// Ranks, stars and the x of a cross.
import server/scenarios { CommandResult, run_command, write_file }
import ../main { with_tool }
import ./helpers { a_by_b, expect_refused }
import ./messages { ambiguous, bad_dose, bad_rank, bracket, number, quotation, stray_star }

test "each reason for rejecting a label has its own message" with scenarios {
  with_tool(() => {
    expect_refused("A/B*2", stray_star, "   ^")
    expect_refused("A*2/2*B", "only one parent of a cross can be repeated", "   ^")
    expect_refused("A*0/B", bad_dose, "  ^")
    expect_refused("A/8156/B", bad_rank, " ^")
  })
}

test "a variety's small number isn't taken for a rank" with scenarios {
  with_tool(() => {
    for (label, carets) in [
      ("A/5/B", " ^"),
      ("A/007/B", " ^"),
      ("A/1/B", " ^"),
      ("A/2/B", " ^"),
      ("A/B/4/C", "   ^"),
      ("A*2/B/4/C", "     ^"),
    ] {
      expect_refused(label, bad_rank, carets)
    }
  })
}

test "a number that could be a rank is one, and written slashes may skip" with scenarios {
  plain = """
    A/B//C
    ├─ seed: A/B
    │  ├─ seed: A
    │  └─ pollen: B
    └─ pollen: C

    Founder  Share  Exactly
    C        50.0%  1/2
    A        25.0%  1/4
    B        25.0%  1/4

    """
  starred = """
    A*2/B//C
    ├─ seed: A*2/B
    │  ├─ seed, 2 times: A
    │  └─ pollen: B
    └─ pollen: C

    Founder  Share  Exactly
    C        50.0%  1/2
    A        37.5%  3/8
    B        12.5%  1/8

    """
  with_tool(() => {
    expect run_command("show A/B/2/C A*2/B/3/C A/B////C")
      == CommandResult { stdout: "{plain}\n{starred}\n{plain}" }
  })
}

test "a star's number above 100 is refused" with scenarios {
  with_tool(() => {
    for label in ["A*101/B", "A/101*B", "A*2024/B", "A*100000000/B"] {
      expect_refused(label, bad_dose, "  ^")
    }
  })
}

test "show reads an x as a cross, and prints it with a slash" with scenarios {
  stdout = """
    Brandywine/Stupice
    ├─ seed: Brandywine
    └─ pollen: Stupice

    Founder     Share  Exactly
    Brandywine  50.0%  1/2
    Stupice     50.0%  1/2

    Stupice/Brandywine
    ├─ seed: Stupice
    └─ pollen: Brandywine

    Founder     Share  Exactly
    Stupice     50.0%  1/2
    Brandywine  50.0%  1/2

    Brandywine/Cherokee Purple
    ├─ seed: Brandywine
    └─ pollen: Cherokee Purple

    Founder          Share  Exactly
    Brandywine       50.0%  1/2
    Cherokee Purple  50.0%  1/2

    """
  with_tool(() => {
    labels = "'Brandywine x Stupice' 'Stupice × Brandywine' 'Brandywine  X  Cherokee Purple'"
    expect run_command("show {labels}") == CommandResult { stdout }
  })
}

test "show gives an x just what it gives slashes" with scenarios {
  with_tool(() => {
    for (typed, written) in [
      ("A/B × C", "A/B//C"),
      ("A X B/C//D", "A/3/B/C//D"),
      ("A*3/B x C/2*D", "A*3/B//C/2*D"),
      ("A/B x B", "A/B//B"),
      ("X x Y", "X/Y"),
      ("Oxheart/4x4", "Oxheart/4x4"),
      ("Malcolm X / Stupice", "Malcolm X/Stupice"),
      ("A // X / B", "A//X/B"),
    ] {
      shown = run_command("show '{typed}'")
      expect shown.stdout.starts_with("{written}\n")
      expect shown == CommandResult { stdout: run_command("show '{written}'").stdout }
    }
  })
}

test "a name that ends with X needs quotation marks with no spaces inside, before an x"
    with scenarios {
  stdout = """
    Malcolm X/B
    ├─ seed: Malcolm X
    └─ pollen: B

    Founder    Share  Exactly
    Malcolm X  50.0%  1/2
    B          50.0%  1/2

    X Files/Malcolm X
    ├─ seed: X Files
    └─ pollen: Malcolm X

    Founder    Share  Exactly
    X Files    50.0%  1/2
    Malcolm X  50.0%  1/2

    """
  with_tool(() => {
    expect run_command(`show '"Malcolm X" x B' '" X Files "/" Malcolm X "'`)
      == CommandResult { stdout }
    expect_refused("A x B x C", ambiguous, "  ^   ^")
    expect_refused("Malcolm X x B", ambiguous, "        ^ ^")
    expect_refused(`" Malcolm X " x B`, quotation, "^")
  })
}

test "either parent of cross may have an x" with scenarios {
  with_tool(() => {
    write_file("names.txt", "Cherokee Purple = CP\n")
    expect run_command("cross 'Brandywine x Stupice' Stupice")
      == CommandResult { stdout: "Brandywine/2*Stupice\n" }
    expect run_command("cross -s names.txt 'cp x Stupice' 'Sungold/Oxheart × CP'")
      == CommandResult { stdout: "Cherokee Purple/Stupice/3/Sungold/Oxheart//Cherokee Purple\n" }
  })
}

test "an entry's label may have an x, and is then the same as with slashes" with scenarios {
  stdout = """
    Dawn/Stupice
    ├─ seed: Dawn = Sunrise/Sungold
    │  ├─ seed: Sunrise = Brandywine/Stupice
    │  │  ├─ seed: Brandywine
    │  │  └─ pollen: Stupice
    │  └─ pollen: Sungold
    └─ pollen: Stupice

    Founder     Share  Exactly
    Stupice     62.5%  5/8
    Sungold     25.0%  1/4
    Brandywine  12.5%  1/8

    """
  with_tool(() => {
    write_file(
      "lines.txt",
      "Dawn = Sunrise x Sungold\nSunrise = Brandywine x Stupice\nSunrise = Brandywine/Stupice\n",
    )
    expect run_command("show -r lines.txt", input: "# this year's packets\nDawn x Stupice\n")
      == CommandResult { stdout }
  })
}

test "a fault on one side of an x is explained under the whole label" with scenarios {
  with_tool(() => {
    for (label, reason, carets) in [
      ("A*2 x B", stray_star, " ^"),
      ("A x 2*B", stray_star, "     ^"),
      ("A × 8156", number, "    ^"),
      ("A/B/3/C x D", bad_rank, "   ^"),
      ("A × B x C", ambiguous, "  ^   ^"),
    ] {
      expect_refused(label, reason, carets)
    }

    write_file("packets.txt", "(A x B)/C\nA x B\n")
    expect run_command("show --file packets.txt") == CommandResult {
      exit_code: 1,
      stdout: a_by_b,
      stderr: "pedigree: line 1: {bracket}\n  (A x B)/C\n  ^\n",
    }
  })
}
