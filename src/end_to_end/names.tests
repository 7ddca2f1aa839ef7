// The rules for a name, in labels and in both lists.
import server/scenarios { CommandResult, run_command, write_file }
import ../main { with_tool }
import ./helpers { expect_name_refused, expect_refused, stopped }
import ./messages { bracket, like_x, number, quotation, raised, read_as_cross, stray_hash }

test "a full-width slash, star or bracket isn't taken for part of a name" with scenarios {
  with_tool(() => {
    for label in ["桃太郎\u{ff0f}B/C", "桃太郎＊２/B", "（A/B）//C", "８１５６/B"] {
      shown = run_command("show", input: label)
      expect shown.stdout == "" and shown.exit_code == 1
    }
  })
}

test "a note after a synonym stops the run" with scenarios {
  with_tool(() => {
    write_file("names.txt", "# our names\nCherokee = CP # purple\n")
    refused = stopped("synonyms, line 2: {stray_hash}")
    expect run_command("show --synonyms names.txt CP/Cherokee") == refused
    expect run_command("cross --synonyms names.txt CP Cherokee") == refused
  })
}

test "a note after a label is refused, and a selection's number isn't" with scenarios {
  packets = """
    # this year's packets
    A/B # saved in May
    Selection #2/Selection #3
    A/B #purple
    Selection # 2/B

    """
  stdout = """
    Selection #2/Selection #3
    ├─ seed: Selection #2
    └─ pollen: Selection #3

    Founder       Share  Exactly
    Selection #2  50.0%  1/2
    Selection #3  50.0%  1/2

    """
  stderr = """
    pedigree: line 2: {stray_hash}
      A/B # saved in May
          ^
    pedigree: line 4: {stray_hash}
      A/B #purple
          ^
    pedigree: line 5: {stray_hash}
      Selection # 2/B
                ^

    """
  with_tool(() => {
    expect run_command("show", input: packets) == CommandResult { exit_code: 1, stdout, stderr }
  })
}

test "even a rare bracket has to close within its name" with scenarios {
  stdout = """
    A ⟨red⟩/B
    ├─ seed: A ⟨red⟩
    └─ pollen: B

    Founder  Share  Exactly
    A ⟨red⟩  50.0%  1/2
    B        50.0%  1/2

    """
  with_tool(() => {
    expect run_command("show 'A ⟨red⟩/B'") == CommandResult { stdout }
    for label in [
      "〖A/B〗//B", "〘A/B〙//B", "〚A/B〛//B", "｟A/B｠//B", "⟨A/B⟩//B", "〖A x B〗/B",
    ] {
      expect_refused(label, bracket, "^")
    }

    for name in ["A ⟨red)", "A ⟨red", "B〗"] { expect_name_refused(name, bracket) }
  })
}

test "a variety in curly quotes is the same founder as in straight ones" with scenarios {
  with_tool(() => {
    shown = run_command("show", input: "‘Brandywine’/'Brandywine'")
    expect shown.stdout.ends_with("Exactly\nBrandywine  100.0%  1\n")
  })
}

test "quotation marks around a name are dropped, in labels and in both lists" with scenarios {
  stdout = """
    Sunrise/Stupice
    ├─ seed: Sunrise = Brandywine/Stupice
    │  ├─ seed: Brandywine
    │  └─ pollen: Stupice
    └─ pollen: Stupice

    Founder     Share  Exactly
    Stupice     75.0%  3/4
    Brandywine  25.0%  1/4

    Aunt Ruby's*2/Malcolm X//Mentha ×piperita
    ├─ seed: Aunt Ruby's*2/Malcolm X
    │  ├─ seed, 2 times: Aunt Ruby's
    │  └─ pollen: Malcolm X
    └─ pollen: Mentha ×piperita

    Founder           Share  Exactly
    Mentha ×piperita  50.0%  1/2
    Aunt Ruby's       37.5%  3/8
    Malcolm X         12.5%  1/8

    """
  packets = "'Sunrise' x 'Stupice'\n“ Aunt Ruby's ”*2/‘mx’ x Peppermint\n"
  with_tool(() => {
    write_file("names", "Mentha ×piperita = 'Peppermint'\n\"Malcolm X\" = MX\n")
    write_file("lines", "‘Sunrise’ = 'Brandywine'/Stupice\n")
    expect run_command("show -s names -r lines", input: packets) == CommandResult { stdout }
    expect run_command(`cross "'Brandywine'"/'"Stupice"' ‘stupice’`)
      == CommandResult { stdout: "Brandywine/2*Stupice\n" }
  })
}

test "any other quotation mark can't begin a name, but may come later" with scenarios {
  stdout = """
    Growers'/Bean 'Blue'
    ├─ seed: Growers'
    └─ pollen: Bean 'Blue'

    Founder      Share  Exactly
    Growers'     50.0%  1/2
    Bean 'Blue'  50.0%  1/2

    """
  with_tool(() => {
    expect run_command("show", input: "Growers'/Bean 'Blue'") == CommandResult { stdout }
    for name in ["'Sungold' F1", "''A''", "'t Hart", "'A\"", "'A'³"] {
      expect_name_refused(name, quotation)
    }

    expect_name_refused("'8156'", number)
    for label in ["\"Brandywine/Stupice//Stupice\"", "'A x B'"] {
      expect_refused(label, quotation, "^")
    }
  })
}

test "a listed name with an x stops both commands, used or not" with scenarios {
  with_tool(() => {
    for (option, text, place) in [
      ("-s", "Peppermint = Mentha x piperita\n", "synonyms, line 1"),
      ("-s", "A = B\nFragaria × ananassa = Strawberry\n", "synonyms, line 2"),
      ("-s", "Sunrise = Brandywine x Stupice\n", "synonyms, line 1"),
      ("-r", "Dawn = A x B\nBig X Red = A/B\n", "register, line 2"),
    ] {
      write_file("list", text)
      refused = stopped("{place}: {read_as_cross}")
      expect run_command("show {option} list 'Mentha x piperita/Peppermint'") == refused
      expect run_command("cross {option} list A C") == refused
    }
  })
}

test "an x that marks no cross may be listed" with scenarios {
  with_tool(() => {
    write_file("names", "Mentha ×piperita = Peppermint\nMalcolm X = MX\n")
    write_file("lines", "X Files = MX x Peppermint\n")
    expect run_command("cross -s names -r lines --in-full 'x files' B")
      == CommandResult { stdout: "Malcolm X/Mentha ×piperita//B\n" }
  })
}

test "what only looks like a cross isn't one founder" with scenarios {
  stdout = """
    Хурма/Линия Х
    ├─ seed: Хурма
    └─ pollen: Линия Х

    Founder  Share  Exactly
    Хурма    50.0%  1/2
    Линия Х  50.0%  1/2

    """
  with_tool(() => {
    expect run_command("show 'Хурма/Линия Х'") == CommandResult { stdout }
    for word in ["✕", "ｘ", "\u{445}", "✖\u{fe0f}", "\u{200b}x", "x\u{ad}"] {
      expect_name_refused("A {word} B", like_x)
    }

    expect_refused("A/B ⨯ C", like_x, "  ^")
  })
}

test "a raised number doesn't join a name" with scenarios {
  stdout = """
    Sunrise F₂/B
    ├─ seed: Sunrise F₂
    └─ pollen: B

    Founder     Share  Exactly
    Sunrise F₂  50.0%  1/2
    B           50.0%  1/2

    """
  with_tool(() => {
    expect run_command("show 'Sunrise F₂/B'") == CommandResult { stdout }
    for name in ["A³", "³A", "Selection #²", "'A³'"] { expect_name_refused(name, raised) }
    expect_refused("A/³B", raised, "  ^")
    expect_refused("A/B²", raised, "  ^")
    expect_refused("A³\u{200b} x B", raised, "^")
  })
}

table NamePiece | text: Str {
  letter        | "N"
  x             | "x"
  spaced_x      | " X "
  times         | "×"
  space         | " "
  wide_space    | "\u{a0}"
  invisible     | "\u{200b}"
  quote         | "’"
  double_quote  | "\""
  look_alike    | "✕"
  raised        | "³"
}

test "whatever a name is, typed or listed, a label that's printed reads back the same" (
  pieces: List<NamePiece>,
) with scenarios {
  name = pieces.map(piece => piece.text).join("")
  with_tool(() => {
    write_file("names", "{name} = Listed")
    for command in ["show '{name}/B'", "show -s names Listed*2/B"] {
      shown = run_command(command)
      if shown.stdout.lines().first() is some(written) {
        expect run_command("show", input: written) == shown
      }
    }

    crossed = run_command("cross -s names Listed B")
    expect crossed.exit_code == run_command("show -s names Listed/B").exit_code
    expect run_command("show", input: crossed.stdout).stdout
      == run_command("show -s names Listed/B").stdout
  })
}
