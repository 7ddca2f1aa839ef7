// The synonym list.
import server/scenarios { CommandResult, run_command, write_file }
import ../main { with_tool }
import ./helpers { stopped }

test "a variety's shares are added up under its preferred name" with scenarios {
  with_tool(() => {
    write_file("names", "# Tomatoes\n\nCherokee Purple = CP = Cherokee\n")
    expected = """
      Cherokee Purple/Stupice//Cherokee Purple
      ├─ seed: Cherokee Purple/Stupice
      │  ├─ seed: Cherokee Purple
      │  └─ pollen: Stupice
      └─ pollen: Cherokee Purple

      Founder          Share  Exactly
      Cherokee Purple  75.0%  3/4
      Stupice          25.0%  1/4

      """
    expect run_command("show CP/Stupice//cherokee -s names") == CommandResult { stdout: expected }
    expect run_command("--synonyms names show CP/Stupice//cherokee").stdout == expected
  })
}

test "a mistake in the synonym list stops the run" with scenarios {
  with_tool(() => {
    write_file("clash", "A = B\n\nC = B\n")
    write_file("chain", "A = B\nC = A\n")
    write_file("damaged", [0xff])
    write_file("commas", "A, B\n")
    write_file("label", "A = B/C\n")
    for (file, message) in [
      ("clash", "synonyms, line 3: \"B\" is already a name of \"A\""),
      ("chain", "synonyms, line 2: \"A\" is already listed as a variety of its own"),
      ("damaged", "synonyms, line 1: the text isn't UTF-8"),
      (
        "commas",
        "synonyms, line 1: expected a variety's names with = between them, as in Stupice = Stupické",
      ),
      ("label", "synonyms, line 1: a name can't contain /, * or ="),
      ("missing", "\"missing\": no such file or folder"),
    ] {
      expect run_command("show A/B -s {file}") == stopped(message)
    }
  })
}

test "a name that a second list gives to another variety stops the run" with scenarios {
  with_tool(() => {
    write_file("club.txt", "Cherokee Purple = CP\n")
    write_file("mine.txt", "# mine\nCaspian Pink = cp\n")
    expect run_command("cross -s club.txt -s mine.txt A B")
      == stopped("mine.txt, line 2: \"cp\" is already a name of \"Cherokee Purple\"")
  })
}
