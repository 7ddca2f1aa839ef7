// The labels that `cross` writes, with named lines kept or in full.
import server/scenarios { CommandResult, run_command, write_file }
import ../main { with_tool }
import ./helpers { a_by_b, deepest_register, expect_refused, fifty_generations }
import ./messages { ambiguous, too_deep }

test "cross prints just the new label, and sees a backcross through a synonym" with scenarios {
  with_tool(() => {
    write_file("names", "Cherokee Purple = CP\n")
    expect run_command("cross A/B C") == CommandResult { stdout: "A/B//C\n" }
    expect run_command("cross CP 'cherokee purple/B' -s names")
      == CommandResult { stdout: "Cherokee Purple*2/B\n" }
    expect run_command("show", input: run_command("cross A B").stdout).stdout == a_by_b
    expect run_command("cross A").exit_code == 2
  })
}

test "cross spells an unlisted variety as it first met it, in either parent" with scenarios {
  with_tool(() => {
    expect run_command("cross Stupice/stupice B/b")
      == CommandResult { stdout: "Stupice/Stupice//B/B\n" }
    expect run_command("cross Stupice/b B/STUPICE")
      == CommandResult { stdout: "Stupice/b//b/Stupice\n" }
  })
}

test "cross prints no label if either parent's is rejected" with scenarios {
  with_tool(() => expect_refused("A/B/C", ambiguous, " ^ ^"))
}

test "a cross and its reverse get different labels, which show reads as their parents"
    with scenarios {
  with_tool(() => {
    write_file("names", "Rose = R\n")
    forward = run_command("cross r*2/B C/3*D -s names").stdout
    reversed = run_command("cross C/3*D r*2/B -s names").stdout
    expect forward == "Rose*2/B//C/3*D\n" and reversed == "C/3*D//Rose*2/B\n"

    drawn = run_command("show", input: forward).stdout
    expect drawn.contains("\n├─ seed: Rose*2/B\n") and drawn.contains("\n└─ pollen: C/3*D\n")
  })
}

test "cross counts a star up to 100, and then starts another cross" with scenarios {
  with_tool(() => {
    expect run_command("cross A A*99/B") == CommandResult { stdout: "A*100/B\n" }
    expect run_command("cross A A*100/B") == CommandResult { stdout: "A//A*100/B\n" }
    expect run_command("cross A/100*B B") == CommandResult { stdout: "A/100*B//B\n" }
  })
}

test "cross joins the runs within a parent, unless their stars would total over 100"
    with scenarios {
  with_tool(() => {
    expect run_command("cross A*60//A*60/B C//C/D")
      == CommandResult { stdout: "A*60//A*60/B/3/C*2/D\n" }
  })
}

test "cross keeps named lines, and two with one pedigree stay two" with scenarios {
  with_tool(() => {
    write_file("lines.txt", "Sunrise = Brandywine/Stupice\nSunset = Brandywine/Stupice\n")
    for (packets, written) in [
      ("Sunrise Stupice", "Sunrise/Stupice"),
      ("sunrise Sunset/stupice", "Sunrise//Sunset/Stupice"),
      ("sunrise Sunrise/A", "Sunrise*2/A"),
      ("Sunrise Brandywine/Stupice//A", "Sunrise/3/Brandywine/Stupice//A"),
    ] {
      expect run_command("cross -r lines.txt {packets}") == CommandResult { stdout: "{written}\n" }
    }
  })
}

test "cross refuses a parent or a new cross whose full form is too deep" with scenarios {
  with_tool(() => {
    write_file("lines", deepest_register())
    expect run_command("cross -r lines L4094 A") == CommandResult { stdout: "L4094/A\n" }
    expect run_command("cross -r lines L4094/A A") == CommandResult { stdout: "L4094/2*A\n" }
    for (packets, place) in [
      ("L4095/A B", "seed parent"),
      ("B A/L4095", "pollen parent"),
      ("A L4095", "the new cross"),
    ] {
      expect run_command("cross -r lines {packets}")
        == CommandResult { exit_code: 1, stderr: "pedigree: {place}: {too_deep}\n" }
    }
  })
}

test "cross --in-full writes the cross of the two full forms" with scenarios {
  with_tool(() => {
    write_file("lines.txt", "Dawn = Sunrise/Stupice\nSunrise = Brandywine/Stupice\n")
    for (packets, written) in [
      ("Sunrise Stupice", "Brandywine/2*Stupice"),
      ("Stupice Sunrise", "Stupice//Brandywine/Stupice"),
      ("Dawn Sunrise*2/Sungold", "Brandywine/2*Stupice/3/Brandywine/Stupice*2//Sungold"),
    ] {
      expect run_command("cross --in-full -r lines.txt {packets}")
        == CommandResult { stdout: "{written}\n" }
    }

    expect run_command("cross A/B B --in-full") == CommandResult { stdout: "A/2*B\n" }
    expect run_command("show --in-full A/B").exit_code == 2
  })
}

test "in full, two lines with one pedigree are crossed like a packet with itself" with scenarios {
  with_tool(() => {
    write_file("lines.txt", "Sunrise = Brandywine/Stupice\nSunset = Brandywine x Stupice\n")
    expect run_command("cross --in-full -r lines.txt Sunrise Sunset")
      == CommandResult { stdout: "Brandywine/Stupice//Brandywine/Stupice\n" }
  })
}

const too_long = CommandResult {
  exit_code: 1,
  stderr: "pedigree: the new cross: too long to write in full, with more than 10,000 names\n",
}

test "cross --in-full refuses enormous full forms at once" with scenarios {
  with_tool(() => {
    write_file("lines.txt", fifty_generations())
    expect run_command("cross --in-full -r lines.txt L50 L49") == too_long
  })
}

test "two full forms may hold 10,000 names between them, whatever their stars" with scenarios {
  var text = "X9999 = X8192/X1024//X512/3/X256/4/X8/5/X4/6/X2/7/100*X1\n"
  for n in 0..13 { text.add("X{2 << n} = X{1 << n}/X{1 << n}\n") }
  with_tool(() => {
    write_file("lines", text)
    expect run_command("cross --in-full -r lines X9999 A").stdout.ends_with("/A\n")
    expect run_command("cross --in-full -r lines A X9999").stdout.starts_with("A/")
    expect run_command("cross --in-full -r lines X9999 A/A") == too_long
    expect run_command("cross --in-full -r lines X2 X9999") == too_long
  })
}
