// These tests run the real main on a simulated machine, as do those in end_to_end/, by subject.
import server/scenarios { run_command, start_command }
import ./end_to_end/helpers { stopped }

pub fn with_tool(scene: fn()) { scenarios.run(main, autostart: false, scene) }

test "a wrong command line or a missing file exits with 2" with scenarios {
  with_tool(() => {
    expect run_command("show -f x") == stopped("\"x\": no such file or folder")
    expect run_command("show A/B -f x").stderr.contains("not both")
    expect run_command("").exit_code == 2
    expect run_command("--help").stdout.contains("usage")
  })
}

test "a reader that goes away ends the tool with 141" with scenarios {
  with_tool(() => {
    process = start_command("show A/B")
    process.close_output()
    expect process.wait_for_exit(1m) == 141
  })
}
