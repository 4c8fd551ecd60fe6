// Runs the real main on a simulated machine. The tests of each subject are in command/.
import server/scenarios { CommandResult, run_command }

// The machine starts with a folder named "in", which has one file and no results.
pub fn with_tool(scene: fn()) {
  scenarios.run(main, autostart: false, files: [("in/notes.txt", "hello")], scene)
}

test "a wrong command line or a folder that can't be read exits with 2" with scenarios {
  with_tool(() => {
    expect run_command("x")
      == CommandResult { exit_code: 2, stderr: "flaky: \"x\": no such file or folder\n" }
    expect run_command("").exit_code == 2
    expect run_command("--help").stdout.contains("usage")
  })
}
