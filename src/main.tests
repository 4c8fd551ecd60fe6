// These tests run the real main on a simulated machine.
import server/scenarios { CommandResult, run_command, write_file }

const header = "revision,machine,attempt,test,outcome,duration,started\n"
const one_pass = "r1,m1,1,login,pass,60,2026-11-02T12:00:00Z\n"

fn with_tool(scene: fn()) {
  scenarios.run(main, autostart: false, files: [("in/notes.txt", "hello")], scene)
}

test "every .csv file below the folder is read, and the report says what was ignored"
    with scenarios {
  with_tool(() => {
    write_file("in/a.csv", header + one_pass)
    write_file("in/2026/november/b.CSV", header + one_pass + one_pass.replace("r1", "r2"))
    expect run_command("in").stdout.lines().first_items(3) == [
      "Read 2 results of 1 test on 2 revisions, from 2 files.",
      "Ignored 1 file not named *.csv.",
      "Ignored 1 exact repeat of a result.",
    ]
  })
}

test "bad results exit with 1, and print no report" with scenarios {
  with_tool(() => {
    expect run_command("in") == CommandResult {
      exit_code: 1,
      stderr: "flaky: the folder has no .csv file with test results in it\n",
    }

    write_file("in/a.csv", header + one_pass + "r1,m1")
    expect run_command("in")
      == CommandResult { exit_code: 1, stderr: "flaky: a.csv:3: expected 7 cells, but found 2\n" }
  })
}

test "a wrong command line or a folder that can't be read exits with 2" with scenarios {
  with_tool(() => {
    expect run_command("x")
      == CommandResult { exit_code: 2, stderr: "flaky: \"x\": no such file or folder\n" }
    expect run_command("").exit_code == 2
    expect run_command("--help").stdout.contains("usage")
  })
}

test "options say when a run is set aside" with scenarios {
  with_tool(() => {
    results = [
      "r1,m1,1,login,fail,60,2026-11-02T12:00:00Z",
      "r1,m1,1,search,pass,60,2026-11-02T12:01:00Z",
      "r1,m2,2,login,pass,60,2026-11-02T12:05:00Z",
    ]
    write_file("in/a.csv", header + results.join("\n"))
    expect run_command("in --aside-percent 50").stdout.contains("1. 1.0 minutes in 1 rerun")
    expect run_command("in --aside-failures 1").stdout.contains("1. 1.0 minutes in 1 rerun")
    expect run_command("in --aside-percent 50 --aside-failures 1").stdout.contains("No flaky tests")
    expect run_command(
      "in {each("--aside-percent 101", "--aside-failures 0", "--top 0")}"
    ).exit_code == 2
  })
}

// One run, in which this many tests failed and this many passed.
fn run_with(failures: Int, passes: Int) -> Text {
  var text = copy header
  for number in 0..failures + passes {
    outcome = if number < failures { "fail" } else { "pass" }
    text += "r1,m1,1,t{number},{outcome},60,2026-11-02T12:00:00Z\n"
  }

  text
}

test "by default, a run is set aside from 90% and 5 failures" with scenarios {
  with_tool(() => {
    for (failures, passes, is_set_aside) in [
      (4, 0, false),
      (5, 0, true),
      (89, 11, false),
      (90, 10, true),
    ] {
      write_file("in/a.csv", run_with(failures, passes))
      expect run_command("in").stdout.contains("RUNS SET ASIDE: failed 90%") == is_set_aside
    }
  })
}

// Results that give 22 groups, 22 breakages and 22 machines with a run set aside. The first group
// has 22 tests.
fn long_lists() -> Text {
  var rows = List<Text>()
  for n in 0..22 {
    rows.push("r0,m,1,together{n},fail")
    rows.push("r0,m,1,steady{n},pass")
    rows.push("r0,m,2,together{n},pass")
    if n > 0 { rows += ["r{n},m,1,alone{n},fail", "r{n},m,2,alone{n},pass"] }
    rows.push("s{n},m,1,broken{n},fail")
    for victim in 0..5 { rows.push("t,dead{n},1,steady{victim},fail") }
  }

  header + rows.map(row => "{row},60,2026-11-02T12:00:00Z\n").join("")
}

test "--top limits every list, and no total" with scenarios {
  with_tool(() => {
    write_file("in/a.csv", long_lists())
    for (options, shown) in [("", 20), ("--top 1", 1), ("--top 21", 21), ("--top 22", 22)] {
      output = run_command("in {options}").stdout
      lines = output.lines().map(line => line.trim())
      expect lines.count(line => line.contains(" minutes in ")) == shown
      for name in ["together", "broken", "dead"] {
        expect lines.count(line => line.starts_with(name)) == shown
      }

      left_out = lines.count(line => line.starts_with("... and {22 - shown} more "))
      expect left_out == if shown < 22 { 4 } else { 0 }
      expect output.contains("FLAKY TESTS: 43 in 22 groups")
      expect lines.any(line => line.words().list() == ["Total", "22", "43.0"])
    }
  })
}
