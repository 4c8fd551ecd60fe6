// What the tests in this folder share. Each of them runs the whole command.
import server/scenarios { CommandResult, run_command, write_file }
import ../main { with_tool }
import ../sketches

pub const header = "revision,machine,attempt,test,outcome,duration,started\n"
pub const one_pass = "r1,m1,1,login,pass,60,2026-11-02T12:00:00Z\n"

pub const by_try = `--layout {revision}/try-{attempt}/{machine}`

// Testcases for `suite_at`.
pub const login = `<testcase name="login" time="60"/>`
pub const flaky_pays = `<testcase classname="shop" name="pays" time="60"><flakyFailure/></testcase>`
pub const flaky_a = `<testcase name="a" time="60"><flakyFailure time="90"/></testcase>`

// Each file's path and contents.
pub type Files = List<(Str, [u8])>

// Expects this whole report from a folder of these files.
pub fn expect_report(files: Files, expected: Str, options: Str = "") {
  with_tool(() => {
    for (path, contents) in files { write_file("results/{path}", contents) }
    expect run_command("{options} results") == CommandResult { stdout: "{expected}\n" }
  })
}

pub fn refusal(exit_code: u8, message: Str) -> CommandResult {
  CommandResult { exit_code, stderr: "flaky: {message}\n" }
}

// Each line is a run, such as "r1 ci 2 m1 02T09:00 PF-": its revision, build, attempt and machine,
// its start in November 2026, and its outcomes as in a sketch.
pub fn csv_of(runs: [Str]) -> Text {
  var text = "revision,build,attempt,machine,test,outcome,duration,started\n"
  for run in runs {
    words = run.words().list()
    for (name, outcome, _) in sketches.outcomes_of(words[5]) {
      text += "{words[..4].join(",")},{name},{outcome.name},60,2026-11-{words[4]}:00Z\n"
    }
  }

  text
}

// A JUnit file on one line, whose suite starts at an hour in 2026, such as "11-02T09".
pub fn suite_at(hour: Str, cases: [Str]) -> Text {
  "<testsuite name=\"s\" timestamp=\"2026-{hour}:00:00\">{cases.join("")}</testsuite>\n"
}
