// What --since leaves out, and which dates it takes.
import server/scenarios { run_command, write_file }
import ../main { with_tool }
import ./helpers { Files, by_try, expect_report, flaky_a, header, one_pass, refusal, suite_at }

// One row for each of these tests, in a run that starts on the hour.
fn run_rows(run: Str, hour: Str, tests: Str, failed: Str = "") -> Text {
  tests.words()
    .map(name => {
      "{run},{name},{if failed.words().has(name) { "fail" } else { "pass" }},60,2026-{hour}:00:00Z\n"
    })
    .join("")
}

// These tests fail at 9:00, and the whole suite passes at 10:00.
fn flake_rows(revision: Str, day: Str, failed: Str) -> Text {
  run_rows("{revision},ci-1,1", "{day}T09", "cart login search", failed)
    + run_rows("{revision},ci-1,2", "{day}T10", "cart login search")
}

test "--since ranks the tests by what they've wasted since then" with scenarios {
  var results = ""
  for n in 1..=3 { results += flake_rows("a{n}", "10-0{n + 4}", "login") }
  for n in 4..=7 { results += flake_rows("a{n}", "11-0{n - 2}", "cart search") }
  results += flake_rows("b1", "12-02", "search") + flake_rows("b2", "12-03", "cart")
  results += flake_rows("b3", "12-04", "search")
  expected = """
    Read 60 results of 3 tests on 10 revisions, from 1 file.
    Left out 42 results from before 2026-12-01.

    RERUNS
    Cause        Reruns  Minutes
    Flaky tests       3      9.0
    Total             3      9.0

    FLAKY TESTS: 2 in 2 groups, the most wasteful first
    1. 6.0 minutes in 2 reruns
        search
          flaked in 2 of 5 runs, up to revision b3
          last failed 2026-12-04; passes since: 0 (recovery takes 20)
    2. 3.0 minutes in 1 rerun
        cart
          flaked in 1 of 3 runs, up to revision b2
          last failed 2026-12-03; passes since: 2 (recovery takes 20)

    No breakages were found.

    No runs were set aside.
    """
  expect_report([("r.csv", header + results)], expected, "--since 2026-12-01")
}

test "--since begins exactly at midnight in UTC" with scenarios {
  results = """
    a1,ci-1,1,last_second,fail,60,2026-11-30T23:59:59Z
    a2,ci-1,1,east,fail,60,2026-12-01T01:30:00+02:00
    b1,ci-1,1,midnight,fail,60,2026-12-01T00:00:00Z
    b2,ci-1,1,west,fail,60,2026-11-30T23:30:00-02:00
    """
  expected = """
    Read 4 results of 4 tests on 4 revisions, from 1 file.
    Left out 2 results from before 2026-12-01.

    There were no reruns.

    No flaky tests were found.

    BREAKAGES: failed on a revision and never passed there, the latest first
    Test      Revisions  Failed again  Last failed  On revision
    west              1             0  2026-12-01   b2
    midnight          1             0  2026-12-01   b1

    No runs were set aside.
    """
  expect_report([("r.csv", header + results)], expected, "--since 2026-12-01")
}

test "one result that's left out is singular, however close to midnight" with scenarios {
  late = one_pass.replace("r1", "r0").replace("02T12:00:00", "01T23:59:59.9999999")
  with_tool(() => {
    write_file("in/a.csv", header + one_pass + late)
    expect run_command("--since 2026-11-02 in").stdout.lines()[2]
      == "Left out 1 result from before 2026-11-02."
  })
}

test "--since leaves out extra tries and runs set aside, and counts only results" with scenarios {
  suite = "a b c d e"
  results = run_rows("a1,ci-3,1", "11-02T09", suite, failed: suite)
    + run_rows("a1,ci-1,2", "11-02T10", suite)
    + run_rows("b1,ci-4,1", "12-02T09", suite, failed: suite)
    + run_rows("b1,ci-1,2", "12-02T10", suite)
    + run_rows("a1,ci-3,1", "11-02T09", "a", failed: "a")
  files: Files = [
    ("notes.txt", "hello"),
    ("r.csv", header + results),
    ("a2/try-1/ci-1/r.xml", suite_at("11-03T09", [flaky_a.replace("90", "600")])),
    ("b2/try-1/ci-1/r.xml", suite_at("12-03T09", [flaky_a])),
  ]
  expected = """
    Read 22 results of 5 tests on 4 revisions, from 3 files.
    Ignored 1 file not in CSV or JUnit XML.
    Ignored 1 exact repeat of a result.
    Left out 11 results from before 2026-12-01.

    RERUNS
    Cause             Reruns  Minutes
    Flaky tests            1      1.5
    Failing machines       1      5.0
    Total                  2      6.5

    FLAKY TESTS: 1 in 1 group, the most wasteful first
    1. 1.5 minutes in 1 rerun
        a
          flaked in 1 of 3 runs, up to revision b2
          last failed 2026-12-03; passes since: 0 (recovery takes 20)

    No breakages were found.

    RUNS SET ASIDE: failed 90% of their tests or more
    Machine  Runs  At fault  Last run    On revision
    ci-4        1         1  2026-12-02  b1
    """
  expect_report(files, expected, "--since 2026-12-01 {by_try}")
}

test "a date before every result only adds a line to the overview" with scenarios {
  expected = """
    Read 6 results of 3 tests on 1 revision, from 1 file.
    Left out 0 results from before 2026-01-01.

    RERUNS
    Cause        Reruns  Minutes
    Flaky tests       1      3.0
    Total             1      3.0

    FLAKY TESTS: 1 in 1 group, the most wasteful first
    1. 3.0 minutes in 1 rerun
        search
          flaked in 1 of 1 run, up to revision b1
          last failed 2026-12-02; passes since: 0 (recovery takes 20)

    No breakages were found.

    No runs were set aside.
    """
  expect_report(
    [("r.csv", header + flake_rows("b1", "12-02", "search"))],
    expected,
    "--since 2026-01-01",
  )
}

test "a retry of failures just after midnight isn't set aside" with scenarios {
  results = run_rows("r,m,1", "11-30T23", "a b c", failed: "a b")
    + run_rows("r,m,2", "12-01T00", "a b", failed: "a b")
    + run_rows("r,m,3", "12-01T01", "a b")
  expected = """
    Read 7 results of 3 tests on 1 revision, from 1 file.
    Left out 3 results from before 2026-12-01.

    RERUNS
    Cause                 Reruns  Minutes
    Flaky tests                1      2.0
    No failure on record       1      2.0
    Total                      2      4.0

    FLAKY TESTS: 2 in 1 group, the most wasteful first
    1. 2.0 minutes in 1 rerun
        a
          flaked in 1 of 1 run, up to revision r
          last failed 2026-12-01; passes since: 0 (recovery takes 20)
        ... and 1 more test (see --top)

    No breakages were found.

    No runs were set aside.
    """
  expect_report(
    [("r.csv", header + results)],
    expected,
    "--since 2026-12-01 --aside-failures 2 --top 1",
  )
}

test "--since doesn't make a rare flake look mended" with scenarios {
  var results = ""
  for n in 0..50 {
    hour = "11-0{2 + (9 + n) / 24}T{((9 + n) % 24).zero_pad(2)}"
    results += run_rows("n{n},ci-1,1", hour, "login")
  }

  results += "f1,ci-1,1,login,fail,60,2026-12-01T09:00:00Z\n"
  results += "f1,ci-1,2,login,pass,60,2026-12-01T09:10:00Z\n"
  for n in 0..20 {
    hour = "12-0{2 + (9 + n) / 24}T{((9 + n) % 24).zero_pad(2)}"
    results += run_rows("d{n},ci-1,1", hour, "login")
  }

  expected = """
    Read 72 results of 1 test on 71 revisions, from 1 file.
    Left out 50 results from before 2026-12-01.

    RERUNS
    Cause        Reruns  Minutes
    Flaky tests       1      1.0
    Total             1      1.0

    FLAKY TESTS: 1 in 1 group, the most wasteful first
    1. 1.0 minutes in 1 rerun
        login
          flaked in 1 of 1 run, up to revision f1
          last failed 2026-12-01; passes since: 20 (recovery takes 153)

    No breakages were found.

    No runs were set aside.
    """
  expect_report([("r.csv", header + results)], expected, "--since 2026-12-01")
}

test "a file is still checked if all its results are left out" with scenarios {
  with_tool(() => {
    write_file("in/r.csv", header + flake_rows("b1", "12-02", "search"))
    write_file("in/old.csv", header + "a1,ci-1,1,cart,maybe,60,2026-10-05T09:00:00Z\n")
    expect run_command("--since 2026-12-01 in")
      == refusal(1, `old.csv:2: expected an outcome of pass, fail or skip, but found "maybe"`)
  })
}

test "with no result since the date, it exits with 1 and names the date" with scenarios {
  with_tool(() => {
    write_file("in/r.csv", header + each("", flake_rows("b1", "12-02", "search")))
    expect run_command("--since 2026-12-03 in") == refusal(
      1,
      "the folder has no .csv file with test results that started on or after 2026-12-03",
    )
  })
}

test "a date in another form, or not in the calendar, exits with 2" with scenarios {
  with_tool(() => {
    write_file("in/r.csv", header + flake_rows("b1", "12-02", "search"))
    expect run_command("--since 2024-02-29 in").exit_code == 0
    for date in [
      "2026-02-30", "2026-02-29", "2026-13-01", "2026-12-1", "20261201", "2026/12/01", "+026-12-01",
      "2026-12-01T00:00:00Z", "yesterday", "",
    ] {
      refused = run_command("--since={date} in")
      expect refused.exit_code == 2 and refused.stdout == "" and refused.stderr.contains("--since")
    }
  })
}
