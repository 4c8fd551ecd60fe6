// Which runs are set aside, and how their machines are listed.
import server/scenarios { run_command, write_file }
import ../main { with_tool }
import ./helpers { csv_of, expect_report, header }

// One run, in which this many tests failed and this many passed.
fn run_with(failures: Int, passes: Int) -> Text {
  var text = copy header
  for number in 0..failures + passes {
    outcome = if number < failures { "fail" } else { "pass" }
    text += "r1,m1,1,t{number},{outcome},60,2026-11-02T12:00:00Z\n"
  }

  text
}

test "by default, a run is set aside from 90% and 5 failures" with scenarios {
  with_tool(() => {
    for (failures, passes, is_set_aside) in [
      (4, 0, false),
      (5, 0, true),
      (89, 11, false),
      (90, 10, true),
    ] {
      write_file("in/a.csv", run_with(failures, passes))
      expect run_command("in").stdout.contains("RUNS SET ASIDE: failed 90%") == is_set_aside
    }
  })
}

test "options say when a run is set aside" with scenarios {
  with_tool(() => {
    results = [
      "r1,m1,1,login,fail,60,2026-11-02T12:00:00Z",
      "r1,m1,1,search,pass,60,2026-11-02T12:01:00Z",
      "r1,m2,2,login,pass,60,2026-11-02T12:05:00Z",
    ]
    write_file("in/a.csv", header + results.join("\n"))
    expect run_command("in --aside-percent 50").stdout.contains("1. 1.0 minutes in 1 rerun")
    expect run_command("in --aside-failures 1").stdout.contains("1. 1.0 minutes in 1 rerun")
    expect run_command("in --aside-percent 50 --aside-failures 1").stdout.contains("No flaky tests")
    expect run_command(
      "in {each("--aside-percent 101", "--aside-failures 0", "--top 0")}"
    ).exit_code == 2
  })
}

test "a retry of the failed tests is believed, though nine in ten fail again" with scenarios {
  runs = ["r1 ci 1 m1 02T09:00 FFFFFFFFFFPP", "r1 ci 2 m1 02T10:00 FFFFFFFFFP"]
  expected = """
    Read 22 results of 12 tests on 1 revision, from 1 file.

    RERUNS
    Cause           Reruns  Minutes
    Flaky tests          0      0.0
    Real breakages       1     10.0
    Total                1     10.0

    FLAKY TESTS: 1 in 1 group, the most wasteful first
    1. 0.0 minutes in 0 reruns
        j
          flaked in 1 of 1 run, up to revision r1
          last failed 2026-11-02; passes since: 0 (recovery takes 20)

    BREAKAGES: failed on a revision and never passed there, the latest first
    Test  Revisions  Failed again  Last failed  On revision
    a             1             1  2026-11-02   r1
    b             1             1  2026-11-02   r1
    c             1             1  2026-11-02   r1
    d             1             1  2026-11-02   r1
    e             1             1  2026-11-02   r1
    f             1             1  2026-11-02   r1
    g             1             1  2026-11-02   r1
    h             1             1  2026-11-02   r1
    i             1             1  2026-11-02   r1

    No runs were set aside.
    """
  expect_report([("r.csv", csv_of(runs))], expected)
}

test "so is a retry of that retry, whatever its skips and its machine" with scenarios {
  runs = [
    "r1 ci 1 m1 02T09:00 FFFFFPP",
    "r1 ci 2 m2 02T10:00 FFFFF--",
    "r1 ci 3 m3 02T11:00 FFFFF",
    "r1 ci 4 m1 02T12:00 PPPPP",
  ]
  expected = """
    Read 24 results of 7 tests on 1 revision, from 1 file.

    RERUNS
    Cause        Reruns  Minutes
    Flaky tests       3     17.0
    Total             3     17.0

    FLAKY TESTS: 5 in 1 group, the most wasteful first
    1. 17.0 minutes in 3 reruns
        a
          flaked in 3 of 3 runs, up to revision r1
          last failed 2026-11-02; passes since: 0 (recovery takes 20)
        b
          flaked in 3 of 3 runs, up to revision r1
          last failed 2026-11-02; passes since: 0 (recovery takes 20)
        c
          flaked in 3 of 3 runs, up to revision r1
          last failed 2026-11-02; passes since: 0 (recovery takes 20)
        d
          flaked in 3 of 3 runs, up to revision r1
          last failed 2026-11-02; passes since: 0 (recovery takes 20)
        e
          flaked in 3 of 3 runs, up to revision r1
          last failed 2026-11-02; passes since: 0 (recovery takes 20)

    No breakages were found.

    No runs were set aside.
    """
  expect_report([("r.csv", csv_of(runs))], expected)
}

test "a run that repeats the failures of a run set aside is set aside too" with scenarios {
  runs = ["r1 ci 1 m1 02T09:00 FFFFF", "r1 ci 2 m1 02T10:00 FFFFF", "r1 ci 3 m2 02T11:00 PPPPP"]
  expected = """
    Read 15 results of 5 tests on 1 revision, from 1 file.

    RERUNS
    Cause             Reruns  Minutes
    Flaky tests            0      0.0
    Failing machines       2     10.0
    Total                  2     10.0

    No flaky tests were found.

    No breakages were found.

    RUNS SET ASIDE: failed 90% of their tests or more
    Machine  Runs  At fault  Last run    On revision
    m1          2         2  2026-11-02  r1
    """
  expect_report([("r.csv", csv_of(runs))], expected)
}

test "a run may be a retry across a gap, but not if its build has no attempt before"
    with scenarios {
  runs = [
    "r1 ci 1 m1 02T09:00 FFFFFPP",
    "r1 ci 3 m2 02T11:00 FFFFF",
    "r1 nightly 2 m3 02T10:00 FFFFF",
  ]
  expected = """
    Read 17 results of 7 tests on 1 revision, from 1 file.

    RERUNS
    Cause                 Reruns  Minutes
    Flaky tests                0      0.0
    Real breakages             1      5.0
    No failure on record       1      5.0
    Total                      2     10.0

    No flaky tests were found.

    BREAKAGES: failed on a revision and never passed there, the latest first
    Test  Revisions  Failed again  Last failed  On revision
    a             1             1  2026-11-02   r1
    b             1             1  2026-11-02   r1
    c             1             1  2026-11-02   r1
    d             1             1  2026-11-02   r1
    e             1             1  2026-11-02   r1

    RUNS SET ASIDE: failed 90% of their tests or more
    Machine  Runs  At fault  Last run    On revision
    m3          1         0  2026-11-02  r1
    """
  expect_report([("r.csv", csv_of(runs))], expected)
}

test "machines are listed by their runs at fault, then by their runs, then by name" with scenarios {
  runs = [
    "r1 ci 1 m4 02T09:00 FFFFF",
    "r1 ci 2 m0 02T10:00 PPPPP",
    "r2 ci 1 m3 03T09:00 FFFFF",
    "r2 ci 2 m3 03T10:00 FFFFF",
    "r2 ci 3 m2 03T11:00 FFFFF",
    "r3 ci 1 m1 04T09:00 FFFFF",
  ]
  expected = """
    Read 30 results of 5 tests on 3 revisions, from 1 file.

    RERUNS
    Cause                     Reruns  Minutes
    Flaky tests                    0      0.0
    Failing machines               1      5.0
    Machine or code, unclear       2     10.0
    Total                          3     15.0

    No flaky tests were found.

    No breakages were found.

    RUNS SET ASIDE: failed 90% of their tests or more
    Machine  Runs  At fault  Last run    On revision
    m4          1         1  2026-11-02  r1
    m3          2         0  2026-11-03  r2
    m1          1         0  2026-11-04  r3
    m2          1         0  2026-11-03  r2
    """
  expect_report([("r.csv", csv_of(runs))], expected)
}
