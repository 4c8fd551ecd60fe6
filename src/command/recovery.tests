// When a group seems to have recovered.
import server/scenarios
import ./helpers { by_try, csv_of, expect_report, flaky_pays, suite_at }

test "a test doesn't recover on the revision where it flaked" with scenarios {
  runs = List.filled_by(20, n => "r1 ci {n + 2} m1 02T09:{(n + 2).zero_pad(2)} P")
  failure: List<Str> = ["r1 ci 1 m1 02T09:00 F"]
  expected = """
    Read 21 results of 1 test on 1 revision, from 1 file.

    RERUNS
    Cause                 Reruns  Minutes
    Flaky tests                1      1.0
    No failure on record      19     19.0
    Total                     20     20.0

    FLAKY TESTS: 1 in 1 group, the most wasteful first
    1. 1.0 minutes in 1 rerun
        a
          flaked in 1 of 1 run, up to revision r1
          last failed 2026-11-02; passes since: 0 (recovery takes 20)

    No breakages were found.

    No runs were set aside.
    """
  expect_report([("r.csv", csv_of(failure + runs.map(run => run[..])))], expected)
}

test "all its passes count on a revision where it never failed" with scenarios {
  flakes: List<Str> = [
    "r1 ci 1 m1 02T09:00 F",
    "r1 ci 2 m1 02T10:00 P",
    "r2 ci 1 m1 03T09:00 .F",
    "r2 ci 2 m1 03T10:00 .P",
  ]
  later = List.filled_by(20, n => "r3 ci 1 m{n + 1} 04T09:00 {if n < 19 { "PP" } else { "P-" }}")
  expected = """
    Read 44 results of 2 tests on 3 revisions, from 1 file.

    RERUNS
    Cause        Reruns  Minutes
    Flaky tests       2      2.0
    Total             2      2.0

    FLAKY TESTS: 2 in 2 groups, the most wasteful first
    1. 1.0 minutes in 1 rerun - seems to have recovered
        a
          flaked in 1 of 1 run, up to revision r1
          last failed 2026-11-02; passes since: 20 (recovery takes 20)
    2. 1.0 minutes in 1 rerun
        b
          flaked in 1 of 1 run, up to revision r2
          last failed 2026-11-03; passes since: 19 (recovery takes 20); skips since: 1

    No breakages were found.

    No runs were set aside.
    """
  expect_report([("r.csv", csv_of(flakes + later.map(run => run[..])))], expected)
}

test "a test that's disabled after it flaked doesn't recover" with scenarios {
  disabled = `<testcase classname="shop" name="pays" status="notrun" result="suppressed" time="0"/>`
  var files: List<(Text, Text)> = [("a0/try-1/ci-1/r.xml", suite_at("11-02T09", [flaky_pays]))]
  for n in 0..20 {
    files.push(("b{n}/try-1/ci-1/r.xml", suite_at("11-{(3 + n).zero_pad(2)}T09", [disabled])))
  }

  expected = """
    Read 21 results of 1 test on 21 revisions, from 21 files.

    RERUNS
    Cause        Reruns  Minutes
    Flaky tests       1      1.0
    Total             1      1.0

    FLAKY TESTS: 1 in 1 group, the most wasteful first
    1. 1.0 minutes in 1 rerun
        shop.pays
          flaked in 1 of 2 runs, up to revision a0
          last failed 2026-11-02; passes since: 0 (recovery takes 20); skips since: 20

    No breakages were found.

    No runs were set aside.
    """
  expect_report(files.map(file => (file.0[..], file.1.bytes)), expected, by_try)
}

test "the passes that recovery takes are rounded up" with scenarios {
  earlier = List.filled_by(13, n => "p{n} ci 1 m1 02T{n.zero_pad(2)}:00 PP")
  flakes: List<Text> = [
    "f1 ci 1 m1 03T09:00 F",
    "f1 ci 2 m1 03T10:00 F",
    "f1 ci 3 m1 03T11:00 P",
    "f2 ci 1 m1 04T09:00 .F",
    "f2 ci 2 m1 04T10:00 .F",
    "f2 ci 3 m1 04T11:00 .P",
  ]
  later =
    List.filled_by(23, n => "q{n} ci 1 m1 05T{n.zero_pad(2)}:00 {if n < 22 { "PP" } else { "P" }}")
  runs = earlier + flakes + later
  expected = """
    Read 77 results of 2 tests on 38 revisions, from 1 file.

    RERUNS
    Cause        Reruns  Minutes
    Flaky tests       4      4.0
    Total             4      4.0

    FLAKY TESTS: 2 in 2 groups, the most wasteful first
    1. 2.0 minutes in 2 reruns - seems to have recovered
        a
          flaked in 2 of 15 runs, up to revision f1
          last failed 2026-11-03; passes since: 23 (recovery takes 23)
    2. 2.0 minutes in 2 reruns
        b
          flaked in 2 of 15 runs, up to revision f2
          last failed 2026-11-04; passes since: 22 (recovery takes 23)

    No breakages were found.

    No runs were set aside.
    """
  expect_report([("r.csv", csv_of(runs.map(run => run[..])))], expected)
}
