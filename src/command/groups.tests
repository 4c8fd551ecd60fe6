// Which tests share a group, and how groups share a rerun.
import server/scenarios
import ./helpers { csv_of, expect_report }

test "a chain of links makes one group" with scenarios {
  runs = [
    "r1 ci 1 m1 02T09:00 FFP",
    "r1 ci 2 m1 02T10:00 PPP",
    "r2 ci 1 m1 03T09:00 FFF",
    "r2 ci 2 m1 03T10:00 PPP",
    "r3 ci 1 m1 04T09:00 PFF",
    "r3 ci 2 m1 04T10:00 PPP",
  ]
  expected = """
    Read 18 results of 3 tests on 3 revisions, from 1 file.

    RERUNS
    Cause        Reruns  Minutes
    Flaky tests       3      9.0
    Total             3      9.0

    FLAKY TESTS: 3 in 1 group, the most wasteful first
    1. 9.0 minutes in 3 reruns
        a
          flaked in 2 of 3 runs, up to revision r2
          last failed 2026-11-03; passes since: 2 (recovery takes 20)
        b
          flaked in 3 of 5 runs, up to revision r3
          last failed 2026-11-04; passes since: 0 (recovery takes 20)
        c
          flaked in 2 of 5 runs, up to revision r3
          last failed 2026-11-04; passes since: 0 (recovery takes 20)

    No breakages were found.

    No runs were set aside.
    """
  expect_report([("r.csv", csv_of(runs))], expected)
}

test "groups share a rerun equally, whatever their sizes, and each counts it" with scenarios {
  runs = [
    "r1 ci 1 m1 02T09:00 FFFP",
    "r1 ci 2 m1 02T10:00 PPPP",
    "r2 ci 1 m1 03T09:00 FFPP",
    "r2 ci 2 m1 03T10:00 PP",
  ]
  expected = """
    Read 14 results of 4 tests on 2 revisions, from 1 file.

    RERUNS
    Cause        Reruns  Minutes
    Flaky tests       2      6.0
    Total             2      6.0

    FLAKY TESTS: 3 in 2 groups, the most wasteful first
    1. 4.0 minutes in 2 reruns
        a
          flaked in 2 of 3 runs, up to revision r2
          last failed 2026-11-03; passes since: 0 (recovery takes 20)
        b
          flaked in 2 of 3 runs, up to revision r2
          last failed 2026-11-03; passes since: 0 (recovery takes 20)
    2. 2.0 minutes in 1 rerun
        c
          flaked in 1 of 1 run, up to revision r1
          last failed 2026-11-02; passes since: 1 (recovery takes 20)

    No breakages were found.

    No runs were set aside.
    """
  expect_report([("r.csv", csv_of(runs))], expected)
}
