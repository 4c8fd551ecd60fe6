// Who pays for each later attempt and extra try.
import server/scenarios
import ./helpers { Files, by_try, csv_of, expect_report }

test "flaky tests don't pay after a run set aside, even one that failed only their flakes"
    with scenarios {
  runs = ["r1 ci 1 m1 02T09:00 FFPP", "r1 ci 2 m2 02T10:00 FFP", "r1 ci 3 m1 02T11:00 PPPP"]
  expected = """
    Read 11 results of 4 tests on 1 revision, from 1 file.

    RERUNS
    Cause                     Reruns  Minutes
    Flaky tests                    1      3.0
    Machine or code, unclear       1      4.0
    Total                          2      7.0

    FLAKY TESTS: 2 in 1 group, the most wasteful first
    1. 3.0 minutes in 1 rerun
        a
          flaked in 1 of 1 run, up to revision r1
          last failed 2026-11-02; passes since: 0 (recovery takes 20)
        b
          flaked in 1 of 1 run, up to revision r1
          last failed 2026-11-02; passes since: 0 (recovery takes 20)

    No breakages were found.

    RUNS SET ASIDE: failed 60% of their tests or more
    Machine  Runs  At fault  Last run    On revision
    m2          1         0  2026-11-02  r1
    """
  expect_report([("r.csv", csv_of(runs))], expected, "--aside-percent 60 --aside-failures 2")
}

test "builds that are rerun one at a time each keep their cause" with scenarios {
  results = """
    revision,build,attempt,machine,test,outcome,duration,started
    a1,unit,1,ci-1,unit.adds,fail,60,2026-11-02T09:00:00Z
    a1,browser,1,ci-1,browser.pays,fail,3600,2026-11-02T09:00:00Z
    a1,unit,2,ci-1,unit.adds,pass,60,2026-11-02T10:10:00Z
    a1,browser,3,ci-1,browser.pays,pass,3600,2026-11-02T10:20:00Z
    """
  expected = """
    Read 4 results of 2 tests on 1 revision, from 1 file.

    RERUNS
    Cause        Reruns  Minutes
    Flaky tests       2     61.0
    Total             2     61.0

    FLAKY TESTS: 2 in 2 groups, the most wasteful first
    1. 60.0 minutes in 1 rerun
        browser.pays
          flaked in 1 of 1 run, up to revision a1
          last failed 2026-11-02; passes since: 0 (recovery takes 20)
    2. 1.0 minutes in 1 rerun
        unit.adds
          flaked in 1 of 1 run, up to revision a1
          last failed 2026-11-02; passes since: 0 (recovery takes 20)

    No breakages were found.

    No runs were set aside.
    """
  expect_report([("r.csv", results)], expected)
}

test "extra tries show the flakes behind green builds" with scenarios {
  files: Files = [
    (
      "a1/1/ci-1/2026-11-02T09:00:00/r.xml",
      """
        <testsuite name="s">
          <testcase classname="shop" name="pays" time="60"><flakyFailure/><flakyFailure/></testcase>
          <testcase classname="shop" name="cart" time="30"/>
        </testsuite>
        """,
    ),
    (
      "b2/1/ci-1/2026-11-03T09:00:00/r.xml",
      """
        <testsuite name="s" timestamp="1970-01-01T00:00:00">
          <testcase classname="shop" name="pays" time="60"/>
          <testcase classname="shop" name="cart" time="30"><flakyError time="300"/></testcase>
        </testsuite>
        """,
    ),
  ]
  expected = """
    Read 4 results of 2 tests on 2 revisions, from 2 files.

    RERUNS
    Cause        Reruns  Minutes
    Flaky tests       3      7.0
    Total             3      7.0

    FLAKY TESTS: 2 in 2 groups, the most wasteful first
    1. 5.0 minutes in 1 rerun
        shop.cart
          flaked in 1 of 3 runs, up to revision b2
          last failed 2026-11-03; passes since: 0 (recovery takes 20)
    2. 2.0 minutes in 2 reruns
        shop.pays
          flaked in 2 of 3 runs, up to revision a1
          last failed 2026-11-02; passes since: 1 (recovery takes 20)

    No breakages were found.

    No runs were set aside.
    """
  expect_report(files, expected, `--layout {revision}/{attempt}/{machine}/{started}`)
}

test "extra tries are charged apart from the later attempts" with scenarios {
  files: Files = [
    (
      "a1/try-1/ci-1/r.xml",
      """
        <testsuite name="s" timestamp="2026-11-02T09:00:00">
          <testcase classname="shop" name="pays" time="60"><flakyFailure/></testcase>
          <testcase classname="shop" name="search" time="120"><failure message="no"/><rerunFailure/></testcase>
        </testsuite>
        """,
    ),
    (
      "a1/try-2/ci-1/r.xml",
      """
        <testsuite name="s" timestamp="2026-11-02T10:00:00">
          <testcase classname="shop" name="pays" time="60"><flakyFailure time="30"/></testcase>
          <testcase classname="shop" name="search" time="120"><failure message="no"/></testcase>
        </testsuite>
        """,
    ),
    (
      "b2/try-1/ci-1/r.xml",
      """
        <testsuite name="s" timestamp="2026-11-03T09:00:00">
          <testcase classname="shop" name="pays" time="60"><flakyFailure/></testcase>
          <testcase classname="shop" name="search" time="120"/>
        </testsuite>
        """,
    ),
    (
      "b2/try-2/ci-1/r.xml",
      """
        <testsuite name="s" timestamp="2026-11-03T10:00:00">
          <testcase classname="shop" name="pays" time="60"/>
          <testcase classname="shop" name="search" time="120"/>
        </testsuite>
        """,
    ),
    (
      "c3/try-1/ci-1/r.xml",
      """
        <testsuite name="s" timestamp="2026-11-04T09:00:00">
          <testcase classname="shop" name="pays" time="60"/>
          <testcase classname="shop" name="search" time="120"><error/><rerunError time="6"/></testcase>
        </testsuite>
        """,
    ),
  ]
  expected = """
    Read 10 results of 2 tests on 3 revisions, from 5 files.

    RERUNS
    Cause                 Reruns  Minutes
    Flaky tests                3      2.5
    Real breakages             3      5.1
    No failure on record       1      3.0
    Total                      7     10.6

    FLAKY TESTS: 1 in 1 group, the most wasteful first
    1. 2.5 minutes in 3 reruns
        shop.pays
          flaked in 3 of 6 runs, up to revision b2
          last failed 2026-11-03; passes since: 1 (recovery takes 20)

    BREAKAGES: failed on a revision and never passed there, the latest first
    Test         Revisions  Failed again  Last failed  On revision
    shop.search          2             2  2026-11-04   c3

    No runs were set aside.
    """
  expect_report(files, expected, by_try)
}

test "extra tries in a run set aside go by its machine's fault" with scenarios {
  files: Files = [
    (
      "a1/try-1/ci-3/r.xml",
      """
        <testsuite name="s" timestamp="2026-11-02T09:00:00">
          <testcase classname="shop" name="a" time="60"><failure message="no"/><rerunFailure/></testcase>
          <testcase classname="shop" name="b" time="60"><failure message="no"/><rerunFailure/></testcase>
          <testcase classname="shop" name="c" time="60"><failure message="no"/><rerunFailure/></testcase>
          <testcase classname="shop" name="d" time="60"><failure message="no"/><rerunFailure/></testcase>
          <testcase classname="shop" name="e" time="60"><failure message="no"/><rerunFailure/></testcase>
        </testsuite>
        """,
    ),
    (
      "a1/try-2/ci-1/r.xml",
      """
        <testsuite name="s" timestamp="2026-11-02T10:00:00">
          <testcase classname="shop" name="a" time="60"><flakyFailure/></testcase>
          <testcase classname="shop" name="b" time="60"/>
          <testcase classname="shop" name="c" time="60"/>
          <testcase classname="shop" name="d" time="60"/>
          <testcase classname="shop" name="e" time="60"/>
        </testsuite>
        """,
    ),
    (
      "b2/try-1/ci-2/r.xml",
      """
        <testsuite name="s" timestamp="2026-11-03T09:00:00">
          <testcase classname="shop" name="a" time="60"><failure message="no"/><rerunFailure/></testcase>
          <testcase classname="shop" name="b" time="60"><failure message="no"/><rerunFailure/></testcase>
          <testcase classname="shop" name="c" time="60"><failure message="no"/></testcase>
          <testcase classname="shop" name="d" time="60"><failure message="no"/></testcase>
          <testcase classname="shop" name="e" time="60"><failure message="no"/></testcase>
        </testsuite>
        """,
    ),
    (
      "c3/try-1/ci-1/r.xml",
      """
        <testsuite name="s" timestamp="2026-11-04T09:00:00">
          <testcase classname="shop" name="b" time="60"><failure message="no"/><rerunFailure/><rerunFailure/><rerunFailure/><rerunFailure/><rerunFailure/></testcase>
        </testsuite>
        """,
    ),
  ]
  expected = """
    Read 16 results of 5 tests on 3 revisions, from 4 files.

    RERUNS
    Cause                     Reruns  Minutes
    Flaky tests                    1      1.0
    Real breakages                 5      5.0
    Failing machines               6     10.0
    Machine or code, unclear       2      2.0
    Total                         14     18.0

    FLAKY TESTS: 1 in 1 group, the most wasteful first
    1. 1.0 minutes in 1 rerun
        shop.a
          flaked in 1 of 2 runs, up to revision a1
          last failed 2026-11-02; passes since: 0 (recovery takes 20)

    BREAKAGES: failed on a revision and never passed there, the latest first
    Test    Revisions  Failed again  Last failed  On revision
    shop.b          1             1  2026-11-04   c3

    RUNS SET ASIDE: failed 90% of their tests or more
    Machine  Runs  At fault  Last run    On revision
    ci-3        1         1  2026-11-02  a1
    ci-2        1         0  2026-11-03  b2
    """
  expect_report(files, expected, by_try)
}
