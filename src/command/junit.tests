// How JUnit files and their folders are read.
import server/scenarios { run_command, write_file }
import ../main { with_tool }
import ./helpers { Files, by_try, expect_report, header, login, one_pass, refusal, suite_at }

test "with --layout, JUnit files are read, and other XML is ignored" with scenarios {
  files: Files = [
    (
      "a1/try-1/ci-1/reports/unit.xml",
      """
        <?xml version="1.0" encoding="UTF-8"?>
        <testsuites>
        <testsuite name="s" hostname="localhost" timestamp="2026-11-02T09:00:00">
          <testcase classname="shop" name="pays &amp; ships" time="60"><failure><![CDATA[expected <testcase name="x"/>]]></failure></testcase>
          <testcase classname="" name="search" time="120"><error/></testcase>
          <testcase name="later"><skipped/></testcase>
          <testcase classname="shop" name="cart" time="30"><system-out>failure</system-out></testcase>
        </testsuite>
        </testsuites>
        """,
    ),
    (
      "a1/try-2/ci-2/unit.xml",
      """
        <?xml version="1.0" encoding="UTF-8"?>
        <testsuite name="s" timestamp="2026-11-02T10:00:00">
          <testcase classname="shop" name="pays &amp; ships" time="60"/>
          <testcase name="search" time="120"><failure message="no"/></testcase>
          <testcase name="later"><skipped/></testcase>
          <testcase classname="shop" name="cart" time="30"/>
        </testsuite>
        """,
    ),
    (
      "coverage.xml",
      """
        <?xml version="1.0" encoding="UTF-8"?>
        <coverage line-rate="0.9"/>
        """,
    ),
    ("a1/try-1/ci-1/build.log", `done`),
  ]
  expected = """
    Read 8 results of 4 tests on 1 revision, from 2 files.
    Ignored 2 files not in CSV or JUnit XML.

    RERUNS
    Cause           Reruns  Minutes
    Flaky tests          0      0.0
    Real breakages       1      3.5
    Total                1      3.5

    FLAKY TESTS: 1 in 1 group, the most wasteful first
    1. 0.0 minutes in 0 reruns
        shop.pays & ships
          flaked in 1 of 1 run, up to revision a1
          last failed 2026-11-02; passes since: 0 (recovery takes 20)

    BREAKAGES: failed on a revision and never passed there, the latest first
    Test    Revisions  Failed again  Last failed  On revision
    search          1             1  2026-11-02   a1

    No runs were set aside.
    """
  expect_report(files, expected, by_try)
}

test "without --layout, no XML is read" with scenarios {
  with_tool(() => {
    write_file("in/a.csv", header + one_pass)
    write_file("in/r2/try-1/m1/r.XML", suite_at("11-02T12", [login]))
    expect run_command("in").stdout.lines().first_items(2)
      == ["Read 1 result of 1 test on 1 revision, from 1 file.", "Ignored 2 files not named *.csv."]
    expect run_command("{by_try} in").stdout.lines().first_items(2) == [
      "Read 2 results of 1 test on 2 revisions, from 2 files.",
      "Ignored 1 file not in CSV or JUnit XML.",
    ]
  })
}

test "a test that's disabled after it failed isn't flaky, but one marked so can fail"
    with scenarios {
  first = suite_at("11-02T09", [
    `<testcase name="a" time="60"><failure/></testcase>`,
    `<testcase name="b" time="60"><failure/></testcase>`,
    `<testcase name="c" time="60"><failure/></testcase>`,
    `<testcase name="d" time="60"><failure/></testcase>`,
    `<testcase name="e" time="60"/>`,
  ])
  second = suite_at("11-02T10", [
    `<testcase name="a" status="notrun" time="0"/>`,
    `<testcase name="b" status="Disabled" time="0"/>`,
    `<testcase name="c" status="run" result="skipped" time="0"/>`,
    `<testcase name="d" status="run" result="completed" time="60"/>`,
    `<testcase name="e" status="notrun" time="30"><error/></testcase>`,
  ])
  expected = """
    Read 10 results of 5 tests on 1 revision, from 2 files.

    RERUNS
    Cause           Reruns  Minutes
    Flaky tests          0      0.0
    Real breakages       1      1.5
    Total                1      1.5

    FLAKY TESTS: 2 in 2 groups, the most wasteful first
    1. 0.0 minutes in 0 reruns
        d
          flaked in 1 of 1 run, up to revision a1
          last failed 2026-11-02; passes since: 0 (recovery takes 20)
    2. 0.0 minutes in 0 reruns
        e
          flaked in 1 of 2 runs, up to revision a1
          last failed 2026-11-02; passes since: 0 (recovery takes 20)

    BREAKAGES: failed on a revision and never passed there, the latest first
    Test  Revisions  Failed again  Last failed  On revision
    a             1             0  2026-11-02   a1
    b             1             0  2026-11-02   a1
    c             1             0  2026-11-02   a1

    No runs were set aside.
    """
  expect_report([("a1/try-1/ci-1/r.xml", first), ("a1/try-2/ci-1/r.xml", second)], expected, by_try)
}

test "colour codes, commas between thousands and a blank name are read" with scenarios {
  results = suite_at("11-02T09", [
    `<testcase classname="shop" name="pays" time="1,234.5">`,
    `<flakyFailure message="&#27;[31mno&#x1B;[0m"/>`,
    "<system-out>\u{1b}[32mok<![CDATA[\u{1b}[0m\u{8}]]></system-out></testcase>",
    `<testcase classname="db.SetupTest" name="" time="0.5">`,
    "<error>\u{1b}[31mno database</error></testcase>",
  ])
  expected = """
    Read 2 results of 2 tests on 1 revision, from 1 file.

    RERUNS
    Cause        Reruns  Minutes
    Flaky tests       1     20.6
    Total             1     20.6

    FLAKY TESTS: 1 in 1 group, the most wasteful first
    1. 20.6 minutes in 1 rerun
        shop.pays
          flaked in 1 of 2 runs, up to revision a1
          last failed 2026-11-02; passes since: 0 (recovery takes 20)

    BREAKAGES: failed on a revision and never passed there, the latest first
    Test          Revisions  Failed again  Last failed  On revision
    db.SetupTest          1             0  2026-11-02   a1

    No runs were set aside.
    """
  expect_report([("a1/try-1/ci-1/r.xml", results)], expected, by_try)
}

test "a time with a comma and no decimal point is refused" with scenarios {
  with_tool(() => {
    write_file("in/a1/try-1/ci-1/r.xml", suite_at("11-02T09", [
      `<testcase name="pays" time="1,234"/>`,
    ]))
    expect run_command("{by_try} in")
      == refusal(1, `a1/try-1/ci-1/r.xml:1: expected a duration in seconds, but found "1,234"`)
  })
}

test "a JUnit file that doesn't fit, is cut short or has a conflict exits with 1" with scenarios {
  with_tool(() => {
    expect run_command("{by_try} in")
      == refusal(1, "the folder has no .csv or .xml file with test results in it")

    // Each file is read before those above it.
    write_file("in/a.csv", header + one_pass)
    cut_short = suite_at("11-02T12", ["\n", login]).trim_suffix("</testsuite>\n")
    write_file("in/r1/try-2/m1/cut.xml", cut_short)
    expect run_command("{by_try} in")
      == refusal(1, "r1/try-2/m1/cut.xml:2: malformed XML: the document ends too soon")

    write_file("in/r1/try-1/m1/r.xml", suite_at("11-02T12", [login.replace("60", "61")]))
    conflict = run_command("{by_try} in")
    expect conflict.exit_code == 1 and conflict.stdout == ""
    expect conflict.stderr.starts_with(
      "flaky: r1/try-1/m1/r.xml:1: the test \"login\" already has a differ"
    )

    write_file("in/r1/second/m1/stray.xml", each(suite_at("11-02T12", [login]), "<testsuites/>"))
    expect run_command("{by_try} in")
      == refusal(1, "r1/second/m1/stray.xml: its folders don't fit --layout")
  })
}

test "a wrong pattern exits with 2" with scenarios {
  with_tool(() => {
    write_file("in/r1/m1/r.xml", suite_at("11-02T12", [login]))
    refused = run_command(`--layout {revision}/{machine} in`)
    expect refused.exit_code == 2 and refused.stdout == ""
    expect refused.stderr.contains(`--layout needs both {revision} and {attempt}`)
  })
}

test "a class whose setup fails once is a breakage, even if the rerun is green" with scenarios {
  first = suite_at("11-02T09", [
    `<testcase classname="db.OrdersTest" name="" time="5"><error message="no database"/></testcase>`,
  ])
  second = suite_at("11-02T10", [
    `<testcase classname="db.OrdersTest" name="saves" time="60"/>`,
    `<testcase classname="db.OrdersTest" name="loads" time="30"/>`,
  ])
  expected = """
    Read 3 results of 3 tests on 1 revision, from 2 files.

    RERUNS
    Cause           Reruns  Minutes
    Flaky tests          0      0.0
    Real breakages       1      1.5
    Total                1      1.5

    No flaky tests were found.

    BREAKAGES: failed on a revision and never passed there, the latest first
    Test           Revisions  Failed again  Last failed  On revision
    db.OrdersTest          1             0  2026-11-02   a1

    No runs were set aside.
    """
  expect_report([("a1/try-1/ci-1/r.xml", first), ("a1/try-2/ci-1/r.xml", second)], expected, by_try)
}
