// How the files in a folder make one history, with their repeats and conflicts.
import server/scenarios { CommandResult, run_command, write_file }
import ../main { with_tool }
import ./helpers {
  Files, by_try, csv_of, expect_report, header, login, one_pass, refusal, suite_at,
}

test "every .csv file below the folder is read, and the report says what was ignored"
    with scenarios {
  with_tool(() => {
    write_file("in/a.csv", header + one_pass)
    write_file("in/2026/november/b.CSV", header + one_pass + one_pass.replace("r1", "r2"))
    expect run_command("in").stdout.lines().first_items(3) == [
      "Read 2 results of 1 test on 2 revisions, from 2 files.",
      "Ignored 1 file not named *.csv.",
      "Ignored 1 exact repeat of a result.",
    ]
  })
}

test "CSV and XML make one history, and repeat each other's results" with scenarios {
  files: Files = [
    (
      "old.csv",
      """
        revision,build,attempt,machine,test,outcome,duration,started
        a1,unit,1,ci-1,shop.pays,fail,60,2026-11-02T23:30:00Z
        a1,unit,1,ci-1,shop.cart,pass,30,2026-11-02T23:00:00Z
        """,
    ),
    (
      "nov/a1/unit/1/r.xml",
      """
        <testsuite name="s" hostname="ci-1" timestamp="2026-11-02T23:00:00">
          <testcase classname="shop" name="cart" time="30"/>
        <testsuite name="s" timestamp="2026-11-03T01:30:00+02:00">
          <testcase classname="shop" name="pays" time="60"><failure message="no"/></testcase>
        </testsuite>
        </testsuite>
        """,
    ),
    (
      "nov/a1/unit/2/r.xml",
      """
        <testsuite name="s" hostname="ci-2" timestamp="2026-11-03T00:10:00">
          <testcase classname="shop" name="cart" time="30"/>
          <testcase classname="shop" name="pays" time="60"/>
        </testsuite>
        """,
    ),
    (
      "nov/a1/smoke/2/r.xml",
      """
        <testsuite name="s" hostname="ci-2" timestamp="2026-11-03T00:10:00">
          <testcase classname="shop" name="cart" time="30"/>
        </testsuite>
        """,
    ),
  ]
  expected = """
    Read 5 results of 2 tests on 1 revision, from 4 files.
    Ignored 2 exact repeats of a result.

    RERUNS
    Cause                 Reruns  Minutes
    Flaky tests                1      1.5
    No failure on record       1      0.5
    Total                      2      2.0

    FLAKY TESTS: 1 in 1 group, the most wasteful first
    1. 1.5 minutes in 1 rerun
        shop.pays
          flaked in 1 of 1 run, up to revision a1
          last failed 2026-11-02; passes since: 0 (recovery takes 20)

    No breakages were found.

    No runs were set aside.
    """
  expect_report(files, expected, `--layout */{revision}/{build}/{attempt}`)
}

test "bad results exit with 1, and print no report" with scenarios {
  with_tool(() => {
    expect run_command("in") == CommandResult {
      exit_code: 1,
      stderr: "flaky: the folder has no .csv file with test results in it\n",
    }

    write_file("in/a.csv", header + one_pass + "r1,m1")
    expect run_command("in")
      == CommandResult { exit_code: 1, stderr: "flaky: a.csv:3: expected 7 cells, but found 2\n" }
  })
}

test "a conflict in a one-line file names its test" with scenarios {
  results = suite_at("11-02T09", [
    `<testcase classname="cart" name="adds" time="1"/>`,
    `<testcase classname="cart" name="empties" time="1"/>`,
    `<testcase classname="cart" name="empties" time="2"/>`,
  ])
  with_tool(() => {
    write_file("in/a1/try-1/ci-1/r.xml", results)
    expect run_command("{by_try} in") == refusal(
      1,
      `a1/try-1/ci-1/r.xml:1: the test "cart.empties" already has a different result for this`
        + " revision, attempt and machine. Tests in one run need different names. If these are"
        + ` separate builds, put {build} in --layout`,
    )
  })
}

test "a conflict names just its own test, on one safe line, whichever formats it's in"
    with scenarios {
  name = each("cart.empties", "größe 1", "\u{1b}[31mred", "long ".repeat(2000) + "end")
  (first, second) = each(("csv", "csv"), ("csv", "xml"), ("xml", "csv"), ("xml", "xml"))
  with_tool(() => {
    for (file, seconds) in [("a.{first}", 1), ("b.{second}", 2)] {
      tests = [("earlier", 1), (name[..], seconds), ("later", 1)]
      lines =
        tests.map(((each_name, time)) => "r1,m1,1,{each_name},pass,{time},2026-11-02T12:00:00Z\n")
      cases = tests.map(((each_name, time)) => "<testcase name='{each_name}' time='{time}'/>")
      write_file(
        "in/r1/try-1/m1/{file}",
        if file.ends_with(".csv") {
          header + lines.join("")
        } else {
          suite_at("11-02T12", [cases.join("")])
        },
      )
    }

    refused = run_command("{by_try} in")
    expect refused.exit_code == 1 and refused.stdout == ""
    message = refused.stderr
    expect message.starts_with("flaky: r1/try-1/m1/b.{second}:") and message.count("\n") == 1
    expect message.contains(name.trim_prefix("\u{1b}")) and not message.contains("\u{1b}")
    expect not message.contains("earlier") and not message.contains("later")
    expect message.contains("Tests in one run need different names") == (second == "xml")
  })
}

test "an untidy CSV export is read, and repeats a tidy one" with scenarios {
  untidy = "\u{feff}Test, Outcome ,log,STARTED,duration,attempt,machine,revision\r\n"
    + "\"adds(1, 2)\",ERROR,\"said \"\"no\"\"\r\ntwice\","
    + "2026-11-03T00:30:00+02:00,90.5,1,m1,r1\r\n"
    + " later ,Skipped,,2026-11-02T22:30:00Z,,1,m1,r1\r\n"
  tidy = """
    r1,m1,2,"adds(1, 2)",Passed,87,2026-11-02T23:00:00Z
    r1,m1,2,later,skip,3,2026-11-02T23:00:00Z
    r1,m1,1,"adds(1, 2)",failed,90.50,2026-11-02T22:30:00Z
    """
  files: Files = [
    ("a.csv", untidy),
    ("2026/november/b.CSV", header + tidy),
    ("notes.txt", "hello\n"),
  ]
  expected = """
    Read 4 results of 2 tests on 1 revision, from 2 files.
    Ignored 1 file not named *.csv.
    Ignored 1 exact repeat of a result.

    RERUNS
    Cause        Reruns  Minutes
    Flaky tests       1      1.5
    Total             1      1.5

    FLAKY TESTS: 1 in 1 group, the most wasteful first
    1. 1.5 minutes in 1 rerun
        adds(1, 2)
          flaked in 1 of 1 run, up to revision r1
          last failed 2026-11-02; passes since: 0 (recovery takes 20)

    No breakages were found.

    No runs were set aside.
    """
  expect_report(files, expected)
}

test "a header alone is no result, and nor is JUnit XML without --layout" with scenarios {
  with_tool(() => {
    write_file("in/r.csv", csv_of([]))
    write_file("in/a1/try-2/ci-1/r.xml", suite_at("11-02T10", [login]))
    expect run_command("in") == refusal(1, "the folder has no .csv file with test results in it")
  })
}
