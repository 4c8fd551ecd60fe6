// Runs the real main on a simulated machine. The tests of each subject are in command/.
import server/scenarios { CommandResult, run_command, write_file }
import ./command/helpers {
  Files, by_try, expect_report, flaky_a, flaky_pays, header, login, one_pass, refusal, suite_at,
}

// The machine starts with a folder named "in", which has one file and no results.
pub fn with_tool(scene: fn()) {
  scenarios.run(main, autostart: false, files: [("in/notes.txt", "hello")], scene)
}

test "every .csv file below the folder is read, and the report says what was ignored"
    with scenarios {
  with_tool(() => {
    write_file("in/a.csv", header + one_pass)
    write_file("in/2026/november/b.CSV", header + one_pass + one_pass.replace("r1", "r2"))
    expect run_command("in").stdout.lines().first_items(3) == [
      "Read 2 results of 1 test on 2 revisions, from 2 files.",
      "Ignored 1 file not named *.csv.",
      "Ignored 1 exact repeat of a result.",
    ]
  })
}

test "bad results exit with 1, and print no report" with scenarios {
  with_tool(() => {
    expect run_command("in") == CommandResult {
      exit_code: 1,
      stderr: "flaky: the folder has no .csv file with test results in it\n",
    }

    write_file("in/a.csv", header + one_pass + "r1,m1")
    expect run_command("in")
      == CommandResult { exit_code: 1, stderr: "flaky: a.csv:3: expected 7 cells, but found 2\n" }
  })
}

test "a wrong command line or a folder that can't be read exits with 2" with scenarios {
  with_tool(() => {
    expect run_command("x")
      == CommandResult { exit_code: 2, stderr: "flaky: \"x\": no such file or folder\n" }
    expect run_command("").exit_code == 2
    expect run_command("--help").stdout.contains("usage")
  })
}

// Results that give 22 groups, 22 breakages and 22 machines with a run set aside. The first group
// has 22 tests.
fn long_lists() -> Text {
  var rows = List<Text>()
  for n in 0..22 {
    rows.push("r0,m,1,together{n},fail")
    rows.push("r0,m,1,steady{n},pass")
    rows.push("r0,m,2,together{n},pass")
    if n > 0 { rows += ["r{n},m,1,alone{n},fail", "r{n},m,2,alone{n},pass"] }
    rows.push("s{n},m,1,broken{n},fail")
    for victim in 0..5 { rows.push("t,dead{n},1,steady{victim},fail") }
  }

  header + rows.map(row => "{row},60,2026-11-02T12:00:00Z\n").join("")
}

test "--top limits every list, and no total" with scenarios {
  with_tool(() => {
    write_file("in/a.csv", long_lists())
    for (options, shown) in [("", 20), ("--top 1", 1), ("--top 21", 21), ("--top 22", 22)] {
      output = run_command("in {options}").stdout
      lines = output.lines().map(line => line.trim())
      expect lines.count(line => line.contains(" minutes in ")) == shown
      for name in ["together", "broken", "dead"] {
        expect lines.count(line => line.starts_with(name)) == shown
      }

      left_out = lines.count(line => line.starts_with("... and {22 - shown} more "))
      expect left_out == if shown < 22 { 4 } else { 0 }
      expect output.contains("FLAKY TESTS: 43 in 22 groups")
      expect lines.any(line => line.words().list() == ["Total", "22", "43.0"])
    }
  })
}

test "with --layout, JUnit files are read, and other XML is ignored" with scenarios {
  files: Files = [
    (
      "a1/try-1/ci-1/reports/unit.xml",
      """
        <?xml version="1.0" encoding="UTF-8"?>
        <testsuites>
        <testsuite name="s" hostname="localhost" timestamp="2026-11-02T09:00:00">
          <testcase classname="shop" name="pays &amp; ships" time="60"><failure><![CDATA[expected <testcase name="x"/>]]></failure></testcase>
          <testcase classname="" name="search" time="120"><error/></testcase>
          <testcase name="later"><skipped/></testcase>
          <testcase classname="shop" name="cart" time="30"><system-out>failure</system-out></testcase>
        </testsuite>
        </testsuites>
        """,
    ),
    (
      "a1/try-2/ci-2/unit.xml",
      """
        <?xml version="1.0" encoding="UTF-8"?>
        <testsuite name="s" timestamp="2026-11-02T10:00:00">
          <testcase classname="shop" name="pays &amp; ships" time="60"/>
          <testcase name="search" time="120"><failure message="no"/></testcase>
          <testcase name="later"><skipped/></testcase>
          <testcase classname="shop" name="cart" time="30"/>
        </testsuite>
        """,
    ),
    (
      "coverage.xml",
      """
        <?xml version="1.0" encoding="UTF-8"?>
        <coverage line-rate="0.9"/>
        """,
    ),
    ("a1/try-1/ci-1/build.log", `done`),
  ]
  expected = """
    Read 8 results of 4 tests on 1 revision, from 2 files.
    Ignored 2 files not in CSV or JUnit XML.

    RERUNS
    Cause           Reruns  Minutes
    Flaky tests          0      0.0
    Real breakages       1      3.5
    Total                1      3.5

    FLAKY TESTS: 1 in 1 group, the most wasteful first
    1. 0.0 minutes in 0 reruns
        shop.pays & ships
          flaked in 1 of 1 run, up to revision a1
          last failed 2026-11-02; passes since: 0 (recovery takes 20)

    BREAKAGES: failed on a revision and never passed there, the latest first
    Test    Revisions  Failed again  Last failed  On revision
    search          1             1  2026-11-02   a1

    No runs were set aside.
    """
  expect_report(files, expected, by_try)
}

test "CSV and XML make one history, and repeat each other's results" with scenarios {
  files: Files = [
    (
      "old.csv",
      """
        revision,build,attempt,machine,test,outcome,duration,started
        a1,unit,1,ci-1,shop.pays,fail,60,2026-11-02T23:30:00Z
        a1,unit,1,ci-1,shop.cart,pass,30,2026-11-02T23:00:00Z
        """,
    ),
    (
      "nov/a1/unit/1/r.xml",
      """
        <testsuite name="s" hostname="ci-1" timestamp="2026-11-02T23:00:00">
          <testcase classname="shop" name="cart" time="30"/>
        <testsuite name="s" timestamp="2026-11-03T01:30:00+02:00">
          <testcase classname="shop" name="pays" time="60"><failure message="no"/></testcase>
        </testsuite>
        </testsuite>
        """,
    ),
    (
      "nov/a1/unit/2/r.xml",
      """
        <testsuite name="s" hostname="ci-2" timestamp="2026-11-03T00:10:00">
          <testcase classname="shop" name="cart" time="30"/>
          <testcase classname="shop" name="pays" time="60"/>
        </testsuite>
        """,
    ),
    (
      "nov/a1/smoke/2/r.xml",
      """
        <testsuite name="s" hostname="ci-2" timestamp="2026-11-03T00:10:00">
          <testcase classname="shop" name="cart" time="30"/>
        </testsuite>
        """,
    ),
  ]
  expected = """
    Read 5 results of 2 tests on 1 revision, from 4 files.
    Ignored 2 exact repeats of a result.

    RERUNS
    Cause                 Reruns  Minutes
    Flaky tests                1      1.5
    No failure on record       1      0.5
    Total                      2      2.0

    FLAKY TESTS: 1 in 1 group, the most wasteful first
    1. 1.5 minutes in 1 rerun
        shop.pays
          flaked in 1 of 1 run, up to revision a1
          last failed 2026-11-02; passes since: 0 (recovery takes 20)

    No breakages were found.

    No runs were set aside.
    """
  expect_report(files, expected, `--layout */{revision}/{build}/{attempt}`)
}

test "without --layout, no XML is read" with scenarios {
  with_tool(() => {
    write_file("in/a.csv", header + one_pass)
    write_file("in/r2/try-1/m1/r.XML", suite_at("11-02T12", [login]))
    expect run_command("in").stdout.lines().first_items(2)
      == ["Read 1 result of 1 test on 1 revision, from 1 file.", "Ignored 2 files not named *.csv."]
    expect run_command("{by_try} in").stdout.lines().first_items(2) == [
      "Read 2 results of 1 test on 2 revisions, from 2 files.",
      "Ignored 1 file not in CSV or JUnit XML.",
    ]
  })
}

test "a JUnit file that doesn't fit, is cut short or has a conflict exits with 1" with scenarios {
  with_tool(() => {
    expect run_command("{by_try} in")
      == refusal(1, "the folder has no .csv or .xml file with test results in it")

    // Each file is read before those above it.
    write_file("in/a.csv", header + one_pass)
    cut_short = suite_at("11-02T12", ["\n", login]).trim_suffix("</testsuite>\n")
    write_file("in/r1/try-2/m1/cut.xml", cut_short)
    expect run_command("{by_try} in")
      == refusal(1, "r1/try-2/m1/cut.xml:2: malformed XML: the document ends too soon")

    write_file("in/r1/try-1/m1/r.xml", suite_at("11-02T12", [login.replace("60", "61")]))
    conflict = run_command("{by_try} in")
    expect conflict.exit_code == 1 and conflict.stdout == ""
    expect conflict.stderr.starts_with(
      "flaky: r1/try-1/m1/r.xml:1: the test \"login\" already has a differ"
    )

    write_file("in/r1/second/m1/stray.xml", each(suite_at("11-02T12", [login]), "<testsuites/>"))
    expect run_command("{by_try} in")
      == refusal(1, "r1/second/m1/stray.xml: its folders don't fit --layout")
  })
}

test "a wrong pattern exits with 2" with scenarios {
  with_tool(() => {
    write_file("in/r1/m1/r.xml", suite_at("11-02T12", [login]))
    refused = run_command(`--layout {revision}/{machine} in`)
    expect refused.exit_code == 2 and refused.stdout == ""
    expect refused.stderr.contains(`--layout needs both {revision} and {attempt}`)
  })
}

fn latin1_document(root: Str) -> List<u8> {
  concat(["<?xml version='1.0' encoding='ISO-8859-1'?><{root} name='", [0xe9], "'/>"])
}

test "other XML is ignored in any usual encoding, but results have to be UTF-8" with scenarios {
  (coverage, results) = each(
    (utf16("\u{feff}<coverage/>", "LE"), utf16("\u{feff}<testsuite/>", "LE")),
    (latin1_document("coverage"), latin1_document("testsuite")),
  )
  with_tool(() => {
    write_file("in/a.csv", header + one_pass)
    write_file("in/r1/try-1/m1/r.xml", coverage)
    expect run_command("{by_try} in").stdout.contains("Ignored 2 files not in CSV or JUnit XML.")

    write_file("in/r1/try-1/m1/r.xml", results)
    refused = run_command("{by_try} in")
    expect refused.exit_code == 2 and refused.stderr.contains("r.xml")
  })
}

test "a coverage file that's damaged after its root's opening tag is ignored" with scenarios {
  // It may have a byte-order mark, and may end in zeros or halfway through a character.
  coverage = concat([
    each("", "\u{feff}"),
    "<?xml version=\"1.0\"?>\n<coverage line-rate=\"0.8\"><packages><package na",
    each("".bytes, "\u{0}\u{0}".bytes, "é".bytes[..1]),
  ])
  files: Files = [
    ("b2/try-1/ci-1/r.xml", suite_at("12-03T09", [flaky_a])),
    ("b2/try-1/ci-1/coverage.xml", coverage),
  ]
  expected = """
    Read 1 result of 1 test on 1 revision, from 1 file.
    Ignored 1 file not in CSV or JUnit XML.

    RERUNS
    Cause        Reruns  Minutes
    Flaky tests       1      1.5
    Total             1      1.5

    FLAKY TESTS: 1 in 1 group, the most wasteful first
    1. 1.5 minutes in 1 rerun
        a
          flaked in 1 of 2 runs, up to revision b2
          last failed 2026-12-03; passes since: 0 (recovery takes 20)

    No breakages were found.

    No runs were set aside.
    """
  expect_report(files, expected, by_try)
}

test "a test that's disabled after it failed isn't flaky, but one marked so can fail"
    with scenarios {
  first = suite_at("11-02T09", [
    `<testcase name="a" time="60"><failure/></testcase>`,
    `<testcase name="b" time="60"><failure/></testcase>`,
    `<testcase name="c" time="60"><failure/></testcase>`,
    `<testcase name="d" time="60"><failure/></testcase>`,
    `<testcase name="e" time="60"/>`,
  ])
  second = suite_at("11-02T10", [
    `<testcase name="a" status="notrun" time="0"/>`,
    `<testcase name="b" status="Disabled" time="0"/>`,
    `<testcase name="c" status="run" result="skipped" time="0"/>`,
    `<testcase name="d" status="run" result="completed" time="60"/>`,
    `<testcase name="e" status="notrun" time="30"><error/></testcase>`,
  ])
  expected = """
    Read 10 results of 5 tests on 1 revision, from 2 files.

    RERUNS
    Cause           Reruns  Minutes
    Flaky tests          0      0.0
    Real breakages       1      1.5
    Total                1      1.5

    FLAKY TESTS: 2 in 2 groups, the most wasteful first
    1. 0.0 minutes in 0 reruns
        d
          flaked in 1 of 1 run, up to revision a1
          last failed 2026-11-02; passes since: 0 (recovery takes 20)
    2. 0.0 minutes in 0 reruns
        e
          flaked in 1 of 2 runs, up to revision a1
          last failed 2026-11-02; passes since: 0 (recovery takes 20)

    BREAKAGES: failed on a revision and never passed there, the latest first
    Test  Revisions  Failed again  Last failed  On revision
    a             1             0  2026-11-02   a1
    b             1             0  2026-11-02   a1
    c             1             0  2026-11-02   a1

    No runs were set aside.
    """
  expect_report([("a1/try-1/ci-1/r.xml", first), ("a1/try-2/ci-1/r.xml", second)], expected, by_try)
}

test "colour codes, commas between thousands and a blank name are read" with scenarios {
  results = suite_at("11-02T09", [
    `<testcase classname="shop" name="pays" time="1,234.5">`,
    `<flakyFailure message="&#27;[31mno&#x1B;[0m"/>`,
    "<system-out>\u{1b}[32mok<![CDATA[\u{1b}[0m\u{8}]]></system-out></testcase>",
    `<testcase classname="db.SetupTest" name="" time="0.5">`,
    "<error>\u{1b}[31mno database</error></testcase>",
  ])
  expected = """
    Read 2 results of 2 tests on 1 revision, from 1 file.

    RERUNS
    Cause        Reruns  Minutes
    Flaky tests       1     20.6
    Total             1     20.6

    FLAKY TESTS: 1 in 1 group, the most wasteful first
    1. 20.6 minutes in 1 rerun
        shop.pays
          flaked in 1 of 2 runs, up to revision a1
          last failed 2026-11-02; passes since: 0 (recovery takes 20)

    BREAKAGES: failed on a revision and never passed there, the latest first
    Test          Revisions  Failed again  Last failed  On revision
    db.SetupTest          1             0  2026-11-02   a1

    No runs were set aside.
    """
  expect_report([("a1/try-1/ci-1/r.xml", results)], expected, by_try)
}

test "a time with a comma and no decimal point is refused" with scenarios {
  with_tool(() => {
    write_file("in/a1/try-1/ci-1/r.xml", suite_at("11-02T09", [
      `<testcase name="pays" time="1,234"/>`,
    ]))
    expect run_command("{by_try} in")
      == refusal(1, `a1/try-1/ci-1/r.xml:1: expected a duration in seconds, but found "1,234"`)
  })
}

test "a conflict in a one-line file names its test" with scenarios {
  results = suite_at("11-02T09", [
    `<testcase classname="cart" name="adds" time="1"/>`,
    `<testcase classname="cart" name="empties" time="1"/>`,
    `<testcase classname="cart" name="empties" time="2"/>`,
  ])
  with_tool(() => {
    write_file("in/a1/try-1/ci-1/r.xml", results)
    expect run_command("{by_try} in") == refusal(
      1,
      `a1/try-1/ci-1/r.xml:1: the test "cart.empties" already has a different result for this`
        + " revision, attempt and machine. Tests in one run need different names. If these are"
        + ` separate builds, put {build} in --layout`,
    )
  })
}

test "a conflict names just its own test, on one safe line, whichever formats it's in"
    with scenarios {
  name = each("cart.empties", "größe 1", "\u{1b}[31mred", "long ".repeat(2000) + "end")
  (first, second) = each(("csv", "csv"), ("csv", "xml"), ("xml", "csv"), ("xml", "xml"))
  with_tool(() => {
    for (file, seconds) in [("a.{first}", 1), ("b.{second}", 2)] {
      tests = [("earlier", 1), (name[..], seconds), ("later", 1)]
      lines =
        tests.map(((each_name, time)) => "r1,m1,1,{each_name},pass,{time},2026-11-02T12:00:00Z\n")
      cases = tests.map(((each_name, time)) => "<testcase name='{each_name}' time='{time}'/>")
      write_file(
        "in/r1/try-1/m1/{file}",
        if file.ends_with(".csv") {
          header + lines.join("")
        } else {
          suite_at("11-02T12", [cases.join("")])
        },
      )
    }

    refused = run_command("{by_try} in")
    expect refused.exit_code == 1 and refused.stdout == ""
    message = refused.stderr
    expect message.starts_with("flaky: r1/try-1/m1/b.{second}:") and message.count("\n") == 1
    expect message.contains(name.trim_prefix("\u{1b}")) and not message.contains("\u{1b}")
    expect not message.contains("earlier") and not message.contains("later")
    expect message.contains("Tests in one run need different names") == (second == "xml")
  })
}

fn utf16(text: Str, order: Str) -> List<u8> {
  text.to_utf16().flat_map(unit => {
    bytes = if order == "LE" { unit.le_bytes() } else { unit.be_bytes() }
    copy bytes[..]
  })
}

test "a coverage file in UTF-16 with no byte-order mark is ignored" with scenarios {
  files: Files = [
    ("a1/try-1/ci-1/r.xml", suite_at("11-02T09", [flaky_pays])),
    ("little.xml", utf16(`<?xml version="1.0" encoding="UTF-16LE"?><coverage/>`, "LE")),
    ("big.xml", utf16(`<?xml version="1.0" encoding="UTF-16BE"?><coverage/>`, "BE")),
  ]
  expected = """
    Read 1 result of 1 test on 1 revision, from 1 file.
    Ignored 2 files not in CSV or JUnit XML.

    RERUNS
    Cause        Reruns  Minutes
    Flaky tests       1      1.0
    Total             1      1.0

    FLAKY TESTS: 1 in 1 group, the most wasteful first
    1. 1.0 minutes in 1 rerun
        shop.pays
          flaked in 1 of 2 runs, up to revision a1
          last failed 2026-11-02; passes since: 0 (recovery takes 20)

    No breakages were found.

    No runs were set aside.
    """
  expect_report(files, expected, by_try)
}

test "in UTF-16 of any kind, other XML is ignored, and JUnit is refused" with scenarios {
  order = each("LE", "BE")
  start = each("", "\u{feff}") + each("", "\n", "<?xml version='1.0'?>", "<!-- é -->")

  // The first two can leave the bytes valid as UTF-8, and the others can't.
  name = each("a", "中", "é", "😀")
  with_tool(() => {
    write_file("in/a.csv", header + one_pass)
    coverage = utf16("{start}<coverage name='{name}'><a/></coverage>", order)
    for size in [coverage.size, coverage.size - 5] {
      write_file("in/r2/try-1/m1/r.xml", coverage[..size])
      expect run_command("{by_try} in").stdout.lines().first_items(2) == [
        "Read 1 result of 1 test on 1 revision, from 1 file.",
        "Ignored 2 files not in CSV or JUnit XML.",
      ]
    }

    results = utf16(start + suite_at("11-02T12", [login.replace("login", name)]), order)
    write_file("in/r2/try-1/m1/r.xml", results)
    refused = run_command("{by_try} in")
    expect refused.exit_code == if results.utf8() is none { 2 } else { 1 }
    expect refused.stdout == "" and refused.stderr.contains("r.xml")
  })
}
