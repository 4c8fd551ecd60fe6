// Which XML files are ignored or refused, in each encoding.
import server/scenarios { run_command, write_file }
import ../main { with_tool }
import ./helpers {
  Files, by_try, expect_report, flaky_a, flaky_pays, header, login, one_pass, suite_at,
}

fn utf16(text: Str, order: Str) -> List<u8> {
  text.to_utf16().flat_map(unit => {
    bytes = if order == "LE" { unit.le_bytes() } else { unit.be_bytes() }
    copy bytes[..]
  })
}

fn latin1_document(root: Str) -> List<u8> {
  concat(["<?xml version='1.0' encoding='ISO-8859-1'?><{root} name='", [0xe9], "'/>"])
}

test "other XML is ignored in any usual encoding, but results have to be UTF-8" with scenarios {
  (coverage, results) = each(
    (utf16("\u{feff}<coverage/>", "LE"), utf16("\u{feff}<testsuite/>", "LE")),
    (latin1_document("coverage"), latin1_document("testsuite")),
  )
  with_tool(() => {
    write_file("in/a.csv", header + one_pass)
    write_file("in/r1/try-1/m1/r.xml", coverage)
    expect run_command("{by_try} in").stdout.contains("Ignored 2 files not in CSV or JUnit XML.")

    write_file("in/r1/try-1/m1/r.xml", results)
    refused = run_command("{by_try} in")
    expect refused.exit_code == 2 and refused.stderr.contains("r.xml")
  })
}

test "a coverage file that's damaged after its root's opening tag is ignored" with scenarios {
  // It may have a byte-order mark, and may end in zeros or halfway through a character.
  coverage = concat([
    each("", "\u{feff}"),
    "<?xml version=\"1.0\"?>\n<coverage line-rate=\"0.8\"><packages><package na",
    each("".bytes, "\u{0}\u{0}".bytes, "é".bytes[..1]),
  ])
  files: Files = [
    ("b2/try-1/ci-1/r.xml", suite_at("12-03T09", [flaky_a])),
    ("b2/try-1/ci-1/coverage.xml", coverage),
  ]
  expected = """
    Read 1 result of 1 test on 1 revision, from 1 file.
    Ignored 1 file not in CSV or JUnit XML.

    RERUNS
    Cause        Reruns  Minutes
    Flaky tests       1      1.5
    Total             1      1.5

    FLAKY TESTS: 1 in 1 group, the most wasteful first
    1. 1.5 minutes in 1 rerun
        a
          flaked in 1 of 2 runs, up to revision b2
          last failed 2026-12-03; passes since: 0 (recovery takes 20)

    No breakages were found.

    No runs were set aside.
    """
  expect_report(files, expected, by_try)
}

test "a coverage file in UTF-16 with no byte-order mark is ignored" with scenarios {
  files: Files = [
    ("a1/try-1/ci-1/r.xml", suite_at("11-02T09", [flaky_pays])),
    ("little.xml", utf16(`<?xml version="1.0" encoding="UTF-16LE"?><coverage/>`, "LE")),
    ("big.xml", utf16(`<?xml version="1.0" encoding="UTF-16BE"?><coverage/>`, "BE")),
  ]
  expected = """
    Read 1 result of 1 test on 1 revision, from 1 file.
    Ignored 2 files not in CSV or JUnit XML.

    RERUNS
    Cause        Reruns  Minutes
    Flaky tests       1      1.0
    Total             1      1.0

    FLAKY TESTS: 1 in 1 group, the most wasteful first
    1. 1.0 minutes in 1 rerun
        shop.pays
          flaked in 1 of 2 runs, up to revision a1
          last failed 2026-11-02; passes since: 0 (recovery takes 20)

    No breakages were found.

    No runs were set aside.
    """
  expect_report(files, expected, by_try)
}

test "in UTF-16 of any kind, other XML is ignored, and JUnit is refused" with scenarios {
  order = each("LE", "BE")
  start = each("", "\u{feff}") + each("", "\n", "<?xml version='1.0'?>", "<!-- é -->")

  // The first two can leave the bytes valid as UTF-8, and the others can't.
  name = each("a", "中", "é", "😀")
  with_tool(() => {
    write_file("in/a.csv", header + one_pass)
    coverage = utf16("{start}<coverage name='{name}'><a/></coverage>", order)
    for size in [coverage.size, coverage.size - 5] {
      write_file("in/r2/try-1/m1/r.xml", coverage[..size])
      expect run_command("{by_try} in").stdout.lines().first_items(2) == [
        "Read 1 result of 1 test on 1 revision, from 1 file.",
        "Ignored 2 files not in CSV or JUnit XML.",
      ]
    }

    results = utf16(start + suite_at("11-02T12", [login.replace("login", name)]), order)
    write_file("in/r2/try-1/m1/r.xml", results)
    refused = run_command("{by_try} in")
    expect refused.exit_code == if results.utf8() is none { 2 } else { 1 }
    expect refused.stdout == "" and refused.stderr.contains("r.xml")
  })
}
