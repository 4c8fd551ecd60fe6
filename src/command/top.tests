// How --top cuts the lists short.
import server/scenarios { run_command, write_file }
import ../main { with_tool }
import ./helpers { csv_of, expect_report, header }

// Results that give 22 groups, 22 breakages and 22 machines with a run set aside. The first group
// has 22 tests.
fn long_lists() -> Text {
  var rows = List<Text>()
  for n in 0..22 {
    rows.push("r0,m,1,together{n},fail")
    rows.push("r0,m,1,steady{n},pass")
    rows.push("r0,m,2,together{n},pass")
    if n > 0 { rows += ["r{n},m,1,alone{n},fail", "r{n},m,2,alone{n},pass"] }
    rows.push("s{n},m,1,broken{n},fail")
    for victim in 0..5 { rows.push("t,dead{n},1,steady{victim},fail") }
  }

  header + rows.map(row => "{row},60,2026-11-02T12:00:00Z\n").join("")
}

test "--top limits every list, and no total" with scenarios {
  with_tool(() => {
    write_file("in/a.csv", long_lists())
    for (options, shown) in [("", 20), ("--top 1", 1), ("--top 21", 21), ("--top 22", 22)] {
      output = run_command("in {options}").stdout
      lines = output.lines().map(line => line.trim())
      expect lines.count(line => line.contains(" minutes in ")) == shown
      for name in ["together", "broken", "dead"] {
        expect lines.count(line => line.starts_with(name)) == shown
      }

      note_count = lines.count(line => line.starts_with("... and {22 - shown} more "))
      expect note_count == if shown < 22 { 4 } else { 0 }
      expect output.contains("FLAKY TESTS: 43 in 22 groups")
      expect lines.any(line => line.words().list() == ["Total", "22", "43.0"])
    }
  })
}

test "each list that --top cuts short says how much is hidden" with scenarios {
  runs = [
    "r1 ci 1 m1 02T09:00 FFPPP",
    "r1 ci 2 m1 02T10:00 PPPPP",
    "r2 ci 1 m1 03T09:00 PPFPP",
    "r2 ci 2 m1 03T10:00 ..P",
    "r3 ci 1 m1 04T09:00 PPPFP",
    "r4 ci 1 m1 05T09:00 PPPPF",
    "r5 ci 1 m2 06T09:00 FFFFF",
    "r5 ci 2 m3 06T10:00 FFFFF",
    "r5 ci 3 m1 06T11:00 PPPPP",
  ]
  expected = """
    Read 41 results of 5 tests on 5 revisions, from 1 file.

    RERUNS
    Cause             Reruns  Minutes
    Flaky tests            2      6.0
    Failing machines       2     10.0
    Total                  4     16.0

    FLAKY TESTS: 3 in 2 groups, the most wasteful first
    1. 5.0 minutes in 1 rerun
        a
          flaked in 1 of 1 run, up to revision r1
          last failed 2026-11-02; passes since: 4 (recovery takes 20)
        ... and 1 more test (see --top)
    ... and 1 more group (see --top)

    BREAKAGES: failed on a revision and never passed there, the latest first
    Test  Revisions  Failed again  Last failed  On revision
    e             1             0  2026-11-05   r4
    ... and 1 more test (see --top)

    RUNS SET ASIDE: failed 90% of their tests or more
    Machine  Runs  At fault  Last run    On revision
    m2          1         1  2026-11-06  r5
    ... and 1 more machine (see --top)
    """
  expect_report([("r.csv", csv_of(runs))], expected, "--top 1")
}
