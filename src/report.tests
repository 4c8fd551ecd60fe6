import ./sketches { sketch, usual }

const one_file = Sources { file_count: 1, ignored_count: 0, result_count: 1, repeat_count: 0 }

// The report's sections, after the overview.
fn sections_of(history: History, top: AtLeastOne = 20) -> List<Text> {
  render(one_file, history, usual, top)
    .trim_end()
    .split_text("\n\n")
    .map(part => copy part)
    .split_off(1)
}

const mixed = [
  "r 1 m FPFPP", "r 2 m PFPPP", "r 3 m PPPPP",
  "s 1 m PFPPP", "s 2 m PPPPP",
  "t 1 m PPPFP", "t 2 m PPPFP",
  "u 1 bad FFFFF", "u 2 m PPPPP",
  "v 1 bad FFFFF", "v 2 m FFFFF",
  "w 2 m PPPPP",
]

test "reruns are totaled by cause" {
  expect sections_of(sketch(mixed))[0] == """
    RERUNS
    Cause                     Reruns  Minutes
    Flaky tests                    3     15.0
    Real breakages                 1      5.0
    Failing machines               1      5.0
    Machine or code, unclear       1      5.0
    No failure on record           1      5.0
    Total                          7     35.0
    """
}

test "groups are listed with their costs" {
  expect sections_of(sketch(mixed))[1] == """
    FLAKY TESTS: 3 in 2 groups, the most wasteful first
    1. 10.0 minutes in 2 reruns
        b
          flaked in 2 of 4 runs, up to revision s
          last failed 1970-01-01; passes since: 4 (recovery takes 20)
    2. 5.0 minutes in 1 rerun
        a
          flaked in 1 of 1 run, up to revision r
          last failed 1970-01-01; passes since: 6 (recovery takes 20)
        c
          flaked in 1 of 1 run, up to revision r
          last failed 1970-01-01; passes since: 6 (recovery takes 20)
    """
}

test "a group that kept passing is noted, and one that was only skipped isn't" {
  later = List.filled_by(20, n => "s{n} 1 m P-")
  flakes: List<Str> = ["r 1 m FP", "r 2 m PF", "r 3 m PP"]
  history = sketch(flakes + later.map(line => line[..]))
  lines = sections_of(history)[1].lines()
  expect lines[1] == "1. 2.0 minutes in 1 rerun - seems to have recovered"
  expect lines[5] == "2. 2.0 minutes in 1 rerun"
  expect lines[8].ends_with("passes since: 0 (recovery takes 20); skips since: 20")
}

test "a test that --top hides still keeps its group from recovering" {
  later = List.filled_by(20, n => "s{n} 1 m P-")
  flakes: List<Str> = ["r 1 m FF", "r 2 m PP"]
  history = sketch(flakes + later.map(line => line[..]))
  expect sections_of(history, top: 1)[1].lines()[1] == "1. 2.0 minutes in 1 rerun"
}

test "breakages and runs set aside are listed apart from the flaky tests" {
  sections = sections_of(sketch(mixed))
  expect sections[2] == """
    BREAKAGES: failed on a revision and never passed there, the latest first
    Test  Revisions  Failed again  Last failed  On revision
    d             1             1  1970-01-01   t
    """
  expect sections[3] == """
    RUNS SET ASIDE: failed 90% of their tests or more
    Machine  Runs  At fault  Last run    On revision
    bad         2         1  1970-01-01  v
    m           1         0  1970-01-01  v
    """
}

test "a list that's cut short says so" {
  lines = sections_of(sketch(["r 1 m FFFP", "r 2 m PPPF"]), top: 1)[1].lines()
  expect lines.last_items(2)
    == ["    ... and 2 more tests (see --top)", "... and 1 more group (see --top)"]
}

test "a healthy history" {
  expect sections_of(sketch(["r 1 m PP"])) == [
    "There were no reruns.",
    "No flaky tests were found.",
    "No breakages were found.",
    "No runs were set aside.",
  ]
}

test "a name can't send escapes to the terminal" {
  var history = sketch(mixed)
  for edit name in history.test_names { name += "\u{1b}[2J" }
  for edit revision in history.revisions {
    revision.name += "\u{1b}[2J"
    for edit attempt in revision.attempts {
      for edit run in attempt.runs { run.machine += "\u{1b}[2J" }
    }
  }

  expect not render(one_file, history, usual, 20).contains("\u{1b}")
}
