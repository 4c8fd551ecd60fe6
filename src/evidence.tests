import ./sketches { sketch }

fn is_set_aside(outcomes: Str) -> Bool {
  sketch(["r 1 m {outcomes}"]).revisions[0].attempts[0].runs[0].is_set_aside
}

// The machines whose runs are set aside, in the history's order.
fn machines_set_aside(lines: [Str]) -> Text {
  attempts = sketch(lines).revisions.flat_map(revision => revision.attempts)
  runs = attempts.flat_map(attempt => attempt.runs)
  runs.filter(run => run.is_set_aside).map(run => run.machine).join(" ")
}

fn flaky_names(lines: [Str]) -> Text {
  history = sketch(lines)
  flaky_tests(history).keys().sorted().map(test_id => history.test_names[test_id]).join("")
}

test "a run is set aside from 90% and 5 failures" {
  expect is_set_aside("FFFFF") and is_set_aside("FFFFFFFFFP")
  expect not is_set_aside("FFFF") and not is_set_aside("FFFFFFFFP")
}

test "skipped tests neither hide a failing machine nor make one" {
  expect is_set_aside("FFFFF----------")
  expect not is_set_aside("FFFF----------") and not is_set_aside("----------")
}

test "a retry of failures is kept, whatever its skips and its machine, and so is a retry of it" {
  retry = each("r 2 m FFFFFF", "r 2 n FFFFFF--", "r 2 n .FFFFF")
  expect machines_set_aside(["r 1 m FFFFFFPP", retry, "r 3 o .FFFFF"]) == ""
}

test "a retry may gather the failures of several runs, but not of one that was set aside" {
  expect machines_set_aside(["r 1 m FFFPP", "r 1 n PPPFF", "r 2 o FFFFF"]) == ""
  expect machines_set_aside(["r 1 m FFFFP", "r 1 n FFFFF", "r 2 o FFFFF"]) == "n o"
  expect machines_set_aside(["r 1 m FFFFFPP", "r 1 n FFFFF", "r 2 o FFFFF"]) == "n"
}

test "a run that passes or fails any other test is no retry of failures" {
  more = each("r 2 n FFFFFFFFFP", "r 2 n FFFFFFFFFF")
  expect machines_set_aside(["r 1 m FFFFFFFFFPP", "r 2 m FFFFFFFFF", more]) == "n"
}

test "only the attempt just before counts, in the same build and on the same revision" {
  first = "r 1 m FFFFFPP"
  elsewhere = each("r 1 n FFFFF", "r 2 n FFFFF nightly", "s 2 n FFFFF")
  expect machines_set_aside([first, elsewhere]) == "n"
  expect machines_set_aside([first, "r 3 n FFFFF"]) == ""
  expect machines_set_aside([first, each("r 2 m FFFFP", "r 2 m FFFF-"), "r 3 n FFFFF"]) == "n"
}

test "a test is flaky if it passed and failed on one revision, in any order, build or machine" {
  expect flaky_names(["r 1 m FPF", "r 2 m PPF"]) == "a"
  expect flaky_names(["r 1 m PP", "r 2 m PF"]) == "b"
  expect flaky_names(["r 1 m F", "r 1 n P"]) == "a"
  expect flaky_names(["r 1 m F merge", "r 1 m P nightly"]) == "a"
}

test "a test that was fixed by a new revision isn't flaky" {
  expect flaky_names(["r1 1 m P", "r2 1 m F", "r2 2 m F", "r3 1 m P"]) == ""
}

test "a skip is neither the pass nor the failure" {
  expect flaky_names(["r 1 m FP", "r 2 m --"]) == ""
}

test "neither the failures nor the passes of a run set aside count" {
  expect flaky_names(["r 1 bad FFFFFFFFFP", "r 2 m PPPPPPPPPF"]) == ""
}

test "each verdict" {
  evidence = Evidence.of(sketch(["r 1 m FFP-", "r 2 m PFP-"]).revisions[0])
  expect [0, 1, 2, 3].map(test_id => evidence.verdict(TestId(test_id)))
    == [Verdict.flaky, :broken, :passing, :untested]
}

test "an extra try is a failure, outside the runs set aside" {
  expect flaky_names(["r 1 m P+F+-+P"]) == "a"
  expect flaky_names(["r 1 m -+", "r 2 m P"]) == "a"
  expect flaky_names(["r 1 bad F+FFFFFFFFP+", "r 2 m PPPPPPPPPP"]) == ""
}

test "extra tries count toward neither threshold, and neither make nor spoil a retry of failures" {
  expect not is_set_aside(each("F+F+F+F+", "P+P+P+P+P+", "F+++FFFFFFFP+"))
  expect is_set_aside("FFFFFFFFFP+++")
  expect machines_set_aside(["r 1 m FFFFP+", "r 2 n FFFFF"]) == "n"
  expect machines_set_aside(["r 1 m FFFFFP", "r 2 n FFFFF-+"]) == ""
}
