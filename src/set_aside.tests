import ./sketches { sketch }

fn is_set_aside(outcomes: Str) -> Bool {
  sketch(["r 1 m {outcomes}"]).revisions[0].attempts[0].runs[0].is_set_aside
}

// The machines whose runs are set aside, in the history's order.
fn machines_set_aside(lines: [Str]) -> Text {
  attempts = sketch(lines).revisions.flat_map(revision => revision.attempts)
  runs = attempts.flat_map(attempt => attempt.runs)
  runs.filter(run => run.is_set_aside).map(run => run.machine).join(" ")
}

test "a run is set aside from 90% and 5 failures" {
  expect is_set_aside("FFFFF") and is_set_aside("FFFFFFFFFP")
  expect not is_set_aside("FFFF") and not is_set_aside("FFFFFFFFP")
}

test "skipped tests neither hide a failing machine nor make one" {
  expect is_set_aside("FFFFF----------")
  expect not is_set_aside("FFFF----------") and not is_set_aside("----------")
}

test "a retry of failures is kept, whatever its skips and its machine, and so is a retry of it" {
  retry = each("r 2 m FFFFFF", "r 2 n FFFFFF--", "r 2 n .FFFFF")
  expect machines_set_aside(["r 1 m FFFFFFPP", retry, "r 3 o .FFFFF"]) == ""
}

test "a retry may gather the failures of several runs, but not of one that was set aside" {
  expect machines_set_aside(["r 1 m FFFPP", "r 1 n PPPFF", "r 2 o FFFFF"]) == ""
  expect machines_set_aside(["r 1 m FFFFP", "r 1 n FFFFF", "r 2 o FFFFF"]) == "n o"
  expect machines_set_aside(["r 1 m FFFFFPP", "r 1 n FFFFF", "r 2 o FFFFF"]) == "n"
}

test "a run that passes or fails any other test is no retry of failures" {
  more = each("r 2 n FFFFFFFFFP", "r 2 n FFFFFFFFFF")
  expect machines_set_aside(["r 1 m FFFFFFFFFPP", "r 2 m FFFFFFFFF", more]) == "n"
}

test "only the attempt just before counts, in the same build and on the same revision" {
  first = "r 1 m FFFFFPP"
  elsewhere = each("r 1 n FFFFF", "r 2 n FFFFF nightly", "s 2 n FFFFF")
  expect machines_set_aside([first, elsewhere]) == "n"
  expect machines_set_aside([first, "r 3 n FFFFF"]) == ""
  expect machines_set_aside([first, each("r 2 m FFFFP", "r 2 m FFFF-"), "r 3 n FFFFF"]) == "n"
}

test "extra tries count toward neither threshold, and neither make nor spoil a retry of failures" {
  expect not is_set_aside(each("F+F+F+F+", "P+P+P+P+P+", "F+++FFFFFFFP+"))
  expect is_set_aside("FFFFFFFFFP+++")
  expect machines_set_aside(["r 1 m FFFFP+", "r 2 n FFFFF"]) == "n"
  expect machines_set_aside(["r 1 m FFFFFP", "r 2 n FFFFF-+"]) == ""
}
