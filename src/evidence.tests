import ./sketches { sketch }

fn flaky_names(lines: [Str]) -> Text {
  history = sketch(lines)
  flaky_tests(history).keys().sorted().map(test_id => history.test_names[test_id]).join("")
}

test "a test is flaky if it passed and failed on one revision, in any order, build or machine" {
  expect flaky_names(["r 1 m FPF", "r 2 m PPF"]) == "a"
  expect flaky_names(["r 1 m PP", "r 2 m PF"]) == "b"
  expect flaky_names(["r 1 m F", "r 1 n P"]) == "a"
  expect flaky_names(["r 1 m F merge", "r 1 m P nightly"]) == "a"
}

test "a test that was fixed by a new revision isn't flaky" {
  expect flaky_names(["r1 1 m P", "r2 1 m F", "r2 2 m F", "r3 1 m P"]) == ""
}

test "a skip is neither the pass nor the failure" {
  expect flaky_names(["r 1 m FP", "r 2 m --"]) == ""
}

test "neither the failures nor the passes of a run set aside count" {
  expect flaky_names(["r 1 bad FFFFFFFFFP", "r 2 m PPPPPPPPPF"]) == ""
}

test "each verdict" {
  evidence = Evidence.of(sketch(["r 1 m FFP-", "r 2 m PFP-"]).revisions[0])
  expect [0, 1, 2, 3].map(test_id => evidence.verdict(TestId(test_id)))
    == [Verdict.flaky, :broken, :passing, :untested]
}

test "an extra try is a failure, outside the runs set aside" {
  expect flaky_names(["r 1 m P+F+-+P"]) == "a"
  expect flaky_names(["r 1 m -+", "r 2 m P"]) == "a"
  expect flaky_names(["r 1 bad F+FFFFFFFFP+", "r 2 m PPPPPPPPPP"]) == ""
}
