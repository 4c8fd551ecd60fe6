import ./evidence { flaky_tests }
import ./sketches { sketch, usual }

fn groups_in(lines: [Str]) -> Text {
  history = sketch(lines)
  group(flaky_tests(history, usual), history, usual)
    .map(tests => tests.map(test_id => history.test_names[test_id]).join(""))
    .join(" ")
}

test "tests that always fail together are one group" {
  expect groups_in(["r 1 m FPFP", "r 2 m PFPP", "r 3 m PPPP"]) == "ac b"
}

test "half of the time isn't enough, and two times in three is" {
  expect groups_in(["r 1 m FF", "r 2 m FP", "r 3 m PP"]) == "a b"
  expect groups_in(["r 1 m FF", "r 2 m FP", "r 3 m FF", "r 4 m PP"]) == "ab"
}

test "a test joins two others that are each close to it" {
  expect groups_in(["r 1 m FFP", "r 2 m FFF", "r 3 m PFF", "r 4 m PPP"]) == "abc"
}

test "tests can fail together on different machines of one attempt" {
  expect groups_in(["r 1 m F.", "r 1 n .F", "r 2 m PP"]) == "ab"
}

test "failing on two machines in one attempt counts once" {
  expect groups_in(["r 1 m FF", "r 1 n FP", "r 2 m PP"]) == "ab"
}

test "breakages and runs set aside tie no tests together" {
  apart = ["r 1 m FP", "r 2 m PF"]
  expect groups_in(apart + ["s 1 m FF", "s 2 m FF", "s 3 m FF"]) == "a b"
  expect groups_in(apart + ["r 3 m FFFFF", "r 4 m FFFFF", "r 5 m FFFFF"]) == "a b"
}

test "with no flaky tests there are no groups" { expect groups_in(["r 1 m PF"]) == "" }
