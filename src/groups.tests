import random
import ./evidence { flaky_tests }
import ./sketches { sketch }

fn groups_in(lines: [Str]) -> Text {
  history = sketch(lines)
  group(flaky_tests(history), history)
    .map(tests => tests.map(test_id => history.test_names[test_id]).join(""))
    .join(" ")
}

test "tests that always fail together are one group" {
  expect groups_in(["r 1 m FPFP", "r 2 m PFPP", "r 3 m PPPP"]) == "ac b"
}

test "half of the time isn't enough, and two times in three is" {
  expect groups_in(["r 1 m FF", "r 2 m FP", "r 3 m PP"]) == "a b"
  expect groups_in(["r 1 m FF", "r 2 m FP", "r 3 m FF", "r 4 m PP"]) == "ab"
}

test "a test joins two others that are each close to it" {
  expect groups_in(["r 1 m FFP", "r 2 m FFF", "r 3 m PFF", "r 4 m PPP"]) == "abc"
}

test "tests can fail together on different machines of one attempt" {
  expect groups_in(["r 1 m F.", "r 1 n .F", "r 2 m PP"]) == "ab"
}

test "failing on two machines in one attempt counts once" {
  expect groups_in(["r 1 m FF", "r 1 n FP", "r 2 m PP"]) == "ab"
}

test "extra tries tie tests together, and count once in an attempt" {
  expect groups_in(["r 1 m P+++FP", "r 2 m PPP+"]) == "ab c"
}

test "breakages and runs set aside tie no tests together" {
  apart = ["r 1 m FP", "r 2 m PF"]
  expect groups_in(apart + ["s 1 m FF", "s 2 m FF", "s 3 m FF"]) == "a b"
  expect groups_in(apart + ["r 3 m FFFFF", "r 4 m FFFFF", "r 5 m FFFFF"]) == "a b"
}

test "with no flaky tests there are no groups" { expect groups_in(["r 1 m PF"]) == "" }

// Compares every pair, and merges the labels of those that are close.
fn plain_labels(patterns: [Pattern]) -> List<Int> {
  sets = patterns.map(pattern => Set.of(pattern))
  var labels: List<Int> = List.filled_by(sets.size, at => at)
  for i, attempts in sets {
    for j, other in sets[..i] {
      if 2 * attempts.intersection(other).size > attempts.union(other).size {
        labels = labels.map(label => if label == labels[i] { labels[j] } else { label })
      }
    }
  }

  labels
}

test "many overlapping patterns are grouped as if every pair were compared" (seed: u64) {
  var rng = random.new(seed), patterns = List<Pattern>()
  attempt_count = 1 + rng.below(12)
  for _ in 0..rng.below(30) {
    drawn = List.filled_by(1 + rng.below(6), _ => AttemptId(rng.below(attempt_count)))
    patterns.push(Set.of(drawn).keys().sorted())
  }

  labels = group_labels(patterns)
  plain = plain_labels(patterns)
  expect labels.map(label => labels.find(label)) == plain.map(label => plain.find(label))
}
