// Groups the flaky tests that tend to fail together.
import ./evidence { Evidence }
import ./failures { for_each_failure }
import ./history { History, TestId }

// A position among all of the history's attempts.
type AttemptId = Size

// The attempts in which a test flaked, in ascending order.
type Pattern = List<AttemptId>

// Each group is in order of name, and so are the groups, by their first tests.
pub fn group(flaky: Set<TestId>, history: History) -> List<List<TestId>> {
  // Each flaky test is in exactly one group, and no other test is in any.
  claim every test_id: TestId {
    flaky.has(test_id) == result.any(tests => tests.has(test_id))
  }

  claim are_disjoint(result)
  claim every tests in result { is_well_formed(tests) }

  split_by_label(flaky.keys().sorted(), group_labels(failure_patterns(history)))
}

pub spec fn are_disjoint(groups: [List<TestId>]) -> Bool {
  every i in 0..groups.size {
    every j in 0..i {
      every test_id in groups[i] { not groups[j].has(test_id) }
    }
  }
}

// A group has at least one test, and lists each of them once, in order of name.
pub spec fn is_well_formed(tests: [TestId]) -> Bool { tests.size > 0 and is_ascending(tests) }

pub spec fn is_ascending(ids: [Size]) -> Bool {
  every i in 0..ids.size {
    every j in 0..i { ids[j] < ids[i] }
  }
}

fn split_by_label(members: [TestId], labels: [Size]) -> List<List<TestId>> {
  proved require is_ascending(members)
  claim every test_id: TestId {
    members.has(test_id) == result.any(tests => tests.has(test_id))
  }

  claim are_disjoint(result)
  claim every tests in result { is_well_formed(tests) }

  members.group_by(test_id => labels[test_id]).values()
}

// Returns each test's pattern. A failure on a revision where the test never passed doesn't count,
// or one real breakage would tie unrelated tests together.
fn failure_patterns(history: History) -> List<Pattern> {
  var patterns = List.filled(history.test_names.size, Pattern()), attempt_id: AttemptId = 0
  for revision in history.revisions {
    evidence = Evidence.of(revision)
    for attempt in revision.attempts {
      for_each_failure(attempt, :kept_runs, :with_extra_tries, :recent, failure => {
        if evidence.verdict(failure.test_id) != :flaky { return }
        edit pattern = patterns[failure.test_id]
        if pattern.last() != attempt_id { pattern.push(attempt_id) }
      })

      attempt_id += 1
    }
  }

  patterns
}

// Two tests tend to fail together if they did in more than half of the attempts where either
// failed.
fn fail_together(first_count: Int, second_count: Int, both_count: Int) -> Bool {
  2 * both_count > first_count + second_count - both_count
}

// Gives two patterns the same label if they fail together, directly or through others.
fn group_labels(patterns: [Pattern]) -> List<Size> {
  // One outage can give thousands of tests the same pattern, so each is only compared once.
  var distinct = Map<Pattern, ()>()
  positions = patterns.map(pattern => distinct.position_or_insert(pattern, ()))
  labels = link(distinct.keys())
  positions.map(position => labels[position])
}

// Grows one group at a time, and labels it by its first pattern's position. A member is compared
// with just those patterns that share an attempt with it and have no group yet.
fn link(patterns: [Pattern]) -> List<Size> {
  var labels = List.filled(patterns.size, Size(0)), is_grouped = List.filled(patterns.size, false)
  var candidates = positions_by_attempt(patterns)
  var shared_counts = List.filled(patterns.size, 0), overlapping = List<Size>()
  for first in 0..patterns.size {
    if is_grouped[first] { continue }
    is_grouped[first] = true

    var newcomers: List<Size> = [first]
    while newcomers.pop() is some(member) {
      labels[member] = first
      for attempt_id in patterns[member] {
        edit others = candidates[attempt_id]
        others.retain(other => not is_grouped[other])
        for other in others {
          if shared_counts[other] == 0 { overlapping.push(other) }
          shared_counts[other] += 1
        }
      }

      for other in overlapping {
        if fail_together(patterns[member].size, patterns[other].size, shared_counts[other]) {
          is_grouped[other] = true
          newcomers.push(other)
        }

        shared_counts[other] = 0
      }

      overlapping.clear()
    }
  }

  labels
}

fn positions_by_attempt(patterns: [Pattern]) -> Map<AttemptId, List<Size>> {
  var positions = Map<AttemptId, List<Size>>()
  for at, pattern in patterns {
    for attempt_id in pattern { positions.get_or_insert(attempt_id, []).push(at) }
  }

  positions
}
