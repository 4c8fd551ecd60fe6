import ./sketches { sketch_since }

test "each choice of runs, tries and period counts its failures, and no others" {
  // The test a failed too early, b failed again, c flaked, and d to h failed in a run set aside.
  revision = sketch_since(["r 1 m F"], ["r 1 m .F+P+", "r 1 n ...FFFFF"]).revisions[0]
  attempt = revision.attempts[0]
  runs = each(Runs.all)
  tries = each(Tries.all)
  period = each(Period.all)
  var expected: List<TestId> = if period == :whole_history { [0, 1] } else { [1] }
  if tries == :with_extra_tries { expected += [1, 2] }
  if runs == :all_runs { expected += [3, 4, 5, 6, 7] }

  var visited = List<TestId>()
  for_each_failure(attempt, runs, tries, period, failure => visited.push(failure.test_id))
  expect visited == expected
  expect tests_failed_on(revision, runs, tries, period) == Set.of(expected)
  expect tests_failed_in(attempt, runs, tries, period) == Set.of(expected)
}
