// Says which tests failed. The rules differ in which runs, which tries and which
// period they count, so every caller names all three.
import ./history { Attempt, Period, Result, Revision, Run, TestId }

pub type Runs = kept_runs | all_runs
pub type Tries = own_outcomes | with_extra_tries

fn Runs.covers(self, run: Run) -> Bool { self == :all_runs or not run.is_set_aside }

// Most results are passes, so it's quicker to rule those out first.
fn is_failure(found: Result, period: Period) -> Bool {
  if found.outcome != :failed { return false }
  period.covers(found.is_left_out)
}

pub fn tests_failed_in(attempt: Attempt, runs: Runs, tries: Tries, period: Period) -> Set<TestId> {
  claim every test_id: TestId {
    result.has(test_id) == has_failed(test_id, attempt, runs, tries, period)
  }

  var tests = Set<TestId>()
  add_attempt(edit tests, attempt, runs, tries, period)
  tests
}

pub fn tests_failed_on(
  revision: Revision,
  runs: Runs,
  tries: Tries,
  period: Period,
) -> Set<TestId> {
  claim every test_id: TestId {
    result.has(test_id)
      == any attempt in revision.attempts { has_failed(test_id, attempt, runs, tries, period) }
  }

  var tests = Set<TestId>()
  for attempt in revision.attempts { add_attempt(edit tests, attempt, runs, tries, period) }
  tests
}

// Visits a test as often as it failed. A list would be slower where attempts are many and small.
pub fn for_each_failure(
  attempt: Attempt,
  runs: Runs,
  tries: Tries,
  period: Period,
  visit: fn(Result),
) {
  for run in attempt.runs {
    if not runs.covers(run) { continue }
    for found in run.results {
      if is_failure(found, period) { visit(found) }
    }

    if tries == :own_outcomes { continue }
    for extra in run.extra_tries {
      if is_failure(extra, period) { visit(extra) }
    }
  }
}

// This doesn't use `for_each_failure`, since a closure's invariant can't say which runs are done.
fn add_attempt(
  edit tests: Set<TestId>,
  attempt: Attempt,
  runs: Runs,
  tries: Tries,
  period: Period,
) {
  claim every test_id: TestId {
    tests.has(test_id)
      == ((old tests).has(test_id) or has_failed(test_id, attempt, runs, tries, period))
  }

  for run in attempt.runs {
    if not runs.covers(run) { continue }
    add_results(edit tests, run.results, period)
    if tries == :with_extra_tries { add_results(edit tests, run.extra_tries, period) }
  }
}

fn add_results(edit tests: Set<TestId>, results: [Result], period: Period) {
  claim every test_id: TestId {
    tests.has(test_id) == ((old tests).has(test_id) or has_failure(results, test_id, period))
  }

  for found in results {
    if is_failure(found, period) { tests.add(found.test_id) }
  }
}

// These are only for this module's claims. Its callers are judged by src/definitions.stet.
spec fn has_failed(
  test_id: TestId,
  attempt: Attempt,
  runs: Runs,
  tries: Tries,
  period: Period,
) -> Bool {
  any run in attempt.runs {
    (runs == :all_runs or not run.is_set_aside)
      and (has_failure(run.results, test_id, period)
        or (tries == :with_extra_tries and has_failure(run.extra_tries, test_id, period)))
  }
}

spec fn has_failure(results: [Result], test_id: TestId, period: Period) -> Bool {
  any found in results {
    found.test_id == test_id
      and found.outcome == :failed
      and (period == :whole_history or not found.is_left_out)
  }
}
