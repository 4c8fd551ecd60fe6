// Says what the kept runs show about each test.
import ./definitions { attempt_shows, flaked_on, is_at_fault_for, is_flaky, revision_shows }
import ./failures { tests_failed_on }
import ./history { Attempt, History, Revision, Run, TestId }

// What a test did on one revision, outside the runs set aside. An extra try is a failure.
pub type Verdict =
  | flaky     // passed and failed
  | broken    // only failed
  | passing   // only passed
  | untested  // did neither

pub type Evidence { pub readonly passed: Set<TestId>, pub readonly failed: Set<TestId> }

pub fn Evidence.of(revision: Revision) -> Evidence {
  claim every test_id: TestId {
    result.passed.has(test_id) == revision_shows(revision, test_id, :passed)
  }

  claim every test_id: TestId {
    result.failed.has(test_id) == revision_shows(revision, test_id, :failed)
  }

  Evidence {
    passed: tests_passed_on(revision),
    failed: tests_failed_on(revision, :kept_runs, :with_extra_tries, :whole_history),
  }
}

pub spec fn Evidence.is_of(self, revision: Revision) -> Bool {
  every test_id: TestId {
    @passed.has(test_id) == revision_shows(revision, test_id, :passed)
      and @failed.has(test_id) == revision_shows(revision, test_id, :failed)
  }
}

pub spec fn Evidence.shows_both(self, test_id: TestId) -> Bool {
  @passed.has(test_id) and @failed.has(test_id)
}

pub fn Evidence.verdict(self, test_id: TestId) -> Verdict {
  verdict_for(@passed.has(test_id), @failed.has(test_id))
}

// Whether a run that's set aside failed a test that otherwise only passed.
pub fn Evidence.is_machine_at_fault(self, run: Run) -> Bool {
  claim every revision: Revision {
    if @is_of(revision) { result == is_at_fault_for(run, revision) }
  }

  run.results.any(found => found.outcome == :failed and @verdict(found.test_id) == :passing)
}

table verdict_for(has_passed: Bool, has_failed: Bool) -> Verdict {
  true  | true  => :flaky
  false | true  => :broken
  true  | false => :passing
  false | false => :untested
}

// This goes by the kept runs, in the whole history. An extra try is never a pass.
fn tests_passed_on(revision: Revision) -> Set<TestId> {
  claim every test_id: TestId {
    result.has(test_id) == revision_shows(revision, test_id, :passed)
  }

  var passed = Set<TestId>()
  for attempt in revision.attempts { add_passes(edit passed, attempt) }
  passed
}

fn add_passes(edit passed: Set<TestId>, attempt: Attempt) {
  claim every test_id: TestId {
    passed.has(test_id) == ((old passed).has(test_id) or attempt_shows(attempt, test_id, :passed))
  }

  for run in attempt.runs {
    if run.is_set_aside { continue }
    for found in run.results {
      if found.outcome == :passed { passed.add(found.test_id) }
    }
  }
}

// Returns the tests that have a recent flake. The pass that shows it to be one may be left out.
pub fn flaky_tests(history: History) -> Set<TestId> {
  claim every test_id: TestId { result.has(test_id) == is_flaky(history, test_id) }

  var flaky = Set<TestId>()
  for at, revision in history.revisions {
    invariant every test_id: TestId {
      flaky.has(test_id) == any done in history.revisions[..at] { flaked_on(done, test_id) }
    }

    failed = tests_failed_on(revision, :kept_runs, :with_extra_tries, :recent)
    flaky.add_all(failed.intersection(tests_passed_on(revision)))
  }

  flaky
}
