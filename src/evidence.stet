// Decides which runs can be believed, and what they show about each test.
import ./definitions {
  attempt_shows, failed_nearly_everything, is_flaky, is_flaky_on, revision_shows, run_has,
}
import ./history { Attempt, History, Outcome, Result, Revision, Run, TestId }

pub type Percent = Int where 1 <= it <= 100
pub type AtLeastOne = Int where 1 <= it

// How much a run has to fail before it's set aside: this share of its tests, and this many.
pub data Threshold { percent: Percent, failures: AtLeastOne }

pub fn Threshold.sets_aside(self, run: Run) -> Bool {
  claim result == failed_nearly_everything(run, self)

  failures = run.results.count(found => found.outcome == :failed)
  if failures < @failures { return false }
  passes = run.results.count(found => found.outcome == :passed)
  failures * (100 - @percent) >= passes * @percent
}

// What a test did on one revision, outside the runs set aside.
pub type Verdict =
  | flaky     // passed and failed
  | broken    // only failed
  | passing   // only passed
  | untested  // did neither

pub type Evidence { pub readonly passed: Set<TestId>, pub readonly failed: Set<TestId> }

pub fn Evidence.of(revision: Revision, threshold: Threshold) -> Evidence {
  claim every test_id: TestId {
    result.passed.has(test_id) == revision_shows(revision, test_id, :passed, threshold)
  }

  claim every test_id: TestId {
    result.failed.has(test_id) == revision_shows(revision, test_id, :failed, threshold)
  }

  Evidence {
    passed: tests_with(:passed, revision, threshold),
    failed: tests_with(:failed, revision, threshold),
  }
}

pub spec fn Evidence.is_of(self, revision: Revision, threshold: Threshold) -> Bool {
  every test_id: TestId {
    @passed.has(test_id) == revision_shows(revision, test_id, :passed, threshold)
      and @failed.has(test_id) == revision_shows(revision, test_id, :failed, threshold)
  }
}

pub spec fn Evidence.shows_both(self, test_id: TestId) -> Bool {
  @passed.has(test_id) and @failed.has(test_id)
}

pub fn Evidence.verdict(self, test_id: TestId) -> Verdict {
  verdict_for(@passed.has(test_id), @failed.has(test_id))
}

// A flake is a failure of a test that also passed on this revision.
pub fn Evidence.is_flake(self, found: Result) -> Bool {
  found.outcome == :failed and @verdict(found.test_id) == :flaky
}

table verdict_for(has_passed: Bool, has_failed: Bool) -> Verdict {
  true  | true  => :flaky
  false | true  => :broken
  true  | false => :passing
  false | false => :untested
}

fn tests_with(outcome: Outcome, revision: Revision, threshold: Threshold) -> Set<TestId> {
  claim every test_id: TestId {
    result.has(test_id) == revision_shows(revision, test_id, outcome, threshold)
  }

  var tests = Set<TestId>()
  for attempt in revision.attempts { add_attempt(edit tests, outcome, attempt, threshold) }
  tests
}

pub fn add_attempt(
  edit tests: Set<TestId>,
  outcome: Outcome,
  attempt: Attempt,
  threshold: Threshold,
) {
  claim every test_id: TestId {
    tests.has(test_id)
      == ((old tests).has(test_id) or attempt_shows(attempt, test_id, outcome, threshold))
  }

  for run in attempt.runs {
    if not threshold.sets_aside(run) { add_run(edit tests, outcome, run) }
  }
}

pub fn add_run(edit tests: Set<TestId>, outcome: Outcome, run: Run) {
  claim every test_id: TestId {
    tests.has(test_id) == ((old tests).has(test_id) or run_has(run, test_id, outcome))
  }

  for found in run.results {
    if found.outcome == outcome { tests.add(found.test_id) }
  }
}

pub fn flaky_tests(history: History, threshold: Threshold) -> Set<TestId> {
  claim every test_id: TestId { result.has(test_id) == is_flaky(history, test_id, threshold) }

  var flaky = Set<TestId>()
  for at, revision in history.revisions {
    invariant every test_id: TestId {
      flaky.has(test_id)
        == any done in history.revisions[..at] { is_flaky_on(done, test_id, threshold) }
    }

    evidence = Evidence.of(revision, threshold)
    flaky.add_all(evidence.failed.intersection(evidence.passed))
  }

  flaky
}
