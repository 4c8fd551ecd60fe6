// SPEC.md's terms, written for claims. They're slow and plain, and call none of the code that
// they judge.
import ./evidence { Threshold }
import ./history { Attempt, History, Outcome, Revision, Run, TestId }

pub spec fn failed_nearly_everything(run: Run, threshold: Threshold) -> Bool {
  failures = run.results.count(found => found.outcome == :failed)
  passes = run.results.count(found => found.outcome == :passed)
  failures >= threshold.failures and 100 * failures >= threshold.percent * (failures + passes)
}

pub spec fn run_has(run: Run, test_id: TestId, outcome: Outcome) -> Bool {
  any found in run.results { found.test_id == test_id and found.outcome == outcome }
}

// This, and all that follows from it, leaves out the runs that are set aside.
pub spec fn attempt_shows(
  attempt: Attempt,
  test_id: TestId,
  outcome: Outcome,
  threshold: Threshold,
) -> Bool {
  any run in attempt.runs {
    not failed_nearly_everything(run, threshold) and run_has(run, test_id, outcome)
  }
}

pub spec fn revision_shows(
  revision: Revision,
  test_id: TestId,
  outcome: Outcome,
  threshold: Threshold,
) -> Bool {
  any attempt in revision.attempts { attempt_shows(attempt, test_id, outcome, threshold) }
}

pub spec fn is_flaky_on(revision: Revision, test_id: TestId, threshold: Threshold) -> Bool {
  revision_shows(revision, test_id, :passed, threshold)
    and revision_shows(revision, test_id, :failed, threshold)
}

pub spec fn is_flaky(history: History, test_id: TestId, threshold: Threshold) -> Bool {
  any revision in history.revisions { is_flaky_on(revision, test_id, threshold) }
}

// This includes the runs that are set aside, since their failures made the build red too.
pub spec fn failed_in(attempt: Attempt, test_id: TestId) -> Bool {
  any run in attempt.runs { run_has(run, test_id, :failed) }
}

pub spec fn run_time(run: Run) -> Int { run.results.sum(found => found.duration) }

pub spec fn rerun_time_of(attempt: Attempt) -> Int {
  if attempt.number == 1 { 0 } else { attempt.runs.sum(run => run_time(run)) }
}

pub spec fn rerun_time_on(revision: Revision) -> Int {
  revision.attempts.sum(attempt => rerun_time_of(attempt))
}

pub spec fn rerun_time(history: History) -> Int {
  history.revisions.sum(revision => rerun_time_on(revision))
}
