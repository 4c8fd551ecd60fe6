// Finds each rerun, and what made the attempt before it fail.
import ./definitions {
  failed_in, is_flaky_on, rerun_time, rerun_time_of, rerun_time_on, revision_shows, run_has,
  run_time,
}
import ./evidence { Evidence, Threshold, add_run }
import ./history { Attempt, History, Micros, Revision, TestId }

pub type OtherCause =
  | breakage  // A test failed, and never passed on this revision.
  | machine   // A run that was set aside failed tests that otherwise only passed.
  // A run was set aside, and no other shows whether its machine or the code was at fault.
  | unclear
  | unexplained  // The attempt before is missing, or no test failed in it.

pub type Cause = flaky(tests: List<TestId>) | other(OtherCause)

pub data Rerun { duration: Micros, cause: Cause }

pub fn find(history: History, threshold: Threshold) -> List<Rerun> {
  claim result.sum(rerun => rerun.duration) == rerun_time(history)

  var reruns = List<Rerun>()
  for revision in history.revisions { reruns.append(find_on(revision, threshold)) }
  reruns
}

fn find_on(revision: Revision, threshold: Threshold) -> List<Rerun> {
  claim result.sum(rerun => rerun.duration) == rerun_time_on(revision)

  evidence = Evidence.of(revision, threshold)
  var reruns = List<Rerun>()
  for at, attempt in revision.attempts {
    if attempt.number == 1 { continue }

    // Attempts are sorted by build and number, so the one before is next to it, if it's there.
    cause: Cause = if revision.attempts.get(at - 1) is some(before)
        and before.build == attempt.build
        and before.number == attempt.number - 1 {
      cause_of_failure(before, evidence)
    } else {
      :other(:unexplained)
    }

    reruns.push(Rerun { duration: duration_of(attempt), cause })
  }

  reruns
}

fn duration_of(attempt: Attempt) -> Micros {
  claim result == attempt.runs.sum(run => run_time(run))

  attempt.runs.sum(run => run.results.sum(found => found.duration))
}

fn cause_of_failure(attempt: Attempt, evidence: Evidence) -> Cause {
  // The tests that are blamed are the ones that failed.
  claim if result is :flaky(tests) {
    not tests.is_empty()
      and every test_id: TestId { tests.has(test_id) == failed_in(attempt, test_id) }
  }

  // They aren't blamed for a build that would have been red without them.
  claim if result is :flaky(_) {
    every test_id: TestId {
      if failed_in(attempt, test_id) {
        evidence.passed.has(test_id) and evidence.failed.has(test_id)
      }
    }
  }

  // But they are if every failure was a flake.
  claim result is :flaky(_) or result == :other(:unexplained) or any test_id: TestId {
    failed_in(attempt, test_id)
      and not (evidence.passed.has(test_id) and evidence.failed.has(test_id))
  }

  claim (result == :other(:unexplained))
    == every test_id: TestId { not failed_in(attempt, test_id) }

  failed = failed_tests(attempt).keys()
  if failed.is_empty() { return :other(:unexplained) }
  if failed.any(test_id => evidence.verdict(test_id) == :broken) { return :other(:breakage) }
  if failed.any(test_id => evidence.verdict(test_id) == :passing) { return :other(:machine) }
  if failed.any(test_id => evidence.verdict(test_id) == :untested) { return :other(:unclear) }
  :flaky(failed)
}

fn failed_tests(attempt: Attempt) -> Set<TestId> {
  claim every test_id: TestId { result.has(test_id) == failed_in(attempt, test_id) }

  var failed = Set<TestId>()
  for run in attempt.runs { add_run(edit failed, :failed, run) }
  failed
}
