// Decides which runs are set aside. The others are kept, and only they say anything of the tests.
part proofs/set_aside

import ./definitions { failed_just_before, failed_nearly_everything, is_attempt_judged, is_judged }
import ./failures { tests_failed_in }
import ./history { Attempt, Revision, Run, TestId, attempt_before }
import ./numbers { AtLeastOne, Percent }

// How much a run has to fail before it's set aside: this share of its tests, and this many.
pub data Threshold { percent: Percent, failures: AtLeastOne }

// Sets aside the runs that failed nearly everything, unless they only retried failed tests, which
// are likely to fail again on a healthy machine. Each attempt is judged after the one before it.
pub fn judge(edit revision: Revision, threshold: Threshold) {
  claim is_judged(revision, threshold)
  claim has_same_results(revision, old revision)

  for at in 0..revision.attempts.size {
    invariant has_same_results(revision, old revision)
    invariant every done in 0..at {
      is_attempt_judged(revision.attempts[done], revision, threshold)
    }

    failed_before = match attempt_before(revision, at) {
      some(before) => tests_failed_in(before, :kept_runs, :own_outcomes, :whole_history)
      none => Set<TestId>()
    }

    prove every test_id: TestId {
      failed_before.has(test_id) == failed_just_before(revision.attempts[at], test_id, revision)
    }

    spec unjudged = revision
    judge_runs(edit revision.attempts[at].runs, failed_before, threshold)
    proof earlier_failures_stand(unjudged, revision, at)
  }
}

// Extra tries never change which runs are set aside.
pub proof fn extra_tries_set_nothing_aside(
  revision: Revision,
  other: Revision,
  threshold: Threshold,
) {
  require has_same_own_results(revision, other)
  require is_judged(revision, threshold), is_judged(other, threshold)
  claim every at, attempt in revision.attempts { sets_same_aside(attempt, other.attempts[at]) }

  first_attempts_agree(revision.attempts.size, revision, other, threshold)
}

spec fn sets_same_aside(attempt: Attempt, other: Attempt) -> Bool {
  attempt.runs.size == other.runs.size
    and every at, run in attempt.runs { run.is_set_aside == other.runs[at].is_set_aside }
}

// These may differ in their extra tries, and in which runs are set aside.
spec fn has_same_own_results(revision: Revision, other: Revision) -> Bool {
  revision.attempts.size == other.attempts.size
    and every at, attempt in revision.attempts { is_same_attempt(attempt, other.attempts[at]) }
}

spec fn is_same_attempt(attempt: Attempt, other: Attempt) -> Bool {
  attempt.build == other.build
    and attempt.number == other.number
    and attempt.runs.size == other.runs.size
    and every at, run in attempt.runs { run.results == other.runs[at].results }
}

fn judge_runs(edit runs: [Run], failed_before: Set<TestId>, threshold: Threshold) {
  claim every run in runs {
    run.is_set_aside
      == (failed_nearly_everything(run, threshold) and not is_retry_of(failed_before, run))
  }

  claim are_same_runs(runs, old runs)

  for edit run in runs {
    run.is_set_aside = threshold.is_met_by(run) and not is_retry_of(failed_before, run)
  }
}

fn is_retry_of(failed_before: Set<TestId>, run: Run) -> Bool {
  run.results.all(found => found.outcome == :skipped or failed_before.has(found.test_id))
}

// Whether these differ only in which runs are set aside.
spec fn has_same_results(revision: Revision, other: Revision) -> Bool {
  revision.name == other.name
    and revision.attempts.size == other.attempts.size
    and every at, attempt in revision.attempts {
      attempt.build == other.attempts[at].build
        and attempt.number == other.attempts[at].number
        and are_same_runs(attempt.runs, other.attempts[at].runs)
    }
}

spec fn are_same_runs(runs: [Run], others: [Run]) -> Bool {
  runs.size == others.size and every at, run in runs {
    run.machine == others[at].machine
      and run.results == others[at].results
      and run.extra_tries == others[at].extra_tries
  }
}

fn Threshold.is_met_by(self, run: Run) -> Bool {
  claim result == failed_nearly_everything(run, self)

  failures = run.results.count(found => found.outcome == :failed)
  if failures < @failures { return false }
  passes = run.results.count(found => found.outcome == :passed)
  failures * (100 - @percent) >= passes * @percent
}
