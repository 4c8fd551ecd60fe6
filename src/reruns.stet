// Finds each rerun, which is a later attempt or an extra try, and what caused it.
part proofs/reruns

import ./definitions {
  DefinedRerun, extra_time_of, extra_tries_in, extra_tries_of, is_flaky_on, later_attempts_among,
  rerun_time, rerun_time_of, rerun_time_on, reruns_in, reruns_on, run_time, time_of,
}
import ./evidence { Evidence }
import ./failures { tests_failed_in }
import ./history { Attempt, History, Micros, Result, Revision, Run, TestId, attempt_before }

pub type OtherCause =
  | breakage  // A test failed, and never passed on this revision.
  | machine   // A run that was set aside failed tests that otherwise only passed.
  // A run was set aside, and no other shows whether its machine or the code was at fault.
  | unclear
  | unexplained  // There's no attempt before, or it has no recent failure.

pub type Cause = flaky(tests: List<TestId>) | other(OtherCause)

pub data Rerun { duration: Micros, cause: Cause }

// Whether this has the time and the cause that the definitions give.
pub spec fn Rerun.describes(self, defined: DefinedRerun) -> Bool {
  @duration == defined.time() and @cause.explains(defined)
}

pub spec fn Cause.explains(self, defined: DefinedRerun) -> Bool {
  match self {
    :flaky(tests) => defined.other_cause() is none and every test_id: TestId {
      tests.has(test_id) == defined.follows_recent_failure_of(test_id)
    }
    :other(cause) => defined.other_cause() == cause
  }
}

pub spec fn describe(reruns: [Rerun], defined: [DefinedRerun]) -> Bool {
  reruns.size == defined.size and every i in 0..reruns.size { reruns[i].describes(defined[i]) }
}

pub fn find(history: History) -> List<Rerun> {
  claim describe(result, reruns_in(history.revisions))
  claim result.sum(rerun => rerun.duration) == rerun_time(history)

  var reruns = List<Rerun>()
  for revision in history.revisions { reruns.append(find_on(revision)) }
  reruns
}

fn find_on(revision: Revision) -> List<Rerun> {
  claim result.sum(rerun => rerun.duration) == rerun_time_on(revision)
  claim describe(result, reruns_on(revision))

  evidence = Evidence.of(revision)
  later_attempts(revision, evidence) + extra_tries(revision, evidence)
}

fn extra_tries(revision: Revision, evidence: Evidence) -> List<Rerun> {
  proved require evidence.is_of(revision)
  claim result.sum(rerun => rerun.duration)
    == revision.attempts.sum(attempt => extra_time_of(attempt))
  claim describe(result, revision.attempts.flat_map(attempt => extra_tries_in(attempt, revision)))

  var reruns = List<Rerun>()
  for attempt in revision.attempts {
    for run in attempt.runs { reruns.append(extra_tries_in_run(run, evidence)) }
  }

  reruns
}

fn extra_tries_in_run(run: Run, evidence: Evidence) -> List<Rerun> {
  claim result.sum(rerun => rerun.duration) == time_of(run.extra_tries)
  claim every revision: Revision {
    if evidence.is_of(revision) { describe(result, extra_tries_of(run, revision)) }
  }

  is_at_fault = run.is_set_aside and evidence.is_machine_at_fault(run)
  run.extra_tries.filter(extra => not extra.is_left_out).map(extra => {
    cause: Cause = if run.is_set_aside {
      :other(if is_at_fault { :machine } else { :unclear })
    } else if evidence.verdict(extra.test_id) == :flaky {
      :flaky([extra.test_id])
    } else {
      :other(:breakage)
    }

    Rerun { duration: extra.duration, cause }
  })
}

fn later_attempts(revision: Revision, evidence: Evidence) -> List<Rerun> {
  proved require evidence.is_of(revision)
  claim result.sum(rerun => rerun.duration)
    == revision.attempts.sum(attempt => rerun_time_of(attempt))
  claim describe(result, later_attempts_among(revision.attempts, revision))

  var reruns = List<Rerun>()
  for at, attempt in revision.attempts {
    invariant describe(reruns, later_attempts_among(revision.attempts[..at], revision))

    if attempt.number == 1 or is_left_out(attempt) { continue }
    reruns.push(Rerun {
      duration: duration_of(attempt),
      cause: cause_of_later_attempt(revision, at, evidence),
    })
  }

  reruns
}

fn is_left_out(attempt: Attempt) -> Bool {
  attempt.runs.all(run => run.results.all(found => found.is_left_out))
}

// The first cause that applies is the one that pays.
fn cause_of_later_attempt(revision: Revision, at: Size, evidence: Evidence) -> Cause {
  require at < revision.attempts.size
  proved require evidence.is_of(revision)
  spec defined = DefinedRerun { revision, kind: :later_attempt(revision.attempts[at]) }
  claim result.explains(defined)

  // Flaky tests aren't blamed for a build that would have been red without them, even by a failure
  // that's left out.
  claim if result is :flaky(tests) {
    not tests.is_empty() and every test_id: TestId {
      if defined.follows_failure_of(test_id) { is_flaky_on(revision, test_id) }
    }
  }

  before = attempt_before(revision, at) else return :other(:unexplained)
  recent = tests_failed_in(before, :all_runs, :own_outcomes, :recent).keys()
  if recent.is_empty() { return :other(:unexplained) }

  failed = tests_failed_in(before, :all_runs, :own_outcomes, :whole_history).keys()
  proof verdicts_agree(recent, failed, evidence, defined)
  if failed.any(test_id => evidence.verdict(test_id) == :broken) { return :other(:breakage) }
  if failed.any(test_id => evidence.verdict(test_id) == :passing) { return :other(:machine) }

  // A run set aside may have failed only tests that are flaky or untested on this revision. Those
  // can't show that its machine was at fault, but nor do they clear it.
  if before.runs.any(run => run.is_set_aside) { return :other(:unclear) }
  :flaky(recent)
}

fn duration_of(attempt: Attempt) -> Micros {
  claim result == attempt.runs.sum(run => run_time(run))

  attempt.runs.sum(run => run.results.sum(found => recent_duration(found)))
}

fn recent_duration(found: Result) -> Micros {
  if found.is_left_out { 0 } else { found.duration }
}
