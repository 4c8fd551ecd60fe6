// SPEC.md's terms, written for claims. They're slow and plain, and call none of the code that
// they judge.
part proofs/definitions

import ./history { Attempt, History, Outcome, Result, Revision, Run, TestId }
import ./recovery { Sighting }
import ./reruns { OtherCause }
import ./set_aside { Threshold }

pub spec fn failed_nearly_everything(run: Run, threshold: Threshold) -> Bool {
  failures = run.results.count(found => found.outcome == :failed)
  passes = run.results.count(found => found.outcome == :passed)
  failures >= threshold.failures and 100 * failures >= threshold.percent * (failures + passes)
}

// Whether a test's own outcome was a failure in the attempt before, in a kept run.
pub spec fn failed_just_before(attempt: Attempt, test_id: TestId, revision: Revision) -> Bool {
  any before in revision.attempts {
    is_attempt_before(before, attempt, revision) and own_failure_in_kept_run(before, test_id)
  }
}

pub spec fn is_retry_of_failures(run: Run, attempt: Attempt, revision: Revision) -> Bool {
  every found in run.results {
    found.outcome == :skipped or failed_just_before(attempt, found.test_id, revision)
  }
}

// Whether just the right runs are set aside. Each depends only on earlier attempts, so there's just
// one way to meet this.
pub spec fn is_judged(revision: Revision, threshold: Threshold) -> Bool {
  every attempt in revision.attempts { is_attempt_judged(attempt, revision, threshold) }
}

pub spec fn is_attempt_judged(attempt: Attempt, revision: Revision, threshold: Threshold) -> Bool {
  every run in attempt.runs {
    run.is_set_aside
      == (failed_nearly_everything(run, threshold)
        and not is_retry_of_failures(run, attempt, revision))
  }
}

pub spec fn has_own_outcome(run: Run, test_id: TestId, outcome: Outcome) -> Bool {
  any found in run.results { found.test_id == test_id and found.outcome == outcome }
}

pub spec fn own_failure_in_kept_run(attempt: Attempt, test_id: TestId) -> Bool {
  any run in attempt.runs {
    not run.is_set_aside and has_own_outcome(run, test_id, :failed)
  }
}

// This includes the runs that are set aside, since their failures made the build red too.
pub spec fn own_failure_in_any_run(attempt: Attempt, test_id: TestId) -> Bool {
  any run in attempt.runs { has_own_outcome(run, test_id, :failed) }
}

pub spec fn has_recent_failure(results: [Result], test_id: TestId) -> Bool {
  any found in results {
    found.test_id == test_id and found.outcome == :failed and not found.is_left_out
  }
}

pub spec fn recent_own_failure_in_any_run(attempt: Attempt, test_id: TestId) -> Bool {
  any run in attempt.runs { has_recent_failure(run.results, test_id) }
}

// Each extra try counts as one more run in which its test failed.
pub spec fn tries_in(run: Run) -> [Result] { run.results + run.extra_tries }

pub spec fn run_shows(run: Run, test_id: TestId, outcome: Outcome) -> Bool {
  any found in tries_in(run) { found.test_id == test_id and found.outcome == outcome }
}

// What an attempt or a revision *shows* comes from its kept runs, with their extra tries.
pub spec fn attempt_shows(attempt: Attempt, test_id: TestId, outcome: Outcome) -> Bool {
  any run in attempt.runs { not run.is_set_aside and run_shows(run, test_id, outcome) }
}

pub spec fn revision_shows(revision: Revision, test_id: TestId, outcome: Outcome) -> Bool {
  any attempt in revision.attempts { attempt_shows(attempt, test_id, outcome) }
}

pub spec fn is_flaky_on(revision: Revision, test_id: TestId) -> Bool {
  revision_shows(revision, test_id, :passed) and revision_shows(revision, test_id, :failed)
}

pub spec fn revision_shows_recent_failure(revision: Revision, test_id: TestId) -> Bool {
  any attempt in revision.attempts {
    any run in attempt.runs {
      not run.is_set_aside and has_recent_failure(tries_in(run), test_id)
    }
  }
}

pub spec fn flaked_on(revision: Revision, test_id: TestId) -> Bool {
  is_flaky_on(revision, test_id) and revision_shows_recent_failure(revision, test_id)
}

pub spec fn is_flaky(history: History, test_id: TestId) -> Bool {
  any revision in history.revisions { flaked_on(revision, test_id) }
}

// Whether a test that this run failed only passed in the runs that were kept on its revision.
pub spec fn is_at_fault_for(run: Run, revision: Revision) -> Bool {
  any test_id: TestId {
    has_own_outcome(run, test_id, :failed)
      and revision_shows(revision, test_id, :passed)
      and not revision_shows(revision, test_id, :failed)
  }
}

pub spec fn time_of(results: [Result]) -> Int {
  results.sum(found => if found.is_left_out { 0 } else { found.duration })
}

// Its extra tries are no part of this.
pub spec fn run_time(run: Run) -> Int { time_of(run.results) }

pub spec fn rerun_time_of(attempt: Attempt) -> Int {
  if attempt.number == 1 { 0 } else { attempt.runs.sum(run => run_time(run)) }
}

pub spec fn extra_time_of(attempt: Attempt) -> Int {
  attempt.runs.sum(run => time_of(run.extra_tries))
}

pub spec fn rerun_time_on(revision: Revision) -> Int {
  revision.attempts.sum(attempt => rerun_time_of(attempt))
    + revision.attempts.sum(attempt => extra_time_of(attempt))
}

pub spec fn rerun_time(history: History) -> Int {
  history.revisions.sum(revision => rerun_time_on(revision))
}

// Whether `before` is the latest earlier attempt of the build, however far apart their numbers are.
pub spec fn is_attempt_before(before: Attempt, rerun: Attempt, revision: Revision) -> Bool {
  before.build == rerun.build
    and before.number < rerun.number
    and every other in revision.attempts {
      not (other.build == rerun.build and before.number < other.number < rerun.number)
    }
}

pub spec type RerunKind = later_attempt(Attempt) | extra_try(Result, Run)

// A rerun, where it stands in the history. The code's `Rerun` has only its time and its cause.
pub spec data DefinedRerun { revision: Revision, kind: RerunKind }

pub spec fn has_recent_result(attempt: Attempt) -> Bool {
  any run in attempt.runs {
    any found in run.results { not found.is_left_out }
  }
}

pub spec fn later_attempts_among(attempts: [Attempt], revision: Revision) -> [DefinedRerun] {
  attempts
    .filter(attempt => attempt.number > 1 and has_recent_result(attempt))
    .map(attempt => DefinedRerun { revision, kind: :later_attempt(attempt) })
}

pub spec fn extra_tries_of(run: Run, revision: Revision) -> [DefinedRerun] {
  run.extra_tries
    .filter(extra => not extra.is_left_out)
    .map(extra => DefinedRerun { revision, kind: :extra_try(extra, run) })
}

pub spec fn extra_tries_in(attempt: Attempt, revision: Revision) -> [DefinedRerun] {
  attempt.runs.flat_map(run => extra_tries_of(run, revision))
}

pub spec fn reruns_on(revision: Revision) -> [DefinedRerun] {
  later_attempts_among(revision.attempts, revision)
    + revision.attempts.flat_map(attempt => extra_tries_in(attempt, revision))
}

pub spec fn reruns_in(revisions: [Revision]) -> [DefinedRerun] {
  revisions.flat_map(revision => reruns_on(revision))
}

pub spec fn DefinedRerun.time(self) -> Int {
  match @kind {
    :later_attempt(attempt) => attempt.runs.sum(run => run_time(run))
    :extra_try(extra, _) => extra.duration
  }
}

// An extra try is owed to its own test alone, whatever else failed.
pub spec fn DefinedRerun.follows_failure_of(self, test_id: TestId) -> Bool {
  match @kind {
    :later_attempt(attempt) => any before in @revision.attempts {
      is_attempt_before(before, attempt, @revision) and own_failure_in_any_run(before, test_id)
    }
    :extra_try(extra, _) => extra.test_id == test_id
  }
}

pub spec fn DefinedRerun.follows_recent_failure_of(self, test_id: TestId) -> Bool {
  match @kind {
    :later_attempt(attempt) => any before in @revision.attempts {
      is_attempt_before(before, attempt, @revision)
        and recent_own_failure_in_any_run(before, test_id)
    }
    :extra_try(extra, _) => extra.test_id == test_id
  }
}

// Whether a test failed in the attempt before, whose results on this revision were of this kind.
pub spec fn DefinedRerun.follows(self, has_passed: Bool, has_failed: Bool) -> Bool {
  any test_id: TestId {
    @follows_failure_of(test_id)
      and revision_shows(@revision, test_id, :passed) == has_passed
      and revision_shows(@revision, test_id, :failed) == has_failed
  }
}

pub spec fn DefinedRerun.follows_run_set_aside(self) -> Bool {
  match @kind {
    :later_attempt(attempt) => any before in @revision.attempts {
      is_attempt_before(before, attempt, @revision) and any run in before.runs { run.is_set_aside }
    }
    :extra_try(_, run) => run.is_set_aside
  }
}

// This is none if flaky tests alone caused the rerun.
pub spec fn DefinedRerun.other_cause(self) -> OtherCause? {
  if @kind is :extra_try(extra, run) {
    if run.is_set_aside {
      return if is_at_fault_for(run, @revision) { :machine } else { :unclear }
    }

    return if is_flaky_on(@revision, extra.test_id) { none } else { :breakage }
  }

  if every test_id: TestId { not @follows_recent_failure_of(test_id) } { return :unexplained }
  if @follows(has_passed: false, has_failed: true) { return :breakage }
  if @follows(has_passed: true, has_failed: false) { return :machine }
  if @follows(has_passed: false, has_failed: false) { return :unclear }
  if @follows_run_set_aside() { :unclear } else { none }
}

pub spec fn DefinedRerun.is_caused_by(self, tests: [TestId]) -> Bool {
  @other_cause() is none and any test_id in tests { @follows_recent_failure_of(test_id) }
}

// What one of these groups owes for a rerun, rounded down to a microsecond.
pub spec fn DefinedRerun.share_for(self, tests: [TestId], groups: [List<TestId>]) -> Int {
  if not @is_caused_by(tests) { return 0 }
  @time() / max(1, groups.count(other => @is_caused_by(other)))
}

// Whether mending these tests could have helped to save a rerun: one of them failed in the attempt
// before, no run was set aside there, and nothing failed there but flaky tests. An extra try has
// to be in a kept run, and of one of these tests that's flaky on that revision.
pub spec fn DefinedRerun.could_be_saved_by(self, tests: [TestId]) -> Bool {
  (any test_id in tests { @follows_failure_of(test_id) })
    and not @follows_run_set_aside()
    and every test_id: TestId {
      if @follows_failure_of(test_id) { is_flaky_on(@revision, test_id) }
    }
}

pub spec fn kept_results(runs: [Run]) -> [Result] {
  runs.flat_map(run => if run.is_set_aside { [] } else { tries_in(run) })
}

pub spec fn kept_results_in(attempts: [Attempt]) -> [Result] {
  attempts.flat_map(attempt => kept_results(attempt.runs))
}

// One test's part in these results, which are on the revision at position `at`.
pub spec fn sightings_among(
  results: [Result],
  test_id: TestId,
  at: Size,
  is_flaky_there: Bool,
) -> [Sighting] {
  results.filter(found => found.test_id == test_id).map(found => Sighting {
    outcome: found.outcome,
    started: found.started,
    revision: at,
    is_flake: is_flaky_there and found.outcome == :failed,
    is_left_out: found.is_left_out,
  })
}

// A test's results on the first `count` revisions, outside the runs set aside.
pub spec fn sightings_before(count: Size, history: History, test_id: TestId) -> [Sighting] {
  decreases count

  revision = history.revisions.get(count - 1) else return []
  is_flaky_there = is_flaky_on(revision, test_id)
  sightings_before(count - 1, history, test_id)
    + sightings_among(kept_results_in(revision.attempts), test_id, count - 1, is_flaky_there)
}

pub spec fn sightings_of(test_id: TestId, history: History) -> [Sighting] {
  sightings_before(history.revisions.size, history, test_id)
}

// Whether this is a pass that came after each of the test's failures, and on another revision.
pub spec fn is_in_streak(seen: Sighting, sightings: [Sighting]) -> Bool {
  seen.outcome == :passed and every other in sightings {
    other.outcome != :failed or (other.started < seen.started and other.revision != seen.revision)
  }
}

pub spec fn streak_of(sightings: [Sighting]) -> Int {
  sightings.count(seen => is_in_streak(seen, sightings))
}

pub spec fn skips_since_failing(sightings: [Sighting]) -> Int {
  sightings.count(
    seen => seen.outcome == :skipped
      and every other in sightings { other.outcome != :failed or other.started < seen.started }
  )
}

pub spec fn is_recent_flake(seen: Sighting) -> Bool { seen.is_flake and not seen.is_left_out }

pub spec fn recent_runs_up_to_last_flake(sightings: [Sighting]) -> Int {
  sightings.count(
    seen => seen.outcome != :skipped
      and not seen.is_left_out
      and any other in sightings { is_recent_flake(other) and seen.started <= other.started }
  )
}

pub spec fn runs_up_to_last_flake(sightings: [Sighting]) -> Int {
  sightings.count(
    seen => seen.outcome != :skipped
      and any other in sightings { other.is_flake and seen.started <= other.started }
  )
}

// Like the streak itself, this goes by the whole history, whatever is left out.
pub spec fn is_long_enough(streak: Int, sightings: [Sighting]) -> Bool {
  streak >= 20
    and streak * sightings.count(seen => seen.is_flake) >= 3 * runs_up_to_last_flake(sightings)
}

pub spec fn is_past_flaking(test_id: TestId, history: History) -> Bool {
  sightings = sightings_of(test_id, history)
  is_long_enough(streak_of(sightings), sightings)
}

// Whether a test had this outcome at this time, outside the runs set aside.
pub spec fn revision_shows_at(
  revision: Revision,
  test_id: TestId,
  outcome: Outcome,
  started: Moment,
) -> Bool {
  any attempt in revision.attempts {
    any run in attempt.runs {
      not run.is_set_aside and any found in tries_in(run) {
        found.test_id == test_id and found.outcome == outcome and found.started == started
      }
    }
  }
}

pub spec fn shows_at(history: History, test_id: TestId, outcome: Outcome, started: Moment) -> Bool {
  any revision in history.revisions { revision_shows_at(revision, test_id, outcome, started) }
}

// Whether a test passed after every one of its failures, on a revision where it never failed.
pub spec fn passed_since_on_other_code(test_id: TestId, history: History) -> Bool {
  any revision in history.revisions {
    not revision_shows(revision, test_id, :failed) and any passed: Moment {
      revision_shows_at(revision, test_id, :passed, passed) and every failed: Moment {
        not shows_at(history, test_id, :failed, failed) or failed < passed
      }
    }
  }
}
