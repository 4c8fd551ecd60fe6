// Shows that a test's sightings hold all its results, so that recovery overlooks no failure.
part of definitions

pub proof fn recovery_follows_every_failure(test_id: TestId, history: History) {
  require is_past_flaking(test_id, history)
  claim passed_since_on_other_code(test_id, history)

  sightings = sightings_of(test_id, history)
  prove every at: Size {
    every outcome: Outcome {
      every started: Moment {
        is_sighted(sightings, at, outcome, started)
          == (at < history.revisions.size
            and revision_shows_at(history.revisions[at], test_id, outcome, started))
      }
    }
  } by {
    sightings_are_results(history.revisions.size, history, test_id, at, outcome, started)
  }

  // Any pass in the streak will do, since every failure is before it and on another revision.
  prove any seen in sightings { is_in_streak(seen, sightings) }
  pass = sightings.first_where(seen => is_in_streak(seen, sightings)) else return
  prove is_sighted(sightings, pass.revision, :passed, pass.started)
  prove every at in 0..history.revisions.size {
    every failed: Moment {
      if revision_shows_at(history.revisions[at], test_id, :failed, failed) {
        is_sighted(sightings, at, :failed, failed) and failed < pass.started and at != pass.revision
      }
    }
  }

  failure_has_a_time(history.revisions[pass.revision], test_id)
}

proof fn failure_has_a_time(revision: Revision, test_id: TestId) {
  claim if revision_shows(revision, test_id, :failed) {
    any started: Moment { revision_shows_at(revision, test_id, :failed, started) }
  }

  attempt = revision.attempts.first_where(each => attempt_shows(each, test_id, :failed)) else return
  run = attempt.runs.first_where(
    each => not each.is_set_aside and run_shows(each, test_id, :failed)
  ) else return
  found = tries_in(run).first_where(each => each.test_id == test_id and each.outcome == :failed)
    else return
  prove revision_shows_at(revision, test_id, :failed, found.started)
}

spec fn is_sighted(sightings: [Sighting], at: Size, outcome: Outcome, started: Moment) -> Bool {
  any seen in sightings {
    seen.revision == at and seen.outcome == outcome and seen.started == started
  }
}

proof fn sightings_are_results(
  count: Size,
  history: History,
  test_id: TestId,
  at: Size,
  outcome: Outcome,
  started: Moment,
) {
  require count <= history.revisions.size
  claim is_sighted(sightings_before(count, history, test_id), at, outcome, started)
    == (at < count and revision_shows_at(history.revisions[at], test_id, outcome, started))

  decreases count

  if count > 0 {
    revision = history.revisions[count - 1]
    sightings_are_results(count - 1, history, test_id, at, outcome, started)
    one_revision(revision, count - 1, is_flaky_on(revision, test_id), test_id, outcome, started)
  }
}

proof fn one_revision(
  revision: Revision,
  at: Size,
  is_flaky_there: Bool,
  test_id: TestId,
  outcome: Outcome,
  started: Moment,
) {
  claim is_sighted(
    sightings_among(kept_results_in(revision.attempts), test_id, at, is_flaky_there),
    at,
    outcome,
    started,
  ) == revision_shows_at(revision, test_id, outcome, started)

  kept_in_attempts(
    revision.attempts,
    found => found.test_id == test_id and found.outcome == outcome and found.started == started,
  )
}

proof fn kept_in_attempts(attempts: [Attempt], f: fn(Result) -> Bool) {
  claim kept_results_in(attempts).any(f) == any attempt in attempts {
    any run in attempt.runs { not run.is_set_aside and tries_in(run).any(f) }
  }

  if attempts.last() is some(last) { kept_in_attempts(attempts[..attempts.size - 1], f) }
}
