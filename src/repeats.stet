// A retry of just the failed tests is set aside if they all fail again. This tells such repeats
// from the runs whose machines may have failed.
import ./definitions { attempt_shows, has_suspect_run, precedes, was_failing }
import ./evidence { add_attempt }
import ./history { Attempt, Revision, TestId }

pub spec fn marks_suspects(marks: [Bool], revision: Revision) -> Bool {
  every at in 0..marks.size {
    at < revision.attempts.size and marks[at] == has_suspect_run(revision.attempts[at], revision)
  }
}

// Says of each attempt whether a run set aside failed a test that wasn't already failing.
pub fn suspect_attempts(revision: Revision) -> List<Bool> {
  claim result.size == revision.attempts.size and marks_suspects(result, revision)

  var marks = List<Bool>(), failing = Set<TestId>()
  for at, attempt in revision.attempts {
    invariant marks.size == at and marks_suspects(marks, revision)
    invariant at == revision.attempts.size or every test_id: TestId {
      failing.has(test_id) == was_failing(test_id, revision.attempts[at], revision)
    }

    marks.push(attempt.runs.any(run => {
      run.is_set_aside
        and run.results.any(found => found.outcome == :failed and not failing.has(found.test_id))
    }))

    next = revision.attempts.get(at + 1) else break
    prove every test_id: TestId { carries_over(test_id, attempt, next, revision) } by {
      neighbors_carry_over(test_id, at, revision)
    }

    if next.build == attempt.build { update(edit failing, attempt) } else { failing = Set() }
  }

  marks
}

fn update(edit failing: Set<TestId>, attempt: Attempt) {
  claim every test_id: TestId {
    failing.has(test_id) == is_failing_after(attempt, test_id, (old failing).has(test_id))
  }

  var passed = Set<TestId>()
  add_attempt(edit passed, :passed, attempt)
  for mended in passed {
    invariant every test_id: TestId {
      failing.has(test_id)
        == ((old failing).has(test_id) and (_rest.has(test_id) or not passed.has(test_id)))
    }

    _ = failing.swap_remove(mended)
  }

  add_attempt(edit failing, :failed, attempt)
}

spec fn is_failing_after(attempt: Attempt, test_id: TestId, had_failed: Bool) -> Bool {
  attempt_shows(attempt, test_id, :failed)
    or (had_failed and not attempt_shows(attempt, test_id, :passed))
}

spec fn carries_over(test_id: TestId, attempt: Attempt, next: Attempt, revision: Revision) -> Bool {
  had_failed = was_failing(test_id, attempt, revision)
  was_failing(test_id, next, revision)
    == (next.build == attempt.build and is_failing_after(attempt, test_id, had_failed))
}

proof fn neighbors_carry_over(test_id: TestId, at: Size, revision: Revision) {
  require at + 1 < revision.attempts.size
  claim carries_over(test_id, revision.attempts[at], revision.attempts[at + 1], revision)

  attempt = revision.attempts[at]
  next = revision.attempts[at + 1]
  prove every other in revision.attempts {
    precedes(other, next)
      == (next.build == attempt.build and (other == attempt or precedes(other, attempt)))
  }
}
