// The test results, arranged by revision, attempt and machine.
import ./definitions { is_attempt_before }

// A position in `History.test_names`.
pub type TestId = Size

// Time is counted in whole microseconds, so that it can be shared out and added up exactly.
pub type Micros = Int where 0 <= it

pub type AttemptNumber = Int where 1 <= it
pub type Outcome = passed | failed | skipped

// A result is *left out* if it started before the date of --since, and otherwise it's *recent*. One
// that's left out adds to no figure in the report but the passes that recovery takes. It's still
// evidence of what its run and its revision did, or a cut through them would shift the blame.
pub data Result {
  test_id: TestId,
  outcome: Outcome,
  is_left_out: Bool = false,
  duration: Micros,
  started: Moment,
}

// Which results a figure goes by. Without --since, these are the same.
pub type Period = recent | whole_history

pub fn Period.covers(self, is_left_out: Bool) -> Bool { self == :whole_history or not is_left_out }

// A further try at a test inside its run. It says nothing of what the run failed.
pub type ExtraTry = Result where it.outcome == :failed

// What one machine did in one attempt. If it's set aside, its results say nothing of the tests.
pub data Run {
  machine: Text,
  results: List<Result>,
  extra_tries: List<ExtraTry> = [],
  is_set_aside: Bool = false,
}

// One try at a build. It has several runs if the tests were spread over several machines.
pub data Attempt { build: Text, number: AttemptNumber, runs: List<Run> }

// Attempts are in order of build and number, with no repeats. That's how a rerun finds the attempt
// before it.
pub data Revision { name: Text, attempts: List<Attempt> }
  where every i in 1..attempts.size {
    (attempts[i - 1].build[..], attempts[i - 1].number)
      < (attempts[i].build[..], attempts[i].number)
  }

// Everything is sorted by name, so that a report doesn't depend on the order of files or rows.
pub data History { test_names: List<Text>, revisions: List<Revision> }

// Returns the build's latest earlier attempt. Attempts are sorted by build and number, so it's next
// to this one, if there is one.
pub fn attempt_before(revision: Revision, at: Size) -> read Attempt? {
  require at < revision.attempts.size
  claim if result is some(before) {
    revision.attempts.has(before) and is_attempt_before(before, revision.attempts[at], revision)
  }

  claim every other in revision.attempts {
    if is_attempt_before(other, revision.attempts[at], revision) {
      result is some(before) and before == other
    }
  }

  // No rerun loses its cause while an earlier attempt of its build is on record.
  claim result is not none or every other in revision.attempts {
    other.build != revision.attempts[at].build or other.number >= revision.attempts[at].number
  }

  before = try revision.attempts.get(at - 1)
  if before.build == revision.attempts[at].build { before } else { none }
}
