// Tallies the failures that weren't flakes: real breakages by test, and runs set aside by machine.
import ./evidence { Evidence }
import ./failures { for_each_failure }
import ./history { History, Revision, Run, TestId }

// `revision` is a position in the history.
pub data Occasion { started: Moment, revision: Size }

pub data BrokenTest {
  test_id: TestId,
  revision_count: Int = 0,
  repeated_count: Int = 0,  // The revisions on which it failed more than once.
  last: Occasion,
}

pub data SuspectMachine {
  name: Text,
  aside_count: Int = 0,
  at_fault_count: Int = 0,  // The runs set aside that failed a test which otherwise only passed.
  last: Occasion,
}

fn later(a: Occasion, b: Occasion) -> Occasion {
  if b.started > a.started { b } else { a }
}

// The test that failed last comes first, since it may be broken still.
pub fn broken_tests(history: History) -> List<BrokenTest> {
  var by_test = Map<TestId, BrokenTest>()
  for at, revision in history.revisions {
    for test_id, times in breakage_times(revision) {
      last = Occasion { started: times.max() else panic("a broken test has failed"), revision: at }
      edit broken = by_test.get_or_insert(test_id, BrokenTest { test_id, last })
      broken.revision_count += 1
      if times.size > 1 { broken.repeated_count += 1 }
      broken.last = later(broken.last, last)
    }
  }

  by_test.values().sorted_by(broken => (Moment.epoch() - broken.last.started, broken.test_id))
}

// Returns the times of the recent failures of each test that never passed on this revision.
fn breakage_times(revision: Revision) -> Map<TestId, List<Moment>> {
  evidence = Evidence.of(revision)
  var times = Map<TestId, List<Moment>>()
  for attempt in revision.attempts {
    for_each_failure(attempt, :kept_runs, :with_extra_tries, :recent, failure => {
      if evidence.verdict(failure.test_id) != :broken { return }
      times.get_or_insert(failure.test_id, []).push(failure.started)
    })
  }

  times
}

// The machine that was most often at fault comes first.
pub fn suspect_machines(history: History) -> List<SuspectMachine> {
  var by_name = Map<Text, SuspectMachine>()
  for at, revision in history.revisions {
    evidence = Evidence.of(revision)
    for attempt in revision.attempts {
      for run in attempt.runs {
        if not run.is_set_aside { continue }
        started = start_of(run) else continue
        last = Occasion { started, revision: at }
        edit machine =
          by_name.get_or_insert(run.machine, SuspectMachine { name: run.machine, last })
        machine.aside_count += 1
        if evidence.is_machine_at_fault(run) { machine.at_fault_count += 1 }
        machine.last = later(machine.last, last)
      }
    }
  }

  by_name.values()
    .sorted_by(machine => (-machine.at_fault_count, -machine.aside_count, machine.name[..]))
}

// Returns none if the whole run is left out.
fn start_of(run: Run) -> Moment? {
  run.results.filter(found => not found.is_left_out).map(found => found.started).min()
}
