// Follows each flaky test through time, to see whether it seems to have recovered.
import ./evidence { AtLeastOne, Evidence, Threshold }
import ./history { History, Outcome, TestId }

// However often a test used to flake, it needs this many passes in a row.
const min_passes = 20

// It also has to last this many times as long as it used to between flakes. A test that hasn't
// changed does that by luck about one time in twenty.
const quiet_factor = 3

// One result of a test, outside the runs set aside. `revision` is a position in the history.
data Sighting { outcome: Outcome, started: Moment, revision: Size, is_flake: Bool }

pub data TrackRecord {
  flake_count: AtLeastOne,
  run_count: Int,  // Its passes and failures, up to its last flake.
  last_flaky_revision: Size,
  last_failure: Moment,  // This may be a real breakage, which ends a streak of passes too.
  passes_since: Int,
  skips_since: Int,
}

pub fn TrackRecord.passes_needed(self) -> Int {
  max(min_passes, (quiet_factor * @run_count).ceil_div(@flake_count))
}

pub fn seems_recovered(tests: [TestId], records: Map<TestId, TrackRecord>) -> Bool {
  // One test that has hardly passed since it failed keeps its whole group from recovering.
  claim if result {
    every test_id in tests { records[test_id].passes_since >= 20 }
  }

  tests.all(test_id => records[test_id].passes_since >= records[test_id].passes_needed())
}

// Returns a record for each of these tests, which have to be flaky.
pub fn track_records(
  flaky: [TestId],
  history: History,
  threshold: Threshold,
) -> Map<TestId, TrackRecord> {
  var sightings = Map.of(flaky, test_id => (test_id, List<Sighting>()))
  for at, revision in history.revisions {
    evidence = Evidence.of(revision, threshold)
    for attempt in revision.attempts {
      for run in attempt.runs {
        if threshold.sets_aside(run) { continue }
        for found in run.results {
          edit seen = sightings.get(found.test_id) else continue
          is_flake = evidence.is_flake(found)
          seen.push(Sighting {
            outcome: found.outcome,
            started: found.started,
            revision: at,
            is_flake,
          })
        }
      }
    }
  }

  Map.of(flaky, test_id => (test_id, track_record(sightings[test_id])))
}

fn track_record(sightings: [Sighting]) -> TrackRecord {
  // Only passes count toward recovery, and only those that started after every failure.
  claim result.passes_since
    == sightings.count(seen => seen.outcome == :passed and seen.started > result.last_failure)
  claim every seen in sightings {
    seen.outcome != :failed or seen.started <= result.last_failure
  }

  flakes = sightings.filter(seen => seen.is_flake)
  last_flake = flakes.max_by(seen => seen.started) else panic("a flaky test has flaked")
  failures = sightings.filter(seen => seen.outcome == :failed)
  last_failure = (failures.max_by(seen => seen.started) else panic("a flake is a failure")).started
  TrackRecord {
    flake_count: flakes.size,
    run_count: sightings.count(
      seen => seen.outcome != :skipped and seen.started <= last_flake.started
    ),
    last_flaky_revision: last_flake.revision,
    last_failure,
    passes_since: sightings.count(seen => seen.outcome == :passed and seen.started > last_failure),
    skips_since: sightings.count(seen => seen.outcome == :skipped and seen.started > last_failure),
  }
}
