// Follows each flaky test through time, to see whether it seems to have recovered.
import ./definitions {
  is_in_streak, is_long_enough, is_past_flaking, is_recent_flake, kept_results, kept_results_in,
  recent_runs_up_to_last_flake, runs_up_to_last_flake, sightings_among, sightings_before,
  sightings_of, skips_since_failing, streak_of,
}
import ./evidence { Evidence }
import ./history { Attempt, History, Outcome, Period, Result, Run, TestId }
import ./numbers { AtLeastOne }

// However often a test used to flake, it needs this many passes in a row.
const min_passes = 20

// It also has to last this many times as long as it used to between flakes. A test that hasn't
// changed does that by luck about one time in twenty.
const quiet_factor = 3

// One result or extra try of a test, outside the runs set aside. `revision` is a position in the
// history. Those that are left out are here too, since recovery goes by the whole history.
pub data Sighting {
  outcome: Outcome,
  started: Moment,
  revision: Size,
  is_flake: Bool,
  is_left_out: Bool = false,
}

pub type PassesNeeded = Int where min_passes <= it

// The counts of flakes and runs are of the recent ones.
pub data TrackRecord {
  flake_count: AtLeastOne,
  run_count: Int,  // Its passes and failures, up to its last flake.
  last_flaky_revision: Size,
  last_failure: Moment,  // This may be a real breakage, which ends a streak of passes too.
  passes_since: Int,     // Only those on revisions where it never failed.
  passes_needed: PassesNeeded,
  skips_since: Int,
}

// Whether every figure is the one that these results give.
pub spec fn TrackRecord.sums_up(self, sightings: [Sighting]) -> Bool {
  @flake_count == sightings.count(seen => is_recent_flake(seen))
    and @run_count == recent_runs_up_to_last_flake(sightings)
    and @passes_since == streak_of(sightings)
    and is_long_enough(@passes_needed, sightings)
    and not is_long_enough(@passes_needed - 1, sightings)
    and @skips_since == skips_since_failing(sightings)
    and is_last_failure(@last_failure, sightings)
    and any last in sightings {
      is_last_recent_flake(last, sightings) and last.revision == @last_flaky_revision
    }
}

spec fn is_last_recent_flake(last: Sighting, sightings: [Sighting]) -> Bool {
  sightings.has(last)
    and is_recent_flake(last)
    and every seen in sightings { not is_recent_flake(seen) or seen.started <= last.started }
}

spec fn is_last_failure(started: Moment, sightings: [Sighting]) -> Bool {
  (any seen in sightings { seen.outcome == :failed and seen.started == started })
    and every seen in sightings { seen.outcome != :failed or seen.started <= started }
}

pub spec fn are_records_of(
  tests: [TestId],
  records: Map<TestId, TrackRecord>,
  history: History,
) -> Bool {
  every test_id in tests {
    records.has(test_id) and records[test_id].sums_up(sightings_of(test_id, history))
  }
}

pub fn seems_recovered(tests: [TestId], records: Map<TestId, TrackRecord>) -> Bool {
  // One test that has hardly passed since it failed keeps its whole group from recovering.
  claim if result {
    every test_id in tests { records[test_id].passes_since >= 20 }
  }

  claim every history: History {
    if are_records_of(tests, records, history) {
      result == every test_id in tests { is_past_flaking(test_id, history) }
    }
  }

  tests.all(test_id => records[test_id].passes_since >= records[test_id].passes_needed)
}

// Returns a record for each of these tests, which have to be flaky.
pub fn track_records(flaky: [TestId], history: History) -> Map<TestId, TrackRecord> {
  claim are_records_of(flaky, result, history)

  var sightings = Map.of(flaky, test_id => (test_id, List<Sighting>()))
  for at, revision in history.revisions {
    invariant every test_id in flaky {
      sightings.has(test_id) and sightings[test_id] == sightings_before(at, history, test_id)
    }

    add_attempts(edit sightings, revision.attempts, at, Evidence.of(revision))
  }

  records_from(flaky, sightings)
}

fn records_from(tests: [TestId], sightings: Sightings) -> Map<TestId, TrackRecord> {
  claim every test_id in tests {
    result.has(test_id) and sightings.has(test_id) and result[test_id].sums_up(sightings[test_id])
  }

  Map.of(tests, test_id => (test_id, track_record(sightings[test_id])))
}

// The sightings of the tests that are being followed.
type Sightings = Map<TestId, List<Sighting>>

// Whether each test's list has grown by just its part in these results.
spec fn gained(
  before: Sightings,
  after: Sightings,
  results: [Result],
  at: Size,
  evidence: Evidence,
) -> Bool {
  every test_id, earlier in before {
    added = sightings_among(results, test_id, at, evidence.shows_both(test_id))
    after.get(test_id) is some(seen) and seen == earlier + added
  }
}

fn add_attempts(edit sightings: Sightings, attempts: [Attempt], at: Size, evidence: Evidence) {
  claim gained(old sightings, sightings, kept_results_in(attempts), at, evidence)

  for done, attempt in attempts {
    invariant gained(old sightings, sightings, kept_results_in(attempts[..done]), at, evidence)

    add_runs(edit sightings, attempt.runs, at, evidence)
  }
}

fn add_runs(edit sightings: Sightings, runs: [Run], at: Size, evidence: Evidence) {
  claim gained(old sightings, sightings, kept_results(runs), at, evidence)

  for done, run in runs {
    invariant gained(old sightings, sightings, kept_results(runs[..done]), at, evidence)

    if run.is_set_aside { continue }
    add_results(edit sightings, run.results, at, evidence)
    add_results(edit sightings, run.extra_tries, at, evidence)
  }
}

fn add_results(edit sightings: Sightings, results: [Result], at: Size, evidence: Evidence) {
  claim gained(old sightings, sightings, results, at, evidence)

  for done, found in results {
    invariant gained(old sightings, sightings, results[..done], at, evidence)

    edit seen = sightings.get(found.test_id) else continue
    seen.push(Sighting {
      outcome: found.outcome,
      started: found.started,
      revision: at,
      is_flake: found.outcome == :failed and evidence.verdict(found.test_id) == :flaky,
      is_left_out: found.is_left_out,
    })
  }
}

fn track_record(sightings: [Sighting]) -> TrackRecord {
  claim result.sums_up(sightings)

  recent = flaking_in(:recent, sightings)
  failures = sightings.filter(seen => seen.outcome == :failed)
  last_failure = (failures.max_by(seen => seen.started) else panic("a flake is a failure")).started
  TrackRecord {
    flake_count: recent.flake_count,
    run_count: recent.run_count,
    last_flaky_revision: recent.last_flake.revision,
    last_failure,
    passes_since: streak_since(last_failure, sightings),
    passes_needed: passes_to_recover(sightings),
    skips_since: sightings.count(seen => seen.outcome == :skipped and seen.started > last_failure),
  }
}

// What's left out counts here, or a rare flake would look frequent, and soon seem mended.
fn passes_to_recover(sightings: [Sighting]) -> PassesNeeded {
  claim every streak: Int { (streak >= result) == is_long_enough(streak, sightings) }

  whole = flaking_in(:whole_history, sightings)
  max(min_passes, (quiet_factor * whole.run_count).ceil_div(whole.flake_count))
}

// How often a test flaked. `run_count` is its passes and failures, up to its last flake.
data Flaking { flake_count: AtLeastOne, run_count: Int, last_flake: Sighting }

fn flaking_in(period: Period, sightings: [Sighting]) -> Flaking {
  claim match period {
    :recent => result.flake_count == sightings.count(seen => is_recent_flake(seen))
      and result.run_count == recent_runs_up_to_last_flake(sightings)
      and is_last_recent_flake(result.last_flake, sightings)
    :whole_history => result.flake_count == sightings.count(seen => seen.is_flake)
      and result.run_count == runs_up_to_last_flake(sightings)
  }

  flakes = sightings.filter(seen => seen.is_flake and period.covers(seen.is_left_out))
  last_flake = flakes.max_by(seen => seen.started) else panic("a flaky test has flaked")
  run_count = sightings.count(seen => {
    seen.outcome != :skipped
      and period.covers(seen.is_left_out)
      and seen.started <= last_flake.started
  })

  Flaking { flake_count: flakes.size, run_count, last_flake }
}

// A pass on a revision where the test also failed doesn't show that anything was mended.
fn streak_since(last_failure: Moment, sightings: [Sighting]) -> Int {
  proved require is_last_failure(last_failure, sightings)
  claim result == streak_of(sightings)

  failed_on = revisions_failed(sightings)
  prove every seen in sightings {
    is_in_streak(seen, sightings)
      == (seen.outcome == :passed
        and seen.started > last_failure
        and not failed_on.has(seen.revision))
  }

  sightings.count(seen => {
    seen.outcome == :passed and seen.started > last_failure and not failed_on.has(seen.revision)
  })
}

fn revisions_failed(sightings: [Sighting]) -> Set<Size> {
  claim every at: Size {
    result.has(at) == any seen in sightings { seen.outcome == :failed and seen.revision == at }
  }

  Set.of(sightings.filter(seen => seen.outcome == :failed).map(seen => seen.revision))
}
