// Gathers results that arrive in any order, and arranges them as a History.
import ./definitions { is_judged }
import ./history {
  Attempt, AttemptNumber, ExtraTry, History, Micros, Outcome, Result, Revision, Run, TestId,
}
import ./set_aside { Threshold, judge }

// One result, with the names that say where it belongs.
pub data Row {
  revision: Str,
  build: Str,
  attempt: AttemptNumber,
  machine: Str,
  test_name: Str,
  outcome: Outcome,
  duration: Micros,
  started: Moment,
  extra_tries: [Micros] = [],  // Each one's duration.
}

pub type Refusal = conflict(test_name: Text) | too_long

// `advice` says how to avoid a conflict in the format that's being read.
pub fn Refusal.message(self, advice: Str) -> Text {
  match self {
    :conflict(test_name) => "the test \"{test_name}\" already has a different result for this revision, attempt and machine. {advice}"
    :too_long => "the durations add up to more than can be counted"
  }
}

// One run's results. Few of them have extra tries, so those durations are kept apart, sorted.
data Gathered {
  results: Map<TestId, Result> = Map(),
  extra_tries: Map<TestId, List<Micros>> = Map(),
}

// Each run, by machine.
type Runs = Map<Text, Gathered>

// Each attempt's runs, by build and attempt number.
type Attempts = Map<(Text, AttemptNumber), Runs>

pub type Collector {
  since: Moment?,
  test_names: Map<Text, ()> = Map(),  // Until `finish`, a test's id is its position here.
  revisions: Map<Text, Attempts> = Map(),
  total_duration: Micros = 0,  // Since this fits in an Int, so does every later sum of durations.
  pub readonly result_count: Int = 0,
  pub readonly repeat_count: Int = 0,
  pub readonly left_out_count: Int = 0,  // These are in `result_count` too.
}

// Results that started before `since` are checked and stored like any other, but marked as left
// out.
pub fn Collector.new(since: Moment? = none) -> Collector { Collector { since } }

// An exact repeat, as from two exports that overlap, is only counted in `repeat_count`.
pub fn Collector.add(edit self, row: Row) {
  test_id = @test_names.position_or_insert(row.test_name, ())
  added = Result {
    test_id,
    outcome: row.outcome,
    is_left_out: @since is some(since) and row.started < since,
    duration: row.duration,
    started: row.started,
  }

  edit attempts = @revisions.get_or_insert(row.revision, Map())
  edit runs = attempts.get_or_insert((copy row.build, row.attempt), Map())
  edit run = runs.get_or_insert(row.machine, Gathered {})
  if run.results.get(test_id) is some(known) {
    known_tries = run.extra_tries.get(test_id) else []
    if known != added or known_tries != row.extra_tries.sorted() {
      fail Refusal.conflict(row.test_name)
    }

    @repeat_count += 1
    return
  }

  @total_duration = @total_duration.checked_add(row.duration) else fail Refusal.too_long
  for duration in row.extra_tries {
    @total_duration = @total_duration.checked_add(duration) else fail Refusal.too_long
  }

  run.results[test_id] = added
  if not row.extra_tries.is_empty() { run.extra_tries[test_id] = row.extra_tries.sorted() }
  @result_count += 1
  if added.is_left_out { @left_out_count += 1 }
}

pub fn Collector.finish(take self, threshold: Threshold) -> History {
  claim every revision in result.revisions { is_judged(revision, threshold) }

  test_names = @test_names.keys().sorted()
  var sorted_ids = List.filled(test_names.size, TestId(0))
  for test_id, name in test_names {
    sorted_ids[@test_names.position(name) else panic("the name is one of the keys")] = test_id
  }

  var revisions = List<Revision>()
  for (name, attempts) in take (take @revisions).into_list() {
    revisions.push(Revision { name, attempts: sorted_attempts(attempts, sorted_ids) })
  }

  revisions.sort_by(revision => revision.name[..])
  for edit revision in revisions { judge(edit revision, threshold) }
  History { test_names, revisions }
}

fn sorted_attempts(attempts: Attempts, sorted_ids: [TestId]) -> List<Attempt> {
  // So no results can break a Revision's rule.
  claim every i in 1..result.size {
    (result[i - 1].build[..], result[i - 1].number) < (result[i].build[..], result[i].number)
  }

  var sorted = attempts.map((key, runs) => {
    Attempt { build: key.0, number: key.1, runs: sorted_runs(runs, sorted_ids) }
  })

  sorted.sort_by(attempt => (attempt.build[..], attempt.number))
  sorted
}

fn sorted_runs(runs: Runs, sorted_ids: [TestId]) -> List<Run> {
  var sorted = runs.map((machine, run) => {
    var results =
      run.results.map((test_id, found) => Result { ..found, test_id: sorted_ids[test_id] })
    results.sort_by_int(found => found.test_id)
    Run { machine, results, extra_tries: sorted_extra_tries(run, sorted_ids) }
  })

  sorted.sort_by(run => run.machine[..])
  sorted
}

fn sorted_extra_tries(run: Gathered, sorted_ids: [TestId]) -> List<ExtraTry> {
  var sorted = List<ExtraTry>()
  for test_id, durations in run.extra_tries {
    own = run.results[test_id]
    for duration in durations {
      sorted.push(Result { ..own, test_id: sorted_ids[test_id], outcome: :failed, duration })
    }
  }

  sorted.sort_by_int(extra => extra.test_id)
  sorted
}
