// Compares the whole analysis, from CSV or XML on, with the slow model and with itself.
import random
import ../evidence { flaky_tests }
import ../recovery
import ../suspects
import ./driver { flaky_time, read, read_both, real_charges, real_report, runs_set_aside }
import ./generators {
  Bit, CalmDay, CalmDays, DrawnRun, busy_lines, lines_of, renumbered, retried_lines, varied_lines,
  with_extra_tries,
}
import ./slow_model { Day, Line, Run, modeled_charges, modeled_report, shows }

test "groups and charges match the model" (runs: List<DrawnRun>) {
  lines = lines_of(runs)
  expect real_charges(lines) == modeled_charges(lines)
}

test "the order of the rows changes nothing" (runs: List<DrawnRun>) {
  lines = lines_of(runs)
  expect read(lines) == read(lines.reversed())
}

// Below its overview, a report depends only on the history.
test "results are the same in CSV, XML or both" (runs: List<DrawnRun>, seed: u64) {
  lines = lines_of(runs)
  expect read_both([], lines) == read_both(lines, [])

  var rng = random.new(seed), in_csv = List<Line>(), in_xml = List<Line>()
  for line in lines {
    drawn = rng.below(3)
    if drawn != 0 { in_csv.push(line) }
    if drawn != 1 { in_xml.push(line) }
  }

  expect read_both(in_csv, in_xml) == read_both(lines, [])
}

test "the whole report matches the model" (runs: List<DrawnRun>, calm_days: CalmDays) {
  lines = lines_of(runs, calm_days)
  expect real_report(lines) == modeled_report(lines)
}

test "the whole report matches the model on busy results" (seed: u64) {
  var rng = random.new(seed)
  lines = busy_lines(edit rng)
  expect real_report(lines) == modeled_report(lines)
}

test "the whole report matches the model when failed tests are retried" (seed: u64) {
  var rng = random.new(seed)
  lines = retried_lines(edit rng)
  expect real_report(lines) == modeled_report(lines)
}

test "with extra tries, the report matches the model and sets the same runs aside" (seed: u64) {
  set_time_limit(120s)
  var rng = random.new(seed)
  for plain in [busy_lines(edit rng), retried_lines(edit rng)] {
    lines = with_extra_tries(plain, edit rng)
    expect real_report(lines) == modeled_report(lines)
    expect runs_set_aside(read(lines)) == runs_set_aside(read(plain))
    expect read(lines) == read(lines.reversed())
  }
}

test "flakes that tie are shown on the first revision by name" {
  passes = lines_of([], [CalmDay { day: 1, run_count: 11, is_skipped: [false; 4] }])
  flaked = passes.filter(line => line.run.revision is 8 | 12)
  lines = passes + flaked.map(line => Line { ..line, outcome: :failed, is_extra: true })
  expect real_report(lines).has("flaked in 2 of 13 runs, up to revision r12")
  expect real_report(lines) == modeled_report(lines)
}

// Every test gets one more pass, in a build of its own, which changes no other run's standing.
test "a pass where a test failed adds nothing to its streak" (
  runs: List<DrawnRun>,
  calm_days: CalmDays,
  revision: Bit,
  day: Day,
) {
  lines = lines_of(runs, calm_days)
  history = read(lines)
  run = Run { revision, build: 2, attempt: 1, machine: 0, outcomes: [:passed; 4], days: [day; 4] }
  passes = history.test_names.map(test_name => {
    Line { run, is_kept: true, test_name, outcome: :passed, seconds: 12, day }
  })

  flaky = flaky_tests(history).keys()
  before = recovery.track_records(flaky, history)
  after = recovery.track_records(flaky, read(lines + passes))
  for test_id in flaky.filter(test_id => shows(lines, passes[test_id], :failed)) {
    expect after[test_id].passes_since == before[test_id].passes_since

    // A first pass turns a breakage into flakes, which changes the test's rate. See NOTES.md.
    if shows(lines, passes[test_id], :passed) {
      expect after[test_id].passes_needed >= before[test_id].passes_needed
    }
  }
}

test "with --since, the report matches the model and sets the same runs aside" (seed: u64) {
  set_time_limit(120s)
  var rng = random.new(seed)
  lines = varied_lines(edit rng)
  since: Day = 2 + rng.below(4)
  expect real_report(lines, since)
    == modeled_report(lines.map(line => Line { ..line, is_recent: line.day >= since }))
  expect runs_set_aside(read(lines, since)) == runs_set_aside(read(lines))
}

test "renumbering a build's later attempts changes nothing" (seed: u64) {
  set_time_limit(120s)
  var rng = random.new(seed)
  for lines in [retried_lines(edit rng), varied_lines(edit rng)] {
    spread = renumbered(lines, edit rng)
    since: Day = 2 + rng.below(4)
    expect real_report(spread) == real_report(lines)
    expect real_report(spread, since) == real_report(lines, since)
  }
}

// Below its overview, a report depends only on the history.
test "a date at or before the earliest result changes nothing" (seed: u64) {
  var rng = random.new(seed)
  lines = varied_lines(edit rng)
  earliest = lines.map(line => line.day).min() else return
  expect read(lines, 1 + rng.below(earliest)) == read(lines)
}

fn without_recovery(printed: [Text]) -> List<Text> {
  printed.map(line => {
    if line.cut_text(" (recovery takes ") is (start, some(rest)) {
      start + (rest.cut(')').1 else panic("the bracket is closed"))
    } else {
      line.trim_suffix(" - seems to have recovered")
    }
  })
}

test "if no revision crosses the date, earlier results change nothing but recovery" (seed: u64) {
  set_time_limit(120s)
  var rng = random.new(seed)
  earlier = varied_lines(edit rng).map(line => {
    Line { ..line, run: Run { ..line.run, revision: 1000 + line.run.revision }, day: 1 }
  })

  recent = varied_lines(edit rng).filter(line => line.day >= 2)
  printed = real_report(earlier + recent, 2)
  expect without_recovery(printed) == without_recovery(real_report(recent))

  whole = recovery_lines(real_report(earlier + recent))
  for name, line in recovery_lines(printed) { expect whole.get(name) == line }
}

// Each listed test's line about its streak and its recovery, by its name.
fn recovery_lines(printed: [Text]) -> Map<Text, Text> {
  var found = Map<Text, Text>()
  for at, line in printed {
    if line.contains("passes since") { found[printed[at - 2]] = line }
  }

  found
}

test "--since changes no test's streak, nor the passes that its recovery takes" (seed: u64) {
  set_time_limit(120s)
  var rng = random.new(seed)
  lines = varied_lines(edit rng)
  whole = recovery_lines(real_report(lines))
  for since in 2..=6 {
    for name, line in recovery_lines(real_report(lines, since)) { expect whole.get(name) == line }
  }
}

test "--since never blames a test or a machine that the whole report doesn't" (seed: u64) {
  var rng = random.new(seed)
  lines = varied_lines(edit rng)
  whole = read(lines)
  recent = read(lines, 2 + rng.below(4))
  expect flaky_tests(whole).has_all(flaky_tests(recent))
  expect flaky_time(recent) <= flaky_time(whole)

  broken = suspects.broken_tests(whole).map(found => found.test_id)
  expect suspects.broken_tests(recent).all(found => broken.has(found.test_id))

  faults = Map.of(suspects.suspect_machines(whole), found => (found.name, found.at_fault_count))
  for found in suspects.suspect_machines(recent) {
    expect faults.get(found.name) is some(count) and found.at_fault_count <= count
  }
}
