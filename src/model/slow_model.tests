// A slow model of the report, which works on a flat list of lines. It's written from SPEC.md,
// README.md and NOTES.md. This file has no imports, so it can call none of the program's code.

pub type Outcome = passed | failed | skipped

// A day in November 2026.
pub type Day = Int where 1 <= it <= 9

pub data Run {
  revision: Int,
  build: Int,
  attempt: Int,
  machine: Int,
  outcomes: [Outcome?; 4],
  days: [Day; 4],
}

// An extra try is a line of its own, which failed.
pub data Line {
  run: Run,
  is_kept: Bool,
  test_name: Text,
  outcome: Outcome,
  seconds: Int,
  day: Day,
  is_extra: Bool = false,
  is_recent: Bool = true,
}

fn is_same_attempt(a: Run, b: Run) -> Bool {
  (a.revision, a.build, a.attempt) == (b.revision, b.build, b.attempt)
}

fn is_same_build(a: Run, b: Run) -> Bool { (a.revision, a.build) == (b.revision, b.build) }

pub fn is_same_run(a: Run, b: Run) -> Bool { is_same_attempt(a, b) and a.machine == b.machine }

// Returns the number of the latest earlier attempt that has any result, in the same build.
fn number_before(run: Run, runs: [Run]) -> Int? {
  runs
    .filter(other => is_same_build(other, run) and other.attempt < run.attempt)
    .filter(other => other.outcomes.any(outcome => outcome is not none))
    .map(other => other.attempt)
    .max()
}

fn is_own_failure(line: Line) -> Bool { line.outcome == :failed and not line.is_extra }

fn is_in_later_attempt(line: Line) -> Bool {
  line.is_recent and line.run.attempt > 1 and not line.is_extra
}

fn is_recent_extra(line: Line) -> Bool { line.is_recent and line.is_extra }

fn is_counted_failure(line: Line) -> Bool {
  line.is_recent and line.is_kept and line.outcome == :failed
}

// A run has four tests at most, so three failures are also 75% of them.
pub fn is_set_aside(run: Run, runs: [Run]) -> Bool {
  if run.outcomes.count(outcome => outcome == :failed) < 3 { return false }
  before = number_before(run, runs)
  kept_before = runs.filter(other => {
    is_same_build(other, run) and other.attempt == before and not is_set_aside(other, runs)
  })

  for number, outcome in run.outcomes {
    is_tried = outcome == :passed or outcome == :failed
    if is_tried and not kept_before.any(other => other.outcomes[number] == :failed) { return true }
  }

  false
}

pub fn shows(lines: [Line], like: Line, outcome: Outcome) -> Bool {
  lines.any(
    line => line.is_kept
      and line.outcome == outcome
      and line.test_name == like.test_name
      and line.run.revision == like.run.revision
  )
}

fn flakes_of(lines: [Line]) -> List<Line> {
  lines.filter(line => is_counted_failure(line) and shows(lines, line, :passed))
}

fn attempts_failed(flakes: [Line], name: Str) -> Set<(Int, Int, Int)> {
  of_test = flakes.filter(line => line.test_name == name)
  Set.of(of_test.map(line => (line.run.revision, line.run.build, line.run.attempt)))
}

// Returns the name of a test's group, which is its members' names.
fn group_name(flakes: [Line], name: Str) -> Text {
  names = Set.of(flakes.map(flake => flake.test_name)).keys()
  attempts = Map.of(names, other => (copy other, attempts_failed(flakes, other)))
  var members: List<Text> = [name]
  for _ in 0..4 {
    for other, failed in attempts {
      is_close = members.any(member => {
        theirs = attempts[member]
        2 * failed.intersection(theirs).size > failed.union(theirs).size
      })

      if is_close { members.push_unique(other) }
    }
  }

  members.sorted().join("+")
}

fn is_at_fault(lines: [Line], run: Run) -> Bool {
  lines.any(line => {
    is_same_run(line.run, run)
      and is_own_failure(line)
      and shows(lines, line, :passed)
      and not shows(lines, line, :failed)
  })
}

// Returns who pays for the time of one line of a later attempt.
fn payers(lines: [Line], rerun: Run) -> List<Text> {
  in_build = lines.filter(line => is_same_build(line.run, rerun))
  number = number_before(rerun, in_build.map(line => line.run))
  before = in_build.filter(line => line.run.attempt == number)
  failures = before.filter(is_own_failure)
  kinds = failures.map(line => (shows(lines, line, :passed), shows(lines, line, :failed)))
  recent = failures.filter(line => line.is_recent)
  if recent.is_empty() { return ["unexplained"] }
  if kinds.has((false, true)) { return ["breakage"] }
  if kinds.has((true, false)) { return ["machine"] }
  if kinds.has((false, false)) { return ["unclear"] }
  if before.any(line => not line.is_kept) { return ["unclear"] }
  Set.of(recent.map(line => group_name(flakes_of(lines), line.test_name))).keys()
}

fn payer_for_extra_try(lines: [Line], extra: Line) -> Text {
  if not extra.is_kept {
    return if is_at_fault(lines, extra.run) { "machine" } else { "unclear" }
  }

  if shows(lines, extra, :passed) {
    group_name(flakes_of(lines), extra.test_name)
  } else {
    "breakage"
  }
}

pub fn modeled_charges(lines: [Line]) -> Map<Text, Int> {
  var charges = Map<Text, Int>()
  flakes = flakes_of(lines)
  for flake in flakes { charges[group_name(flakes, flake.test_name)] = 0 }
  for line in lines.filter(is_in_later_attempt) {
    names = payers(lines, line.run)
    for name in names {
      charges.get_or_insert(name, 0) += line.seconds * 1_000_000 / names.size
    }
  }

  for extra in lines.filter(is_recent_extra) {
    charges.get_or_insert(payer_for_extra_try(lines, extra), 0) += extra.seconds * 1_000_000
  }

  charges
}

pub fn date(day: Day) -> Text { "2026-11-0{day}" }

fn minutes(micros: Int) -> Text {
  tenths = (micros + 3_000_000) / 6_000_000
  "{(tenths / 10).with_commas()}.{tenths % 10}"
}

fn counted(count: Int, noun: Str) -> Text { "{count} {noun}{if count == 1 { "" } else { "s" }}" }

// Of the lines that tie, this is the one on the first revision by name.
fn latest(lines: [Line]) -> Line {
  lines.min_by(line => (-line.day, "r{line.run.revision}")) else panic("there's a line")
}

// Returns who pays for each rerun.
fn payers_by_rerun(lines: [Line]) -> List<List<Text>> {
  var reruns = List<Run>()
  for line in lines.filter(is_in_later_attempt) {
    if not reruns.any(rerun => is_same_attempt(rerun, line.run)) { reruns.push(line.run) }
  }

  var all = reruns.map(rerun => payers(lines, rerun))
  for extra in lines.filter(is_recent_extra) { all.push([payer_for_extra_try(lines, extra)]) }
  all
}

const other_titles = [
  ("breakage", "Real breakages"),
  ("machine", "Failing machines"),
  ("unclear", "Machine or code, unclear"),
  ("unexplained", "No failure on record"),
]

fn is_group(payer: Str) -> Bool { payer.starts_with("t") }

fn modeled_reruns(lines: [Line]) -> List<Text> {
  reruns = payers_by_rerun(lines)
  if reruns.is_empty() { return ["There were no reruns."] }

  charges = modeled_charges(lines)
  flaky_time = charges.entry_list().sum(entry => if is_group(entry.key) { entry.value } else { 0 })
  var section: List<Text> = ["RERUNS", "Cause Reruns Minutes"]
  section.push("Flaky tests {reruns.count(names => is_group(names[0]))} {minutes(flaky_time)}")
  for (cause, title) in other_titles {
    time = charges.get(cause) else continue
    section.push("{title} {reruns.count(names => names[0] == cause)} {minutes(time)}")
  }

  seconds = lines
    .filter(line => is_recent_extra(line) or is_in_later_attempt(line))
    .sum(line => line.seconds)
  section + ["Total {reruns.size} {minutes(seconds * 1_000_000)}"]
}

// This goes by all of a test's kept lines, recent or not.
fn modeled_passes_needed(kept: [Line]) -> Int {
  flakes = kept.filter(line => line.outcome == :failed and shows(kept, line, :passed))
  last_day = latest(flakes).day
  run_count = kept.count(line => line.outcome != :skipped and line.day <= last_day)
  var needed = 20
  while needed * flakes.size < 3 * run_count { needed += 1 }
  needed
}

// Returns whether a flaky test has recovered, and its lines in the report.
fn modeled_test(lines: [Line], name: Str) -> (Bool, List<Text>) {
  kept = lines.filter(line => line.test_name == name and line.is_kept)
  flakes = flakes_of(kept)
  recent = kept.filter(line => line.is_recent)
  failures = recent.filter(line => line.outcome == :failed)
  last_flake = latest(flakes)
  run_count = recent.count(line => line.outcome != :skipped and line.day <= last_flake.day)
  since = recent.filter(line => failures.all(failure => failure.day < line.day))
  passes = since.count(line => line.outcome == :passed and not shows(kept, line, :failed))
  skip_count = since.count(line => line.outcome == :skipped)
  skips = if skip_count > 0 { "; skips since: {skip_count}" } else { "" }

  needed = modeled_passes_needed(kept)
  entry: List<Text> = [
    name,
    "flaked in {flakes.size} of {counted(run_count, "run")}, up to revision r{last_flake.run.revision}",
    "last failed {date(latest(failures).day)}; passes since: {passes} (recovery takes {needed}){skips}",
  ]
  (passes >= needed, entry)
}

fn modeled_groups(lines: [Line]) -> List<Text> {
  charges = modeled_charges(lines)
  groups =
    charges.keys().filter(name => is_group(name)).sorted_by(name => (-charges[name], name[..]))
  if groups.is_empty() { return ["No flaky tests were found."] }

  test_count = Set.of(flakes_of(lines).map(line => line.test_name)).size
  var section: List<Text> = [
    "FLAKY TESTS: {test_count} in {counted(groups.size, "group")}, the most wasteful first",
  ]
  for at, group in groups {
    tests = group.split('+').map(name => modeled_test(lines, name))
    reruns = counted(payers_by_rerun(lines).count(names => names.has(group)), "rerun")
    note = if tests.all(entry => entry.0) { " - seems to have recovered" } else { "" }
    section.push("{at + 1}. {minutes(charges[group])} minutes in {reruns}{note}")
    for (_, entry) in tests { section.extend(entry) }
  }

  section
}

fn modeled_breakages(lines: [Line]) -> List<Text> {
  failures = lines.filter(line => is_counted_failure(line) and not shows(lines, line, :passed))
  if failures.is_empty() { return ["No breakages were found."] }

  var section: List<Text> = [
    "BREAKAGES: failed on a revision and never passed there, the latest first",
    "Test Revisions Failed again Last failed On revision",
  ]
  by_test = failures.group_by(line => line.test_name).values()
  for of_test in by_test.sorted_by(of_test => (-latest(of_test).day, of_test[0].test_name[..])) {
    by_revision = of_test.group_by(line => line.run.revision).values()
    again = by_revision.count(same => same.size > 1)
    last = latest(of_test)
    section.push(
      "{last.test_name} {by_revision.size} {again} {date(last.day)} r{last.run.revision}"
    )
  }

  section
}

fn modeled_machines(lines: [Line]) -> List<Text> {
  // A run's earliest line stands for the whole run.
  aside = lines.filter(line => line.is_recent and not line.is_kept)
  firsts = aside
    .group_by(line => (line.run.revision, line.run.build, line.run.attempt, line.run.machine))
    .values()
    .filter_map(in_run => in_run.min_by(line => line.day))
  if firsts.is_empty() { return ["No runs were set aside."] }

  var machines = List<(Int, Int, Text)>()
  for machine, on_machine in firsts.group_by(line => line.run.machine) {
    at_fault = on_machine.count(first => is_at_fault(lines, first.run))
    last = latest(on_machine)
    machines.push(
      (
        -at_fault,
        -on_machine.size,
        "m{machine} {on_machine.size} {at_fault} {date(last.day)} r{last.run.revision}",
      )
    )
  }

  heading: List<Text> = [
    "RUNS SET ASIDE: failed 75% of their tests or more",
    "Machine Runs At fault Last run On revision",
  ]
  heading + machines.sorted().map(machine => machine.2)
}

pub fn modeled_report(lines: [Line]) -> List<Text> {
  modeled_reruns(lines) + modeled_groups(lines) + modeled_breakages(lines) + modeled_machines(lines)
}
