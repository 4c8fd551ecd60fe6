// Compares the whole analysis, from CSV on, with a slow model that works on a flat list of rows.
// The model is written from SPEC.md and NOTES.md, and calls none of the program's code.
import ./collector { Collector }
import ./evidence { Threshold }
import ./history { History, Outcome }
import ./ranking { Ranking }
import ./rows

// Few values, so that generated runs often share a revision, a build or a machine.
type Bit = Int where 0 <= it <= 1
type Number = Int where 1 <= it <= 3
data DrawnRun { revision: Bit, build: Bit, attempt: Number, machine: Bit, outcomes: [Outcome?; 4] }

data Line { run: DrawnRun, test_name: Text, outcome: Outcome, seconds: Int }

// Three failures out of four set a run aside, and two out of two don't.
const strict = Threshold { percent: 75, failures: 3 }

fn is_same_attempt(a: DrawnRun, b: DrawnRun) -> Bool {
  (a.revision, a.build, a.attempt) == (b.revision, b.build, b.attempt)
}

fn is_same_run(a: DrawnRun, b: DrawnRun) -> Bool {
  is_same_attempt(a, b) and a.machine == b.machine
}

// The program refuses two results for one test in one run, so only a run's first drawing is used.
// Every duration is a multiple of 12 seconds, which up to four groups can share evenly.
fn lines_of(runs: [DrawnRun]) -> List<Line> {
  var lines = List<Line>()
  for at, run in runs {
    if runs[..at].any(other => is_same_run(run, other)) { continue }
    for number, drawn in run.outcomes {
      outcome = drawn else continue
      lines.push(Line { run, test_name: "t{number}", outcome, seconds: 12 * (lines.size + 1) })
    }
  }

  lines
}

fn is_kept(run: DrawnRun) -> Bool { run.outcomes.count(outcome => outcome == :failed) < 3 }

fn shows(lines: [Line], like: Line, outcome: Outcome) -> Bool {
  lines.any(
    line => is_kept(line.run)
      and line.outcome == outcome
      and line.test_name == like.test_name
      and line.run.revision == like.run.revision
  )
}

fn flakes_of(lines: [Line]) -> List<Line> {
  lines.filter(
    line => is_kept(line.run) and line.outcome == :failed and shows(lines, line, :passed)
  )
}

fn attempts_failed(flakes: [Line], name: Str) -> Set<(Int, Int, Int)> {
  own = flakes.filter(line => line.test_name == name)
  Set.of(own.map(line => (Int(line.run.revision), Int(line.run.build), Int(line.run.attempt))))
}

// Returns the name of a test's group, which is its members' names.
fn group_name(flakes: [Line], name: Str) -> Text {
  var members: List<Text> = [name]
  for _ in 0..4 {
    for flake in flakes {
      own = attempts_failed(flakes, flake.test_name)
      is_close = members.any(member => {
        theirs = attempts_failed(flakes, member)
        2 * own.intersection(theirs).size > own.union(theirs).size
      })

      if is_close { members.push_unique(flake.test_name) }
    }
  }

  members.sorted().join("+")
}

// Returns who pays for the time of one line of a rerun.
fn payers(lines: [Line], rerun: DrawnRun) -> List<Text> {
  failures = lines.filter(line => {
    line.outcome == :failed
      and line.run.attempt + 1 == rerun.attempt
      and (line.run.revision, line.run.build) == (rerun.revision, rerun.build)
  })

  kinds = failures.map(line => (shows(lines, line, :passed), shows(lines, line, :failed)))
  if kinds.is_empty() { return ["unexplained"] }
  if kinds.has((false, true)) { return ["breakage"] }
  if kinds.has((true, false)) { return ["machine"] }
  if kinds.has((false, false)) { return ["unclear"] }
  Set.of(failures.map(line => group_name(flakes_of(lines), line.test_name))).keys()
}

fn modeled_charges(lines: [Line]) -> Map<Text, Int> {
  var charges = Map<Text, Int>()
  flakes = flakes_of(lines)
  for flake in flakes { charges[group_name(flakes, flake.test_name)] = 0 }
  for line in lines.filter(line => line.run.attempt > 1) {
    names = payers(lines, line.run)
    for name in names {
      charges.get_or_insert(name, 0) += line.seconds * 1_000_000 / names.size
    }
  }

  charges
}

fn read(lines: [Line]) -> History {
  var text = "revision,build,attempt,machine,test,outcome,duration,started\n"
  for line in lines {
    text += "r{line.run.revision},b{line.run.build},{line.run.attempt},m{line.run.machine},"
    text += "{line.test_name},{line.outcome.name},{line.seconds},2026-11-02T12:00:00Z\n"
  }

  var collector = Collector.new()
  rows.read_into(edit collector, text)
  collector.finish()
}

fn real_charges(lines: [Line]) -> Map<Text, Int> {
  history = read(lines)
  ranking = Ranking.of(history, strict)
  var charges = Map<Text, Int>()
  for group in ranking.groups {
    charges[group.tests.map(test_id => history.test_names[test_id]).join("+")] = group.cost.time
  }

  for cause, cost in ranking.other_costs { charges[cause.name] = cost.time }
  charges
}

test "groups and charges match the model" (runs: List<DrawnRun>) {
  lines = lines_of(runs)
  expect real_charges(lines) == modeled_charges(lines)
}

test "the order of the rows changes nothing" (runs: List<DrawnRun>) {
  lines = lines_of(runs)
  expect read(lines) == read(lines.reversed())
}
