// Writes the slow model's lines as CSV or XML, and runs the real program's code on them.
import time
import ../collector { Collector }
import ../history { History }
import ../junit
import ../layout { Layout }
import ../ranking { Ranking }
import ../report
import ../rows
import ../set_aside { Threshold }
import ./slow_model { Day, Line, Outcome, Run, date }

// Three failures out of four set a run aside, and two out of two don't.
const strict = Threshold { percent: 75, failures: 3 }

fn csv_of(lines: [Line]) -> Text {
  var text = "revision,build,attempt,machine,test,outcome,duration,started\n"
  for line in lines {
    text += "r{line.run.revision},b{line.run.build},{line.run.attempt},m{line.run.machine},"
    text += "{line.test_name},{line.outcome.name},{line.seconds},{date(line.day)}T12:00:00Z\n"
  }

  text
}

fn midnight_on(day: Day) -> Moment { time.Date { year: 2026, month: 11, day }.start_of_day() }

fn folder_of(run: Run) -> Text { "r{run.revision}/b{run.build}/{run.attempt}/m{run.machine}" }

// The ways to write an outcome, as a testcase's attributes and its child.
fn spellings(outcome: Outcome) -> List<(Text, Text)> {
  match outcome {
    :passed => [("", ""), ("status='run' result='completed'", "")]
    :failed => [("", "<failure/>"), ("status='notrun'", "<error/>")]
    :skipped => [("", "<skipped/>"), ("status='Disabled'", ""), ("result='suppressed'", "")]
  }
}

fn testcase_of(line: Line, extra_tries: [Line]) -> Text {
  // Lines mostly differ in their durations, so this takes each spelling in turn.
  choices = spellings(line.outcome)
  (marks, child) = choices[line.seconds / 12 % choices.size]

  tries = extra_tries.filter(extra => extra.test_name == line.test_name).map(extra => {
    if extra.seconds == line.seconds {
      "<flakyFailure/>"
    } else {
      "<rerunError time='{extra.seconds}'/>"
    }
  })

  "<testcase name='{line.test_name}' time='{line.seconds}' timestamp='{date(line.day)}T12:00:00'"
    + " {marks}>{child}{tries.join("")}</testcase>"
}

pub fn read_both(in_csv: [Line], in_xml: [Line], since: Day? = none) -> History {
  var collector = Collector.new(since.map(day => midnight_on(day)))
  rows.read_into(edit collector, csv_of(in_csv))
  pattern = Layout.parse(`{revision}/{build}/{attempt}/{machine}`)
  for folder, in_run in in_xml.group_by(line => folder_of(line.run)) {
    extra_tries = in_run.filter(line => line.is_extra)
    cases = in_run.filter(line => not line.is_extra).map(line => testcase_of(line, extra_tries))
    text = "<testsuite>{cases.join("")}</testsuite>"
    junit.read_into(edit collector, text, pattern.place_of("{folder}/r.xml"))
  }

  collector.finish(strict)
}

// Only XML can hold extra tries.
pub fn read(lines: [Line], since: Day? = none) -> History {
  if lines.any(line => line.is_extra) {
    read_both([], lines, since)
  } else {
    read_both(lines, [], since)
  }
}

pub fn real_charges(lines: [Line]) -> Map<Text, Int> {
  history = read(lines)
  ranking = Ranking.of(history)
  var charges = Map<Text, Int>()
  for group in ranking.groups {
    charges[group.tests.map(test_id => history.test_names[test_id]).join("+")] = group.cost.time
  }

  for cause, cost in ranking.other_costs { charges[cause.name] = cost.time }
  charges
}

// The report's lines after the overview, without their padding.
pub fn real_report(lines: [Line], since: Day? = none) -> List<Text> {
  sources = report.Sources { file_count: 1, ignored_count: 0, result_count: 1, repeat_count: 0 }
  text = report.render(sources, read(lines, since), strict, 20)
  text.lines().filter(line => line != "").map(line => line.words().list().join(" ")).split_off(1)
}

pub fn runs_set_aside(history: History) -> List<Bool> {
  attempts = history.revisions.flat_map(revision => revision.attempts)
  attempts.flat_map(attempt => attempt.runs.map(run => run.is_set_aside))
}

pub fn flaky_time(history: History) -> Int {
  Ranking.of(history).groups.sum(group => group.cost.time)
}
