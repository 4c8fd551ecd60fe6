// Builds a History from a short sketch, for the other tests.
import ./collector { Collector, Row }
import ./evidence { Threshold }
import ./history { AttemptNumber, History, Outcome }

pub const usual = Threshold { percent: 90, failures: 5 }
pub const minute = 60_000_000

const test_names = "abcdefghijklmnopqrstuvwxyz"

// Each line is a run, such as "r1 2 m1 PF-": its revision, its attempt, its machine, and whether
// the tests a, b, c and so on passed (P), failed (F), were skipped (-) or weren't there (a dot). A
// build's name may follow. Each result takes a minute, and each run starts an hour after the last.
pub fn sketch(lines: [Str]) -> History {
  var collector = Collector.new()
  for hour, line in lines {
    words = line.words().list()
    for (test_name, outcome) in outcomes_of(words[3]) {
      collector.add(Row {
        revision: words[0],
        build: words.get(4) else "",
        attempt: AttemptNumber(words[1].to_int() else panic("an attempt is a number")),
        machine: words[2],
        test_name,
        outcome,
        duration: minute,
        started: Moment.epoch() + 1h * hour,
      })
    }
  }

  collector.finish(usual)
}

// Returns the name and the outcome of each test in a word such as "PF-".
pub fn outcomes_of(letters: Str) -> List<(Text, Outcome)> {
  var outcomes = List<(Text, Outcome)>()
  for at, letter in letters.bytes {
    outcome: Outcome = match letter {
      'P' => :passed
      'F' => :failed
      '-' => :skipped
      else => continue
    }

    outcomes.push((test_names[at..at + 1], outcome))
  }

  outcomes
}
