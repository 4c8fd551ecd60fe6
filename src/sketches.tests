// Builds a History from a short sketch, for the other tests.
import ./collector { Collector, Row }
import ./history { AttemptNumber, History, Micros, Outcome }
import ./set_aside { Threshold }

pub const usual = Threshold { percent: 90, failures: 5 }
pub const minute = 60_000_000

const test_names = "abcdefghijklmnopqrstuvwxyz"

// Each line is a run, such as "r1 2 m1 PF-": its revision, its attempt, its machine, and whether
// the tests a, b, c and so on passed (P), failed (F), were skipped (-) or weren't there (a dot). A
// build's name may follow. Each + after an outcome is an extra try. Each result and extra try takes
// a minute, and each run starts an hour after the last.
pub fn sketch(lines: [Str]) -> History { sketch_since([], lines) }

// The earlier lines are left out. A run crosses the cut if it has a line on each side.
pub fn sketch_since(earlier: [Str], lines: [Str]) -> History {
  var collector = Collector.new(Moment.epoch() + 1h * earlier.size)
  for hour, line in earlier + lines {
    words = line.words().list()
    for (test_name, outcome, extra_count) in outcomes_of(words[3]) {
      collector.add(Row {
        revision: words[0],
        build: words.get(4) else "",
        attempt: AttemptNumber(words[1].to_int() else panic("an attempt is a number")),
        machine: words[2],
        test_name,
        outcome,
        duration: minute,
        started: Moment.epoch() + 1h * hour,
        extra_tries: List.filled(extra_count, Micros(minute)),
      })
    }
  }

  collector.finish(usual)
}

// Returns the name, the outcome and the extra tries of each test in a word such as "PF++-".
pub fn outcomes_of(word: Str) -> List<(Text, Outcome, Size)> {
  var outcomes = List<(Text, Outcome, Size)>(), letter_count = 0
  for letter in word.bytes {
    if letter == '+' {
      outcomes[outcomes.size - 1].2 += 1
      continue
    }

    letter_count += 1
    outcome: Outcome = match letter {
      'P' => :passed
      'F' => :failed
      '-' => :skipped
      else => continue
    }

    outcomes.push((test_names[letter_count - 1..letter_count], outcome, 0))
  }

  outcomes
}
