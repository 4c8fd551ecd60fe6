import ./evidence { flaky_tests }
import ./sketches { sketch, usual }

// Sketches this many runs, each on a revision of its own.
fn runs(count: Size, prefix: Str, outcomes: Str) -> List<Text> {
  List.filled_by(count, n => "{prefix}{n} 1 m {outcomes}")
}

fn has_recovered(lines: [Text]) -> Bool {
  history = sketch(lines.map(line => line[..]))
  flaky = flaky_tests(history, usual).keys()
  expect not flaky.is_empty()
  seems_recovered(flaky, track_records(flaky, history, usual))
}

// Both tests fail, and then pass once.
const flake: List<Text> = ["r 1 m FF", "r 2 m PP"]

test "recovery takes 20 passes" {
  expect not has_recovered(flake + runs(18, "a", "PP"))
  expect has_recovered(flake + runs(19, "a", "PP"))
}

test "a test that flaked once in 10 runs needs 30 passes" {
  past = runs(9, "z", "PP") + flake
  expect not has_recovered(past + runs(28, "a", "PP"))
  expect has_recovered(past + runs(29, "a", "PP"))
}

test "skips before the flake don't make it look rare" {
  expect has_recovered(runs(50, "z", "--") + flake + runs(19, "a", "PP"))
}

test "a group hasn't recovered while one of its tests is skipped or gone" {
  expect not has_recovered(flake + runs(50, "a", each("P-", "P.")))
}

test "a failure that nobody reran starts the streak again" {
  past = flake + runs(50, "a", "PP") + runs(1, "b", "PF")
  expect not has_recovered(past + runs(19, "c", "PP"))
  expect has_recovered(past + runs(20, "c", "PP"))
}

test "a run that's set aside neither ends a streak nor adds to it" {
  expect has_recovered(flake + runs(19, "a", "PP") + runs(1, "b", "FFFFF"))
  expect not has_recovered(flake + runs(50, "a", "PP" + "F".repeat(18)))
}

test "a pass that ties with the last failure isn't after it, in any order" {
  failure = Sighting { outcome: :failed, started: Moment.epoch(), revision: 0, is_flake: true }
  pass = Sighting { ..failure, outcome: :passed, is_flake: false }
  later = Sighting { ..pass, started: Moment.epoch() + 1us }
  expect track_record(each([failure, pass, later], [later, pass, failure])).passes_since == 1
}
