import ./evidence { flaky_tests }
import ./sketches { sketch, sketch_since }

// Sketches this many runs, each on a revision of its own.
fn runs(count: Size, prefix: Str, outcomes: Str) -> List<Text> {
  List.filled_by(count, n => "{prefix}{n} 1 m {outcomes}")
}

fn has_recovered(lines: [Text]) -> Bool {
  history = sketch(lines.map(line => line[..]))
  flaky = flaky_tests(history).keys()
  expect not flaky.is_empty()
  seems_recovered(flaky, track_records(flaky, history))
}

// Both tests fail, and then pass once on the same revision, which starts no streak.
const flake: List<Text> = ["r 1 m FF", "r 2 m PP"]

test "recovery takes 20 passes" {
  expect not has_recovered(flake + runs(19, "a", "PP"))
  expect has_recovered(flake + runs(20, "a", "PP"))
}

test "a test that flaked once in 10 runs needs 30 passes" {
  past = runs(9, "z", "PP") + flake
  expect not has_recovered(past + runs(29, "a", "PP"))
  expect has_recovered(past + runs(30, "a", "PP"))
}

test "skips before the flake don't make it look rare" {
  expect has_recovered(runs(50, "z", "--") + flake + runs(20, "a", "PP"))
}

test "a group hasn't recovered while one of its tests is skipped or gone" {
  expect not has_recovered(flake + runs(50, "a", each("P-", "P.")))
}

test "a failure that nobody reran starts the streak again" {
  past = flake + runs(50, "a", "PP") + runs(1, "b", "PF")
  expect not has_recovered(past + runs(19, "c", "PP"))
  expect has_recovered(past + runs(20, "c", "PP"))
}

test "a run that's set aside neither ends a streak nor adds to it" {
  expect has_recovered(flake + runs(20, "a", "PP") + runs(1, "b", "FFFFF"))
  expect not has_recovered(flake + runs(50, "a", "PP" + "F".repeat(18)))
}

test "a pass that ties with the last failure isn't after it, in any order" {
  failure = Sighting { outcome: :failed, started: Moment.epoch(), revision: 0, is_flake: true }
  pass = Sighting { ..failure, outcome: :passed, revision: 1, is_flake: false }
  later = Sighting { ..pass, started: Moment.epoch() + 1us }
  expect track_record(each([failure, pass, later], [later, pass, failure])).passes_since == 1
}

// The record of the first test.
fn record_in(lines: [Text]) -> TrackRecord {
  track_records([0], sketch(lines.map(line => line[..])))[0]
}

test "a real breakage isn't a flake, so it doesn't shorten the streak that recovery takes" {
  past = runs(3, "y", "FF") + runs(6, "z", "PP") + flake
  record = record_in(past)
  expect (record.flake_count, record.run_count, record.passes_needed) == (1, 10, 30)
  expect not has_recovered(past + runs(29, "a", "PP"))
}

test "a breakage after the last flake moves only the last failure" {
  expect record_in(flake + runs(2, "a", "P") + runs(1, "b", "F") + runs(2, "c", "-"))
    == TrackRecord {
      flake_count: 1,
      run_count: 1,
      last_flaky_revision: 5,
      last_failure: Moment.epoch() + 4h,
      passes_since: 0,
      passes_needed: 20,
      skips_since: 2,
    }
}

test "the passes that recovery takes are rounded up" {
  // Two flakes in 15 runs call for 22.5 passes.
  past = runs(13, "z", "P") + ["r 1 m F", "r 2 m F", "r 3 m P"]
  expect record_in(past).passes_needed == 23
  expect not has_recovered(past + runs(22, "a", "P"))
  expect has_recovered(past + runs(23, "a", "P"))
}

test "a failure that's dated far in the future keeps a test from recovering" {
  var history = sketch((flake + runs(50, "s", "PP")).map(line => line[..]))
  history.revisions[0].attempts[0].runs[0].results[0].started += 24h * 365 * 8000
  records = track_records([0, 1], history)
  expect not seems_recovered([0], records) and seems_recovered([1], records)
}

test "a pass doesn't count on any revision where the test failed, in any build" {
  past = flake + ["s 1 m F", "t 1 m F", "u 1 m P"]
  again: Text = each("r 3 m P", "r 1 n P nightly", "s 2 m P", "t 2 m P")
  expect record_in(past + [again]).passes_since == 1
}

test "a pass counts where only other tests failed, or the failure was set aside" {
  expect record_in(flake + ["s 1 m PF", "s 2 m PP"]).passes_since == 2
  expect record_in(flake + ["s 1 bad FFFFF", "s 2 m PPPPP"]).passes_since == 1
}

test "a skip is counted even on the revision where the test failed" {
  expect record_in(flake + ["r 3 m -"]).skips_since == 1
}

test "a pass that shows a breakage to be a flake changes the rate, but not the streak" {
  past = runs(1, "y", "F") + runs(8, "z", "P") + ["r 1 m F", "r 2 m P"] + runs(25, "a", "P")
  before = record_in(past)
  after = record_in(past + ["y0 2 m P"])
  expect (before.passes_since, before.passes_needed) == (25, 30)
  expect (after.passes_since, after.passes_needed) == (25, 20)
}

test "an extra try is one more run that failed, and ends a streak behind a green build" {
  past = flake + runs(30, "a", "PP")
  record = record_in(past + ["s 1 m P++", "s 2 m P", "t 1 m P"])
  expect (record.flake_count, record.run_count, record.passes_since) == (3, 35, 1)
  expect has_recovered(past) and not has_recovered(past + ["s 1 m PP+"])
  expect has_recovered(past + ["s 1 bad F+F+FFF"])
}

fn record_since(earlier: [Str], lines: [Str]) -> TrackRecord {
  track_records([0], sketch_since(earlier, lines))[0]
}

test "what's left out is in none of a test's counts" {
  record = record_since(["q 1 m -", "r 1 m F+", "r 2 m P"], ["s 1 m P", "t 1 m F", "t 2 m P"])
  expect (record.flake_count, record.run_count) == (1, 2)
  expect (record.passes_since, record.skips_since) == (0, 0)
}

test "what's left out may raise or lower the passes that recovery takes" {
  recent = runs(9, "z", "P") + flake
  lines = recent.map(line => line[..])
  expect record_since([], lines).passes_needed == 30
  expect record_since(["p 1 m P", "q 1 m F"], lines).passes_needed == 36
  expect record_since(["q 1 m F", "q 2 m P"], lines).passes_needed == 20
}

test "a failure that's left out still keeps its revision's passes out of a streak" {
  expect record_since(["r 1 m F"], ["s 1 m F", "s 2 m P", "r 2 m P", "t 1 m P"]).passes_since == 1
}
