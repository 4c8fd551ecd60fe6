import ./sketches { usual }

fn row(revision: Str, attempt: AttemptNumber, machine: Str, test_name: Str) -> Row {
  Row {
    revision,
    build: "",
    attempt,
    machine,
    test_name,
    outcome: :passed,
    duration: 5,
    started: Moment.epoch(),
  }
}

fn collected(rows: [Row]) -> History {
  var collector = Collector.new()
  for next in rows { collector.add(next) }
  collector.finish(usual)
}

fn pass_of(test_id: TestId) -> Result {
  Result { test_id, outcome: :passed, duration: 5, started: Moment.epoch() }
}

test "rows are arranged the same way in either order" {
  rows = [
    row("r2", 1, "m", "b"),
    row("r1", 2, "n", "b"),
    row("r1", 2, "m", "b"),
    row("r1", 2, "m", "a"),
    row("r1", 1, "m", "a"),
  ]
  history = collected(rows)
  expect history == collected(rows.reversed())
  expect history.test_names == ["a", "b"]
  expect history.revisions.map(revision => revision.name) == ["r1", "r2"]
  expect history.revisions[0].attempts.map(attempt => attempt.number) == [1, 2]
  expect history.revisions[0].attempts[1].runs == [
    Run { machine: "m", results: [pass_of(0), pass_of(1)] },
    Run { machine: "n", results: [pass_of(1)] },
  ]
}

test "an exact repeat counts once, and a different result in the same run is refused" {
  first = row("r", 1, "m", "a")
  var collector = Collector.new()
  collector.add(first)
  collector.add(first)
  expect (collector.result_count, collector.repeat_count) == (1, 1)
  expect collector.add(Row { ..first, outcome: :failed }) fails :conflict("a")
  expect collector.add(Row { ..first, duration: 6 }) fails :conflict("a")
  expect collector.add(Row { ..first, started: first.started + 1s }) fails :conflict("a")

  collector.add(Row { ..first, outcome: :failed, build: "nightly" })
  expect collector.finish(usual).revisions[0].attempts.size == 2
}

test "an exact repeat has the same extra tries, in any order" {
  plain = row("r", 1, "m", "a")
  with_tries = Row { ..plain, extra_tries: [7, 3] }
  expect collected([with_tries, Row { ..plain, extra_tries: [3, 7] }]) == collected([with_tries])
  expect collected(each([plain, with_tries], [with_tries, plain])) fails :conflict("a")
  expect collected([with_tries, Row { ..plain, extra_tries: [7, 4] }]) fails :conflict("a")
  expect collected([with_tries, Row { ..plain, extra_tries: [7, 3, 3] }]) fails :conflict("a")
}

test "extra tries stay with their tests, and aren't counted as results" {
  var collector = Collector.new()
  collector.add(Row { ..row("r", 1, "m", "b"), extra_tries: [1] })
  collector.add(Row { ..row("r", 1, "m", "a"), extra_tries: [2, 2] })
  expect collector.result_count == 2

  run = collector.finish(usual).revisions[0].attempts[0].runs[0]
  expect run.extra_tries.map(extra => (extra.test_id, extra.duration)) == [(0, 2), (0, 2), (1, 1)]
}

test "durations that can't be added up are refused" {
  endless = Row { ..row("r", 1, "m", "a"), duration: Int.max_value() }
  expect collected([endless, row("r", 1, "m", "b")]) fails :too_long
  expect collected([Row { ..endless, extra_tries: [1] }]) fails :too_long
}

test "a result from before the cut is left out with its extra tries, and counted once" {
  on_time = Row { ..row("r", 1, "m", "a"), extra_tries: [1] }
  early = Row { ..on_time, test_name: "b", started: Moment.epoch() - 1us }
  var collector = Collector.new(Moment.epoch())
  for next in [early, on_time, early] { collector.add(next) }
  expect (collector.result_count, collector.repeat_count, collector.left_out_count) == (2, 1, 1)
  expect collector.add(Row { ..early, outcome: :failed }) fails :conflict("b")
  expect collector.add(Row { ..early, started: on_time.started }) fails :conflict("b")

  run = collector.finish(usual).revisions[0].attempts[0].runs[0]
  expect run.results.map(found => found.is_left_out) == [false, true]
  expect run.extra_tries.map(extra => extra.is_left_out) == [false, true]
}
