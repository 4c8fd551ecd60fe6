import ./sketches { minute, sketch }

test "groups are ranked by time, and not by how often they failed" {
  often = ["r 1 m F", "r 2 m F", "r 3 m P"]
  slow = ["s 1 m PFP", "s 2 m PPP"]
  ranking = Ranking.of(sketch(often[..] + slow))
  expect ranking.groups == [
    Group { tests: [1], cost: Cost { rerun_count: 1, time: 3 * minute } },
    Group { tests: [0], cost: Cost { rerun_count: 2, time: 2 * minute } },
  ]
  expect ranking.flaky_rerun_count == 3
}

test "flaky tests that caused no rerun are still listed, by name" {
  ranking = Ranking.of(sketch(["r 1 m PF x", "r 1 m FP y"]))
  expect ranking.groups
    == [Group { tests: [0], cost: Cost {} }, Group { tests: [1], cost: Cost {} }]
}
