const three_groups: List<List<TestId>> = [[0, 1], [2], [3]]

test "a rerun is shared among groups, and not among tests" {
  ledger = Ledger.of([Rerun { duration: 100, cause: :flaky([0, 2, 1]) }], three_groups)
  half = Cost { rerun_count: 1, time: 50 }
  expect ledger.by_group == [half, half, Cost {}] and ledger.by_other_cause.is_empty()
}

test "time that doesn't divide evenly is all charged" {
  ledger = Ledger.of([Rerun { duration: 11, cause: :flaky([3, 2, 1]) }], three_groups)
  expect ledger.by_group.map(cost => cost.time) == [3, 4, 4]
}

test "no group pays for another cause" {
  broken = Rerun { duration: 7, cause: :other(:breakage) }
  ledger = Ledger.of([broken, Rerun { duration: 5, cause: :other(:machine) }, broken], three_groups)
  expect ledger.by_group.all(cost => cost == Cost {})
  expect ledger.by_other_cause[:breakage] == Cost { rerun_count: 2, time: 14 }
  expect ledger.by_other_cause[:machine] == Cost { rerun_count: 1, time: 5 }
}
