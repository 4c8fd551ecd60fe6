// Carries what the ledger claims of a list of reruns over to the history that they describe.
part of ranking

proof fn shares_agree(
  cost: Cost,
  tests: [TestId],
  members: [List<TestId>],
  listed: [List<TestId>],
  found: [Rerun],
  retries: [Retry],
) {
  require describe(found, retries), is_permutation(listed, members)
  require cost.is_owed_by(tests, found, members)
  claim is_share(cost, tests, listed, retries)

  prove every i in 0..found.size {
    blames(found[i], tests) == retries[i].is_caused_by(tests)
      and share_of(found[i], tests, members) == retries[i].share_for(tests, listed)
  } by {
    share_agrees(tests, members, listed, found[i], retries[i])
  }

  sums_agree(
    found,
    rerun => share_of(rerun, tests, members),
    retries,
    retry => retry.share_for(tests, listed),
  )
}

proof fn share_agrees(
  tests: [TestId],
  members: [List<TestId>],
  listed: [List<TestId>],
  rerun: Rerun,
  retry: Retry,
) {
  require rerun.describes(retry), is_permutation(listed, members)
  claim blames(rerun, tests) == retry.is_caused_by(tests)
  claim share_of(rerun, tests, members) == retry.share_for(tests, listed)

  count_same(members, other => blames(rerun, other), other => retry.is_caused_by(other))
}

proof fn savings_agree(tests: [TestId], found: [Rerun], retries: [Retry]) {
  require describe(found, retries)
  claim blamed_time(tests, found) <= time_to_save(tests, retries)

  prove every i in 0..found.size {
    if blames(found[i], tests) { retries[i].could_be_saved_by(tests) }
  }
}

proof fn totals_agree(cost: Cost, cause: OtherCause, found: [Rerun], retries: [Retry]) {
  require describe(found, retries), cost.is_due_to(cause, found)
  claim is_total_for(cost, cause, retries)

  counts_agree(
    found,
    rerun => rerun.cause == :other(cause),
    retries,
    retry => retry.other_cause() == cause,
  )
}

proof fn flaky_counts_agree(found: [Rerun], retries: [Retry]) {
  require describe(found, retries)
  claim found.count(rerun => rerun.cause is :flaky(_))
    == retries.count(retry => retry.other_cause() is none)
}

proof fn sums_agree(found: [Rerun], f: fn(Rerun) -> Int, retries: [Retry], g: fn(Retry) -> Int) {
  require found.size == retries.size, every i in 0..found.size { f(found[i]) == g(retries[i]) }
  claim found.sum(f) == retries.sum(g)
}

proof fn counts_agree(
  found: [Rerun],
  f: fn(Rerun) -> Bool,
  retries: [Retry],
  g: fn(Retry) -> Bool,
) {
  require found.size == retries.size, every i in 0..found.size { f(found[i]) == g(retries[i]) }
  claim found.count(f) == retries.count(g)
}
