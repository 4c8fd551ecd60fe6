// Carries what the ledger claims of a list of reruns over to the history that they describe.
part of ranking

proof fn shares_agree(
  cost: Cost,
  tests: [TestId],
  members: [List<TestId>],
  listed: [List<TestId>],
  found: [Rerun],
  retries: [Retry],
  threshold: Threshold,
) {
  require describe(found, retries, threshold), is_permutation(listed, members)
  require cost.is_owed_by(tests, found, members)
  claim is_share(cost, tests, listed, retries, threshold)

  prove every i in 0..found.size {
    blames(found[i], tests) == retries[i].is_caused_by(tests, threshold)
      and share_of(found[i], tests, members) == retries[i].share_for(tests, listed, threshold)
  } by {
    share_agrees(tests, members, listed, found[i], retries[i], threshold)
  }

  sums_agree(
    found,
    rerun => share_of(rerun, tests, members),
    retries,
    retry => retry.share_for(tests, listed, threshold),
  )
}

proof fn share_agrees(
  tests: [TestId],
  members: [List<TestId>],
  listed: [List<TestId>],
  rerun: Rerun,
  retry: Retry,
  threshold: Threshold,
) {
  require rerun.describes(retry, threshold), is_permutation(listed, members)
  claim blames(rerun, tests) == retry.is_caused_by(tests, threshold)
  claim share_of(rerun, tests, members) == retry.share_for(tests, listed, threshold)

  count_same(members, other => blames(rerun, other), other => retry.is_caused_by(other, threshold))
}

proof fn savings_agree(tests: [TestId], found: [Rerun], retries: [Retry], threshold: Threshold) {
  require describe(found, retries, threshold)
  claim blamed_time(tests, found) <= time_to_save(tests, retries, threshold)

  prove every i in 0..found.size {
    if blames(found[i], tests) { retries[i].could_be_saved_by(tests, threshold) }
  }
}

proof fn totals_agree(
  cost: Cost,
  cause: OtherCause,
  found: [Rerun],
  retries: [Retry],
  threshold: Threshold,
) {
  require describe(found, retries, threshold), cost.is_due_to(cause, found)
  claim is_total_for(cost, cause, retries, threshold)

  counts_agree(
    found,
    rerun => rerun.cause == :other(cause),
    retries,
    retry => retry.other_cause(threshold) == cause,
  )
}

proof fn flaky_counts_agree(found: [Rerun], retries: [Retry], threshold: Threshold) {
  require describe(found, retries, threshold)
  claim found.count(rerun => rerun.cause is :flaky(_))
    == retries.count(retry => retry.other_cause(threshold) is none)
}

proof fn sums_agree(found: [Rerun], f: fn(Rerun) -> Int, retries: [Retry], g: fn(Retry) -> Int) {
  require found.size == retries.size, every i in 0..found.size { f(found[i]) == g(retries[i]) }
  claim found.sum(f) == retries.sum(g)
}

proof fn counts_agree(
  found: [Rerun],
  f: fn(Rerun) -> Bool,
  retries: [Retry],
  g: fn(Retry) -> Bool,
) {
  require found.size == retries.size, every i in 0..found.size { f(found[i]) == g(retries[i]) }
  claim found.count(f) == retries.count(g)
}
