// Carries what the ledger claims of a list of reruns over to the history that they describe.
part of ranking

proof fn shares_agree(
  cost: Cost,
  tests: [TestId],
  members: [List<TestId>],
  listed: [List<TestId>],
  found: [Rerun],
  defined: [DefinedRerun],
) {
  require describe(found, defined), is_permutation(listed, members)
  require cost.is_owed_by(tests, found, members)
  claim is_share(cost, tests, listed, defined)

  prove every i in 0..found.size {
    blames(found[i], tests) == defined[i].is_caused_by(tests)
      and share_of(found[i], tests, members) == defined[i].share_for(tests, listed)
  } by {
    share_agrees(tests, members, listed, found[i], defined[i])
  }

  sums_agree(
    found,
    rerun => share_of(rerun, tests, members),
    defined,
    rerun => rerun.share_for(tests, listed),
  )
}

proof fn share_agrees(
  tests: [TestId],
  members: [List<TestId>],
  listed: [List<TestId>],
  found: Rerun,
  defined: DefinedRerun,
) {
  require found.describes(defined), is_permutation(listed, members)
  claim blames(found, tests) == defined.is_caused_by(tests)
  claim share_of(found, tests, members) == defined.share_for(tests, listed)

  count_same(members, other => blames(found, other), other => defined.is_caused_by(other))
}

proof fn savings_agree(tests: [TestId], found: [Rerun], defined: [DefinedRerun]) {
  require describe(found, defined)
  claim blamed_time(tests, found) <= time_to_save(tests, defined)

  prove every i in 0..found.size {
    if blames(found[i], tests) { defined[i].could_be_saved_by(tests) }
  }
}

proof fn totals_agree(cost: Cost, cause: OtherCause, found: [Rerun], defined: [DefinedRerun]) {
  require describe(found, defined), cost.is_due_to(cause, found)
  claim is_total_for(cost, cause, defined)

  counts_agree(
    found,
    rerun => rerun.cause == :other(cause),
    defined,
    rerun => rerun.other_cause() == cause,
  )
}

proof fn flaky_counts_agree(found: [Rerun], defined: [DefinedRerun]) {
  require describe(found, defined)
  claim found.count(rerun => rerun.cause is :flaky(_))
    == defined.count(rerun => rerun.other_cause() is none)
}

proof fn sums_agree(
  found: [Rerun],
  f: fn(Rerun) -> Int,
  defined: [DefinedRerun],
  g: fn(DefinedRerun) -> Int,
) {
  require found.size == defined.size, every i in 0..found.size { f(found[i]) == g(defined[i]) }
  claim found.sum(f) == defined.sum(g)
}

proof fn counts_agree(
  found: [Rerun],
  f: fn(Rerun) -> Bool,
  defined: [DefinedRerun],
  g: fn(DefinedRerun) -> Bool,
) {
  require found.size == defined.size, every i in 0..found.size { f(found[i]) == g(defined[i]) }
  claim found.count(f) == defined.count(g)
}
