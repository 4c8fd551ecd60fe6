// Ranks the groups of flaky tests by the time that they wasted.
part proofs/ranking

import ./definitions { DefinedRerun, is_flaky, rerun_time, reruns_in }
import ./evidence { flaky_tests }
import ./groups { are_disjoint, is_well_formed }
import ./history { History, TestId }
import ./ledger { Cost, Ledger, blamed_time, blames, cost_for, share_of }
import ./reruns { OtherCause, Rerun, describe }

pub data Group { tests: List<TestId>, cost: Cost }

pub data Ranking { groups: List<Group>, other_costs: Map<OtherCause, Cost>, flaky_rerun_count: Int }

pub fn Ranking.of(history: History) -> Ranking {
  // The tests that are listed are just the flaky ones.
  claim every test_id: TestId {
    result.groups.any(group => group.tests.has(test_id)) == is_flaky(history, test_id)
  }

  // None of them is listed twice, in one group or in two.
  claim are_disjoint(result.groups.map(group => group.tests))
  claim every group in result.groups { is_well_formed(group.tests) }

  // The charges add up to the time that the later attempts and the extra tries took.
  claim result.groups.sum(group => group.cost.time)
      + result.other_costs.values().sum(cost => cost.time)
    == rerun_time(history)

  // So the report never promises to save more time than was spent.
  claim result.groups.sum(group => group.cost.time) <= rerun_time(history)

  // Each group pays an equal share of the reruns that its own tests caused, and of no others.
  claim every group in result.groups {
    is_share(
      group.cost,
      group.tests,
      result.groups.map(other => other.tests),
      reruns_in(history.revisions),
    )
  }

  // So nobody is sent to mend a group for time that mending it couldn't have saved.
  claim every group in result.groups {
    group.cost.time <= time_to_save(group.tests, reruns_in(history.revisions))
  }

  // Every other cause pays for just its own reruns.
  claim every cause: OtherCause {
    is_total_for(cost_for(result.other_costs, cause), cause, reruns_in(history.revisions))
  }

  claim result.flaky_rerun_count
    == reruns_in(history.revisions).count(rerun => rerun.other_cause() is none)

  claim is_costliest_first(result.groups)

  members = groups.group(flaky_tests(history), history)
  all_reruns = reruns.find(history)
  ledger = Ledger.of(all_reruns, members)
  ranked_groups = ranked(members, ledger.by_group)

  spec defined = reruns_in(history.revisions)
  spec listed = ranked_groups.map(group => group.tests)
  prove every group in ranked_groups { is_share(group.cost, group.tests, listed, defined) } by {
    shares_agree(group.cost, group.tests, members, listed, all_reruns, defined)
  }

  prove every group in ranked_groups { group.cost.time <= time_to_save(group.tests, defined) } by {
    savings_agree(group.tests, all_reruns, defined)
  }

  prove every cause: OtherCause {
    is_total_for(cost_for(ledger.by_other_cause, cause), cause, defined)
  } by {
    totals_agree(cost_for(ledger.by_other_cause, cause), cause, all_reruns, defined)
  }

  proof flaky_counts_agree(all_reruns, defined)
  Ranking {
    groups: ranked_groups,
    other_costs: ledger.by_other_cause,
    flaky_rerun_count: all_reruns.count(rerun => rerun.cause is :flaky(_)),
  }
}

// Sharing a rerun may leave a microsecond over, which one of the groups pays too.
spec fn is_share(
  cost: Cost,
  tests: [TestId],
  all_groups: [List<TestId>],
  defined: [DefinedRerun],
) -> Bool {
  owed = defined.sum(rerun => rerun.share_for(tests, all_groups))
  cost.rerun_count == defined.count(rerun => rerun.is_caused_by(tests))
    and owed <= cost.time <= owed + cost.rerun_count
}

spec fn time_to_save(tests: [TestId], defined: [DefinedRerun]) -> Int {
  defined.sum(rerun => if rerun.could_be_saved_by(tests) { rerun.time() } else { 0 })
}

spec fn is_total_for(cost: Cost, cause: OtherCause, defined: [DefinedRerun]) -> Bool {
  cost.rerun_count == defined.count(rerun => rerun.other_cause() == cause)
    and cost.time
      == defined.sum(rerun => if rerun.other_cause() == cause { rerun.time() } else { 0 })
}

spec fn is_costliest_first(ranked_groups: [Group]) -> Bool {
  every i in 1..ranked_groups.size { ranked_groups[i - 1].cost.time >= ranked_groups[i].cost.time }
}

// The sort is stable, so groups that tie stay in order of name.
fn ranked(members: [List<TestId>], costs: [Cost]) -> List<Group> {
  require members.size == costs.size
  claim every test_id: TestId {
    result.any(group => group.tests.has(test_id)) == members.any(tests => tests.has(test_id))
  }

  claim if are_disjoint(members) { are_disjoint(result.map(group => group.tests)) }

  claim is_permutation(result.map(group => group.tests), members)

  // Each group keeps its own cost.
  claim every group in result {
    any at in 0..members.size { group.tests == members[at] and group.cost == costs[at] }
  }

  claim result.sum(group => group.cost.time) == costs.sum(cost => cost.time)
  claim is_costliest_first(result)

  var all = List<Group>()
  for at, tests in members { all.push(Group { tests, cost: costs[at] }) }
  all.sort_by(group => -group.cost.time)
  all
}
