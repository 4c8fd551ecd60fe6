// Ranks the groups of flaky tests by the time that they wasted.
import ./definitions { is_flaky, rerun_time }
import ./evidence { Threshold, flaky_tests }
import ./groups { are_disjoint, is_well_formed }
import ./history { History, TestId }
import ./ledger { Cost, Ledger }
import ./reruns { OtherCause }

pub data Group { tests: List<TestId>, cost: Cost }

pub data Ranking { groups: List<Group>, other_costs: Map<OtherCause, Cost>, flaky_rerun_count: Int }

pub fn Ranking.of(history: History, threshold: Threshold) -> Ranking {
  // The tests that are listed are just the flaky ones.
  claim every test_id: TestId {
    result.groups.any(group => group.tests.has(test_id)) == is_flaky(history, test_id, threshold)
  }

  // None of them is listed twice, in one group or in two.
  claim are_disjoint(result.groups.map(group => group.tests))
  claim every group in result.groups { is_well_formed(group.tests) }

  // The charges add up to the time that the reruns took.
  claim result.groups.sum(group => group.cost.time)
      + result.other_costs.values().sum(cost => cost.time)
    == rerun_time(history)

  // So the report never promises to save more time than was spent.
  claim result.groups.sum(group => group.cost.time) <= rerun_time(history)

  claim is_costliest_first(result.groups)

  members = groups.group(flaky_tests(history, threshold), history, threshold)
  all_reruns = reruns.find(history, threshold)
  ledger = Ledger.of(all_reruns, members)
  Ranking {
    groups: ranked(members, ledger.by_group),
    other_costs: ledger.by_other_cause,
    flaky_rerun_count: all_reruns.count(rerun => rerun.cause is :flaky(_)),
  }
}

spec fn is_costliest_first(ranked_groups: [Group]) -> Bool {
  every i in 1..ranked_groups.size { ranked_groups[i - 1].cost.time >= ranked_groups[i].cost.time }
}

// The sort is stable, so groups that tie stay in order of name.
fn ranked(members: [List<TestId>], costs: [Cost]) -> List<Group> {
  require members.size == costs.size
  claim every test_id: TestId {
    result.any(group => group.tests.has(test_id)) == members.any(tests => tests.has(test_id))
  }

  claim if are_disjoint(members) { are_disjoint(result.map(group => group.tests)) }

  // Each group keeps its own cost.
  claim every group in result {
    any at in 0..members.size { group.tests == members[at] and group.cost == costs[at] }
  }

  claim result.sum(group => group.cost.time) == costs.sum(cost => cost.time)
  claim is_costliest_first(result)

  var all = List<Group>()
  for at, tests in members { all.push(Group { tests, cost: costs[at] }) }
  all.sort_by(group => -group.cost.time)
  all
}
