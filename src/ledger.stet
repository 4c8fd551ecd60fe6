// Charges each rerun's time, once.
import ./history { Micros, TestId }
import ./reruns { OtherCause, Rerun }

// A position in the list of groups.
type GroupId = Size

// A rerun that several groups caused is in each one's count, but they share its time.
pub data Cost { rerun_count: Int = 0, time: Micros = 0 }

pub data Ledger { by_group: List<Cost>, by_other_cause: Map<OtherCause, Cost> }

pub spec fn Ledger.total(self) -> Int {
  @by_group.sum(cost => cost.time) + @by_other_cause.values().sum(cost => cost.time)
}

pub fn Ledger.of(reruns: [Rerun], groups: [List<TestId>]) -> Ledger {
  claim result.total() == reruns.sum(rerun => rerun.duration)
  claim result.by_group.size == groups.size

  group_ids = group_of_each_test(groups)
  var ledger = Ledger { by_group: List.filled(groups.size, Cost {}), by_other_cause: Map() }
  for at, rerun in reruns {
    invariant ledger.total() == reruns[..at].sum(done => done.duration)

    ledger.charge(rerun, group_ids)
  }

  ledger
}

fn group_of_each_test(groups: [List<TestId>]) -> Map<TestId, GroupId> {
  var group_ids = Map<TestId, GroupId>()
  for group_id, tests in groups {
    for test_id in tests { group_ids[test_id] = group_id }
  }

  group_ids
}

fn Ledger.charge(edit self, rerun: Rerun, group_ids: Map<TestId, GroupId>) {
  claim @total() == (old self).total() + rerun.duration
  claim @by_group.size == (old @by_group).size

  match rerun.cause {
    :flaky(tests) => {
      var culprits =
        tests.map(test_id => group_ids.get(test_id) else panic("every flaky test has a group"))
      culprits.sort()
      culprits.dedup()
      share(edit @by_group, culprits, rerun.duration)
    }
    :other(cause) => @by_other_cause.get_or_insert(cause, Cost {}).add(rerun.duration)
  }
}

// Shares the time equally. The microseconds that are left over go to the last culprits.
fn share(edit costs: [Cost], culprits: [GroupId], time: Micros) {
  require not culprits.is_empty()
  claim costs.sum(cost => cost.time) == (old costs).sum(cost => cost.time) + time
  claim every group_id in 0..costs.size {
    culprits.has(group_id) or costs[group_id] == (old costs)[group_id]
  }

  var left = time
  for at, group_id in culprits {
    invariant costs.sum(cost => cost.time) + left == (old costs).sum(cost => cost.time) + time

    part = left / (culprits.size - at)
    costs[group_id].add(part)
    left -= part
  }
}

fn Cost.add(edit self, time: Micros) {
  @rerun_count += 1
  @time += time
}
