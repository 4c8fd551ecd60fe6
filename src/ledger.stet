// Charges each rerun's time, once.
import ./groups { are_disjoint, is_ascending }
import ./history { Micros, TestId }
import ./reruns { OtherCause, Rerun }

// A position in the list of groups.
type GroupId = Size

// A rerun that several groups caused is in each one's count, but they share its time.
pub data Cost { rerun_count: Int = 0, time: Micros = 0 }

pub data Ledger { by_group: List<Cost>, by_other_cause: Map<OtherCause, Cost> }

pub spec fn Ledger.total(self) -> Int {
  @by_group.sum(cost => cost.time) + @by_other_cause.values().sum(cost => cost.time)
}

spec fn overlap(tests: [TestId], others: [TestId]) -> Bool {
  any test_id in tests { others.has(test_id) }
}

pub spec fn blames(rerun: Rerun, tests: [TestId]) -> Bool {
  rerun.cause is :flaky(failed) and overlap(tests, failed)
}

// What a group owes for a rerun, rounded down to a microsecond.
pub spec fn share_of(rerun: Rerun, tests: [TestId], groups: [List<TestId>]) -> Int {
  if not blames(rerun, tests) { return 0 }
  rerun.duration / max(1, groups.count(other => blames(rerun, other)))
}

// A group is charged for just the reruns that blame it. Each may leave it a microsecond over.
pub spec fn Cost.is_owed_by(
  self,
  tests: [TestId],
  reruns: [Rerun],
  groups: [List<TestId>],
) -> Bool {
  owed = reruns.sum(rerun => share_of(rerun, tests, groups))
  @rerun_count == reruns.count(rerun => blames(rerun, tests))
    and owed <= @time <= owed + @rerun_count
    and @time <= blamed_time(tests, reruns)
}

pub spec fn blamed_time(tests: [TestId], reruns: [Rerun]) -> Int {
  reruns.sum(rerun => if blames(rerun, tests) { rerun.duration } else { 0 })
}

pub spec fn cost_for(costs: Map<OtherCause, Cost>, cause: OtherCause) -> Cost {
  costs.get(cause) else Cost {}
}

pub spec fn Cost.is_due_to(self, cause: OtherCause, reruns: [Rerun]) -> Bool {
  @rerun_count == reruns.count(rerun => rerun.cause == :other(cause))
    and @time == reruns.sum(rerun => if rerun.cause == :other(cause) { rerun.duration } else { 0 })
}

pub fn Ledger.of(reruns: [Rerun], groups: [List<TestId>]) -> Ledger {
  proved require are_disjoint(groups)
  claim result.total() == reruns.sum(rerun => rerun.duration)
  claim result.by_group.size == groups.size
  claim every id in 0..groups.size { result.by_group[id].is_owed_by(groups[id], reruns, groups) }
  claim every cause: OtherCause {
    cost_for(result.by_other_cause, cause).is_due_to(cause, reruns)
  }

  group_ids = group_of_each_test(groups)
  var ledger = Ledger { by_group: List.filled(groups.size, Cost {}), by_other_cause: Map() }
  for at, rerun in reruns {
    invariant ledger.total() == reruns[..at].sum(done => done.duration)

    // Each group has paid for the reruns so far.
    invariant every id in 0..groups.size {
      ledger.by_group[id].is_owed_by(groups[id], reruns[..at], groups)
    }

    invariant every cause: OtherCause {
      cost_for(ledger.by_other_cause, cause).is_due_to(cause, reruns[..at])
    }

    ledger.charge(rerun, group_ids, proof_only(groups))
  }

  ledger
}

spec fn is_index_of(group_ids: Map<TestId, GroupId>, groups: [List<TestId>]) -> Bool {
  (every id in 0..groups.size {
    every test_id in groups[id] { group_ids.get(test_id) == id }
  }) and every test_id, id in group_ids { id < groups.size and groups[id].has(test_id) }
}

fn group_of_each_test(groups: [List<TestId>]) -> Map<TestId, GroupId> {
  proved require are_disjoint(groups)
  claim is_index_of(result, groups)

  var group_ids = Map<TestId, GroupId>()
  for group_id, tests in groups {
    for test_id in tests { group_ids[test_id] = group_id }
  }

  group_ids
}

fn Ledger.charge(
  edit self,
  rerun: Rerun,
  group_ids: Map<TestId, GroupId>,
  groups: ProofOnly<[List<TestId>]>,
) {
  proved require is_index_of(group_ids, groups) and @by_group.size == groups.size
  claim @total() == (old self).total() + rerun.duration
  claim @by_group.size == (old @by_group).size
  claim every id in 0..groups.size {
    if blames(rerun, groups[id]) {
      @by_group[id].adds(share_of(rerun, groups[id], groups), (old @by_group)[id])
        and @by_group[id].time <= (old @by_group)[id].time + rerun.duration
    } else {
      @by_group[id] == (old @by_group)[id]
    }
  }

  match rerun.cause {
    :flaky(tests) => share(edit @by_group, groups_of(tests, group_ids, groups), rerun.duration)
    :other(cause) => @by_other_cause.get_or_insert(cause, Cost {}).add(rerun.duration)
  }
}

// Returns the groups that these tests are in, once each.
fn groups_of(
  tests: [TestId],
  group_ids: Map<TestId, GroupId>,
  groups: ProofOnly<[List<TestId>]>,
) -> List<GroupId> {
  proved require is_index_of(group_ids, groups)
  claim is_ascending(result)

  claim every id in result { id < groups.size }
  claim every id in 0..groups.size {
    (any found in result { found == id }) == overlap(groups[id], tests)
  }

  claim result.size == groups.count(group => overlap(group, tests))

  var culprits =
    tests.map(test_id => group_ids.get(test_id) else panic("every flaky test has a group"))
  culprits.sort()
  culprits.dedup()
  proof positions_are_counted(culprits, groups, tests)
  culprits
}

// A list of the groups' positions is as long as a count of those groups.
proof fn positions_are_counted(ids: [GroupId], groups: [List<TestId>], tests: [TestId]) {
  require is_ascending(ids), every id in ids { id < groups.size }
  require every id in 0..groups.size {
    (any found in ids { found == id }) == overlap(groups[id], tests)
  }

  claim ids.size == groups.count(group => overlap(group, tests))
  decreases groups.size

  if groups.size > 0 {
    last = groups.size - 1
    rest = if overlap(groups[last], tests) { ids[..ids.size - 1] } else { ids }
    positions_are_counted(rest, groups[..last], tests)
  }
}

// Whether this is `before` with one more rerun, charged at `part` or a microsecond more.
spec fn Cost.adds(self, part: Int, before: Cost) -> Bool {
  @rerun_count == before.rerun_count + 1 and part <= @time - before.time <= part + 1
}

// Shares the time equally. The microseconds that are left over go to the last culprits.
fn share(edit costs: [Cost], culprits: [GroupId], time: Micros) {
  require not culprits.is_empty()
  proved require is_ascending(culprits)

  claim costs.sum(cost => cost.time) == (old costs).sum(cost => cost.time) + time
  claim every group_id in 0..costs.size {
    culprits.has(group_id) or costs[group_id] == (old costs)[group_id]
  }

  claim every group_id in culprits {
    group_id < costs.size and costs[group_id].adds(time / culprits.size, (old costs)[group_id])
  }

  claim every group_id in 0..costs.size {
    costs[group_id].time <= (old costs)[group_id].time + time
  }

  spec even = time / culprits.size
  var left = time
  for at, group_id in culprits {
    invariant costs.sum(cost => cost.time) + left == (old costs).sum(cost => cost.time) + time
    invariant 0 <= left <= time
      and every id in 0..costs.size { costs[id].time <= (old costs)[id].time + time }

    // What's left is enough for an even share each, and at most a microsecond more.
    invariant even * (culprits.size - at) <= left <= (even + 1) * (culprits.size - at)
    invariant every id in 0..costs.size { culprits[..at].has(id) or costs[id] == (old costs)[id] }

    part = left / (culprits.size - at)
    costs[group_id].add(part)
    left -= part
  }
}

fn Cost.add(edit self, time: Micros) {
  @rerun_count += 1
  @time += time
}
