import ./sketches { minute, sketch, sketch_since }

test "groups are ranked by time, and not by how often they failed" {
  often = ["r 1 m F", "r 2 m F", "r 3 m P"]
  slow = ["s 1 m PFP", "s 2 m PPP"]
  ranking = Ranking.of(sketch(often[..] + slow))
  expect ranking.groups == [
    Group { tests: [1], cost: Cost { rerun_count: 1, time: 3 * minute } },
    Group { tests: [0], cost: Cost { rerun_count: 2, time: 2 * minute } },
  ]
  expect ranking.flaky_rerun_count == 3
}

test "flaky tests that caused no rerun are still listed, by name" {
  ranking = Ranking.of(sketch(["r 1 m PF x", "r 1 m FP y"]))
  expect ranking.groups
    == [Group { tests: [0], cost: Cost {} }, Group { tests: [1], cost: Cost {} }]
}

fn listed_since(earlier: [Str], lines: [Str]) -> List<List<TestId>> {
  Ranking.of(sketch_since(earlier, lines)).groups.map(group => group.tests)
}

test "a test is listed only for a recent failure, wherever its pass is" {
  expect listed_since(["r 1 m FPP+F"], ["r 2 m PFPP", "s 1 m PPPF"]) == [[1]]
}

test "the end of a failing machine's run makes no test flaky" {
  expect listed_since(["r 1 bad FFF"], ["r 1 bad ...FF", "r 2 m PPPPP"]).is_empty()
}

test "flakes that are left out neither link tests nor keep them apart" {
  together: List<Str> = ["r 1 m FF", "r 2 m FF", "r 3 m FF", "r 4 m PP"]
  expect listed_since(together, ["s 1 m FP", "s 2 m PF"]) == [[0], [1]]
  expect listed_since(["r 1 m FP", "r 2 m PF"], ["s 1 m FF", "s 2 m PP"]) == [[0, 1]]
}
