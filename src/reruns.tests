import ./sketches { minute, sketch, sketch_since }

fn causes(lines: [Str]) -> List<Cause> { find(sketch(lines)).map(rerun => rerun.cause) }

test "a rerun takes the time of all its results, on all its machines" {
  expect find(sketch(["r 1 m FPP", "r 2 m P-.", "r 2 n ..P"]))
    == [Rerun { duration: 3 * minute, cause: :flaky([0]) }]
}

test "a first attempt is no rerun, even in a second build" {
  expect causes(["r 1 m F merge", "r 1 m P nightly"]).is_empty()
}

test "each rerun is blamed on the attempt before it" {
  expect causes(["r 1 m FFP", "r 2 m PPF", "r 3 m PPP"]) == [:flaky([0, 1]), :flaky([2])]
}

test "a flaky test isn't blamed beside a real breakage" {
  expect causes(["r 1 m FF", "r 2 m PF"]) == [:other(:breakage)]
}

test "a flaky test can be really broken on another revision" {
  expect causes(["r 1 m F", "r 2 m P", "s 1 m F", "s 2 m F"]) == [:flaky([0]), :other(:breakage)]
}

test "a flaky test isn't blamed beside a failing machine" {
  expect causes(["r 1 bad .FFFFF", "r 1 m F", "r 2 m PPPPPP"]) == [:other(:machine)]
}

test "a rerun that lands on a failing machine is still blamed on what caused it" {
  expect causes(["r 1 m FPPPP", "r 2 bad FFFFF", "r 3 m PPPPP"]) == [:flaky([0]), :other(:machine)]
}

test "a retry of just the failed tests isn't blamed on its machine if they fail again" {
  five: Cause = :flaky([0, 1, 2, 3, 4])
  expect causes(["r 1 m FFFFFPP", "r 2 m FFFFF", "r 3 m PPPPP"]) == [five, five]
  expect causes(["r 1 m FFFFFPP", "r 2 m FFFFF", "r 3 m FFFFF", "r 4 m PPPPP"])
    == [five, five, five]
}

test "flaky tests never pay for the rerun after a run set aside" {
  unclear: Cause = :other(:unclear)
  elsewhere: List<Str> = ["r 1 m FFFFFPP daily", "r 1 m FFFFFPP nightly"]

  // It repeated their flakes, but the attempt between skipped them or reran only another shard.
  expect causes([
    "r 1 m FFFFFPF",
    each("r 2 m -----.F", "r 2 m ......F"),
    "r 3 m FFFFF",
    "r 4 m PPPPPPP",
  ])[2] == unclear

  // They only flaked in other builds.
  expect causes(elsewhere + ["r 1 bad FFFFF merge", "r 2 m PPPPP merge"]) == [unclear]
  expect causes(elsewhere + ["r 1 bad FFFFF merge", "r 2 bad FFFFF merge", "r 3 m PPPPP merge"])
    == [unclear, unclear]

  // They flaked later, or beside it, or some of them had passed since.
  expect causes(["r 1 bad FFFFF", "r 2 m FFFPP", "r 3 m PPPFF"]) == [unclear, :flaky([0, 1, 2])]
  expect causes(["r 1 bad FFFFF", "r 1 m FFFFFPP", "r 2 m PPPPP"]) == [unclear]
  expect causes(["r 1 m FFFPP", "r 2 m PPPFF", "r 3 bad FFFFF", "r 4 m PPPPP"])
    == [:flaky([0, 1, 2]), :flaky([3, 4]), unclear]
}

test "no machine is blamed for a revision that fails everywhere" {
  expect causes(["r 1 m FFFFF", "r 2 n FFFFF"]) == [:other(:unclear)]
}

test "a rerun is unexplained after a green attempt, a skip or another build's failure" {
  unexplained: List<Cause> = [:other(:unexplained)]
  expect causes(["r 1 m P-", "r 2 m FP"]) == unexplained
  expect causes(["r 2 m P"]) == unexplained
  expect causes(["r 1 m F merge", "r 2 m P nightly"]) == unexplained
}

test "a gap is passed over, but not an attempt that has only skips" {
  expect causes(["r 1 m F", "r 3 m P"]) == [:flaky([0])]
  expect causes(["r 1 m F", "r 3 m -", "r 5 m P"]) == [:flaky([0]), :other(:unexplained)]
}

test "each extra try is a rerun, and its time is no part of its attempt's" {
  extra = Rerun { duration: minute, cause: :flaky([1]) }
  expect find(sketch(["r 1 m FP+", "r 2 m PP++"]))
    == [Rerun { duration: 2 * minute, cause: :flaky([0]) }, extra, extra, extra]
}

test "an extra try never causes the next attempt, but may show its cause to be a flake" {
  expect causes(["r 1 m P+", "r 2 m P"]) == [:other(:unexplained), :flaky([0])]
  expect causes(["r 1 m F-+", "r 2 m P."]) == [:flaky([0]), :other(:breakage)]
  expect causes(["r 1 m F", "r 2 m P+"]) == [:flaky([0]), :flaky([0])]
}

test "in a kept run, a test that's flaky there pays for its extra try whatever else failed" {
  expect causes(["r 1 m P+F+"]) == [:flaky([0]), :other(:breakage)]
  expect causes(["r 1 bad FFFFF", "r 2 m P+PPPP"]) == [:other(:machine), :flaky([0])]
  expect causes(["r 1 m P+", "s 1 m F+"]) == [:flaky([0]), :other(:breakage)]
}

test "in a run set aside, an extra try goes by that run's fault, and never to a test" {
  expect causes(["r 1 bad F+FFFF", "r 1 m P+P"]) == [:other(:machine), :flaky([0])]
  expect causes(["r 1 bad F+FFFF", "r 1 m F"]) == [:other(:unclear)]
  expect causes(["r 1 bad F+FFFF", "r 1 dead .....F+FFFF", "r 1 m .....P"])
    == [:other(:unclear), :other(:machine)]
}

fn causes_since(earlier: [Str], lines: [Str]) -> List<Cause> {
  find(sketch_since(earlier, lines)).map(rerun => rerun.cause)
}

test "what's left out is no rerun, and no part of one" {
  expect causes_since(["r 1 m FP+", "r 2 m PP+"], ["s 1 m PP"]).is_empty()
  expect find(sketch_since(["r 1 m PPP", "r 2 m P+P"], ["r 2 m ..P+"])) == [
    Rerun { duration: minute, cause: :other(:unexplained) },
    Rerun { duration: minute, cause: :flaky([2]) },
  ]
}

test "a rerun is unexplained if all the failures before it are left out" {
  unexplained: List<Cause> = [:other(:unexplained)]
  expect causes_since([each("r 1 m FP", "r 1 m PPF", "r 1 m FFFFF")], ["r 2 m PP"]) == unexplained
  expect causes_since(["r 1 m F"], ["r 1 m .P", "r 2 m PP"]) == unexplained
}

test "an attempt that's left out isn't passed over" {
  expect causes_since(["r 3 m P"], ["r 1 m F", "r 5 m P"]) == [:other(:unexplained)]
}

test "flaky tests aren't blamed beside a breakage or a failing machine that's left out" {
  flake: List<Str> = ["r 1 m .....F", "r 2 m PPPP.P"]
  expect causes_since(["r 1 m ....F"], flake) == [:other(:breakage)]
  expect causes_since(["r 1 bad FFFF..F"], flake) == [:other(:machine)]
  expect causes_since(["r 1 bad FFFFF", "r 1 m FFFFFP other", "r 1 n PPPPP other"], flake)
    == [:other(:unclear)]
}

test "a flake that's left out has no share in a rerun" {
  expect causes_since(["r 1 m F"], ["r 1 m .F", "r 2 m PP"]) == [:flaky([1])]
}
