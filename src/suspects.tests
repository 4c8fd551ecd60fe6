import ./sketches { sketch, sketch_since }

fn occasion(hour: Int, revision: Size) -> Occasion {
  Occasion { started: Moment.epoch() + 1h * hour, revision }
}

test "flakes and runs set aside aren't breakages, and the latest comes first" {
  history = sketch(["s 1 m FFP", "s 2 m FPP", "r 1 m FPP", "t 1 m P-F", "u 1 bad FFFFF"])
  expect broken_tests(history) == [
    BrokenTest { test_id: 2, revision_count: 1, repeated_count: 0, last: occasion(3, 2) },
    BrokenTest { test_id: 0, revision_count: 2, repeated_count: 1, last: occasion(2, 0) },
  ]
}

test "a machine is only at fault if the same code passed in another run" {
  history = sketch(["r 1 n FFFFF", "r 2 m PPPPP", "s 1 m FFFFF", "s 2 n FFFFF", "t 1 o PPPPF"])
  expect suspect_machines(history) == [
    SuspectMachine { name: "n", aside_count: 2, at_fault_count: 1, last: occasion(3, 1) },
    SuspectMachine { name: "m", aside_count: 1, at_fault_count: 0, last: occasion(2, 1) },
  ]
}

test "machines are ordered by their runs at fault, then by their runs set aside, then by name" {
  unclear = ["s 1 d FFFFF", "s 1 c FFFFF", "s 2 c FFFFF", "s 3 c FFFFF", "t 1 b FFFFF"]
  history = sketch(unclear[..] + ["r 1 e FFFFF", "r 2 m PPPPP"])
  expect suspect_machines(history).map(machine => machine.name) == ["e", "c", "b", "d"]
}

test "a run that's set aside is dated by its earliest start" {
  // The last three lines are parts of one run, whose middle tests started first.
  history = sketch(["s 1 m P", "r 1 bad ..FF", "r 1 bad FF", "r 1 bad ....F"])
  expect suspect_machines(history)[0].last == occasion(1, 0)
}

test "a breakage is dated by its latest failure, whichever attempt that's in" {
  history = sketch(["r 1 m F", "r 3 m F", "r 2 m F"])
  expect broken_tests(history)[0].last == occasion(2, 0)
}

test "a broken test has failed again if it had an extra try" {
  expect broken_tests(sketch(["r 1 m F+F-+"])).map(broken => broken.repeated_count) == [1, 0, 0]
}

fn is_at_fault(lines: [Str]) -> Bool { suspect_machines(sketch(lines))[0].at_fault_count == 1 }

test "only own outcomes say what a machine failed" {
  expect is_at_fault(["r 1 bad F+FFFF-+", "r 2 m P....."])
  expect not is_at_fault(["r 1 bad FFFFF-+", "r 2 m .....P"])
}

test "a test that needed an extra try elsewhere doesn't show that a machine was at fault" {
  expect not is_at_fault(["r 1 bad FFFFF", "r 2 m P+"])
}

test "failures that are left out add nothing to a breakage" {
  expect broken_tests(sketch_since(["r 1 m FF", "s 1 m F+F"], ["s 2 m F."]))
    == [BrokenTest { test_id: 0, revision_count: 1, repeated_count: 0, last: occasion(2, 1) }]
}

test "a pass that's left out still shows that a test wasn't broken" {
  expect broken_tests(sketch_since(["r 1 m PF"], ["r 2 m FP"])).is_empty()
}

test "a run set aside is listed unless all of it is left out, and is dated by the rest" {
  history = sketch_since(["r 1 n FFFFF", "r 1 m FFFFF", "s 1 m FFF"], ["s 1 m ...FF", "s 2 o P"])
  expect suspect_machines(history)
    == [SuspectMachine { name: "m", aside_count: 1, at_fault_count: 1, last: occasion(3, 1) }]
}

test "leaving results out never sets a healthy run aside" {
  expect suspect_machines(sketch_since(["r 1 m FFFFFPP"], ["r 2 m FFFFF"])).is_empty()
  expect suspect_machines(sketch_since(["r 1 m PP"], ["r 1 m ..FFFFF"])).is_empty()
}
