# Notes

## Open questions about the spec
- **What do the results look like?** SPEC.md gives no format. We read CSV, since JUnit XML has no
  standard place for a revision or an attempt. We also require a start time, which SPEC.md doesn't
  list, because recovery can't be judged without knowing what came last.
- **What is "nearly everything"?** We take 90% of the tests that passed or failed, and at least 5
  failures, so that a retry of one or two tests doesn't look like a dead machine. The price is that
  a dead machine goes unnoticed in a suite of under 5 tests. Options change both numbers. A machine
  that dies halfway through a run isn't set aside either, and its victims show up as one large group.
- **Who pays for a rerun with several causes?** We charge flaky tests only if they alone made the
  build red, since fixing them wouldn't have saved any other rerun.
- **What if a failing machine failed only tests that had just flaked in that build?** It looks just
  like a retry of the failed tests in which they all flaked again, so we charge the tests, though
  rule 5 would spare them if the machine was really at fault.
- **Should a retry of just the failed tests ever be set aside?** We set it aside like any run. So if
  10 tests are retried and 9 fail again, a healthy machine is listed (not at fault), the one that
  passed is listed as a breakage and not as flaky, and none counts as having failed again. The
  alternative is to keep a run that only repeats failures, and risk believing a dead machine.
- **Which passes show a recovery?** We count every pass after the last failure. So 20 passes on the
  very revision that flaked will do, even from other machines in the same attempt, and so will an
  old streak of a test that has since been skipped or deleted. The alternatives are to count
  revisions and not passes, and to ask for a recent one.
- **Should a chain of links make a group?** We say yes. But in a large suite, repeated outages that
  each fail a different part of it can link nearly all its tests by chance. The alternative is to
  ask each member to be close to the whole group, which splits some real groups.
- **Is a test that always passes on one platform and always fails on another flaky?** By SPEC.md it
  is, since the revision is the same. Put the platform in the test's name to keep them apart.

## Rules that must always hold
1. A test is called flaky if, and only if, it both passed and failed on one revision, outside the
   runs set aside.
2. A run in which a machine failed nearly everything is set aside, and no other run is.
3. Each rerun's time is charged once: no minute is counted twice, and none goes missing.
4. A skipped test counts as neither a pass nor a failure.
5. Flaky tests aren't charged for a rerun that a real breakage or a failing machine would have
   caused anyway.
6. Every flaky test is in exactly one group, and the group that wasted the most comes first.
7. A group isn't said to have recovered until each of its tests has kept passing since it last
   failed.

## Other rules
- Header names and outcomes are read in any case, and spaces around a cell are dropped. Spaces
  outside a cell's quotes are refused, and so is a .csv file with no header, even an empty one.
- Revisions, machines, builds and tests are matched by their exact names, so a short hash and a
  long one are two revisions.
- Durations are rounded to the microsecond. A skipped test's may be blank, and any that it has
  counts as build time.
- A result that's repeated exactly counts once. Two different results for one test in one run are
  refused.
- A link named *.csv is read if it leads to a file without leaving the folder, and refused
  otherwise. Other links, even to folders, aren't followed, and count as ignored files.
- Two flaky tests are grouped if they flaked together in more than half of the attempts in which
  either did, even if that's just once. A test that's linked to any member joins the group.
- A rerun's cause comes from the attempt just before it, in the same build. If several apply, a
  breakage comes first, then a machine, then an unclear run. If that attempt is missing, it's
  unexplained.
- A run that's set aside is held against its machine only for tests that otherwise just passed on
  that revision. If it failed only flaky tests, they pay for the next rerun only if each had flaked
  in an earlier attempt of that build, and not passed since. Otherwise that rerun is unclear.
- A rerun that several groups caused is split equally among them, whatever their sizes. It's in
  each one's count of reruns, so those counts can add up to more than the total.
- Groups that tie are listed by name. A flaky test that caused no rerun is still listed.
- A test's streak is its passes that started strictly after its last failure of any kind, outside
  the runs set aside. Its rate of flaking is taken from the start of the results to its last flake,
  and a real breakage counts there as a run but not as a flake. The passes that recovery takes are
  rounded up. Start times are trusted as they are, and dates are shown in UTC.
- A run that's set aside is dated by its earliest start, and a breakage by its latest failure. If
  several revisions tie for the latest, the first by name is shown.
- Machines are listed by their runs at fault, then by their runs set aside, and then by name.
  Breakages that tie are listed by name.
- A test that failed once and was never tried again on that revision counts as a breakage. A test
  can be flaky on one revision and broken on another, and is then in both lists.
- A revision that fails nearly everything on every machine has all its runs set aside. No machine
  is at fault for it, and its reruns are unclear.
