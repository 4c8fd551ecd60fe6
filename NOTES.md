# Notes

## Open questions about the spec
- **May a pass that shows a breakage to be a flake shorten the streak that recovery takes?** Say a
  test flaked in 1 of 10 runs, so recovery takes 30, and has a streak of 25. If it now passes on an
  old revision where it had only failed, that failure becomes a flake, recovery takes 20, and it
  seems to have recovered. The owner asked both that no pass on a revision where a test failed bring
  it nearer to recovery, and that the passes it takes be worked out as before. They clash here, and
  we keep the second, so rule 8 speaks of the streak. The alternative is a number of passes that
  doesn't fall when a failure turns out to be a flake.

## Rules that must always hold
1. A test is called flaky if, and only if, it both passed and failed on one revision, outside the
   runs set aside.
2. A run is set aside exactly when it meets both thresholds and isn't a retry of failures.
3. Each rerun's time is charged once: no minute is counted twice, and none goes missing.
4. A skipped test counts as neither a pass nor a failure.
5. Flaky tests aren't charged for a rerun that a real breakage or a failing machine would have
   caused anyway, and never for one whose attempt before had a run set aside. A machine that dies
   during a retry of failures isn't seen as failing.
6. Every flaky test is in exactly one group, and the group that wasted the most comes first.
7. A group isn't said to have recovered until each of its tests has kept passing since it last
   failed.
8. No pass on a revision where a test failed, outside the runs set aside, counts toward its streak.

## Other rules
The owner has decided these:
- Results are in CSV, and have a required start time.
- "Nearly everything" is 90% and 5 failures by default. So a dead machine goes unnoticed in a suite
  of under 5 tests, or if it dies halfway through a run.
- Flaky tests pay only if they alone made the build red.
- A streak needn't be recent, so a test that has since been skipped or deleted can have recovered.
- A chain of links makes a group, even if partial outages link most of a large suite by chance.
- A test that passes on one platform and fails on another, on one revision, is flaky. Put the
  platform in the test's name to keep them apart.

The rest are our own choices:
- Header names and outcomes are read in any case, and spaces around a cell are dropped. Spaces
  outside a cell's quotes are refused, and so is a .csv file with no header, even an empty one.
- Revisions, machines, builds and tests are matched by their exact names, so a short hash and a
  long one are two revisions.
- Durations are rounded to the microsecond. A skipped test's may be blank, and any that it has
  counts as build time.
- A result that's repeated exactly counts once. Two different results for one test in one run are
  refused.
- A link named *.csv is read if it leads to a file without leaving the folder, and refused
  otherwise. Other links, even to folders, aren't followed, and count as ignored files.
- Two flaky tests are grouped if they flaked together in more than half of the attempts in which
  either did, even if that's just once. A test that's linked to any member joins the group.
- A rerun's cause comes from the attempt just before it, in the same build. If several apply, a
  breakage comes first, then a machine, then an unclear run. If that attempt is missing, it's
  unexplained.
- A run that's set aside is held against its machine only for tests that otherwise just passed on
  that revision. If it failed only flaky tests, the next rerun is unclear, unless a breakage or
  another machine explains it.
- A rerun that several groups caused is split equally among them, whatever their sizes. It's in
  each one's count of reruns, so those counts can add up to more than the total.
- Groups that tie are listed by name. A flaky test that caused no rerun is still listed.
- A test's streak has only passes that started strictly after its last failure of any kind, outside
  the runs set aside. Its skips since then count on any revision. Its rate of flaking is taken from
  the start of the results to its last flake, and a real breakage counts there as a run but not as a
  flake. The passes that recovery takes are rounded up. Start times are trusted as they are, and
  dates are shown in UTC.
- A run that's set aside is dated by its earliest start, and a breakage by its latest failure. If
  several revisions tie for the latest, the first by name is shown.
- Machines are listed by their runs at fault, then by their runs set aside, and then by name.
  Breakages that tie are listed by name.
- A test that failed once and was never tried again on that revision counts as a breakage. A test
  can be flaky on one revision and broken on another, and is then in both lists.
- A revision that fails nearly everything on every machine has all its runs set aside. No machine
  is at fault for it, and its reruns are unclear.
