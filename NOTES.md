# Notes

## Open questions about the spec
None.

## Rules that must always hold
1. A test is called flaky if, and only if, it both passed and failed on one revision, outside the
   runs set aside. An extra try is a failure, here and in rule 7. With `--since`, the failure has to
   be recent.
2. A run is set aside exactly when it meets both thresholds and isn't a retry of failures. Extra
   tries never change which runs are set aside, and nor does `--since`.
3. Each rerun's time is charged once: no minute is counted twice, and none goes missing. Each extra
   try is a rerun, so the total is their time plus the later attempts' time. With `--since`,
   that's the time of just the recent results and extra tries.
4. A skipped test counts as neither a pass nor a failure. A testcase that's marked as not run, and
   has no failure, gives the same report as one with a `skipped` child.
5. Flaky tests aren't charged for a later attempt that a real breakage or a failing machine would
   have caused anyway, and never for one whose attempt before had a run set aside. A machine that
   dies during a retry of failures isn't seen as failing. A group pays for an extra try exactly when
   it's in a kept run, and its test is in that group and flaky on that revision.
6. Every flaky test is in exactly one group, and the group that wasted the most comes first.
7. A group isn't said to have recovered until each of its tests has kept passing since it last
   failed. No pass on a revision where a test failed, outside the runs set aside, counts toward its
   streak.
8. Results without extra tries give the same report, below the overview, whether they come in CSV,
   XML or both.
9. Renumbering a build's later attempts, keeping their order and keeping them above 1, never changes
   the report.
10. A DATE at or before the earliest result gives the same report as no `--since`, apart from the
    overview's last line.
11. `--since` never changes a listed test's "passes since", or the passes that its recovery takes.

## Other rules

### Files and values
- A link named *.csv, or with `--layout` *.xml, is read if it leads to a file without leaving the
  folder, and refused otherwise. Other links aren't followed, and count as ignored files.
- Header names and outcomes are read in any case. Spaces outside a cell's quotes are refused, and so
  is a .csv file with no header, even an empty one.
- Spaces around a cell, an attribute or a value in a path are dropped. One that's blank isn't
  missing, so a blank `hostname` or `timestamp` is refused if it's the one to use.
- Revisions, machines, builds and tests are matched by their exact names, so a short hash and a
  long one are two revisions.
- Durations are rounded to the microsecond. Only a skipped test's may be blank, in either format,
  and any that it has counts as build time.
- Start times are trusted as they are, and dates are shown in UTC.
- In an exact repeat, extra tries agree if they have the same times, whatever their order or
  elements.
- A control character in a name that the report shows is printed as U+FFFD.

### JUnit XML
- A pattern with an empty part or a stray brace is refused. A `*` beside other text is exact text.
- A JUnit file's folders have to fit the pattern and hold good values, even if it has no testcase.
- Elements are known by their names without any namespace. A testcase is read wherever it is below
  the root, except inside another testcase.
- A suite's `status` or `result` doesn't mark its testcases as not run.
- Commas in a `time`, even an extra try's, have to mark off every group of three digits before its
  decimal point, so `12,34.5` and `1234,567.5` are refused.
- A raw control character other than a tab or a line break is refused outside text, CDATA and
  attribute values, even in a comment.
- A JUnit file can't use entities that a DOCTYPE declares. Other XML is ignored even if it has them
  below its root, or is in Latin-1.
- JUnit in UTF-16 gives exit code 2, or 1 if it has no byte-order mark and its bytes pass for UTF-8,
  as CSV does.

### Groups
- Two flaky tests are linked if they flaked together in more than half of the attempts in which
  either did, even if that's just once. An attempt counts once, however many extra tries it has. A
  chain of links makes a group, even if partial outages link most of a large suite by chance.
- A shared rerun is in each group's count of reruns, so those counts can add up to more than the
  total.
- Groups that tie are listed by name. A flaky test that caused no rerun is still listed.

### Recovery
- A streak has only passes that started strictly after the test's last failure, even if that was a
  real breakage. Its skips since then count on any revision.
- A streak's passes may be old, so a test that has since been skipped or deleted can have
  recovered.
- A test's average of runs per flake is taken from the start of the results to its last flake. A
  real breakage counts there as a run but not as a flake, so a pass that shows a breakage to be a
  flake may lower the passes that recovery takes. Those are rounded up.

### Breakages and machines
- A test can be flaky on one revision and broken on another, and is then in both lists.
- With the default thresholds, a dead machine goes unnoticed in a suite of under 5 tests.
- A run that's set aside is dated by its earliest start, and a breakage by its latest failure. If
  several revisions tie for the latest, the first by name is shown.
- Machines are listed by their runs at fault, then by their runs set aside, and then by name.
  Breakages that tie are listed by name.

### With `--since`
- A run set aside that crosses DATE is listed, and dated by its earliest recent start.
- A later attempt that crosses DATE is one rerun, with the time of its recent results.
- A folder that has no results at all is refused with the date too.
