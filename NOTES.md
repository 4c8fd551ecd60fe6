# Notes

## Open questions about the spec
None.

## Rules that must always hold
1. A test is called flaky if, and only if, it both passed and failed on one revision, outside the
   runs set aside. An extra try is a failure, here and in rules 7 and 8. With `--since`, the failure
   has to have started on or after DATE.
2. A run is set aside exactly when it meets both thresholds and isn't a retry of failures. Extra
   tries never change which runs are set aside, and nor does `--since`.
3. Each rerun's time is charged once: no minute is counted twice, and none goes missing. Each extra
   try is a rerun, so the total is their time plus the later attempts' time. With `--since`,
   that's the time of just those results and extra tries that started on or after DATE.
4. A skipped test counts as neither a pass nor a failure. A testcase that's marked as not run, and
   has no failure, gives the same report as one with a `skipped` child.
5. Flaky tests aren't charged for a later attempt that a real breakage or a failing machine would
   have caused anyway, and never for one whose attempt before had a run set aside. A machine that
   dies during a retry of failures isn't seen as failing. A group pays for an extra try exactly when
   it's in a kept run, and its test is in that group and flaky on that revision.
6. Every flaky test is in exactly one group, and the group that wasted the most comes first.
7. A group isn't said to have recovered until each of its tests has kept passing since it last
   failed.
8. No pass on a revision where a test failed, outside the runs set aside, counts toward its streak.
9. Results without extra tries give the same report, below the overview, whether they come in CSV,
   XML or both.
10. A DATE at or before the earliest result gives the same report as no `--since`, apart from the
    overview's last line.
11. Renumbering a build's later attempts, keeping their order and keeping them above 1, never
    changes the report.
12. `--since` never changes a listed test's "passes since", or the passes that its recovery takes.

## Other rules
The owner has decided these:
- Results are in CSV, or with `--layout` in JUnit XML too, and have a required start time.
- Only own outcomes say what a run failed, for the thresholds, retries of failures, a machine's
  fault and the next attempt's cause. Otherwise an extra try in a kept run is one more failed run.
- An extra try that no group pays for goes to real breakages if its run is kept. In a run set aside
  it goes to failing machines if the machine is at fault for that run, and is otherwise unclear.
- A pass that shows a breakage to be a flake may lower the passes that recovery takes.
- "Nearly everything" is 90% and 5 failures by default. So a dead machine goes unnoticed in a suite
  of under 5 tests, or if it dies halfway through a run.
- Flaky tests pay for a later attempt only if they alone made the build red.
- A streak needn't be recent, so a test that has since been skipped or deleted can have recovered.
- A chain of links makes a group, even if partial outages link most of a large suite by chance.
- A test that passes on one platform and fails on another, on one revision, is flaky. Put the
  platform in the test's name to keep them apart.
- A test that needed an extra try in a kept run doesn't show that a machine was at fault.
- Once an XML file's opening root tag has been read, and isn't JUnit's, the file is ignored, even if
  it's cut short or malformed further on. XML that goes wrong before that point is refused, and so
  is a malformed JUnit file.
- `--since DATE` leaves out of the report the results that started before that day's midnight in
  UTC, with their extra tries. They're still read and checked, and the overview counts them.
- With `--since`, earlier results still help to judge later ones on the same revision. They add to
  no figure below the overview but the passes that recovery takes.
- With `--since`, a later attempt goes to "No failure on record" if all the failures that led to it
  were before DATE.
- The limits that README.md lists stay as they are.

The rest are our own choices:
- Header names and outcomes are read in any case, and spaces around a cell are dropped. Spaces
  outside a cell's quotes are refused, and so is a .csv file with no header, even an empty one.
- Revisions, machines, builds and tests are matched by their exact names, so a short hash and a
  long one are two revisions.
- Durations are rounded to the microsecond. A skipped test's may be blank, and any that it has
  counts as build time.
- Commas in an XML `time`, even an extra try's, have to mark off every group of three digits before
  its decimal point, so `12,34.5` and `1234,567.5` are refused.
- A result that's repeated exactly counts once. Two different results for one test in one run are
  refused. Extra tries are the same if they have the same times, whatever their order or elements.
- A link named *.csv, or with `--layout` *.xml, is read if it leads to a file without leaving the
  folder, and refused otherwise. Other links, even to folders, aren't followed, and count as ignored
  files.
- A pattern with an empty part or a stray brace is refused. A `*` beside other text is exact text.
- A JUnit file's folders have to fit the pattern and hold good values, even if it has no testcase.
- Spaces around an attribute or a value in a path are dropped. One that's blank isn't missing, so a
  blank `hostname` or `timestamp` is refused if it's the one to use, and so is a blank `time`,
  except on a skipped testcase. A testcase needs a `name` attribute, though it may be blank.
- Only a testcase's own `status` and `result` mark it as not run, and not its suite's.
- A raw control character other than a tab or a line break is refused in XML outside text, CDATA and
  attribute values, even in a comment. One in a name that the report shows is printed as U+FFFD.
- XML elements are known by their names without any namespace. A testcase is read wherever it is
  below the root, except inside another testcase.
- A JUnit file has to be UTF-8, like a CSV file, and can't use entities that a DOCTYPE declares.
  Other XML is ignored even if it's in Latin-1, or has such entities below its root. JUnit in UTF-16
  gives exit code 2, or 1 if it has no byte-order mark and its bytes pass for UTF-8, as CSV does.
- Two flaky tests are grouped if they flaked together in more than half of the attempts in which
  either did, even if that's just once. An attempt counts once, however many extra tries it has. A
  test that's linked to any member joins the group.
- A later attempt's cause comes from its attempt before, even one that has only skips. If several
  apply, a breakage comes first, then a machine, then an unclear run. If it has no attempt before,
  it's unexplained.
- A run that's set aside is held against its machine only for tests that otherwise just passed on
  that revision. If it failed only flaky tests, the next attempt is unclear, unless a breakage or
  another machine explains it.
- A rerun that several groups caused is split equally among them, whatever their sizes. It's in
  each one's count of reruns, so those counts can add up to more than the total.
- Groups that tie are listed by name. A flaky test that caused no rerun is still listed.
- A test's streak has only passes that started strictly after its last failure of any kind, outside
  the runs set aside. Its skips since then count on any revision. Its rate of flaking is taken from
  the start of the results to its last flake, and a real breakage counts there as a run but not as a
  flake. The passes that recovery takes are rounded up. Start times are trusted as they are, and
  dates are shown in UTC.
- A run that's set aside is dated by its earliest start, and a breakage by its latest failure. If
  several revisions tie for the latest, the first by name is shown.
- Machines are listed by their runs at fault, then by their runs set aside, and then by name.
  Breakages that tie are listed by name.
- A test that failed once and was never tried again on that revision counts as a breakage. A test
  can be flaky on one revision and broken on another, and is then in both lists.
- A revision that fails nearly everything on every machine has all its runs set aside. No machine
  is at fault for it, and its reruns are unclear.
- With `--since`, a run that crosses DATE is judged whole, and so is its machine's fault. If it's
  set aside, it's listed, and dated by its earliest start since DATE.
- With `--since`, a later attempt that crosses DATE is one rerun, with the time of its results since
  then. If flaky tests alone caused it, only the groups whose failures were since DATE share it.
- With `--since`, a folder that has no results at all is refused with the date too.
