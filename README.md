# flaky

Reads a folder of test results, in CSV or JUnit XML, and ranks unreliable tests by the build minutes
that their reruns wasted. It tells them apart from real breakages and failing machines, groups the
tests that fail together, and notes which groups seem to have recovered.

## Running it

    stet build -o tmp/flaky
    tmp/flaky example

That prints:

```text
Read 155 results of 5 tests on 24 revisions, from 2 files.

RERUNS
Cause             Reruns  Minutes
Flaky tests            5     50.0
Real breakages         1     10.0
Failing machines       1     10.0
Total                  7     70.0

FLAKY TESTS: 3 in 2 groups, the most wasteful first
1. 30.0 minutes in 3 reruns
    checkout.pays
      flaked in 3 of 27 runs, up to revision 472b07b
      last failed 2026-12-14; passes since: 2 (recovery takes 27)
    checkout.refunds
      flaked in 3 of 27 runs, up to revision 472b07b
      last failed 2026-12-14; passes since: 2 (recovery takes 27)
2. 20.0 minutes in 2 reruns - seems to have recovered
    login.expires
      flaked in 2 of 4 runs, up to revision da4b923
      last failed 2026-11-06; passes since: 25 (recovery takes 20)

BREAKAGES: failed on a revision and never passed there, the latest first
Test          Revisions  Failed again  Last failed  On revision
search.ranks          1             1  2026-11-20   0ade7c2

RUNS SET ASIDE: failed 90% of their tests or more
Machine  Runs  At fault  Last run    On revision
ci-3        1         1  2026-12-06  0716d97
```

| Option | Default | |
|-|-|-|
| `--layout PATTERN` | | Read JUnit XML too, from folders that fit PATTERN. |
| `--since DATE` | | Report only on results that started on or after DATE, such as `2026-12-01`. |
| `--top N` | 20 | Show at most N entries in each list. Totals still cover everything. |
| `--aside-percent N` | 90 | Set a run aside if it fails at least N percent of its tests, not counting skips, |
| `--aside-failures N` | 5 | and at least N of them, unless it's a retry of failures. |

It exits with 0 after a report, 1 for bad results (naming the file) or none, 2 for a wrong option or
a file that can't be read as UTF-8, and 3 if the output was lost. Ten million results, in either
format, take about 6 seconds and 800 MB, plus the size of the largest file. Grouping can be slower,
as "Limits" says.

## Results in CSV

Every `.csv` file in the folder and below it is read. Each has a header, and a row for each result.
Files, rows and columns may come in any order, and other columns are ignored.

| Column | |
|-|-|
| `revision` | The code that was tested, such as a commit's hash. |
| `machine` | Where it ran. |
| `attempt` | 1 for the first try at a build, and higher for each rerun. There may be gaps. |
| `test` | The test's full name. |
| `outcome` | `pass`, `fail` or `skip`. `passed`, `failed`, `error` and `skipped` work too. |
| `duration` | The test's time, in seconds. |
| `started` | When the test or its run started, as in `2026-11-02T09:00:00Z`. |
| `build` | Optional. Tells apart jobs on one revision that are rerun separately. |

## Results in JUnit XML

With `--layout`, `.xml` files are read too, into the same history. JUnit XML doesn't give a revision
or an attempt, so those come from the folders. Say that reports/4f1c2aa/try-1/ci-1/shop.xml holds:

```xml
<testsuite name="shop" timestamp="2026-11-02T09:00:00">
  <testcase classname="checkout" name="pays" time="60">
    <flakyFailure message="timed out" time="90"/>
  </testcase>
  <testcase classname="search" name="ranks" time="30">
    <failure message="wrong order"/>
    <rerunFailure message="wrong order"/>
  </testcase>
  <testcase classname="login" name="expires" time="12"/>
</testsuite>
```

Then `tmp/flaky --layout '{revision}/try-{attempt}/{machine}' reports` prints:

```text
Read 3 results of 3 tests on 1 revision, from 1 file.

RERUNS
Cause           Reruns  Minutes
Flaky tests          1      1.5
Real breakages       1      0.5
Total                2      2.0

FLAKY TESTS: 1 in 1 group, the most wasteful first
1. 1.5 minutes in 1 rerun
    checkout.pays
      flaked in 1 of 2 runs, up to revision 4f1c2aa
      last failed 2026-11-02; passes since: 0 (recovery takes 20)

BREAKAGES: failed on a revision and never passed there, the latest first
Test          Revisions  Failed again  Last failed  On revision
search.ranks          1             1  2026-11-02   4f1c2aa

No runs were set aside.
```

The pattern's parts match a file's first folders below the one that's read, and the file may lie
deeper. A part is `*`, for any folder, or exact text with at most one placeholder. `{revision}` and
`{attempt}` are required, `{build}`, `{machine}` and `{started}` are optional, and none may repeat.

XML whose root isn't `testsuites` or `testsuite` is ignored, wherever it lies, and even if it's
damaged after the root's opening tag, or is in UTF-16 of either byte order, with or without the
mark. Any other malformed XML, a JUnit file that isn't UTF-8 or doesn't fit the pattern, and a
missing or bad value are refused. Each `testcase`, in suites of any depth, is one result, whose
values otherwise follow CSV's rules:

| Value | |
|-|-|
| Test | `classname`, a dot and `name`, or just one of them if the other is blank. Only `classname` may be missing. |
| Own outcome | Fail with a `failure` or `error` child, else skip with a `skipped` child or a mark, else pass. |
| Duration | `time`, or 0 without one. `1,234.5` is read, but `1,234` is ambiguous, and refused. |
| Machine | `{machine}`, or else the nearest `hostname` on or around the testcase. |
| Start | `{started}`, or else the nearest `timestamp`. Either is UTC if it has no zone. |
| Extra tries | Each `flakyFailure`, `flakyError`, `rerunFailure` or `rerunError` child. |

A testcase is **marked** as not run if its `status` is `notrun`, `disabled` or `skipped`, or its
`result` is `suppressed` or `skipped`, in any letter case.

Colour codes, and any other control characters but NUL, are accepted in text, CDATA and attribute
values, raw or as numbered references.

An **extra try** failed. It has the testcase's start, and its own `time`, or else the testcase's.
The overview doesn't count it.

**Tries that are written as separate testcases aren't seen as extra tries.** Two results for one
test in one run, in either format, are an exact repeat if they agree in everything, extra tries
included, and then count once. Otherwise they conflict, and are refused with the test's name. So
tests in one run need different names.

## Reading the report

- A **run** is what one machine did in one attempt. A **rerun** is a later attempt (any after the
  first) or an extra try. An attempt's minutes are the sum of its tests' durations, without their
  extra tries.
- An attempt's **attempt before** is the latest earlier one with any result on that revision, in
  that build, whatever `--since` says.
- Only own outcomes say what a run failed, for the thresholds, retries of failures, a machine's
  fault and the next attempt's cause. Otherwise, outside the runs set aside, each extra try counts
  as one more run in which its test failed.
- A run is a **retry of failures** if every test that it passed or failed had failed in the attempt
  before, in a run that wasn't set aside. It's never set aside, whatever the options. So a machine
  that dies during such a retry can't be told from tests that fail again: the failures count against
  the tests, and the machine isn't listed.
- A test is **flaky** if it both passed and failed on one revision, outside the runs set aside.
- A later attempt is charged to flaky tests only if every test that failed in the attempt before it
  is flaky on that revision, and no run there was set aside. If they're in several groups, those
  share its minutes.
- An extra try in a kept run is charged to its test's group if the test is flaky on that revision,
  and otherwise to real breakages. In a run set aside, it's charged to failing machines if the
  machine is at fault for that run, and is otherwise unclear.
- **Passes since** is a test's streak: its passes since it last failed, on revisions where it never
  failed, all outside the runs set aside.
- A group **seems to have recovered** once each of its tests has a streak of at least 20, and at
  least three times its old average of runs per flake.
- Under breakages, **Failed again** counts the revisions on which the test failed more than once,
  outside the runs set aside. On the others, it wasn't tried again, or its retries were set aside.
- A machine is **at fault** for a run set aside if a test that it failed only passed, with no
  extra try, in the runs that were kept on that revision. Otherwise the code may be to blame.

## Recent results

`--since 2026-12-01` leaves out the results that started before that day's midnight in UTC, with
their extra tries. The reruns, the groups, "flaked in N of M runs", the breakages and the runs set
aside then cover only the time since, and a test that flaked only earlier isn't listed. A test's
streak, and the passes that its recovery takes, come from the whole history, and so don't change.

Every file is still read and checked, and the overview still counts all that was read. It ends with
a line such as "Left out 42 results from before 2026-12-01." If no result started on or after DATE,
the exit code is 1. A DATE in another form, or one that isn't in the calendar, gives 2.

A revision may have results on both sides of DATE. The earlier ones still help to judge the later
ones:

- A run is set aside, and its machine is at fault, just as without `--since`.
- A failure since DATE is a flake, and not a breakage, if the test passed on that revision earlier.
- Flaky tests don't pay for a later attempt that an earlier breakage or machine would have caused
  anyway. If nothing failed since DATE in the attempt before, it goes to "No failure on record".
- A pass doesn't count toward a streak if the test failed on that revision earlier.

NOTES.md has the finer rules.

## Limits

- **Jobs that are rerun singly need a build,** from the `build` column or `{build}`. Without one, a
  job's rerun takes its cause from the attempt before it, which may be another job's rerun.
- **An attempt whose results were lost is passed over.** The next one takes its cause from the last
  on record, and may count as a retry of that one's failures.
- Flaky tests that fail together, and have a machine to themselves, are set aside if there are five
  or more, and the machines are blamed. A higher `--aside-failures` keeps those runs.
- A machine that dies partway through a run, or during a retry of failures, makes tests look flaky.
  So does a test that fails on just one platform, unless the platform is in its name. A revision
  that fails everything on every machine shows no breakages.
- A suite's own `error`, outside any testcase, isn't seen, so a flaky test can pay for a build that
  was red anyway.
- A suite's name is no part of a test's. Testcases with one name and no `classname` are one test.
- Passes on older code, such as a release branch, count toward recovery.
- A revision that crosses DATE can give "flaked in 1 of 1 run", or "No failure on record".
- One bad file, however old, stops the report. That includes XML that's empty, is in UTF-32 or has a
  DOCTYPE's entity in its root's tag, and hidden files such as `._2026-11.csv` and `.#2026-11.csv`.
- A CSV file that's cut inside its last cell can pass unnoticed.
- A linked folder isn't read, and only counts as one ignored file.
- Grouping slows with the square of the tests if thousands flake in one attempt, and otherwise
  seldom together. One outage is enough. With 200,000 tests, one run that failed 80% of them took a
  report from 9 seconds to 25, and a contrived history of 400,000 tests took 4 minutes. 25,000
  tests, with a random 30% failing in each of 100 attempts, take about 10 seconds.

## What's proved, and what's tested

The rules below are proved for any results and any thresholds. The proofs begin once the results
have been read and arranged by revision, attempt and run, and end at the figures that are handed
over for printing. The claims use the plain definitions in src/definitions.stet.

**Runs set aside**

- A run is set aside exactly when it meets both thresholds and isn't a retry of failures. Skips and
  extra tries make no difference to that, and deciding it changes no result.

**Flaky tests and recovery.** These rules ignore the runs set aside, and count an extra try as a
failure.

- A test is ranked exactly when it both passed and failed on one revision. A skip is neither.
- Each flaky test is in just one group, no group is empty, and the groups are in order of the time
  charged to them, most first.
- A test's streak counts just the passes that started after its last failure, on revisions where it
  never failed.
- A group "seems to have recovered" exactly when each of its tests, even one that `--top` hides, has
  a streak of at least 20, and at least three times its old average of runs per flake.
- The other figures under a test's name are exact: its flakes, its runs up to its last flake, that
  flake's revision, its last failure, its skips since then, and the passes that recovery takes.

**Rerun time**

- The time charged to the groups and the other causes adds up to exactly the time of the later
  attempts and the extra tries.
- Flaky tests pay for a later attempt exactly when its attempt before had failures, all of them were
  of tests that are flaky on that revision, and no run there was set aside. Extra tries don't count
  as failures here. Those tests' groups share the time equally, to a microsecond.
- A group pays for an extra try exactly when the test is in that group and flaky on that revision,
  and the run isn't set aside.
- No group pays more than its reruns took.
- Every other rerun goes to the cause that "Reading the report" and NOTES.md give it. Each group's
  and each cause's count of reruns is exact.

**With `--since`,** those rules are proved with these changes, whichever results are left out:

- A result or extra try that's left out adds no time, and isn't counted in "flaked in N of M runs".
  So a test is ranked only if it has a flake that isn't left out.
- A test's streak, and the passes that its recovery takes, go by all its results, left out or not.
- A rerun that's wholly left out is neither counted nor charged.
- A group pays only for a later attempt that follows a failure of its own that isn't left out.
- What's left out still counts in deciding which runs are set aside, whether a test passed or failed
  on a revision, and whether flaky tests alone made a build red.

The proofs stop there. These are only tested:

- Reading the options and the files, and putting each result and extra try in its place. That
  includes telling a skip from a pass, reading marks, names and times, and finding repeats and
  conflicts.
- That `--since` leaves out just the results from before DATE, that none of those counts in a
  test's "passes since" or "skips since", and that a DATE at or before the earliest result changes
  nothing below the overview. That a test's streak, and the passes that its recovery takes, come out
  the same in two reports, with and without `--since`.
- Which XML is ignored, and which is refused as malformed. What's inside an XML declaration or a
  DOCTYPE isn't checked, and nor are namespaces, or which characters beyond ASCII a name has.
- That results without extra tries give the same report in CSV, XML or both.
- That renumbering a build's later attempts, in the same order, doesn't change the report.
- Which tests share a group, and the order of groups that tie. A group's minutes, its rank and its
  recovery are proved only for the tests that it was given.
- The lists of breakages and machines.
- The rest of the report's text: the overview, that the proved figures are printed in the right
  places, the totals, rounding to 0.1 minutes, and cutting the lists short for `--top`.

The tests compare the report, apart from its overview and padding, with a slow model's on generated
results, with and without extra tries and `--since`. They also run the built program on a million
results with planted faults, and on large JUnit files.

The claims are about calls that return. Overflow, indexes and lookups are checked at run time where
they aren't proved. The runtime lets the program read its folder and nothing else.
