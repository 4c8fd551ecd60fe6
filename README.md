# flaky

When tests fail at random, people rerun the build and stop trusting it. `flaky` tells you which
tests to mend first. It reads a folder of test results, in CSV or JUnit XML, and ranks the
unreliable tests by the build minutes that their reruns wasted. It tells them apart from real
breakages and failing machines, and notes which seem to have recovered.

## Running it

Put your results in a folder, with a row for each time that a test ran. The folder `example` has two
months of rows like these, in which a test failed and then passed on the same code:

```csv
revision,machine,attempt,test,outcome,duration,started
b6589fc,ci-1,1,login.expires,fail,50,2026-11-02T09:00:00Z
b6589fc,ci-1,2,login.expires,pass,50,2026-11-02T09:20:00Z
```

Build the program, and give it the folder:

    stet build -o tmp/flaky
    tmp/flaky example

That prints:

```text
Read 155 results of 5 tests on 24 revisions, from 2 files.

RERUNS
Cause             Reruns  Minutes
Flaky tests            5     50.0
Real breakages         1     10.0
Failing machines       1     10.0
Total                  7     70.0

FLAKY TESTS: 3 in 2 groups, the most wasteful first
1. 30.0 minutes in 3 reruns
    checkout.pays
      flaked in 3 of 27 runs, up to revision 472b07b
      last failed 2026-12-14; passes since: 2 (recovery takes 27)
    checkout.refunds
      flaked in 3 of 27 runs, up to revision 472b07b
      last failed 2026-12-14; passes since: 2 (recovery takes 27)
2. 20.0 minutes in 2 reruns - seems to have recovered
    login.expires
      flaked in 2 of 4 runs, up to revision da4b923
      last failed 2026-11-06; passes since: 25 (recovery takes 20)

BREAKAGES: failed on a revision and never passed there, the latest first
Test          Revisions  Failed again  Last failed  On revision
search.ranks          1             1  2026-11-20   0ade7c2

RUNS SET ASIDE: failed 90% of their tests or more
Machine  Runs  At fault  Last run    On revision
ci-3        1         1  2026-12-06  0716d97
```

## Reading the report

Start at the top of FLAKY TESTS. Here the two checkout tests fail together and have wasted half an
hour, so mend them first. `login.expires` seems to be mended already. `search.ranks` was really
broken on one revision, and the machine `ci-3` once failed tests that passed elsewhere.

A **revision** is one version of the code, and an **attempt** is one try at building it. A **run**
is what one machine did in one attempt. A run that fails nearly everything says more about its
machine than about its tests, so it's **set aside**. The other runs are **kept**, and tests are
judged by those alone. A skipped test has neither passed nor failed.

**RERUNS** says where the time went. A **rerun** is a **later attempt**, which is any after the
first, or an **extra try**, which is a further, failed try at one test inside a run, and only comes
from JUnit XML. Each rerun's time is charged once, to its cause.

**FLAKY TESTS** lists the tests that both passed and failed on one revision. Each such failure is a
**flake**. Tests that tend to flake together make a group, since they may need the same fix. "Flaked
in 3 of 27 runs" counts a test's runs up to its last flake.

"Passes since" is a test's **streak**: its passes since it last failed, on revisions where it never
failed. Recovery takes a streak of at least 20, and at least three times the test's old average of
runs per flake. A group "seems to have recovered" when each of its tests has such a streak.

**BREAKAGES** lists the tests that were **broken** on a revision, which means that they failed there
and never passed. "Failed again" counts the revisions on which a test failed more than once. On the
others, it wasn't tried again in a kept run.

**RUNS SET ASIDE** lists those runs' machines. A machine is **at fault** for a run if it failed a
test that only passed in that revision's kept runs. Otherwise the code may be to blame.

## What's proved, and what's only tested

These are proved for any results and any thresholds, with or without `--since`:

- Just the right runs are set aside, and deciding that changes no result.
- The tests that are ranked are exactly the flaky ones. Each is in just one group, no group is
  empty, and the groups are in order of the time charged to them.
- Each rerun goes to the cause or the groups that "Who pays for a rerun" gives it, and groups share
  it equally, to a microsecond. Each group's and each cause's count of reruns is exact.
- The charges add up to exactly the time that the reruns took, and no group pays more than the time
  of the reruns that mending it could have helped to save.
- Every figure under a flaky test's name is exact.
- A group is said to have recovered exactly when all its tests have, even those that `--top` hides.

The proofs begin once the results have been read and arranged by revision, attempt and run, and end
at the figures that are handed over for printing. They use the plain definitions in
src/definitions.stet, and are about calls that return. Overflow, indexes and lookups are checked at
run time where they aren't proved, and the runtime lets the program read its folder and nothing
else.

These are only tested:

- The options and the files are read correctly, with their outcomes, names, times, repeats and
  conflicts, and the right XML is ignored or refused.
- The right tests share a group, and groups that tie are in the right order. A group's minutes, its
  rank and its recovery are proved only for the tests that it was given.
- The lists of breakages and machines are right.
- `--since` leaves out just the results from before its date, and none of those counts in a test's
  "passes since" or "skips since".
- Two reports agree where NOTES.md says that they must: in CSV and XML, with later attempts
  renumbered, and with and without `--since`.
- The text is right, including the overview, the totals, the place of each figure, the rounding to
  0.1 minutes and the lists that `--top` cuts short.

The tests compare the report, apart from its overview and padding, with a slow model's on generated
results. They also run the built program on a million results with planted faults, and on large
JUnit files.

## Options and exit codes

| Option | Default | |
|-|-|-|
| `--layout PATTERN` | | Read JUnit XML too, from folders that fit PATTERN. |
| `--since DATE` | | Report only on recent results. DATE is a day in the calendar, written as `2026-12-01`. |
| `--top N` | 20 | Show at most N entries in each list. Totals still cover everything. |
| `--aside-percent N` | 90 | Set a run aside only if it fails at least N percent of its tests, not counting skips. |
| `--aside-failures N` | 5 | Set a run aside only if it fails at least N tests. |

The program exits with 0 after a report, 1 for bad results (naming the file) or none to report on,
2 for a wrong option or a file that can't be read as UTF-8, and 3 if the output was lost.

## Results in CSV

Every `.csv` file in the folder and below it is read, and each needs a header. Files, rows and
columns may come in any order, and other columns are ignored.

| Column | |
|-|-|
| `revision` | The code that was tested, such as a commit's hash. |
| `machine` | Where it ran. |
| `attempt` | 1 for the first try at a build, and higher for each rerun. There may be gaps. |
| `test` | The test's full name. |
| `outcome` | `pass`, `fail` or `skip`. `passed`, `failed`, `error` and `skipped` work too. |
| `duration` | The test's time, in seconds. |
| `started` | When the test or its run started, as in `2026-11-02T09:00:00Z`. |
| `build` | Optional. Tells apart jobs on one revision that are rerun separately. |

Two results for one test in one run count once if they agree in everything, extra tries included.
Otherwise they conflict, and are refused with the test's name. So tests in one run need different
names.

## Results in JUnit XML

With `--layout`, `.xml` files are read too, into the same history. JUnit XML doesn't give a revision
or an attempt, so those come from the folders. Say that reports/4f1c2aa/try-1/ci-1/shop.xml holds:

```xml
<testsuite name="shop" timestamp="2026-11-02T09:00:00">
  <testcase classname="checkout" name="pays" time="60">
    <flakyFailure message="timed out" time="90"/>
  </testcase>
  <testcase classname="search" name="ranks" time="30">
    <failure message="wrong order"/>
    <rerunFailure message="wrong order"/>
  </testcase>
  <testcase classname="login" name="expires" time="12"/>
</testsuite>
```

Then `tmp/flaky --layout '{revision}/try-{attempt}/{machine}' reports` prints:

```text
Read 3 results of 3 tests on 1 revision, from 1 file.

RERUNS
Cause           Reruns  Minutes
Flaky tests          1      1.5
Real breakages       1      0.5
Total                2      2.0

FLAKY TESTS: 1 in 1 group, the most wasteful first
1. 1.5 minutes in 1 rerun
    checkout.pays
      flaked in 1 of 2 runs, up to revision 4f1c2aa
      last failed 2026-11-02; passes since: 0 (recovery takes 20)

BREAKAGES: failed on a revision and never passed there, the latest first
Test          Revisions  Failed again  Last failed  On revision
search.ranks          1             1  2026-11-02   4f1c2aa

No runs were set aside.
```

The pattern's parts match a file's first folders below the one that's read, and the file may lie
deeper. A part is `*`, for any folder, or exact text with at most one placeholder. `{revision}` and
`{attempt}` are required, `{build}`, `{machine}` and `{started}` are optional, and none may repeat.

Each `testcase`, in suites of any depth, is one result, whose values otherwise follow CSV's rules:

| Value | |
|-|-|
| Test | `classname`, a dot and `name`, or just one of them if the other is blank. Only `classname` may be missing. |
| Own outcome | Fail with a `failure` or `error` child, else skip with a `skipped` child or a mark, else pass. |
| Duration | `time`, or 0 without one. `1,234.5` is read, but `1,234` is ambiguous, and refused. |
| Machine | `{machine}`, or else the nearest `hostname` on or around the testcase. |
| Start | `{started}`, or else the nearest `timestamp`. Either is UTC if it has no zone. |
| Extra tries | Each `flakyFailure`, `flakyError`, `rerunFailure` or `rerunError` child. |

A testcase is marked as not run if its `status` is `notrun`, `disabled` or `skipped`, or its
`result` is `suppressed` or `skipped`, in any letter case.

An extra try has the testcase's start, and also its duration if the try gives no `time`. The
overview doesn't count it. Tries that are written as separate testcases are repeats or conflicts,
and not extra tries.

XML whose root isn't `testsuites` or `testsuite` is ignored, wherever it lies, and even if it's
damaged after the root's opening tag, or is in UTF-16 of either byte order, with or without the
mark. Any other malformed XML, a JUnit file that isn't UTF-8 or doesn't fit the pattern, and a
missing or bad value are refused. Colour codes, and any other control characters but NUL, are
accepted in text, CDATA and attribute values, raw or as numbered references.

## The finer rules

NOTES.md has the rules for ties, odd input and other rare cases.

### Which runs are set aside

An attempt's **attempt before** is the latest earlier one with any result, even a skip, on that
revision and in that build. A run is a **retry of failures** if every test that it passed or failed
had failed in a kept run of the attempt before. Those tests may well fail again on a healthy
machine, so such a run is always kept. Any other is set aside if it meets both `--aside` thresholds.

Only **own outcomes**, and not extra tries, say what a run failed, for the thresholds, retries of
failures, a machine's fault and the next attempt's cause. In judging a test, each extra try in a
kept run counts as one more run in which it failed. So a test that needed one doesn't show that a
machine was at fault.

### Who pays for a rerun

A later attempt takes the sum of its tests' durations, without their extra tries. It's charged to
the first of these that applies:

1. "No failure on record" pays if there's no attempt before, or nothing failed in it.
2. "Real breakages" pay if a test that failed there is broken on that revision.
3. "Failing machines" pay if a machine is at fault for a run there.
4. "Machine or code, unclear" pays if any other run there was set aside.
5. Otherwise only flaky tests failed there, and their groups share the time equally.

An extra try in a kept run is charged to its test's group if the test is flaky on that revision, and
otherwise to real breakages. In a run set aside, it's charged to failing machines if the machine is
at fault for that run, and is otherwise unclear.

### Recent results

With `--since DATE`, the results that started before that day's midnight in UTC are **left out**,
with their extra tries, and the others are **recent**. Every file is still read and checked. The
overview still counts all that was read, and ends with a line such as "Left out 42 results from
before 2026-12-01."

The reruns, the groups, "flaked in N of M runs", the breakages and the runs set aside cover only
recent results, so a test is listed as flaky only if it has a recent flake. A later attempt goes to
"No failure on record" if its attempt before has no recent failure, and only groups that have one
there can pay for it.

What's left out still counts in judging the rest. It helps to decide which attempt came before,
which runs are set aside, which machines are at fault, whether a test is flaky or broken on a
revision, and whether a breakage or a machine would have caused a rerun anyway. A test's streak, and
the passes that its recovery takes, also go by the whole history.

## Limits

- Jobs that are rerun singly need a build, from the `build` column or `{build}`. Without one, a
  job's rerun takes its cause from the attempt before it, which may be another job's rerun.
- An attempt whose results were lost is passed over. The next one takes its cause from the last on
  record, and may count as a retry of that one's failures.
- Flaky tests that fail together, and have a machine to themselves, are set aside if there are five
  or more, and the machines are blamed. A higher `--aside-failures` keeps those runs.
- A machine that dies partway through a run, or during a retry of failures, can go unlisted. Its
  failures then count against the tests, which can look flaky.
- A test that fails on just one platform looks flaky, unless the platform is in its name.
- A revision that fails everything on every machine shows no breakages, and its reruns are unclear.
- A class whose setup fails once is listed as a breakage even if the rerun is green, since no
  testcase passes under that name.
- A suite's own `error`, outside any testcase, isn't seen, so a flaky test can pay for a build that
  was red anyway.
- A suite's name is no part of a test's. Testcases with one name and no `classname` are one test.
- Passes on older code, such as a release branch, count toward recovery.
- A revision that crosses DATE can give "flaked in 1 of 1 run", or "No failure on record".
- One bad file, however old, stops the report. That includes XML that's empty, is in UTF-32 or has a
  DOCTYPE's entity in its root's tag, and hidden files such as `._2026-11.csv` and `.#2026-11.csv`.
- A CSV file that's cut inside its last cell can pass unnoticed.
- The syntax inside an XML declaration or a DOCTYPE isn't checked, and nor are namespaces, or which
  characters beyond ASCII a name has.
- A linked folder isn't read, and only counts as one ignored file.
- Ten million results, in either format, take about 6 seconds and 800 MB, plus the size of the
  largest file.
- Grouping slows with the square of the tests if thousands flake in one attempt, and otherwise
  seldom together. One outage is enough. With 200,000 tests, one run that failed 80% of them took a
  report from 9 seconds to 25, and a contrived history of 400,000 tests took 4 minutes. 25,000
  tests, with a random 30% failing in each of 100 attempts, take about 10 seconds.
