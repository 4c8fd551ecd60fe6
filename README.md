# flaky

Reads a folder of test results, and ranks unreliable tests by the build minutes that their reruns
wasted. It tells them apart from real breakages and failing machines, groups the tests that fail
together, and notes which groups seem to have recovered.

## Running it

    stet build -o tmp/flaky
    tmp/flaky example

That prints:

```text
Read 155 results of 5 tests on 24 revisions, from 2 files.

RERUNS
Cause             Reruns  Minutes
Flaky tests            5     50.0
Real breakages         1     10.0
Failing machines       1     10.0
Total                  7     70.0

FLAKY TESTS: 3 in 2 groups, the most wasteful first
1. 30.0 minutes in 3 reruns
    checkout.pays
      flaked in 3 of 27 runs, up to revision 472b07b
      last failed 2026-12-14; passes since: 2 (recovery takes 27)
    checkout.refunds
      flaked in 3 of 27 runs, up to revision 472b07b
      last failed 2026-12-14; passes since: 2 (recovery takes 27)
2. 20.0 minutes in 2 reruns - seems to have recovered
    login.expires
      flaked in 2 of 4 runs, up to revision da4b923
      last failed 2026-11-06; passes since: 25 (recovery takes 20)

BREAKAGES: failed on a revision and never passed there, the latest first
Test          Revisions  Failed again  Last failed  On revision
search.ranks          1             1  2026-11-20   0ade7c2

RUNS SET ASIDE: failed 90% of their tests or more
Machine  Runs  At fault  Last run    On revision
ci-3        1         1  2026-12-06  0716d97
```

| Option | Default | |
|-|-|-|
| `--top N` | 20 | Show at most N entries in each list. Totals still cover everything. |
| `--aside-percent N` | 90 | Set a run aside if it fails at least N percent of its tests, not counting skips, |
| `--aside-failures N` | 5 | and at least N of them, unless it's a retry of failures. |

It exits with 0 after a report, 1 for a bad row (with its file and line) or no results, 2 for a wrong
option or a file that can't be read as UTF-8, and 3 if the output was lost. Ten million results take
about 6 seconds and 800 MB, plus the size of the largest file. Grouping is slower if thousands of
tests flake in each of many attempts, and seldom the same ones: 25,000 tests, with a random 30%
failing in each of 100 attempts, take about 10 seconds, and that grows with the square of the tests.

## The results

Every `.csv` file in the folder and below it is read. Each has a header, and a row for each result.
Files, rows and columns may come in any order, and other columns are ignored.

| Column | |
|-|-|
| `revision` | The code that was tested, such as a commit's hash. |
| `machine` | Where it ran. |
| `attempt` | 1 for the first try at a build, 2 for its first rerun, and so on. |
| `test` | The test's full name. |
| `outcome` | `pass`, `fail` or `skip`. `passed`, `failed`, `error` and `skipped` work too. |
| `duration` | The test's time, in seconds. |
| `started` | When the test or its run started, as in `2026-11-02T09:00:00Z`. |
| `build` | Optional. Tells apart jobs on one revision that count their attempts separately. |

## Reading the report

- A **run** is what one machine did in one attempt. A **rerun** is any attempt after the first, and
  its minutes are the sum of its tests' durations.
- A run is a **retry of failures** if every test that it passed or failed had failed in the attempt
  just before, on that revision and in that build, in a run that wasn't set aside. It's never set
  aside, whatever the options. So a machine that dies during such a retry can't be told from tests
  that fail again: the failures count against the tests, and the machine isn't listed.
- A test is **flaky** if it both passed and failed on one revision, outside the runs set aside.
- A rerun is charged to flaky tests only if every test that failed in the attempt before it is flaky
  on that revision, and no run there was set aside. If they're in several groups, those share its
  minutes.
- **Passes since** is a test's streak: its passes since it last failed, on revisions where it never
  failed, all outside the runs set aside.
- A group **seems to have recovered** once each of its tests has a streak of at least 20, and at
  least three times its old average of runs per flake.
- Under breakages, **Failed again** counts the revisions on which the test failed more than once,
  outside the runs set aside. On the others, it wasn't tried again, or its retries were set aside.
- A machine is **at fault** for a run set aside if a test that it failed only passed in the runs
  that were kept on that revision. Otherwise the code may be to blame.

NOTES.md has the finer rules, and the open questions.

## What's proved, and what's tested

These are proved, for any results once they've been read and arranged by revision, attempt and run,
and for any thresholds. The claims use the plain definitions in src/definitions.stet.

- A run is set aside exactly when it meets both thresholds and isn't a retry of failures. Skips
  count toward none of those. Deciding that alters no result.
- The ranking holds just the tests that both passed and failed on one revision, outside the runs set
  aside. A skip is neither. Each of those tests is in it once, no group is empty, and the groups are
  in order of their time.
- The time charged to the groups and the other causes adds up to exactly the time of the reruns.
- A group is charged for a rerun exactly when one of its tests failed in the attempt just before, in
  the same build, every test that failed there is flaky on that revision, and no run there was set
  aside. The groups that caused a rerun share it equally, to within a microsecond. No group pays
  more than those reruns took.
- Every other rerun goes to the cause that NOTES.md gives it, and each group's and cause's count of
  reruns is exact.
- A group's heading says that it seems to have recovered exactly when each of its tests, even one
  that `--top` hides, has a streak of at least 20 passes and three times its old runs per flake. The
  streak counts only passes that started after every failure of that test, on revisions where it
  never failed, all outside the runs set aside.
- A test's counts of flakes, runs, passes and skips, its last failure and its last flaky revision
  are those of its results outside the runs set aside.

The proofs stop there. These are only tested:

- Reading the options and the files, and putting each row in its place. Of that, all that's proved
  is that a revision's attempts come out in order.
- Which tests share a group, and the order of groups that tie.
- The lists of breakages and machines.
- The rest of the report's text: that the proved figures are printed in the right places, the
  totals, rounding to 0.1 minutes, and cutting the lists short for `--top`.

The tests compare the report, apart from its overview and padding, with a slow model's on generated
results. They also run the built program on a million results with planted faults.

The claims are about calls that return. Overflow, indexes and lookups are checked at run time where
they aren't proved. The runtime lets the program read its folder and nothing else.
