# flaky

Reads a folder of test results, and ranks unreliable tests by the build minutes that their reruns
wasted. It tells them apart from real breakages and failing machines, groups the tests that fail
together, and notes which groups seem to have recovered.

## Running it

    stet build -o tmp/flaky
    tmp/flaky example

That prints:

```text
Read 155 results of 5 tests on 24 revisions, from 2 files.

RERUNS
Cause             Reruns  Minutes
Flaky tests            5     50.0
Real breakages         1     10.0
Failing machines       1     10.0
Total                  7     70.0

FLAKY TESTS: 3 in 2 groups, the most wasteful first
1. 30.0 minutes in 3 reruns
    checkout.pays
      flaked in 3 of 27 runs, up to revision 472b07b
      last failed 2026-12-14; passes since: 3 (recovery takes 27)
    checkout.refunds
      flaked in 3 of 27 runs, up to revision 472b07b
      last failed 2026-12-14; passes since: 3 (recovery takes 27)
2. 20.0 minutes in 2 reruns - seems to have recovered
    login.expires
      flaked in 2 of 4 runs, up to revision da4b923
      last failed 2026-11-06; passes since: 26 (recovery takes 20)

BREAKAGES: failed on a revision and never passed there, the latest first
Test          Revisions  Failed again  Last failed  On revision
search.ranks          1             1  2026-11-20   0ade7c2

RUNS SET ASIDE: failed 90% of their tests or more
Machine  Runs  At fault  Last run    On revision
ci-3        1         1  2026-12-06  0716d97
```

| Option | Default | |
|-|-|-|
| `--top N` | 20 | Show at most N entries in each list. Totals still cover everything. |
| `--aside-percent N` | 90 | Set a run aside if it fails at least N percent of its tests, not counting skips, |
| `--aside-failures N` | 5 | and at least N of them. |

It exits with 0 after a report, 1 for a bad row (with its file and line) or no results, 2 for a wrong
option or a file that can't be read as UTF-8, and 3 if the output was lost. Ten million results take
about 6 seconds and 800 MB.

## The results

Every `.csv` file in the folder and below it is read. Each has a header, and a row for each result.
Files, rows and columns may come in any order, and other columns are ignored.

| Column | |
|-|-|
| `revision` | The code that was tested, such as a commit's hash. |
| `machine` | Where it ran. |
| `attempt` | 1 for the first try at a build, 2 for its first rerun, and so on. |
| `test` | The test's full name. |
| `outcome` | `pass`, `fail` or `skip`. `passed`, `failed`, `error` and `skipped` work too. |
| `duration` | The test's time, in seconds. |
| `started` | When the test or its run started, as in `2026-11-02T09:00:00Z`. |
| `build` | Optional. Tells apart jobs on one revision that count their attempts separately. |

## Reading the report

- A **run** is what one machine did in one attempt. A **rerun** is any attempt after the first, and
  its minutes are the sum of its tests' durations.
- A test is **flaky** if it both passed and failed on one revision, outside the runs set aside.
- A rerun is charged to flaky tests only if every test that failed in the attempt before it is flaky
  on that revision. If they're in several groups, those share its minutes.
- A group **seems to have recovered** once each of its tests has passed 20 times since it last
  failed, and that streak is three times its old average of runs per flake.
- Under breakages, **Failed again** counts the revisions on which the test failed more than once.
  On the others, nobody checked whether it was a flake.
- A machine is **at fault** for a run set aside if a test that it failed only passed in the runs
  that were kept on that revision. Otherwise the code may be to blame.

NOTES.md has the finer rules, and the open questions.

## What's proved, and what's tested

These are proved, for any results once they've been read and arranged by revision, attempt and run:

- A run is set aside exactly when it meets both thresholds. Skips don't count toward either.
- The ranking holds just the tests that both passed and failed on one revision, outside the runs set
  aside. A skip is neither.
- Grouping puts each flaky test in exactly one group. Which tests share a group is only tested.
- The time charged to the groups and the other causes adds up to exactly the time of the reruns,
  and the groups are in order of their time. The report then rounds each figure to 0.1 minutes.
- An attempt's failure is blamed on flaky tests exactly when it has failed tests and all of them are
  flaky, and then on just those tests. Pairing a rerun with the attempt before it and with its
  revision's results, choosing among the other causes, and which group gets which share are only
  tested.
- A test's streak counts only passes that started after all the failures that were found for it, and
  no group recovers while a test's streak is under 20. Finding a test's results, and how much longer
  a rare flake needs, are only tested.

Reading the files, the lists of breakages and machines, and the report's text are only tested. The
tests also compare groups and charges with a slow model on generated results, and run the built
program on a million results with planted faults. Overflow and indexes are checked at run time where
they aren't proved. The runtime lets the program read its folder and nothing else.
