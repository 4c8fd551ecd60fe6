# Reviews

## 2027-01-07, of b256544

I found one small bug, and no report that breaks a rule in README.md or NOTES.md.

### What I tried
- About 4,000 random histories, mixed between CSV and XML, with extra tries, retries of failures,
  ties, time zones, other thresholds and `--since`. Below the overview, every report matched a model
  that I wrote for this review.
- Odd dates, times, durations and names, and results on each side of midnight.
- Files cut short, repeated, nested or reached through links, a named pipe, a full disk, testcases
  quoted inside CDATA, and other XML in several encodings.
- Ten million results in several shapes (5 seconds and 780 MB for a usual suite, and 7 seconds and
  1.4 GB with ten tests in a run), 500,000 attempts of one build, and 200,000 XML files.

### Bugs
1. **Other XML in UTF-16 without a byte-order mark stops the report.** It's minor: such files are
   rare, and the message names the file.
   - Input:

         mkdir in && cp example/*.csv in
         printf '<?xml version="1.0" encoding="UTF-16LE"?><coverage/>' |
           iconv -t UTF-16LE > in/coverage.xml
         tmp/main --layout '{revision}/{attempt}' in

   - Right answer: the example's report, with "Ignored 1 file not in CSV or JUnit XML." The file is
     well formed, its root isn't JUnit's, and NOTES.md says that other XML is ignored even if it's
     in UTF-16. With a byte-order mark, it is ignored.
   - What it did: no report, exit code 1, and "flaky: coverage.xml:1: malformed XML: a character
     that XML doesn't allow". UTF-16BE does the same.

### For the owner to decide
Each of these follows the written rules, but could hurt a user. I ran them all.

1. **A disabled test can "recover".** GoogleTest writes one as `<testcase status="notrun"
   result="suppressed">`, with no `skipped` child, so it's read as a pass. A test that flaked once
   and was then disabled for 20 revisions "seems to have recovered". One that failed and was then
   disabled on the same revision is flaky. SPEC.md says that a skip is neither a pass nor a failure.
   Should these count as skips?
2. **`--since` can make a rare flake look mended.** A test passes 500 times in November, flakes on
   December 1, passes its rerun, and then passes on 20 more revisions. The whole report says
   "recovery takes 1,506". With `--since 2026-12-01` it says "flaked in 1 of 2 runs" and "seems to
   have recovered". Should the passes that recovery takes come from the whole history?
3. **A revision that crosses DATE gives lines that look wrong.** These are the open questions in
   NOTES.md. A pass at 23:50 and a failure at 00:10 give a flaky test that "flaked in 1 of 1 run". A
   failure at 23:50 and its rerun at 00:10 give "No failure on record".
4. **Tests with one name in different suites are one test,** if they have no `classname`. If
   `works` passes in suite A on one machine and fails in suite B on another, it's called flaky. If
   they agree, on one machine, one is dropped as an exact repeat. Should the suite's name count?
5. **One odd value in any file, however old, stops the whole report.** Test runners do write these:
   `time="1,234.5"`, `name=""` for a class whose setup failed, two testcases with one name and
   different times, and a color code in `system-out` (even as `&#27;` in XML 1.1). So does XML that
   holds no results, if it's empty, is in UTF-32, or has a DOCTYPE's entity in its root's tag.
6. **A CSV file that's cut inside its last cell can pass unnoticed.** With `test` as the last
   column, a rerun's pass of `login` that's cut to `log` makes `login` a breakage, with no warning.
   Should a last row with no line end be reported?
7. **Grouping can be slow,** as README.md says. With 200,000 tests, of which a random 20% flake on
   each of 40 revisions, the report takes 44 seconds.

These are already recorded in NOTES.md, and behave as it says. A machine that dies partway through
a run, or during a retry of failures, has its time charged to flaky tests. A test that fails on just
one platform is flaky. A revision that fails everything on every machine gives "No breakages were
found".

## 2027-01-07, of 56d2476

I found no new bug. The code hasn't changed since the review above, so its bug is still open.

### What I tried
I looked where that review didn't.
- 60,000 randomly altered JUnit files, against Python's expat parser. Every well-formed one gave the
  same answer as a plain file of the testcases that expat saw. The malformed ones that were accepted
  had their faults where README.md says that nothing is checked.
- The ticket's two "must hold" rules, on 2,000 random histories, against a build from before
  `--since` (b21cca2). Shuffling, splitting and repeating their results changed nothing below the
  overview, and the total minutes and the count left out were right.
- Many ways to name the folder, file names that aren't UTF-8, 600 nested folders, links of several
  kinds, a file replaced during each of 300 reports, and a report written into its own folder.
- A row quoted inside a cell, terminal escapes in names, the largest option values, and the 23 cases
  in examples.jsonl and ticket.jsonl.
- A CSV file and an XML file of 4.5 GB each, 30 million XML references, and lists 300,000 long.

### For the owner to decide
None of these breaks a written rule, but each could hurt a user. I ran them all.

1. **Jobs that are rerun one at a time lose their cause.** Some CI services number attempts across
   all of a pipeline's jobs. `a` (1 minute) and `b` (60 minutes) flake in attempt 1, in two builds.
   Attempt 2 reruns `a`, and attempt 3 reruns `b`. The 60 minutes go to "No failure on record", and
   `b` ranks last, with "0.0 minutes in 0 reruns". Without the `build` column, they go there too.
   Should a rerun's cause come from the last attempt in which its tests ran?
2. **A flaky group that has a machine to itself is blamed on machines.** Six database tests are one
   shard, and all fail and then pass on each of 10 revisions, on 10 different machines. The report
   says "No flaky tests were found", and has each machine at fault. Should it point out runs set
   aside that failed the same tests on many machines? `--aside-failures 7` would keep these runs.
3. **A suite's own error isn't seen.** A `testsuite` has an `error` child and no testcase in both
   attempts, as when it can't be loaded, and a test in another suite flakes. The build was red
   anyway, but that test pays for the whole rerun, and "No breakages were found". Should such an
   error count as a failure, or be mentioned in the overview?
4. **Passes on older code can make a test "recover".** It flakes on the newest revision, and then
   passes 20 times on one that it had already passed on a month before, as on a release branch. It
   "seems to have recovered", though no new code was tried. Should a streak count only revisions
   that were first seen after the last failure?
5. **A linked folder of results is dropped almost silently.** With the example's November behind a
   link named `2026-11`, the report has 55 of the 155 results, and `login.expires` is gone. The only
   sign is "Ignored 1 file not named *.csv." Should the overview name links to folders?
6. **Hidden files can stop the report.** macOS leaves `._2026-11.csv` in archives and on shared
   disks, and Emacs leaves a dangling link, `.#2026-11.csv`. Each gives exit code 2, and is named.
   Should names that begin with a dot be ignored?
7. **One outage is enough to slow grouping,** though README.md warns only of "many attempts". With
   200,000 tests, and 4,000 revisions that each run 2,000 of them, of which 5% flake, the report
   takes 9 seconds. If one full run also fails 80% of the suite, it takes 25. A contrived history,
   with that outage and exactly two other flakes for each test, takes 74 seconds for 1.3 million
   results, and 4 minutes for 400,000 tests and 2.6 million results.
