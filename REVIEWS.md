# Reviews

## 2027-01-07, of b256544

I found one small bug, and no report that breaks a rule in README.md or NOTES.md.

### What I tried
- About 4,000 random histories, mixed between CSV and XML, with extra tries, retries of failures,
  ties, time zones, other thresholds and `--since`. Below the overview, every report matched a model
  that I wrote for this review.
- Odd dates, times, durations and names, and results on each side of midnight.
- Files cut short, repeated, nested or reached through links, a named pipe, a full disk, testcases
  quoted inside CDATA, and other XML in several encodings.
- Ten million results in several shapes (5 seconds and 780 MB for a usual suite, and 7 seconds and
  1.4 GB with ten tests in a run), 500,000 attempts of one build, and 200,000 XML files.

### Bugs
1. **Other XML in UTF-16 without a byte-order mark stops the report.** It's minor: such files are
   rare, and the message names the file.
   - Input:

         mkdir in && cp example/*.csv in
         printf '<?xml version="1.0" encoding="UTF-16LE"?><coverage/>' |
           iconv -t UTF-16LE > in/coverage.xml
         tmp/main --layout '{revision}/{attempt}' in

   - Right answer: the example's report, with "Ignored 1 file not in CSV or JUnit XML." The file is
     well formed, its root isn't JUnit's, and NOTES.md says that other XML is ignored even if it's
     in UTF-16. With a byte-order mark, it is ignored.
   - What it did: no report, exit code 1, and "flaky: coverage.xml:1: malformed XML: a character
     that XML doesn't allow". UTF-16BE does the same.

### For the owner to decide
Each of these follows the written rules, but could hurt a user. I ran them all.

1. **A disabled test can "recover".** GoogleTest writes one as `<testcase status="notrun"
   result="suppressed">`, with no `skipped` child, so it's read as a pass. A test that flaked once
   and was then disabled for 20 revisions "seems to have recovered". One that failed and was then
   disabled on the same revision is flaky. SPEC.md says that a skip is neither a pass nor a failure.
   Should these count as skips?
2. **`--since` can make a rare flake look mended.** A test passes 500 times in November, flakes on
   December 1, passes its rerun, and then passes on 20 more revisions. The whole report says
   "recovery takes 1,506". With `--since 2026-12-01` it says "flaked in 1 of 2 runs" and "seems to
   have recovered". Should the passes that recovery takes come from the whole history?
3. **A revision that crosses DATE gives lines that look wrong.** These are the open questions in
   NOTES.md. A pass at 23:50 and a failure at 00:10 give a flaky test that "flaked in 1 of 1 run". A
   failure at 23:50 and its rerun at 00:10 give "No failure on record".
4. **Tests with one name in different suites are one test,** if they have no `classname`. If
   `works` passes in suite A on one machine and fails in suite B on another, it's called flaky. If
   they agree, on one machine, one is dropped as an exact repeat. Should the suite's name count?
5. **One odd value in any file, however old, stops the whole report.** Test runners do write these:
   `time="1,234.5"`, `name=""` for a class whose setup failed, two testcases with one name and
   different times, and a color code in `system-out` (even as `&#27;` in XML 1.1). So does XML that
   holds no results, if it's empty, is in UTF-32, or has a DOCTYPE's entity in its root's tag.
6. **A CSV file that's cut inside its last cell can pass unnoticed.** With `test` as the last
   column, a rerun's pass of `login` that's cut to `log` makes `login` a breakage, with no warning.
   Should a last row with no line end be reported?
7. **Grouping can be slow,** as README.md says. With 200,000 tests, of which a random 20% flake on
   each of 40 revisions, the report takes 44 seconds.

These are already recorded in NOTES.md, and behave as it says. A machine that dies partway through
a run, or during a retry of failures, has its time charged to flaky tests. A test that fails on just
one platform is flaky. A revision that fails everything on every machine gives "No breakages were
found".
