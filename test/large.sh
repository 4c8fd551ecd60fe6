#!/bin/sh
# Runs the built program on three months of results with planted faults, and checks that it finds
# them. TESTS is the size of the suite. There are 900 revisions, so the default gives about a
# million results.
set -eu
tests=${TESTS:-1000}

mkdir results
awk -v tests="$tests" '
function outcome(t, r, attempt, machine) {
  if (machine == "dead") return "fail"
  if (t == 4 && r % 100 == 7) return "fail"                       # a real breakage
  if (t == 5) return "skip"
  if (attempt == 2) return "pass"
  if (t <= 1 && r % 10 == 1) return "fail"                        # a pair that keeps flaking
  if (t == 2 && r % 10 == 2 && r < 300) return "fail"             # a test that was mended
  if (t >= tests / 2 && r == 893) return "fail"                   # an outage of half the suite
  return "pass"
}
function run(r, attempt, machine,    t, result, red, started) {
  started = sprintf("2026-%02d-%02dT%02d:%02d:00Z", 9 + int(r / 300), 1 + int(r / 10) % 30, r % 10, attempt)
  for (t = 0; t < tests; t++) {
    result = outcome(t, r, attempt, machine)
    if (result == "fail") red = 1
    printf "rev%d,%s,%d,suite.test_%05d,%s,%.6f,%s\n", r, machine, attempt, t, result, 600 / tests, started > file
  }
  return red
}
BEGIN {
  for (r = 0; r < 900; r++) {
    file = "results/" r ".csv"
    print "revision,machine,attempt,test,outcome,duration,started" > file
    if (run(r, 1, r % 50 == 5 ? "dead" : "m" r % 4)) run(r, 2, "m0")
    close(file)
  }
}'

"$PROGRAM" results > report

expect_line() {
  grep -qxE -- "$1" report || { echo "expected the line '$1' in:"; cat report; exit 1; }
}

# Each run takes 10 minutes.
expect_line 'Flaky tests +121 +1,210\.0'
expect_line 'Real breakages +9 +90\.0'
expect_line 'Failing machines +18 +180\.0'
expect_line 'Total +148 +1,480\.0'
expect_line 'FLAKY TESTS: [0-9,]+ in 3 groups, .*'
expect_line '1\. 900\.0 minutes in 90 reruns'
expect_line '2\. 300\.0 minutes in 30 reruns - seems to have recovered'
expect_line '3\. 10\.0 minutes in 1 rerun'
expect_line 'suite\.test_00004 +9 +9 +2026-11-21 +rev807'
expect_line 'dead +18 +18 +2026-11-26 +rev855'

# This leaves revisions 440 to 899, by when the mended test had stopped flaking.
"$PROGRAM" --since 2026-10-15 results > report
expect_line 'Left out [0-9,]+ results from before 2026-10-15\.'
expect_line 'FLAKY TESTS: [0-9,]+ in 2 groups, .*'
expect_line '1\. 460\.0 minutes in 46 reruns'
expect_line 'Total +60 +600\.0'
expect_line 'suite\.test_00004 +4 +4 +2026-11-21 +rev807'
expect_line 'dead +9 +9 +2026-11-26 +rev855'
