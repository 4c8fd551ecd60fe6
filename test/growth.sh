#!/bin/sh
# Runs the built program on results that are large in different ways. Each case takes a few seconds
# at most, and is meant to catch work that grows with the square of its size.
set -eu
mkdir results

# Takes a name, a line that the report has to have, and awk statements that call row().
check() {
  awk '
  function row(revision, build, attempt, machine, test, is_failed) {
    printf "r%d,b%d,%d,m%d,t%d,%s,0.6,2026-11-02T%d:00:00Z\n",
      revision, build, attempt, machine, test, is_failed ? "fail" : "pass", hour
  }
  BEGIN {
    srand(1)
    hour = 12
    print "revision,build,attempt,machine,test,outcome,duration,started"
    '"$3"'
  }' > results/all.csv

  (ulimit -t 30; exec "$PROGRAM" results > report) ||
    { echo "$1: no report within 30 seconds of CPU time"; exit 1; }
  grep -qxE -- "$2" report || { echo "$1: expected the line '$2' in:"; cat report; exit 1; }
}

check "20 outages that each fail a random 40% of a large suite" 'Flaky tests +20 +20,000\.0' '
  for (a = 1; a <= 21; a++) for (t = 0; t < 100000; t++) row(0, 0, a, 0, t, a < 21 && rand() < 0.4)'

check "many revisions, each with a group of its own" 'FLAKY TESTS: 250,000 in 250,000 groups, .*' '
  for (n = 0; n < 250000; n++) for (a = 1; a <= 2; a++) row(n, 0, a, 0, n, a == 1)'

check "many builds of one revision" '1\. 2,500\.0 minutes in 250,000 reruns' '
  for (n = 0; n < 250000; n++) for (a = 1; a <= 2; a++) row(0, n, a, 0, 0, a == 1)'

check "many attempts, each with a new breakage" 'Real breakages +250,000 +2,500\.0' '
  for (n = 1; n <= 250001; n++) row(0, 0, n, 0, n, 1)'

check "many failing machines" '\.\.\. and 199,980 more machines \(see --top\)' '
  for (n = 0; n < 200000; n++) for (t = 0; t < 5; t++) row(0, 0, 1, n, t, 1)'

check "a long chain of retries that fail again" 'No runs were set aside\.' '
  for (t = 5; t < 10; t++) row(0, 0, 1, 0, t, 0)
  for (n = 1; n <= 200000; n++) for (t = 0; t < 5; t++) row(0, 0, n, 0, t, 1)'

check "many machines that each retry their own failures" 'No runs were set aside\.' '
  for (n = 0; n < 50000; n++) for (a = 1; a <= 2; a++) for (t = 0; t < 7 - a; t++)
    row(0, 0, a, n, 6 * n + t, t < 5)'

check "one test that flakes on many revisions" '.*; passes since: 125,000 \(recovery takes 20\)' '
  for (n = 0; n < 125000; n++) row(n, 0, 1, 0, 0, 1)
  hour = 13
  for (n = 0; n < 250000; n++) row(n, 0, 2, 0, 0, 0)'
