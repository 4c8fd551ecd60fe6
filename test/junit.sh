#!/bin/sh
# Runs the built program on JUnit XML that's large in different ways, to catch work that grows with
# the square of its size. TESTS is the size of the first case's suite, which has 1,000 runs.
set -eu
tests=${TESTS:-500}

# Takes a name, a line that the report has to have, and awk statements that call run() to start a
# file, and then write to it.
check() {
  rm -rf results
  awk -v tests="$tests" '
  function finish() { if (file) { print "</testsuite>" > file; close(file) } }
  function run(revision, attempt) {
    finish()
    system("mkdir -p results/r" revision "/" attempt)
    file = "results/r" revision "/" attempt "/r.xml"
    print "<testsuite hostname=\"m\" timestamp=\"2026-11-02T12:00:00\">" > file
  }
  function start(test) { printf "<testcase classname=\"suite\" name=\"t%d\" time=\"0.6\">", test > file }
  function testcase(test, children) { start(test); print children "</testcase>" > file }
  BEGIN {
    '"$3"'
    finish()
  }'

  (ulimit -t 30; exec "$PROGRAM" --layout '{revision}/{attempt}' results > report) ||
    { echo "$1: no report within 30 seconds of CPU time"; exit 1; }
  grep -qxE -- "$2" report || { echo "$1: expected the line '$2' in:"; cat report; exit 1; }
}

check "a flake behind many green builds" '1\. 10\.0 minutes in 1,000 reruns' '
  for (r = 0; r < 1000; r++) {
    run(r, 1)
    for (t = 0; t < tests; t++) testcase(t, t == 7 ? "<flakyFailure/>" : "")
  }'

check "a large suite whose tests all have an extra try" 'FLAKY TESTS: 200,000 in 1 group, .*' '
  run(0, 1)
  for (t = 0; t < 200000; t++) testcase(t, "<flakyError/>")'

check "one test with many extra tries" ' +flaked in 500,000 of 500,001 runs, .*' '
  run(0, 1)
  start(0)
  for (n = 0; n < 500000; n++) print "<flakyFailure time=\"" n % 1000 "\"/>" > file
  print "</testcase>" > file'

check "many extra tries in a run set aside" 'Machine or code, unclear +200,000 +2,000\.0' '
  run(0, 1)
  for (t = 0; t < 200000; t++) testcase(t, "<failure/><rerunFailure/>")'

check "deep suites, each with a testcase" 'Read 200,000 results of 200,000 tests .*' '
  run(0, 1)
  for (t = 0; t < 200000; t++) { print "<testsuite>" > file; testcase(t, "") }
  for (t = 0; t < 200000; t++) print "</testsuite>" > file'

check "a testcase with many attributes" 'Read 1 result of 1 test .*' '
  run(0, 1)
  print "<testcase" > file
  for (n = 0; n < 200000; n++) print "a" n "=\"\"" > file
  print "name=\"t\"/>" > file'
