#!/bin/sh
# Checks that the built program prints what README.md says it does, and its exit codes.
set -eu
project=$(dirname "$0")/..

expect_exit() {
  expected_code=$1
  shift
  code=0
  "$PROGRAM" "$@" > out 2> err || code=$?
  if [ "$code" != "$expected_code" ]; then
    echo "$*: expected exit code $expected_code, but got $code: $(cat err)"
    exit 1
  fi
}

sed -n '/^```text$/,/^```$/p' "$project/README.md" | grep -v '^```' > expected
expect_exit 0 "$project/example"
diff expected out

expect_exit 2 missing

mkdir damaged
head -c 100 "$project/example/2026-11.csv" > damaged/cut.csv
expect_exit 1 damaged
grep -q '^flaky: cut.csv:2: ' err

# A pipe with no writer mustn't hang the program.
mkdir piped
mkfifo piped/results.csv
expect_exit 2 piped
