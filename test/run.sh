#!/bin/sh
# Checks that the built program prints what README.md says it does, and its exit codes.
set -eu
project=$(dirname "$0")/..

expect_exit() {
  expected_code=$1
  shift
  code=0
  "$PROGRAM" "$@" > out 2> err || code=$?
  if [ "$code" != "$expected_code" ]; then
    echo "$*: expected exit code $expected_code, but got $code: $(cat err)"
    exit 1
  fi
}

# Prints README.md's blocks in this language.
blocks() { sed -n '/^```'"$1"'$/,/^```$/p' "$project/README.md" | grep -v '^```'; }

blocks csv > rows
grep -Fx -f rows "$project/example/2026-11.csv" | diff rows -

expect_exit 0 "$project/example"
mv out reports.txt
mkdir -p reports/4f1c2aa/try-1/ci-1
blocks xml > reports/4f1c2aa/try-1/ci-1/shop.xml
expect_exit 0 --layout '{revision}/try-{attempt}/{machine}' reports
cat out >> reports.txt
blocks text | diff - reports.txt

expect_exit 2 missing

mkdir damaged
head -c 100 "$project/example/2026-11.csv" > damaged/cut.csv
expect_exit 1 damaged
grep -q '^flaky: cut.csv:2: ' err

# A pipe with no writer mustn't hang the program.
mkdir piped
mkfifo piped/results.csv
expect_exit 2 piped

# A report that can't be written mustn't look like a success.
if [ -c /dev/full ]; then
  code=0
  "$PROGRAM" "$project/example" > /dev/full 2> err || code=$?
  [ "$code" = 3 ] || { echo "a full disk: expected exit code 3, but got $code"; exit 1; }
  grep -q '^flaky: output was lost' err
fi

# A pipe whose reader has gone loses the report too.
mkfifo unread
code=0
"$PROGRAM" "$project/example" 3<> unread > unread 3<&- 2> err || code=$?
[ "$code" = 3 ] || { echo "a closed pipe: expected exit code 3, but got $code"; exit 1; }
grep -q '^flaky: output was lost' err

# Links to folders are ignored. One named *.csv is read, unless it leaves the folder.
mkdir linked outside
cp "$project/example/2026-11.csv" linked/november.txt
cp "$project/example/2026-12.csv" outside/december.csv
ln -s november.txt linked/november.csv
ln -s ../outside linked/more
expect_exit 0 linked
grep -q '^Read 100 results .* from 1 file\.$' out
grep -q '^Ignored 2 files not named' out
ln -s ../outside/december.csv linked/december.csv
expect_exit 2 linked

mkdir latin1
printf 'revision\351\n' > latin1/results.csv
expect_exit 2 latin1
