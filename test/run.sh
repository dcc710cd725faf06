#!/bin/sh
# Tests the output and exit codes of the built program, $PROGRAM. It runs in an empty folder.
set -eu
example=$(dirname "$0")/../example

# Runs a command, saves what it prints in the files out and err, and checks its exit code.
expect_exit() {
  expected_code=$1
  shift
  code=0
  "$@" > out 2> err || code=$?
  if [ "$code" != "$expected_code" ]; then
    echo "$*: expected exit code $expected_code, but got $code: $(cat err)"
    exit 1
  fi
}

expect_text() {
  grep -qF -- "$2" "$1" || { echo "expected '$2' in $1, but got: $(cat "$1")"; exit 1; }
}

expect_exit 1 "$PROGRAM" "$example/plan.json" "$example/clocks.json" rosters
diff "$example/report.txt" out
expect_text rosters/roster.txt END
expect_text rosters/old-roster.txt END

# A report that's lost mustn't pass for one that was read. Only some systems have /dev/full.
if [ -c /dev/full ]; then
  expect_exit 3 sh -c '"$@" > /dev/full' sh "$PROGRAM" "$example/plan.json" "$example/clocks.json" rosters
  expect_text err 'the report was lost'
fi

expect_exit 2 "$PROGRAM" missing "$example/clocks.json" rosters
expect_text err 'no such file or folder'

# Only the built program is held to its limits, which don't let a link lead out of the output folder.
cp -R "$example" example
mkdir march
ln -s ../example/clocks.json march/clocks.json
expect_exit 2 "$PROGRAM" example/plan.json march/clocks.json march
advice='so name the real file or choose another output folder'
echo "coverage: march/clocks.json: a link in the output folder leads out of it, $advice" | diff - err
[ "$(ls march)" = clocks.json ]

ln -s ../rosters/roster.txt march/roster.txt
expect_exit 3 "$PROGRAM" example/plan.json example/clocks.json march
echo 'coverage: march/roster.txt is a symbolic link, so nothing was saved' | diff - err

expect_exit 0 "$PROGRAM" --help
expect_text out usage
