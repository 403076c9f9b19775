#!/bin/sh
# Tests the output and exit codes of the built program, $PROGRAM. It runs in an empty folder.
set -eu

# Runs a command, saves what it prints in the files out and err, and checks its exit code.
expect_exit() {
  expected_code=$1
  shift
  code=0
  "$@" > out 2> err || code=$?
  if [ "$code" != "$expected_code" ]; then
    echo "$*: expected exit code $expected_code, but got $code: $(cat err)"
    exit 1
  fi
}

expect_text() {
  grep -qF -- "$2" "$1" || { echo "expected '$2' in $1, but got: $(cat "$1")"; exit 1; }
}

cat > loads.csv <<END
name,rating_kw,priority,min_off_minutes,critical
Lifts,100,9,0,yes
Charger,100,1,15,no
END

expect_exit 0 "$PROGRAM" loads.csv --limit 110
expect_text out 'shed     Charger'
expect_text out 'restore  Charger'
expect_text out 'day 2 00:00  demand'

expect_exit 2 "$PROGRAM" missing --limit 110
expect_text err 'no such file or folder'

expect_exit 0 "$PROGRAM" --help
expect_text out usage
expect_text out min_on_minutes

# A report that couldn't be written in full mustn't look like a finished one.
expect_exit 3 sh -c '"$0" loads.csv --limit 110 > /dev/full' "$PROGRAM"
expect_text err 'the output is incomplete'
