#!/bin/sh
# Tests the output and exit codes of the built program, $PROGRAM. It runs in an empty folder.
set -e
set -u

# Runs a command, saves what it prints in the files out and err, and checks its exit code.
expect_exit() {
  expected_code=$1
  shift
  code=0
  "$@" > out 2> err || code=$?
  if [ "$code" != "$expected_code" ]; then
    echo "$*: expected exit code $expected_code, but got $code: $(cat err)"
    exit 1
  fi
}

expect_text() {
  grep -qF -- "$2" "$1" || { echo "expected '$2' in $1, but got: $(cat "$1")"; exit 1; }
}

printf 'class,parent,rate,ceiling\nlink,,100,100\nweb,link,10,50\n' > plan.csv
printf 'tick,class,bytes\n0,web,50\n' > port.csv
expect_exit 0 "$PROGRAM" plan.csv port.csv port.csv
expect_text out 'web    link     30'

expect_exit 1 "$PROGRAM" plan.csv plan.csv
expect_text err 'the header has no column "tick"'

expect_exit 2 "$PROGRAM" plan.csv missing
expect_text err 'no such file or folder'

# The report can't be written, as standard output is only open for reading.
expect_exit 3 sh -c '"$0" plan.csv port.csv 1< port.csv' "$PROGRAM"
expect_text err 'the report is incomplete'

expect_exit 0 "$PROGRAM" --help
expect_text out usage
