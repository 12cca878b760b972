#!/bin/sh
# Tests the output and exit codes of the built program, $PROGRAM. It runs in an empty folder.
set -eu
examples=$(dirname "$0")/../examples

# Runs the program, and checks its exit code and that it prints some text.
check() {
  expected_code=$1
  expected_text=$2
  shift 2
  code=0
  "$PROGRAM" "$@" > out 2>&1 || code=$?
  if [ "$code" != "$expected_code" ] || ! grep -qF -- "$expected_text" out; then
    echo "$*: expected exit code $expected_code and '$expected_text', but got $code: $(cat out)"
    exit 1
  fi
}

check 0 usage --help
check 2 'no such file or folder' describe missing.model
check 0 'Described phone-a' describe "$examples/phone-a.model"
check 0 phone-a models

# The day at the bench in README.md.
check 0 'Added d1' add d1 phone-a
check 0 'Added d2' add d2 phone-a
check 0 'water at bottom' water d1 bottom
check 0 'passed in d2' passed d2 antenna
check 0 'waiting for antenna' need 1041 phone-a antenna
check 0 'waiting for port' need 1042 phone-a port
check 0 'Keep antenna safe for job 1041' plan
check 1 'promised to job 1041' pull d2 antenna
check 0 'Job 1042 is closed' done 1042
check 0 'antenna     set aside   passed      100    1041' show d2

# The rejected part in README.md.
check 1 'use reject' failed d2 port
check 0 'Job 1042 is waiting for port' reject d2 port
check 0 'Job 1042, port: from d1' plan
check 0 'Job 1042 is closed' done 1042
check 0 'd2     port  1042  rejected' history 1042
check 0 'Back in d1: port' return d1 port
check 1 "d1's port isn't out" return d1 port

# The refit in README.md.
check 0 'Logged as refitted in d2: display, screws' refit d2 display screws

# Runs at the same moment all get saved.
for n in 3 4 5 6 7 8 9; do "$PROGRAM" add "d$n" phone-a > /dev/null & done
wait
[ "$("$PROGRAM" list | wc -l)" = 10 ]
