#!/bin/sh
# Tests the output and exit codes of the built program, $PROGRAM. It runs in an empty folder.
set -eu

# Runs a command, saves what it prints in the files out and err, and checks its exit code.
expect_exit() {
  expected_code=$1
  shift
  code=0
  "$@" > out 2> err || code=$?
  if [ "$code" != "$expected_code" ]; then
    echo "$*: expected exit code $expected_code, but got $code: $(cat err)"
    exit 1
  fi
}

expect_text() {
  grep -qF -- "$2" "$1" || { echo "expected '$2' in $1, but got: $(cat "$1")"; exit 1; }
}

printf 'service api\n  call db timeout 1m30s retries 1 pause 500µs\nservice db\n' > good
expect_exit 0 "$PROGRAM" good
expect_text out 'A request to api can wait up to 3m0.0005s.'

cp good unchanged
expect_exit 0 "$PROGRAM" good --fit 2m
expect_text out '  line 2: api to db: retries 1 -> 0'
cmp good unchanged

expect_exit 0 "$PROGRAM" good --fit 1m29s --round 1m
expect_text out '  line 2: api to db: timeout 1m30s -> 1m, retries 1 -> 0'

expect_exit 3 sh -c '"$PROGRAM" good >&-'
expect_text err 'the output is incomplete'

printf 'service api\n  work 1d\n' > bad
expect_exit 1 "$PROGRAM" bad
expect_text err 'bad:2: bad work: unknown unit "d"'

expect_exit 2 "$PROGRAM" missing
expect_text err 'no such file or folder'

expect_exit 0 "$PROGRAM" --help
expect_text out usage
expect_text out '--fit DURATION'
expect_text out 'one way to fit'
expect_text out 'needs 800ms'
expect_text out '--round DURATION'
expect_text out 'rounded down'

expect_exit 3 sh -c '"$PROGRAM" --help > /dev/full'
expect_text err 'the output is incomplete'
