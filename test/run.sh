#!/bin/sh
# Tests the output and exit codes of the built program, $PROGRAM. It runs in an empty folder.
set -eu

# Runs a command, saves what it prints in the files out and err, and checks its exit code.
expect_exit() {
  expected_code=$1
  shift
  code=0
  "$@" > out 2> err || code=$?
  if [ "$code" != "$expected_code" ]; then
    echo "$*: expected exit code $expected_code, but got $code: $(cat err)"
    exit 1
  fi
}

expect_text() {
  grep -qF -- "$2" "$1" || { echo "expected '$2' in $1, but got: $(cat "$1")"; exit 1; }
}

examples=$(dirname "$0")/../examples

expect_exit 0 "$PROGRAM" check "$examples/statuses.txt"
expect_text out 'Every pair of statuses has one combination.'

expect_exit 1 "$PROGRAM" check "$examples/ambiguous.txt"
expect_text err 'failed and delivered have no single combination: disputed and refunded cover both'

expect_exit 0 "$PROGRAM" merge "$examples/statuses.txt" "$examples/receipts.txt"
expect_text out 'invoice: delivered'
expect_text out 'part 2/3: attempt 1 undeliverable'

expect_exit 0 "$PROGRAM" simulate "$examples/statuses.txt" "$examples/receipts.txt" --seed 7
expect_text out 'offer: failed'
expect_text out 'All regions agree'

for command in merge simulate; do
  expect_exit 0 "$PROGRAM" $command "$examples/statuses.txt" "$examples/receipts.txt" --final
  expect_text out 'offer: failed, final'
done

expect_exit 2 "$PROGRAM" check missing
expect_text err 'no such file or folder'

expect_exit 3 sh -c '"$0" check "$1" > /dev/full' "$PROGRAM" "$examples/statuses.txt"
expect_text err 'the output is incomplete'

expect_exit 0 "$PROGRAM" --help
expect_text out usage
