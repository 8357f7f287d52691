#!/bin/sh
# Tests the output and exit codes of the built program, $PROGRAM. It runs in an empty folder.
set -eu

# Runs a command, saves what it prints in the files out and err, and checks its exit code.
expect_exit() {
  expected_code=$1
  shift
  code=0
  "$@" > out 2> err || code=$?
  if [ "$code" != "$expected_code" ]; then
    echo "$*: expected exit code $expected_code, but got $code: $(cat err)"
    exit 1
  fi
}

expect_text() {
  grep -qF -- "$2" "$1" || { echo "expected '$2' in $1, but got: $(cat "$1")"; exit 1; }
}

examples=$(dirname "$0")/../examples

expect_exit 0 "$PROGRAM" check "$examples/statuses.txt"
expect_text out 'Every pair of statuses has one combination.'

expect_exit 1 "$PROGRAM" check "$examples/ambiguous.txt"
expect_text err 'failed and delivered have no single combination: disputed and refunded cover both'

expect_exit 0 "$PROGRAM" merge "$examples/statuses.txt" "$examples/receipts.txt"
expect_text out 'invoice: delivered'
expect_text out 'part 2/3: attempt 1 undeliverable'

expect_exit 0 "$PROGRAM" simulate "$examples/statuses.txt" "$examples/receipts.txt" --seed 7
expect_text out 'offer: failed'
expect_text out 'All regions agree'

for command in merge simulate; do
  expect_exit 0 "$PROGRAM" $command "$examples/statuses.txt" "$examples/receipts.txt" --final
  expect_text out 'offer: failed, final'
done

expect_exit 2 "$PROGRAM" check missing
expect_text err 'no such file or folder'

expect_exit 3 sh -c '"$0" check "$1" > /dev/full' "$PROGRAM" "$examples/statuses.txt"
expect_text err 'the output is incomplete'

cat > rejecting <<END
statuses: sent delivered rejected
delivered supersedes sent
rejected supersedes delivered
END
printf 'regions: eu\neu a 1/1 1 delivered\n' > receipts

# Standard error is closed, on a full disk, or a pipe whose reader has gone.
mkfifo pipe
closed() { "$@" 2>&-; }
full() { "$@" 2> /dev/full; }
unread() { "$@" 3<> pipe 2> pipe 3<&-; }

for broken in closed full unread; do
  for command in 'check rejecting' 'merge rejecting receipts' 'simulate rejecting receipts'; do
    expect_exit 0 "$PROGRAM" $command
    expect_text err 'warning: rejected supersedes delivered'
    mv out usual
    expect_exit 3 $broken "$PROGRAM" $command
    cmp usual out
  done

  expect_exit 0 $broken "$PROGRAM" merge "$examples/statuses.txt" receipts
  expect_exit 1 $broken "$PROGRAM" check "$examples/ambiguous.txt"
  expect_exit 2 $broken "$PROGRAM" merge rejecting missing
  expect_exit 2 $broken "$PROGRAM" simulate rejecting receipts --loss 100
done

expect_exit 0 "$PROGRAM" --help
expect_text out usage
