#!/bin/sh
# With nothing closed, --final and --max-attempts send no more packets. So they should add little
# time, whatever a message's shape, its statuses and their order. It runs in an empty folder.
set -eu
. "$(dirname "$0")/timing"

# By the first definition deliveries last, and by the second failures do.
cp "$(dirname "$0")/../examples/statuses.txt" delivering
cat > rejecting <<END
statuses: sent delivered failed
delivered supersedes sent
failed supersedes delivered
END

# Writes one message, whose receipts all have the same status but for the last, which is `sent`.
write_message() {
  echo 'regions: r0 r1 r2'
  awk -v parts="$1" -v attempts="$2" -v status="$3" -v order="$4" 'BEGIN {
    count = parts * attempts
    for (i = 0; i < count; i++) {
      if (order == "forward") at = i
      if (order == "highest_first") at = (i + count - 1) % count
      if (order == "scattered") at = i * 7919 % count
      print "r" i % 3, "m", 1 + int(at / attempts) "/" parts, 1 + at % attempts,
        (i < count - 1 ? status : "sent")
    }
  }'
}

for parts in 3000 50 1; do
  attempts=$((3000 / parts))
  for status in delivered failed; do
    for order in forward highest_first scattered; do
      file=$parts-parts-$status-$order
      write_message $parts $attempts $status $order > $file
      for statuses in delivering rejecting; do
        expect_as_quick "$statuses $file --loss 90 --repeats 100" \
          --final "--final --max-attempts $attempts"
      done
    done
  done
done
