#!/bin/sh
# Runs large inputs through the built program, $PROGRAM. It runs in an empty folder.
set -eu
statuses=$(dirname "$0")/../examples/statuses.txt

# 200,000 contradictory receipts for 20,000 messages, and then the same backward and twice over.
awk 'BEGIN {
  srand(1)
  split("sent failed expired undeliverable delivered read", status)
  for (i = 0; i < 200000; i++)
    printf "r%d m%d %d/3 %d %s\n", rand() * 2.99, i / 10, 1 + rand() * 2.99, 1 + rand() * 1.99,
      status[1 + int(rand() * 5.99)]
}' > receipts
{ echo 'regions: r0 r1 r2'; cat receipts; } > forward
{ echo 'regions: r0 r1 r2'; sort -r receipts; cat receipts; } > backward

"$PROGRAM" merge "$statuses" forward > merged
[ "$(grep -c '^m' merged)" = 20000 ]
"$PROGRAM" merge "$statuses" backward > merged_backward
cmp merged merged_backward

cat backward forward > joined
"$PROGRAM" merge "$statuses" joined > merged_joined
cmp merged merged_joined

"$PROGRAM" simulate "$statuses" forward --loss 50 --crashes 40 --partitions 200 > histories
grep -E '^m|^  (part|no receipt)' histories | cmp - merged

# Half of those messages are closed, as are 20,000 ids with no receipt.
awk 'BEGIN { for (i = 10000; i < 40000; i++) print "closed: m" i }' > closings
cat forward closings > closed
cat closings backward closings > closed_backward

"$PROGRAM" merge "$statuses" closed > ignored
cmp merged ignored
"$PROGRAM" merge "$statuses" closed --final > final
[ "$(grep -c '^  no receipts' final)" = 20000 ]
"$PROGRAM" merge "$statuses" closed_backward --final > final_backward
cmp final final_backward

"$PROGRAM" simulate "$statuses" closed --final --loss 50 --crashes 40 --partitions 200 > histories
grep -E '^(m|final)|^  (part|no receipt)' histories | cmp - final
[ "$(grep -cE '^    r. +[0-9]+ ms  [a-z]+$' histories)" = $((3 * $(grep -c ', final$' final))) ]

# Here a delivery covers every failure, so a limit makes nothing final.
"$PROGRAM" merge "$statuses" closed --final --max-attempts 2 > limited
cmp final limited

# If the failures are on top, a part has run out once each of its two attempts has had one.
cat > rejecting <<END
statuses: sent delivered read failed expired undeliverable
delivered supersedes sent
read supersedes delivered
failed supersedes sent
expired supersedes sent
undeliverable supersedes read failed expired
read means delivered
expired means failed
undeliverable means failed
END
awk '$5 ~ /failed|expired|undeliverable/ {
  failed[$2, $3, $4] = 1
  if (failed[$2, $3, 3 - $4]) print $2 ": failed, final"
}' receipts | LC_ALL=C sort -u > run_out
"$PROGRAM" merge rejecting backward --final --max-attempts 2 > limited 2> warnings
grep ', final$' limited | LC_ALL=C sort | cmp - run_out

"$PROGRAM" simulate rejecting forward --final --max-attempts 2 --loss 50 --crashes 40 \
  --partitions 200 > histories 2> warnings
grep -E '^(m|final)|^  (part|no receipt)' histories | cmp - limited
[ "$(grep -cE '^    r. +[0-9]+ ms  failed$' histories)" = $((3 * $(wc -l < run_out))) ]

# 500 statuses, none of which supersedes another, with one more above them all.
awk 'BEGIN {
  print "statuses: failed delivered\ndelivered supersedes failed"
  for (i = 0; i < 500; i++) print "statuses: s" i "\nfailed supersedes s" i
}' > wide
"$PROGRAM" check wide > table
[ "$(grep -c '^s[0-9]' table)" = 500 ]

# If the status above them is a delivery, each of their pairs has a warning.
echo 'failed means delivered' >> wide
"$PROGRAM" check wide > table 2> warnings
[ "$(grep -c 'combine into failed' warnings)" = $((500 * 499 / 2)) ]
