#!/bin/sh
# Times the longest open messages at the highest losses. That takes about a minute, so run it by
# hand, after `stet build`: PROGRAM=$PWD/tmp/main slow/long_messages.sh
set -eu
project=$(cd "$(dirname "$0")/.." && pwd)
. "$project/test/timing"
folder=$(mktemp -d)
trap 'rm -r "$folder"' EXIT
cd "$folder"
cp "$project/examples/statuses.txt" statuses

# Takes the numbers of messages, parts and attempts.
failures() {
  awk -v messages="$1" -v parts="$2" -v attempts="$3" 'BEGIN {
    print "regions: r0 r1 r2"
    for (m = 1; m <= messages; m++)
      for (i = 1; i <= parts; i++)
        for (a = 1; a <= attempts; a++)
          print "r" (parts > 1 ? i : a) % 3, "m" m, i "/" parts, a, "failed"
  }'
}

failures 1 10000 3 > parts
expect_as_quick 'statuses parts --final' '--max-attempts 3'
expect_as_quick 'statuses parts --final --loss 90' '--max-attempts 3'

failures 400 255 3 > messages
expect_as_quick 'statuses messages --final --loss 90' '--max-attempts 3'

failures 1 10000 1 | sed '$!s/failed/delivered/' > all_but_one
expect_as_quick 'statuses all_but_one --loss 99' --final

failures 1 1 10000 > attempts
expect_as_quick 'statuses attempts --loss 99' --final
