# Reviews

## 2027-01-07, of 84491a5
One bug, in speed. I found no answer that SPEC.md, README.md or NOTES.md rules out.

### What I tried
- 6,000 random definitions of up to 7 statuses, against a model written for this review. 453 were
  rightly refused. The rest went through `merge --final` and `simulate --final`, with and without a
  limit, on shuffled and repeated receipts and closings, with up to 90% loss, 30 crashes and 30
  partitions. Statuses, outcomes, reasons, counts, arrows and `final:` lines all agreed.
- The given cases, odd values of `--max-attempts`, and parts, attempts and limits of 2^63 - 1.
- Two mistakes on a line, keywords as names, invisible and control characters, and bad UTF-8.
- Files that are empty, cut, joined, doubled, linked or piped, and output to a full disk.
- A million receipts, 10,000 parts, 10,000 attempts and 2,000 statuses.

### Bug: `simulate --final --max-attempts` takes minutes where README.md gives seconds
The input is one open message of 10,000 parts, each of which fails its three attempts:

    awk 'BEGIN {
      print "regions: r0 r1 r2"
      for (i = 1; i <= 10000; i++)
        for (a = 1; a <= 3; a++) print "r" i % 3, "m", i "/10000", a, "failed"
    }' > parts.txt
    tmp/main simulate examples/statuses.txt parts.txt --final --max-attempts 3 --loss 90

It should take seconds. README.md gives times for "one open message of 10,000 parts" under these
options, and NOTES.md makes those times the standard. The output is the same without the limit.

| | README.md | With `--max-attempts 3` | Without |
|-|-|-|-|
| default loss | 5 s | 36 s | 0.14 s |
| `--loss 90` | 14 s | 322 s | 0.57 s |

Smaller messages show it too: 400 such messages of 255 parts take 50 s at `--loss 90`, against 5 s
without the limit. A million ordinary receipts took 5 s on the same machine, near README.md's 4 s.

### For the owner to decide
These are gaps that README.md or NOTES.md names. I tried each, and each could hurt a user.

1. **`--max-attempts` does less than its ticket asks** (the open question in NOTES.md). With
   examples/statuses.txt and `--final --max-attempts 3`, a part whose three attempts all failed gives
   `failed, open`, where the ticket says `failed, final`. With README.md's `rejected` definition, it's
   open too if attempt 1 is still `sent`, or has no receipt. Engineers still have to find those
   failures by hand. But following the ticket would let a late receipt undo a final failure.
2. **A cut file that has another joined on can give a false final outcome, with no warning.** Say the
   first has `eu offer 1/1 1 failed` and is cut at `closed: inv`, and the second begins with
   `# late receipts for offer`. The comment's words become closed ids, and `merge --final` prints
   `offer: failed, final`. A cut inside a comment swallows the next file's first line instead.
3. **A definition that's cut short can be accepted.** Without the later lines that put `disputed`
   over `delivered`, a message that was `delivered, open` is `delivered, final`, with no warning.
   That's so even if the cut leaves half a comment and no line ending.
4. **A receipt after a closing changes a final outcome silently.** `eu a 1/1 1 failed` and `closed: a`
   give `failed, final`. Joining on `eu a 1/1 2 delivered` gives `delivered, final`.
5. **A mistyped closing gets no warning.** `closed: a` with a no-break space after it leaves
   `a: failed, open`, and lists a look-alike id as `pending, final`.
