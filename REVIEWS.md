# Reviews

## 2027-01-07, of 84491a5
One bug, in speed. I found no answer that SPEC.md, README.md or NOTES.md rules out.

### What I tried
- 6,000 random definitions of up to 7 statuses, against a model written for this review. 453 were
  rightly refused. The rest went through `merge --final` and `simulate --final`, with and without a
  limit, on shuffled and repeated receipts and closings, with up to 90% loss, 30 crashes and 30
  partitions. Statuses, outcomes, reasons, counts, arrows and `final:` lines all agreed.
- The given cases, odd values of `--max-attempts`, and parts, attempts and limits of 2^63 - 1.
- Two mistakes on a line, keywords as names, invisible and control characters, and bad UTF-8.
- Files that are empty, cut, joined, doubled, linked or piped, and output to a full disk.
- A million receipts, 10,000 parts, 10,000 attempts and 2,000 statuses.

### Bug: `simulate --final --max-attempts` takes minutes where README.md gives seconds
The input is one open message of 10,000 parts, each of which fails its three attempts:

    awk 'BEGIN {
      print "regions: r0 r1 r2"
      for (i = 1; i <= 10000; i++)
        for (a = 1; a <= 3; a++) print "r" i % 3, "m", i "/10000", a, "failed"
    }' > parts.txt
    tmp/main simulate examples/statuses.txt parts.txt --final --max-attempts 3 --loss 90

It should take seconds. README.md gives times for "one open message of 10,000 parts" under these
options, and NOTES.md makes those times the standard. The output is the same without the limit.

| | README.md | With `--max-attempts 3` | Without |
|-|-|-|-|
| default loss | 5 s | 36 s | 0.14 s |
| `--loss 90` | 14 s | 322 s | 0.57 s |

Smaller messages show it too: 400 such messages of 255 parts take 50 s at `--loss 90`, against 5 s
without the limit. A million ordinary receipts took 5 s on the same machine, near README.md's 4 s.

### For the owner to decide
These are gaps that README.md or NOTES.md names. I tried each, and each could hurt a user.

1. **`--max-attempts` does less than its ticket asks** (the open question in NOTES.md). With
   examples/statuses.txt and `--final --max-attempts 3`, a part whose three attempts all failed gives
   `failed, open`, where the ticket says `failed, final`. With README.md's `rejected` definition, it's
   open too if attempt 1 is still `sent`, or has no receipt. Engineers still have to find those
   failures by hand. But following the ticket would let a late receipt undo a final failure.
2. **A cut file that has another joined on can give a false final outcome, with no warning.** Say the
   first has `eu offer 1/1 1 failed` and is cut at `closed: inv`, and the second begins with
   `# late receipts for offer`. The comment's words become closed ids, and `merge --final` prints
   `offer: failed, final`. A cut inside a comment swallows the next file's first line instead.
3. **A definition that's cut short can be accepted.** Without the later lines that put `disputed`
   over `delivered`, a message that was `delivered, open` is `delivered, final`, with no warning.
   That's so even if the cut leaves half a comment and no line ending.
4. **A receipt after a closing changes a final outcome silently.** `eu a 1/1 1 failed` and `closed: a`
   give `failed, final`. Joining on `eu a 1/1 2 delivered` gives `delivered, final`.
5. **A mistyped closing gets no warning.** `closed: a` with a no-break space after it leaves
   `a: failed, open`, and lists a look-alike id as `pending, final`.

## 2027-01-08, of 7817190
One more bug in speed, which needs no `--max-attempts`. I found no wrong answer. The code hasn't
changed since the review above, so its bug and its five gaps still stand.

### What I tried
- 2,500 random runs in 1 to 9 regions, with up to 600 receipts, `--repeats 100`, and 200 crashes and
  partitions. No region changed or called anything final while it was down, heard from a peer while
  cut off, or had a receipt before it was sent. The times of agreement were right.
- Those runs against 9ed8baf, from before `--max-attempts`. Without the option, the output is the
  same, byte for byte, and a million receipts take the same time.
- The edges of `--seed` and the faults' options, and options that are repeated or misplaced.
- Swapped files, folders, UTF-16, Latin-1, two byte-order marks, closed or full output streams, a
  5 MB id, a million ids on one `closed:` line, and a file that's replaced while it's read.
- `--final` with no limit at `--loss 90` and `--loss 99`, on many parts, attempts, closings and
  regions. Definitions with up to 3,000 error codes side by side, which `check` takes 25 s for.

### Bug: `simulate --final` takes minutes at `--loss 99`, where the same run takes seconds without it
The input is one open message of 10,000 parts, all delivered but the last, with no closing:

    awk 'BEGIN {
      print "regions: r0 r1 r2"
      for (i = 1; i <= 10000; i++)
        print "r" i % 3, "m", i "/10000", 1, (i < 10000 ? "delivered" : "failed")
    }' > parts.txt
    tmp/main simulate examples/statuses.txt parts.txt --final --loss 99

It should take seconds. README.md gives 4 s for 10,000 parts, and 6 s for 10,000 receipts at
`--loss 99`. Nothing is closed, so `--final` sends no more packets. At `--loss 90`, where I compared
the outputs, it adds just `, open` and the line of counts.

| | With `--final` | Without |
|-|-|-|
| default loss | 7 s | 5 s |
| `--loss 90` | 26 s | 3 s |
| `--loss 99` | 216 to 288 s | 10 to 13 s |

If the last part is delivered too, `--final --loss 99` takes 13 s. One part with 10,000 failed
attempts takes 47 s, against 8 s without `--final`. 9ed8baf is as slow at `--loss 90`, so this is
older than the limit, and a cure for the bug above has to be tried on these inputs as well.

### For the owner to decide
6. **README.md's times don't say how much heavy loss costs with many regions or with closings.**
   30,000 receipts for 10,000 closed messages, in 30 regions, take 13 s with `--final`. At
   `--loss 90` they take 6 minutes, or 92 s without `--final`. I don't count it as a bug, since far
   more packets are sent.
7. **Warnings can be lost with exit code 0.** With standard error closed or on a full disk, `check`
   accepts README.md's `rejected` definition and exits with 0, though its warning went nowhere.
   README.md gives 3 "if output was lost", which holds only for standard output.
8. **A file that's overwritten in place while it's read can be merged as a mixture.** With a writer
   that kept swapping two files of the same length, 1 merge in 100 had lines of both, and exited
   with 0. Replacing the file by a rename was safe in all 100.
