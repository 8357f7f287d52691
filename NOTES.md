# Notes

## Rules that must always hold
1. Two statuses combine into the least one that covers both, by the user's order and no other. A
   definition is refused if any pair lacks one, and the pair that's named really is at fault.
2. The same receipts give the same result in any order and with any repeats. So two accepted files
   that can be joined, as README.md says, merge to the same result in either order.
3. A message is delivered only when every one of its parts is.
4. Every pair or status with one of the risks that README.md lists gets its warning, once, and every
   warning is true of the definition.
5. No file is accepted with an unusual space in a word, and no receipts file if it's cut partway
   through a line.
6. A receipt that a region has acknowledged is never lost, and a crash never changes what a region
   has reported.
7. Whatever the faults, and the order or repeats of receipts and closings, every region ends with the
   statuses that `merge` gives, and calls final exactly the messages that `merge --final` does.
8. Once a region calls an outcome final, it stays final and unchanged there, even after a crash, and
   it's the outcome that `merge` gives.
9. A file with an attempt above `--max-attempts` is never merged, and no further receipts that can be
   merged can change an outcome that's final without being closed.
10. On a file that it accepts, `--max-attempts` changes no status, outcome, packet or history, and
    makes nothing open that's final without it.
11. No run exits with 0 if any of its output or warnings couldn't be written.

## Other rules
These are the ones that neither SPEC.md nor README.md gives.

### Refusals and warnings
- A status that supersedes itself is refused, as a circle is.
- A refusal names one pair. A circle comes before any other bad pair, and those go by the order of
  declaration.
- Refusals and warnings go to standard error. All three commands give them, and a warning doesn't
  stop a run.
- A warning about a pair names the earlier-declared status first. A status that takes back a delivery
  or a failure is named with the first-declared one that it covers. If it does both, it gets only
  the warning about the delivery.
- Warnings come in this order: nothing means delivered, pairs that combine into a delivery,
  deliveries taken back, failures taken back. Within a kind, they follow the declaration order of
  the first status named, and then of the second.

### Mistakes in the files
- A name is any word with no control characters or unusual spaces, and its case matters. It has to
  be declared before it's used. A word that begins with # starts a comment.
- A status can't be called `statuses:`, nor a region `regions:` or `closed:`, since its lines would
  be read as declarations or closings.
- A status that's declared twice is a mistake, and so is a region twice on one line.
- A line ends with LF or CR LF. Any other line break inside one, such as a bare CR, is a mistake,
  even in a comment.
- Parts and attempts count from 1, and attempts may skip numbers. Lines that disagree about a
  message's number of parts are a mistake.
- A `closed:` line with no id is a mistake, with or without `--final`.
- An earlier line's mistake comes first. On one line, the order is a missing last line ending (even
  after half a character), a stray line break, a control character in any word, an unusual space in
  any word, and then the rest. An attempt above the limit comes last, even after a number of parts
  that disagrees with an earlier line's.
- A receipts file that's empty, or has just a byte-order mark, has no last line. Its mistake is that
  it declares no regions.

### Options and exit codes
- `--max-attempts` is written as an attempt is, in digits alone, so `03` is 3 and `+3` is a bad option.
- `--loss` is at most 99, so that a run can finish. `--crashes` and `--partitions` go up to 65,535.
- A refusal, or a bad file or option, keeps its own exit code, even if a warning or its own message
  was lost. If the reader of standard output goes away, the code is 141, and if the text of `--help`
  is lost in any other way, it's 101.

### The simulation
- Carriers send the receipts 10 ms apart, in the file's order. They send the closings of an id with no
  receipt at the start of the run. A closing meets the same faults as a receipt.
- A region hears of a peer's closing from that peer alone. Closings take none of the room for
  receipts in a packet between regions, so no number of them holds up a lasting delivery.
- A partition cuts one region off from the other regions, but not from its carriers. Every outage ends.
- The regions agree without waiting for closings. The run ends later, when every sender of a receipt
  or a closing has had its acknowledgment and every outage is over.
- Very large simulations needn't be quicker than the times that README.md gives.

### What's printed
- Messages are printed in the byte order of their ids.
- A history has no line for a stale or repeated receipt, since that changes no attempt's status.
- In `simulate --final`, a closed id with no receipt has no `history:`, but does have a `final:`.
