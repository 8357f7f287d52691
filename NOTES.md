# Notes

## Open questions about the spec
There are none.

## Rules that must always hold
1. A definition is refused if any pair of statuses lacks a single least status covering both, and
   the pair that's named really is at fault.
2. Two statuses combine into the least one that covers both, by the order that I wrote and no other.
3. The same receipts give the same result in any order and with any repeats.
4. A message is delivered only when every one of its parts is.
5. A receipt that a region has acknowledged is never lost, and a crash never changes what a region
   has reported.
6. Whatever the network drops, repeats or delays, all regions end with the same statuses: those of
   merging every receipt in one place.
7. A receipts file that's cut partway through a line is never merged.
8. Every pair or status with one of the risks below gets its warning, once, and every warning is
   true of the definition.
9. Two accepted receipts files that agree on each message's number of parts can be joined, in either
   order, and merge to the same result, provided that the second has no byte-order mark.
10. Once a region calls an outcome final, it stays final and unchanged there, even after a crash,
    and it's the outcome that `merge` gives.
11. Whatever the faults, and the order or repeats of receipts and closings, every region ends by
    calling final exactly the messages that `merge --final` does.
12. No further receipts can change an outcome that's final without being closed.
13. With `--max-attempts`, a file with an attempt above the limit is never merged. So no such
    receipt is among the further ones of rule 12.
14. On a file that it accepts, `--max-attempts` changes no status, outcome, packet or history, and
    makes nothing open that's final without it.
15. No accepted file has an unusual space in a word. README.md lists them.
16. No run exits with 0 if any of its output or warnings couldn't be written.

## Other rules
- Statuses that supersede each other, or one that supersedes itself, are refused too.
- A refusal names one pair: the step that closes the first circle, or else the first bad pair in the
  order of declaration. Refusals and warnings go to standard error, and a warning doesn't stop a run.
- A refusal, or a bad file or option, keeps its own exit code, even if a warning or its own message
  was lost. If the reader of standard output goes away, the code is 141, and if the text of `--help`
  is lost in any other way, it's 101.
- A definition in which no status means delivered is accepted, with a warning.
- Two non-deliveries may combine into a delivery, and a delivery may be taken back, each with its
  warning. Every such pair is named once, with the earlier-declared status first. Every non-delivery
  that covers a delivery is named with the first-declared one that it covers.
- A failure may go back to pending, with a warning. Every pending status that covers a failure is
  named with the first-declared one that it covers. If it also covers a delivery, it gets only the
  warning about the delivery.
- Warnings come in this order: nothing means delivered, pairs that combine into a delivery,
  deliveries taken back, failures taken back. Within a kind, they follow the declaration order of
  the first status named, and then of the second. All three commands give them.
- Any delivered attempt delivers its part. Otherwise the highest-numbered attempt with a receipt
  decides, even while an earlier one is pending.
- A name is any word with no control characters or unusual spaces, and its case matters. It has to
  be declared before it's used. A word that begins with # starts a comment. A status can't be called
  `statuses:`, nor a region `regions:` or `closed:`, since its lines would be read as declarations
  or closings.
- A line's mistakes come in this order: a missing last line ending, a stray line break, a control
  character in any word, an unusual space in any word, and then the rest.
- A file may begin with one byte-order mark. A second is an unusual space in its first word.
- A status that's declared twice is a mistake, and so is a region twice on one line.
- A line ends with LF or CR LF. Any other line break inside one, such as a bare CR, is a mistake,
  even in a comment.
- A receipts file's missing last line ending is reported in place of any other mistake on that line,
  even half a character, but a mistake on an earlier line comes first. A file that's empty, or has
  just a byte-order mark, has no last line, and its mistake is that it declares no regions.
- Parts and attempts count from 1, and attempts may skip numbers. Lines that disagree about a
  message's number of parts are a mistake, and any mistake means that nothing is merged.
- Ids are compared byte for byte, so two that only look alike are two messages.
- Messages are printed in the byte order of their ids.
- Carriers send the receipts 10 ms apart, in the file's order. A history has a line for each change
  to an attempt's status, so a stale or repeated receipt has none.
- A `closed:` line with no id is a mistake, with or without `--final`.
- An open, delivered message names its lowest part with no lasting delivery, and the first-declared
  non-delivery that covers the merged status of any delivered attempt at that part.
- With `--max-attempts N`, a part has run out of attempts if every status that covers attempt N's
  means failed, and none that covers an earlier attempt's means delivered. An attempt with no
  receipt could still get any status. One such part makes the message failed and final. A failure
  that a late receipt could undo stays open until it's closed.
- N is written as an attempt is, in digits alone, so `03` is 3 and `+3` is a bad option.
- An attempt above the limit is reported only if its line has no other mistake, counting a number of
  parts that disagrees with an earlier line's.
- A region's carriers send it a closing once the message's last receipt has been sent, and they have
  had that region's acknowledgment of each of its own receipts for it. For an id with no receipt,
  that's at the start of the run. Each closing is a packet, with the same faults as a receipt.
- A region hears of a peer's closing from that peer alone. Closings take none of the room for
  receipts in a packet between regions, so no number of them holds up a lasting delivery.
- In `simulate --final`, a closed id with no receipt has no `history:`, but does have a `final:`.
- The regions agree from the moment when each has its last statuses, whatever closings are still to
  come. The run ends later, when every sender of a receipt or a closing has had its acknowledgment
  and every outage is over. `simulate` prints both times.
- A partition cuts one region off from the other regions, but not from its carriers. Every outage
  ends, and `--loss` is at most 99, so that a run can finish. `--crashes` and `--partitions` go up
  to 65,535.
- Very large simulations needn't be quicker than the times that README.md gives.
