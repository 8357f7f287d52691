# Delivery receipts in any order

Regions get a message's receipts late, twice, out of order and in contradiction. You say which
statuses supersede which. This program checks that every pair of them has one combination, and then
shows regions merging receipts by that order, across a simulated network that fails.

    stet build
    tmp/main check examples/statuses.txt
    tmp/main check examples/ambiguous.txt
    tmp/main merge examples/statuses.txt examples/receipts.txt
    tmp/main simulate examples/statuses.txt examples/receipts.txt --seed 7 --loss 40 --crashes 3
    tmp/main simulate examples/statuses.txt examples/receipts.txt --final

- `check` prints how each pair combines, or the pair that makes the definition unusable.
- `merge` merges all the receipts in one place, and prints what became of each message.
- `simulate` prints that too, with each region's history of the message. It takes `--seed`, `--loss`
  and `--repeats` (in percent), `--crashes` and `--partitions`. In a history line such as
  `eu  640 ms  part 2 attempt 1  failed  -> failed`, the arrow points to the whole message's outcome.
- With `--final`, `merge` and `simulate` also say which outcomes are safe to tell a customer.
- With `--max-attempts N`, they refuse any attempt above N, and a failure can be final with no closing.

It exits with 1 if the definition is refused, 2 for a bad file or option, and 3 if output or a
warning couldn't be written. After a lost warning, it still prints its usual output.

## The files
A definition declares its statuses, and then says which supersede which. A status *covers* itself
and all that it supersedes, directly or not. Two receipts for the same attempt at the same part
combine into the least status that covers both.

    statuses: sent failed delivered read
    failed supersedes sent
    delivered supersedes failed sent
    read supersedes delivered
    read means delivered   # or failed, or pending

The statuses called `delivered` and `failed` mean just that, and the rest mean pending, unless a line
says otherwise. A receipts file declares its regions, and then has a line for each receipt.

    regions: eu us
    # region  message  part/parts  attempt  status
    eu        invoice  1/2         1        delivered
    us        invoice  2/2         1        failed

Words are separated by plain spaces or tabs. In either file, a word that holds an *unusual space* is
a mistake, and the line's first one is named. They are U+00A0, U+1680, U+2000 to U+200B, U+202F,
U+205F, U+2060, U+3000 and U+FEFF. A comment may hold them, and a file may begin with a byte-order
mark. **Other ids that look alike are still different messages,** such as a Latin and a Cyrillic `a`.

Every line of a receipts file needs a line ending, even a comment. If the last has none, the file may
be cut short, and nothing is merged. A cut exactly between lines, or in a file that then had another
joined on to it, can go unnoticed. A definition needs no last line ending.

Receipts files can be joined, as by `cat`, if they agree on each message's number of parts and none
but the first has a byte-order mark. A `regions:` line may repeat a region from an earlier line, and
the region keeps its first place.

A part is delivered if any attempt at it is. Otherwise it has failed if its latest attempt has. A
message is **delivered** if all its parts are, **failed** if any part has failed, and else **pending**.

## When an outcome is final
A line such as `closed: invoice offer` says that the carriers have no receipts for those messages
beyond the ones in the file. It may stand anywhere, and receipts below it count too. An id may be
closed any number of times, and needn't have a receipt. Without `--final`, closings change nothing.

**A closing is taken on trust, so a message that's closed too soon can change when another file is
joined on.**

An outcome is **final** if the message is closed, or if each of its parts has an attempt whose merged
status is a *lasting* delivery: every status that covers it means delivered. It's also final if the
message has run out of attempts, as below. Otherwise it's **open**. With `--final`:
- Each message's first line says which, as in `offer: failed, open`, and a last line counts them.
- An open, delivered message says why it's open, as in `part 2 can be taken back by disputed`.
- A closed id with no receipt is listed too, as pending and final.
- `simulate` prints, under `final:`, when each region first called the outcome final, and the outcome
  that it had then. Statuses may still rise afterward, as from `delivered` to `read`.

### Running out of attempts
`--max-attempts N` says that senders give up on a part after N attempts. N is a whole number from 1
up. A receipt for an attempt above N is a mistake on its line, with or without `--final`, and nothing
is merged.

With `--final`, a message is then `failed, final` once one of its parts has run out of attempts,
whatever the others have. That means that attempt N has failed, no attempt is delivered, and **no
late receipt could change either**:
- Every status that covers attempt N's merged status means failed.
- No status that covers an earlier attempt's means delivered. An attempt with no receipt could still
  get any status, so the part waits to hear of it, unless nothing means delivered.

Other failures stay open until they're closed. **So the option only makes a failure final if your
definition has one that nothing takes back.** examples/statuses.txt has none, since `delivered`
supersedes every failure there. This one does, at the cost that its deliveries don't last:

    statuses: sent delivered failed rejected
    delivered supersedes sent
    failed supersedes sent
    rejected supersedes delivered failed
    rejected means failed

In `simulate --final`, each region decides this from what it has saved, as soon as it can. The
packets and histories are the same as without the option.

## How the regions work
A region (src/region.stet) saves a receipt to its journal before it reports or acknowledges it, and
offers the journal to each peer until the peer acknowledges it. Carriers retry in the same way. A
crash loses what wasn't saved, and the region starts again from its journal. The disk is simulated,
and each save is all or nothing.

With `--final`, a region's carriers send it a message's closing once the last receipt has been sent
and that region has acknowledged its own. The closing goes in the journal after those receipts, so
no peer has it without them. A region calls a closed message final once it has saved every region's
closing. Lasting deliveries wait for none, and nor do failures that have run out of attempts. So a
region that's down can hold up other final outcomes elsewhere, but not those, once they've arrived.

## What's proved
**Definitions**
- An accepted definition has the names and the meanings that its lines give. Its order has each
  "supersedes" that you wrote, and only what follows from them. That a well-formed, usable file is
  accepted at all is only tested, as is splitting it into lines.
- No word of an accepted definition has an unusual space.
- In an accepted order, every pair combines into its single least cover.
- A pair that's refused has no least cover, and is the first such pair. Its reason is true: nothing
  covers both, or else two other statuses do, and nothing below either of those does. A "supersedes"
  that's refused is the first to close a circle. That a refusal prints the right names is only tested.
- A definition gets a warning if nothing means delivered, one for each pair of non-deliveries that
  combine into a delivery, and one for each status that takes a delivery back, or else turns a
  failure pending. It gets each once, in order, and no others. So whenever a receipt takes back an
  attempt's delivery, or turns its failure pending, a warning names the new status. The warnings'
  words, and printing them, are only tested.

**Reading receipts**
- A receipts file is only accepted if it ends with a line ending, and none of its words has an
  unusual space. For both files, it's only tested that those spaces are the ones listed above, and
  that just one byte-order mark is dropped.
- No receipt that's merged is for an attempt above the limit. A message's receipts all give it the
  same number of parts, and none is for a part beyond that.

These proofs, and all those below, are about the receipts and closings that were read. It's only
tested that a good file is accepted with no line missed or misread, that a bad line stops the merge
and isn't just skipped, and that the options are read rightly.

**Merging**
- The same receipts give each attempt the same status, and each message the same outcome, in any
  order and with any repeats.
- A message is delivered exactly when each of its parts has an attempt whose merged status means
  delivered, and so never while a part has had no receipt. Failed and pending follow the rule above.
- Unless two non-deliveries can combine into a delivery, each part of a delivered message has a
  receipt that itself means delivered.

**Final outcomes**
- An outcome is final exactly when the message is closed, each part has a lasting delivery, or one
  part has run out of attempts. Printing and counting the answers are only tested.
- A message that has run out of attempts has failed. A limit makes nothing open that's final without
  it, and changes no final outcome.
- No further receipts, within the limit if there is one, can change an outcome that's final without
  being closed.
- An open, delivered message always has a reason: its lowest part with no lasting delivery, and the
  first-declared non-delivery that covers a delivered attempt at it.

**Regions**, whatever is lost, repeated or delayed, and whichever of them crash
- A region's statuses are always the merge of its journal, whose receipts are all from the input.
  A save loses nothing, and adds nothing but what's in its batch. A crash changes no status.
- A region offers a peer the next piece of its journal exactly when some of it is unacknowledged.
- A region never loses what it has acknowledged, to a carrier or a peer: its statuses always cover
  those receipts, and it keeps those closings.
- If a run ends, every region has the merge of all the receipts (src/agreement.stet says why).
  That it does end, and without a panic, is only tested.
- Regions only have closings of messages that are closed. A closing never overtakes its receipts:
  whoever has saved eu's closing of a message has statuses that cover all of eu's receipts for it
  (src/timeliness.stet says why).
- Once a region calls an outcome final, it stays final and unchanged there, even after a crash, and
  it's the outcome of merging all the receipts.
- If a run with `--final` ends, every region has called final exactly the messages that a merge does
  (src/verdicts.stet says why).

**Exit codes**
- `check`, `merge` and `simulate` only exit with 0 if writing the output succeeded, and so did every
  write to standard error. It's only tested that the code is 3 otherwise, and that the output is
  still printed after a lost warning.

## What's only tested, or checked at run time
- Generated definitions of up to 16 statuses (src/sketches.tests) are compared with a model, for
  what's accepted, the words of each refusal and warning, and the table that `check` prints.
- Histories are tested with generated definitions, receipts and faults. Each status rises and is a
  combination of receipts that were sent, and each arrow is right for the statuses so far. The
  printed time of agreement is the first at which every region has its final statuses.
- The times under `final:` are tested in the same way. What needs no closing is called at the moment
  when the region's history shows it, and anything else no sooner than the history's last line. That
  closings are sent promptly, and their packets counted, is tested on examples.
- Generated runs have the same statuses, packets and histories with a limit as without. Running out
  of attempts is compared with a model that tries every late receipt, so a part whose last attempt
  has failed only stays open if one of those would undo the failure.
- That each line of the receipts file becomes the receipt or closing that it describes is tested on
  generated files, as is that two files join in either order. Mistakes in either file, line endings,
  the message for a cut at each byte, the other printing, and that the simulated faults really happen
  are tested on examples.
- That `--final` and `--max-attempts` add little time is tested on open messages of several shapes
  (test/speed.sh), and by hand on larger ones (slow/long_messages.sh).
- `simulate` also checks on every run that the regions agree, and panics if not.

## How long it takes
A million receipts in three regions take about 4 s and 1 GB to simulate. These take longer:
- The time grows with the square of one message's parts, and of one part's attempts. 10,000 parts
  take about 4 s.
- It grows faster than that with the regions. 1,000 receipts take 2 s in 100 regions, and 26 s in 300.
- Each crash replays a journal. A million receipts with `--crashes 1000` take up to two minutes,
  and 100,000 with `--crashes 65535` can take over five.
- At `--loss 99`, each receipt is sent about 10,000 times, and 10,000 receipts take 6 s. They take
  10 to 17 s if they're all for one message.

With `--final` and every message closed, a million receipts in three regions take about 5 s and 1 GB
to simulate, at ten receipts to a message. If each is a message of its own, they take 18 s and
3.5 GB, against 8 s and 2 GB without `--final`. A million closed ids with no receipts take 35 s.
1,000 closed messages take 12 s in 100 regions, and two minutes and 5 GB in 300.

Closings are packets too, and **runs that send more packets are slower.** 30,000 receipts for 10,000
closed messages in 30 regions take 14 s with `--final`, and six minutes at `--loss 90`.

If nothing is closed, a run takes about as long with `--final` and `--max-attempts` as without. With
examples/statuses.txt, in three regions:

| Receipts | Options | Time |
|-|-|-|
| a million, ten to a message | `--final --max-attempts 3` | 4 s |
| one message of 10,000 parts, each failed three times | the same, even at `--loss 90` | under 1 s |
| 400 such messages of 255 parts | the same, at `--loss 90` | 7 s |
| one message of 10,000 parts, all delivered but the last | `--final --loss 99` | 14 s |
| one part with 10,000 failed attempts | `--final --loss 99` | 10 s |
