# Delivery receipts in any order

Regions get a message's receipts late, twice, out of order and in contradiction. You say which
statuses supersede which. This program checks that every pair of them has one combination, and then
shows regions merging receipts by that order, across a simulated network that fails.

    stet build
    tmp/main check examples/statuses.txt
    tmp/main check examples/ambiguous.txt
    tmp/main merge examples/statuses.txt examples/receipts.txt
    tmp/main simulate examples/statuses.txt examples/receipts.txt --seed 7 --loss 40 --crashes 3

- `check` prints how each pair combines, or the pair that makes the definition unusable.
- `merge` merges all the receipts in one place, and prints what became of each message.
- `simulate` prints that too, with each region's history of the message. It takes `--seed`, `--loss`
  and `--repeats` (in percent), `--crashes` and `--partitions`. In a history line such as
  `eu  640 ms  part 2 attempt 1  failed  -> failed`, the arrow points to the whole message's outcome.

It exits with 1 if the definition is refused, 2 for a bad file or option, and 3 if output was lost.

## The files
A definition declares its statuses, and then says which supersede which. A status *covers* itself
and all that it supersedes, directly or not. Two receipts for the same attempt at the same part
combine into the least status that covers both.

    statuses: sent failed delivered read
    failed supersedes sent
    delivered supersedes failed sent
    read supersedes delivered
    read means delivered   # or failed, or pending

The statuses called `delivered` and `failed` mean just that, and the rest mean pending, unless a line
says otherwise. A receipts file declares its regions, and then has a line for each receipt.

    regions: eu us
    # region  message  part/parts  attempt  status
    eu        invoice  1/2         1        delivered
    us        invoice  2/2         1        failed

A part is delivered if any attempt at it is. Otherwise it has failed if its latest attempt has. A
message is **delivered** if all its parts are, **failed** if any part has failed, and else **pending**.

## How the regions work
A region (src/region.stet) saves a receipt to its journal before it reports or acknowledges it, and
offers the journal to each peer until the peer acknowledges it. Carriers retry in the same way. A
crash loses what wasn't saved, and the region starts again from its journal. The disk is simulated,
and each save is all or nothing.

## What's proved
- The order has each "supersedes" that you gave, and only what follows from them. A circle that's
  reported is really there.
- In an accepted order, every pair combines into its single least cover. A pair that's refused for
  lacking one really has none.
- The same receipts give each attempt the same status, and each message the same outcome, in any
  order and with any repeats.
- A message is delivered exactly when each of its parts has an attempt whose merged status means
  delivered, and so never while a part has had no receipt. Failed and pending follow the rule above.
- A region's statuses are always the merge of its journal. A save gives an acknowledgment only for a
  batch that's now wholly held, and loses nothing that was. A crash changes no status.

## What's only tested, or checked at run time
- That all regions end with the merge of all the receipts, and so that none is lost between them, is
  tested with generated receipts and faults. `simulate` checks it on every run, and panics if not.
- Reading the two files (including what each status means), the two rivals that a refusal names, the
  warnings, the histories and all printing are tested.

A million receipts in three regions take about 4 s and 1 GB to simulate. The time grows with the
square of the number of regions, and of one message's parts: 10,000 parts take about 4 s too.
