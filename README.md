# Delivery receipts in any order

A messaging provider's regions get receipts such as `sent`, `failed` and `delivered` late, twice, out
of order and in contradiction. This program is for the engineers who have to decide what those add
up to. You say which statuses supersede which, and it checks that your order can always merge them.
It then shows the regions merging your receipts, across a simulated network that fails.

## What it promises
1. **A definition of statuses is refused if any pair lacks a single least status covering both.**
2. **The same receipts give the same result in any order and with any repeats.**
3. **A message is delivered only when every one of its parts is.**

All three are proved, for every definition and all receipts. Reading each line of a receipts file
rightly, and printing the answers, are only tested. [The details are below.](#whats-proved-and-whats-only-tested)

## A first run
Run `stet build`, which writes tmp/main. In this example, a message has two parts, and the second
only gets through when it's tried again. The statuses are defined in examples/statuses.txt.

```console
$ cat examples/retry.txt
regions: eu us

# region  message  part/parts  attempt  status
eu        invoice  1/2         1        delivered
us        invoice  2/2         1        failed
us        invoice  2/2         2        delivered
```

```console
$ tmp/main simulate examples/statuses.txt examples/retry.txt --crashes 1
packets: 23 sent, 1 lost at random, 3 repeated
us is cut off from 26 to 346 ms
us is down from 89 to 583 ms

invoice: delivered
  part 1/2: attempt 1 delivered
  part 2/2: attempt 1 failed, attempt 2 delivered
  history:
    eu   40 ms  part 1 attempt 1  delivered  -> pending
    eu  640 ms  part 2 attempt 1  failed     -> failed
    eu  640 ms  part 2 attempt 2  delivered  -> delivered
    us   40 ms  part 2 attempt 1  failed     -> failed
    us   80 ms  part 2 attempt 2  delivered  -> pending
    us  660 ms  part 1 attempt 1  delivered  -> delivered

All regions agree after 660 ms. The run ends after 771 ms.
```

Each line of the history is a change in one region, and its arrow points to the whole message's
outcome there. The two regions hear the receipts in different orders, and end with the same answer.

If a definition can't be used, the program names the pair that's at fault:

```console
$ tmp/main check examples/ambiguous.txt
receipts: refused: failed and delivered have no single combination: disputed and refunded cover both, and neither is below the other
```

## The commands
| Command | What it prints |
|-|-|
| `check STATUSES` | It shows how each pair combines, or the pair that makes the definition unusable. |
| `merge STATUSES RECEIPTS` | It merges all the receipts in one place, and shows what became of each message. |
| `simulate STATUSES RECEIPTS` | It shows that too, with each region's history of the message. |

`simulate` takes `--seed`, `--loss` and `--repeats` (in percent), `--crashes` and `--partitions`.
Both `merge` and `simulate` take [`--final`](#when-an-outcome-is-final) and
[`--max-attempts N`](#running-out-of-attempts). Add `--help` to a command to see its defaults.

The program exits with 1 if the definition is refused, 2 for a bad file or option, and 3 if output
or a warning couldn't be written. After a lost warning, it still prints its usual output.

## The files
A **definition** declares its statuses, and then says which supersede which. A status *covers* itself
and all that it supersedes, directly or not. Two receipts for the same attempt at the same part
combine into the least status that covers both.

    statuses: sent failed delivered read
    failed supersedes sent
    delivered supersedes failed sent
    read supersedes delivered
    read means delivered   # or failed, or pending

The statuses called `delivered` and `failed` mean just that, and the rest mean pending, unless a line
says otherwise. Statuses that supersede each other form a *circle*, and are refused. A definition
that's usable but risky, such as one that can take a delivery back, gets a warning.

A **receipts file** declares its regions, and then has a line for each receipt, as in the first run.
A part is delivered if any attempt at it is. Otherwise it has failed if its highest-numbered attempt
with a receipt has, even while an earlier one is pending. A message is *delivered* if all its parts
are, *failed* if any part has failed, and else *pending*.

Every line of a receipts file needs a line ending, even a comment. If the last has none, the file may
be cut short, and nothing is merged. A definition needs no last line ending.

Receipts files can be joined, as by `cat`, if they agree on each message's number of parts and none
but the first has a byte-order mark. A `regions:` line may repeat a region from an earlier line, and
the region keeps its first place.

Words are separated by plain spaces or tabs. In either file, a word that holds an *unusual space* is
a mistake, and the line's first one is named. They are U+00A0, U+1680, U+2000 to U+200B, U+202F,
U+205F, U+2060, U+3000 and U+FEFF. A comment may hold them, and a file may begin with one byte-order
mark.

## When an outcome is final
With `--final`, the program also says which outcomes are safe to tell a customer. An outcome is
*final* in any of these three cases, and otherwise it's *open*.
- The message is closed.
- Each of its parts has an attempt whose merged status is a *lasting* delivery, which means that
  every status that covers it means delivered.
- One of its parts has run out of attempts.

A *closing* is a line such as `closed: invoice offer`. It says that the carriers have no receipts for
those messages beyond the ones in the file. It may stand anywhere, and receipts below it count too.
An id may be closed any number of times, and needn't have a receipt. Without `--final`, closings
change nothing.

```console
$ tmp/main merge examples/statuses.txt examples/receipts.txt --final
code: delivered, final
  part 1/1: attempt 1 delivered
invoice: delivered, final
  part 1/2: attempt 1 delivered
  part 2/2: attempt 1 failed, attempt 2 delivered
offer: failed, final
  part 1/3: attempt 1 read
  part 2/3: attempt 1 undeliverable
  no receipt for 1 part
final: 2 delivered, 1 failed, 0 pending; open: 0 delivered, 0 failed, 0 pending
```

- An open, delivered message says why it's open, as in `part 2 can be taken back by disputed`.
- A closed id with no receipt is listed too, as pending and final.
- `simulate` prints, under `final:`, when each region first called the outcome final, and the outcome
  that it had then. Statuses may still rise afterward, as from `delivered` to `read`.

### Running out of attempts
`--max-attempts N` says that senders give up on a part after N attempts. N is a whole number from 1
up. A receipt for an attempt above N is a mistake on its line, with or without `--final`, and nothing
is merged.

With `--final`, a message is then `failed, final` once one of its parts has run out of attempts,
whatever the others have. That means that attempt N has failed, no attempt is delivered, and **no
late receipt could change either**:
- Every status that covers attempt N's merged status means failed.
- No status that covers an earlier attempt's means delivered. An attempt with no receipt could still
  get any status, so the part waits to hear of it, unless nothing means delivered.

Other failures stay open until they're closed. **So the option only makes a failure final if your
definition has one that nothing takes back.** examples/statuses.txt has none, since `delivered`
supersedes every failure there. This one does, at the cost that its deliveries don't last:

    statuses: sent delivered failed rejected
    delivered supersedes sent
    failed supersedes sent
    rejected supersedes delivered failed
    rejected means failed

In `simulate --final`, each region decides this from what it has saved, as soon as it can. The
packets and histories are the same as without the option.

## What to watch for
- **A closing is taken on trust.** A message that's closed too soon can change when another file is
  joined on.
- **Ids that only look alike are different messages,** such as a Latin and a Cyrillic `a`, since ids
  are compared byte for byte.
- **Some cuts go unnoticed.** A receipts file can be accepted if it's cut exactly between lines, or
  if another was then joined on to it. So can a definition that's cut short.
- **Large simulations can take minutes.** [Their times are below.](#how-long-it-takes)

## How the regions work
A region saves a receipt to its journal before it reports or acknowledges it, and offers the journal
to each peer until the peer acknowledges it. Carriers retry in the same way. A crash loses what
wasn't saved, and the region starts again from its journal. The disk is simulated, and each save is
all or nothing.

With `--final`, a region's carriers send it a message's closing once the last receipt has been sent
and that region has acknowledged its own. The closing goes in the journal after those receipts, so
no peer has it without them. A region calls a closed message final once it has saved every region's
closing. Lasting deliveries wait for none, and nor do failures that have run out of attempts. So a
region that's down can hold up other final outcomes elsewhere, but not those, once they've arrived.

## What's proved, and what's only tested
The proofs are about the receipts and closings that were read, and the answers before they're printed.

### Definitions
**Proved**
- In an accepted order, every pair combines into its single least cover.
- A refused pair is the first that has no least cover, and its reason is true. A refused "supersedes"
  is the first to close a circle.
- An accepted definition has the names and the meanings that its lines give, and no unusual space in
  a word. Its order has each "supersedes" that you wrote, and only what follows from them.
- A definition gets a warning if nothing means delivered, one for each pair of non-deliveries that
  combine into a delivery, and one for each status that takes a delivery back, or else turns a
  failure pending. It gets each once, in order, and no others.

**Only tested**
- A usable file is split into its lines and accepted. Refusals, warnings and the table have the right
  words. Generated definitions of up to 16 statuses are compared with a model for this.

### Merging
**Proved**
- The same receipts give each attempt the same status, and each message the same outcome, in any
  order and with any repeats.
- A message is delivered exactly when each of its parts has an attempt whose merged status means
  delivered, and so never while a part has had no receipt. Failed and pending follow the rule above.
- Unless two non-deliveries can combine into a delivery, each part of a delivered message has a
  receipt that itself means delivered.

### Regions
**Proved,** whatever is lost, repeated or delayed, and whichever regions crash
- If a run ends, every region has the merge of all the receipts.
- A region's statuses are always the merge of its journal, whose receipts are all from the input.
  A save loses nothing, and adds nothing but what's in its batch. A crash changes no status.
- A region never loses a receipt or a closing that it has acknowledged.
- A region offers a peer the next piece of its journal exactly when some of it is unacknowledged.

**Only tested**
- A run does end, without a panic, and the simulated faults really happen. `simulate` also checks on
  every run that the regions agree, and panics if not.
- In a history, each status rises and is a combination of receipts that were sent, and each arrow is
  right. The time of agreement is the first at which every region has its last statuses.

### Final outcomes
**Proved**
- An outcome is final in exactly the three cases above.
- No further receipts, within the limit if there is one, can change an outcome that's final without
  being closed.
- A message that has run out of attempts has failed. A limit makes nothing open that's final without
  it, and changes no final outcome.
- An open, delivered message always has a reason. That's its lowest part with no lasting delivery,
  and the first-declared non-delivery that covers the merged status of a delivered attempt at it.
- Regions only have closings of messages that are closed. Whoever has saved a region's closing of a
  message has statuses that cover all of that region's receipts for it.
- Once a region calls an outcome final, it stays final and unchanged there, even after a crash, and
  it's the outcome of merging all the receipts.
- If a run with `--final` ends, every region has called final exactly the messages that a merge does.

**Only tested**
- A part whose last attempt has failed only stays open if a late receipt would undo the failure.
- A run has the same statuses, packets and histories with a limit as without.
- What needs no closing is called final as soon as the region's history shows it, and anything else
  no sooner than the history's last line.
- Closings are sent promptly, and the counts of packets and of outcomes are right.

### Reading receipts, and exit codes
**Proved**
- A receipts file is only accepted if it ends with a line ending, and has no unusual space in a word.
- No receipt that's merged is for an attempt above the limit. A message's receipts all give it the
  same number of parts, and none is for a part beyond that.
- The three commands only exit with 0 if their output, and every write to standard error, succeeded.

**Only tested**
- A good file is accepted with no line missed or misread, two files join in either order, a bad line
  stops the merge, and the options are read rightly.
- In both files, the unusual spaces are those listed above, and just one byte-order mark is dropped.
- Each failure has the right message and exit code, and a lost warning doesn't stop the output.

## How long it takes
A simulation's time grows with the square of one message's parts, and of one part's attempts, and
faster than that with the regions. Each crash replays a journal. **Runs that send more packets are
slower.** Closings are packets too, and at `--loss 99` each receipt is sent about 10,000 times. If
nothing is closed, `--final` and `--max-attempts` add little time.

These rough times are for three regions, unless the row says otherwise.

| Input | Options | Time and memory |
|-|-|-|
| **Many receipts** | | |
| a million, ten to a message | none, or `--final --max-attempts 3` | 4 s, 1 GB |
| the same, all closed | `--final` | 5 s, 1 GB |
| a million, each a message of its own | | 8 s, 2 GB |
| the same, all closed | `--final` | 18 s, 3.5 GB |
| a million closed ids with no receipts | `--final` | 35 s |
| **Long messages** | | |
| 10,000 parts | | 4 s |
| 10,000 parts, each failed three times | `--final --max-attempts 3 --loss 90` | under 1 s |
| 400 such messages of 255 parts | the same | 7 s |
| **Many regions** | | |
| 1,000 receipts in 100 regions, or in 300 | | 2 s, or 26 s |
| 1,000 closed messages in 100 regions, or in 300 | `--final` | 12 s, or 2 minutes and 5 GB |
| 30,000 receipts for 10,000 closed messages in 30 regions | `--final` | 14 s |
| the same | `--final --loss 90` | 6 minutes |
| **Many faults** | | |
| a million receipts | `--crashes 1000` | up to 2 minutes |
| 100,000 receipts | `--crashes 65535` | can be over 5 minutes |
| 10,000 receipts | `--loss 99` | 6 s |
| one message of 10,000 parts or attempts | `--loss 99`, with or without `--final` | 10 to 17 s |

## Working on the code
SPEC.md is the owner's brief, and NOTES.md has the rules that a change has to keep. Check a change
with `stet prove --thorough` and then `stet test --thorough --scripts`.

| For | Look in src/ at |
|-|-|
| the command, what it works from, and what it prints | main, job, report |
| reading the files | lines, definition, feed |
| checking a definition | ranking, order, warnings |
| merging, and deciding what's final | ledger, outcome, finality, risks |
| the rules of the regions and the carriers | region, entries, carriers, outbox |
| the simulator | cluster, network, outages, verdicts |
| specs and lemmas, which never run | agreement, timeliness, finality_lemmas, wording |

A module's tests are beside it, and draw on samples.tests and sketches.tests. Those in src/end_to_end/
run the whole command, with a file for each subject. The scripts in test/ run the built program, on
large inputs and on this page's examples. slow/long_messages.sh compares longer times, and is run by
hand.
