// The rules that each region follows. They use no clock, disk or network of their own.
//
// Receipts come in batches, from a carrier or a peer, and wait in memory until the next save. Only
// then does the region report them, acknowledge them or pass them on, so that a crash loses nothing
// that anyone else has relied on. A receipt that adds something goes on the end of the region's
// journal, which it offers to each peer until that peer has acknowledged all of it.
//
// The region's own closings go in the journal too. So a peer that saves one has by then saved all
// that came before it.
import ./definition { Outcome }
import ./entries { Closing, Entry, receipts_in }
import ./feed { RegionId }
import ./finality { Policy }
import ./ledger { Ledger, Message, Number, Receipt }
import ./order { Order }
import ./outcome

// A journal with more receipts than this is offered in pieces.
const batch_size = 256

// What a sender is owed once its batch has been saved.
pub type Ack =
  | to_carrier(arrival: Size)
  | of_closing(Message)
  | to_peer(peer: RegionId, journal_end: Size)

pub data Batch { entries: List<Entry>, ack: Ack }

// What came of saving a batch. `added` has the entries that the region didn't already hold.
pub data Saved { added: List<Entry>, ack: Ack }

pub type Region {
  pub readonly id: RegionId,
  pub readonly order: Frozen<Order>,

  // These three are on disk. `confirmed` says how much of the journal each region has saved, and
  // `closed_by` says whose closings this one has.
  pub readonly journal: List<Entry> = [],
  pub readonly confirmed: List<Size>,
  pub readonly closed_by: Map<Message, Set<RegionId>> = Map(),

  // These two are in memory.
  pub readonly merged: Ledger = Ledger.new(),
  pub readonly inbox: Deque<Batch> = Deque(),
}
  // What a region reports is exactly the merge of what it has on disk.
  claim @merged.is_merge_of(@order.value, receipts_in(@journal))

  // The journal has each of the region's own closings, and no others.
  claim every closing: Closing {
    @journal.has(:closing(closing)) == (closing.region == @id and is_among(closing, @closed_by))
  }

spec fn is_among(closing: Closing, closed_by: Map<Message, Set<RegionId>>) -> Bool {
  closed_by.get(closing.message) is some(heard) and heard.has(closing.region)
}

pub fn Region.new(order: Frozen<Order>, id: RegionId, region_count: Size) -> Region {
  claim result.journal.is_empty() and result.inbox.is_empty()

  Region { id, order, confirmed: List.filled(region_count, 0) }
}

pub fn Region.receive(edit self, take batch: Batch) {
  claim @inbox.items() == old @inbox.items() + [old batch]
  claim identical(self, Region { ..old self, inbox: @inbox })

  @inbox.push_back(batch)
}

pub spec fn Region.holds(self, entry: Entry) -> Bool {
  match entry {
    :receipt(receipt) => @merged.covers(@order.value, receipt)
    :closing(closing) => is_among(closing, @closed_by)
  }
}

// Returns true if the receipt added something.
fn Region.save_receipt(edit self, receipt: Receipt) -> Bool {
  claim @holds(:receipt(receipt)) and @inbox == old @inbox
  claim result == not (old self).holds(:receipt(receipt))
  claim @journal == if result { old @journal + [Entry.receipt(receipt)] } else { old @journal }
  claim every earlier: Entry {
    if (old self).holds(earlier) { @holds(earlier) }
  }

  claim every slot: ledger.Slot {
    slot == receipt.slot or @merged.status(slot) == (old self).merged.status(slot)
  }

  if @merged.covers(@order.value, receipt) { return false }
  @merged.add(@order.value, receipt)
  @journal.push(:receipt(receipt))
  true
}

// Returns true if the closing is new. A peer's isn't passed on. If it were, each journal would grow
// with the number of regions.
fn Region.save_closing(edit self, closing: Closing) -> Bool {
  claim result == not (old self).holds(:closing(closing))
  claim every entry: Entry {
    @holds(entry) == ((old self).holds(entry) or entry == :closing(closing))
  }

  claim @journal
    == if closing.region == @id and not (old self).holds(:closing(closing)) {
      old @journal + [Entry.closing(closing)]
    } else {
      old @journal
    }

  is_new = @closed_by.get_or_insert(closing.message, Set()).add(closing.region)
  if is_new and closing.region == @id { @journal.push(:closing(closing)) }
  is_new
}

// True if this is what `before` becomes by saving the first batch in its inbox. All of that
// batch is held, nothing that was held is lost, and nothing is made up.
pub spec fn Region.has_saved(self, before: Region, saved: Saved) -> Bool {
  @id == before.id
    and @order.value == before.order.value
    and @confirmed == before.confirmed
    and before.inbox.items().first() is some(batch)
    and saved.ack == batch.ack
    and @inbox.items() == before.inbox.items()[1..]
    and (every entry in batch.entries { @holds(entry) })
    and (every entry: Entry {
      if before.holds(entry) { @holds(entry) }
    })
    and before.journal.is_prefix_of(@journal)
    and (every entry in saved.added { batch.entries.has(entry) })
    and @has_only_added(before, saved.added)
}

// True if nothing differs from `before` but what those entries are about.
spec fn Region.has_only_added(self, before: Region, added: [Entry]) -> Bool {
  (every at in before.journal.size..@journal.size { added.has(@journal[at]) })
    and (every closing: Closing {
      if @holds(:closing(closing)) {
        before.holds(:closing(closing)) or added.has(:closing(closing))
      }
    })
    and every slot: ledger.Slot {
      @merged.status(slot) == before.merged.status(slot)
        or any at in before.journal.size..@journal.size {
          @journal[at] is :receipt(receipt) and receipt.slot == slot
        }
    }
}

// Saves the batch that has waited longest, so that it can be acknowledged. `on_change` is told of
// each receipt that adds something, along with the ledger just after it.
pub fn Region.save_next(edit self, on_change: fn(Receipt, Ledger)) -> Saved? {
  claim (result is none) == (old @inbox).is_empty()
  claim if result is none { identical(self, old self) }
  claim if result is some(saved) { @has_saved(old self, saved) }

  // Each status is the least that covers what the region had and what it was sent.
  claim if (old @inbox).first() is some(first) {
    @merged.is_merge_of(@order.value, receipts_in(old @journal + first.entries))
  }

  batch = try @inbox.pop_front()
  spec before = @journal
  spec sent = batch.entries

  // The new entries are gathered at the front of the batch's own list, to save making another.
  var listed = take batch.entries, new_count = 0
  for at in 0..listed.size {
    invariant 0 <= new_count <= at and listed.size == sent.size
    invariant every later in at..sent.size { listed[later] == sent[later] }
    invariant every new in listed[..new_count] { sent.has(new) }
    invariant before.is_prefix_of(@journal)
    invariant @has_only_added(old self, listed[..new_count])
    invariant every done in sent[..at] { @holds(done) }

    is_new = match listed[at] {
      :receipt(receipt) => @save_receipt(receipt)
      :closing(closing) => @save_closing(closing)
    }

    if not is_new { continue }
    if listed[at] is :receipt(receipt) { on_change(receipt, @merged) }
    listed.swap(new_count, at)
    new_count += 1
  }

  listed.truncate(new_count)

  proof ledger.is_merge_of_covered(
    @order.value,
    @merged,
    receipts_in(@journal),
    receipts_in(before + sent),
  )
  Saved { added: listed, ack: batch.ack }
}

pub spec fn Region.is_closed(self, message: Message) -> Bool {
  every region in 0..@confirmed.size { @holds(:closing(Closing { region, message })) }
}

pub spec fn Region.is_final(self, policy: Policy, message: Message) -> Bool {
  @is_closed(message) or finality.message_settled(policy, @merged, message)
}

pub fn Region.has_every_closing(self, message: Message) -> Bool {
  require @id < @confirmed.size
  claim result == @is_closed(message)

  heard = @closed_by.get(message) else return false
  for region in 0..@confirmed.size {
    if not heard.has(region) { return false }
  }

  true
}

// Returns the message's outcome, if what this region has saved makes it final.
pub fn Region.final_outcome(self, policy: Policy, message: Message) -> Outcome? {
  claim (result is not none) == @is_final(policy, message)
  claim if result is some(final) { outcome.is_outcome(policy.statuses, @merged, message, final) }

  finality.final_outcome(policy, @merged, message, @has_every_closing(message))
}

// Closings don't count toward a piece's size, or a lasting delivery could wait behind them.
fn Region.piece_end(self, start: Size) -> Size {
  claim if start < @journal.size { start < result <= @journal.size }

  // A run with no closings needn't pay for the scan.
  if @closed_by.is_empty() { return min(start + batch_size, @journal.size) }

  var room = batch_size
  for at in start..@journal.size {
    if @journal[at] is :closing(_) { continue }
    if room == 0 { return at }
    room -= 1
  }

  @journal.size
}

// Returns the next piece of the journal that the peer hasn't acknowledged, if there is one.
pub fn Region.offer(self, peer: RegionId) -> Batch? {
  claim (result is none) == (peer == @id or @confirmed[peer] == @journal.size)

  // The piece isn't empty, and has all that lies between the last acknowledgment and the next.
  claim if result is some(batch) {
    batch.ack is :to_peer(sender, journal_end)
      and sender == @id
      and @confirmed[peer] < journal_end <= @journal.size
      and batch.entries == @journal[@confirmed[peer]..journal_end]
  }

  start = @confirmed[peer]
  if peer == @id or start == @journal.size { return none }
  end = @piece_end(start)
  Batch { entries: copy @journal[start..end], ack: :to_peer(@id, end) }
}

// True if every peer has acknowledged the whole journal.
pub fn Region.is_passed_on(self) -> Bool {
  claim result == every peer, end in @confirmed { peer == @id or end >= @journal.size }

  for peer, end in @confirmed {
    if peer != @id and end < @journal.size { return false }
  }

  true
}

// An offer starts where the peer's acknowledgments had reached, so each one vouches for the whole
// journal up to its end. That makes a late or repeated one harmless. See agreement.stet.
pub fn Region.confirm(edit self, peer: RegionId, journal_end: Size) {
  claim @confirmed == (old @confirmed).with_item_at(peer, max((old @confirmed)[peer], journal_end))
  claim identical(self, Region { ..old self, confirmed: @confirmed })

  @confirmed[peer] = max(@confirmed[peer], journal_end)
}

// Forgets all that was in memory, and starts again from the disk.
pub fn Region.crash(edit self) {
  // A crash changes no status that the region has reported.
  claim every slot: ledger.Slot { @merged.status(slot) == (old self).merged.status(slot) }
  claim @journal == old @journal and @inbox.is_empty()
  claim identical(@closed_by, old @closed_by)

  @inbox.clear()
  @merged = entries.merge(@order.value, @journal)
}
