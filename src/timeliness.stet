// Why a region that has every closing of a message has its true outcome. None of this runs.
//
// `are_timely` always holds among the regions: none has a closing before it has the receipts that
// the closing speaks for. Every step of a Cluster has to keep it.
import ./agreement { are_sound, only_changed, only_grew }
import ./definition { Definition, Outcome }
import ./entries { Closing, Entry, receipts_in }
import ./feed { Arrival, RegionId }
import ./finality { Policy }
import ./finality_lemmas
import ./ledger { Ledger, Message, Number, Slot }
import ./order { Order }
import ./outcome
import ./region { Batch, Region }

// What a run was given.
pub spec data Given { policy: Policy, arrivals: List<Arrival>, closed: Set<Message> }

pub spec fn Given.is_within_limit(self) -> Bool {
  every arrival in @arrivals { arrival.receipt.slot.is_within(@policy.max_attempts) }
}

pub spec fn Given.merges_to(self, whole: Ledger) -> Bool {
  whole.is_merge_of(@policy.statuses.order, @arrivals.map(arrival => arrival.receipt))
}

// True if the message is closed, and the ledger covers all that the closing's region gets for it.
pub spec fn Given.backs(self, merged: Ledger, closing: Closing) -> Bool {
  @closed.has(closing.message) and every arrival in @arrivals {
    if arrival.region == closing.region and arrival.receipt.slot.message == closing.message {
      merged.covers(@policy.statuses.order, arrival.receipt)
    }
  }
}

spec fn covers_start(order: Order, merged: Ledger, journal: [Entry], end: Int) -> Bool {
  end <= journal.size and every at in 0..end {
    if journal[at] is :receipt(receipt) { merged.covers(order, receipt) }
  }
}

// True if whoever has saved the journal up to a closing has all that the closing speaks for.
spec fn Given.is_in_order(self, journal: [Entry]) -> Bool {
  every at in 0..journal.size {
    if journal[at] is :closing(closing) {
      every merged: Ledger {
        if covers_start(@policy.statuses.order, merged, journal, at) { @backs(merged, closing) }
      }
    }
  }
}

// A carrier's closing is backed already. A peer's is in the part of its journal that's offered.
pub spec fn Given.is_timely_batch(self, regions: [Region], to: RegionId, batch: Batch) -> Bool {
  to < regions.size and every entry in batch.entries {
    if entry is :closing(closing) {
      if closing.region == to {
        @backs(regions[to].merged, closing)
      } else {
        batch.ack is :to_peer(peer, end)
          and peer < regions.size
          and end <= regions[peer].journal.size
          and any at in 0..end { regions[peer].journal[at] == entry }
      }
    }
  }
}

pub spec fn Given.is_backed(self, own: Region) -> Bool {
  every closing: Closing {
    if own.holds(:closing(closing)) { @backs(own.merged, closing) }
  }
}

pub spec fn Given.are_timely(self, regions: [Region]) -> Bool {
  every id, own in regions {
    @is_backed(own)
      and @is_in_order(own.journal)
      and every batch in own.inbox.items() { @is_timely_batch(regions, id, batch) }
  }
}

pub proof fn backing_lasts(given: Given, before: [Region], after: [Region]) {
  require only_grew(before, after)
  require every id in 0..before.size {
    before[id].order.value == given.policy.statuses.order
      and after[id].order.value == given.policy.statuses.order
  }

  claim every id in 0..before.size {
    every closing: Closing {
      if given.backs(before[id].merged, closing) { given.backs(after[id].merged, closing) }
    }
  }

  claim every to: RegionId, batch: Batch {
    if given.is_timely_batch(before, to, batch) { given.is_timely_batch(after, to, batch) }
  }

  prove every id in 0..before.size, arrival in given.arrivals {
    if before[id].holds(:receipt(arrival.receipt)) { after[id].holds(:receipt(arrival.receipt)) }
  }
}

pub proof fn offers_are_timely(given: Given, regions: [Region], id: RegionId, peer: RegionId) {
  require id < regions.size and peer < regions.size and regions[id].id == id
  claim if regions[id].offer(peer) returns some(batch) {
    given.is_timely_batch(regions, peer, batch)
  }
}

// A region's own closing goes in its journal after all the receipts that back it.
proof fn saving_keeps_order(given: Given, before: Region, after: Region, saved: Batch) {
  require after.has_saved(before, saved) and before.order.value == given.policy.statuses.order
  require given.is_in_order(before.journal)
  require every entry in saved.entries {
    if entry is :closing(closing) and closing.region == before.id {
      given.backs(before.merged, closing)
    }
  }

  claim given.is_in_order(after.journal)

  prove every at in 0..after.journal.size, merged: Ledger {
    if after.journal[at] is :closing(closing)
        and covers_start(given.policy.statuses.order, merged, after.journal, at) {
      given.backs(merged, closing)
    }
  } by {
    if at >= before.journal.size { covers_what_it_holds(before, merged) }
  }
}

proof fn covers_what_it_holds(own: Region, merged: Ledger) {
  require covers_start(own.order.value, merged, own.journal, own.journal.size)
  claim every receipt: ledger.Receipt {
    if own.merged.covers(own.order.value, receipt) { merged.covers(own.order.value, receipt) }
  } by {
    ledger.covers_what_follows(
      own.order.value,
      merged,
      own.merged,
      receipts_in(own.journal),
      receipt,
    )
  }
}

pub proof fn saving_is_timely(
  given: Given,
  before: [Region],
  after: [Region],
  id: RegionId,
  saved: Batch,
) {
  require are_sound(given.policy.statuses.order, given.arrivals, before)
    and given.are_timely(before)
  require only_changed(before, after, id) and after[id].has_saved(before[id], saved)
  claim given.are_timely(after)

  agreement.saving_is_sound(given.policy.statuses.order, given.arrivals, before, after, id, saved)
  backing_lasts(given, before, after)
  prove given.is_timely_batch(before, id, saved)
  saving_keeps_order(given, before[id], after[id], saved)

  // The acknowledgment is true, so the region has all that came before a peer's closing.
  if saved.ack is :to_peer(peer, end) {
    prove every at in 0..end { after[id].holds(before[peer].journal[at]) }
    prove every at in 0..end {
      covers_start(given.policy.statuses.order, after[id].merged, before[peer].journal, at)
    }
  }

  prove every entry in saved.entries {
    if entry is :closing(closing) { given.backs(after[id].merged, closing) }
  }

  prove given.is_backed(after[id])
}

// Whenever a region calls an outcome final, it's the outcome of merging all the receipts.
pub proof fn finals_are_right(given: Given, own: Region, message: Message, whole: Ledger) {
  require own.order.value == given.policy.statuses.order
    and agreement.were_sent(given.arrivals, own.journal)
  require every arrival in given.arrivals { arrival.region < own.confirmed.size }
  require given.is_backed(own) and given.merges_to(whole) and given.is_within_limit()
  require own.is_final(given.policy, message)
  claim every derived: Outcome {
    outcome.is_outcome(given.policy.statuses, own.merged, message, derived)
      == outcome.is_outcome(given.policy.statuses, whole, message, derived)
  }

  order = given.policy.statuses.order
  all = given.arrivals.map(arrival => arrival.receipt)
  prove every receipt in receipts_in(own.journal) { all.has(receipt) }
  prove finality_lemmas.has_risen(order, own.merged, whole, message)
  if own.is_closed(message) {
    prove every arrival in given.arrivals {
      if arrival.receipt.slot.message == message { own.merged.covers(order, arrival.receipt) }
    } by {
      prove own.holds(:closing(Closing { region: arrival.region, message }))
    }

    prove every slot: Slot {
      slot.message != message or own.merged.status(slot) == whole.status(slot)
    } by {
      if slot.message == message {
        kept = receipts_in(own.journal)
        ledger.is_merged_if_covered(order, own.merged, kept, all, slot)
        ledger.has_one_merge(order, slot, own.merged.status(slot), all, whole.status(slot), all)
      }
    }

    outcome.others_are_ignored(given.policy.statuses, own.merged, whole, message)
  } else {
    finality_lemmas.lasting_stays(given.policy.statuses, own.merged, whole, message)
    finality_lemmas.run_out_stays(given.policy, own.merged, whole, message)
    finality_lemmas.run_out_is_failed(given.policy, own.merged, message)
    finality_lemmas.run_out_is_failed(given.policy, whole, message)
  }
}
