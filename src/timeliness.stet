// Why a region that has every closing of a message has its true outcome. None of this runs.
//
// `are_timely` always holds among the regions: none has a closing before it has the receipts that
// the closing speaks for. Every step of a Cluster has to keep it.
import ./agreement { are_sound, only_changed, only_grew }
import ./definition { Outcome }
import ./entries { Closing, Entry, receipts_in }
import ./feed { RegionId }
import ./finality_lemmas
import ./job { Job }
import ./ledger { Ledger, Message, Slot }
import ./order { Order }
import ./outcome
import ./region { Batch, Region, Saved }

// True if the message is closed, and the ledger covers all that the closing's region gets for it.
pub spec fn backs(job: Job, merged: Ledger, closing: Closing) -> Bool {
  job.closed.has(closing.message) and every arrival in job.arrivals {
    if arrival.region == closing.region and arrival.receipt.slot.message == closing.message {
      merged.covers(job.order(), arrival.receipt)
    }
  }
}

spec fn covers_start(order: Order, merged: Ledger, journal: [Entry], end: Int) -> Bool {
  end <= journal.size and every at in 0..end {
    if journal[at] is :receipt(receipt) { merged.covers(order, receipt) }
  }
}

// True if whoever has saved the journal up to a closing has all that the closing speaks for.
spec fn is_in_order(job: Job, journal: [Entry]) -> Bool {
  every at in 0..journal.size {
    if journal[at] is :closing(closing) {
      every merged: Ledger {
        if covers_start(job.order(), merged, journal, at) { backs(job, merged, closing) }
      }
    }
  }
}

// A carrier's closing is backed already. A peer's is in the part of its journal that's offered.
pub spec fn is_timely_batch(job: Job, regions: [Region], to: RegionId, batch: Batch) -> Bool {
  to < regions.size and every entry in batch.entries {
    if entry is :closing(closing) {
      if closing.region == to {
        backs(job, regions[to].merged, closing)
      } else {
        batch.ack is :to_peer(peer, end)
          and peer < regions.size
          and end <= regions[peer].journal.size
          and any at in 0..end { regions[peer].journal[at] == entry }
      }
    }
  }
}

pub spec fn is_backed(job: Job, own: Region) -> Bool {
  every closing: Closing {
    if own.holds(:closing(closing)) { backs(job, own.merged, closing) }
  }
}

pub spec fn are_timely(job: Job, regions: [Region]) -> Bool {
  every id, own in regions {
    is_backed(job, own)
      and is_in_order(job, own.journal)
      and every batch in own.inbox.items() { is_timely_batch(job, regions, id, batch) }
  }
}

pub proof fn backing_lasts(job: Job, before: [Region], after: [Region]) {
  require only_grew(before, after)
  require every id in 0..before.size {
    before[id].order.value == job.order() and after[id].order.value == job.order()
  }

  claim every id in 0..before.size {
    every closing: Closing {
      if backs(job, before[id].merged, closing) { backs(job, after[id].merged, closing) }
    }
  }

  claim every to: RegionId, batch: Batch {
    if is_timely_batch(job, before, to, batch) { is_timely_batch(job, after, to, batch) }
  }

  prove every id in 0..before.size, arrival in job.arrivals {
    if before[id].holds(:receipt(arrival.receipt)) { after[id].holds(:receipt(arrival.receipt)) }
  }
}

pub proof fn offers_are_timely(job: Job, regions: [Region], id: RegionId, peer: RegionId) {
  require id < regions.size and peer < regions.size and regions[id].id == id
  claim if regions[id].offer(peer) returns some(batch) {
    is_timely_batch(job, regions, peer, batch)
  }
}

// A region's own closing goes in its journal after all the receipts that back it.
proof fn saving_keeps_order(job: Job, before: Region, after: Region, saved: Saved) {
  require after.has_saved(before, saved) and before.order.value == job.order()
  require is_in_order(job, before.journal)
  require every entry in saved.added {
    if entry is :closing(closing) and closing.region == before.id {
      backs(job, before.merged, closing)
    }
  }

  claim is_in_order(job, after.journal)

  prove every at in 0..after.journal.size, merged: Ledger {
    if after.journal[at] is :closing(closing)
        and covers_start(job.order(), merged, after.journal, at) {
      backs(job, merged, closing)
    }
  } by {
    if at >= before.journal.size { covers_what_it_holds(before, merged) }
  }
}

proof fn covers_what_it_holds(own: Region, merged: Ledger) {
  require covers_start(own.order.value, merged, own.journal, own.journal.size)
  claim every receipt: ledger.Receipt {
    if own.merged.covers(own.order.value, receipt) { merged.covers(own.order.value, receipt) }
  } by {
    ledger.covers_what_follows(
      own.order.value,
      merged,
      own.merged,
      receipts_in(own.journal),
      receipt,
    )
  }
}

pub proof fn saving_is_timely(
  job: Job,
  before: [Region],
  after: [Region],
  id: RegionId,
  saved: Saved,
) {
  require are_sound(job.order(), job.arrivals, before) and are_timely(job, before)
  require only_changed(before, after, id) and after[id].has_saved(before[id], saved)
  claim are_timely(job, after)

  agreement.saving_is_sound(job.order(), job.arrivals, before, after, id, saved)
  backing_lasts(job, before, after)
  prove is_timely_batch(job, before, id, before[id].inbox[0])
  saving_keeps_order(job, before[id], after[id], saved)

  // The acknowledgment is true, so the region has all that came before a peer's closing.
  if saved.ack is :to_peer(peer, end) {
    prove every at in 0..end { after[id].holds(before[peer].journal[at]) }
    prove every at in 0..end {
      covers_start(job.order(), after[id].merged, before[peer].journal, at)
    }
  }

  prove every entry in saved.added {
    if entry is :closing(closing) { backs(job, after[id].merged, closing) }
  }
}

// Whenever a region calls an outcome final, it's the outcome of merging all the receipts.
pub proof fn finals_are_right(job: Job, own: Region, message: Message, whole: Ledger) {
  require own.order.value == job.order() and agreement.were_sent(job.arrivals, own.journal)
  require every arrival in job.arrivals { arrival.region < own.confirmed.size }
  require is_backed(job, own) and job.merges_to(whole)
  require own.is_final(job.policy, message)
  claim every derived: Outcome {
    outcome.is_outcome(job.policy.statuses, own.merged, message, derived)
      == outcome.is_outcome(job.policy.statuses, whole, message, derived)
  }

  order = job.order()
  all = job.arrivals.map(arrival => arrival.receipt)
  prove every receipt in receipts_in(own.journal) { all.has(receipt) }
  prove finality_lemmas.has_risen(order, own.merged, whole, message)
  if own.is_closed(message) {
    prove every arrival in job.arrivals {
      if arrival.receipt.slot.message == message { own.merged.covers(order, arrival.receipt) }
    } by {
      prove own.holds(:closing(Closing { region: arrival.region, message }))
    }

    prove every slot: Slot {
      slot.message != message or own.merged.status(slot) == whole.status(slot)
    } by {
      if slot.message == message {
        kept = receipts_in(own.journal)
        ledger.is_merged_if_covered(order, own.merged, kept, all, slot)
        ledger.has_one_merge(order, slot, own.merged.status(slot), all, whole.status(slot), all)
      }
    }

    outcome.others_are_ignored(job.policy.statuses, own.merged, whole, message)
  } else {
    finality_lemmas.lasting_stays(job.policy.statuses, own.merged, whole, message)
    finality_lemmas.run_out_stays(job.policy, own.merged, whole, message)
    finality_lemmas.run_out_is_failed(job.policy, own.merged, message)
    finality_lemmas.run_out_is_failed(job.policy, whole, message)
  }
}
