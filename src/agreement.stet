// Why regions that have nothing more to send agree. None of this runs.
//
// `are_sound` is what always holds among the regions. Every step of a Cluster has to keep it, and
// `quiet_regions_agree` shows that it leaves each region with the merge of all the receipts.
import ./entries { Closing, Entry, receipts_in }
import ./feed { Arrival, RegionId }
import ./ledger
import ./order { Order }
import ./region { Ack, Batch, Region, Saved }

pub spec fn were_sent(arrivals: [Arrival], sent: [Entry]) -> Bool {
  every entry in sent {
    if entry is :receipt(receipt) {
      any arrival in arrivals { arrival.receipt == receipt }
    }
  }
}

pub spec fn will_hold(holder: Region, unsaved: [Entry], entry: Entry) -> Bool {
  holder.holds(entry) or unsaved.has(entry)
}

// True if the holder has saved, or has in `unsaved`, all that the acknowledgment vouches for.
// That's a carrier's one receipt or closing, or a peer's whole journal up to the given end.
pub spec fn can_vouch(
  arrivals: [Arrival],
  regions: [Region],
  holder: RegionId,
  ack: Ack,
  unsaved: [Entry],
) -> Bool {
  holder < regions.size and match ack {
    :to_carrier(index) => index < arrivals.size
      and arrivals[index].region == holder
      and will_hold(regions[holder], unsaved, :receipt(arrivals[index].receipt))
    :of_closing(message) =>
      will_hold(regions[holder], unsaved, :closing(Closing { region: holder, message }))
    :to_peer(peer, end) => peer < regions.size
      and end <= regions[peer].journal.size
      and every at in 0..end {
        will_hold(regions[holder], unsaved, regions[peer].journal[at])
      }
  }
}

pub spec fn is_true_ack(arrivals: [Arrival], regions: [Region], from: RegionId, ack: Ack) -> Bool {
  can_vouch(arrivals, regions, from, ack, [])
}

// True if the batch has only carriers' receipts, and saving it will make its acknowledgment true.
pub spec fn is_sound_batch(
  arrivals: [Arrival],
  regions: [Region],
  to: RegionId,
  batch: Batch,
) -> Bool {
  were_sent(arrivals, batch.entries) and can_vouch(arrivals, regions, to, batch.ack, batch.entries)
}

pub spec fn is_sound(arrivals: [Arrival], regions: [Region], own: Region) -> Bool {
  own.confirmed.size == regions.size
    and were_sent(arrivals, own.journal)
    and (every batch in own.inbox.items() { is_sound_batch(arrivals, regions, own.id, batch) })
    and every peer, end in own.confirmed {
      is_true_ack(arrivals, regions, peer, :to_peer(own.id, end))
    }
}

pub spec fn are_sound(order: Order, arrivals: [Arrival], regions: [Region]) -> Bool {
  every id, own in regions {
    own.id == id and own.order.value == order and is_sound(arrivals, regions, own)
  }
}

// True if no region has lost an entry, or changed what was already in its journal.
pub spec fn only_grew(before: [Region], after: [Region]) -> Bool {
  after.size == before.size and every id in 0..before.size {
    before[id].journal.is_prefix_of(after[id].journal) and every entry: Entry {
      if before[id].holds(entry) { after[id].holds(entry) }
    }
  }
}

pub spec fn only_changed(before: [Region], after: [Region], id: RegionId) -> Bool {
  id < before.size
    and after.size == before.size
    and every other in 0..before.size { other == id or identical(after[other], before[other]) }
}

// A packet is as good when it arrives as when it was sent, however late or often that is.
pub proof fn vouching_lasts(arrivals: [Arrival], before: [Region], after: [Region]) {
  require only_grew(before, after)
  claim every from: RegionId, ack: Ack {
    if is_true_ack(arrivals, before, from, ack) { is_true_ack(arrivals, after, from, ack) }
  }

  claim every to: RegionId, batch: Batch {
    if is_sound_batch(arrivals, before, to, batch) { is_sound_batch(arrivals, after, to, batch) }
  }
}

pub proof fn saving_is_sound(
  order: Order,
  arrivals: [Arrival],
  before: [Region],
  after: [Region],
  id: RegionId,
  saved: Saved,
) {
  require are_sound(order, arrivals, before) and only_changed(before, after, id)
  require after[id].has_saved(before[id], saved)
  claim only_grew(before, after) and are_sound(order, arrivals, after)
  claim is_true_ack(arrivals, after, id, saved.ack)

  vouching_lasts(arrivals, before, after)
  prove is_sound_batch(arrivals, before, id, before[id].inbox[0])
}

// An offer starts where the peer's acknowledgments had reached, so the next one vouches for it all.
pub proof fn offers_are_sound(
  order: Order,
  arrivals: [Arrival],
  regions: [Region],
  id: RegionId,
  peer: RegionId,
) {
  require are_sound(order, arrivals, regions) and id < regions.size and peer < regions.size
  claim if regions[id].offer(peer) returns some(batch) {
    is_sound_batch(arrivals, regions, peer, batch)
  }
}

// Once every receipt and every journal is acknowledged, each region has the merge of all receipts.
pub proof fn quiet_regions_agree(order: Order, arrivals: [Arrival], regions: [Region]) {
  require are_sound(order, arrivals, regions)
  require every index, arrival in arrivals {
    is_true_ack(arrivals, regions, arrival.region, :to_carrier(index))
  }

  require every own in regions { own.is_passed_on() }
  claim every own in regions {
    own.merged.is_merge_of(order, arrivals.map(arrival => arrival.receipt))
  } by {
    prove every arrival in arrivals { own.holds(:receipt(arrival.receipt)) } by {
      first = regions[arrival.region]
      ledger.covers_what_follows(
        order,
        own.merged,
        first.merged,
        receipts_in(first.journal),
        arrival.receipt,
      )
    }

    ledger.is_merge_of_covered(
      order,
      own.merged,
      receipts_in(own.journal),
      arrivals.map(arrival => arrival.receipt),
    )
  }
}
