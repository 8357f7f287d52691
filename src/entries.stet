// What carriers send to regions, and what regions keep in their journals and send to each other.
import ./feed { RegionId }
import ./ledger { Ledger, Message, Receipt }
import ./order { Order }

// Says that one region has acknowledged every receipt that it will ever get for the message.
pub data Closing { region: RegionId, message: Message }

pub type Entry = receipt(Receipt) | closing(Closing)

pub fn Entry.message(self) -> read Message {
  match self {
    :receipt(receipt) => receipt.slot.message
    :closing(closing) => closing.message
  }
}

pub spec fn receipts_in(entries: [Entry]) -> List<Receipt> {
  claim every receipt: Receipt { result.has(receipt) == entries.has(:receipt(receipt)) }

  entries.filter_map(entry => if entry is :receipt(receipt) { some(receipt) } else { none })
}

pub fn merge(order: Order, entries: [Entry]) -> Ledger {
  claim result.is_merge_of(order, receipts_in(entries))

  var merged = Ledger.new()
  for at, entry in entries {
    invariant merged.is_merge_of(order, receipts_in(entries[..at]))

    if entry is :receipt(receipt) { merged.add(order, receipt) }
  }

  merged
}
