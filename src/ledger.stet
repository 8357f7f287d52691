// Merged receipts: one status for each attempt at each part of each message.
import ./order { Order }
import ./ranking { Status }

// Parts and attempts are counted from 1.
pub type Number = Int where it >= 1

pub data Message { id: Text, parts: Number }

// What a receipt is about. Receipts are only ever combined with others for the same slot.
pub data Slot { message: Message, part: Number, attempt: Number }

pub spec fn Slot.is_within(self, max_attempts: Number?) -> Bool {
  if max_attempts is some(limit) { @attempt <= limit }
}

pub data Receipt { slot: Slot, status: Status }

pub type Attempts = Map<Number, Status>
pub type Parts = Map<Number, Attempts>
pub type Ledger { pub readonly messages: Map<Message, Parts> = Map() }

pub fn Ledger.new() -> Ledger { Ledger {} }

pub fn Ledger.status(self, slot: Slot) -> Status? {
  parts = try @messages.get(slot.message)
  attempts = try parts.get(slot.part)
  attempts.get(slot.attempt)
}

pub spec fn Ledger.is_within(self, max_attempts: Number?) -> Bool {
  every slot: Slot { @status(slot) is none or slot.is_within(max_attempts) }
}

// True if the receipt has nothing to add.
pub fn Ledger.covers(self, order: Order, receipt: Receipt) -> Bool {
  @status(receipt.slot) is some(held) and order.covers(held, receipt.status)
}

pub spec fn covers_all(order: Order, status: Status, receipts: [Receipt], slot: Slot) -> Bool {
  every receipt in receipts { receipt.slot != slot or order.covers(status, receipt.status) }
}

// True if `held` is the least status that covers the slot's receipts, or none if it has none.
pub spec fn is_merged(order: Order, held: Status?, receipts: [Receipt], slot: Slot) -> Bool {
  status = held else return every receipt in receipts { receipt.slot != slot }
  status < order.count()
    and covers_all(order, status, receipts, slot)
    and (any receipt in receipts { receipt.slot == slot })
    and every other in 0..order.count() {
      if covers_all(order, other, receipts, slot) { order.covers(other, status) }
    }
}

pub spec fn Ledger.is_merge_of(self, order: Order, receipts: [Receipt]) -> Bool {
  every slot: Slot { is_merged(order, @status(slot), receipts, slot) }
}

pub fn Ledger.add(edit self, order: Order, receipt: Receipt) {
  require receipt.status < order.count()
  claim @status(receipt.slot) == match (old self).status(receipt.slot) {
    some(held) => order.combine(held, receipt.status)
    none => receipt.status
  }

  claim every slot: Slot {
    slot == receipt.slot or @status(slot) == (old self).status(slot)
  }

  slot = receipt.slot
  merged = if @status(slot) is some(held) {
    order.combine(held, receipt.status)
  } else {
    receipt.status
  }

  edit parts = @messages.get_or_insert(slot.message, Map())
  edit attempts = parts.get_or_insert(slot.part, Map())
  attempts[slot.attempt] = merged
}

pub fn Ledger.of(order: Order, receipts: [Receipt]) -> Ledger {
  claim result.is_merge_of(order, receipts)

  var ledger = Ledger.new()
  for at, receipt in receipts {
    invariant ledger.is_merge_of(order, receipts[..at])

    ledger.add(order, receipt)
  }

  ledger
}

// A ledger that covers all of some receipts, and was merged from none but those, is their merge.
pub proof fn is_merge_of_covered(order: Order, merged: Ledger, kept: [Receipt], given: [Receipt]) {
  require merged.is_merge_of(order, kept)
  require every receipt in kept { given.has(receipt) }
  require every receipt in given { merged.covers(order, receipt) }
  claim merged.is_merge_of(order, given)
}

// The same holds for one slot, whatever the ledger lacks for the others.
pub proof fn is_merged_if_covered(
  order: Order,
  merged: Ledger,
  kept: [Receipt],
  given: [Receipt],
  slot: Slot,
) {
  require is_merged(order, merged.status(slot), kept, slot)
  require every receipt in kept { given.has(receipt) }
  require every receipt in given { receipt.slot != slot or merged.covers(order, receipt) }
  claim is_merged(order, merged.status(slot), given, slot)
}

// A ledger that covers some receipts also covers any other that their merge does.
pub proof fn covers_what_follows(
  order: Order,
  holder: Ledger,
  merged: Ledger,
  receipts: [Receipt],
  other: Receipt,
) {
  require merged.is_merge_of(order, receipts) and merged.covers(order, other)
  require every receipt in receipts { holder.covers(order, receipt) }
  claim holder.covers(order, other)
}

pub spec fn are_same_receipts(xs: [Receipt], ys: [Receipt]) -> Bool {
  (every receipt in xs { ys.has(receipt) }) and every receipt in ys { xs.has(receipt) }
}

// The same receipts give each slot the same status, in any order and with any repeats.
pub proof fn order_and_repeats_are_ignored(
  order: Order,
  a: Ledger,
  xs: [Receipt],
  b: Ledger,
  ys: [Receipt],
) {
  require a.is_merge_of(order, xs) and b.is_merge_of(order, ys) and are_same_receipts(xs, ys)
  claim every slot: Slot { a.status(slot) == b.status(slot) } by {
    has_one_merge(order, slot, a.status(slot), xs, b.status(slot), ys)
  }
}

pub proof fn has_one_merge(
  order: Order,
  slot: Slot,
  a: Status?,
  xs: [Receipt],
  b: Status?,
  ys: [Receipt],
) {
  require is_merged(order, a, xs, slot) and is_merged(order, b, ys, slot)
  require are_same_receipts(xs, ys)
  claim a == b

  if a is some(x) and b is some(y) {
    prove covers_all(order, x, ys, slot) and covers_all(order, y, xs, slot)
  }
}
