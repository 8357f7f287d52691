// Finds what's allowed in a definition, but could mislead someone about a delivery.
import ./definition { Definition }
import ./ledger { Ledger, Message, Number, Receipt, Slot }
import ./outcome
import ./ranking { Status }

fn is_delivery(statuses: Definition, status: Status) -> Bool { statuses.means(status, :delivered) }

// Returns the first pair of statuses for which the test holds.
fn find_pair(count: Size, is_wanted: fn(Status, Status) -> Bool) -> (Status, Status)? {
  claim every a in 0..count, b in 0..count {
    if is_wanted(a, b) returns true { result is not none }
  }

  for a in 0..count {
    for b in 0..count {
      if is_wanted(a, b) { return (a, b) }
    }
  }

  none
}

// True if neither status is a delivery, and yet their combination is.
spec fn invents(statuses: Definition, a: Status, b: Status) -> Bool {
  a < statuses.order.count()
    and b < statuses.order.count()
    and statuses.means(statuses.order.combine(a, b), :delivered)
    and not (statuses.means(a, :delivered) or statuses.means(b, :delivered))
}

// True if an attempt that has been delivered stops being so, when it gets the later status.
spec fn retracts(statuses: Definition, held: Status, later: Status) -> Bool {
  held < statuses.order.count()
    and later < statuses.order.count()
    and statuses.means(held, :delivered)
    and not statuses.means(statuses.order.combine(held, later), :delivered)
}

fn find_invention(statuses: Definition) -> (Status, Status)? {
  claim if result is some((a, b)) { invents(statuses, a, b) }
  claim every a: Status, b: Status {
    if invents(statuses, a, b) { result is not none }
  }

  order = statuses.order
  find_pair(order.count(), (a, b) => {
    not is_delivery(statuses, a)
      and not is_delivery(statuses, b)
      and is_delivery(statuses, order.combine(a, b))
  })
}

fn find_retraction(statuses: Definition) -> (Status, Status)? {
  claim if result is some((high, low)) {
    statuses.order.covers(high, low) and retracts(statuses, low, high)
  }

  claim every held: Status, later: Status {
    if retracts(statuses, held, later) { result is not none }
  } by {
    both = statuses.order.combine(held, later)

    // Even if `later` doesn't supersede `held`, their combination does, so the search finds that.
    prove both < statuses.order.count() and statuses.order.covers(both, held)
  }

  order = statuses.order
  find_pair(order.count(), (high, low) => {
    order.covers(high, low) and is_delivery(statuses, low) and not is_delivery(statuses, high)
  })
}

pub fn of(statuses: Definition) -> List<Text> {
  // There's one warning for each kind of risk that the definition has.
  claim result.size
    == Int(every status: Status { not statuses.means(status, :delivered) })
      + Int(any a: Status, b: Status { invents(statuses, a, b) })
      + Int(any held: Status, later: Status { retracts(statuses, held, later) })

  var warnings = List<Text>()
  if not statuses.can_deliver() {
    warnings.push("no status means delivered, so no message ever will be")
  }

  if find_invention(statuses) is some((a, b)) {
    pair = "{statuses.name(a)} and {statuses.name(b)}"
    combined = statuses.name(statuses.order.combine(a, b))
    warnings.push(
      "{pair} combine into {combined}, so a part can be delivered with no receipt that says so"
    )
  }

  if find_retraction(statuses) is some((high, low)) {
    pair = "{statuses.name(high)} supersedes {statuses.name(low)}"
    warnings.push("{pair}, so a delivered message can stop being delivered")
  }

  warnings
}

spec fn invents_nothing(statuses: Definition) -> Bool {
  every a: Status, b: Status { not invents(statuses, a, b) }
}

// Unless there's a warning to the contrary, a message is only delivered if each of its parts has a
// receipt that says so.
pub proof fn no_delivery_is_invented(
  statuses: Definition,
  receipts: [Receipt],
  merged: Ledger,
  message: Message,
  part: Number,
) {
  require invents_nothing(statuses) and merged.is_merge_of(statuses.order, receipts)
  require outcome.of(statuses, merged, message) == :delivered and part <= message.parts
  claim any receipt in receipts {
    receipt.slot.message == message
      and receipt.slot.part == part
      and statuses.means(receipt.status, :delivered)
  }

  prove every slot: Slot {
    if outcome.slot_means(statuses, merged, slot, :delivered) {
      says_delivered(statuses, receipts, slot)
    }
  } by {
    ledger.has_one_merge(
      statuses.order,
      slot,
      merged.status(slot),
      receipts,
      combined_in_turn(statuses, receipts, slot),
      receipts,
    )
  }
}

spec fn says_delivered(statuses: Definition, receipts: [Receipt], slot: Slot) -> Bool {
  any receipt in receipts {
    receipt.slot == slot and statuses.means(receipt.status, :delivered)
  }
}

// Combines a slot's receipts one at a time, so that a fact about pairs can be applied to them all.
spec fn combined_in_turn(statuses: Definition, receipts: [Receipt], slot: Slot) -> Status? {
  require invents_nothing(statuses)
  require every receipt in receipts {
    receipt.slot != slot or receipt.status < statuses.order.count()
  }

  claim ledger.is_merged(statuses.order, result, receipts, slot)
  claim if result is some(status) and statuses.means(status, :delivered) {
    says_delivered(statuses, receipts, slot)
  }

  last = try receipts.last()
  earlier = combined_in_turn(statuses, receipts[..receipts.size - 1], slot)
  if last.slot != slot { return earlier }
  if earlier is some(held) { statuses.order.combine(held, last.status) } else { last.status }
}
