// Finds what's allowed in a definition, but could mislead someone about a delivery or a failure.
import ./definition { Definition, Outcome }
import ./ledger { Ledger, Message, Number, Receipt, Slot }
import ./outcome
import ./ranking { Status }

pub type Warning =
  | no_delivery                 // No status means delivered.
  | invention(Status, Status)   // These two aren't deliveries, but they combine into one.
  | retraction(Status, Status)  // The first isn't a delivery, but it covers the second, which is.
  | revival(Status, Status)     // The first is pending, but it covers the second, a failure.

pub fn Warning.message(self, statuses: Definition) -> Text {
  match self {
    :no_delivery => "no status means delivered, so no message ever will be"
    :invention(a, b) => {
      pair = "{statuses.name(a)} and {statuses.name(b)}"
      combined = statuses.name(statuses.order.combine(a, b))
      "{pair} combine into {combined}, so a part can be delivered with no receipt that says so"
    }
    :retraction(high, low) => {
      pair = "{statuses.name(high)} supersedes {statuses.name(low)}"
      "{pair}, so a delivered message can stop being delivered"
    }
    :revival(high, low) => {
      pair = "{statuses.name(high)} supersedes {statuses.name(low)}"
      "{pair}, so a failed message can go back to pending"
    }
  }
}

// True if neither status is a delivery, and yet their combination is.
spec fn invents(statuses: Definition, a: Status, b: Status) -> Bool {
  a < statuses.order.count()
    and b < statuses.order.count()
    and statuses.means(statuses.order.combine(a, b), :delivered)
    and not (statuses.means(a, :delivered) or statuses.means(b, :delivered))
}

spec fn covers_as(statuses: Definition, high: Status, low: Status, meaning: Outcome) -> Bool {
  statuses.order.covers(high, low) and statuses.means(low, meaning)
}

// True if `low` is the first-declared status with that meaning that `high` covers.
spec fn covers_first(statuses: Definition, high: Status, low: Status, meaning: Outcome) -> Bool {
  covers_as(statuses, high, low, meaning)
    and every earlier in 0..low { not covers_as(statuses, high, earlier, meaning) }
}

spec fn Warning.is_deserved(self, statuses: Definition) -> Bool {
  match self {
    :no_delivery => every status: Status { not statuses.means(status, :delivered) }
    :invention(a, b) => a < b and invents(statuses, a, b)
    :retraction(high, low) =>
      not statuses.means(high, :delivered) and covers_first(statuses, high, low, :delivered)
    :revival(high, low) => statuses.means(high, :pending)
      and covers_first(statuses, high, low, :failed)
      and every other: Status { not covers_as(statuses, high, other, :delivered) }
  }
}

spec fn Warning.sort_key(self) -> (Int, Int, Int) {
  match self {
    :no_delivery => (0, 0, 0)
    :invention(a, b) => (1, a, b)
    :retraction(high, low) => (2, high, low)
    :revival(high, low) => (3, high, low)
  }
}

// True if the warnings are in order, and none is repeated.
spec fn are_ascending(warnings: [Warning]) -> Bool {
  every later in 0..warnings.size, earlier in 0..later {
    warnings[earlier].sort_key() < warnings[later].sort_key()
  }
}

fn is_delivery(statuses: Definition, status: Status) -> Bool { statuses.means(status, :delivered) }

fn first_covered(statuses: Definition, high: Status, meaning: Outcome) -> Status? {
  claim if result is some(low) { covers_first(statuses, high, low, meaning) }
  claim if result is none {
    every low: Status { not covers_as(statuses, high, low, meaning) }
  }

  for low in 0..statuses.order.count() {
    if statuses.means(low, meaning) and statuses.order.covers(high, low) { return low }
  }

  none
}

fn inventions(statuses: Definition) -> List<Warning> {
  claim are_ascending(result)
  claim every warning: Warning {
    result.has(warning) == (warning is :invention(_, _) and warning.is_deserved(statuses))
  }

  count = statuses.order.count()
  var found = List<Warning>()
  for a in 0..count {
    for b in a + 1..count {
      invariant every warning: Warning {
        found.has(warning)
          == (warning is :invention(x, y) and (x, y) < (a, b) and warning.is_deserved(statuses))
      }

      if is_delivery(statuses, a) or is_delivery(statuses, b) { continue }
      if is_delivery(statuses, statuses.order.combine(a, b)) { found.push(:invention(a, b)) }
    }
  }

  found
}

fn retractions(statuses: Definition) -> List<Warning> {
  claim are_ascending(result)
  claim every warning: Warning {
    result.has(warning) == (warning is :retraction(_, _) and warning.is_deserved(statuses))
  }

  var found = List<Warning>()
  for high in 0..statuses.order.count() {
    invariant every warning: Warning {
      found.has(warning)
        == (warning is :retraction(x, _) and x < high and warning.is_deserved(statuses))
    }

    if is_delivery(statuses, high) { continue }
    if first_covered(statuses, high, :delivered) is some(low) { found.push(:retraction(high, low)) }
  }

  found
}

fn revivals(statuses: Definition) -> List<Warning> {
  claim are_ascending(result)
  claim every warning: Warning {
    result.has(warning) == (warning is :revival(_, _) and warning.is_deserved(statuses))
  }

  var found = List<Warning>()
  for high in 0..statuses.order.count() {
    invariant every warning: Warning {
      found.has(warning)
        == (warning is :revival(x, _) and x < high and warning.is_deserved(statuses))
    }

    if not statuses.means(high, :pending) { continue }

    // A status that also covers a delivery gets only the warning about that.
    if first_covered(statuses, high, :delivered) is not none { continue }
    if first_covered(statuses, high, :failed) is some(low) { found.push(:revival(high, low)) }
  }

  found
}

pub fn of(statuses: Definition) -> List<Warning> {
  // Every risk gets its warning, once, and every warning is true of the definition.
  claim every warning: Warning { result.has(warning) == warning.is_deserved(statuses) }
  claim are_ascending(result)

  // Whichever receipt takes a delivery back, a warning names the status that it leaves.
  claim every held in 0..statuses.order.count(), later in 0..statuses.order.count() {
    both = statuses.order.combine(held, later)
    if statuses.means(held, :delivered) and not statuses.means(both, :delivered) {
      any low: Status { result.has(:retraction(both, low)) }
    }
  } by {
    prove first_covered(statuses, statuses.order.combine(held, later), :delivered) is not none
      or not statuses.means(held, :delivered)
  }

  // The same goes for a receipt that turns a failure pending.
  claim every held in 0..statuses.order.count(), later in 0..statuses.order.count() {
    both = statuses.order.combine(held, later)
    if statuses.means(held, :failed) and statuses.means(both, :pending) {
      any low: Status {
        result.has(:revival(both, low)) or result.has(:retraction(both, low))
      }
    }
  } by {
    both = statuses.order.combine(held, later)
    prove first_covered(statuses, both, :failed) is not none or not statuses.means(held, :failed)
    prove if first_covered(statuses, both, :delivered) is some(low) {
      covers_first(statuses, both, low, :delivered)
    }
  }

  general: List<Warning> = if statuses.can_deliver() { [] } else { [:no_delivery] }
  general + inventions(statuses) + retractions(statuses) + revivals(statuses)
}

spec fn invents_nothing(statuses: Definition) -> Bool {
  every a: Status, b: Status { not invents(statuses, a, b) }
}

// Unless there's a warning to the contrary, a message is only delivered if each of its parts has a
// receipt that says so.
pub proof fn no_delivery_is_invented(
  statuses: Definition,
  receipts: [Receipt],
  merged: Ledger,
  message: Message,
  part: Number,
) {
  require invents_nothing(statuses) and merged.is_merge_of(statuses.order, receipts)
  require outcome.of(statuses, merged, message) == :delivered and part <= message.parts
  claim any receipt in receipts {
    receipt.slot.message == message
      and receipt.slot.part == part
      and statuses.means(receipt.status, :delivered)
  }

  prove every slot: Slot {
    if outcome.slot_means(statuses, merged, slot, :delivered) {
      says_delivered(statuses, receipts, slot)
    }
  } by {
    ledger.has_one_merge(
      statuses.order,
      slot,
      merged.status(slot),
      receipts,
      combined_in_turn(statuses, receipts, slot),
      receipts,
    )
  }
}

spec fn says_delivered(statuses: Definition, receipts: [Receipt], slot: Slot) -> Bool {
  any receipt in receipts {
    receipt.slot == slot and statuses.means(receipt.status, :delivered)
  }
}

// Combines a slot's receipts one at a time, so that a fact about pairs can be applied to them all.
spec fn combined_in_turn(statuses: Definition, receipts: [Receipt], slot: Slot) -> Status? {
  require invents_nothing(statuses)
  require every receipt in receipts {
    receipt.slot != slot or receipt.status < statuses.order.count()
  }

  claim ledger.is_merged(statuses.order, result, receipts, slot)
  claim if result is some(status) and statuses.means(status, :delivered) {
    says_delivered(statuses, receipts, slot)
  }

  last = try receipts.last()
  earlier = combined_in_turn(statuses, receipts[..receipts.size - 1], slot)
  if last.slot != slot { return earlier }
  if earlier is some(held) { statuses.order.combine(held, last.status) } else { last.status }
}
