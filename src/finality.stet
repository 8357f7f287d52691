// Decides whether a message's outcome is final, and so safe to tell a customer.
import ./definition { Definition, Outcome }
import ./ledger { Attempts, Ledger, Message, Number, Receipt, Slot }
import ./order { Order }
import ./outcome
import ./ranking { Status }

// True if the status means delivered, and so does every status that covers it.
pub spec fn is_lasting(statuses: Definition, status: Status) -> Bool {
  statuses.means(status, :delivered) and every high: Status {
    if statuses.order.covers(high, status) { statuses.means(high, :delivered) }
  }
}

pub spec fn part_lasts(
  statuses: Definition,
  merged: Ledger,
  message: Message,
  part: Number,
) -> Bool {
  any attempt: Number {
    merged.status(Slot { message, part, attempt }) is some(status) and is_lasting(statuses, status)
  }
}

pub spec fn lasts(statuses: Definition, merged: Ledger, message: Message) -> Bool {
  every part in 1..=message.parts { part_lasts(statuses, merged, message, part) }
}

fn has_lasting(statuses: Definition, attempts: Attempts) -> Bool {
  claim result == any _, status in attempts { is_lasting(statuses, status) }

  attempts.any((_, status) => statuses.first_non_delivery_over(status) is none)
}

// Returns the lowest part that has no lasting delivery.
fn first_open_part(statuses: Definition, merged: Ledger, message: Message) -> Number? {
  claim (result is none) == lasts(statuses, merged, message)
  claim if result is some(first) {
    first <= message.parts
      and not part_lasts(statuses, merged, message, first)
      and every part in 1..first { part_lasts(statuses, merged, message, part) }
  }

  parts = merged.messages.get(message) else return 1
  for part in 1..=message.parts {
    attempts = parts.get(part) else return part
    if not has_lasting(statuses, attempts) { return part }
  }

  none
}

// It isn't enough that the last attempt has failed and none is delivered so far. Receipts come in
// any order, so a part hasn't run out while a late one could deliver it or make it pending.
fn has_part_run_out(statuses: Definition, attempts: Attempts, limit: Number) -> Bool {
  last = attempts.get(limit) else return false
  if statuses.could_mean(last, :pending) { return false }

  // If anything does mean delivered, the loop stops at the first gap, however high the limit is.
  if not statuses.can_deliver() { return true }
  for attempt in 1..=limit {
    if statuses.could_mean(attempts.get(attempt), :delivered) { return false }
  }

  true
}

fn has_run_out(
  statuses: Definition,
  merged: Ledger,
  message: Message,
  max_attempts: Number?,
) -> Bool {
  limit = max_attempts else return false
  parts = merged.messages.get(message) else return false
  parts.any(
    (part, attempts) => part <= message.parts and has_part_run_out(statuses, attempts, limit)
  )
}

// Returns the message's outcome if it's final, and none while it's open.
pub fn final_outcome(
  statuses: Definition,
  merged: Ledger,
  message: Message,
  is_closed: Bool,
  max_attempts: Number? = none,
) -> Outcome? {
  claim (result is not none) == (is_closed or lasts(statuses, merged, message))
  claim if result is some(final) { final == outcome.of(statuses, merged, message) }

  // Only a closing makes a failed or pending message final.
  claim is_closed or result is none or result == :delivered

  is_final = is_closed
    or first_open_part(statuses, merged, message) is none
    or has_run_out(statuses, merged, message, max_attempts)
  if is_final { outcome.of(statuses, merged, message) } else { none }
}

// A part whose delivery can be taken back, and a status that would do it.
pub data Risk { part: Number, status: Status }

// True if `high` is a non-delivery that covers some delivered attempt at the part.
spec fn takes_back(
  statuses: Definition,
  merged: Ledger,
  message: Message,
  part: Number,
  high: Status,
) -> Bool {
  not statuses.means(high, :delivered) and any attempt: Number {
    merged.status(Slot { message, part, attempt }) is some(held)
      and statuses.means(held, :delivered)
      and statuses.order.covers(high, held)
  }
}

fn first_to_take_back(
  statuses: Definition,
  merged: Ledger,
  message: Message,
  part: Number,
) -> Status? {
  claim if result is some(first) { takes_back(statuses, merged, message, part, first) }
  claim every high: Status {
    if takes_back(statuses, merged, message, part, high) { result is some(first) and first <= high }
  }

  parts = try merged.messages.get(message)
  attempts = try parts.get(part)
  attempts
    .filter_map((_, held) => {
      if statuses.means(held, :delivered) { statuses.first_non_delivery_over(held) } else { none }
    })
    .min()
}

// Says what could undo a delivered message, if any further receipt could.
pub fn risk(statuses: Definition, merged: Ledger, message: Message) -> Risk? {
  claim (result is not none)
    == (outcome.of(statuses, merged, message) == :delivered
      and not lasts(statuses, merged, message))

  // It names the lowest part with no lasting delivery, and the first status to take that back.
  claim if result is some(found) {
    found.part <= message.parts
      and not part_lasts(statuses, merged, message, found.part)
      and (every part in 1..found.part { part_lasts(statuses, merged, message, part) })
      and takes_back(statuses, merged, message, found.part, found.status)
      and every high in 0..found.status {
        not takes_back(statuses, merged, message, found.part, high)
      }
  }

  if outcome.of(statuses, merged, message) != :delivered { return none }
  part = try first_open_part(statuses, merged, message)
  Risk { part, status: try first_to_take_back(statuses, merged, message, part) }
}

// True if each of the message's statuses in `high` covers the one in `low`.
pub spec fn has_risen(order: Order, low: Ledger, high: Ledger, message: Message) -> Bool {
  every slot: Slot {
    if slot.message == message and low.status(slot) is some(status) {
      high.status(slot) is some(risen) and order.covers(risen, status)
    }
  }
}

pub proof fn lasting_stays(statuses: Definition, low: Ledger, high: Ledger, message: Message) {
  require has_risen(statuses.order, low, high, message)
  claim if lasts(statuses, low, message) { lasts(statuses, high, message) }
}

// No further receipts can change an outcome that's final without being closed.
pub proof fn further_receipts_change_nothing(
  statuses: Definition,
  earlier: Ledger,
  receipts: [Receipt],
  later: Ledger,
  more: [Receipt],
  message: Message,
) {
  require earlier.is_merge_of(statuses.order, receipts) and later.is_merge_of(statuses.order, more)
  require every receipt in receipts { more.has(receipt) }
  claim if final_outcome(statuses, earlier, message, false) is some(final) {
    outcome.of(statuses, later, message) == final and lasts(statuses, later, message)
  }

  lasting_stays(statuses, earlier, later, message)
}
