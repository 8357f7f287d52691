// Decides whether a message's outcome is final, and so safe to tell a customer.
import ./definition { Definition, Outcome }
import ./ledger { Attempts, Ledger, Message, Number, Receipt, Slot }
import ./order { Order }
import ./outcome
import ./ranking { Status }

// True if the status means delivered, and so does every status that covers it.
pub spec fn is_lasting(statuses: Definition, status: Status) -> Bool {
  statuses.means(status, :delivered) and every high: Status {
    if statuses.order.covers(high, status) { statuses.means(high, :delivered) }
  }
}

pub spec fn part_lasts(
  statuses: Definition,
  merged: Ledger,
  message: Message,
  part: Number,
) -> Bool {
  any attempt: Number {
    merged.status(Slot { message, part, attempt }) is some(status) and is_lasting(statuses, status)
  }
}

pub spec fn lasts(statuses: Definition, merged: Ledger, message: Message) -> Bool {
  every part in 1..=message.parts { part_lasts(statuses, merged, message, part) }
}

fn has_lasting(statuses: Definition, attempts: Attempts) -> Bool {
  claim result == any _, status in attempts { is_lasting(statuses, status) }

  attempts.any((_, status) => statuses.first_non_delivery_over(status) is none)
}

// Returns the lowest part that has no lasting delivery.
fn first_open_part(statuses: Definition, merged: Ledger, message: Message) -> Number? {
  claim (result is none) == lasts(statuses, merged, message)
  claim if result is some(first) {
    first <= message.parts
      and not part_lasts(statuses, merged, message, first)
      and every part in 1..first { part_lasts(statuses, merged, message, part) }
  }

  parts = merged.messages.get(message) else return 1
  for part in 1..=message.parts {
    attempts = parts.get(part) else return part
    if not has_lasting(statuses, attempts) { return part }
  }

  none
}

// A map that has each number from 1 to `last` has at least that many entries.
proof fn counting<V>(numbered: Map<Number, V>, last: Number) {
  claim if every number in 1..=last { numbered.has(number) } { numbered.size >= last }

  if every number in 1..=last { numbered.has(number) } {
    keys = numbered.keys().map(key => Int(key))
    prove every number in 1..=last { keys.has(number) }
    pigeonhole(range_list(1, last + 1), number => number, keys)
  }
}

// Counting spares a scan while any part has yet to be heard of.
fn does_last(statuses: Definition, merged: Ledger, message: Message) -> Bool {
  claim result == lasts(statuses, merged, message)

  parts = merged.messages.get(message) else return false
  proof counting(parts, message.parts)
  parts.size >= message.parts and first_open_part(statuses, merged, message) is none
}

// True if the status means failed, and so does every status that covers it.
spec fn is_lasting_failure(statuses: Definition, status: Status) -> Bool {
  statuses.means(status, :failed) and every high: Status {
    if statuses.order.covers(high, status) { statuses.means(high, :failed) }
  }
}

// True if the last attempt has failed and none is delivered, and no receipt can change either.
spec fn are_spent(statuses: Definition, attempts: Attempts, limit: Number) -> Bool {
  attempts.get(limit) is some(last)
    and is_lasting_failure(statuses, last)
    and every attempt in 1..=limit {
      every high: Status {
        if statuses.can_rise(attempts.get(attempt), high) { not statuses.means(high, :delivered) }
      }
    }
}

pub spec fn is_spent(
  statuses: Definition,
  merged: Ledger,
  message: Message,
  max_attempts: Number?,
) -> Bool {
  max_attempts is some(limit)
    and merged.messages.get(message) is some(parts)
    and any part, attempts in parts {
      part <= message.parts and are_spent(statuses, attempts, limit)
    }
}

// True if the outcome is final with no closing.
pub spec fn is_settled(
  statuses: Definition,
  merged: Ledger,
  message: Message,
  max_attempts: Number?,
) -> Bool {
  lasts(statuses, merged, message) or is_spent(statuses, merged, message, max_attempts)
}

// It isn't enough that the last attempt has failed and none is delivered so far. Receipts come in
// any order, so a part hasn't run out while a late one could deliver it or make it pending.
fn has_part_run_out(statuses: Definition, attempts: Attempts, limit: Number) -> Bool {
  claim result == are_spent(statuses, attempts, limit)

  last = attempts.get(limit) else return false
  if statuses.could_mean(last, :pending) { return false }

  // If anything does mean delivered, an attempt that has yet to be heard of could get it.
  if not statuses.can_deliver() { return true }
  proof counting(attempts, limit)
  if attempts.size < limit { return false }

  for attempt in 1..=limit {
    if statuses.could_mean(attempts.get(attempt), :delivered) { return false }
  }

  true
}

fn has_run_out(
  statuses: Definition,
  merged: Ledger,
  message: Message,
  max_attempts: Number?,
) -> Bool {
  claim result == is_spent(statuses, merged, message, max_attempts)

  limit = max_attempts else return false
  parts = merged.messages.get(message) else return false
  parts.any(
    (part, attempts) => part <= message.parts and has_part_run_out(statuses, attempts, limit)
  )
}

// Returns the message's outcome if it's final, and none while it's open.
pub fn final_outcome(
  statuses: Definition,
  merged: Ledger,
  message: Message,
  is_closed: Bool,
  max_attempts: Number? = none,
) -> Outcome? {
  claim (result is not none) == (is_closed or is_settled(statuses, merged, message, max_attempts))
  claim if result is some(final) { final == outcome.of(statuses, merged, message) }

  // Without a limit, only a closing makes a failed or pending message final.
  claim if max_attempts is none { is_closed or result is none or result == :delivered }

  // With one, a pending message still needs its closing.
  claim if merged.is_within(max_attempts) { is_closed or result != :pending }

  is_final = is_closed
    or does_last(statuses, merged, message)
    or has_run_out(statuses, merged, message, max_attempts)
  if is_final { outcome.of(statuses, merged, message) } else { none }
}

// True if the slot's part has a lasting delivery, or has run out of attempts.
pub spec fn part_settled(
  statuses: Definition,
  merged: Ledger,
  slot: Slot,
  max_attempts: Number?,
) -> Bool {
  part_lasts(statuses, merged, slot.message, slot.part)
    or (max_attempts is some(limit)
      and merged.messages.get(slot.message) is some(parts)
      and parts.get(slot.part) is some(attempts)
      and are_spent(statuses, attempts, limit))
}

// A receipt can only settle its message if it leaves its own part settled, which is quicker to see.
pub fn is_part_settled(
  statuses: Definition,
  merged: Ledger,
  slot: Slot,
  max_attempts: Number?,
) -> Bool {
  claim result == part_settled(statuses, merged, slot, max_attempts)

  parts = merged.messages.get(slot.message) else return false
  attempts = parts.get(slot.part) else return false
  has_lasting(statuses, attempts)
    or (max_attempts is some(limit) and has_part_run_out(statuses, attempts, limit))
}

// A part whose delivery can be taken back, and a status that would do it.
pub data Risk { part: Number, status: Status }

// True if `high` is a non-delivery that covers some delivered attempt at the part.
spec fn takes_back(
  statuses: Definition,
  merged: Ledger,
  message: Message,
  part: Number,
  high: Status,
) -> Bool {
  not statuses.means(high, :delivered) and any attempt: Number {
    merged.status(Slot { message, part, attempt }) is some(held)
      and statuses.means(held, :delivered)
      and statuses.order.covers(high, held)
  }
}

fn first_to_take_back(
  statuses: Definition,
  merged: Ledger,
  message: Message,
  part: Number,
) -> Status? {
  claim if result is some(first) { takes_back(statuses, merged, message, part, first) }
  claim every high: Status {
    if takes_back(statuses, merged, message, part, high) { result is some(first) and first <= high }
  }

  parts = try merged.messages.get(message)
  attempts = try parts.get(part)
  attempts
    .filter_map((_, held) => {
      if statuses.means(held, :delivered) { statuses.first_non_delivery_over(held) } else { none }
    })
    .min()
}

// Says what could undo a delivered message, if any further receipt could.
pub fn risk(statuses: Definition, merged: Ledger, message: Message) -> Risk? {
  claim (result is not none)
    == (outcome.of(statuses, merged, message) == :delivered
      and not lasts(statuses, merged, message))

  // It names the lowest part with no lasting delivery, and the first status to take that back.
  claim if result is some(found) {
    found.part <= message.parts
      and not part_lasts(statuses, merged, message, found.part)
      and (every part in 1..found.part { part_lasts(statuses, merged, message, part) })
      and takes_back(statuses, merged, message, found.part, found.status)
      and every high in 0..found.status {
        not takes_back(statuses, merged, message, found.part, high)
      }
  }

  if outcome.of(statuses, merged, message) != :delivered { return none }
  part = try first_open_part(statuses, merged, message)
  Risk { part, status: try first_to_take_back(statuses, merged, message, part) }
}

// True if each of the message's statuses in `high` covers the one in `low`.
pub spec fn has_risen(order: Order, low: Ledger, high: Ledger, message: Message) -> Bool {
  every slot: Slot {
    if slot.message == message and low.status(slot) is some(status) {
      high.status(slot) is some(risen) and order.covers(risen, status)
    }
  }
}

pub proof fn lasting_stays(statuses: Definition, low: Ledger, high: Ledger, message: Message) {
  require has_risen(statuses.order, low, high, message)
  claim if lasts(statuses, low, message) { lasts(statuses, high, message) }
}

// A message that has run out of attempts has failed, whatever its other parts have.
pub proof fn spent_is_failed(
  statuses: Definition,
  merged: Ledger,
  message: Message,
  max_attempts: Number?,
) {
  require merged.is_within(max_attempts)
  claim if is_spent(statuses, merged, message, max_attempts) {
    outcome.is_outcome(statuses, merged, message, :failed)
  }

  if max_attempts is some(limit) and merged.messages.get(message) is some(parts) {
    prove every part, attempts in parts {
      if are_spent(statuses, attempts, limit) {
        outcome.part_failed(statuses, merged, message, part)
      }
    }
  }
}

pub proof fn spent_stays(
  statuses: Definition,
  low: Ledger,
  high: Ledger,
  message: Message,
  max_attempts: Number?,
) {
  require has_risen(statuses.order, low, high, message)
  claim if is_spent(statuses, low, message, max_attempts) {
    is_spent(statuses, high, message, max_attempts)
  }

  if max_attempts is some(limit) and low.messages.get(message) is some(parts) {
    prove every part, attempts in parts {
      if are_spent(statuses, attempts, limit) {
        high.messages.get(message) is some(later)
          and later.get(part) is some(risen)
          and are_spent(statuses, risen, limit)
      }
    } by {
      prove every attempt: Number {
        if attempts.get(attempt) is some(status) {
          high.covers(statuses.order, Receipt { slot: Slot { message, part, attempt }, status })
        }
      }
    }
  }
}

// Whether a message needs a closing depends on no other message's statuses.
pub proof fn others_are_ignored(
  statuses: Definition,
  a: Ledger,
  b: Ledger,
  message: Message,
  max_attempts: Number?,
) {
  require has_risen(statuses.order, a, b, message) and has_risen(statuses.order, b, a, message)
  claim is_settled(statuses, a, message, max_attempts)
    == is_settled(statuses, b, message, max_attempts)

  spent_stays(statuses, a, b, message, max_attempts)

  // Each ledger covers the other, so it stays spent in the other direction too.
  spent_stays(statuses, b, a, message, max_attempts)
}

// A message doesn't become settled unless a status changes at a part that's then settled.
pub proof fn open_parts_settle_nothing(
  statuses: Definition,
  before: Ledger,
  after: Ledger,
  message: Message,
  max_attempts: Number?,
) {
  require every slot: Slot {
    if slot.message == message and part_settled(statuses, after, slot, max_attempts) {
      before.status(slot) == after.status(slot)
    }
  }

  claim if is_settled(statuses, after, message, max_attempts) {
    is_settled(statuses, before, message, max_attempts)
  }

  // A part with a lasting delivery is settled, so it hasn't changed. Nor has one that has run out.
  prove every part: Number {
    if part_lasts(statuses, after, message, part) { part_lasts(statuses, before, message, part) }
  }

  if max_attempts is some(limit) and after.messages.get(message) is some(parts) {
    prove every part, attempts in parts {
      if are_spent(statuses, attempts, limit) {
        before.messages.get(message) is some(earlier)
          and earlier.get(part) is some(held)
          and are_spent(statuses, held, limit)
      }
    } by {
      if are_spent(statuses, attempts, limit) {
        prove every attempt: Number {
          before.status(Slot { message, part, attempt }) == attempts.get(attempt)
        }
      }
    }
  }
}

// A limit makes nothing open that's final without it, and changes no final outcome.
pub proof fn a_limit_opens_nothing(
  statuses: Definition,
  merged: Ledger,
  message: Message,
  is_closed: Bool,
  limit: Number,
) {
  claim if final_outcome(statuses, merged, message, is_closed) is some(final) {
    final_outcome(statuses, merged, message, is_closed, limit) == final
  }
}

// No further receipts can change an outcome that's final without being closed.
pub proof fn further_receipts_change_nothing(
  statuses: Definition,
  earlier: Ledger,
  receipts: [Receipt],
  later: Ledger,
  more: [Receipt],
  message: Message,
  max_attempts: Number?,
) {
  require earlier.is_merge_of(statuses.order, receipts) and later.is_merge_of(statuses.order, more)
  require every receipt in receipts { more.has(receipt) }
  require every receipt in more { receipt.slot.is_within(max_attempts) }
  claim if final_outcome(statuses, earlier, message, false, max_attempts) is some(final) {
    outcome.of(statuses, later, message) == final
      and is_settled(statuses, later, message, max_attempts)
  }

  lasting_stays(statuses, earlier, later, message)
  spent_stays(statuses, earlier, later, message, max_attempts)
  spent_is_failed(statuses, earlier, message, max_attempts)
  spent_is_failed(statuses, later, message, max_attempts)
}
