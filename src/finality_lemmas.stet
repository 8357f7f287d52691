// Why a settled message stays settled, with the same outcome, and the other lemmas about
// finality.stet. None of this runs.
import ./definition { Definition }
import ./finality {
  message_lasting, message_run_out, message_settled, part_lasting, part_run_out, part_settled,
}
import ./ledger { Ledger, Message, Number, Receipt, Slot }
import ./order { Order }
import ./outcome

// A map that has each number from 1 to `last` has at least that many entries.
pub proof fn size_if_none_is_missing<V>(numbered: Map<Number, V>, last: Number) {
  claim if every number in 1..=last { numbered.has(number) } { numbered.size >= last }

  if every number in 1..=last { numbered.has(number) } {
    keys = numbered.keys().map(key => Int(key))
    prove every number in 1..=last { keys.has(number) }
    pigeonhole(range_list(1, last + 1), number => number, keys)
  }
}

// True if each of the message's statuses in `high` covers the one in `low`.
pub spec fn has_risen(order: Order, low: Ledger, high: Ledger, message: Message) -> Bool {
  every slot: Slot {
    if slot.message == message and low.status(slot) is some(status) {
      high.status(slot) is some(risen) and order.covers(risen, status)
    }
  }
}

pub proof fn lasting_stays(statuses: Definition, low: Ledger, high: Ledger, message: Message) {
  require has_risen(statuses.order, low, high, message)
  claim if message_lasting(statuses, low, message) { message_lasting(statuses, high, message) }
}

// A message that has run out of attempts has failed, whatever its other parts have.
pub proof fn run_out_is_failed(
  statuses: Definition,
  merged: Ledger,
  message: Message,
  max_attempts: Number?,
) {
  require merged.is_within(max_attempts)
  claim if message_run_out(statuses, merged, message, max_attempts) {
    outcome.is_outcome(statuses, merged, message, :failed)
  }

  if max_attempts is some(limit) and merged.messages.get(message) is some(parts) {
    prove every part, attempts in parts {
      if part_run_out(statuses, attempts, limit) {
        outcome.part_failed(statuses, merged, message, part)
      }
    }
  }
}

pub proof fn run_out_stays(
  statuses: Definition,
  low: Ledger,
  high: Ledger,
  message: Message,
  max_attempts: Number?,
) {
  require has_risen(statuses.order, low, high, message)
  claim if message_run_out(statuses, low, message, max_attempts) {
    message_run_out(statuses, high, message, max_attempts)
  }

  if max_attempts is some(limit) and low.messages.get(message) is some(parts) {
    prove every part, attempts in parts {
      if part_run_out(statuses, attempts, limit) {
        high.messages.get(message) is some(later)
          and later.get(part) is some(risen)
          and part_run_out(statuses, risen, limit)
      }
    } by {
      prove every attempt: Number {
        if attempts.get(attempt) is some(status) {
          high.covers(statuses.order, Receipt { slot: Slot { message, part, attempt }, status })
        }
      }
    }
  }
}

// Whether a message needs a closing depends on no other message's statuses.
pub proof fn others_are_ignored(
  statuses: Definition,
  a: Ledger,
  b: Ledger,
  message: Message,
  max_attempts: Number?,
) {
  require has_risen(statuses.order, a, b, message) and has_risen(statuses.order, b, a, message)
  claim message_settled(statuses, a, message, max_attempts)
    == message_settled(statuses, b, message, max_attempts)

  run_out_stays(statuses, a, b, message, max_attempts)

  // Each ledger covers the other, so the same holds in the other direction.
  run_out_stays(statuses, b, a, message, max_attempts)
}

// A message doesn't become settled unless a status changes at a part that's then settled.
pub proof fn unsettled_parts_settle_nothing(
  statuses: Definition,
  before: Ledger,
  after: Ledger,
  message: Message,
  max_attempts: Number?,
) {
  require every slot: Slot {
    if slot.message == message and part_settled(statuses, after, slot, max_attempts) {
      before.status(slot) == after.status(slot)
    }
  }

  claim if message_settled(statuses, after, message, max_attempts) {
    message_settled(statuses, before, message, max_attempts)
  }

  // A part with a lasting delivery is settled, so it hasn't changed. Nor has one that has run out.
  prove every part: Number {
    if part_lasting(statuses, after, message, part) {
      part_lasting(statuses, before, message, part)
    }
  }

  if max_attempts is some(limit) and after.messages.get(message) is some(parts) {
    prove every part, attempts in parts {
      if part_run_out(statuses, attempts, limit) {
        before.messages.get(message) is some(earlier)
          and earlier.get(part) is some(held)
          and part_run_out(statuses, held, limit)
      }
    } by {
      if part_run_out(statuses, attempts, limit) {
        prove every attempt: Number {
          before.status(Slot { message, part, attempt }) == attempts.get(attempt)
        }
      }
    }
  }
}

// A limit makes nothing open that's final without it, and changes no final outcome.
pub proof fn a_limit_opens_nothing(
  statuses: Definition,
  merged: Ledger,
  message: Message,
  is_closed: Bool,
  limit: Number,
) {
  claim if finality.final_outcome(statuses, merged, message, is_closed) is some(final) {
    finality.final_outcome(statuses, merged, message, is_closed, limit) == final
  }
}

// No further receipts can change an outcome that's final without being closed.
pub proof fn further_receipts_change_nothing(
  statuses: Definition,
  earlier: Ledger,
  receipts: [Receipt],
  later: Ledger,
  more: [Receipt],
  message: Message,
  max_attempts: Number?,
) {
  require earlier.is_merge_of(statuses.order, receipts) and later.is_merge_of(statuses.order, more)
  require every receipt in receipts { more.has(receipt) }
  require every receipt in more { receipt.slot.is_within(max_attempts) }
  claim if finality.final_outcome(statuses, earlier, message, false, max_attempts) is some(final) {
    outcome.of(statuses, later, message) == final
      and message_settled(statuses, later, message, max_attempts)
  }

  lasting_stays(statuses, earlier, later, message)
  run_out_stays(statuses, earlier, later, message, max_attempts)
  run_out_is_failed(statuses, earlier, message, max_attempts)
  run_out_is_failed(statuses, later, message, max_attempts)
}
