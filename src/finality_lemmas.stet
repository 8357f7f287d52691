// Why a settled message stays settled, with the same outcome, and the other lemmas about
// finality.stet. None of this runs.
import ./definition { Definition }
import ./finality {
  Policy, message_lasting, message_run_out, message_settled, part_lasting, part_run_out,
  part_settled,
}
import ./ledger { Ledger, Message, Number, Receipt, Slot }
import ./order { Order }
import ./outcome

// A map that has each number from 1 to `last` has at least that many entries.
pub proof fn size_if_none_is_missing<V>(numbered: Map<Number, V>, last: Number) {
  claim if every number in 1..=last { numbered.has(number) } { numbered.size >= last }

  if every number in 1..=last { numbered.has(number) } {
    keys = numbered.keys().map(key => Int(key))
    prove every number in 1..=last { keys.has(number) }
    pigeonhole(range_list(1, last + 1), number => number, keys)
  }
}

// True if each of the message's statuses in `high` covers the one in `low`.
pub spec fn has_risen(order: Order, low: Ledger, high: Ledger, message: Message) -> Bool {
  every slot: Slot {
    if slot.message == message and low.status(slot) is some(status) {
      high.status(slot) is some(risen) and order.covers(risen, status)
    }
  }
}

pub proof fn lasting_stays(statuses: Definition, low: Ledger, high: Ledger, message: Message) {
  require has_risen(statuses.order, low, high, message)
  claim if message_lasting(statuses, low, message) { message_lasting(statuses, high, message) }
}

// A message that has run out of attempts has failed, whatever its other parts have.
pub proof fn run_out_is_failed(policy: Policy, merged: Ledger, message: Message) {
  require merged.is_within(policy.max_attempts)
  claim if message_run_out(policy, merged, message) {
    outcome.is_outcome(policy.statuses, merged, message, :failed)
  }

  if policy.max_attempts is some(limit) and merged.messages.get(message) is some(parts) {
    prove every part, attempts in parts {
      if part_run_out(policy.statuses, attempts, limit) {
        outcome.part_failed(policy.statuses, merged, message, part)
      }
    }
  }
}

pub proof fn run_out_stays(policy: Policy, low: Ledger, high: Ledger, message: Message) {
  require has_risen(policy.statuses.order, low, high, message)
  claim if message_run_out(policy, low, message) { message_run_out(policy, high, message) }

  if policy.max_attempts is some(limit) and low.messages.get(message) is some(parts) {
    prove every part, attempts in parts {
      if part_run_out(policy.statuses, attempts, limit) {
        high.messages.get(message) is some(later)
          and later.get(part) is some(risen)
          and part_run_out(policy.statuses, risen, limit)
      }
    } by {
      prove every attempt: Number {
        if attempts.get(attempt) is some(status) {
          high.covers(policy.statuses.order, Receipt {
            slot: Slot { message, part, attempt },
            status,
          })
        }
      }
    }
  }
}

// Whether a message needs a closing depends on no other message's statuses.
pub proof fn others_are_ignored(policy: Policy, a: Ledger, b: Ledger, message: Message) {
  require has_risen(policy.statuses.order, a, b, message)
    and has_risen(policy.statuses.order, b, a, message)
  claim message_settled(policy, a, message) == message_settled(policy, b, message)

  run_out_stays(policy, a, b, message)

  // Each ledger covers the other, so the same holds in the other direction.
  run_out_stays(policy, b, a, message)
}

// A message doesn't become settled unless a status changes at a part that's then settled.
pub proof fn unsettled_parts_settle_nothing(
  policy: Policy,
  before: Ledger,
  after: Ledger,
  message: Message,
) {
  require every slot: Slot {
    if slot.message == message and part_settled(policy, after, slot) {
      before.status(slot) == after.status(slot)
    }
  }

  claim if message_settled(policy, after, message) { message_settled(policy, before, message) }

  // A part with a lasting delivery is settled, so it hasn't changed. Nor has one that has run out.
  prove every part: Number {
    if part_lasting(policy.statuses, after, message, part) {
      part_lasting(policy.statuses, before, message, part)
    }
  }

  if policy.max_attempts is some(limit) and after.messages.get(message) is some(parts) {
    prove every part, attempts in parts {
      if part_run_out(policy.statuses, attempts, limit) {
        before.messages.get(message) is some(earlier)
          and earlier.get(part) is some(held)
          and part_run_out(policy.statuses, held, limit)
      }
    } by {
      if part_run_out(policy.statuses, attempts, limit) {
        prove every attempt: Number {
          before.status(Slot { message, part, attempt }) == attempts.get(attempt)
        }
      }
    }
  }
}

// A limit makes nothing open that's final without it, and changes no final outcome.
pub proof fn a_limit_opens_nothing(
  statuses: Definition,
  merged: Ledger,
  message: Message,
  is_closed: Bool,
  limit: Number,
) {
  claim if finality.final_outcome(Policy { statuses }, merged, message, is_closed) is some(final) {
    finality.final_outcome(Policy { statuses, max_attempts: limit }, merged, message, is_closed)
      == final
  }
}

// No further receipts can change an outcome that's final without being closed.
pub proof fn further_receipts_change_nothing(
  policy: Policy,
  earlier: Ledger,
  receipts: [Receipt],
  later: Ledger,
  more: [Receipt],
  message: Message,
) {
  require earlier.is_merge_of(policy.statuses.order, receipts)
    and later.is_merge_of(policy.statuses.order, more)
  require every receipt in receipts { more.has(receipt) }
  require every receipt in more { receipt.slot.is_within(policy.max_attempts) }
  claim if finality.final_outcome(policy, earlier, message, false) is some(final) {
    outcome.of(policy.statuses, later, message) == final and message_settled(policy, later, message)
  }

  lasting_stays(policy.statuses, earlier, later, message)
  run_out_stays(policy, earlier, later, message)
  run_out_is_failed(policy, earlier, message)
  run_out_is_failed(policy, later, message)
}
