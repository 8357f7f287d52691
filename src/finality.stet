// Decides whether a message's outcome is final, and so safe to tell a customer.
//
// It's final if the message is closed or settled, and otherwise it's open. A message is settled if
// each of its parts has a lasting delivery, or one of them has run out of attempts.
//
// Each spec here has a bare name, such as `part_run_out`. The function that works it out has that
// name after `is_` or `has_`.
import ./definition { Definition, Outcome }
import ./finality_lemmas
import ./ledger { Attempts, Ledger, Message, Number, Slot }
import ./outcome
import ./ranking { Status }

// What the user has said that decides whether a message is settled.
pub data Policy { statuses: Definition, max_attempts: Number? = none }

// True if the status means delivered, and so does every status that covers it.
pub spec fn lasting_delivery(statuses: Definition, status: Status) -> Bool {
  statuses.means(status, :delivered) and every high: Status {
    if statuses.order.covers(high, status) { statuses.means(high, :delivered) }
  }
}

pub spec fn part_lasting(
  statuses: Definition,
  merged: Ledger,
  message: Message,
  part: Number,
) -> Bool {
  any attempt: Number {
    merged.status(Slot { message, part, attempt }) is some(status)
      and lasting_delivery(statuses, status)
  }
}

pub spec fn message_lasting(statuses: Definition, merged: Ledger, message: Message) -> Bool {
  every part in 1..=message.parts { part_lasting(statuses, merged, message, part) }
}

fn has_lasting_delivery(statuses: Definition, attempts: Attempts) -> Bool {
  claim result == any _, status in attempts { lasting_delivery(statuses, status) }

  attempts.any((_, status) => statuses.first_non_delivery_over(status) is none)
}

// Returns the lowest part that has no lasting delivery.
pub fn first_part_not_lasting(statuses: Definition, merged: Ledger, message: Message) -> Number? {
  claim (result is none) == message_lasting(statuses, merged, message)
  claim if result is some(first) {
    first <= message.parts
      and not part_lasting(statuses, merged, message, first)
      and every part in 1..first { part_lasting(statuses, merged, message, part) }
  }

  parts = merged.messages.get(message) else return 1
  for part in 1..=message.parts {
    attempts = parts.get(part) else return part
    if not has_lasting_delivery(statuses, attempts) { return part }
  }

  none
}

// Counting spares a scan while any part has yet to be heard of.
fn is_message_lasting(statuses: Definition, merged: Ledger, message: Message) -> Bool {
  claim result == message_lasting(statuses, merged, message)

  parts = merged.messages.get(message) else return false
  proof finality_lemmas.size_if_none_is_missing(parts, message.parts)
  parts.size >= message.parts and first_part_not_lasting(statuses, merged, message) is none
}

// True if the status means failed, and so does every status that covers it.
spec fn lasting_failure(statuses: Definition, status: Status) -> Bool {
  statuses.means(status, :failed) and every high: Status {
    if statuses.order.covers(high, status) { statuses.means(high, :failed) }
  }
}

// True if the last attempt has failed and none is delivered, and no receipt can change either.
pub spec fn part_run_out(statuses: Definition, attempts: Attempts, limit: Number) -> Bool {
  attempts.get(limit) is some(last)
    and lasting_failure(statuses, last)
    and every attempt in 1..=limit {
      every high: Status {
        if statuses.can_rise(attempts.get(attempt), high) { not statuses.means(high, :delivered) }
      }
    }
}

// It isn't enough that the last attempt has failed and none is delivered so far. Receipts come in
// any order, so a part hasn't run out while a late one could deliver it or make it pending.
fn has_part_run_out(statuses: Definition, attempts: Attempts, limit: Number) -> Bool {
  claim result == part_run_out(statuses, attempts, limit)

  last = attempts.get(limit) else return false
  if statuses.could_mean(last, :pending) { return false }

  // If anything does mean delivered, an attempt that has yet to be heard of could get it.
  if not statuses.can_deliver() { return true }
  proof finality_lemmas.size_if_none_is_missing(attempts, limit)
  if attempts.size < limit { return false }

  for attempt in 1..=limit {
    if statuses.could_mean(attempts.get(attempt), :delivered) { return false }
  }

  true
}

pub spec fn message_run_out(policy: Policy, merged: Ledger, message: Message) -> Bool {
  policy.max_attempts is some(limit)
    and merged.messages.get(message) is some(parts)
    and any part, attempts in parts {
      part <= message.parts and part_run_out(policy.statuses, attempts, limit)
    }
}

fn has_message_run_out(policy: Policy, merged: Ledger, message: Message) -> Bool {
  claim result == message_run_out(policy, merged, message)

  limit = policy.max_attempts else return false
  parts = merged.messages.get(message) else return false
  parts.any(
    (part, attempts) => part <= message.parts and has_part_run_out(policy.statuses, attempts, limit)
  )
}

// True if the slot's part has a lasting delivery, or has run out of attempts.
pub spec fn part_settled(policy: Policy, merged: Ledger, slot: Slot) -> Bool {
  part_lasting(policy.statuses, merged, slot.message, slot.part)
    or (policy.max_attempts is some(limit)
      and merged.messages.get(slot.message) is some(parts)
      and parts.get(slot.part) is some(attempts)
      and part_run_out(policy.statuses, attempts, limit))
}

// A receipt can only settle its message if it leaves its own part settled, which is quicker to see.
pub fn is_part_settled(policy: Policy, merged: Ledger, slot: Slot) -> Bool {
  claim result == part_settled(policy, merged, slot)

  parts = merged.messages.get(slot.message) else return false
  attempts = parts.get(slot.part) else return false
  has_lasting_delivery(policy.statuses, attempts)
    or (policy.max_attempts is some(limit) and has_part_run_out(policy.statuses, attempts, limit))
}

// True if the outcome is final with no closing.
pub spec fn message_settled(policy: Policy, merged: Ledger, message: Message) -> Bool {
  message_lasting(policy.statuses, merged, message) or message_run_out(policy, merged, message)
}

// Returns the message's outcome if it's final, and none while it's open.
pub fn final_outcome(
  policy: Policy,
  merged: Ledger,
  message: Message,
  is_closed: Bool,
) -> Outcome? {
  claim (result is not none) == (is_closed or message_settled(policy, merged, message))
  claim if result is some(final) { final == outcome.of(policy.statuses, merged, message) }

  // Without a limit, only a closing makes a failed or pending message final.
  claim if policy.max_attempts is none { is_closed or result is none or result == :delivered }

  // With one, a pending message still needs its closing.
  claim if merged.is_within(policy.max_attempts) { is_closed or result != :pending }

  is_final = is_closed
    or is_message_lasting(policy.statuses, merged, message)
    or has_message_run_out(policy, merged, message)
  if is_final { outcome.of(policy.statuses, merged, message) } else { none }
}
