// Derives what became of a message from the merged statuses of its attempts.
import ./definition { Definition, Outcome }
import ./ledger { Attempts, Ledger, Message, Number, Receipt, Slot }

// True if the slot has a status, and that's what the status means.
pub spec fn slot_means(statuses: Definition, merged: Ledger, slot: Slot, meaning: Outcome) -> Bool {
  merged.status(slot) is some(status) and statuses.means(status, meaning)
}

pub spec fn part_delivered(
  statuses: Definition,
  merged: Ledger,
  message: Message,
  part: Number,
) -> Bool {
  any attempt: Number {
    slot_means(statuses, merged, Slot { message, part, attempt }, :delivered)
  }
}

pub spec fn is_latest(merged: Ledger, slot: Slot) -> Bool {
  every attempt: Number {
    attempt <= slot.attempt or merged.status(Slot { ..slot, attempt }) is none
  }
}

pub spec fn part_failed(
  statuses: Definition,
  merged: Ledger,
  message: Message,
  part: Number,
) -> Bool {
  not part_delivered(statuses, merged, message, part) and any attempt: Number {
    slot_means(statuses, merged, Slot { message, part, attempt }, :failed)
      and is_latest(merged, Slot { message, part, attempt })
  }
}

// One delivery is enough, since a retry that fails can't take the part off the handset.
fn is_part_delivered(statuses: Definition, merged: Ledger, message: Message, part: Number) -> Bool {
  claim result == part_delivered(statuses, merged, message, part)

  parts = merged.messages.get(message) else return false
  attempts = parts.get(part) else return false

  attempts.any((_, status) => statuses.means(status, :delivered))
}

fn latest_attempt(attempts: Attempts) -> Number? {
  claim if result is some(latest) { attempts.has(latest) }
  claim every attempt, _ in attempts { result is some(latest) and attempt <= latest }

  attempts.keys().max()
}

// An earlier failure doesn't count while a retry is under way.
fn has_part_failed(statuses: Definition, merged: Ledger, message: Message, part: Number) -> Bool {
  claim result == part_failed(statuses, merged, message, part)

  parts = merged.messages.get(message) else return false
  attempts = parts.get(part) else return false
  attempt = latest_attempt(attempts) else return false
  statuses.means(attempts[attempt], :failed)
    and not is_part_delivered(statuses, merged, message, part)
}

fn has_any_failed(statuses: Definition, merged: Ledger, message: Message) -> Bool {
  claim result == any part: Number { part_failed(statuses, merged, message, part) }

  parts = merged.messages.get(message) else return false
  for part, _ in parts {
    if has_part_failed(statuses, merged, message, part) { return true }
  }

  false
}

// This goes by the message's number of parts, so a part with no receipt yet holds it back.
fn is_all_delivered(statuses: Definition, merged: Ledger, message: Message) -> Bool {
  claim result
    == every part in 1..=message.parts { part_delivered(statuses, merged, message, part) }

  for part in 1..=message.parts {
    if not is_part_delivered(statuses, merged, message, part) { return false }
  }

  true
}

pub spec fn is_outcome(
  statuses: Definition,
  merged: Ledger,
  message: Message,
  derived: Outcome,
) -> Bool {
  if every part in 1..=message.parts { part_delivered(statuses, merged, message, part) } {
    return derived == :delivered
  }

  if any part: Number { part_failed(statuses, merged, message, part) } { return derived == :failed }
  derived == :pending
}

pub fn of(statuses: Definition, merged: Ledger, message: Message) -> Outcome {
  claim is_outcome(statuses, merged, message, result)
  claim (result == :delivered)
    == every part in 1..=message.parts { part_delivered(statuses, merged, message, part) }
  claim if result != :delivered {
    (result == :failed) == any part: Number { part_failed(statuses, merged, message, part) }
  }

  if is_all_delivered(statuses, merged, message) { return :delivered }
  if has_any_failed(statuses, merged, message) { :failed } else { :pending }
}

// A message's outcome depends on no other message's statuses.
pub proof fn others_are_ignored(statuses: Definition, a: Ledger, b: Ledger, message: Message) {
  require every slot: Slot { slot.message != message or a.status(slot) == b.status(slot) }
  claim every derived: Outcome {
    is_outcome(statuses, a, message, derived) == is_outcome(statuses, b, message, derived)
  }

  // The same parts are delivered in both.
  prove every part: Number {
    part_delivered(statuses, a, message, part) == part_delivered(statuses, b, message, part)
  }

  // Failed parts are all else that an outcome depends on.
  prove every part: Number {
    part_failed(statuses, a, message, part) == part_failed(statuses, b, message, part)
  }
}

// The same receipts give each message the same outcome, in any order and with any repeats.
pub proof fn order_and_repeats_are_ignored(
  statuses: Definition,
  a: Ledger,
  xs: [Receipt],
  b: Ledger,
  ys: [Receipt],
  message: Message,
) {
  require a.is_merge_of(statuses.order, xs) and b.is_merge_of(statuses.order, ys)
  require ledger.are_same_receipts(xs, ys)
  claim of(statuses, a, message) == of(statuses, b, message)

  ledger.order_and_repeats_are_ignored(statuses.order, a, xs, b, ys)
  others_are_ignored(statuses, a, b, message)
}

// However the statuses are defined, a message isn't delivered while a part has had no receipt.
pub proof fn no_part_is_assumed(
  statuses: Definition,
  receipts: [Receipt],
  merged: Ledger,
  message: Message,
  part: Number,
) {
  require merged.is_merge_of(statuses.order, receipts) and part <= message.parts
  claim if of(statuses, merged, message) == :delivered {
    any receipt in receipts {
      receipt.slot.message == message and receipt.slot.part == part
    }
  }
}
