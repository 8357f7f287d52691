// Derives what became of a message from the merged statuses of its attempts.
import ./definition { Definition, Outcome }
import ./ledger { Attempts, Ledger, Message, Number, Receipt, Slot }

// True if the slot has a status, and that's what the status means.
pub spec fn slot_means(statuses: Definition, merged: Ledger, slot: Slot, meaning: Outcome) -> Bool {
  merged.status(slot) is some(status) and statuses.means(status, meaning)
}

pub spec fn part_delivered(
  statuses: Definition,
  merged: Ledger,
  message: Message,
  part: Number,
) -> Bool {
  any attempt: Number {
    slot_means(statuses, merged, Slot { message, part, attempt }, :delivered)
  }
}

// One delivery is enough, since a retry that fails can't take the part off the handset.
fn is_delivered(statuses: Definition, attempts: Attempts) -> Bool {
  attempts.any((_, status) => statuses.means(status, :delivered))
}

// An earlier failure doesn't count while a retry is under way.
fn has_failed(statuses: Definition, attempts: Attempts) -> Bool {
  latest = attempts.keys().max() else return false
  statuses.means(attempts[latest], :failed) and not is_delivered(statuses, attempts)
}

fn is_part_delivered(statuses: Definition, merged: Ledger, message: Message, part: Number) -> Bool {
  claim result == part_delivered(statuses, merged, message, part)

  parts = merged.messages.get(message) else return false
  attempts = parts.get(part) else return false
  prove every attempt, status in attempts {
    slot_means(statuses, merged, Slot { message, part, attempt }, :delivered)
      == statuses.means(status, :delivered)
  }

  is_delivered(statuses, attempts)
}

// This goes by the message's number of parts, so a part with no receipt yet holds it back.
fn is_all_delivered(statuses: Definition, merged: Ledger, message: Message) -> Bool {
  claim result
    == every part in 1..=message.parts { part_delivered(statuses, merged, message, part) }

  for part in 1..=message.parts {
    invariant every done in 1..part { part_delivered(statuses, merged, message, done) }

    if not is_part_delivered(statuses, merged, message, part) { return false }
  }

  true
}

pub fn of(statuses: Definition, merged: Ledger, message: Message) -> Outcome {
  claim (result == :delivered)
    == every part in 1..=message.parts { part_delivered(statuses, merged, message, part) }

  if is_all_delivered(statuses, merged, message) { return :delivered }
  parts = merged.messages.get(message) else return :pending
  if parts.any((_, attempts) => has_failed(statuses, attempts)) { :failed } else { :pending }
}

// However the statuses are defined, a message isn't delivered while a part has had no receipt.
pub proof fn no_part_is_assumed(
  statuses: Definition,
  receipts: [Receipt],
  merged: Ledger,
  message: Message,
  part: Number,
) {
  require merged.is_merge_of(statuses.order, receipts) and part <= message.parts
  claim if of(statuses, merged, message) == :delivered {
    any receipt in receipts {
      receipt.slot.message == message and receipt.slot.part == part
    }
  }
}
