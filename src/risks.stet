// Explains what could take back a delivery that isn't final.
import ./definition { Definition }
import ./finality { message_lasting, part_lasting }
import ./ledger { Ledger, Message, Number, Slot }
import ./outcome
import ./ranking { Status }

// A part whose delivery can be taken back, and a status that would do it.
pub data Risk { part: Number, status: Status }

// True if `high` is a non-delivery that covers some delivered attempt at the part.
spec fn takes_back(
  statuses: Definition,
  merged: Ledger,
  message: Message,
  part: Number,
  high: Status,
) -> Bool {
  not statuses.means(high, :delivered) and any attempt: Number {
    merged.status(Slot { message, part, attempt }) is some(held)
      and statuses.means(held, :delivered)
      and statuses.order.covers(high, held)
  }
}

fn first_to_take_back(
  statuses: Definition,
  merged: Ledger,
  message: Message,
  part: Number,
) -> Status? {
  claim if result is some(first) { takes_back(statuses, merged, message, part, first) }
  claim every high: Status {
    if takes_back(statuses, merged, message, part, high) { result is some(first) and first <= high }
  }

  parts = try merged.messages.get(message)
  attempts = try parts.get(part)
  attempts
    .filter_map((_, held) => {
      if statuses.means(held, :delivered) { statuses.first_non_delivery_over(held) } else { none }
    })
    .min()
}

// Says what could undo a delivered message, if any further receipt could.
pub fn find(statuses: Definition, merged: Ledger, message: Message) -> Risk? {
  claim (result is not none)
    == (outcome.of(statuses, merged, message) == :delivered
      and not message_lasting(statuses, merged, message))

  // It names the lowest part with no lasting delivery, and the first status to take that back.
  claim if result is some(found) {
    found.part <= message.parts
      and not part_lasting(statuses, merged, message, found.part)
      and (every part in 1..found.part { part_lasting(statuses, merged, message, part) })
      and takes_back(statuses, merged, message, found.part, found.status)
      and every high in 0..found.status {
        not takes_back(statuses, merged, message, found.part, high)
      }
  }

  if outcome.of(statuses, merged, message) != :delivered { return none }
  part = try finality.first_part_not_lasting(statuses, merged, message)
  Risk { part, status: try first_to_take_back(statuses, merged, message, part) }
}
