// The text that the commands print.
import unicode
import ./cluster { Change, Run }
import ./definition { Definition }
import ./feed { Feed }
import ./ledger { Attempts, Ledger, Message }
import ./outcome

// A table of each status's meaning, and of its combination with every other.
pub fn combinations(statuses: Definition) -> Text {
  count = statuses.order.count()
  var rows: List<List<Text>> = [["status", "means", "with:"]]
  rows[0].extend(statuses.names.all)
  for a in 0..count {
    var row: List<Text> = [statuses.name(a), statuses.meaning(a).name, ""]
    for b in 0..count { row.push(statuses.name(statuses.order.combine(a, b))) }
    rows.push(row)
  }

  "Every pair of statuses has one combination.\n\n" + unicode.format_table(rows, [])
}

fn describe_attempts(statuses: Definition, attempts: Attempts) -> Text {
  attempts.keys()
    .sorted()
    .map(attempt => "attempt {attempt} {statuses.name(attempts[attempt])}")
    .join(", ")
}

// A message's outcome, and the merged status of each attempt at each of its parts.
fn describe_message(statuses: Definition, merged: Ledger, message: Message) -> Text {
  parts = merged.messages[message]
  var text = "{message.id}: {outcome.of(statuses, merged, message)}\n"
  for part in parts.keys().sorted() {
    text.add("  part {part}/{message.parts}: {describe_attempts(statuses, parts[part])}\n")
  }

  unheard = message.parts - parts.size
  if unheard > 0 {
    text.add("  no receipt for {unheard.with_noun("part", "parts")}\n")
  }

  text
}

// Everything is sorted, so that the text doesn't depend on the order of the receipts either.
fn sorted_messages(merged: Ledger) -> List<Message> {
  merged.messages.keys().sorted_by(message => message.id[..])
}

pub fn outcomes(statuses: Definition, merged: Ledger) -> Text {
  sorted_messages(merged).map(message => describe_message(statuses, merged, message)).join("")
}

fn describe_faults(regions: [Text], ran: Run) -> Text {
  traffic = ran.traffic
  var text =
    "packets: {traffic.sent} sent, {traffic.lost} lost at random, {traffic.repeated} repeated\n"
  for outage in ran.outages {
    state = match outage.kind {
      :crash => "down"
      :partition => "cut off"
    }

    text.add("{regions[outage.region]} is {state} from {outage.start} to {outage.end} ms\n")
  }

  text
}

// One message's changes, a region at a time. An arrow points to the whole message's outcome.
fn describe_history(statuses: Definition, regions: [Text], changes: [Change]) -> Text {
  rows = changes.sorted_by(change => change.region).map(change => {
    slot = change.slot
    row: List<Text> = [
      "    {regions[change.region]}",
      "{change.time} ms",
      "part {slot.part} attempt {slot.attempt}",
      statuses.name(change.status),
      "-> {change.outcome}",
    ]
    row
  })

  "  history:\n" + unicode.format_table(rows, [:left, :right])
}

// What went wrong in a run, and then each message's final statuses and its history in each region.
pub fn histories(statuses: Definition, input: Feed, ran: Run) -> Text {
  merged = Ledger.of(statuses.order, input.receipts())
  if ran.ledgers.any(held => held != merged) {
    panic("a region differs from the merge of all receipts")
  }

  regions = input.regions.all
  by_message = ran.changes.group_by(change => change.slot.message)
  var text = describe_faults(regions, ran)
  for message in sorted_messages(merged) {
    text.add("\n{describe_message(statuses, merged, message)}")
    text.add(describe_history(statuses, regions, by_message[message]))
  }

  // The run goes on after the last change, until every acknowledgment is in and every outage over.
  agreed = ran.changes.last()?.time else 0
  text + "\nAll regions agree after {agreed} ms. The run ends after {ran.duration} ms.\n"
}
