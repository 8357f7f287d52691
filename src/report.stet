// The text that the commands print.
import unicode
import ./definition { Definition }
import ./ledger { Attempts, Ledger, Message }
import ./outcome

// A table of each status's meaning, and of its combination with every other.
pub fn combinations(statuses: Definition) -> Text {
  count = statuses.order.count()
  var rows: List<List<Text>> = [["status", "means", "with:"]]
  rows[0].extend(statuses.names.all)
  for a in 0..count {
    var row: List<Text> = [statuses.name(a), statuses.meaning(a).name, ""]
    for b in 0..count { row.push(statuses.name(statuses.order.combine(a, b))) }
    rows.push(row)
  }

  "Every pair of statuses has one combination.\n\n" + unicode.format_table(rows, [])
}

fn describe_attempts(statuses: Definition, attempts: Attempts) -> Text {
  attempts.keys()
    .sorted()
    .map(attempt => "attempt {attempt} {statuses.name(attempts[attempt])}")
    .join(", ")
}

// A message's outcome, and the merged status of each attempt at each of its parts.
fn describe_message(statuses: Definition, merged: Ledger, message: Message) -> Text {
  parts = merged.messages[message]
  var text = "{message.id}: {outcome.of(statuses, merged, message)}\n"
  for part in parts.keys().sorted() {
    text.add("  part {part}/{message.parts}: {describe_attempts(statuses, parts[part])}\n")
  }

  unheard = message.parts - parts.size
  if unheard > 0 {
    text.add("  no receipt for {unheard.with_noun("part", "parts")}\n")
  }

  text
}

// Everything is sorted, so that the text doesn't depend on the order of the receipts either.
fn sorted_messages(merged: Ledger) -> List<Message> {
  merged.messages.keys().sorted_by(message => message.id[..])
}

pub fn outcomes(statuses: Definition, merged: Ledger) -> Text {
  sorted_messages(merged).map(message => describe_message(statuses, merged, message)).join("")
}
