// The text that the commands print.
import unicode
import ./cluster { Change, Run }
import ./definition { Definition, Outcome }
import ./finality
import ./job { Job }
import ./ledger { Attempts, Ledger, Message }
import ./outcome
import ./risks

// A table of each status's meaning, and of its combination with every other.
pub fn combinations(statuses: Definition) -> Text {
  count = statuses.order.count()
  var rows: List<List<Text>> = [["status", "means", "with:"]]
  rows[0].extend(statuses.names.all)
  for a in 0..count {
    var row: List<Text> = [statuses.name(a), statuses.meaning(a).name, ""]
    for b in 0..count { row.push(statuses.name(statuses.order.combine(a, b))) }
    rows.push(row)
  }

  "Every pair of statuses has one combination.\n\n" + unicode.format_table(rows, [])
}

fn describe_attempts(statuses: Definition, attempts: Attempts) -> Text {
  attempts.keys()
    .sorted()
    .map(attempt => "attempt {attempt} {statuses.name(attempts[attempt])}")
    .join(", ")
}

type Standing = final | open

// What a message's first line says of it. It only has a standing with `--final`.
data Heading { outcome: Outcome, standing: Standing? }

fn Heading.of(job: Job, merged: Ledger, message: Message) -> Heading {
  if job.wants_finality {
    final = finality.final_outcome(job.policy, merged, message, job.closed.has(message))
    if final is some(derived) { return Heading { outcome: derived, standing: :final } }
  }

  Heading {
    outcome: outcome.of(job.policy.statuses, merged, message),
    standing: if job.wants_finality { :open } else { none },
  }
}

// A message's outcome, and the merged status of each attempt at each of its parts.
fn describe_message(
  statuses: Definition,
  merged: Ledger,
  message: Message,
  heading: Heading,
) -> Text {
  var text = "{message.id}: {heading.outcome}"
  if heading.standing is some(standing) { text.add(", {standing}") }
  text.push('\n')

  parts = merged.messages.get(message) else return text + "  no receipts\n"
  for part in parts.keys().sorted() {
    text.add("  part {part}/{message.parts}: {describe_attempts(statuses, parts[part])}\n")
  }

  unheard = message.parts - parts.size
  if unheard > 0 {
    text.add("  no receipt for {unheard.with_noun("part", "parts")}\n")
  }

  if heading.standing == :open and risks.find(statuses, merged, message) is some(risk) {
    text.add("  part {risk.part} can be taken back by {statuses.name(risk.status)}\n")
  }

  text
}

// Everything is sorted, so that the text doesn't depend on the order of the receipts either.
fn sorted_messages(merged: Ledger, closed: Set<Message>) -> List<Message> {
  var messages = merged.messages.keys()
  for message in closed {
    if not merged.messages.has(message) { messages.push(message) }
  }

  messages.sort_by(message => message.id[..])
  messages
}

fn describe_counts(counts: Map<Heading, Int>) -> Text {
  groups = Standing.all.map(standing => {
    each = [Outcome.delivered, Outcome.failed, Outcome.pending].map(derived => {
      count = counts.get(Heading { outcome: derived, standing }) else 0
      "{count} {derived}"
    })

    "{standing}: {each.join(", ")}"
  })

  "{groups.join("; ")}\n"
}

// Calls `show` for each message, in order. Returns the line that counts them, which is empty
// without `--final`.
fn list_messages(job: Job, merged: Ledger, show: fn(Message, Heading)) -> Text {
  var counts = Map<Heading, Int>()
  for message in sorted_messages(merged, job.closed) {
    heading = Heading.of(job, merged, message)
    counts.increment(heading)
    show(message, heading)
  }

  if job.wants_finality { describe_counts(counts) } else { "" }
}

// What became of each message, when all the receipts are merged in one place.
pub fn outcomes(job: Job) -> Text {
  merged = job.merge()
  var text = ""
  counts = list_messages(job, merged, (message, heading) => {
    text.add(describe_message(job.policy.statuses, merged, message, heading))
  })

  text.add(counts)
  text
}

fn describe_faults(ran: Run) -> Text {
  traffic = ran.traffic
  var text =
    "packets: {traffic.sent} sent, {traffic.lost} lost at random, {traffic.repeated} repeated\n"
  for outage in ran.outages {
    state = match outage.kind {
      :crash => "down"
      :partition => "cut off"
    }

    text.add("{ran.job.regions[outage.region]} is {state} from {outage.start} to {outage.end} ms\n")
  }

  text
}

// One message's changes, a region at a time. An arrow points to the whole message's outcome.
fn describe_history(statuses: Definition, regions: [Text], changes: [Change]) -> Text {
  rows = changes.sorted_by(change => change.region).map(change => {
    slot = change.slot
    row: List<Text> = [
      "    {regions[change.region]}",
      "{change.time} ms",
      "part {slot.part} attempt {slot.attempt}",
      statuses.name(change.status),
      "-> {change.outcome}",
    ]
    row
  })

  "  history:\n" + unicode.format_table(rows, [:left, :right])
}

// When each region first called the message's outcome final, and the outcome that it had then.
fn describe_verdicts(ran: Run, message: Message) -> Text {
  var rows = List<List<Text>>()
  for id, called in ran.verdicts {
    verdict = called.get(message) else panic("a region hasn't called a final outcome final")
    rows.push(["    {ran.job.regions[id]}", "{verdict.time} ms", verdict.outcome.name])
  }

  "  final:\n" + unicode.format_table(rows, [:left, :right])
}

// What went wrong in a run, and then each message's last statuses and its history in each region.
pub fn histories(ran: Run) -> Text {
  merged = ran.job.merge()
  if ran.ledgers.any(held => held != merged) {
    panic("a region differs from the merge of all receipts")
  }

  statuses = ran.job.policy.statuses
  by_message = ran.changes.group_by(change => change.slot.message)
  var text = describe_faults(ran)
  counts = list_messages(ran.job, merged, (message, heading) => {
    text.add("\n{describe_message(statuses, merged, message, heading)}")
    if by_message.get(message) is some(changes) {
      text.add(describe_history(statuses, ran.job.regions, changes))
    }

    if heading.standing == :final { text.add(describe_verdicts(ran, message)) }
  })

  // The run goes on after the last change, until every acknowledgment is in and every outage over.
  agreed = ran.changes.last()?.time else 0
  text.add("\nAll regions agree after {agreed} ms. The run ends after {ran.duration} ms.\n")
  text.add(counts)
  text
}
