import ./cluster { Faults }
import ./ledger { Receipt, Slot }
import ./samples { Few, Sample }
import ./sketches { Sketch }

test "the table shows any definition's meanings and combinations" (sketch: Sketch) {
  model = sketch.usable()
  names = model.statuses.map(status => status.name)
  var expected: List<Text> = ["status means with: {names.join(" ")}"]
  for a, status in model.statuses {
    combined = List.filled_by(names.size, b => names[model.combine(a, b)])
    expected.push("{status.name} {status.meaning()} {combined.join(" ")}")
  }

  printed = combinations(definition.parse(model.text))
  expect printed.lines()[2..].map(line => line.words().list().join(" ")) == expected
}

test "messages are printed in the byte order of their ids" {
  statuses = samples.statuses()
  var receipts = List<(u8, Receipt)>()
  for at, id in ["é", "m9", "m10", "a", "Z"] {
    slot = Slot { message: Message { id, parts: at + 1 }, part: 1, attempt: 1 }
    receipts.push((0, Receipt { slot, status: 0 }))
  }

  printed = outcomes(Job(statuses, samples.feed_of(1, receipts)))
  expect printed.lines().filter(line => not line.starts_with(" "))
    == ["Z: pending", "a: pending", "m10: pending", "m9: pending", "é: pending"]
}

fn expect_history_is_printed(statuses: Definition, changes: [Change], printed: Str) {
  var expected = List<Text>()
  for region in 0..3 {
    for change in changes.filter(change => change.region == region) {
      slot = "part {change.slot.part} attempt {change.slot.attempt}"
      status = statuses.name(change.status)
      expected.push("r{region} {change.time} ms {slot} {status} -> {change.outcome}")
    }
  }

  history = printed.cut_text("  history:\n").1 else panic("each message has a history")
  expect history.lines().map(line => line.words().list().join(" ")) == expected
}

// True if, by that time, each region's history has reached the merge of all the receipts.
fn have_agreed(ran: Run, time: Int) -> Bool {
  var shown = List.filled(ran.job.regions.size, Ledger.new())
  for change in ran.changes.filter(change => change.time <= time) {
    shown[change.region].add(ran.job.order(), Receipt { slot: change.slot, status: change.status })
  }

  shown.all(held => held == Ledger.of(ran.job.order(), ran.job.receipts()))
}

test "a run's report has its histories, and the first time at which the regions agreed" (
  drawn: List<(Few, Sample)>,
  seed: Int,
) {
  statuses = samples.statuses()
  input = samples.feed_of(3, drawn.map(((to, sample)) => (u8(to - 1), sample.receipt())))
  faults = Faults { seed, loss: 40, repeats: 30, crashes: 3, partitions: 2 }
  ran = cluster.run(Job(statuses, input), faults)
  printed = histories(ran)

  // The faults come first, then a paragraph for each message, and then the time.
  paragraphs = printed.split_text("\n\n").list()
  ids = Set.of(ran.job.receipts().map(receipt => receipt.slot.message.id)).keys().sorted()
  expect paragraphs.size == ids.size + 2
  for at, id in ids {
    own = ran.changes.filter(change => change.slot.message.id == id)
    expect paragraphs[at + 1].starts_with("{id}: ")
    expect_history_is_printed(statuses, own, paragraphs[at + 1])
  }

  rest = paragraphs[ids.size + 1].trim_prefix("All regions agree after ")
  time = rest.cut(' ').0.to_int() else panic("the last line has a time")
  expect have_agreed(ran, time)
  expect time == 0 or not have_agreed(ran, time - 1)
}
