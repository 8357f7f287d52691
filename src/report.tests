import ./ledger { Receipt, Slot }
import ./samples
import ./sketches { Sketch }

test "the table shows any definition's meanings and combinations" (sketch: Sketch) {
  model = sketch.usable()
  names = model.statuses.map(status => status.name)
  var expected: List<Text> = ["status means with: {names.join(" ")}"]
  for a, status in model.statuses {
    combined = List.filled_by(names.size, b => names[model.combine(a, b)])
    expected.push("{status.name} {status.meaning()} {combined.join(" ")}")
  }

  printed = combinations(definition.parse(model.text))
  expect printed.lines()[2..].map(line => line.words().list().join(" ")) == expected
}

test "messages are printed in the byte order of their ids" {
  statuses = samples.statuses()
  var receipts = List<Receipt>()
  for at, id in ["é", "m9", "m10", "a", "Z"] {
    slot = Slot { message: Message { id, parts: at + 1 }, part: 1, attempt: 1 }
    receipts.push(Receipt { slot, status: 0 })
  }

  printed = outcomes(statuses, Ledger.of(statuses.order, receipts))
  expect printed.lines().filter(line => not line.starts_with(" "))
    == ["Z: pending", "a: pending", "m10: pending", "m9: pending", "é: pending"]
}
