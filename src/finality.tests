import ./ledger { Receipt }
import ./samples { Few }
import ./sketches { Drawn, Model, ModelStatus, Sketch }

// The merged status of each delivered attempt at a part, worked out from the raw receipts.
fn model_deliveries(
  model: Model,
  receipts: [Receipt],
  message: Message,
  part: Number,
) -> List<ModelStatus> {
  var held = Map<Number, Status>()
  for receipt in receipts.filter(each => each.slot.message == message and each.slot.part == part) {
    attempt = receipt.slot.attempt
    held[attempt] = model.combine(held.get(attempt) else receipt.status, receipt.status)
  }

  held.values().map(at => model.statuses[at]).filter(status => status.meaning() == :delivered)
}

test "what's final, and what can be taken back, agree with a model" (
  sketch: Sketch,
  drawn: List<Drawn>,
  parts: Few,
) {
  model = sketch.usable()
  statuses = definition.parse(model.text)
  message = samples.message(parts)
  receipts = drawn.map(each => Drawn { ..each, parts }.receipt(model))
  merged = Ledger.of(statuses.order, receipts)
  derived = outcome.of(statuses, merged, message)
  expect final_outcome(statuses, merged, message, is_closed: true) == derived

  others = model.statuses.filter(status => status.meaning() != :delivered)
  by_part = List.filled_by(parts, at => model_deliveries(model, receipts, message, at + 1))
  open = by_part.find_where(part => part.all(held => others.any(high => high.covers(held))))
  expect final_outcome(statuses, merged, message, is_closed: false)
    == if open is none { some(Outcome.delivered) } else { none }

  found = risk(statuses, merged, message)
  if derived == :delivered and open is some(at) {
    expect found?.part == at + 1
    expect found.map(each => model.statuses[each.status])
      == others.first_where(high => by_part[at].any(held => high.covers(held)))
  } else {
    expect found is none
  }
}

test "a message with a huge number of parts is found to be open at once" {
  statuses = definition.parse("statuses: delivered")
  message = samples.message(Int.max_value())
  receipt = Receipt { slot: Slot { message, part: 1, attempt: 1 }, status: 0 }
  merged = Ledger.of(statuses.order, [receipt])
  expect final_outcome(statuses, merged, message, is_closed: false) is none
  expect risk(statuses, merged, message) is none
}
