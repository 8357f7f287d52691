import random
import ./ledger { Receipt }
import ./risks
import ./samples { Few }
import ./sketches { Drawn, Model, ModelStatus, Sketch }

// The merged status of each attempt at a part, worked out from the raw receipts.
fn model_attempts(model: Model, receipts: [Receipt], message: Message, part: Number) -> Attempts {
  var held = Map<Number, Status>()
  for receipt in receipts.filter(each => each.slot.message == message and each.slot.part == part) {
    attempt = receipt.slot.attempt
    held[attempt] = model.combine(held.get(attempt) else receipt.status, receipt.status)
  }

  held
}

fn model_deliveries(
  model: Model,
  receipts: [Receipt],
  message: Message,
  part: Number,
) -> List<ModelStatus> {
  held = model_attempts(model, receipts, message, part)
  held.values().map(at => model.statuses[at]).filter(status => status.meaning() == :delivered)
}

test "what's final, and what can be taken back, agree with a model" (
  sketch: Sketch,
  drawn: List<Drawn>,
  parts: Few,
) {
  model = sketch.usable()
  statuses = definition.parse(model.text)
  message = samples.message(parts)
  receipts = drawn.map(each => Drawn { ..each, parts }.receipt(model))
  merged = Ledger.of(statuses.order, receipts)
  derived = outcome.of(statuses, merged, message)
  expect final_outcome(Policy { statuses }, merged, message, is_closed: true) == derived

  others = model.statuses.filter(status => status.meaning() != :delivered)
  by_part = List.filled_by(parts, at => model_deliveries(model, receipts, message, at + 1))
  open = by_part.find_where(part => part.all(held => others.any(high => high.covers(held))))
  expect final_outcome(Policy { statuses }, merged, message, is_closed: false)
    == if open is none { some(Outcome.delivered) } else { none }

  found = risks.find(statuses, merged, message)
  if derived == :delivered and open is some(at) {
    expect found?.part == at + 1
    expect found.map(each => model.statuses[each.status])
      == others.first_where(high => by_part[at].any(held => high.covers(held)))
  } else {
    expect found is none
  }
}

test "a message with a huge number of parts is found to be open at once" {
  statuses = definition.parse("statuses: delivered")
  message = samples.message(Int.max_value())
  receipt = Receipt { slot: Slot { message, part: 1, attempt: 1 }, status: 0 }
  merged = Ledger.of(statuses.order, [receipt])
  expect final_outcome(Policy { statuses }, merged, message, is_closed: false) is none
  expect risks.find(statuses, merged, message) is none
}

// True if the last attempt that's allowed has failed, and no attempt is delivered.
fn is_out_of_attempts(model: Model, held: Attempts, limit: Number) -> Bool {
  held.get(limit) is some(last)
    and model.statuses[last].meaning() == :failed
    and held.all((_, status) => model.statuses[status].meaning() != :delivered)
}

// Tries every receipt that could still come. Several for one attempt combine into one of these.
fn stays_out_of_attempts(model: Model, held: Attempts, limit: Number) -> Bool {
  for attempt in 1..=limit {
    for status in 0..model.statuses.size {
      var later = copy held
      later[attempt] = model.combine(held.get(attempt) else status, status)
      if not is_out_of_attempts(model, later, limit) { return false }
    }
  }

  is_out_of_attempts(model, held, limit)
}

test "a limit makes final just the failures that are out of attempts, whatever comes later" (
  sketch: Sketch,
  parts: Few,
  limit: Few,
  seed: Int,
) {
  model = sketch.usable()
  statuses = definition.parse(model.text)
  message = samples.message(parts)

  // Generated lists are mostly too short to use up a part's attempts.
  var rng = random.new(seed), receipts = List<Receipt>()
  for _ in 0..20 {
    slot = Slot { message, part: rng.between(1, parts), attempt: rng.between(1, limit) }
    receipts.push(Receipt { slot, status: rng.below(model.statuses.size) })
    merged = Ledger.of(statuses.order, receipts)
    by_part = List.filled_by(parts, at => model_attempts(model, receipts, message, at + 1))
    is_out = by_part.any(held => stays_out_of_attempts(model, held, limit))
    for is_closed in [false, true] {
      without = final_outcome(Policy { statuses }, merged, message, is_closed)
      expect final_outcome(Policy { statuses, max_attempts: limit }, merged, message, is_closed)
        == if is_out { some(Outcome.failed) } else { without }
    }
  }
}

test "a huge limit is decided at once, whether or not the unheard attempts could be delivered" {
  huge = Int.max_value()
  message = samples.message(huge)
  receipt = Receipt { slot: Slot { message, part: huge, attempt: huge }, status: 0 }
  (text, expected) = each(
    ("statuses: failed", some(Outcome.failed)),
    ("statuses: failed delivered\nfailed supersedes delivered", none),
  )
  statuses = definition.parse(text)
  merged = Ledger.of(statuses.order, [receipt])
  policy = Policy { statuses, max_attempts: huge }
  expect final_outcome(policy, merged, message, is_closed: false) == expected
}
