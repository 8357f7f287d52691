import ./samples { Sample, Word, receipt }

fn outcome_of(parts: Number, receipts: [(Number, Number, Word)]) -> Outcome {
  statuses = samples.statuses()
  all = receipts.map(((part, attempt, word)) => receipt(parts, part, attempt, word))
  of(statuses, Ledger.of(statuses.order, all), samples.message(parts))
}

test "a message is delivered only when every part is" {
  expect outcome_of(2, [(1, 1, :delivered), (2, 1, :read)]) == :delivered
  expect outcome_of(2, [(1, 1, :delivered), (2, 1, :sent)]) == :pending
  expect outcome_of(2, [(1, 1, :delivered), (1, 2, :delivered)]) == :pending
  expect outcome_of(2, [(1, 1, :delivered), (2, 1, :failed)]) == :failed
  expect outcome_of(2, []) == :pending
  expect outcome_of(Int.max_value(), [(1, 1, :delivered), (Int.max_value(), 1, :read)]) == :pending
}

test "any attempt can deliver a part, and otherwise the latest decides" {
  expect outcome_of(1, [(1, 1, :failed), (1, 2, :delivered)]) == :delivered
  expect outcome_of(1, [(1, 1, :delivered), (1, 2, :failed)]) == :delivered
  expect outcome_of(1, [(1, 2, :sent), (1, 1, :failed)]) == :pending
  expect outcome_of(1, [(1, 2, :failed), (1, 1, :sent)]) == :failed
}

test "a status above delivered isn't a delivery unless the definition says so" {
  expect outcome_of(1, [(1, 1, :delivered), (1, 1, :failed)]) == :pending
}

// The model works from the raw receipts, with the samples' definition written out by hand.
fn model_attempt(words: [Word]) -> Outcome {
  arrived = words.has(:delivered) or words.has(:read)
  if words.has(:disputed) or (arrived and words.has(:failed)) { return :pending }
  if arrived { :delivered } else if words.has(:failed) { :failed } else { :pending }
}

fn model_part(drawn: [Sample]) -> Outcome {
  var latest = Outcome.pending
  for attempt in 1..=3 {
    words = drawn.filter(sample => sample.attempt == attempt).map(sample => sample.word)
    if not words.is_empty() { latest = model_attempt(words) }
    if latest == :delivered { break }
  }

  latest
}

test "outcomes agree with a model" (drawn: List<Sample>, parts: samples.Few) {
  own = drawn.filter(sample => sample.parts == parts)
  each_part =
    List.filled_by(parts, at => model_part(own.filter(sample => min(sample.part, parts) == at + 1)))
  expected: Outcome = if each_part.all(part => part == :delivered) {
    :delivered
  } else if each_part.has(:failed) {
    :failed
  } else {
    :pending
  }

  statuses = samples.statuses()
  merged = Ledger.of(statuses.order, drawn.map(sample => sample.receipt()))
  expect of(statuses, merged, samples.message(parts)) == expected
}
