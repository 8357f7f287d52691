import random
import ./samples { Sample, Word, receipt }

test "contradictory receipts for one attempt combine, and other slots are left alone" {
  merged = Ledger.of(samples.statuses().order, [
    receipt(2, 1, 1, :delivered),
    receipt(2, 1, 1, :failed),
    receipt(2, 1, 2, :delivered),
    receipt(2, 1, 2, :sent),
  ])
  expect merged.status(receipt(2, 1, 1, :sent).slot) == Int(Word.disputed)
  expect merged.status(receipt(2, 1, 2, :sent).slot) == Int(Word.delivered)
  expect merged.status(receipt(2, 2, 1, :sent).slot) is none
  expect merged.status(receipt(1, 1, 1, :sent).slot) is none
}

test "shuffling and repeating receipts changes nothing" (drawn: List<Sample>, seed: u16) {
  statuses = samples.statuses()
  receipts = drawn.map(sample => sample.receipt())
  var rng = random.new(seed), mixed = receipts + receipts.first_items(rng.below(9))
  rng.shuffle(edit mixed)
  expect Ledger.of(statuses.order, mixed) == Ledger.of(statuses.order, receipts)
}
