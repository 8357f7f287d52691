import ./samples { receipt }

fn region(id: RegionId) -> Region { Region.new(Frozen.of(samples.statuses().order), id, 2) }

fn Region.save(edit self, take batch: Batch) -> Ack? {
  @receive(batch)
  @save_next((_, _) => {})?.ack
}

fn from_carrier(receipts: [Receipt]) -> Batch {
  Batch { entries: receipts.map(each => Entry.receipt(each)), ack: :to_carrier(7) }
}

test "a receipt isn't reported, offered or acknowledged until it's saved" {
  var eu = region(0)
  eu.receive(from_carrier([receipt(1, 1, 1, :sent)]))
  expect eu.merged == Ledger.new() and eu.offer(1) is none
  eu.crash()
  expect eu.save_next((_, _) => {}) is none
}

test "a saved receipt survives a crash, and is still offered" {
  var eu = region(0)
  sent = receipt(1, 1, 1, :sent)
  expect eu.save(from_carrier([sent])) == :to_carrier(7)
  eu.crash()
  expect eu.merged.status(sent.slot) == sent.status
  expect eu.offer(1) == Batch { entries: [:receipt(sent)], ack: :to_peer(0, 1) }
  expect eu.offer(0) is none
}

test "a stale or repeated receipt is acknowledged, but isn't passed on" {
  var eu = region(0)
  delivered = receipt(1, 1, 1, :delivered)
  _ = eu.save(from_carrier([delivered]))
  expect eu.save(from_carrier([delivered, receipt(1, 1, 1, :sent)])) == :to_carrier(7)
  expect eu.journal == [:receipt(delivered)]
}

test "a save journals the receipts that were sent, and not what they combine into" {
  var eu = region(0), reported = List<(Receipt, Size?)>()
  failed = receipt(1, 1, 1, :failed)
  delivered = receipt(1, 1, 1, :delivered)
  eu.receive(from_carrier([failed, failed, delivered]))
  eu.receive(from_carrier([receipt(1, 1, 2, :read)]))
  _ = eu.save_next((saved, merged) => reported.push((saved, merged.status(saved.slot))))
  expect eu.journal == [:receipt(failed), :receipt(delivered)] and eu.inbox.size == 1
  expect reported == [(failed, failed.status), (delivered, receipt(1, 1, 1, :disputed).status)]
}

test "a long journal is offered in pieces, and a late acknowledgment undoes nothing" {
  var eu = region(0)
  _ = eu.save(from_carrier(List.filled_by(batch_size + 1, at => receipt(1, 1, at + 1, :sent))))
  expect eu.offer(1)?.ack == :to_peer(0, batch_size)
  eu.confirm(1, batch_size)
  expect eu.offer(1)?.entries == [:receipt(receipt(1, 1, batch_size + 1, :sent))]
  eu.confirm(1, batch_size + 1)
  eu.confirm(1, batch_size)
  expect eu.offer(1) is none
}

test "a journal is passed on only when every peer has acknowledged its end" {
  var eu = Region.new(Frozen.of(samples.statuses().order), 1, 3)
  expect eu.is_passed_on()
  _ = eu.save(from_carrier([receipt(1, 1, 1, :sent), receipt(1, 1, 2, :sent)]))
  (quick, slow) = each((0, 2), (2, 0))
  eu.confirm(quick, 2)
  eu.confirm(slow, 1)
  expect not eu.is_passed_on() and eu.offer(quick) is none
  expect eu.offer(slow)
    == Batch { entries: [:receipt(receipt(1, 1, 2, :sent))], ack: :to_peer(1, 2) }
  eu.confirm(slow, 2)
  eu.crash()
  expect eu.is_passed_on()
}

fn closing_for(id: RegionId, parts: ledger.Number) -> Batch {
  message = samples.message(parts)
  Batch { entries: [:closing(Closing { region: id, message })], ack: :of_closing(message) }
}

test "a region's own closing is offered once, after its receipts, and a peer's is only kept" {
  var eu = region(0), us = region(1)
  failure = from_carrier([receipt(1, 1, 1, :failed)])
  closing = closing_for(0, 1)
  for batch in [failure, closing, closing] { expect eu.save(batch) == batch.ack }
  eu.crash()
  offered = eu.offer(1) else panic("nothing is acknowledged")
  expect offered.entries == failure.entries + closing.entries

  _ = us.save(offered)
  us.crash()
  expect us.journal == failure.entries and us.closed_by[samples.message(1)].keys() == [0]
}

test "closings take none of a piece's room for receipts" {
  var eu = region(0)
  for parts in 1..=2 * batch_size { _ = eu.save(closing_for(0, parts)) }
  _ = eu.save(from_carrier(List.filled_by(batch_size + 1, at => receipt(1, 1, at + 1, :sent))))
  expect eu.offer(1)?.ack == :to_peer(0, 3 * batch_size)
}

test "a failure is final once every region's closing is saved, and still is after a crash" {
  policy = Policy { statuses: samples.statuses() }
  message = samples.message(1)
  var eu = region(0), us = region(1)
  _ = us.save(from_carrier([receipt(1, 1, 1, :failed)]))
  _ = us.save(closing_for(1, 1))
  offered = us.offer(0) else panic("nothing is acknowledged")
  (first, second) = each((offered, closing_for(0, 1)), (closing_for(0, 1), offered))

  // Neither a repeat, nor another message's closing, nor one that isn't saved will do.
  for batch in [first, first, closing_for(0, 2)] { _ = eu.save(batch) }
  eu.receive(second)
  expect eu.final_outcome(policy, message) is none

  _ = eu.save_next((_, _) => {})
  expect eu.final_outcome(policy, message) == :failed
  eu.crash()
  expect eu.final_outcome(policy, message) == :failed
}
