import ./definition { Definition }
import ./feed { Feed }
import ./ledger { Message, Receipt }
import ./outbox { retry_interval }
import ./samples { Few, Loss, OutageCount, Sample, feed_of }
import ./sketches { Drawn, Model, Sketch }

type RegionCount = Int where 1 <= it <= 4

// A message's outcome, from the statuses that a history has shown so far.
fn model_outcome(meanings: [Outcome], shown: Map<Slot, Status>, message: Message) -> Outcome {
  var parts = List.filled(message.parts, Outcome.pending)
  for slot in shown.keys().filter(slot => slot.message == message).sorted_by(slot => slot.attempt) {
    if parts[slot.part - 1] != :delivered { parts[slot.part - 1] = meanings[shown[slot]] }
  }

  if parts.all(part => part == :delivered) { return :delivered }
  if parts.has(:failed) { :failed } else { :pending }
}

// Replays the histories. In each region a slot's status only rises, each arrow has the outcome of
// the statuses so far, and the history ends where the ledger does.
fn expect_sound_histories(statuses: Definition, meanings: [Outcome], ran: Run) {
  for id, final in ran.ledgers {
    var shown = Map<Slot, Status>()
    for change in ran.changes.filter(change => change.region == id) {
      if shown.get(change.slot) is some(earlier) {
        expect earlier != change.status and statuses.order.covers(change.status, earlier)
      }

      shown[change.slot] = change.status
      expect change.outcome == model_outcome(meanings, shown, change.slot.message)
    }

    expect shown.size == final.messages.values().sum(parts => parts.values().sum(each => each.size))
    expect shown.all((slot, status) => final.status(slot) == status)
  }
}

fn expect_agreement(input: Feed, faults: Faults) -> ignorable Run {
  expect_agreement_by(samples.statuses(), samples.meanings, input, faults)
}

fn expect_agreement_by(
  statuses: Definition,
  meanings: [Outcome],
  input: Feed,
  faults: Faults,
) -> Run {
  ran = run(Job(statuses, input), faults)
  expect ran.ledgers
    == List.filled(input.regions.all.size, Ledger.of(statuses.order, ran.job.receipts()))
  expect_sound_histories(statuses, meanings, ran)
  for crash in ran.outages.filter(outage => outage.kind == :crash) {
    expect not ran.changes.any(
      change => change.region == crash.region and crash.start <= change.time < crash.end
    )
  }

  ran
}

// Each receipt has a slot of its own, so that no other can hide its loss.
fn distinct_receipts(count: Size) -> Feed {
  feed_of(
    3,
    List.filled_by(count, at => (u8(at % 3), samples.receipt(2, at % 2 + 1, at + 1, :delivered))),
  )
}

test "whatever goes wrong, every region ends with the merge of all the receipts" (
  region_count: RegionCount,
  drawn: List<(u8, Sample)>,
  seed: Int,
  loss: Loss,
  repeats: Percent,
  crashes: OutageCount,
  partitions: OutageCount,
) {
  input = feed_of(region_count, drawn.map(((to, sample)) => (to, sample.receipt())))
  expect_agreement(input, Faults { seed, loss, repeats, crashes, partitions })
}

// Each status in a history is a combination of receipts for its slot, and the last is of them all.
fn expect_only_what_was_sent(model: Model, receipts: [Receipt], ran: Run) {
  for change in ran.changes {
    shown = model.statuses[change.status]
    var facts: Int? = none
    for receipt in receipts.filter(receipt => receipt.slot == change.slot) {
      sent = model.statuses[receipt.status]
      if shown.covers(sent) { facts = (facts else 0) | sent.facts }
    }

    expect facts == shown.facts
  }

  for receipt in receipts {
    expect ran.ledgers.all(final => {
      final.status(receipt.slot) is some(held)
        and model.statuses[held].covers(model.statuses[receipt.status])
    })
  }
}

fn expect_model_agrees(model: Model, region_count: RegionCount, drawn: [Drawn], faults: Faults) {
  meanings = model.statuses.map(status => status.meaning())
  input = feed_of(region_count, drawn.map(each => (each.region, each.receipt(model))))
  ran = expect_agreement_by(definition.parse(model.text), meanings, input, faults)
  expect_only_what_was_sent(model, ran.job.receipts(), ran)
}

test "by any definition, the regions agree and their histories are true" (
  sketch: Sketch,
  region_count: RegionCount,
  drawn: List<Drawn>,
  seed: Int,
  loss: Loss,
  repeats: Percent,
  crashes: OutageCount,
  partitions: OutageCount,
) {
  faults = Faults { seed, loss, repeats, crashes, partitions }
  expect_model_agrees(sketch.usable(), region_count, drawn, faults)
}

// Generated lists are mostly short, so few of their receipts meet in a slot.
test "by a wide definition, the regions agree on many contradictory receipts" (seed: Int) {
  var rng = random.new(seed)
  drawn = List.filled_by(40, at => Drawn {
    region: u8(at),
    parts: rng.between(1, 3),
    part: rng.between(1, 3),
    attempt: rng.between(1, 3),
    status: u8(rng.below(256)),
  })

  faults = Faults { seed, loss: 30, repeats: 30, crashes: 4, partitions: 2 }
  expect_model_agrees(Sketch { first: 1, more: [2, 4, 8], seed }.usable(), 3, drawn, faults)
}

test "a history's arrows tell failed from pending, as retries begin and end" {
  steps: List<(Few, samples.Word)> = [
    (1, :sent),
    (1, :failed),
    (2, :sent),
    (2, :failed),
    (3, :delivered),
    (3, :failed),
  ]

  // Each is repeated for a while, so that it arrives before the next is sent.
  input = feed_of(
    1,
    steps.flat_map(
      ((attempt, word)) => List.filled(20, (u8(0), samples.receipt(1, 1, attempt, word)))
    ),
  )
  ran = expect_agreement(input, Faults { seed: 1, loss: 0, repeats: 0, crashes: 0, partitions: 0 })
  expect ran.changes.map(change => change.outcome)
    == [:pending, :failed, :pending, :failed, :delivered, :pending]
}

test "crashes in the middle of a long stream lose no receipt" {
  expect_agreement(distinct_receipts(400), Faults {
    seed: each(0..10),
    loss: 30,
    repeats: 30,
    crashes: 15,
    partitions: 10,
  })
}

test "a region that's cut off saves its own receipts, and the others only get them afterward" {
  input = feed_of(2, [(0, samples.receipt(1, 1, 1, :delivered))])

  // So many partitions leave no gap between them.
  ran = expect_agreement(input, Faults {
    seed: 1,
    loss: 0,
    repeats: 0,
    crashes: 0,
    partitions: 500,
  })

  healed = ran.outages.map(outage => outage.end).max() else panic("there are outages")
  expect ran.changes.size == 2 and ran.changes[0].time < healed <= ran.changes[1].time
}

test "receipts get through a network that loses nearly everything" {
  expect_agreement(distinct_receipts(3), Faults {
    seed: 1,
    loss: 99,
    repeats: 100,
    crashes: 1,
    partitions: 1,
  })
}

test "a run loses and repeats packets at the rates that were asked for" {
  (loss, repeats) = each((0, 100), (99, 0))
  faults = Faults { seed: 1, loss, repeats, crashes: 0, partitions: 0 }
  traffic = expect_agreement(distinct_receipts(1), faults).traffic
  expect traffic.lost.mul_div(100, traffic.sent, :half_even) == loss
  expect traffic.repeated * 100 == (traffic.sent - traffic.lost) * repeats
}

// One region gets the receipts, and the message with one part is closed.
fn closed_job(receipts: [(u8, Receipt)]) -> Job {
  var input = feed_of(1, receipts)
  input.closed_ids.add(samples.message(1).id)
  Job(samples.statuses(), input, wants_finality: true)
}

test "a closing's packets are counted, and the run goes on until it's acknowledged" {
  faults = Faults { seed: 1, loss: 0, repeats: 0, crashes: 0, partitions: 0 }
  expect run(closed_job([]), faults).traffic == Traffic { sent: 2 }

  // The receipt and the closing are each sent once, arrive twice and are acknowledged twice.
  job = closed_job([(0, samples.receipt(1, 1, 1, :failed))])
  expect run(job, Faults { ..faults, repeats: 100 }).traffic == Traffic { sent: 6, repeated: 6 }

  lossy = run(closed_job([]), Faults { ..faults, loss: 90 })
  expect lossy.traffic.lost > 0 and lossy.traffic.sent - lossy.traffic.lost >= 2
  expect lossy.duration > retry_interval
}

test "a seed repeats its run, and another gives other histories" {
  faults = Faults { seed: 1, loss: 20, repeats: 10, crashes: 2, partitions: 1 }
  first = expect_agreement(distinct_receipts(9), faults)
  expect expect_agreement(distinct_receipts(9), faults) == first
  expect expect_agreement(distinct_receipts(9), Faults { ..faults, seed: 2 }).changes
    != first.changes
}

// Two regions, of which the first has a receipt waiting when its outage starts. It's now 2 ms.
fn cluster_in(job: Job, kind: Kind) -> Cluster {
  var cluster = Cluster {
    job,
    regions: List.filled_by(2, id => Region.new(Frozen.of(copy job.order()), id, 2)),
    carriers: Carriers(job),
    network: Network.new<Packet>(random.new(1), 0, 0),
    schedule: Schedule.new([Outage { kind, region: 0, start: 1, end: 50 }], 2),
    now: 1,
    verdicts: List.filled(2, Verdicts()),
  }

  cluster.deliver(:batch(0, Batch { entries: [:receipt(job.receipts()[0])], ack: :to_carrier(0) }))

  cluster.tick()
  cluster
}

// The regions would agree just as well if the outages did nothing, so this looks at them directly.
test "a crash loses what wasn't saved, and a partition stops packets between regions both ways" {
  job = Job(samples.statuses(), feed_of(2, [(0, samples.receipt(1, 1, 1, :sent))]))
  down = cluster_in(job, :crash)
  cut_off = cluster_in(job, :partition)
  expect down.regions[0].inbox.is_empty() and cut_off.regions[0].inbox.size == 1

  ack = each(Ack.to_carrier(0), Ack.of_closing(samples.message(1)))
  from_carrier = Packet.batch(0, Batch { entries: [], ack })
  expect not down.can_arrive(from_carrier) and cut_off.can_arrive(from_carrier)
  expect cut_off.can_arrive(:ack(0, ack))

  (from, to) = each((0, 1), (1, 0))
  packet = each(
    Packet.batch(to, Batch { entries: [], ack: :to_peer(from, 0) }),
    Packet.ack(from, :to_peer(to, 0)),
  )
  expect not cut_off.can_arrive(packet) and down.can_arrive(packet) == (to == 1)
}
