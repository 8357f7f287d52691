import ./feed { Arrival }
import ./ledger { Receipt }
import ./samples { Few, Sample }

type RegionCount = Int where 1 <= it <= 4
type OutageCount = u16 where it <= 12

// Higher losses only make a run longer. A plain test has the highest.
type Loss = Int where 0 <= it <= 80

fn feed_of(region_count: RegionCount, receipts: [(u8, Receipt)]) -> Feed {
  names = List.filled_by(region_count, id => "r{id}").join(" ")
  var input = feed.parse(samples.statuses(), "regions: {names}")
  for (to, receipt) in receipts {
    input.arrivals.push(Arrival { region: Int(to) % region_count, receipt })
  }

  input
}

// Replays the histories. In each region a slot's status only rises, a message is delivered just
// when all of its parts are, and the history ends where the ledger does.
fn expect_sound_histories(statuses: Definition, ran: Run) {
  for id, final in ran.ledgers {
    var shown = Map<Slot, Status>()
    for change in ran.changes.filter(change => change.region == id) {
      if shown.get(change.slot) is some(earlier) {
        expect earlier != change.status and statuses.order.covers(change.status, earlier)
      }

      shown[change.slot] = change.status
      message = change.slot.message
      arrived = shown.filter_map((slot, status) => {
        if slot.message == message and statuses.name(status) is "delivered" | "read" {
          slot.part
        } else {
          none
        }
      })

      expect (change.outcome == :delivered) == (Set.of(arrived).size == message.parts)
    }

    expect shown.size == final.messages.values().sum(parts => parts.values().sum(each => each.size))
    expect shown.all((slot, status) => final.status(slot) == status)
  }
}

fn expect_agreement(input: Feed, faults: Faults) -> ignorable Run {
  statuses = samples.statuses()
  ran = run(statuses, input, faults)
  expect ran.ledgers
    == List.filled(input.regions.all.size, Ledger.of(statuses.order, input.receipts()))
  expect_sound_histories(statuses, ran)
  for crash in ran.outages.filter(outage => outage.kind == :crash) {
    expect not ran.changes.any(
      change => change.region == crash.region and crash.start <= change.time < crash.end
    )
  }

  ran
}

// Each receipt has a slot of its own, so that no other can hide its loss.
fn distinct_receipts(count: Size) -> Feed {
  feed_of(
    3,
    List.filled_by(count, at => (u8(at % 3), samples.receipt(2, at % 2 + 1, at + 1, :delivered))),
  )
}

test "whatever goes wrong, every region ends with the merge of all the receipts" (
  region_count: RegionCount,
  drawn: List<(u8, Sample)>,
  seed: Int,
  loss: Loss,
  repeats: Percent,
  crashes: OutageCount,
  partitions: OutageCount,
) {
  input = feed_of(region_count, drawn.map(((to, sample)) => (to, sample.receipt())))
  expect_agreement(input, Faults { seed, loss, repeats, crashes, partitions })
}

test "crashes in the middle of a long stream lose no receipt" {
  expect_agreement(distinct_receipts(400), Faults {
    seed: each(0..10),
    loss: 30,
    repeats: 30,
    crashes: 15,
    partitions: 10,
  })
}

test "a region that's cut off saves its own receipts, and the others only get them afterward" {
  input = feed_of(2, [(0, samples.receipt(1, 1, 1, :delivered))])

  // So many partitions leave no gap between them.
  ran = expect_agreement(input, Faults {
    seed: 1,
    loss: 0,
    repeats: 0,
    crashes: 0,
    partitions: 500,
  })

  healed = ran.outages.map(outage => outage.end).max() else panic("there are outages")
  expect ran.changes.size == 2 and ran.changes[0].time < healed <= ran.changes[1].time
}

test "receipts get through a network that loses nearly everything" {
  expect_agreement(distinct_receipts(3), Faults {
    seed: 1,
    loss: 99,
    repeats: 100,
    crashes: 1,
    partitions: 1,
  })
}

test "a seed repeats its run, and another gives other histories" {
  faults = Faults { seed: 1, loss: 20, repeats: 10, crashes: 2, partitions: 1 }
  first = expect_agreement(distinct_receipts(9), faults)
  expect expect_agreement(distinct_receipts(9), faults) == first
  expect expect_agreement(distinct_receipts(9), Faults { ..faults, seed: 2 }).changes
    != first.changes
}
