import ./feed { Arrival }
import ./ledger { Receipt }
import ./samples { Few, Sample }

type RegionCount = Int where 1 <= it <= 4

// Higher losses only make a run longer. A plain test has the highest.
type Loss = Int where 0 <= it <= 80

fn feed_of(region_count: RegionCount, receipts: [(u8, Receipt)]) -> Feed {
  names = List.filled_by(region_count, id => "r{id}").join(" ")
  var input = feed.parse(samples.statuses(), "regions: {names}")
  for (to, receipt) in receipts {
    input.arrivals.push(Arrival { region: Int(to) % region_count, receipt })
  }

  input
}

// Replays the histories. In each region a slot's status only rises, a message is delivered just
// when all of its parts are, and the history ends where the ledger does.
fn expect_sound_histories(statuses: Definition, ran: Run) {
  for id, final in ran.ledgers {
    var shown = Map<Slot, Status>()
    for change in ran.changes.filter(change => change.region == id) {
      if shown.get(change.slot) is some(earlier) {
        expect earlier != change.status and statuses.order.covers(change.status, earlier)
      }

      shown[change.slot] = change.status
      message = change.slot.message
      arrived = shown.filter_map((slot, status) => {
        if slot.message == message and statuses.name(status) is "delivered" | "read" {
          slot.part
        } else {
          none
        }
      })

      expect (change.outcome == :delivered) == (Set.of(arrived).size == message.parts)
    }

    expect shown.size == final.messages.values().sum(parts => parts.values().sum(each => each.size))
    expect shown.all((slot, status) => final.status(slot) == status)
  }
}

fn expect_agreement(input: Feed, faults: Faults) -> ignorable Run {
  statuses = samples.statuses()
  ran = run(statuses, input, faults)
  expect ran.ledgers
    == List.filled(input.regions.all.size, Ledger.of(statuses.order, input.receipts()))
  expect_sound_histories(statuses, ran)
  ran
}

// Each receipt has a slot of its own, so that no other can hide its loss.
fn distinct_receipts(count: Size) -> Feed {
  feed_of(
    3,
    List.filled_by(count, at => (u8(at % 3), samples.receipt(2, at % 2 + 1, at + 1, :delivered))),
  )
}

test "whatever goes wrong, every region ends with the merge of all the receipts" (
  region_count: RegionCount,
  drawn: List<(u8, Sample)>,
  seed: Int,
  loss: Loss,
  repeats: Percent,
) {
  input = feed_of(region_count, drawn.map(((to, sample)) => (to, sample.receipt())))
  expect_agreement(input, Faults { seed, loss, repeats })
}

test "receipts get through a network that loses nearly everything" {
  expect_agreement(distinct_receipts(3), Faults { seed: 1, loss: 99, repeats: 100 })
}

test "a seed repeats its run, and another gives other histories" {
  faults = Faults { seed: 1, loss: 20, repeats: 10 }
  first = expect_agreement(distinct_receipts(9), faults)
  expect expect_agreement(distinct_receipts(9), faults) == first
  expect expect_agreement(distinct_receipts(9), Faults { ..faults, seed: 2 }).changes
    != first.changes
}
