import ./cluster { Faults, Run }
import ./feed { Feed }
import ./ledger { Receipt }
import ./network { Percent }
import ./samples { Few, Loss, OutageCount, feed_of }
import ./sketches { Drawn, Sketch }

// When the region's history first shows an outcome that's final with no closing.
fn time_of_settling(ran: Run, id: Size, message: Message) -> Int? {
  var shown = Ledger.new()
  for change in ran.changes.filter(change => change.region == id) {
    shown.add(ran.job.order(), Receipt { slot: change.slot, status: change.status })
    if finality.final_outcome(ran.job.policy, shown, message, false) is not none {
      return change.time
    }
  }

  none
}

fn expect_true_verdicts(statuses: Definition, input: Feed, faults: Faults) -> ignorable Run {
  job = Job(statuses, input, wants_finality: true)
  closed = input.closed_messages()
  ran = cluster.run(job, faults)
  merged = Ledger.of(statuses.order, job.receipts())
  expect ran.verdicts.size == input.regions.all.size
  for id, called in ran.verdicts {
    for message in merged.messages.keys() + closed.keys() + called.keys() {
      expect called.get(message)?.outcome
        == finality.final_outcome(job.policy, merged, message, closed.has(message))
    }

    // What needs no closing is called at once. Otherwise the region has had its last change.
    for message, verdict in called {
      if time_of_settling(ran, id, message) is some(time) {
        expect verdict.time == time
      } else {
        own = ran.changes.filter(change => change.region == id and change.slot.message == message)
        expect own.all(change => change.time <= verdict.time)
      }
    }
  }

  ran
}

test "whatever goes wrong, each region calls final just what a merge does, and never too soon" (
  sketch: Sketch,
  region_count: Few,
  drawn: List<Drawn>,
  is_closed: [Bool; 3],
  seed: Int,
  loss: Loss,
  repeats: Percent,
  crashes: OutageCount,
  partitions: OutageCount,
) {
  model = sketch.usable()
  statuses = definition.parse(model.text)
  var input = feed_of(region_count, drawn.map(each => (each.region, each.receipt(model))))
  for parts in 1..=3 {
    if is_closed[parts - 1] { input.closed_ids.add(samples.message(parts).id) }
  }

  faults = Faults { seed, loss, repeats, crashes, partitions }
  ran = expect_true_verdicts(statuses, input, faults)

  // A limit changes nothing in the run but its verdicts.
  input.max_attempts = drawn.map(each => each.attempt).max()
  limited = expect_true_verdicts(statuses, input, faults)
  expect Run { ..limited, job: ran.job, verdicts: ran.verdicts } == ran
}

test "a region that hears of the last attempt first waits to hear of the earlier one" (seed: Int) {
  statuses = definition.parse("statuses: delivered failed\nfailed supersedes delivered")
  file = """
    regions: eu us
    eu m1 1/1 2 failed
    eu m2 1/2 2 failed
    us m1 1/1 1 delivered
    us m2 1/2 1 failed

    """
  input = feed.parse(statuses, file, max_attempts: 2)
  ran = expect_true_verdicts(statuses, input, Faults { seed, loss: 40, crashes: 4 })
  for called in ran.verdicts {
    expect called.keys() == [samples.message(2)] and called[samples.message(2)].outcome == :failed
  }
}

// Two closed messages, m1 delivered and m2 failed, whose receipts all go to the first region.
fn run_delivery_and_failure(faults: Faults) -> ignorable Run {
  statuses = definition.parse("statuses: failed delivered\ndelivered supersedes failed")
  file = "regions: eu us\neu m1 1/1 1 delivered\neu m2 1/2 1 failed\nclosed: m1 m2\n"
  expect_true_verdicts(statuses, feed.parse(statuses, file), faults)
}

test "an outage holds up a final failure, but not a lasting delivery" {
  // So many partitions leave no gap between them.
  faults = Faults { seed: 1, loss: 0, repeats: 0, crashes: 0, partitions: 500 }
  ran = run_delivery_and_failure(faults)
  healed = ran.outages.map(outage => outage.end).max() else panic("there are outages")
  eu = ran.verdicts[0]
  expect eu[samples.message(1)].time < healed <= eu[samples.message(2)].time
}

test "closings get through a network that loses nearly everything" {
  run_delivery_and_failure(Faults { seed: 1, loss: 99, repeats: 100, crashes: 1, partitions: 1 })
}
