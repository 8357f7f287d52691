// Runs the regions and the carriers on the simulated network, until nobody has more to send.
import cli
import random
import ./definition { Definition, Outcome }
import ./feed { Feed, RegionId }
import ./ledger { Ledger, Slot }
import ./network { LossPercent, Network, Percent, Traffic }
import ./outages { Kind, Outage, Schedule }
import ./outcome
import ./ranking { Status }
import ./region { Ack, Batch, Region }

// In milliseconds. Carriers send their receipts one after another, in the file's order.
const receipt_interval = 10
const save_interval = 20
const offer_interval = 100
const retry_interval = 200

// Outages can start until this long after the last receipt is sent, while it's still spreading.
const spreading_time = 300

pub data Faults {
  seed: Int = 1,           // the same seed repeats a run
  loss: LossPercent = 20,  // lose N percent of the packets
  repeats: Percent = 10,   // deliver N percent of the rest twice
  crashes: u16 = 2,        // crash a region N times
  partitions: u16 = 1,     // cut a region off from the others N times
}

Faults is cli.Cli

// A slot's new status in one region, and the message's outcome there just afterward.
pub data Change { time: Int, region: RegionId, slot: Slot, status: Status, outcome: Outcome }

pub data Run {
  ledgers: List<Ledger>,  // by region
  changes: List<Change>,
  outages: List<Outage>,
  traffic: Traffic,
  duration: Int,
}

type Packet = batch(to: RegionId, Batch) | ack(from: RegionId, Ack)

data Retry { due: Int, arrival: Size }

type Cluster {
  regions: List<Region>,
  network: Network<Packet>,
  schedule: Schedule,
  now: Int = 0,
  changes: List<Change> = [],

  // The carriers' side. Each receipt is sent again and again until its region acknowledges it.
  next_arrival: Size = 0,
  unacknowledged: Set<Size> = Set(),
  retries: Deque<Retry> = Deque(),
}

fn Cluster.send_receipt(edit self, input: Feed, index: Size) {
  arrival = input.arrivals[index]
  batch = Batch { receipts: [arrival.receipt], ack: :to_carrier(index) }
  @network.send(@now, :batch(arrival.region, batch))
  @retries.push_back(Retry { due: @now + retry_interval, arrival: index })
}

fn Cluster.run_carriers(edit self, input: Feed) {
  if @now % receipt_interval == 0 and @next_arrival < input.arrivals.size {
    @unacknowledged.add(@next_arrival)
    @send_receipt(input, @next_arrival)
    @next_arrival += 1
  }

  while @retries.first() is some(retry) and retry.due <= @now {
    index = retry.arrival
    _ = @retries.pop_front()
    if @unacknowledged.has(index) { @send_receipt(input, index) }
  }
}

// A partition only separates regions. Each region's carriers can still reach it.
fn Cluster.can_arrive(self, packet: Packet) -> Bool {
  match packet {
    :batch(to, Batch { ack: :to_carrier(_), .. }) => not @schedule.is_down(to, @now)
    :batch(to, Batch { ack: :to_peer(from, _), .. }) => @schedule.can_reach(from, to, @now)
    :ack(_, :to_carrier(_)) => true
    :ack(from, :to_peer(to, _)) => @schedule.can_reach(from, to, @now)
  }
}

fn Cluster.deliver(edit self, take packet: Packet) {
  if not @can_arrive(packet) { return }
  match take packet {
    :batch(to, batch) => @regions[to].receive(batch)
    :ack(_, :to_carrier(index)) => _ = @unacknowledged.swap_remove(index)
    :ack(from, :to_peer(to, journal_end)) => @regions[to].confirm(from, journal_end)
  }
}

fn Cluster.save(edit self, statuses: Definition, id: RegionId) {
  loop {
    ack = @regions[id].save_next((receipt, merged) => {
      slot = receipt.slot
      status = merged.status(slot) else panic("a saved receipt has a status")
      derived = outcome.of(statuses, merged, slot.message)
      @changes.push(Change { time: @now, region: id, slot, status, outcome: derived })
    }) else return

    @network.send(@now, :ack(id, ack))
  }
}

fn Cluster.offer(edit self, id: RegionId) {
  for peer in 0..@regions.size {
    if @regions[id].offer(peer) is some(batch) { @network.send(@now, :batch(peer, batch)) }
  }
}

// This asks only what the senders know. It doesn't look at whether the regions agree.
fn Cluster.is_quiet(self, input: Feed) -> Bool {
  @next_arrival == input.arrivals.size
    and @unacknowledged.is_empty()
    and @regions.all(each => each.is_passed_on())
    and @schedule.is_over(@now)
}

fn Cluster.tick(edit self, statuses: Definition, input: Feed) {
  while @schedule.start_next(@now) is some(outage) {
    if outage.kind is :crash { @regions[outage.region].crash() }
  }

  @run_carriers(input)
  while @network.next_due(@now) is some(packet) { @deliver(packet) }
  for id in 0..@regions.size {
    if @schedule.is_down(id, @now) { continue }
    if @now % save_interval == 0 { @save(statuses, id) }
    if @now % offer_interval == 0 { @offer(id) }
  }

  @now += 1
}

fn plan_outages(input: Feed, faults: Faults) -> List<Outage> {
  var rng = random.stream(faults.seed, 1)
  kinds = List.filled(faults.crashes, Kind.crash) + List.filled(faults.partitions, Kind.partition)
  horizon = input.arrivals.size * receipt_interval + spreading_time
  outages.plan(edit rng, kinds, input.regions.all.size, horizon)
}

pub fn run(statuses: Definition, input: Feed, faults: Faults) -> Run {
  order = Frozen.of(statuses.order)
  count = input.regions.all.size
  var cluster = Cluster {
    regions: List.filled_by(count, id => Region.new(order, id, count)),
    network: Network.new<Packet>(random.stream(faults.seed, 0), faults.loss, faults.repeats),
    schedule: Schedule.new(plan_outages(input, faults), count),
  }

  while not cluster.is_quiet(input) { cluster.tick(statuses, input) }

  Run {
    ledgers: cluster.regions.map(each => each.merged),
    changes: cluster.changes,
    outages: cluster.schedule.planned,
    traffic: cluster.network.traffic,
    duration: cluster.now,
  }
}
