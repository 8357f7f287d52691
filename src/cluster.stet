// Runs the regions and the carriers on the simulated network, until nobody has more to send.
import cli
import random
import ./agreement
import ./closings { Closings }
import ./definition { Definition, Outcome }
import ./entries { Closing }
import ./feed { Arrival, Feed, RegionId }
import ./finality { Policy }
import ./ledger { Ledger, Message, Number, Slot }
import ./network { LossPercent, Network, Percent, Traffic }
import ./outages { Kind, Outage, Schedule }
import ./outcome
import ./ranking { Status }
import ./region { Ack, Batch, Region }
import ./timeliness { Given }
import ./verdicts { Verdicts }

// In milliseconds. Carriers send their receipts one after another, in the file's order.
const receipt_interval = 10
const save_interval = 20
const offer_interval = 100
const retry_interval = 200

// Outages can start until this long after the last receipt is sent, while it's still spreading.
const spreading_time = 300

pub data Faults {
  seed: Int = 1,           // the same seed repeats a run
  loss: LossPercent = 20,  // lose N percent of the packets
  repeats: Percent = 10,   // deliver N percent of the rest twice
  crashes: u16 = 2,        // crash a region N times
  partitions: u16 = 1,     // cut a region off from the others N times
}

Faults is cli.Cli

// A slot's new status in one region, and the message's outcome there just afterward.
pub data Change { time: Int, region: RegionId, slot: Slot, status: Status, outcome: Outcome }

pub data Run {
  ledgers: List<Ledger>,     // by region
  verdicts: List<Verdicts>,  // by region
  changes: List<Change>,
  outages: List<Outage>,
  traffic: Traffic,
  duration: Int,
}

type Packet = batch(to: RegionId, Batch) | ack(from: RegionId, Ack)

data Retry<T> { due: Int, item: T }

type Cluster {
  regions: List<Region>,
  network: Network<Packet>,
  schedule: Schedule,
  now: Int = 0,
  changes: List<Change> = [],
  wants_verdicts: Bool,
  verdicts: List<Verdicts>,

  // The carriers' side. Each receipt or closing is sent again until its region acknowledges it.
  next_arrival: Size = 0,
  unacknowledged: Set<Size> = Set(),
  retries: Deque<Retry<Size>> = Deque(),
  closings: Closings,
  closing_retries: Deque<Retry<Closing>> = Deque(),

  // What the run was given, for the claims to refer to.
  given: ProofOnly<Given>,
}
  claim every arrival in @given.arrivals { arrival.region < @regions.size }
  claim @given.is_within_limit()
  claim agreement.are_sound(@given.policy.statuses.order, @given.arrivals, @regions)
  claim @given.are_timely(@regions)
  claim every packet: Packet {
    if @network.carries(packet) { packet.is_sound(@given, @regions) }
  }

  claim @closings.is_for(@given.arrivals, @given.closed)
  claim every retry in @closing_retries.items() { may_close(@given, @regions, retry.item) }

  // Once a carrier has stopped sending a closing, its region holds it.
  claim every message in @given.closed {
    every region in 0..@regions.size {
      closing = Closing { region, message }
      @closings.unacknowledged.has(closing) or @regions[region].holds(:closing(closing))
    }
  }

  // Once a carrier has stopped sending a receipt, its region holds it, whatever happens afterward.
  claim every index in 0..@next_arrival {
    index < @given.arrivals.size
      and (@unacknowledged.has(index)
        or agreement.is_true_ack(
          @given.arrivals,
          @regions,
          @given.arrivals[index].region,
          :to_carrier(index),
        ))
  }

  // A region calls final just what it has a verdict on, and no step takes a verdict back.
  claim @verdicts.size == @regions.size
  claim if @wants_verdicts {
    every id, own in @regions { verdicts.are_up_to_date(@given, own, @verdicts[id]) }
  }

  claim every method {
    @verdicts.size == old @verdicts.size
      and every id in 0..@verdicts.size { verdicts.are_kept((old @verdicts)[id], @verdicts[id]) }
  }

spec fn may_close(given: Given, regions: [Region], closing: Closing) -> Bool {
  closing.region < regions.size and given.backs(regions[closing.region].merged, closing)
}

spec fn Packet.is_sound(self, given: Given, regions: [Region]) -> Bool {
  match self {
    :batch(to, batch) => agreement.is_sound_batch(given.arrivals, regions, to, batch)
      and given.is_timely_batch(regions, to, batch)
    :ack(from, ack) => agreement.is_true_ack(given.arrivals, regions, from, ack)
  }
}

fn Cluster.send_receipt(edit self, input: Feed, index: Size) {
  proved require input.arrivals == @given.arrivals

  arrival = input.arrivals[index]
  batch = Batch { entries: [:receipt(arrival.receipt)], ack: :to_carrier(index) }
  @network.send(@now, :batch(arrival.region, batch))
  @retries.push_back(Retry { due: @now + retry_interval, item: index })
}

fn Cluster.send_closing(edit self, take closing: Closing) {
  proved require may_close(@given, @regions, closing)

  batch = Batch { entries: [:closing(closing)], ack: :of_closing(closing.message) }
  @network.send(@now, :batch(closing.region, batch))
  @closing_retries.push_back(Retry { due: @now + retry_interval, item: closing })
}

fn Cluster.close_if_due(edit self, input: Feed, id: RegionId, message: Message) {
  proved require input.arrivals == @given.arrivals and id < @regions.size

  if @closings.is_due(id, message, input.arrivals, @next_arrival, @unacknowledged) {
    @send_closing(Closing { region: id, message })
  }
}

fn Cluster.close_wherever_due(edit self, input: Feed, message: Message) {
  proved require input.arrivals == @given.arrivals

  for id in 0..@regions.size { @close_if_due(input, id, message) }
}

fn Cluster.run_carriers(edit self, input: Feed) {
  proved require input.arrivals == @given.arrivals

  if @now % receipt_interval == 0 and @next_arrival < input.arrivals.size {
    @unacknowledged.add(@next_arrival)
    @send_receipt(input, @next_arrival)
    message = input.arrivals[@next_arrival].receipt.slot.message
    @next_arrival += 1
    @close_wherever_due(input, message)
  }

  while @retries.first() is some(retry) and retry.due <= @now {
    index = retry.item
    _ = @retries.pop_front()
    if @unacknowledged.has(index) { @send_receipt(input, index) }
  }

  while @closing_retries.first() is some(retry) and retry.due <= @now {
    closing = retry.item
    _ = @closing_retries.pop_front()
    if @closings.unacknowledged.has(closing) { @send_closing(closing) }
  }
}

fn Cluster.acknowledge(edit self, input: Feed, index: Size) {
  proved require input.arrivals == @given.arrivals and index < @given.arrivals.size
  proved require agreement.is_true_ack(
    @given.arrivals,
    @regions,
    @given.arrivals[index].region,
    :to_carrier(index),
  )

  // A repeated acknowledgment mustn't start a closing again.
  if not @unacknowledged.swap_remove(index) { return }
  arrival = input.arrivals[index]
  @close_if_due(input, arrival.region, arrival.receipt.slot.message)
}

// A partition only separates regions. Each region's carriers can still reach it.
fn Cluster.can_arrive(self, packet: Packet) -> Bool {
  match packet {
    :batch(to, Batch { ack: :to_carrier(_) | :of_closing(_), .. }) =>
      not @schedule.is_down(to, @now)
    :batch(to, Batch { ack: :to_peer(from, _), .. }) => @schedule.can_reach(from, to, @now)
    :ack(_, :to_carrier(_) | :of_closing(_)) => true
    :ack(from, :to_peer(to, _)) => @schedule.can_reach(from, to, @now)
  }
}

fn Cluster.receive(edit self, to: RegionId, take batch: Batch) {
  proved require agreement.is_sound_batch(@given.arrivals, @regions, to, batch)
  proved require @given.is_timely_batch(@regions, to, batch)

  spec before = @regions
  @regions[to].receive(batch)
  proof agreement.vouching_lasts(@given.arrivals, before, @regions)
  proof timeliness.backing_lasts(@given, before, @regions)
}

fn Cluster.confirm(edit self, to: RegionId, from: RegionId, journal_end: Size) {
  proved require agreement.is_true_ack(@given.arrivals, @regions, from, :to_peer(to, journal_end))

  @regions[to].confirm(from, journal_end)
}

fn Cluster.crash(edit self, id: RegionId) {
  spec before = @regions
  @regions[id].crash()
  proof timeliness.backing_lasts(@given, before, @regions)
  proof verdicts.are_up_to_date_after_a_crash(@given, before[id], @regions[id], @verdicts[id])
}

fn Cluster.deliver(edit self, input: Feed, take packet: Packet) {
  proved require input.arrivals == @given.arrivals and packet.is_sound(@given, @regions)

  if not @can_arrive(packet) { return }
  match take packet {
    :batch(to, batch) => @receive(to, batch)
    :ack(_, :to_carrier(index)) => @acknowledge(input, index)
    :ack(from, :of_closing(message)) => @closings.acknowledge(Closing { region: from, message })
    :ack(from, :to_peer(to, journal_end)) => @confirm(to, from, journal_end)
  }
}

fn Cluster.save(edit self, policy: Policy, id: RegionId) {
  proved require identical(policy, @given.policy)

  loop {
    spec before = @regions
    journal_size = @regions[id].journal.size
    saved = @regions[id].save_next((receipt, merged) => {
      slot = receipt.slot
      status = merged.status(slot) else panic("a saved receipt has a status")
      derived = outcome.of(policy.statuses, merged, slot.message)
      @changes.push(Change { time: @now, region: id, slot, status, outcome: derived })
    }) else return

    proof agreement.saving_is_sound(
      @given.policy.statuses.order, @given.arrivals, before, @regions, id, saved,
    )
    proof agreement.vouching_lasts(@given.arrivals, before, @regions)
    proof timeliness.saving_is_timely(@given, before, @regions, id, saved)
    proof timeliness.backing_lasts(@given, before, @regions)
    if @wants_verdicts {
      spec earlier = @verdicts[id]
      own = @regions[id]
      added = own.journal[journal_size..]
      verdicts.record(edit @verdicts[id], policy, own, saved.entries, added, @now)
      proof verdicts.are_up_to_date_after_saving(
        @given,
        before[id],
        @regions[id],
        saved,
        earlier,
        @verdicts[id],
      )
    }

    @network.send(@now, :ack(id, saved.ack))
  }
}

fn Cluster.offer(edit self, id: RegionId) {
  for peer in 0..@regions.size {
    batch = @regions[id].offer(peer) else continue
    proof agreement.offers_are_sound(
      @given.policy.statuses.order, @given.arrivals, @regions, id, peer,
    )
    proof timeliness.offers_are_timely(@given, @regions, id, peer)
    @network.send(@now, :batch(peer, batch))
  }
}

// This asks only what the senders know. It doesn't look at whether the regions agree.
fn Cluster.is_quiet(self, input: Feed) -> Bool {
  @next_arrival == input.arrivals.size
    and @unacknowledged.is_empty()
    and @closings.unacknowledged.is_empty()
    and @regions.all(each => each.is_passed_on())
    and @schedule.is_over(@now)
}

fn Cluster.tick(edit self, policy: Policy, input: Feed) {
  proved require identical(policy, @given.policy) and input.arrivals == @given.arrivals

  while @schedule.start_next(@now) is some(outage) {
    if outage.kind is :crash { @crash(outage.region) }
  }

  @run_carriers(input)
  while @network.next_due(@now) is some(packet) { @deliver(input, packet) }
  for id in 0..@regions.size {
    if @schedule.is_down(id, @now) { continue }
    if @now % save_interval == 0 { @save(policy, id) }
    if @now % offer_interval == 0 { @offer(id) }
  }

  @now += 1
}

fn plan_outages(input: Feed, faults: Faults) -> List<Outage> {
  var rng = random.stream(faults.seed, 1)
  kinds = List.filled(faults.crashes, Kind.crash) + List.filled(faults.partitions, Kind.partition)
  horizon = input.arrivals.size * receipt_interval + spreading_time
  outages.plan(edit rng, kinds, input.regions.all.size, horizon)
}

// If it's told which messages are closed, it also sends their closings, and records the verdicts.
pub fn run(statuses: Definition, input: Feed, faults: Faults, closed: Set<Message>? = none) -> Run {
  require every arrival in input.arrivals { arrival.region < input.regions.all.size }
  proved require every arrival in input.arrivals {
    arrival.receipt.slot.is_within(input.max_attempts)
  }

  // Whatever goes wrong, every region ends with the merge of all the receipts.
  claim result.ledgers.size == input.regions.all.size
  claim every held in result.ledgers {
    held.is_merge_of(statuses.order, input.arrivals.map(arrival => arrival.receipt))
  }

  // And it ends by calling final just what a merge does, with the same outcomes.
  claim result.verdicts.size == input.regions.all.size
  claim if closed is some(all) {
    every called in result.verdicts {
      verdicts.match_merge(
        Given {
          policy: Policy { statuses, max_attempts: input.max_attempts },
          arrivals: input.arrivals,
          closed: all,
        },
        called,
      )
    }
  }

  policy = Policy { statuses, max_attempts: input.max_attempts }
  order = Frozen.of(statuses.order)
  count = input.regions.all.size
  to_close = closed else Set()
  var cluster = Cluster {
    regions: List.filled_by(count, id => Region.new(order, id, count)),
    network: Network.new<Packet>(random.stream(faults.seed, 0), faults.loss, faults.repeats),
    schedule: Schedule.new(plan_outages(input, faults), count),
    wants_verdicts: closed is not none,
    verdicts: List.filled(count, Verdicts()),
    closings: Closings.new(input, to_close),
    given: proof_only(Given { policy, arrivals: input.arrivals, closed: to_close }),
  }

  // A message with no receipts has nothing to wait for.
  for message in to_close { cluster.close_wherever_due(input, message) }
  while not cluster.is_quiet(input) { cluster.tick(policy, input) }

  proof agreement.quiet_regions_agree(statuses.order, input.arrivals, cluster.regions)
  prove every id in 0..count {
    if cluster.wants_verdicts { verdicts.match_merge(cluster.given, cluster.verdicts[id]) }
  } by {
    verdicts.quiet_regions_match(cluster.given, cluster.regions, id, cluster.verdicts[id])
  }

  Run {
    ledgers: cluster.regions.map(each => each.merged),
    verdicts: cluster.verdicts,
    changes: cluster.changes,
    outages: cluster.schedule.planned,
    traffic: cluster.network.traffic,
    duration: cluster.now,
  }
}
