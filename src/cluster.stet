// Runs the regions and the carriers on the simulated network, until nobody has more to send.
import cli
import random
import ./agreement
import ./carriers { Carriers, Notice, receipt_interval }
import ./definition { Outcome }
import ./entries { Closing }
import ./feed { RegionId }
import ./job { Job }
import ./ledger { Ledger, Slot }
import ./network { LossPercent, Network, Percent, Traffic }
import ./outages { Kind, Outage, Schedule }
import ./outcome
import ./ranking { Status }
import ./region { Ack, Batch, Region }
import ./timeliness
import ./verdicts { Verdicts }

// In milliseconds.
const save_interval = 20
const offer_interval = 100

// Outages can start until this long after the last receipt is sent, while it's still spreading.
const spreading_time = 300

pub data Faults {
  seed: Int = 1,           // the same seed repeats a run
  loss: LossPercent = 20,  // lose N percent of the packets
  repeats: Percent = 10,   // deliver N percent of the rest twice
  crashes: u16 = 2,        // crash a region N times
  partitions: u16 = 1,     // cut a region off from the others N times
}

Faults is cli.Cli

// A slot's new status in one region, and the message's outcome there just afterward.
pub data Change { time: Int, region: RegionId, slot: Slot, status: Status, outcome: Outcome }

pub data Run {
  job: Job,
  ledgers: List<Ledger>,     // by region
  verdicts: List<Verdicts>,  // by region
  changes: List<Change>,
  outages: List<Outage>,
  traffic: Traffic,
  duration: Int,
}

type Packet = batch(to: RegionId, Batch) | ack(from: RegionId, Ack)

type Cluster {
  job: read Job,
  regions: List<Region>,
  carriers: Carriers,
  network: Network<Packet>,
  schedule: Schedule,
  now: Int = 0,
  changes: List<Change> = [],
  verdicts: List<Verdicts>,
}
  claim @regions.size == @job.regions.size and identical(@carriers.job, @job)
  claim agreement.are_sound(@job.order(), @job.arrivals, @regions)
  claim timeliness.are_timely(@job, @regions)
  claim every packet: Packet {
    if @network.carries(packet) { packet.is_sound(@job, @regions) }
  }

  // Once a carrier has stopped sending a receipt or a closing, its region holds it, whatever
  // happens afterward.
  claim every notice: Notice {
    if @carriers.is_done_with(notice) { is_held(@job, @regions, notice) }
  }

  // A region calls final just what it has a verdict on, and no step takes a verdict back.
  claim @verdicts.size == @regions.size
  claim if @job.wants_finality {
    every id, own in @regions { verdicts.are_up_to_date(@job, own, @verdicts[id]) }
  }

  claim every method {
    @verdicts.size == old @verdicts.size
      and every id in 0..@verdicts.size { verdicts.are_kept((old @verdicts)[id], @verdicts[id]) }
  }

spec fn is_held(job: Job, regions: [Region], notice: Notice) -> Bool {
  match notice {
    :receipt(index) => index < job.arrivals.size
      and agreement.is_true_ack(
        job.arrivals,
        regions,
        job.arrivals[index].region,
        :to_carrier(index),
      )
    :closing(closing) =>
      agreement.is_true_ack(job.arrivals, regions, closing.region, :of_closing(closing.message))
  }
}

spec fn Packet.is_sound(self, job: Job, regions: [Region]) -> Bool {
  match self {
    :batch(to, batch) => agreement.is_sound_batch(job.arrivals, regions, to, batch)
      and timeliness.is_timely_batch(job, regions, to, batch)
    :ack(from, ack) => agreement.is_true_ack(job.arrivals, regions, from, ack)
  }
}

fn Packet.of(job: Job, take notice: Notice) -> Packet {
  match take notice {
    :receipt(index) => {
      arrival = job.arrivals[index]
      :batch(arrival.region, Batch {
        entries: [:receipt(arrival.receipt)],
        ack: :to_carrier(index),
      })
    }
    :closing(closing) => {
      ack = Ack.of_closing(closing.message)
      :batch(closing.region, Batch { entries: [:closing(closing)], ack })
    }
  }
}

fn Cluster.send_notice(edit self, take notice: Notice) {
  proved require @carriers.may_send(notice)

  // The carriers are done with the receipts that a closing speaks for, so its region holds them.
  prove every index, arrival in @job.arrivals {
    if notice
        == :closing(Closing { region: arrival.region, message: arrival.receipt.slot.message }) {
      @carriers.is_done_with(:receipt(index)) and is_held(@job, @regions, :receipt(index))
    }
  }

  @network.send(@now, Packet.of(@job, notice))
}

fn Cluster.run_carriers(edit self) {
  while @carriers.next_to_send(@now) is some(notice) { @send_notice(notice) }
}

fn Cluster.acknowledge(edit self, notice: Notice) {
  proved require is_held(@job, @regions, notice)

  @carriers.acknowledge(notice)

  // That may have made a closing due, which doesn't wait for the next tick.
  @run_carriers()
}

// A partition only separates regions. Each region's carriers can still reach it.
fn Cluster.can_arrive(self, packet: Packet) -> Bool {
  match packet {
    :batch(to, Batch { ack: :to_carrier(_) | :of_closing(_), .. }) =>
      not @schedule.is_down(to, @now)
    :batch(to, Batch { ack: :to_peer(from, _), .. }) => @schedule.can_reach(from, to, @now)
    :ack(_, :to_carrier(_) | :of_closing(_)) => true
    :ack(from, :to_peer(to, _)) => @schedule.can_reach(from, to, @now)
  }
}

fn Cluster.receive(edit self, to: RegionId, take batch: Batch) {
  proved require agreement.is_sound_batch(@job.arrivals, @regions, to, batch)
  proved require timeliness.is_timely_batch(@job, @regions, to, batch)

  spec before = @regions
  @regions[to].receive(batch)
  proof agreement.vouching_lasts(@job.arrivals, before, @regions)
  proof timeliness.backing_lasts(@job, before, @regions)
}

fn Cluster.confirm(edit self, to: RegionId, from: RegionId, journal_end: Size) {
  proved require agreement.is_true_ack(@job.arrivals, @regions, from, :to_peer(to, journal_end))

  @regions[to].confirm(from, journal_end)
}

fn Cluster.crash(edit self, id: RegionId) {
  spec before = @regions
  @regions[id].crash()
  proof timeliness.backing_lasts(@job, before, @regions)
  proof verdicts.are_up_to_date_after_a_crash(@job, before[id], @regions[id], @verdicts[id])
}

fn Cluster.deliver(edit self, take packet: Packet) {
  proved require packet.is_sound(@job, @regions)

  if not @can_arrive(packet) { return }
  match take packet {
    :batch(to, batch) => @receive(to, batch)
    :ack(_, :to_carrier(index)) => @acknowledge(:receipt(index))
    :ack(from, :of_closing(message)) => @acknowledge(:closing(Closing { region: from, message }))
    :ack(from, :to_peer(to, journal_end)) => @confirm(to, from, journal_end)
  }
}

fn Cluster.save(edit self, id: RegionId) {
  loop {
    spec before = @regions
    saved = @regions[id].save_next((receipt, merged) => {
      slot = receipt.slot
      status = merged.status(slot) else panic("a saved receipt has a status")
      derived = outcome.of(@job.policy.statuses, merged, slot.message)
      @changes.push(Change { time: @now, region: id, slot, status, outcome: derived })
    }) else return

    proof agreement.saving_is_sound(@job.order(), @job.arrivals, before, @regions, id, saved)
    proof agreement.vouching_lasts(@job.arrivals, before, @regions)
    proof timeliness.saving_is_timely(@job, before, @regions, id, saved)
    proof timeliness.backing_lasts(@job, before, @regions)
    if @job.wants_finality {
      spec earlier = @verdicts[id]
      verdicts.record(edit @verdicts[id], @job.policy, @regions[id], saved.added, @now)
      proof verdicts.are_up_to_date_after_saving(
        @job,
        before[id],
        @regions[id],
        saved,
        earlier,
        @verdicts[id],
      )
    }

    @network.send(@now, :ack(id, saved.ack))
  }
}

fn Cluster.offer(edit self, id: RegionId) {
  for peer in 0..@regions.size {
    batch = @regions[id].offer(peer) else continue
    proof agreement.offers_are_sound(@job.order(), @job.arrivals, @regions, id, peer)
    proof timeliness.offers_are_timely(@job, @regions, id, peer)
    @network.send(@now, :batch(peer, batch))
  }
}

// This asks only what the senders know. It doesn't look at whether the regions agree.
fn Cluster.is_quiet(self) -> Bool {
  @carriers.are_done() and @regions.all(each => each.is_passed_on()) and @schedule.is_over(@now)
}

fn Cluster.tick(edit self) {
  while @schedule.start_next(@now) is some(outage) {
    if outage.kind is :crash { @crash(outage.region) }
  }

  @run_carriers()
  while @network.next_due(@now) is some(packet) { @deliver(packet) }
  for id in 0..@regions.size {
    if @schedule.is_down(id, @now) { continue }
    if @now % save_interval == 0 { @save(id) }
    if @now % offer_interval == 0 { @offer(id) }
  }

  @now += 1
}

fn plan_outages(job: Job, faults: Faults) -> List<Outage> {
  var rng = random.stream(faults.seed, 1)
  kinds = List.filled(faults.crashes, Kind.crash) + List.filled(faults.partitions, Kind.partition)
  horizon = job.arrivals.size * receipt_interval + spreading_time
  outages.plan(edit rng, kinds, job.regions.size, horizon)
}

// If the job wants finality, the run also sends its closings, and records the verdicts.
pub fn run(take job: Job, faults: Faults) -> Run {
  claim identical(result.job, old job)

  // Whatever goes wrong, every region ends with the merge of all the receipts.
  claim result.ledgers.size == result.job.regions.size
  claim every held in result.ledgers { result.job.merges_to(held) }

  // And it ends by calling final just what a merge does, with the same outcomes.
  claim result.verdicts.size == result.job.regions.size
  claim if result.job.wants_finality {
    every called in result.verdicts { verdicts.match_merge(result.job, called) }
  }

  order = Frozen.of(copy job.order())
  count = job.regions.size
  var cluster = Cluster {
    job,
    regions: List.filled_by(count, id => Region.new(order, id, count)),
    carriers: Carriers(job),
    network: Network.new<Packet>(random.stream(faults.seed, 0), faults.loss, faults.repeats),
    schedule: Schedule.new(plan_outages(job, faults), count),
    verdicts: List.filled(count, Verdicts()),
  }

  while not cluster.is_quiet() { cluster.tick() }

  proof agreement.quiet_regions_agree(job.order(), job.arrivals, cluster.regions)
  prove every message in job.closed, id in 0..count {
    is_held(job, cluster.regions, :closing(Closing { region: id, message }))
  }

  prove every id in 0..count {
    if job.wants_finality { verdicts.match_merge(job, cluster.verdicts[id]) }
  } by {
    verdicts.quiet_regions_match(job, cluster.regions, id, cluster.verdicts[id])
  }

  Run {
    ledgers: cluster.regions.map(each => each.merged),
    verdicts: cluster.verdicts,
    changes: cluster.changes,
    outages: cluster.schedule.planned,
    traffic: cluster.network.traffic,
    duration: cluster.now,
    job,
  }
}
