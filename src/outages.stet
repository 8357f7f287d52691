// When regions crash, and when they're cut off from the others. Time is in milliseconds.
import random
import ./feed { RegionId }

const shortest = 20
const longest = 600

pub type Kind = crash | partition

// It lasts from `start` until just before `end`. Outages may overlap.
pub data Outage { kind: Kind, region: RegionId, start: Int, end: Int }

// Returns outages of these kinds, by their starts, which are all before `horizon`.
pub fn plan(edit rng: random.Rng, kinds: [Kind], region_count: Size, horizon: Int) -> List<Outage> {
  var planned = List<Outage>()
  for kind in kinds {
    start = rng.below(horizon)
    end = start + rng.between(shortest, longest)
    planned.push(Outage { kind, region: rng.below(region_count), start, end })
  }

  planned.sort_by_int(outage => outage.start)
  planned
}

// Follows a plan as time passes.
pub type Schedule {
  pub readonly planned: List<Outage>,
  started: Size = 0,
  down_until: List<Int>,
  cut_off_until: List<Int>,
}

pub fn Schedule.new(take planned: List<Outage>, region_count: Size) -> Schedule {
  never_yet = List.filled(region_count, 0)
  Schedule { planned, down_until: never_yet, cut_off_until: never_yet }
}

// Starts an outage that's due, and returns it.
pub fn Schedule.start_next(edit self, now: Int) -> Outage? {
  outage = try @planned.get(@started)
  if outage.start > now { return none }
  @started += 1
  edit until = match outage.kind {
    :crash => @down_until[outage.region]
    :partition => @cut_off_until[outage.region]
  }

  until = max(until, outage.end)
  outage
}

pub fn Schedule.is_down(self, region: RegionId, now: Int) -> Bool { now < @down_until[region] }

// True if a packet from one region can reach another just now.
pub fn Schedule.can_reach(self, from: RegionId, to: RegionId, now: Int) -> Bool {
  not @is_down(to, now) and now >= @cut_off_until[from] and now >= @cut_off_until[to]
}

pub fn Schedule.is_over(self, now: Int) -> Bool {
  @started == @planned.size
    and @down_until.all(end => end <= now)
    and @cut_off_until.all(end => end <= now)
}
