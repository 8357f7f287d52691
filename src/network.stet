// A simulated network that loses, repeats and reorders packets. Time is in milliseconds.
import random

// Below 100, so that a sender who keeps trying gets through in the end.
pub type LossPercent = Int where 0 <= it <= 99
pub type Percent = Int where 0 <= it <= 100

const usual_delay = 60

// A few packets take much longer, so that they turn up after retries and restarts.
const straggler_percent = 5
const straggler_delay = 1000

pub data Traffic { sent: Int = 0, lost: Int = 0, repeated: Int = 0 }

type InFlight<P> { due: Int, serial: Int, packet: P }

fn comes_first<P>(a: InFlight<P>, b: InFlight<P>) -> Bool { (a.due, a.serial) < (b.due, b.serial) }

pub type Network<P> {
  rng: random.Rng,
  loss: LossPercent,
  repeats: Percent,
  in_flight: Heap<InFlight<P>>,
  pub readonly traffic: Traffic = Traffic {},
}

pub spec fn Network.carries(self, packet: P) -> Bool {
  any each in @in_flight.items() { identical(each.packet, packet) }
}

pub fn Network.new<P>(rng: random.Rng, loss: LossPercent, repeats: Percent) -> Network<P> {
  claim every packet: P { not result.carries(packet) }

  Network { rng, loss, repeats, in_flight: Heap() }
}

fn Network.happens(edit self, percent: Percent) -> Bool { @rng.below(100) < percent }

fn Network.launch(edit self, now: Int, take packet: P) {
  longest = if @happens(straggler_percent) { straggler_delay } else { usual_delay }
  due = now + @rng.between(1, longest)
  @in_flight.push(InFlight { due, serial: @traffic.sent, packet }, comes_first)
}

pub fn Network.send<P: Copy>(edit self, now: Int, take packet: P) {
  // The network never alters a packet, or makes one up.
  claim every other: P {
    if @carries(other) { (old self).carries(other) or identical(other, old packet) }
  }

  @traffic.sent += 1
  if @happens(@loss) {
    @traffic.lost += 1
    return
  }

  if @happens(@repeats) {
    @traffic.repeated += 1
    @launch(now, packet)
  }

  @launch(now, packet)
}

// Returns a packet that's due by now, earliest first.
pub fn Network.next_due(edit self, now: Int) -> P? {
  claim if result is some(packet) { (old self).carries(packet) }
  claim every packet: P {
    if @carries(packet) { (old self).carries(packet) }
  }

  if (try @in_flight.peek()).due > now { return none }
  first = try @in_flight.pop(comes_first)
  first.packet
}
