// The carriers' record of the closed messages, which says when each closing may be sent.
import ./entries { Closing }
import ./feed { Arrival, RegionId }
import ./job { Job }
import ./ledger { Message }

pub type Closings {
  // For each closed message, the positions of its receipts in the file.
  pub readonly positions: Map<Message, List<Size>>,

  // This includes those that aren't due yet.
  pub readonly unacknowledged: Set<Closing>,
}

// True if each message's list has the positions of its receipts before `end`, and no others.
spec fn are_positions(positions: Map<Message, List<Size>>, arrivals: [Arrival], end: Int) -> Bool {
  end <= arrivals.size and every message: Message, index: Size {
    if positions.get(message) is some(own) {
      own.has(index) == (index < end and arrivals[index].receipt.slot.message == message)
    }
  }
}

pub spec fn Closings.is_for(self, arrivals: [Arrival], closed: Set<Message>) -> Bool {
  are_positions(@positions, arrivals, arrivals.size)
    and every message: Message { @positions.has(message) == closed.has(message) }
}

fn positions_of(arrivals: [Arrival], closed: Set<Message>) -> Map<Message, List<Size>> {
  claim are_positions(result, arrivals, arrivals.size)
  claim every message: Message { result.has(message) == closed.has(message) }

  var positions = Map<Message, List<Size>>()
  for message in closed { positions[message] = [] }
  for index, arrival in arrivals {
    invariant are_positions(positions, arrivals, index)

    if edit positions.get(arrival.receipt.slot.message) is some(own) { own.push(index) }
  }

  positions
}

fn every_closing(closed: Set<Message>, region_count: Size) -> Set<Closing> {
  claim every message in closed {
    every region in 0..region_count { result.has(Closing { region, message }) }
  }

  var all = Set<Closing>()
  for message in closed {
    for region in 0..region_count { all.put(Closing { region, message }) }
  }

  all
}

pub fn Closings.new(job: Job) -> Closings {
  claim result.is_for(job.arrivals, job.closed)

  Closings {
    positions: positions_of(job.arrivals, job.closed),
    unacknowledged: every_closing(job.closed, job.regions.size),
  }
}

// True if the message is closed, all of its receipts have been sent, and the region has
// acknowledged all of its own. The first `sent` arrivals have been sent, and `waiting` has those of
// them that aren't acknowledged.
pub fn Closings.is_due(
  self,
  region: RegionId,
  message: Message,
  arrivals: [Arrival],
  sent: Size,
  waiting: Set<Size>,
) -> Bool {
  claim if are_positions(@positions, arrivals, arrivals.size) {
    result
      == (@positions.has(message) and every index, arrival in arrivals {
        if arrival.receipt.slot.message == message {
          index < sent and not (arrival.region == region and waiting.has(index))
        }
      })
  }

  own = @positions.get(message) else return false

  // The latest are the likeliest to hold it up, so a message with many receipts is seldom scanned.
  for index in reverse own {
    if index >= sent or (arrivals[index].region == region and waiting.has(index)) { return false }
  }

  true
}

pub fn Closings.acknowledge(edit self, closing: Closing) { @unacknowledged.swap_remove(closing) }
