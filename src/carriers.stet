// The rules that the carriers follow. They use no clock or network of their own.
//
// They send the receipts one after another, in the file's order, and each closing as soon as it's
// due. They send both kinds again until the region acknowledges them.
import ./entries { Closing }
import ./feed { Arrival, RegionId }
import ./job { Job }
import ./ledger { Message }
import ./outbox { Outbox }

// In milliseconds.
pub const receipt_interval = 10

// Something that a carrier sends. A receipt is known by its position in the file.
pub type Notice = receipt(index: Size) | closing(Closing)

pub type Carriers {
  pub readonly job: read Job,
  positions: Map<Message, List<Size>>,  // those of each closed message's receipts

  // These two say what's to be sent for the first time.
  next_receipt: Size = 0,
  next_closings: Deque<Closing> = Deque(),

  // These two have what's been sent and isn't acknowledged.
  receipts: Outbox<Size> = Outbox.new<Size>(),
  closings: Outbox<Closing> = Outbox.new<Closing>(),
}
  claim are_positions(@positions, @job.arrivals, @job.arrivals.size)
  claim every message: Message { @positions.has(message) == @job.closed.has(message) }
  claim @next_receipt <= @job.arrivals.size
  claim every index in @receipts.unacknowledged { index < @next_receipt }
  claim every closing: Closing {
    if @is_sending(closing) { @may_send(:closing(closing)) }
  }

// True if each message's list has the positions of its receipts before `end`, and no others.
spec fn are_positions(positions: Map<Message, List<Size>>, arrivals: [Arrival], end: Int) -> Bool {
  end <= arrivals.size and every message: Message, index: Size {
    if positions.get(message) is some(own) {
      own.has(index) == (index < end and arrivals[index].receipt.slot.message == message)
    }
  }
}

fn positions_of(arrivals: [Arrival], closed: Set<Message>) -> Map<Message, List<Size>> {
  claim are_positions(result, arrivals, arrivals.size)
  claim every message: Message { result.has(message) == closed.has(message) }

  var positions = Map<Message, List<Size>>()
  for message in closed { positions[message] = [] }
  for index, arrival in arrivals {
    invariant are_positions(positions, arrivals, index)

    if edit positions.get(arrival.receipt.slot.message) is some(own) { own.push(index) }
  }

  positions
}

spec fn Carriers.is_sending(self, closing: Closing) -> Bool {
  @next_closings.items().has(closing) or @closings.unacknowledged.has(closing)
}

// True if the message is closed, all of its receipts have been sent, and the region has
// acknowledged all of its own.
spec fn Carriers.closing_due(self, region: RegionId, message: Message) -> Bool {
  @job.closed.has(message) and every index, arrival in @job.arrivals {
    if arrival.receipt.slot.message == message {
      index < @next_receipt
        and not (arrival.region == region and @receipts.unacknowledged.has(index))
    }
  }
}

fn Carriers.is_closing_due(self, region: RegionId, message: Message) -> Bool {
  claim result == @closing_due(region, message)

  own = @positions.get(message) else return false

  // The latest are the likeliest to hold it up, so a message with many receipts is seldom scanned.
  for index in reverse own {
    if index >= @next_receipt { return false }
    if @job.arrivals[index].region == region and @receipts.unacknowledged.has(index) {
      return false
    }
  }

  true
}

pub spec fn Carriers.may_send(self, notice: Notice) -> Bool {
  match notice {
    :receipt(index) => index < @next_receipt
    :closing(closing) =>
      closing.region < @job.regions.size and @closing_due(closing.region, closing.message)
  }
}

// True if the notice's time has come, and the carriers are no longer sending it.
pub spec fn Carriers.is_done_with(self, notice: Notice) -> Bool {
  @may_send(notice) and match notice {
    :receipt(index) => not @receipts.unacknowledged.has(index)
    :closing(closing) => not @is_sending(closing)
  }
}

fn Carriers.close_if_due(edit self, region: RegionId, message: Message) {
  proved require region < @job.regions.size
  claim every closing: Closing {
    @is_sending(closing)
      == ((old self).is_sending(closing)
        or (closing == Closing { region, message } and @closing_due(region, message)))
  }

  if @is_closing_due(region, message) { @next_closings.push_back(Closing { region, message }) }
}

fn Carriers.close_wherever_due(edit self, message: Message) {
  claim every closing: Closing {
    @is_sending(closing)
      == ((old self).is_sending(closing)
        or (closing.message == message and @may_send(:closing(closing))))
  }

  if not @positions.has(message) { return }
  for region in 0..@job.regions.size {
    invariant every closing: Closing {
      @is_sending(closing)
        == ((old self).is_sending(closing)
          or (closing.message == message
            and closing.region < region
            and @may_send(:closing(closing))))
    }

    @close_if_due(region, message)
  }
}

pub fn Carriers.new(job: read Job) -> Carriers {
  claim identical(result.job, job)
  claim every notice: Notice { not result.is_done_with(notice) }

  var carriers = Carriers { job, positions: positions_of(job.arrivals, job.closed) }

  // A message with no receipts has nothing to wait for.
  for message in job.closed { carriers.close_wherever_due(message) }
  carriers
}

// Returns a notice that's to be sent now. Changing their order would change each seed's run.
pub fn Carriers.next_to_send(edit self, now: Int) -> Notice? {
  claim if result is some(notice) { @may_send(notice) }
  claim every notice: Notice {
    if @is_done_with(notice) { (old self).is_done_with(notice) }
  }

  if @next_closings.pop_front() is some(closing) {
    @closings.add(now, closing)
    return :closing(closing)
  }

  index = @next_receipt
  if index < @job.arrivals.size and index * receipt_interval <= now {
    @receipts.add(now, index)
    @next_receipt += 1
    @close_wherever_due(@job.arrivals[index].receipt.slot.message)
    return :receipt(index)
  }

  if @receipts.next_retry(now) is some(again) { return :receipt(again) }
  :closing(try @closings.next_retry(now))
}

pub fn Carriers.acknowledge(edit self, notice: Notice) {
  // Only its own acknowledgment makes the carriers stop sending a notice.
  claim every other: Notice {
    if @is_done_with(other) { (old self).is_done_with(other) or other == notice }
  }

  match notice {
    :closing(closing) => { @closings.acknowledge(closing) }
    :receipt(index) => {
      // A repeated acknowledgment mustn't start a closing again.
      if not @receipts.acknowledge(index) { return }
      arrival = @job.arrivals[index]
      @close_if_due(arrival.region, arrival.receipt.slot.message)
    }
  }
}

// True once every receipt and every closing has been acknowledged.
pub fn Carriers.are_done(self) -> Bool {
  claim if result {
    every index in 0..@job.arrivals.size { @is_done_with(:receipt(index)) }
  }

  claim if result {
    every message in @job.closed, region in 0..@job.regions.size {
      @is_done_with(:closing(Closing { region, message }))
    }
  }

  @next_receipt == @job.arrivals.size
    and @next_closings.is_empty()
    and @receipts.unacknowledged.is_empty()
    and @closings.unacknowledged.is_empty()
}
