// What a sender has sent, and keeps sending until it's acknowledged. Time is in milliseconds.

pub const retry_interval = 200

data Retry<T> { due: Int, item: T }

pub type Outbox<T: Key + Copy> { pub readonly unacknowledged: Set<T>, retries: Deque<Retry<T>> }

pub fn Outbox.new<T: Key + Copy>() -> Outbox<T> {
  Outbox { unacknowledged: Set(), retries: Deque() }
}

// Notes that the item is being sent for the first time.
pub fn Outbox.add(edit self, now: Int, take item: T) {
  from item

  @unacknowledged.add(item)
  @retries.push_back(Retry { due: now + retry_interval, item })
}

// Returns an item that's to be sent again now, earliest first.
pub fn Outbox.next_retry(edit self, now: Int) -> T? {
  claim if result is some(item) { @unacknowledged.has(item) }

  while @retries.first() is some(first) and first.due <= now {
    retry = try @retries.pop_front()
    if @unacknowledged.has(retry.item) {
      @retries.push_back(Retry { due: now + retry_interval, item: retry.item })
      return retry.item
    }
  }

  none
}

// Returns false for a repeated acknowledgment.
pub fn Outbox.acknowledge(edit self, item: T) -> ignorable Bool {
  @unacknowledged.swap_remove(item)
}
