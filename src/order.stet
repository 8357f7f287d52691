// The check that every pair of statuses has one combination, and the table of those combinations.
import ./ranking { Ranking, Status }

// A pair of statuses with no single least status that covers both.
pub data BadPair { first: Status, second: Status, reason: Reason }

pub type Reason =
  | uncovered               // No status covers both.
  | rivals(Status, Status)  // These cover both, and neither has a lower status that does.

pub spec fn covers_both(ranking: Ranking, status: Status, a: Status, b: Status) -> Bool {
  ranking.covers(status, a) and ranking.covers(status, b)
}

pub spec fn is_least_cover(ranking: Ranking, status: Status, a: Status, b: Status) -> Bool {
  covers_both(ranking, status, a, b) and every other in 0..ranking.count() {
    if covers_both(ranking, other, a, b) { ranking.covers(other, status) }
  }
}

pub spec fn has_least_cover(ranking: Ranking, a: Status, b: Status) -> Bool {
  any status in 0..ranking.count() { is_least_cover(ranking, status, a, b) }
}

// A ranking that has passed the check. Receipts can only be merged by one of these.
pub type Order { pub readonly ranking: Ranking, combined: List<List<Status>> }
  claim @combined.size == @ranking.count()
  claim every row in @combined { row.size == @combined.size }
  claim every a in 0..@combined.size, b in 0..@combined.size {
    is_least_cover(@ranking, @combined[a][b], a, b)
  }

pub fn Order.count(self) -> Size { @ranking.count() }

pub fn Order.covers(self, high: Status, low: Status) -> Bool { @ranking.covers(high, low) }

pub fn Order.combine(self, a: Status, b: Status) -> Status {
  require a < @count() and b < @count()
  claim result < @count() and is_least_cover(@ranking, result, a, b)

  @combined[a][b]
}

// True if the status covers `a` and `b`, and doesn't cover `avoided`.
fn is_candidate(ranking: Ranking, status: Status, a: Status, b: Status, avoided: Status?) -> Bool {
  ranking.covers(status, a)
    and ranking.covers(status, b)
    and not (avoided is some(other) and ranking.covers(status, other))
}

// Returns a candidate that has no other candidate below it, if there's any candidate at all.
fn lowest_candidate(ranking: Ranking, a: Status, b: Status, avoided: Status?) -> Status? {
  claim if result is some(found) {
    found < ranking.count() and is_candidate(ranking, found, a, b, avoided)
  }

  claim every other in 0..ranking.count() {
    if is_candidate(ranking, other, a, b, avoided) {
      result is some(found) and (other == found or not ranking.covers(found, other))
    }
  }

  var lowest: Status? = none
  for status in 0..ranking.count() {
    // One pass is enough: `lowest` only moves down, so no earlier candidate can end up below it.
    invariant every other in 0..status {
      if is_candidate(ranking, other, a, b, avoided) {
        lowest is some(found) and (other == found or not ranking.covers(found, other))
      }
    }

    if not is_candidate(ranking, status, a, b, avoided) { continue }
    if lowest is some(found) and not ranking.covers(found, status) { continue }
    lowest = status
  }

  lowest
}

fn least_cover(ranking: Ranking, a: Status, b: Status) -> Status {
  claim if succeeds {
    result < ranking.count() and is_least_cover(ranking, result, a, b)
  }

  claim if fails BadPair { first, second, .. } {
    first == a and second == b and not has_least_cover(ranking, a, b)
  }

  // Most pairs in a real definition are of this kind, and need no search.
  if ranking.covers(a, b) { return a }
  if ranking.covers(b, a) { return b }

  lowest = lowest_candidate(ranking, a, b, none)
    else fail BadPair { first: a, second: b, reason: :uncovered }
  if lowest_candidate(ranking, a, b, lowest) is some(rival) {
    fail BadPair { first: a, second: b, reason: :rivals(lowest, rival) }
  }

  lowest
}

// Checks every pair, and fails with the first that has no single least status covering both.
pub fn Order.of(take ranking: Ranking) -> Order {
  claim if succeeds { result.ranking == old ranking }
  claim if fails BadPair { first, second, .. } {
    first < (old ranking).count()
      and second < (old ranking).count()
      and not has_least_cover(old ranking, first, second)
  }

  count = ranking.count()
  var combined = List<List<Status>>()
  for a in 0..count {
    invariant combined.size == a and every row in combined { row.size == count }
    invariant every x in 0..a, y in 0..count { is_least_cover(ranking, combined[x][y], x, y) }

    var row = List<Status>()
    for b in 0..count { row.push(least_cover(ranking, a, b)) }

    combined.push(row)
  }

  Order { ranking, combined }
}

// Neither the order of statuses, nor their grouping, nor a repeat changes their combination.
pub proof fn combining_is_consistent(order: Order, a: Status, b: Status, c: Status) {
  require a < order.count() and b < order.count() and c < order.count()
  claim order.combine(a, a) == a
  claim order.combine(a, b) == order.combine(b, a)
  claim order.combine(order.combine(a, b), c) == order.combine(a, order.combine(b, c))
}
