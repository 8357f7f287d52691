// The check that every pair of statuses has one combination, and the table of those combinations.
import ./ranking { Ranking, Status }

// A pair of statuses with no single least status that covers both.
pub data BadPair { first: Status, second: Status, reason: Reason }

pub type Reason =
  | uncovered               // No status covers both.
  | rivals(Status, Status)  // These cover both, and neither has a lower status that does.

pub spec fn covers_both(ranking: Ranking, status: Status, a: Status, b: Status) -> Bool {
  ranking.covers(status, a) and ranking.covers(status, b)
}

pub spec fn is_least_cover(ranking: Ranking, status: Status, a: Status, b: Status) -> Bool {
  covers_both(ranking, status, a, b) and every other in 0..ranking.count() {
    if covers_both(ranking, other, a, b) { ranking.covers(other, status) }
  }
}

pub spec fn has_least_cover(ranking: Ranking, a: Status, b: Status) -> Bool {
  any status in 0..ranking.count() { is_least_cover(ranking, status, a, b) }
}

// True if the status covers both, and no status below it does.
pub spec fn is_lowest_cover(ranking: Ranking, status: Status, a: Status, b: Status) -> Bool {
  covers_both(ranking, status, a, b) and every other in 0..ranking.count() {
    if covers_both(ranking, other, a, b) and ranking.covers(status, other) { other == status }
  }
}

// True if the pair has no least cover, and the reason that it gives is so.
pub spec fn BadPair.is_true_of(self, ranking: Ranking) -> Bool {
  not has_least_cover(ranking, @first, @second) and match @reason {
    :uncovered => every status in 0..ranking.count() {
      not covers_both(ranking, status, @first, @second)
    }
    :rivals(one, other) => one != other
      and is_lowest_cover(ranking, one, @first, @second)
      and is_lowest_cover(ranking, other, @first, @second)
  }
}

// True if every pair that comes before this one, in the order of declaration, has a least cover.
pub spec fn are_earlier_pairs_good(ranking: Ranking, first: Status, second: Status) -> Bool {
  (every a in 0..first, b in 0..ranking.count() { has_least_cover(ranking, a, b) })
    and every b in 0..second { has_least_cover(ranking, first, b) }
}

// A ranking that has passed the check. Receipts can only be merged by one of these.
pub type Order { pub readonly ranking: Ranking, combined: List<List<Status>> }
  claim @combined.size == @ranking.count()
  claim every row in @combined { row.size == @combined.size }
  claim every a in 0..@combined.size, b in 0..@combined.size {
    is_least_cover(@ranking, @combined[a][b], a, b)
  }

pub fn Order.count(self) -> Size { @ranking.count() }

pub fn Order.covers(self, high: Status, low: Status) -> Bool { @ranking.covers(high, low) }

pub fn Order.combine(self, a: Status, b: Status) -> Status {
  require a < @count() and b < @count()
  claim result < @count() and is_least_cover(@ranking, result, a, b)

  @combined[a][b]
}

// True if the status covers `a` and `b`, and doesn't cover `avoided`.
fn is_candidate(ranking: Ranking, status: Status, a: Status, b: Status, avoided: Status?) -> Bool {
  ranking.covers(status, a)
    and ranking.covers(status, b)
    and not (avoided is some(other) and ranking.covers(status, other))
}

// Returns a candidate that has no other candidate below it, if there's any candidate at all.
fn lowest_candidate(ranking: Ranking, a: Status, b: Status, avoided: Status?) -> Status? {
  claim if result is some(found) {
    found < ranking.count() and is_candidate(ranking, found, a, b, avoided)
  }

  claim every other in 0..ranking.count() {
    if is_candidate(ranking, other, a, b, avoided) {
      result is some(found) and (other == found or not ranking.covers(found, other))
    }
  }

  var lowest: Status? = none
  for status in 0..ranking.count() {
    // One pass is enough: `lowest` only moves down, so no earlier candidate can end up below it.
    invariant every other in 0..status {
      if is_candidate(ranking, other, a, b, avoided) {
        lowest is some(found) and (other == found or not ranking.covers(found, other))
      }
    }

    if not is_candidate(ranking, status, a, b, avoided) { continue }
    if lowest is some(found) and not ranking.covers(found, status) { continue }
    lowest = status
  }

  lowest
}

fn least_cover(ranking: Ranking, a: Status, b: Status) -> Status {
  claim if succeeds {
    result < ranking.count() and is_least_cover(ranking, result, a, b)
  }

  claim if fails BadPair(pair) {
    pair.first == a and pair.second == b and pair.is_true_of(ranking)
  }

  // Most pairs in a real definition are of this kind, and need no search.
  if ranking.covers(a, b) { return a }
  if ranking.covers(b, a) { return b }

  lowest = lowest_candidate(ranking, a, b, none)
    else fail BadPair { first: a, second: b, reason: :uncovered }
  if lowest_candidate(ranking, a, b, lowest) is some(rival) {
    fail BadPair { first: a, second: b, reason: :rivals(lowest, rival) }
  }

  lowest
}

// Checks every pair, and fails with the first that has no single least status covering both.
pub fn Order.of(take ranking: Ranking) -> Order {
  claim if succeeds { result.ranking == old ranking }
  claim if fails BadPair(pair) {
    pair.first < pair.second < (old ranking).count()
      and pair.is_true_of(old ranking)
      and are_earlier_pairs_good(old ranking, pair.first, pair.second)
  }

  count = ranking.count()
  var combined = List<List<Status>>()
  for a in 0..count {
    invariant combined.size == a and every row in combined { row.size == count }
    invariant every x in 0..a, y in 0..count { is_least_cover(ranking, combined[x][y], x, y) }

    var row = List<Status>()
    for b in 0..count { row.push(least_cover(ranking, a, b)) }

    combined.push(row)
  }

  Order { ranking, combined }
}

// Neither the order of statuses, nor their grouping, nor a repeat changes their combination.
pub proof fn combining_is_consistent(order: Order, a: Status, b: Status, c: Status) {
  require a < order.count() and b < order.count() and c < order.count()
  claim order.combine(a, a) == a
  claim order.combine(a, b) == order.combine(b, a)
  claim order.combine(order.combine(a, b), c) == order.combine(a, order.combine(b, c))
}
