// Works out which statuses cover which, from the user's statements.
//
// A status *covers* another if it's the same one, or supersedes it directly or through others.

// A status is its position in the definition's list.
pub type Status = Size

// The user's statement that one status supersedes another.
pub data Step { higher: Status, lower: Status }

// A step that can't hold, because its lower status already covers its higher one.
pub data Circle { step: Step }

// A partial order. `above[low][high]` is true if `high` covers `low`.
pub type Ranking { above: List<List<Bool>> }
  claim every row in @above { row.size == @above.size }
  claim every a in 0..@above.size { @above[a][a] }
  claim every a in 0..@above.size, b in 0..@above.size {
    a == b or not (@above[a][b] and @above[b][a])
  }
  claim every a in 0..@above.size, b in 0..@above.size, c in 0..@above.size {
    if @above[a][b] and @above[b][c] { @above[a][c] }
  }

pub fn Ranking.count(self) -> Size { @above.size }

pub fn Ranking.covers(self, high: Status, low: Status) -> Bool {
  low < @above.size and high < @above[low].size and @above[low][high]
}

// Returns a ranking in which no status supersedes another.
fn Ranking.flat(count: Size) -> Ranking {
  claim result.count() == count
  claim every a in 0..count, b in 0..count { result.covers(a, b) == (a == b) }

  Ranking { above: List.filled_by(count, low => List.filled_by(count, high => high == low)) }
}

fn either(left: [Bool], right: [Bool]) -> List<Bool> {
  require left.size == right.size
  claim result.size == left.size
  claim every at in 0..left.size { result[at] == (left[at] or right[at]) }

  List.filled_by(left.size, at => left[at] or right[at])
}

// Puts the higher status, and all that covers it, above the lower one and all that it covers.
fn Ranking.add(edit self, step: Step) {
  require step.higher < @count() and step.lower < @count()
  require not @covers(step.lower, step.higher)
  claim @count() == old @count()
  claim every a in 0..@count(), b in 0..@count() {
    @covers(a, b)
      == ((old self).covers(a, b)
        or ((old self).covers(a, step.higher) and (old self).covers(step.lower, b)))
  }

  spec before = @above
  over_higher = @above[step.higher]
  for low in 0..@above.size {
    invariant every b in 0..low, a in 0..before.size {
      @above[b][a] == (before[b][a] or (before[b][step.lower] and before[step.higher][a]))
    }

    if @above[low][step.lower] and not @above[low][step.higher] {
      @above[low] = either(@above[low], over_higher)
    }
  }
}

// True if, along with any status, the set holds all those that a step puts directly below it.
pub spec fn is_closed_downward(set: SpecSet<Status>, steps: [Step]) -> Bool {
  every step in steps { not set.has(step.higher) or set.has(step.lower) }
}

// True if following the steps down from one status can't avoid the other.
pub spec fn leads_down(steps: [Step], from: Status, to: Status) -> Bool {
  every set: SpecSet<Status> {
    if is_closed_downward(set, steps) and set.has(from) { set.has(to) }
  }
}

// True if the ranking has all of the steps, and only what follows from them.
pub spec fn Ranking.follows_from(self, steps: [Step]) -> Bool {
  (every step in steps { @covers(step.higher, step.lower) })
    and every a in 0..@count(), b in 0..@count() {
      if @covers(a, b) { leads_down(steps, a, b) }
    }
}

// True if the steps before this one already lead from its lower status down to its higher one.
pub spec fn closes_circle(steps: [Step], at: Int) -> Bool {
  0 <= at < steps.size and leads_down(steps[..at], steps[at].lower, steps[at].higher)
}

pub spec fn closes_first_circle(steps: [Step], step: Step) -> Bool {
  any at in 0..steps.size {
    steps[at] == step
      and closes_circle(steps, at)
      and every earlier in 0..at { not closes_circle(steps, earlier) }
  }
}

// Works out what covers what. Fails with the first step that would put a status above itself.
pub fn Ranking.of(count: Size, steps: [Step]) -> Ranking {
  require every step in steps { step.higher < count and step.lower < count }
  claim if succeeds { result.count() == count and result.follows_from(steps) }
  claim if succeeds {
    every at in 0..steps.size { not closes_circle(steps, at) }
  }

  claim if fails Circle { step: blamed } {
    steps.has(blamed)
      and leads_down(steps, blamed.lower, blamed.higher)
      and closes_first_circle(steps, blamed)
  }

  var ranking = Ranking.flat(count)
  for at, step in steps {
    invariant every done in steps[..at] { ranking.covers(done.higher, done.lower) }
    invariant every a in 0..count, b in 0..count {
      if ranking.covers(a, b) { leads_down(steps, a, b) and leads_down(steps[..at], a, b) }
    }

    invariant every earlier in 0..at { not closes_circle(steps, earlier) }

    if ranking.covers(step.lower, step.higher) { fail Circle { step } }
    proof covers_all_that_follows(ranking, steps[..at], step.lower, step.higher)
    ranking.add(step)
  }

  ranking
}

proof fn covers_all_that_follows(ranking: Ranking, steps: [Step], from: Status, to: Status) {
  require from < ranking.count()
  require every step in steps { ranking.covers(step.higher, step.lower) }
  claim if leads_down(steps, from, to) { ranking.covers(from, to) }

  below = covered_by(ranking, from, ranking.count())
  prove is_closed_downward(below, steps) and below.has(from)
}

// The statuses before `end` that `high` covers.
spec fn covered_by(ranking: Ranking, high: Status, end: Size) -> SpecSet<Status> {
  claim every low: Status { result.has(low) == (low < end and ranking.covers(high, low)) }

  if end == 0 { return SpecSet<Status>() }
  earlier = covered_by(ranking, high, end - 1)
  if ranking.covers(high, end - 1) { earlier.with_key(end - 1) } else { earlier }
}
