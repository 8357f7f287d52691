import ./ranking { Circle, Step }

fn order_of(count: Size, pairs: [(Status, Status)]) -> Order {
  Order.of(Ranking.of(count, pairs.map(((higher, lower)) => Step { higher, lower })))
}

test "two statuses combine into the least that covers both, wherever it's listed" {
  order = order_of(4, [(0, 3), (3, 1), (3, 2)])
  expect order.combine(1, 2) == 3 and order.combine(1, 0) == 0
}

test "a pair that nothing covers is refused" {
  expect order_of(3, [(1, 0), (2, 0)]) fails BadPair { first: 1, second: 2, reason: :uncovered }
}

test "a pair with two lowest covers is refused, even with a status above them all" {
  expect order_of(5, [(3, 0), (3, 1), (4, 0), (4, 1), (2, 3), (2, 4)]) fails BadPair {
    first: 0,
    second: 1,
    reason: :rivals(3, 4),
  }
}

// The model follows the spec's words, and calls nothing of the code's.
fn reaches(steps: [(Status, Status)], from: Status, to: Status, fuel: Int) -> Bool {
  from == to
    or (fuel > 0 and steps.any(((high, low)) => high == from and reaches(steps, low, to, fuel - 1)))
}

fn model_covers(count: Size, steps: [(Status, Status)], a: Status, b: Status) -> List<Status> {
  List
    .filled_by(count, status => Status(status))
    .filter(status => reaches(steps, status, a, count) and reaches(steps, status, b, count))
}

fn model_least(count: Size, steps: [(Status, Status)], a: Status, b: Status) -> List<Status> {
  over = model_covers(count, steps, a, b)
  over.filter(status => over.all(other => reaches(steps, other, status, count)))
}

fn model_lowest(count: Size, steps: [(Status, Status)], a: Status, b: Status) -> List<Status> {
  over = model_covers(count, steps, a, b)
  over.filter(
    status => over.all(other => other == status or not reaches(steps, status, other, count))
  )
}

fn model_first_circle(count: Size, steps: [(Status, Status)]) -> Step? {
  for at, (higher, lower) in steps {
    if reaches(steps[..at], lower, higher, count) { return Step { higher, lower } }
  }

  none
}

fn model_first_bad_pair(count: Size, steps: [(Status, Status)]) -> (Status, Status)? {
  for a in 0..count {
    for b in a + 1..count {
      if model_least(count, steps, a, b).is_empty() { return (a, b) }
    }
  }

  none
}

fn expect_model_refuses(count: Size, steps: [(Status, Status)], pair: BadPair) {
  expect model_first_circle(count, steps) is none
  expect model_first_bad_pair(count, steps) == (pair.first, pair.second)
  lowest = model_lowest(count, steps, pair.first, pair.second)
  match pair.reason {
    :uncovered => expect model_covers(count, steps, pair.first, pair.second).is_empty()
    :rivals(one, other) => expect one != other and lowest.has(one) and lowest.has(other)
  }
}

fn expect_model_agrees(count: Size, steps: [(Status, Status)]) {
  order = order_of(count, steps) catch e {
    match e {
      Circle(circle) => expect model_first_circle(count, steps) == circle.step
      BadPair(pair) => expect_model_refuses(count, steps, pair)
    }

    return
  }

  expect model_first_circle(count, steps) is none
  for a in 0..count {
    for b in 0..count {
      expect model_least(count, steps, a, b) == [order.combine(a, b)]
    }
  }
}

fn try_every_choice(count: Size, possible: [(Status, Status)]) {
  for choice in 0..1 << possible.size {
    var steps = List<(Status, Status)>()
    for at, step in possible {
      if ((choice >> at) & 1) == 1 { steps.push(step) }
    }

    expect_model_agrees(count, steps)
  }
}

test "every definition of four statuses, and every shape of five, agrees with a model" {
  var any_way = List<(Status, Status)>(), one_way = List<(Status, Status)>()
  for a in 0..5 {
    for b in 0..5 {
      if a != b and a < 4 and b < 4 { any_way.push((a, b)) }
      if a < b { one_way.push((a, b)) }
    }
  }

  try_every_choice(4, any_way)
  try_every_choice(5, one_way)
}

test "the rivals are lowest covers, however the four statuses over a pair are ranked" {
  var steps = List<(Status, Status)>()
  for a in 2..6 {
    steps.extend([(a, 0), (a, 1)])
    for b in 2..a {
      if each(false, true) { steps.push(each((a, b), (b, a))) }
    }
  }

  expect_model_agrees(6, steps)
}
