import ./ranking { Circle, Step }

fn order_of(count: Size, pairs: [(Status, Status)]) -> Order {
  Order.of(Ranking.of(count, pairs.map(((higher, lower)) => Step { higher, lower })))
}

test "two statuses combine into the least that covers both, wherever it's listed" {
  order = order_of(4, [(0, 3), (3, 1), (3, 2)])
  expect order.combine(1, 2) == 3 and order.combine(1, 0) == 0
}

test "a pair that nothing covers is refused" {
  expect order_of(3, [(1, 0), (2, 0)]) fails BadPair { first: 1, second: 2, reason: :uncovered }
}

test "a pair with two lowest covers is refused, even with a status above them all" {
  expect order_of(5, [(3, 0), (3, 1), (4, 0), (4, 1), (2, 3), (2, 4)]) fails BadPair {
    first: 0,
    second: 1,
    reason: :rivals(3, 4),
  }
}

// The model follows the spec's words, and calls nothing of the code's.
fn reaches(steps: [(Status, Status)], from: Status, to: Status, fuel: Int) -> Bool {
  from == to
    or (fuel > 0 and steps.any(((high, low)) => high == from and reaches(steps, low, to, fuel - 1)))
}

fn model_least(count: Size, steps: [(Status, Status)], a: Status, b: Status) -> List<Status> {
  over = List
    .filled_by(count, status => Status(status))
    .filter(status => reaches(steps, status, a, count) and reaches(steps, status, b, count))
  over.filter(status => over.all(other => reaches(steps, other, status, count)))
}

// Tries every choice among these steps.
fn expect_model_agrees(count: Size, possible: [(Status, Status)]) {
  for choice in 0..1 << possible.size {
    var steps = List<(Status, Status)>()
    for at, step in possible {
      if ((choice >> at) & 1) == 1 { steps.push(step) }
    }

    order = order_of(count, steps) catch e {
      match e {
        Circle(circle) => expect reaches(steps, circle.step.lower, circle.step.higher, count)
        BadPair(pair) => expect model_least(count, steps, pair.first, pair.second).is_empty()
      }

      continue
    }

    for a in 0..count {
      for b in 0..count {
        expect model_least(count, steps, a, b) == [order.combine(a, b)]
      }
    }
  }
}

test "every definition of four statuses, and every shape of five, agrees with a model" {
  var any_way = List<(Status, Status)>(), one_way = List<(Status, Status)>()
  for a in 0..5 {
    for b in 0..5 {
      if a != b and a < 4 and b < 4 { any_way.push((a, b)) }
      if a < b { one_way.push((a, b)) }
    }
  }

  expect_model_agrees(4, any_way)
  expect_model_agrees(5, one_way)
}
