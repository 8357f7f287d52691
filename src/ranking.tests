fn step(higher: Status, lower: Status) -> Step { Step { higher, lower } }

test "covering follows a chain, in whatever order its steps are given" {
  ranking = Ranking.of(5, [step(3, 2), step(1, 0), step(2, 1)])
  expect ranking.covers(3, 0) and ranking.covers(2, 2)
  expect not ranking.covers(0, 3) and not ranking.covers(4, 0) and not ranking.covers(3, 4)
}

test "a repeated or implied step changes nothing" {
  chain = [step(1, 0), step(2, 1)]
  expect Ranking.of(3, [step(1, 0), step(2, 1), step(2, 0), step(1, 0)]) == Ranking.of(3, chain)
}

test "the step that closes a circle is named" {
  expect Ranking.of(3, [step(1, 0), step(2, 1), step(0, 2)]) fails Circle {
    step: Step { higher: 0, lower: 2 },
  }

  expect Ranking.of(1, [step(0, 0)]) fails Circle { .. }
}
