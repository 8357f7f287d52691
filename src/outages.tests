test "a short outage inside a long one doesn't end it" {
  var schedule = Schedule.new(
    [
      Outage { kind: :crash, region: 0, start: 0, end: 100 },
      Outage { kind: :crash, region: 0, start: 10, end: 20 },
      Outage { kind: :partition, region: 1, start: 100, end: 200 },
    ],
    3,
  )
  while schedule.start_next(50) is some(outage) { expect outage.kind == :crash }
  expect schedule.is_down(0, 50)
    and not schedule.can_reach(1, 0, 50)
    and schedule.can_reach(2, 1, 50)
  expect not schedule.is_over(100)

  _ = schedule.start_next(100)
  expect not schedule.is_down(0, 100)
    and not schedule.is_down(1, 100)
    and schedule.can_reach(2, 0, 100)
  expect not schedule.can_reach(1, 2, 100) and not schedule.can_reach(2, 1, 100)
  expect not schedule.is_over(199) and schedule.is_over(200)
}
