import ./samples

test "a closing waits for every receipt to be sent, but only for its own region's acknowledgments" {
  input = feed.parse(samples.statuses(), """
    regions: eu us
    eu m1 1/1 1 sent
    eu m2 1/2 1 sent
    us m1 1/1 1 failed
    us m2 2/2 1 sent
    closed: m1 ghost

    """)
  closings = Closings.new(Job(samples.statuses(), input, wants_finality: true))
  cases: List<(Message, Size, List<Size>, List<Bool>)> = [
    (samples.message(1), 2, [], [false, false]),
    (samples.message(1), 3, [0, 2], [false, false]),
    (samples.message(1), 3, [1, 2], [true, false]),
    (samples.message(1), 3, [0], [false, true]),
    (samples.message(2), 4, [], [false, false]),
    (Message { id: "ghost", parts: 1 }, 0, [], [true, true]),
  ]
  for (message, sent, waiting, due) in cases {
    expect due == List.filled_by(
      2,
      id => closings.is_due(id, message, input.arrivals, sent, Set.of(waiting)),
    )
  }
}
