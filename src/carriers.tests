import ./samples

test "a closing waits for every receipt to be sent, but only for its own region's acknowledgments" {
  input = feed.parse(samples.statuses(), """
    regions: eu us
    eu m1 1/1 1 sent
    eu m2 1/2 1 sent
    us m1 1/1 1 failed
    us m2 2/2 1 sent
    closed: m1 ghost

    """)
  job = Job(samples.statuses(), input, wants_finality: true)
  cases: List<(Message, Size, List<Size>, List<Bool>)> = [
    (samples.message(1), 2, [], [false, false]),
    (samples.message(1), 3, [0, 2], [false, false]),
    (samples.message(1), 3, [1, 2], [true, false]),
    (samples.message(1), 3, [0], [false, true]),
    (samples.message(2), 4, [], [false, false]),
    (Message { id: "ghost", parts: 1 }, 0, [], [true, true]),
  ]
  for (message, sent, waiting, due) in cases {
    var carriers = Carriers(job)
    carriers.next_receipt = sent
    for index in waiting { carriers.receipts.add(0, index) }
    expect due == List.filled_by(2, id => carriers.is_closing_due(id, message))
  }
}

fn Carriers.all_to_send(edit self, now: Int) -> List<Notice> {
  var notices = List<Notice>()
  while @next_to_send(now) is some(notice) { notices.push(notice) }
  notices
}

test "a closing goes as soon as it's due, but is sent again after the receipts" {
  input = feed.parse(samples.statuses(), "regions: eu\neu m2 1/2 1 sent\nclosed: m1 m2\n")
  job = Job(samples.statuses(), input, wants_finality: true)
  m1 = Notice.closing(Closing { region: 0, message: samples.message(1) })
  m2 = Notice.closing(Closing { region: 0, message: samples.message(2) })

  var carriers = Carriers(job)
  expect carriers.all_to_send(0) == [m1, :receipt(0)]
  expect carriers.all_to_send(outbox.retry_interval) == [:receipt(0), m1]

  for _ in 0..2 { carriers.acknowledge(:receipt(0)) }
  expect carriers.all_to_send(outbox.retry_interval) == [m2]

  carriers.acknowledge(m1)
  expect not carriers.are_done()
  carriers.acknowledge(m2)
  expect carriers.are_done()
}
