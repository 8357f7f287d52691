test "each item is sent again at every interval, until it's acknowledged" {
  var sent = Outbox.new<Int>()
  for item in [7, 8, 9] { sent.add(0, item) }
  expect sent.acknowledge(8)
  expect not sent.acknowledge(8)
  for now in [retry_interval, 2 * retry_interval] {
    expect sent.next_retry(now - 1) is none
    expect sent.next_retry(now) == 7
    expect sent.next_retry(now) == 9
    expect sent.next_retry(now) is none
  }
}
