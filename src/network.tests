// Sends the numbers below 1,000, one each millisecond, and returns them as they arrive.
fn carry(loss: LossPercent, repeats: Percent) -> (List<Int>, Traffic) {
  var network = Network.new<Int>(random.new(1), loss, repeats), arrived = List<Int>()
  for now in 0..1000 + straggler_delay {
    if now < 1000 { network.send(now, now) }
    while network.next_due(now) is some(packet) {
      expect packet < now
      arrived.push(packet)
    }
  }

  (arrived, network.traffic)
}

test "with no faults, each packet arrives once, but out of order" {
  (arrived, traffic) = carry(0, 0)
  expect not arrived.is_sorted() and arrived.sorted() == List.filled_by(1000, at => at)
  expect traffic == Traffic { sent: 1000 }
}

test "packets are lost and repeated at the given rates, and counted" {
  (arrived, traffic) = carry(30, 50)
  expect 250 < traffic.lost < 350 and 300 < traffic.repeated < 400
  expect arrived.size == 1000 - traffic.lost + traffic.repeated
  expect Set.of(arrived).size == 1000 - traffic.lost
}
