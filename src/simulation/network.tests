test "a cut link loses packets both ways until it heals, and leaves other links alone" {
  var network = Network(Conditions {}, 1)
  network.cut(0, 1, 10ms)
  expect network.send(:node(0), :node(1), 9ms).is_empty()
  expect network.send(:node(1), :node(0), 9ms).is_empty()
  expect network.send(:node(0), each(Endpoint.node(2), :membership_service), 9ms) == [10ms]
  expect network.send(:node(0), :node(1), 10ms) == [11ms]
}

test "an isolated node can't reach the membership service either" {
  var network = Network(Conditions {}, 1)
  network.cut(0, none, 10ms)
  expect network.send(:node(0), each(Endpoint.node(2), :membership_service), 0ms).is_empty()
  expect network.send(:node(1), :membership_service, 0ms) == [1ms]
}

test "packets are lost, duplicated and delayed as the conditions say" {
  var network = Network(Conditions { max_delay: 5ms, loss: 20, duplicates: 50 }, 1)
  fates = List.filled_by(1000, _ => network.send(:node(0), :node(1), 0ms))
  expect 150 < fates.count(arrivals => arrivals.is_empty()) < 250
  expect 350 < fates.count(arrivals => arrivals.size == 2) < 450
  expect fates.all(arrivals => arrivals.all(at => 1ms <= at <= 5ms))
  expect fates.any(arrivals => not arrivals.is_sorted())
}
