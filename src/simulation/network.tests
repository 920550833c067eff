test "a cut link loses packets both ways until it heals, and leaves other links alone" {
  var network = Network(Conditions {}, 1)
  network.cut(0, 1, 10ms)
  expect network.send(:node(0), :node(1), 9ms).is_empty()
  expect network.send(:node(1), :node(0), 9ms).is_empty()
  expect network.send(:node(0), each(Endpoint.node(2), :membership_service), 9ms) == [10ms]
  expect network.send(:node(0), :node(1), 10ms) == [11ms]
}

test "an isolated node can't reach the membership service either" {
  var network = Network(Conditions {}, 1)
  network.isolate(0, 10ms)
  expect network.send(:node(0), each(Endpoint.node(2), :membership_service), 0ms).is_empty()
  expect network.send(:node(1), :membership_service, 0ms) == [1ms]
}

test "packets are lost, duplicated and delayed as the conditions say" {
  var network = Network(Conditions { max_delay: 5ms, loss: 20, duplicates: 50 }, 1)
  fates = List.filled_by(1000, _ => network.send(:node(0), :node(1), 0ms))
  expect 150 < fates.count(arrivals => arrivals.is_empty()) < 250
  expect 350 < fates.count(arrivals => arrivals.size == 2) < 450
  expect fates.all(arrivals => arrivals.all(at => 1ms <= at <= 5ms))
  expect fates.any(arrivals => not arrivals.is_sorted())
}

// An outage of the link to `peer`, or else of all the node's links.
data Outage { node: NodeId, peer: NodeId?, until: Duration }

fn Network.suffer(edit self, outage: Outage) {
  match outage.peer {
    some(peer) => @cut(outage.node, peer, outage.until)
    none => @isolate(outage.node, outage.until)
  }
}

test "a packet is lost exactly while some outage covers its way, however they overlap" (seed: Int) {
  var rng = random.new(seed), network = Network(Conditions {}, 1), outages = List<Outage>()
  ends: List<Endpoint> = [:node(0), :node(1), :node(2), :membership_service]
  for ms in 0..40 {
    (now, node) = (ms * 1ms, rng.below(3))
    peer: NodeId? = if rng.chance(0.8) { (node + rng.between(1, 2)) % 3 } else { none }
    outage = Outage { node, peer, until: now + rng.below(8) * 1ms }
    network.suffer(outage)
    outages.push(outage)

    for from in ends {
      for to in ends {
        if from == to { continue }
        is_cut = outages.any(it => {
          now < it.until and [it.node, it.peer else it.node].all(id => [from, to].has(:node(id)))
        })

        expect network.send(from, to, now).is_empty() == is_cut
      }
    }
  }
}

// If each packet went through the outages, this would be far beyond any test's limit.
test "a packet costs no more for there being many outages, of either kind" {
  var rng = random.new(1), network = Network(Conditions {}, 1)
  (node_count, isolated) = (each(10, 1000), each(0.0, 0.5, 1.0))
  for _ in 0..200_000 {
    peer: NodeId? = if rng.chance(isolated) { none } else { rng.between(2, node_count - 1) }
    node = rng.between(2, node_count - 1)
    network.suffer(Outage { node, peer, until: rng.between(1, 3600) * 1s })
  }

  for ms in 0..200_000 {
    expect network.send(:node(0), :node(1), ms * 1ms) == [(ms + 1) * 1ms]
  }
}
