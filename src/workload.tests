import ./checker
import ./simulation/simulator

type Few = Size where it <= 3
type SmallCluster = Size where 1 <= it <= 6
type ModerateLoss = Int where 0 <= it <= 30

test "every rule holds, whatever the faults" (
  seed: Int,
  nodes: SmallCluster,
  crashes: Few,
  stalls: Few,
  partitions: Few,
  writes: Percent,
  loss: ModerateLoss,
  duplicates: Percent,
  is_slow: Bool,
) {
  workload = Workload {
    nodes,
    requests: 120,
    samples: 2,
    writes,
    stalls,
    crashes: min(crashes, nodes - 1),
    partitions,
    max_delay: if is_slow { 60ms } else { 4ms },
    loss,
    duplicates,
  }

  expect checker.check(simulator.run(workload.scenario(seed))) == []
}

test "a seed decides the whole history" {
  workload = Workload { requests: 100 }
  expect simulator.run(workload.scenario(1)) == simulator.run(workload.scenario(1))
  expect simulator.run(workload.scenario(1)) != simulator.run(workload.scenario(2))
}

test "without faults every request is served, and updates both win and lose" {
  workload = Workload { requests: 400, writes: 50, stalls: 0, crashes: 0, partitions: 0 }
  calls = simulator.run(workload.scenario(each(1..4))).calls()
  expect calls.size == 400
  expect calls.all(call => call.answer is some(answer) and answer != :refused)

  updates = calls.filter(call => call.request.operation is :update(_, _))
  expect updates.any(call => call.answer is some(:written(_)))
  expect updates.any(call => call.answer is some(:lost(_)))
  expect updates.any(call => call.answer is some(:outdated(_)))
}

test "a survivor answers every request that it gets" (seed: Int) {
  history = simulator.run(Workload { requests: 150, writes: 30 }.scenario(seed))
  calls = history.calls()
  for entry in history.entries {
    :asked(request) = entry.event else continue
    if history.survivors.any(survivor => survivor.node == entry.node) {
      expect calls[request.id].answer is not none
    }
  }
}

test "stopped clocks lead to stale reads, and the checker finds them" {
  workload = Workload { requests: 500, stalls: 0, crashes: 0, partitions: 0, freezes: 4 }
  violations = [1, 2, 3].flat_map(seed => checker.check(simulator.run(workload.scenario(seed))))
  expect violations.any(violation => violation.rule == :fresh_reads)
}
