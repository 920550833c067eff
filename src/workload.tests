import ./checker
import ./simulation/simulator

type Few = Size where it <= 3
type SmallCluster = Size where 1 <= it <= 6
type ModerateLoss = Int where 0 <= it <= 30

test "every rule holds, whatever the faults" (
  seed: Int,
  nodes: SmallCluster,
  crashes: Few,
  stalls: Few,
  partitions: Few,
  cuts: Few,
  bystanders: Percent,
  rivals: Percent,
  writes: Percent,
  loss: ModerateLoss,
  duplicates: Percent,
  is_slow: Bool,
) {
  workload = Workload {
    nodes,
    requests: 120,
    samples: 2,
    writes,
    stalls,
    crashes: min(crashes, nodes - 1),
    partitions,
    cuts,
    bystanders,
    rivals,
    max_delay: if is_slow { 60ms } else { 4ms },
    loss,
    duplicates,
  }

  expect checker.check(simulator.run(workload.scenario(seed))) == []
}

const calm = Workload { requests: 50, writes: 0, stalls: 0, crashes: 0, partitions: 0 }

fn written_sample(step: Step) -> Str? {
  match step.action {
    :ask(sample, :write(_)) | :update_newest(sample, _) => sample
    else => none
  }
}

fn cut_links(scenario: Scenario) -> List<(NodeId, NodeId)> {
  scenario.steps.filter_map(step => {
    if step.action is :suffer(:cut(peer, _)) { (step.node, peer) } else { none }
  })
}

test "a cut is between two different nodes, and costs no members" (seed: Int) {
  scenario = Workload { ..calm, cuts: 4, loss: 0 }.scenario(seed)
  expect cut_links(scenario).count(((node, peer)) => node != peer) == 4
  expect simulator.run(scenario).survivors.size == 5
  expect cut_links(Workload { ..calm, nodes: 1, cuts: 4, rivals: 100 }.scenario(seed)).is_empty()
}

test "a bystander suffers a fault without having written" (seed: Int) {
  steps = Workload { ..calm, stalls: 2, crashes: 2, bystanders: 100 }.scenario(seed).steps
  expect steps.count(step => step.action is :suffer(_)) == 4
  expect steps.all(step => written_sample(step) is none)
}

test "rivals write one record at one time, and can't reach each other" (seed: Int) {
  scenario = Workload { ..calm, crashes: 1, rivals: 100 }.scenario(seed)
  writes = scenario.steps.filter(step => written_sample(step) is not none)
  [rival, writer] = writes else panic("there should be two writes")
  expect rival.at == writer.at and written_sample(rival) == written_sample(writer)
  expect cut_links(scenario) == [(writer.node, rival.node)]
}

test "a seed decides the whole history" {
  workload = Workload { requests: 100 }
  expect simulator.run(workload.scenario(1)) == simulator.run(workload.scenario(1))
  expect simulator.run(workload.scenario(1)) != simulator.run(workload.scenario(2))
}

test "without faults every request is served, and updates both win and lose" {
  workload = Workload { requests: 400, writes: 50, stalls: 0, crashes: 0, partitions: 0 }
  calls = simulator.run(workload.scenario(each(1..4))).calls()
  expect calls.size == 400
  expect calls.all(call => call.answer is some(answer) and answer is not :refused(_))

  updates = calls.filter(call => call.request.operation is :update(_, _))
  expect updates.any(call => call.answer is some(:written(_)))
  expect updates.any(call => call.answer is some(:lost(_)))
  expect updates.any(call => call.answer is some(:outdated(_)))
}

test "a survivor answers every request that it gets" (seed: Int) {
  plain = Workload { requests: 150, writes: 30 }
  workload = each(plain, Workload { ..plain, cuts: 2, bystanders: 30, rivals: 50 })
  history = simulator.run(workload.scenario(seed))
  calls = history.calls()
  for entry in history.entries {
    :asked(request) = entry.event else continue
    if history.survivors.any(survivor => survivor.node == entry.node) {
      expect calls[request.id].answer is not none
    }
  }
}

test "stopped clocks lead to stale reads, and the checker finds them" {
  workload = Workload { requests: 500, stalls: 0, crashes: 0, partitions: 0, freezes: 4 }
  violations = [1, 2, 3].flat_map(seed => checker.check(simulator.run(workload.scenario(seed))))
  expect violations.any(violation => violation.rule == :fresh_reads)
}
