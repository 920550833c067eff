// What the drawn scenarios hold. drawn_runs.tests runs them.
import ./fixtures { Few, SmallCluster, only_reads }

fn written_sample(step: Step) -> Str? {
  match step.action {
    :ask(sample, :write(_)) | :update_newest(sample, _) => sample
    else => none
  }
}

fn cut_links(scenario: Scenario) -> List<(NodeId, NodeId)> {
  scenario.steps.filter_map(step => {
    if step.action is :suffer(:cut(peer, _)) { (step.node, peer) } else { none }
  })
}

test "a cut is between two different nodes" (seed: Int) {
  scenario = Workload { ..only_reads, cuts: 4, loss: 0 }.scenario(seed)
  expect cut_links(scenario).count(((node, peer)) => node != peer) == 4
  expect cut_links(Workload { ..only_reads, nodes: 1, cuts: 4, rivals: 100 }.scenario(seed))
    .is_empty()
}

test "a bystander suffers a fault without having written" (seed: Int) {
  steps = Workload { ..only_reads, stalls: 2, crashes: 2, bystanders: 100 }.scenario(seed).steps
  expect steps.count(step => step.action is :suffer(_)) == 4
  expect steps.all(step => written_sample(step) is none)
}

test "rivals write one record at one time, and can't reach each other" (seed: Int) {
  scenario = Workload { ..only_reads, crashes: 1, rivals: 100 }.scenario(seed)
  writes = scenario.steps.filter(step => written_sample(step) is not none)
  [rival, writer] = writes else panic("there should be two writes")
  expect rival.at == writer.at and written_sample(rival) == written_sample(writer)
  expect cut_links(scenario) == [(writer.node, rival.node)]
}

test "every newcomer joins before it's named, and every crash leaves a node running" (
  seed: Int,
  nodes: SmallCluster,
  joins: Few,
  spared: Few,
) {
  crashes = max(nodes + joins - 1 - spared, 0)
  workload = Workload { nodes, joins, crashes, requests: 20, cuts: 2, rivals: 50 }
  var started = Int(nodes), crashed = Set<NodeId>()
  for step in workload.scenario(seed).steps.sorted_by(step => step.at) {
    if step.action == :join {
      expect step.node == started
      started += 1
    }

    if step.action == :suffer(:crash) { expect crashed.add(step.node) }
    if step.action is :suffer(:cut(peer, _)) { expect peer < started }
    expect step.node < started and crashed.size < started
  }

  expect started == nodes + joins and crashed.size == crashes
}

test "a deadline goes on every read and update, and changes nothing else" (seed: Int) {
  workload = Workload { requests: 60, writes: 40, joins: 2, cuts: 2, bystanders: 30, rivals: 50 }
  var timed = Workload { ..workload, deadline: 15ms }.scenario(seed)
  for edit step in timed.steps {
    is_exempt = step.action is :ask(_, :write(_)) | :suffer(_) | :join
    expect step.time_limit.take() == if is_exempt { none } else { some(15ms) }
  }

  expect timed == workload.scenario(seed)
}
