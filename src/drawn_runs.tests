// What holds of whole runs, on scenarios that are drawn from seeds.
import ./checker
import ./fixtures { Few, SmallCluster, only_reads }
import ./protocol/records { NodeId }
import ./report
import ./simulation/history { Entry }
import ./simulation/network { Percent }
import ./simulation/simulator
import ./workload { Workload }

type ModerateLoss = Int where 0 <= it <= 30

test "every rule holds, whatever the faults" (
  seed: Int,
  nodes: SmallCluster,
  joins: Few,
  crashes: Few,
  stalls: Few,
  partitions: Few,
  cuts: Few,
  bystanders: Percent,
  rivals: Percent,
  writes: Percent,
  loss: ModerateLoss,
  duplicates: Percent,
  is_slow: Bool,
  is_impatient: Bool,
) {
  workload = Workload {
    nodes,
    joins,
    requests: 120,
    samples: 2,
    writes,
    deadline: if is_impatient { 5ms } else { none },
    stalls,
    crashes: min(crashes, nodes + joins - 1),
    partitions,
    cuts,
    bystanders,
    rivals,
    max_delay: if is_slow { 60ms } else { 4ms },
    loss,
    duplicates,
  }

  expect checker.check(simulator.run(workload.scenario(seed))) == []
}

test "stopped clocks lead to stale reads, and the checker finds them" {
  workload = Workload { requests: 500, stalls: 0, crashes: 0, partitions: 0, freezes: 4 }
  violations = [1, 2, 3].flat_map(seed => checker.check(simulator.run(workload.scenario(seed))))
  expect violations.any(violation => violation.rule == :fresh_reads)
}

test "a seed decides the whole history" {
  workload = Workload { requests: 100 }
  expect simulator.run(workload.scenario(1)) == simulator.run(workload.scenario(1))
  expect simulator.run(workload.scenario(1)) != simulator.run(workload.scenario(2))
}

test "without faults every request is served, and updates both win and lose" {
  workload = Workload { requests: 400, writes: 50, stalls: 0, crashes: 0, partitions: 0 }
  calls = simulator.run(workload.scenario(each(1..4))).calls()
  expect calls.size == 400
  expect calls.all(call => call.answer is some(answer) and answer is not :refused(_))

  updates = calls.filter(call => call.request.operation is :update(_, _))
  expect updates.any(call => call.answer is some(:written(_)))
  expect updates.any(call => call.answer is some(:lost(_)))
  expect updates.any(call => call.answer is some(:outdated(_)))
}

test "a survivor answers every request that it gets" (seed: Int) {
  plain = Workload { requests: 150, writes: 30 }
  harsh = Workload { ..plain, cuts: 2, bystanders: 30, rivals: 50 }
  workload = each(plain, harsh, Workload { ..harsh, joins: 3 }, Workload { ..harsh, deadline: 8ms })
  history = simulator.run(workload.scenario(seed))
  calls = history.calls()
  for entry in history.entries {
    :asked(request) = entry.event else continue
    if history.survivors.any(survivor => survivor.node == entry.node) {
      expect calls[request.id].answer is not none
    }
  }
}

test "cuts cost no members" (seed: Int) {
  scenario = Workload { ..only_reads, cuts: 4, loss: 0 }.scenario(seed)
  expect simulator.run(scenario).survivors.size == 5
}

test "joins come on top of the requests" {
  requests = each(0, 50)
  history = simulator.run(Workload { ..only_reads, requests, joins: 3 }.scenario(1))
  expect history.calls().size == requests and history.survivors.size == 8
}

test "requests and faults reach newcomers, both while they're catching up and afterwards" {
  var reached = Set<(Text, Bool)>()
  for seed in 1..=10 {
    var has_caught_up = Map<NodeId, Bool>()
    for entry in simulator.run(Workload { joins: 3 }.scenario(seed)).entries {
      if entry.event is :admitted(_) { has_caught_up[entry.node] = false }
      if entry.event is :caught_up(_) { has_caught_up[entry.node] = true }
      stage = has_caught_up.get(entry.node) else continue
      if entry.event is :asked(_) { reached.add(("request", stage)) }
      if entry.event is :suffered(_) { reached.add(("fault", stage)) }
    }
  }

  expect reached.size == 4
}

// When a node does nothing. At either end, a tick may or may not find it running.
data Pause { node: NodeId, from: Duration, until: Duration }

fn pause_of(entry: Entry) -> Pause? {
  match entry.event {
    :suffered(:crash) => Pause { node: entry.node, from: entry.at, until: 1h }
    :suffered(:stall(length)) => Pause {
      node: entry.node,
      from: entry.at,
      until: entry.at + length,
    }
    else => none
  }
}

// The first multiple of 10ms from `start` on at which the node is surely running.
fn next_look(pauses: [Pause], node: NodeId, start: Duration) -> Duration {
  at = start.micros().round_up(10_000) * 1us
  pause = pauses.first_where(it => it.node == node and it.from <= at <= it.until) else return at
  next_look(pauses, node, pause.until + 1us)
}

type ShortMs = Int where 1 <= it <= 60

test "a waiting request runs out at its node's first look once its time is up" (
  seed: Int,
  ms: ShortMs,
) {
  limit = ms * 1ms
  workload = Workload { requests: 200, writes: 40, deadline: limit, joins: 1, stalls: 6, cuts: 3 }
  entries = simulator.run(workload.scenario(seed)).entries
  var pauses = List<Pause>(), stalled = Map<NodeId, List<Size>>(), deadlines = Map<Size, Duration>()
  var answered = Set<Size>(), begun = Set<Size>()
  for entry in entries {
    if pause_of(entry) is some(pause) {
      pauses.push(pause)
      _ = stalled.get_or_insert(entry.node, [])
    }

    if entry.event is :asked(request) and request.operation is not :write(_) {
      deadlines[request.id] = entry.at + limit
      if edit stalled.get(entry.node) is some(unseen) { unseen.push(request.id) }
    }

    if entry.event is :resumed {
      for id in stalled.swap_remove(entry.node) else [] { deadlines[id] = entry.at + limit }
    }

    if entry.event is :began(id, _) | :answered(id, _)
        and not begun.has(id)
        and deadlines.get(id) is some(deadline) {
      expect entry.at <= next_look(pauses, entry.node, deadline)
    }

    if entry.event is :began(id, _) { expect begun.add(id) and not answered.has(id) }
    if entry.event is :answered(id, _) { expect answered.add(id) }
    if entry.event is :answered(id, :refused(:out_of_time)) {
      expect entry.at >= deadlines[id] and entry.at % 10ms == 0s and not begun.has(id)
    }
  }
}

type HeavyLoss = Int where 90 <= it <= 100

test "a run that leaves work undone says that it gave up, and one that loses nothing doesn't" (
  seed: Int,
  joins: Few,
  heavy: HeavyLoss,
) {
  loss = each(0, heavy)
  workload = Workload { nodes: 3, joins, requests: 8, writes: 50, loss }
  history = simulator.run(workload.scenario(seed))
  violations = checker.check(history)
  has_given_up = report.full(history, violations, :faults).contains("had settled\n\nChecks")
  expect report.one_line(history, violations).contains(", gave up, ") == has_given_up

  crashes = history.entries.filter(entry => entry.event is :suffered(:crash))
  keeps_crashed_node = not history.survivors.is_empty() and crashes.any(crash => {
    crash.node < workload.nodes
      and not history.entries.any(
        entry => entry.node == crash.node and entry.event is :removed(_, _)
      )
  })

  if keeps_crashed_node or not violations.is_empty() or loss == 100 { expect has_given_up }
  if loss == 0 { expect not has_given_up }
}
