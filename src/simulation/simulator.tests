import random
import /src/fixtures { by_n0, joins, reads, suffers, writes }
import /src/protocol/records { Answer }
import ./network { Conditions }
import ./scenario { Action, Step }

fn run_three(steps: [Step]) -> History { run(Scenario { node_count: 3, steps }) }

fn answers(steps: [Step]) -> List<(Duration, Answer)> {
  run_three(steps).entries.filter_map(entry => {
    if entry.event is :answered(_, answer) { (entry.at, answer) } else { none }
  })
}

test "a write takes one round trip, and a read waits for it" {
  expect answers([writes(0ms, 0), reads(1ms, 1)])
    == [(2ms, :written(by_n0.stamp)), (3ms, :found(by_n0))]
}

test "an update is based on the newest version that a client was told of" {
  update = Step { at: 5ms, node: 1, action: :update_newest("oat", "bench") }
  expect answers([update, writes(0ms, 0)]).last()
    == (7ms, Answer.written(Stamp { counter: 3, author: 1 }))
}

test "a crashed member holds writes up until its lease expires" {
  expect answers([suffers(0ms, 2, :crash), writes(1ms, 0)]) == [(104ms, :written(by_n0.stamp))]
}

test "a write that reached one survivor is finished for all" {
  steps = [suffers(0ms, 0, :cut(2, 5ms)), writes(0ms, 0), suffers(0ms, 0, :crash), reads(150ms, 2)]
  expect answers(steps) == [(150ms, :found(by_n0))]
}

test "a writer that stalls briefly stays a member, and answers when it resumes" {
  steps = [writes(0ms, 0), suffers(0ms, 0, :stall(10ms)), suffers(5ms, 0, :stall(15ms))]
  expect answers(steps) == [(20ms, :written(by_n0.stamp))]
  expect run_three(steps).survivors.size == 3
}

test "a node that was removed behind its back refuses to read" {
  fault = each(Fault.stall(300ms), Fault.isolate(400ms))
  expect answers([suffers(0ms, 2, fault), writes(200ms, 0), reads(300ms, 2)]).last()
    == (300ms, Answer.refused(:no_lease))
}

// The lengths allow for a node's wait for its next tick, when it renews.
test "outages of every node cost no member, if all are back within a lease of the first" (
  seed: Int,
) {
  var rng = random.new(seed), steps: List<Step> = [writes(0ms, 0)], at = 5ms
  (node_count, lease) = (rng.between(2, 6), rng.between(20, 200) * 1ms)
  for _ in 0..rng.between(1, 3) {
    shortest = lease + rng.below(300) * 1ms
    for node in 0..node_count {
      length = shortest + rng.below((lease - tick_interval).ms()) * 1ms
      steps.push(suffers(at, node, if rng.chance(0.5) { :isolate(length) } else { :stall(length) }))
    }

    at += shortest + lease * 2 + rng.below(20) * 1ms
  }

  expect run(Scenario { node_count, steps, lease }).survivors.size == node_count

  // So any one of them is enough to keep the record.
  last = rng.below(node_count)
  for node in 0..node_count {
    if node != last { steps.push(suffers(at, node, :crash)) }
  }

  history = run(Scenario { node_count, steps: steps + [reads(at + lease * 3, last)], lease })
  expect history.calls()[1].answer == :found(by_n0)
}

// With a lease that's shorter than a tick, every renewal is late.
test "a crashed member is removed within two leases and two ticks, however short the lease" {
  (node_count, lease) = (each(2, 5), each(1..=25) * 1ms)
  entries = run(Scenario { node_count, steps: [suffers(0ms, 1, :crash)], lease }).entries
  removal = entries.first_where(entry => entry.node == 1 and entry.event is :removed(_, _))
  expect removal is some(entry) and lease <= entry.at <= (lease + tick_interval) * 2
}

test "overlapping freezes stop the clock just once" {
  freeze = suffers(0ms, 2, :freeze(200ms))
  steps = [freeze, freeze, suffers(0ms, 2, :isolate(1s)), reads(299ms, 2), reads(300ms, 2)]
  expect answers(steps) == [(299ms, :found(blank)), (300ms, :refused(:no_lease))]
}

test "a removal records how long the node's lease had left by its own clock" {
  // n2's last lease runs until 140ms, and the service next hears from a node at 141ms.
  (fault, lease_left) =
    each((Fault.crash, 0s), (Fault.stall(300ms), 0s), (Fault.freeze(300ms), 95ms))

  expect run_three([suffers(45ms, 2, fault)]).entries
    .has(Entry { at: 141ms, node: 2, event: :removed(1, lease_left) })
}

test "a request's time counts on the node's own clock, and only a running node looks at it" {
  (fault, at) = each((Fault.stall(21ms), 40ms), (Fault.freeze(21ms), 50ms))
  read = Step { ..reads(2ms, 0), time_limit: 20ms }
  steps = [suffers(0ms, 2, :crash), writes(1ms, 0), read, suffers(12ms, 0, fault)]
  expect answers(steps)[0] == (at, Answer.refused(:out_of_time))
}

test "the longest time limit doesn't wrap around" {
  read = Step { ..reads(2ms, 0), time_limit: Duration.from_ms(Int.max_value()) }
  expect answers([suffers(0ms, 2, :crash), writes(1ms, 0), read])[1] == (104ms, Answer.found(by_n0))
}

fn catch_up_times(history: History) -> List<(NodeId, Duration)> {
  history.entries.filter_map(entry => {
    if entry.event is :caught_up(_) { (entry.node, entry.at) } else { none }
  })
}

test "a newcomer refuses at first, and soon has what was written before it joined" {
  steps = [writes(0ms, 0), joins(205ms, 3), reads(221ms, 3), reads(222ms, 3)]
  expect answers(steps)[1..] == [(221ms, :refused(:not_caught_up)), (222ms, :found(by_n0))]
}

test "each newcomer catches up within 100ms, however many others are joining" (seed: Int) {
  var rng = random.new(seed), steps: List<Step> = [writes(0ms, 0)]
  for node in 1..=40 {
    steps.push(joins(steps[node - 1].at + rng.below(8) * 1ms, node))
  }

  conditions = Conditions { max_delay: rng.between(1, 15) * 1ms }
  times = catch_up_times(run(Scenario { node_count: 1, steps, conditions, network_seed: seed }))
  expect times.size == 40 and times.all(((node, at)) => at <= steps[node].at + 100ms)
}

test "a newcomer turns to another member if the oldest ones can't help" {
  steps = each(
    [joins(5ms, 3), suffers(5ms, 0, :crash), suffers(5ms, 1, :stall(1s))],
    [joins(5ms, 3), suffers(5ms, 3, :cut(0, 1s)), suffers(5ms, 3, :cut(1, 1s))],
  )

  expect catch_up_times(run_three(steps)) == [(3, 32ms)]
}

// When each copy of the records was sent, by whom and to whom.
fn copies_sent(entries: [Entry]) -> List<(Duration, NodeId, NodeId)> {
  entries.filter_map(entry => {
    :sent_transfer(_, :snapshot(snapshot)) = entry.event else return none
    (entry.at, entry.node, snapshot.newcomer)
  })
}

test "however long donors pause, each sends each newcomer at most one copy on waking" (seed: Int) {
  var rng = random.new(seed), steps: List<Step> = [writes(0ms, 0)]
  (node_count, join_count) = (rng.between(1, 3), rng.between(1, 4))
  for node in node_count..node_count + join_count { steps.push(joins(15ms, node)) }
  for node in 0..node_count {
    // No FETCH can arrive at the very moment of waking, so each of these copies is for the backlog.
    (from, until) = (rng.between(15, 45) * 1ms, rng.between(5, 100) * tick_interval + 500us)
    length = until - from
    fault: Fault = if rng.chance(0.5) { :stall(length) } else { :freeze(length) }
    steps.push(suffers(from, node, fault))
  }

  max_delay = rng.between(1, 10) * 1ms
  conditions = Conditions { max_delay, loss: rng.below(20), duplicates: rng.below(20) }
  history = run(Scenario { node_count, steps, conditions, network_seed: seed })
  expect history.still_catching_up.is_empty()

  copies = copies_sent(history.entries)
  for entry in history.entries {
    if entry.event is not :resumed { continue }
    on_waking = copies.filter(((at, donor, _)) => (at, donor) == (entry.at, entry.node))
    expect on_waking.size == Set.of(on_waking).size
  }
}

test "on waking, the first FETCH that can be served is answered, for each newcomer" {
  var simulator = Simulator(Scenario { node_count: 1, steps: [] })
  for step in [suffers(0ms, 0, :stall(5ms)), joins(0ms, 1), joins(0ms, 2)] { simulator.act(step) }
  simulator.run_until(1ms)

  // The news of the joins comes between the two rounds.
  fetches = [1, 1, 2].map(newcomer => Input.transfer(:fetch(newcomer)))
  news = Input.renewal(:granted(simulator.membership.view, 100ms))
  for input in fetches + [news] + fetches { simulator.deliver(0, input) }
  simulator.run_until(5ms)
  expect copies_sent(simulator.entries) == [(5ms, 0, 1), (5ms, 0, 2)]
  expect simulator.entries.count(entry => entry.event is :received_transfer(_)) == 6
}

test "a newcomer whose copy is lost gets another, even from a donor that stalls again" {
  (second_stall, again) = each((0ms, 71ms), (28ms, 95ms))
  steps = [
    joins(15ms, 1),
    suffers(25ms, 0, :stall(40ms)),
    suffers(64ms, 0, :cut(1, 2ms)),
    suffers(67ms, 0, :stall(second_stall)),
  ]

  history = run(Scenario { node_count: 1, steps })
  expect copies_sent(history.entries) == [(65ms, 0, 1), (again, 0, 1)]
  expect catch_up_times(history) == [(1, again + 1ms)]
}

test "a donor that's running answers every FETCH, even two at one time" {
  conditions = Conditions { duplicates: 100 }
  history = run(Scenario { node_count: 1, steps: [joins(5ms, 1)], conditions })
  expect copies_sent(history.entries) == [(21ms, 0, 1), (21ms, 0, 1)]
}

test "writes finish while a newcomer is still catching up" {
  // The answer comes before the newcomer's next request for the records.
  expect answers([joins(5ms, 3), writes(12ms, 0)]) == [(14ms, :written(by_n0.stamp))]
}

test "a newcomer finishes a write that it copied, when it's the only node left" {
  stuck_write = [suffers(0ms, 2, :crash), writes(0ms, 0)]
  missed_invalidations = [0, 1].map(peer => suffers(5ms, 3, :cut(peer, 15ms)))
  crashes = [0, 1].map(node => suffers(21ms, node, :crash))  // just after they send their copies
  steps = stuck_write[..] + [joins(5ms, 3)] + missed_invalidations + crashes + [reads(300ms, 3)]
  expect answers(steps) == [(300ms, :found(by_n0))]
}

test "a run ends even if every node crashes or every packet is lost" {
  expect run_three(List.filled_by(3, node => suffers(0ms, node, :crash))).survivors.is_empty()

  silent = Scenario { node_count: 3, steps: [writes(0ms, 0)], conditions: Conditions { loss: 100 } }
  expect not run(silent).survivors[0].copies["oat"].is_valid
}

test "a run waits for a newcomer that's out of reach" {
  history =
    run_three([joins(0ms, 3), suffers(0ms, 3, each(Fault.isolate(50ms), Fault.stall(50ms)))])
  expect history.survivors.size == 4
}

test "a run ends as soon as it's clear that nobody is left to catch up from" {
  crashes = List.filled_by(3, node => suffers(0ms, node, :crash))
  history = run_three(crashes + [joins(5ms, 3), joins(5ms, 4)])
  expect history.survivors.is_empty() and history.still_catching_up == [3, 4]
  expect history.entries.all(entry => entry.at < 50ms)
}

// `joined_at` says when each node starts.
fn any_step(edit rng: random.Rng, joined_at: [Duration]) -> Step {
  (node, length) = (rng.below(joined_at.size), rng.below(200) * 1ms)
  at = joined_at[node] + rng.below(if node < 3 { 200 } else { 40 }) * 1ms
  actions: List<Action> = [
    :ask("oat", :read),
    :ask("oat", :write("freezer")),
    :update_newest("oat", "bench"),
    :suffer(:crash),
    :suffer(:stall(length)),
    :suffer(:freeze(length)),
    :suffer(:isolate(length)),
    :suffer(:cut((node + 1) % 3, length)),
  ]

  Step { at, node, action: actions[rng.below(actions.size)] }
}

// Everything but the packets, of which a few harmless ones may still be on their way.
fn outcome(history: History) -> (List<Entry>, List<(NodeId, RecordCopy)>) {
  entries = history.entries.filter(entry => {
    entry.event is not :sent(_, _, _)
      | :received(_, _)
      | :sent_transfer(_, _)
      | :received_transfer(_)
  })

  (entries, history.survivors.map(survivor => (survivor.node, survivor.copy_of("oat"))))
}

// These networks lose nothing and are much quicker than a lease, so only a step can cost a member.
test "nothing more would have happened if a run had gone on" (seed: Int) {
  var rng = random.new(seed)
  join_count = each(0, 2)
  for _ in 0..20 {
    var steps = List<Step>(), joined_at = List.filled(3, 0ms)
    for node in 3..3 + join_count {
      joined_at.push(joined_at[node - 1] + rng.below(100) * 1ms)
      steps.push(joins(joined_at[node], node))
    }

    for _ in 0..rng.between(1, 6 + join_count * 2) { steps.push(any_step(edit rng, joined_at)) }
    conditions = Conditions { max_delay: if rng.chance(0.5) { 1ms } else { 20ms }, duplicates: 10 }
    scenario = Scenario { node_count: 3, steps, conditions, network_seed: seed }

    var longer = run(Scenario { ..scenario, steps: steps + [suffers(1s, 0, :isolate(0s))] })
    longer.entries.retain(entry => (entry.at, entry.event) != (1s, :suffered(:isolate(0s))))
    expect outcome(run(scenario)) == outcome(longer)
  }
}
