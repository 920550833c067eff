import random
import /src/protocol/records { Answer, Version }
import ./network { Conditions }
import ./scenario { Step }

const by_n0 = Version { stamp: Stamp { counter: 2, author: 0 }, location: "freezer" }

fn writes(at: Duration) -> Step { Step { at, node: 0, action: :ask("oat", :write("freezer")) } }

fn reads(at: Duration, node: NodeId) -> Step { Step { at, node, action: :ask("oat", :read) } }

fn suffers(at: Duration, node: NodeId, fault: Fault) -> Step {
  Step { at, node, action: :suffer(fault) }
}

fn run_three(steps: [Step]) -> History { run(Scenario { node_count: 3, steps }) }

fn answers(steps: [Step]) -> List<(Duration, Answer)> {
  run_three(steps).entries.filter_map(entry => {
    if entry.event is :answered(_, answer) { (entry.at, answer) } else { none }
  })
}

test "a write takes one round trip, and a read waits for it" {
  expect answers([writes(0ms), reads(1ms, 1)])
    == [(2ms, :written(by_n0.stamp)), (3ms, :found(by_n0))]
}

test "a crashed member holds writes up until its lease expires" {
  expect answers([suffers(0ms, 2, :crash), writes(1ms)]) == [(104ms, :written(by_n0.stamp))]
}

test "a write that reached one survivor is finished for all" {
  steps = [suffers(0ms, 0, :cut(2, 5ms)), writes(0ms), suffers(0ms, 0, :crash), reads(150ms, 2)]
  expect answers(steps) == [(150ms, :found(by_n0))]
}

test "a writer that stalls briefly stays a member, and answers when it resumes" {
  steps = [writes(0ms), suffers(0ms, 0, :stall(10ms)), suffers(5ms, 0, :stall(15ms))]
  expect answers(steps) == [(20ms, :written(by_n0.stamp))]
  expect run_three(steps).survivors.size == 3
}

test "a node that was removed behind its back refuses to read" {
  fault = each(Fault.stall(300ms), Fault.isolate(400ms))
  expect answers([suffers(0ms, 2, fault), writes(200ms), reads(300ms, 2)]).last()
    == (300ms, Answer.refused(:no_lease))
}

test "overlapping freezes stop the clock just once" {
  freeze = suffers(0ms, 2, :freeze(200ms))
  steps = [freeze, freeze, suffers(0ms, 2, :isolate(1s)), reads(299ms, 2), reads(300ms, 2)]
  expect answers(steps) == [(299ms, :found(blank)), (300ms, :refused(:no_lease))]
}

test "a removal records how long the node's lease had left by its own clock" {
  // n2's last lease runs until 140ms, and the service next hears from a node at 141ms.
  (fault, lease_left) =
    each((Fault.crash, 0s), (Fault.stall(300ms), 0s), (Fault.freeze(300ms), 95ms))

  expect run_three([suffers(45ms, 2, fault)]).entries
    .has(Entry { at: 141ms, node: 2, event: :removed(1, lease_left) })
}

test "an update is based on the newest version that a client was told of" {
  update = Step { at: 5ms, node: 1, action: :update_newest("oat", "bench") }
  expect answers([update, writes(0ms)]).last()
    == (7ms, Answer.written(Stamp { counter: 3, author: 1 }))
}

test "a run ends even if every node crashes or every packet is lost" {
  expect run_three(List.filled_by(3, node => suffers(0ms, node, :crash))).survivors.is_empty()

  silent = Scenario { node_count: 3, steps: [writes(0ms)], conditions: Conditions { loss: 100 } }
  expect not run(silent).survivors[0].copies["oat"].is_valid
}

fn any_step(edit rng: random.Rng) -> Step {
  (at, node, length) = (rng.below(200) * 1ms, rng.below(3), rng.below(200) * 1ms)
  actions: List<Action> = [
    :ask("oat", :read),
    :ask("oat", :write("freezer")),
    :update_newest("oat", "bench"),
    :suffer(:crash),
    :suffer(:stall(length)),
    :suffer(:freeze(length)),
    :suffer(:isolate(length)),
    :suffer(:cut((node + 1) % 3, length)),
  ]

  Step { at, node, action: actions[rng.below(actions.size)] }
}

// Everything but the packets, of which a few harmless ones may still be on their way.
fn outcome(history: History) -> (List<Entry>, List<(NodeId, RecordCopy)>) {
  entries = history.entries.filter(entry => entry.event is not :sent(_, _, _) | :received(_, _))
  (entries, history.survivors.map(survivor => (survivor.node, survivor.copy_of("oat"))))
}

// These networks lose nothing and are much quicker than a lease, so only a step can cost a member.
test "nothing more would have happened if a run had gone on" (seed: Int) {
  var rng = random.new(seed)
  for _ in 0..20 {
    var steps = List<Step>()
    for _ in 0..rng.between(1, 6) { steps.push(any_step(edit rng)) }
    conditions = Conditions { max_delay: if rng.chance(0.5) { 1ms } else { 20ms }, duplicates: 10 }
    scenario = Scenario { node_count: 3, steps, conditions, network_seed: seed }

    var longer = run(Scenario { ..scenario, steps: steps + [suffers(1s, 0, :isolate(0s))] })
    longer.entries.retain(entry => (entry.at, entry.event) != (1s, :suffered(:isolate(0s))))
    expect outcome(run(scenario)) == outcome(longer)
  }
}
