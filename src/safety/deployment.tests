// The proofs are only worth having if the adversary can make real runs.
import random
import /src/protocol/records { Operation }

fn Deployment.ask(
  edit self,
  id: NodeId,
  operation: Operation,
  time_limit: Duration? = none,
) -> List<Output> {
  @deliver(id, :request(Request { id: @requests.size, sample: "oat", operation, time_limit }))
}

// Passes on the messages among these outputs, and those that they lead to. Returns the answers.
fn Deployment.settle(edit self, take outputs: List<Output>, reachable: [NodeId]) -> List<Answer> {
  var answers = List<Answer>()
  while outputs.pop() is some(output) {
    if output is :answer(_, answer) { answers.push(answer) }
    (recipients, input) = match output {
      :send(to, sample, message) => (to, Input.message(sample, message))
      :transfer(to, transfer) => (to, Input.transfer(transfer))
      else => continue
    }

    for id in recipients {
      if reachable.has(id) { outputs.append(@deliver(id, input)) }
    }
  }

  answers
}

fn Deployment.extend_lease(edit self, id: NodeId) -> List<Output> {
  some(:renew(asked_at, has_caught_up)) =
    @deliver(id, :tick).first() else panic("a tick asks for a lease")
  renewal = @renew(id, asked_at, has_caught_up)
  @deliver(id, :renewal(renewal))
}

test "a write waits for a silent node to be removed, which then refuses to read" {
  var world = Deployment(3, 100ms, "oat")
  invalidation = world.ask(0, :write("freezer"))
  expect world.settle(invalidation, [0, 1]).is_empty()

  world.hurry(1, 1s)
  world.wait(50ms)
  _ = world.extend_lease(0) + world.extend_lease(1)
  world.wait(50ms)
  replays = world.extend_lease(0) + world.extend_lease(1)

  version = Version { stamp: Stamp { counter: 2, author: 0 }, location: "freezer" }
  expect world.settle(replays, [0, 1]) == [:written(version.stamp)]
  expect world.ask(1, :read) == [:answer(1, :found(version))]
  expect world.ask(2, :read) == [:answer(2, :refused(:no_lease))]
}

test "a newcomer takes over a record from the last original node" {
  var world = Deployment(1, 100ms, "oat")
  _ = world.ask(0, :write("freezer"))
  world.join()
  _ = world.extend_lease(1) + world.extend_lease(0)
  expect world.ask(1, :read) == [:answer(1, :refused(:not_caught_up))]

  fetch = world.deliver(1, :tick)
  _ = world.settle(fetch, [0, 1])
  for _ in 0..2 {
    world.wait(50ms)
    _ = world.extend_lease(1)
  }

  version = Version { stamp: Stamp { counter: 2, author: 0 }, location: "freezer" }
  expect world.membership.view.members == Set.of([1])
  expect world.ask(1, :read) == [:answer(2, :found(version))]
}

// Half the time this is one of the latest, or no write would get far.
fn pick(edit rng: random.Rng, size: Size) -> Int? {
  if size == 0 { return none }
  size - 1 - rng.below(if rng.chance(0.5) { min(size, 3) } else { size })
}

// Makes one of the adversary's moves, which may deliver anything that was ever sent, to any node.
fn Deployment.meddle(edit self, id: NodeId, edit rng: random.Rng) {
  match rng.below(20) {
    0..=1 => {
      held = @machines[id].node.replicas.get("oat")?.replica.held else blank
      location = "rack-{@requests.size}"
      operations: List<Operation> = [:read, :write(location), :update(location, held.stamp)]
      operation = operations[rng.below(operations.size)]
      is_limited = operation is not :write(_) and rng.chance(0.3)
      _ = @ask(id, operation, if is_limited { rng.between(1, 30) * 1ms } else { none })
    }
    2 => @wait(rng.below(20) * 1ms)
    3 => @hurry(id, rng.below(20) * 1ms)
    4..=5 => _ = @deliver(id, :tick)
    6..=8 => {
      renewal = @machines[id].renewals[pick(edit rng, @machines[id].renewals.size) else return]
      _ = @deliver(id, :renewal(renewal))
    }
    else => match @machines[id].outputs[pick(edit rng, @machines[id].outputs.size) else return] {
      :renew(asked_at, has_caught_up) => _ = @renew(id, asked_at, has_caught_up)
      :send(_, sample, message) =>
        _ = @deliver(rng.below(@machines.size), :message(sample, message))
      :transfer(_, transfer) => _ = @deliver(rng.below(@machines.size), :transfer(transfer))
      :began(_, _) | :answer(_, _) => {}
    }
  }
}

// Gives these nodes a perfect network for long enough to remove the others and replay their writes.
fn Deployment.recover(edit self, running: [NodeId]) {
  for _ in 0..20 {
    @wait(10ms)
    for id in running {
      var outputs = @deliver(id, :tick)
      if outputs.first() is some(:renew(asked_at, has_caught_up)) {
        renewal = @renew(id, asked_at, has_caught_up)
        outputs.append(@deliver(id, :renewal(renewal)))
      }

      _ = @settle(outputs, running)
    }
  }
}

// The proofs would allow a node that panics or stays stuck. They do rule out serving a request
// twice (rule 10), and this checks that too.
test "whatever the adversary did, the survivors recover and serve each request once" (seed: Int) {
  var rng = random.new(seed), world = Deployment(4, 100ms, "oat")
  var asked_of = Map<RequestId, NodeId>()
  join_count = each(0, 3)
  for move in 0..400 + join_count * 200 {
    if move % 200 == 50 and world.machines.size < 4 + join_count { world.join() }
    id = rng.below(world.machines.size)
    world.meddle(id, edit rng)
    if world.requests.size > asked_of.size { asked_of[asked_of.size] = id }
  }

  var running = world.membership.view.members.keys()
  rng.shuffle(edit running)
  donor = running.find_where(id => world.machines[id].node.has_caught_up())
    else panic("some member should have the records")
  running.swap(0, donor)
  running.truncate(rng.between(1, running.size))
  world.recover(running)

  var begun = Set<RequestId>(), answered = Set<RequestId>(), refused = Set<RequestId>()
  for output in world.machines.flat_map(machine => machine.outputs) {
    if output is :began(id, _) { expect begun.add(id) }
    if output is :answer(id, _) { expect answered.add(id) }
    if output is :answer(id, :refused(_)) { refused.add(id) }
  }

  expect not begun.has_any(refused)

  var versions = Set<Version>()
  for id in world.membership.view.members.keys() {
    expect running.has(id) and asked_of.all((request, node) => node != id or answered.has(request))
    [:answer(_, :found(version))] =
      world.ask(id, :read) else panic("a survivor should read at once")
    versions.add(version)
  }

  expect versions.size == 1
}
