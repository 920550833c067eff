// The proofs are only worth having if the adversary can make real runs.
import /src/protocol/records { Operation }

fn Deployment.ask(edit self, id: NodeId, operation: Operation) -> List<Output> {
  @deliver(id, :request(Request { id: @requests.size, sample: "oat", operation }))
}

// Passes on the messages among these outputs, and those that they lead to. Returns the answers.
fn Deployment.settle(edit self, take outputs: List<Output>, reachable: [NodeId]) -> List<Answer> {
  var answers = List<Answer>()
  while outputs.pop() is some(output) {
    if output is :answer(_, answer) { answers.push(answer) }
    :send(recipients, sample, message) = output else continue
    for id in recipients {
      if reachable.has(id) { outputs.append(@deliver(id, :message(sample, message))) }
    }
  }

  answers
}

fn Deployment.extend_lease(edit self, id: NodeId) -> List<Output> {
  some(:renew(asked_at)) = @deliver(id, :tick).first() else panic("a tick asks for a lease")
  renewal = @renew(id, asked_at)
  @deliver(id, :renewal(renewal))
}

test "a write waits for a silent node to be removed, which then refuses to read" {
  var world = Deployment(3, 100ms, "oat")
  invalidation = world.ask(0, :write("freezer"))
  expect world.settle(invalidation, [0, 1]).is_empty()

  world.hurry(1, 1s)
  world.wait(50ms)
  _ = world.extend_lease(1)
  world.wait(50ms)
  replays = world.extend_lease(0) + world.extend_lease(1)

  version = Version { stamp: Stamp { counter: 2, author: 0 }, location: "freezer" }
  expect world.settle(replays, [0, 1]) == [:written(version.stamp)]
  expect world.ask(1, :read) == [:answer(1, :found(version))]
  expect world.ask(2, :read) == [:answer(2, :refused)]
}
