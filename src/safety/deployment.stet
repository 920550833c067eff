// The real nodes and the real membership service, under an adversary that takes the simulator's
// place. It may deliver anything that was ever sent, any number of times or never, and make
// requests and ticks when it likes. A crash or a stall is a node that it leaves alone. What's
// proved here holds for every such run, with any number of nodes.
import /src/protocol/membership { Membership, Renewal, View }
import /src/protocol/node { Input, Node, Output, serves_nobody }
import /src/protocol/records { NodeId }

// A node, and all that it has put on the network or been sent by the service.
data Machine {
  node: Node,
  lead: Duration = 0s,  // how far its clock is ahead of the service's
  outputs: List<Output> = [],
  renewals: List<Renewal> = [],
}

pub type Deployment {
  machines: List<Machine>,
  membership: Membership,
  now: Duration = 0s,  // by the service's clock
}
  claim @machines.size == @membership.expiries.size and @now >= 0s and @membership.lease >= 0s
  claim every id, machine in @machines { machine.node.id == id and machine.lead >= 0s }
  claim every machine in @machines {
    every output in machine.outputs {
      if output is :renew(asked_at) { asked_at <= @now + machine.lead }
    }
  }
  // The service removes a node only after its expiry, and no lease outlasts that, wherever it is.
  claim every id, expiry in @membership.expiries {
    @membership.view.members.has(id) or expiry <= @now
  }
  claim every id, machine in @machines {
    is_covered(@membership, id, machine.node.view, machine.node.lease_until, machine.lead)
  }
  claim every id, machine in @machines {
    every renewal in machine.renewals {
      if renewal is :granted(view, until) { is_covered(@membership, id, view, until, machine.lead) }
    }
  }

// True if a grant leaves out none of today's members, and ends before the service gives up on it.
spec fn is_covered(
  service: Membership,
  id: NodeId,
  view: View,
  until: Duration,
  lead: Duration,
) -> Bool {
  (every member in service.view.members { view.members.has(member) })
    and service.expiries.get(id) is some(expiry)
    and until <= expiry + lead
}

pub fn Deployment.new(node_count: Size, lease: Duration) -> Deployment {
  require lease >= 0s

  membership = Membership(node_count, lease)
  machines = List.filled_by(node_count, id => Machine { node: Node(id, membership.view, lease) })
  Deployment { machines, membership }
}

pub fn Deployment.wait(edit self, time: Duration) {
  require time >= 0s

  @now += time
}

// A node's clock may run faster than the service's, but never slower.
pub fn Deployment.hurry(edit self, id: NodeId, time: Duration) {
  require id < @machines.size, time >= 0s

  @machines[id].lead += time
}

pub fn Deployment.renew(edit self, id: NodeId, asked_at: Duration) -> Renewal {
  require id < @machines.size, @machines[id].outputs.has(:renew(asked_at))

  renewal = @membership.renew(id, asked_at, @now)
  @machines[id].renewals.push(renewal)
  renewal
}

pub fn Deployment.deliver(edit self, id: NodeId, input: Input) -> List<Output> {
  require id < @machines.size
  proved require @may_deliver(id, input)

  // A node that has been removed serves nobody, whether or not it has heard.
  claim @membership.view.members.has(id) or serves_nobody(result)

  outputs = @machines[id].node.handle(input, @now + @machines[id].lead)
  @machines[id].outputs.extend(outputs)
  outputs
}

pub spec fn Deployment.may_deliver(self, id: NodeId, input: Input) -> Bool {
  match input {
    :renewal(renewal) => @machines.get(id) is some(machine)
      and any sent in machine.renewals { identical(sent, renewal) }
    :request(_) | :message(_, _) | :tick => true
  }
}

// While a node's lease runs by its own clock, it's a member, and is in every node's view.
pub proof fn leaseholders_are_in_every_view(world: Deployment, id: NodeId) {
  require id < world.machines.size
  require world.now + world.machines[id].lead < world.machines[id].node.lease_until

  claim world.membership.view.members.has(id)
  claim every machine in world.machines { machine.node.view.members.has(id) }
}
