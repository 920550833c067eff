// What clients can rely on, at every point in every run of a Deployment.
part of deployment

// While a node's lease runs by its own clock, it's a member, and is in every node's view.
pub proof fn leaseholders_are_in_every_view(world: Deployment, id: NodeId) {
  require id < world.machines.size
  require world.now + world.machines[id].lead < world.machines[id].node.lease_until

  claim world.membership.view.members.has(id)
  claim every machine in world.machines { machine.node.view.members.has(id) }
}
