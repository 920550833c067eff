// Makes a random scenario from a seed: mostly reads, with faults that are aimed at nodes that are
// writing unless it asks for bystanders.
//
// People note a seed in order to repeat its run. Every draw here comes from one stream, so adding,
// dropping or moving one gives those seeds other scenarios.
import cli
import random
import ./protocol/node { tick_interval }
import ./protocol/records { NodeId }
import ./simulation/network { Conditions, Delay, Percent }
import ./simulation/scenario { Action, Fault, NodeCount, Scenario, Step, default_lease, max_nodes }

type SampleCount = Int where it >= 1
type Interval = Duration where it >= 1ms, "must be at least 1ms", it <= 1h, "must be at most 1h"
type TimeLimit = Duration where it >= 1ms, "must be at least 1ms"

pub data Workload {
  nodes: NodeCount = 5,  // how many replicas there are at first
  joins: Size = 0,  // how many newcomers join later
  requests: Size = 1000,  // how many requests the clients make
  samples: SampleCount = 4,  // how many records they use
  writes: Percent = 10,  // the percentage that are writes, half of them conditional
  max_gap: Interval = 4ms,  // the longest time between two requests
  deadline: TimeLimit? = none,  // how long a client waits for a read or an update
  stalls: Size = 3,  // how many writers stall
  crashes: Size = 1,  // how many writers crash
  partitions: Size = 1,  // how many writers are cut off from the network
  cuts: Size = 0,  // how many writers lose their link to one other node
  freezes: Size = 0,  // how many writers stall with their clocks stopped, which is unsafe
  bystanders: Percent = 0,  // the percentage of those faults that needn't strike a writer
  rivals: Percent = 0,  // the percentage of the rest that cut a writer off from a rival
  lease: Interval = default_lease,  // how long a permission to read lasts
  max_delay: Delay = 5ms,  // the longest time that a packet takes
  loss: Percent = 2,  // the percentage of packets that are lost
  duplicates: Percent = 2,  // the percentage of packets that arrive twice
}
  where nodes + joins <= max_nodes, "a run may have at most 1,000 nodes, counting newcomers",
    crashes < nodes + joins, "--crashes must leave at least one node",
    stalls + crashes + partitions + cuts + freezes <= requests,
    "there are more faults than requests"

pub Workload is cli.Cli

type FaultKind = stall | crash | partition | cut | freeze

// What the generator adds next. A fault comes with a request, and a join doesn't.
type Turn = request | fault(FaultKind) | join

// A node that a fault has probably put out of the cluster. Clients keep trying it for a while,
// since that's when it could give a stale answer.
data Casualty { node: NodeId, tried_until: Duration }

type Generator {
  workload: Workload,
  rng: random.Rng,
  turns: List<Turn>,  // those that are left, with the next one last
  node_count: Size,
  healthy: List<NodeId>,
  spare_nodes: Size,  // how many more can be lost, besides those that are to crash
  casualties: List<Casualty> = [],
  now: Duration = 0s,
  steps: List<Step> = [],
}

pub fn Workload.scenario(self, seed: Int) -> Scenario {
  // No options get past the limits.
  claim result.node_count + @joins <= 1000
  claim result.lease <= 1h and result.conditions.max_delay <= 1h and @max_gap <= 1h

  var rng = random.stream(seed, 1)
  turns = @shuffled_turns(edit rng)
  var generator = Generator {
    workload: self,
    rng,
    turns,
    node_count: @nodes,
    healthy: List.filled_by(@nodes, id => id),
    spare_nodes: @nodes + @joins - 1 - @crashes,
  }

  while generator.turns.pop() is some(turn) {
    generator.now += generator.time_up_to(@max_gap)
    generator.take_turn(turn)
  }

  for edit step in generator.steps {
    if step.action is :ask(_, :read) | :update_newest(_, _) { step.time_limit = @deadline }
  }

  Scenario {
    node_count: @nodes,
    steps: take generator.steps,
    lease: @lease,
    conditions: Conditions { max_delay: @max_delay, loss: @loss, duplicates: @duplicates },
    network_seed: seed,
  }
}

// Returns them with the first turn last, since the generator pops them.
fn Workload.shuffled_turns(self, edit rng: random.Rng) -> List<Turn> {
  var turns = List<Turn>()
  turns.grow_by(@stalls, :fault(:stall))
  turns.grow_by(@crashes, :fault(:crash))
  turns.grow_by(@partitions, :fault(:partition))
  turns.grow_by(@cuts, :fault(:cut))
  turns.grow_by(@freezes, :fault(:freeze))
  turns.grow_to(@requests, :request)
  turns.grow_by(@joins, :join)
  rng.shuffle(edit turns)

  // Either order is as random, but a seed's turns run in the order that the shuffle left them.
  turns.reverse()
  turns
}

fn Generator.take_turn(edit self, turn: Turn) {
  match turn {
    :request => @add_request()
    :join => @add_join()
    // The only running node mustn't crash, so the crash changes places with the next join.
    :fault(:crash) if @healthy.size == 1 => {
      position =
        @turns.find_last_where(later => later == :join) else panic("the crashes leave a node")
      @turns[position] = turn
      @add_join()
    }
    :fault(kind) => {
      node = @healthy[@rng.below(@healthy.size)]
      @add_fault(kind, node)
    }
  }
}

fn Generator.time_up_to(edit self, limit: Duration) -> Duration {
  @rng.between(0, limit.micros()) * 1us
}

fn Generator.any_sample(edit self) -> Text { "sample-{@rng.below(@workload.samples)}" }

fn Generator.happens(edit self, chance: Percent) -> Bool { @rng.below(100) < chance }

// Unlike `happens`, this draws nothing at 0%, so an option that's off has no effect on later draws.
// Using either in place of the other would change the scenarios whose chance is 0%.
fn Generator.happens_if_enabled(edit self, chance: Percent) -> Bool {
  chance > 0 and @happens(chance)
}

// Returns none if no other node is healthy.
fn Generator.any_peer(edit self, node: NodeId) -> NodeId? {
  peers = @healthy.filter(id => id != node)
  @rng.choice(peers)
}

fn Generator.any_write(edit self, sample: Str) -> Action {
  location = "rack-{@steps.size}"  // No two writes use the same one.
  if @rng.chance(0.5) { :ask(sample, :write(location)) } else { :update_newest(sample, location) }
}

fn Generator.add_request(edit self) {
  @casualties.retain(casualty => @now < casualty.tried_until)
  nodes = @healthy + @casualties.map(casualty => casualty.node)
  node = nodes[@rng.below(nodes.size)]
  action = if @happens(@workload.writes) {
    sample = @any_sample()
    @any_write(sample)
  } else {
    :ask(@any_sample(), :read)
  }

  @steps.push(Step { at: @now, node, action })
}

// Few faults would strike a newcomer while it's catching up, so some are brought forward to do so.
fn Generator.add_join(edit self) {
  newcomer = @node_count
  @node_count += 1
  @healthy.push(newcomer)
  @steps.push(Step { at: @now, node: newcomer, action: :join })

  if not @happens(25) { return }
  position = @turns.find_last_where(turn => turn is :fault(_)) else return
  :fault(kind) = @turns.remove(position) else panic("that turn is a fault")
  @now += @time_up_to(tick_interval * 2)
  @add_fault(kind, newcomer)
}

// The fault strikes at about the time that the node's invalidations land, if it's writing.
fn Generator.add_fault(edit self, kind: FaultKind, node: NodeId) {
  if @happens_if_enabled(@workload.bystanders) { @add_request() } else { @add_write(node) }
  is_long = @outlasts_lease(kind)
  fault = @any_fault(kind, node, is_long) else return
  step = Step { at: @now + @time_up_to(@workload.max_delay), node, action: :suffer(fault) }
  @steps.push(step)
  if is_long { @spare_nodes -= 1 }
  if is_long or kind == :crash { @add_casualty(node, step.ends_at()) }
}

// Draws whether a fault is a long one, which will probably cost the cluster its node.
fn Generator.outlasts_lease(edit self, kind: FaultKind) -> Bool {
  can_spare_node = @spare_nodes > 0 and @healthy.size > 1
  kind is not :crash | :cut and can_spare_node and @rng.chance(0.5)
}

// Returns none for a cut, if there's no healthy node to cut this one off from.
fn Generator.any_fault(edit self, kind: FaultKind, node: NodeId, is_long: Bool) -> Fault? {
  // A crash or a cut doesn't use this length, but skipping the draw would change the later ones.
  lease = @workload.lease
  length = if is_long { lease + @time_up_to(lease * 2) } else { @time_up_to(lease / 2) }
  match kind {
    :stall => :stall(length)
    :crash => :crash
    :partition => :isolate(length)
    :cut => if @any_peer(node) is some(peer) { @cut_from(peer) } else { none }
    :freeze => :freeze(length)
  }
}

fn Generator.add_casualty(edit self, node: NodeId, fault_ends_at: Duration) {
  @healthy.retain(id => id != node)
  @casualties.push(Casualty { node, tried_until: fault_ends_at + @workload.lease / 2 })
}

// Rivals that can't reach each other are both still trying when one of them is removed, which is
// when the rules about epochs matter.
fn Generator.add_write(edit self, node: NodeId) {
  sample = @any_sample()
  if @happens_if_enabled(@workload.rivals) and @any_peer(node) is some(rival) {
    cut = @cut_from(rival)
    @steps.push(Step { at: @now, node, action: :suffer(cut) })
    write = @any_write(sample)
    @steps.push(Step { at: @now, node: rival, action: write })
  }

  write = @any_write(sample)
  @steps.push(Step { at: @now, node, action: write })
}

// Both nodes can still renew their leases, so a cut costs no members however long it lasts.
fn Generator.cut_from(edit self, peer: NodeId) -> Fault {
  :cut(peer, @time_up_to(@workload.lease * 3))
}
