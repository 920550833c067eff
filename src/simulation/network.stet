// A network that delays, reorders, loses and duplicates packets, and whose links can be cut.
import random
import /src/protocol/records { NodeId }

pub const min_delay = 1ms

pub type Percent = Int where 0 <= it <= 100

// How long a packet takes.
pub type Delay = Duration
  where it >= min_delay, "must be at least 1ms", it <= 1h, "must be at most 1h"

// The defaults make a perfect network.
pub data Conditions { max_delay: Delay = min_delay, loss: Percent = 0, duplicates: Percent = 0 }

pub type Endpoint = node(NodeId) | membership_service

pub type Network {
  conditions: Conditions,
  rng: random.Rng,
  isolated_until: Map<NodeId, Duration> = Map(),
  cut_until: Map<(NodeId, NodeId), Duration> = Map(),
}

pub fn Network.new(conditions: Conditions, seed: Int) -> Network {
  Network { conditions, rng: random.new(seed) }
}

// Loses what's sent either way from now on. Packets that are already in flight still arrive.
pub fn Network.cut(edit self, node: NodeId, peer: NodeId, until: Duration) {
  edit end = @cut_until.get_or_insert(link(node, peer), until)
  end = max(end, until)
}

// The same for all of a node's links, including the one to the membership service.
pub fn Network.isolate(edit self, node: NodeId, until: Duration) {
  edit end = @isolated_until.get_or_insert(node, until)
  end = max(end, until)
}

// Returns the time at which each copy of a packet arrives.
pub fn Network.send(edit self, from: Endpoint, to: Endpoint, now: Duration) -> List<Duration> {
  is_cut = @is_isolated(from, now) or @is_isolated(to, now) or @is_link_down(from, to, now)
  if is_cut or @rng.below(100) < @conditions.loss { return [] }

  copies = if @rng.below(100) < @conditions.duplicates { 2 } else { 1 }
  longest = @conditions.max_delay.micros()
  List.filled_by(copies, _ => now + @rng.between(min_delay.micros(), longest) * 1us)
}

fn Network.is_isolated(self, endpoint: Endpoint, now: Duration) -> Bool {
  endpoint is :node(node) and @isolated_until.get(node) is some(until) and now < until
}

fn Network.is_link_down(self, from: Endpoint, to: Endpoint, now: Duration) -> Bool {
  (:node(near), :node(far)) = (from, to) else return false
  @cut_until.get(link(near, far)) is some(until) and now < until
}

// A link has the same name from either end.
fn link(one: NodeId, other: NodeId) -> (NodeId, NodeId) { (min(one, other), max(one, other)) }
