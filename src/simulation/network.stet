// A network that delays, reorders, loses and duplicates packets, and whose links can be cut.
import random
import /src/protocol/records { NodeId }

pub const min_delay = 1ms

pub type Percent = Int where 0 <= it <= 100
pub type Delay = Duration where it >= min_delay, "must be at least 1ms"

// The defaults make a perfect network.
pub data Conditions { max_delay: Delay = min_delay, loss: Percent = 0, duplicates: Percent = 0 }

pub type Endpoint = node(NodeId) | membership_service

// Without a peer, the node is cut off from everything.
data Outage { node: NodeId, peer: NodeId?, until: Duration }

pub type Network { conditions: Conditions, rng: random.Rng, outages: List<Outage> = [] }

pub fn Network.new(conditions: Conditions, seed: Int) -> Network {
  Network { conditions, rng: random.new(seed) }
}

// Loses what's sent either way from now on. Packets that are already in flight still arrive.
pub fn Network.cut(edit self, node: NodeId, peer: NodeId?, until: Duration) {
  @outages.push(Outage { node, peer, until })
}

// Returns the time at which each copy of a packet arrives.
pub fn Network.send(edit self, from: Endpoint, to: Endpoint, now: Duration) -> List<Duration> {
  @outages.retain(outage => now < outage.until)
  is_cut = @outages.any(outage => outage.covers(from, to) or outage.covers(to, from))
  if is_cut or @rng.below(100) < @conditions.loss { return [] }

  copies = if @rng.below(100) < @conditions.duplicates { 2 } else { 1 }
  longest = @conditions.max_delay.micros()
  List.filled_by(copies, _ => now + @rng.between(min_delay.micros(), longest) * 1us)
}

fn Outage.covers(self, near: Endpoint, far: Endpoint) -> Bool {
  near == :node(@node) and if @peer is some(peer) { far == :node(peer) } else { true }
}
