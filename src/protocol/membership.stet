// The membership service. It hands out leases, which are permissions to serve clients for a while,
// and removes the members whose leases have expired.
import ./records { NodeId }

// The members at one time. Each change of membership starts a new epoch.
pub data View { epoch: Size, members: Set<NodeId> }

pub fn View.first(node_count: Size) -> View {
  claim result.epoch == 0
  claim every node: NodeId { result.members.has(node) == (node < node_count) }

  var members = Set<NodeId>()
  for node in 0..node_count { members.add(node) }
  View { epoch: 0, members }
}

pub type Renewal = granted(View, until: Duration) | removed

pub type Membership {
  pub readonly view: View,
  pub readonly lease: Duration,
  pub readonly expiries: List<Duration>,  // for each node, by the service's clock
}

// Every node starts with a lease.
pub fn Membership.new(node_count: Size, lease: Duration) -> Membership {
  Membership { view: View.first(node_count), lease, expiries: List.filled(node_count, lease) }
}

// Extends a member's lease, and removes those that have expired. Removing them only here means that
// the cluster always keeps a member that was recently heard from.
//
// The node counts its lease from `asked_at`, by its own clock, and the service counts it from
// `now`. So however long the messages take, the node stops serving before the service gives up on
// it.
pub fn Membership.renew(edit self, node: NodeId, asked_at: Duration, now: Duration) -> Renewal {
  require node < @expiries.size

  // Another member is removed exactly when its lease has expired, and nobody is ever added.
  claim every other in 0..@expiries.size {
    if (old @view).members.has(node) and other != node {
      @view.members.has(other) == ((old @view).members.has(other) and now < @expiries[other])
    }
  }

  claim every member in @view.members { (old @view).members.has(member) }

  // One epoch never has two sets of members.
  claim @view.epoch == old @view.epoch + 1 or identical(@view, old @view)

  // No lease is cut short, and the service waits at least as long as the node was promised.
  claim every other, expiry in old @expiries { @expiries[other] >= expiry }
  claim if result is :granted(_, until) and asked_at <= now { until <= @expiries[node] }

  // A grant has the latest view, lasts a full lease by each clock, and extends no other node's.
  claim if result is :granted(view, until) {
    identical(view, @view) and until == asked_at + @lease and @expiries[node] >= now + @lease
  }

  claim every other, expiry in old @expiries { other == node or @expiries[other] == expiry }

  // A member is always renewed and kept. A removed node gets nothing, and changes nothing.
  claim (result is :granted(_, _)) == (old @view).members.has(node)
  claim if result is :removed { identical(self, old self) } else { @view.members.has(node) }

  if not @view.members.has(node) { return :removed }
  @expiries[node] = max(@expiries[node], now + @lease)

  members = @view.members.filter(member => member == node or now < @expiries[member])
  if members.size < @view.members.size { @view = View { epoch: @view.epoch + 1, members } }
  :granted(@view, asked_at + @lease)
}
