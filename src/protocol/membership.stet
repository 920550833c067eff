// The membership service. It hands out leases, which are permissions to serve clients for a while,
// admits newcomers, and removes the members whose leases have expired.
import ./records { NodeId }

// The members at one time. Each change of membership starts a new epoch.
pub data View { epoch: Size, members: Set<NodeId> }

pub fn View.first(node_count: Size) -> View {
  claim result.epoch == 0
  claim every node: NodeId { result.members.has(node) == (node < node_count) }

  var members = Set<NodeId>()
  for node in 0..node_count { members.add(node) }
  View { epoch: 0, members }
}

pub type Renewal = granted(View, until: Duration) | removed

pub type Membership {
  pub readonly view: View,
  pub readonly lease: Duration,
  // For each node that has ever been a member, by the service's clock.
  pub readonly expiries: Map<NodeId, Duration>,
  // When each node's extra time ends, if it has had any since it last renewed. This is no lease.
  pub readonly extra_time_ends: Map<NodeId, Duration> = Map(),
}
  claim every member in @view.members { @expiries.has(member) }

// Every original node starts with a lease.
pub fn Membership.new(node_count: Size, lease: Duration) -> Membership {
  var expiries = Map<NodeId, Duration>()
  for node in 0..node_count { expiries[node] = lease }
  Membership { view: View.first(node_count), lease, expiries }
}

// Admits a node that has never been a member, or extends a member's lease. If that member has
// caught up, this removes those that have expired. Removing them only here means that the cluster
// always keeps a member that has the records.
//
// A renewal is late if the member's own lease has expired. The others may then be coming back from
// the same outage, so they get one lease's length of extra time. Each gets it only once until it
// next renews, or a member that's always late would keep a crashed one in for good.
//
// The node counts its lease from `asked_at`, by its own clock, and the service counts it from
// `now`. So however long the messages take, the node stops serving before the service gives up on
// it.
pub fn Membership.renew(
  edit self,
  node: NodeId,
  asked_at: Duration,
  has_caught_up: Bool,
  now: Duration,
) -> Renewal {
  // Another member is removed exactly when its lease and any extra time are over, and a member that
  // has caught up renews. Nobody else is added.
  claim every other, expiry in old @expiries {
    if other != node {
      has_extra_time = @extra_time_ends.get(other) is some(end) and now < end
      is_pushed_out =
        has_caught_up and (old @view).members.has(node) and now >= expiry and not has_extra_time
      @view.members.has(other) == ((old @view).members.has(other) and not is_pushed_out)
    }
  }

  claim every member in @view.members { member == node or (old @view).members.has(member) }

  // Extra time comes only from a late renewal by a member that has caught up. It lasts one lease,
  // and doesn't change until its holder renews.
  claim every other in (old @view).members {
    is_late = (old @view).members.has(node) and now >= (old @expiries)[node]
    @extra_time_ends.get(other)
      == if other == node {
        none
      } else if has_caught_up and is_late and not (old @extra_time_ends).has(other) {
        some(now + @lease)
      } else {
        (old @extra_time_ends).get(other)
      }
  }

  // One epoch never has two sets of members.
  claim @view.epoch == old @view.epoch + 1 or identical(@view, old @view)

  // No lease is cut short, and the service waits at least as long as the node was promised.
  claim every other, expiry in old @expiries { @expiries.has(other) and @expiries[other] >= expiry }
  claim if result is :granted(_, until) and asked_at <= now { until <= @expiries[node] }

  // A grant has the latest view, lasts a full lease by each clock, and extends no other node's.
  claim if result is :granted(view, until) {
    identical(view, @view) and until == asked_at + @lease and @expiries[node] >= now + @lease
  }

  claim every other, expiry in @expiries { other == node or (old @expiries).get(other) == expiry }

  // A newcomer is always admitted, and a member is always renewed and kept. A removed node gets
  // nothing, and changes nothing.
  claim (result is :removed) == (old self).has_removed(node)
  claim if result is :removed { identical(self, old self) } else { @view.members.has(node) }

  if @has_removed(node) { return :removed }
  edit expiry = @expiries.get_or_insert(node, now + @lease)
  is_late = now >= expiry
  expiry = max(expiry, now + @lease)
  _ = @extra_time_ends.swap_remove(node)

  if not @view.members.has(node) {
    @view.members.add(node)
    @view.epoch += 1
  } else if has_caught_up {
    if is_late {
      spec before = @extra_time_ends
      for member in @view.members {
        invariant every other in @view.members {
          is_new = other != node and not before.has(other) and not _rest.has(other)
          @extra_time_ends.get(other) == if is_new { some(now + @lease) } else { before.get(other) }
        }

        if member != node and not @extra_time_ends.has(member) {
          @extra_time_ends[member] = now + @lease
        }
      }
    }

    members = @view.members.filter(member => member == node or @has_time_left(member, now))
    if members.size < @view.members.size { @view = View { epoch: @view.epoch + 1, members } }
  }

  :granted(@view, asked_at + @lease)
}

fn Membership.has_time_left(self, member: NodeId, now: Duration) -> Bool {
  now < @expiries[member] or (@extra_time_ends.get(member) is some(end) and now < end)
}

pub fn Membership.has_removed(self, node: NodeId) -> Bool {
  claim result == (@expiries.has(node) and not @view.members.has(node))

  not @view.members.has(node) and @expiries.has(node)
}
