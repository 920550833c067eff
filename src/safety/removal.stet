// Rule 11: extra time can't keep a silent member in for good.
import /src/protocol/membership { Membership }
import /src/protocol/records { NodeId }

// A request for a lease, and when it reaches the service.
pub data Ask { node: NodeId, asked_at: Duration, has_caught_up: Bool, at: Duration }

// Once a member's lease and any extra time so far are over, two renewals that are a lease apart
// remove it. That's so even if both are late, and whatever the other nodes ask in between.
pub fn removes_silent_member(
  take service: Membership,
  silent: NodeId,
  first: Ask,
  between: [Ask],
  last: Ask,
) -> Bool {
  require service.view.members.has(silent), service.lease >= 0s
  require first.node != silent, last.node != silent, between.all(ask => ask.node != silent)
  require first.at >= service.expiries[silent], last.at >= first.at + service.lease
  require first.at >= (service.reprieves.get(silent) else first.at)
  claim result

  // Only a member that has caught up removes anybody.
  if not first.has_caught_up or not service.view.members.has(first.node) { return true }
  _ = service.renew(first.node, first.asked_at, true, first.at)
  for ask in between {
    invariant service.expiries.get(silent) is some(expiry) and expiry <= last.at
    invariant service.has_removed(silent)
      or (service.reprieves.get(silent) is some(end) and end <= last.at)

    _ = service.renew(ask.node, ask.asked_at, ask.has_caught_up, ask.at)
  }

  if not last.has_caught_up or not service.view.members.has(last.node) { return true }
  _ = service.renew(last.node, last.asked_at, true, last.at)
  service.has_removed(silent)
}
