// Rule 11: extra time can't keep a silent member in for good.
import /src/protocol/membership { Membership }
import /src/protocol/records { NodeId }

// A request for a lease, and when it reaches the service.
pub data Ask { node: NodeId, asked_at: Duration, has_caught_up: Bool, at: Duration }

// Once a member's lease and any extra time so far are over, two renewals that are a lease apart
// remove it. That's so even if both are late, and whatever the other nodes ask in between.
//
// This is a proof, so nothing calls it. It's written as ordinary code because a claim can't call
// `renew`, which edits the service, and `claim result` proves it true of all arguments. Each early
// `true` is a premise, like the `require`s: the rule says nothing of a case that doesn't meet it.
pub fn proof_that_silent_member_is_removed(
  take service: Membership,
  silent: NodeId,
  first: Ask,
  between: [Ask],
  last: Ask,
) -> Bool {
  require service.view.members.has(silent), service.lease >= 0s
  require first.node != silent, last.node != silent, between.all(ask => ask.node != silent)
  require first.at >= service.expiries[silent], last.at >= first.at + service.lease
  require first.at >= (service.extra_time_ends.get(silent) else first.at)
  claim result

  // The premise is that each of the two renewals comes from a member that has caught up.
  if not first.has_caught_up or not service.view.members.has(first.node) { return true }
  _ = service.renew(first.node, first.asked_at, true, first.at)
  for ask in between {
    invariant service.expiries.get(silent) is some(expiry) and expiry <= last.at
    invariant service.has_removed(silent)
      or (service.extra_time_ends.get(silent) is some(end) and end <= last.at)

    _ = service.renew(ask.node, ask.asked_at, ask.has_caught_up, ask.at)
  }

  if not last.has_caught_up or not service.view.members.has(last.node) { return true }
  _ = service.renew(last.node, last.asked_at, true, last.at)
  service.has_removed(silent)
}
