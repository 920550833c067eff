# Notes

## Rules that must always hold
1. A replica never answers from an invalidated copy.
2. A read never returns something older than a write that completed before it began.
3. Of competing conditional updates based on one version, at most one succeeds.
4. A conditional update never overwrites a write that its client hadn't seen.
5. A read only returns what somebody wrote, and never an update whose client was told that it lost.
6. No node serves without a permission to read (its lease), or is removed while that runs.
7. If a write's author crashes, the survivors finish or replace the write, and end up agreeing.
8. A newcomer serves no client until it holds every record at least as new as any client has been
   told of.
9. No completed write is lost while a member that has caught up survives, even once every original
   node is gone.
10. No request runs out of time early, or is answered twice.
11. A crashed member is removed in the end, while one that has caught up keeps renewing, however
    short the lease.

## Other rules
These are the ones that neither SPEC.md nor README.md gives.

### Requests
- A node's requests for a record wait while its copy is invalid. A node without a lease refuses its
  requests, including those that were waiting.
- A write or an update that has begun is never refused. It may take effect even if its client never
  gets an answer, and there's no answer of "outcome unknown". Unlike in Hermes, an update's author
  reports it lost only once a newer write is readable, and acknowledges no replay of it meanwhile.
  Otherwise a replay could finish an update that was reported lost, which would break rule 5.
- Also unlike in Hermes, a replica doesn't acknowledge a write that's older than the one it holds,
  even a plain write. Otherwise that write could become readable between an update and the version
  that the update was based on, which would break rule 4. An overtaken plain write still succeeds,
  once a newer one is readable.
- A node that's collecting acknowledgments repeats its invalidation after 20ms, and any other node
  replays one after 60ms. Both do so as soon as the membership changes.
- A time limit counts on the node's own clock from when it gets the request, which a stalled node
  does on waking. Until the node next looks, a request that's past its time is handled like any other.

### Membership
- The membership service never fails, though its messages can be lost or late.
- Only a renewal from a member that has caught up removes expired members. No majority is needed:
  one survivor carries on alone.
- A renewal is late if it reaches the service at or after the end of that member's lease. The extra
  time that it starts goes to every other member that has had none since it last renewed, even one
  that's still catching up. It counts as used even if it added nothing to the member's lease.

### Newcomers
- A newcomer asks to join at once, and then at every look. Its first request to arrive makes it a
  member with an ordinary lease.
- The original nodes count as caught up. Until a newcomer has caught up, it acknowledges writes, but
  replays none and is no donor. It does catch up if it stays a member and one that has caught up
  survives, and without faults that takes at most 100ms, unless `--max-delay` is above 15ms. Catching
  up begins no epoch, and copying a record isn't a replay.
- To catch up, a newcomer asks for the records at every look: first the oldest member, and then twice
  as many members each time. One that has caught up, and knows of the newcomer, sends all its copies
  in one packet, readable or not. The newcomer takes the first that come from a node that it still
  counts as a member. It does so even if it has been removed and hasn't heard, but then has no lease.
- Of the `FETCH`es that waited during a stall or a freeze, a node answers only the first that it can
  serve from each newcomer. The others still show as received. It answers each one that arrives once
  it's running again, even in the same instant, so a newcomer whose copy is lost gets another.

### Runs
- A script's lines may be in any order. Those with equal times run in the order written, after any
  packets that arrive at that time. Newcomers are numbered in the order that their joins run.
- A wrong script is refused at the first line that's wrong by itself. If it has a `join`, which nodes
  exist depends on the time, so they're checked only after that, in the order that the steps run.
- No drawn crash strikes the only running node, but one may strike the only node that has caught up.
- A packet that's already on its way still arrives if its link goes down or its sender crashes.
- A run ends when every fault is over and the nodes have settled: each member has renewed its lease
  since then, knows the latest membership, has caught up and has only valid copies, and each other
  node has crashed or knows that it's out. If no member that has caught up is left running, the
  newcomers need only have renewed and know the membership. If they haven't settled, and no client
  has had an answer for 10s plus ten times the lease and the longest delay, the run gives up.
- Rule 6's check goes by the removed node's own clock, and counts a lease that's still on its way. So
  a node that's removed because of a `freeze` fails it, even if no client asks that node anything.
- Rule 7's check passes if there's no survivor. Otherwise a survivor's unreadable copy fails it, and
  so does a live member that's still catching up.
