# Notes

## Open questions
- **Has a member had its extra time if that added little or nothing to its lease?** The ticket gives
  it to every other member, once, so the program says yes. When all come back together, each late
  renewal then uses up the extra time of those that have just renewed, until they renew again 10ms
  later. A second outage in those 10ms can cost members, as in `nodes 2 / 5ms n0 isolate 100ms /
  5ms n1 isolate 100ms / 115ms n0 isolate 200ms / 115ms n1 isolate 190ms`, which removes n0.

## Rules that must always hold
1. A replica never answers from an invalidated copy.
2. A read never returns something older than a write that completed before it began.
3. Of competing conditional updates based on one version, at most one succeeds.
4. A conditional update never overwrites a write that its client hadn't seen.
5. A read only returns what somebody wrote, and never an update whose client was told that it lost.
6. No node serves without a permission to read (its lease), or is removed while that runs.
7. If a write's author crashes, the survivors finish or replace the write, and end up agreeing.
8. A newcomer serves no client until it holds every record at least as new as any client has been
   told of.
9. No completed write is lost while a member that has caught up survives, even once every original
   node is gone.
10. No request runs out of time early, or is answered twice.
11. A crashed member is removed in the end, while one that has caught up keeps renewing, however
    short the lease.

## Other rules
- Where Hermes's usual rules would break rule 4 or 5, the rule wins. That makes two differences:
  - A replica doesn't acknowledge a write that's older than the one it holds, even a plain write.
    Otherwise that write could become readable between a conditional update and the version that
    the update was based on. An overtaken plain write still succeeds, once a newer one is readable.
  - Once a conditional update has begun, its author doesn't report that it lost until a newer write
    is readable, even if its time is up, and doesn't acknowledge replays of the update meanwhile.
    Otherwise a replay could finish an update whose client had been told that it lost.
- One service decides the membership. It never fails, though its messages can be lost or late.
- A node serves each record's requests in order, and they wait while its copy is invalid.
- A node without a lease refuses its requests, including those that were waiting. A write that has
  already begun is never refused: it may take effect even if its client never gets an answer.
- A read or an update may have a time limit, which counts on the node's own clock from when it gets
  the request. A stalled node gets it on waking.
- An update that has begun doesn't run out of time. It gets its true answer, or none if its node
  crashes or is removed first. There's no "outcome unknown".
- A cut link blocks a write while it lasts, since both ends keep their leases.
- At every multiple of 10ms, a running node gives up on each waiting request whose time is up, in the
  order asked. A read is then refused and an update is lost, and neither has had any effect. Until
  then it's handled like any other, even past its time. Other refusals come first, and the remaining
  requests keep their order.
- Nodes ask to renew their leases every 10ms. A coordinator repeats an invalidation after 20ms, and
  a follower replays one after 60ms, or as soon as the membership changes.
- A newcomer asks to join at once, and then at every multiple of 10ms. Its first request to arrive
  makes it a member with an ordinary lease, in a new epoch. A crashed node never restarts, and a
  removed node stays out for good.
- The original nodes count as caught up. Until a newcomer has caught up, it acknowledges writes, but
  replays none, helps no other newcomer, and refuses every request as it hasn't caught up.
- Every 10ms, such a newcomer asks for the records: first the oldest member, and then twice as many
  members each time. One that has caught up, and knows of the newcomer, sends all its copies,
  readable or not. The newcomer takes the first that come from a node that's still in its view.
- All the records travel in one packet.
- Of the `FETCH`es that waited during a stall or a freeze, a node answers only the first that it can
  serve from each newcomer. The others still show as received. It answers each one that arrives once
  it's running again, even in the same instant, so a newcomer whose copy is lost gets another.
- A newcomer catches up if it stays a member and one that has caught up survives. Without faults
  that takes at most 100ms, unless `--max-delay` is above 15ms. Catching up begins no epoch, and
  copying a record isn't a replay.
- A newcomer that hasn't heard of its removal may still take the records, but has no lease to serve.
- Only a renewal from a member that has caught up removes expired members, so the last such member
  is never removed. No majority is needed: one survivor carries on alone.
- A renewal is late if it reaches the service at or after the end of that member's lease. The extra
  time that it starts goes to every other member that has had none since it last renewed, even one
  that's still catching up, or whose lease would have lasted as long.
- The survivors are the live members that have caught up. A run with none passes. If there is one,
  a live member that's still catching up fails rule 7's check.
- Joins aren't counted among `--requests`. No drawn crash strikes the only running node, but one may
  strike the only node that has caught up.
- `--deadline` gives its time to every read and update, and changes nothing else that's drawn.
- Rule 6's check goes by the removed node's own clock, and counts a lease that's still on its way. So
  a node that's removed because of a `freeze` fails it, even if no client asks that node anything.
- A script's lines may be in any order. Those with equal times run in the order written, after any
  packets that arrive at that time. Newcomers are numbered in the order that their joins run.
- A packet that's already on its way still arrives if its link goes down or its sender crashes.
- A run ends when every fault is over and the nodes have settled: each member has renewed its lease
  since then, knows the latest membership, has caught up and has only valid copies, and each other
  node has crashed or knows that it's out. If no member that has caught up is left running, the
  newcomers need only have renewed and know the membership. If they haven't settled, and no client
  has had an answer for 10s plus ten times the lease and the longest delay, the run gives up. An
  unreadable copy then fails rule 7's check.
- A run takes time in proportion to the time that it simulates, and keeps its whole history in
  memory, which is about 750 bytes for each request with the default options. That includes every
  repeated invalidation, so 5,000 writes that wait out a lease of 10s take about 800 MB. It
  also includes each copy of the records, and the replays that each new epoch starts, so
  `--nodes 1 --joins 300` takes about a minute and 8 GB. A packet costs the same however many links
  are cut, but ten writes that wait out a minute's split of 100 nodes take about 4s and 1 GB.
- A node goes through all its waiting requests at each tick where one may run out. So 100,000 reads
  that wait at once, and run out a few at a time over five minutes, take about 12s.
