# Notes

## Open questions
- **How closely should it follow Hermes?** Where Hermes's usual rules would break rule 4 or 5 below,
  the rule wins. That makes two differences:
  - A replica doesn't acknowledge a write that's older than the one it holds, even a plain write.
    Otherwise that write could become readable between a conditional update and the version that
    the update was based on. An overtaken plain write still succeeds, once a newer one is readable.
  - An author doesn't report that its conditional update lost until a newer write is readable, and
    doesn't acknowledge replays of the update meanwhile. Otherwise a replay could finish an update
    whose client had been told that it lost.
- **May a node join, or come back?** The spec only says that membership changes. Here it only
  shrinks: a crashed node never restarts, and a removed node stays out.
- **Who decides the membership?** One service that never fails, though its messages can be lost or
  late. A real deployment would replicate it by consensus.
- **Should a run with no survivors pass?** It does, since rule 7 then has nobody to check. `--crashes`
  leaves a node uncrashed, but lost or late packets can get that one removed: `--loss 80` leaves no
  survivors in 14% of seeds. The alternatives are to fail such a run, or to count it separately.
- **Should a run that gives up count as a failure?** If a copy is still unreadable it does, and it
  looks just like a protocol that's stuck. `--loss 95 --lease 1s` fails 7% of seeds that way, and all
  of them pass given longer. The alternative is a third verdict, such as "gave up".
- **Should a script be able to make a fault permanent?** Only a crash is. A run lasts until every
  fault is over, and simulates each renewal on the way, so `isolate 24h` takes about 10 seconds with
  five nodes and `isolate 1y` would take an hour. The alternative is a length such as `forever`.
- **Should the default sweep be harsher?** It has no cuts or rivals, so that old seeds keep their
  scenarios. That makes it weak evidence about epochs. The last sweep in test/run.sh is much stronger.

## Rules that must always hold
1. A replica never answers from an invalidated copy.
2. A read never returns something older than a write that completed before it began.
3. Of competing conditional updates based on one version, at most one succeeds.
4. A conditional update never overwrites a write that its client hadn't seen.
5. A read only returns what somebody wrote, and never an update whose client was told that it lost.
6. A node is removed only after its permission to read (its lease) has expired.
7. If a write's author crashes, the survivors finish or replace the write, and end up agreeing.

## Other rules
- A node serves each record's requests in order, and they wait while its copy is invalid.
- A node without a lease refuses its requests, including those that were waiting. A write that has
  already begun is never refused: it may take effect even if its client never gets an answer.
- Nodes ask to renew their leases every 10ms. A coordinator repeats an invalidation after 20ms, and
  a follower replays one after 60ms, or as soon as the membership changes.
- The last member is never removed, and no majority is needed: one survivor carries on alone.
- Rule 6's check goes by the removed node's own clock, and counts a lease that's still on its way. So
  a node that's removed because of a `freeze` fails it, even if no client asks that node anything.
- A script's lines may be in any order. Those with equal times run in the order written, after any
  packets that arrive at that time.
- A packet that's already on its way still arrives if its link goes down or its sender crashes.
- A run ends when every fault is over and the nodes have settled: each member has renewed its lease
  since then, knows the latest membership and has only valid copies, and each other node has crashed
  or knows that it's out. If they haven't, and no client has had an answer for 10s plus ten times the
  lease and the longest delay, it gives up. An unreadable copy then fails rule 7's check.
- A run takes time in proportion to the time that it simulates, and keeps its whole history in
  memory, which is about 750 bytes for each request with the default options. That includes every
  repeated invalidation, so 5,000 writes that wait out a lease of 10s take about 800 MB.
