# Invalidate Then Validate

Replicas of a laboratory's sample locations under the Hermes protocol, with a simulator that tries
to break them. Any replica answers reads from its own copy. To write, it invalidates every other
member's copy with the new value and timestamp, waits for their acknowledgments, and then marks the
value readable. If it stalls or crashes on the way, it's removed once its lease (its permission to
read) has expired, and a survivor replays the write. A newcomer can take its place: it joins empty,
copies the records from a member while the others go on serving, and refuses clients until then.

Each run prints its history, lists the replayed writes, and checks the rules in [NOTES.md](NOTES.md).

## Running it

    stet build
    tmp/main run examples/crashed-writer.txt
    tmp/main run examples/competing-updates.txt --show messages
    tmp/main run examples/replaced-nodes.txt
    tmp/main random 7 --nodes 7 --crashes 2 --loss 10
    tmp/main random 7 --cuts 3 --deadline 30ms
    tmp/main sweep 1 1000 --samples 1 --writes 50
    tmp/main sweep 1 1000 --nodes 3 --joins 5 --crashes 7

`random` makes a scenario from a seed, and `sweep` makes one for each seed in a range. The same
seed and options always give the same run, and `random --help` lists the options. The exit code is
0 if every check passes, 1 if one fails, and 2 for a wrong command line or script.

A run gives up if its nodes don't settle, as can happen with `--loss 95`. Totals then ends with a
line such as `gave up: at 11055.0ms, before the nodes had settled`, and a sweep's line has `gave up, `
before its `ok` or `FAILED`. The checks still judge the run as it stood, and decide the exit code. So
such a run may fail only for want of time, or pass without having shown much.

By default, each fault strikes a node that has just been asked to write. `--cuts` adds links that go
down between two nodes, `--bystanders` aims some faults at any node, and `--rivals` gives some of
those writers a rival that writes the same record from beyond a cut link. `--requests` counts
such a pair as one request. `--joins` starts newcomers at drawn times, and about a quarter of them
are struck by one of the faults just after they ask to join. `--deadline` gives every read and update
a time limit, as `within` does in a script.

The first run's report includes these lines:

          1.0ms  n0 crashes
          5.0ms  n1 is asked #1: read barley-17
        101.0ms  n0 is removed, as its lease has expired; epoch 1 begins
        104.0ms  n1 answers #1: found barley-17 v2.n0 (freezer-B)

    Replayed writes
      barley-17 v2.n0 (freezer-B): replayed by n1, n2; finished by n1 at 104.0ms

`v2.n0` is a version: its counter is 2 and its author is node n0. Every record starts at `v0`. With
`--show messages`, a newcomer's request for the records is a `FETCH`, and the reply is a `COPY`.

## Scripts

A script starts with `nodes N`. Each other line is `TIME NODE ACTION`, as in `15ms n0 read oat`. A
word that begins with `#` starts a comment, so `shelf#2` is a name. Packets take 1ms, and leases last
100ms.

| Action | What happens |
|-|-|
| `read SAMPLE` | A client asks the node where the sample is. |
| `write SAMPLE LOCATION` | A plain write, which never loses. |
| `update SAMPLE LOCATION if VERSION` | A conditional update. It's *outdated* if the record is at another version, and *lost* if a concurrent write beats it. |
| `update SAMPLE LOCATION` | The same, on the newest version that any client has been told of. |
| `join` | An empty newcomer starts. It takes the next unused number, and no earlier step may name it. |
| `crash` | The node stops for good. |
| `stall TIME` | It pauses, and then handles all that arrived meanwhile. |
| `isolate TIME` | It can reach neither the other nodes nor the membership service. |
| `cut NODE TIME` | Its link to one other node is down. That blocks a write while it lasts, since both ends keep their leases. |
| `freeze TIME` | A stall that stops its clock too. Leases can't tolerate that, so examples/stopped-clock.txt shows the checks catching a stale read. |

A `read` or an `update` may end with `within TIME`, as in `15ms n0 read oat within 30ms`. If it's
still waiting when its node next looks after that long, a read is *refused* and an update is *lost*,
"as its time ran out", and Totals has a line such as `out of time: 2`. Neither has had any effect, so
the client can start afresh. **An update that has already begun doesn't run out of time,** since it
may still take effect. Its client waits for the true answer, and gets none if the node crashes or is
removed first.

## Limits

These are refused with exit code 2:

- More than 1,000 nodes, counting newcomers, in a script or in the options.
- A script's step that begins or ends after 168h.
- `--lease`, `--max-delay` or `--max-gap` above 1h.

`within` and `--deadline` have no upper limit, and nor does `--requests`. **A run inside the limits
can still take minutes and gigabytes,** since it simulates every 10ms on every node and keeps its
whole history. That takes about 750 bytes for each request with the default options, and includes
every repeated invalidation, every copy of the records, and the replays that each new epoch starts.

| Run | Rough cost |
|-|-|
| 5,000 writes that wait out a lease of 10s | 800 MB |
| Ten writes that wait out a minute's split of 100 nodes, though a packet costs the same however many links are cut | 4s and 1 GB |
| `--nodes 1 --joins 300` | A minute and 8 GB |
| 100,000 waiting reads that run out a few at a time over five minutes, since a node goes through them all whenever one may have run out | 12s |

## Which outages cost members

When a member that has caught up renews after its own lease has expired, the others may be coming
back too. So none of them is removed for one lease's length. Each gets this extra time only once,
until it next renews, and it extends nobody's lease. An outage that outlasts every lease thus costs
no member, if the service hears from them all less than a lease after the first. Writes wait for a
crashed member during its extra time too.

A member is still removed for good, even if it's running and holds the records, when:

- Its lease expires while a member that has caught up renews on time. That includes an outage of
  every node, if one of them is back just before its own lease ends and just after the others' have.
- It's heard from a lease or more after the first one back.
- A second outage strikes before it has renewed again, and outlasts the extra time that it was given.
  That can happen to a node that has just come back, if another's late renewal followed its own.
  With a `--lease` of 10ms or less, the wait between two renewals is already such an outage.

So a cluster can still shrink to one member, and a crash of that one then loses every record.

## What's proved

These hold for the code that the nodes and the membership service run, with any number of nodes and
records, however their messages are lost, repeated or reordered, and whoever joins, stalls, crashes
or is removed. The numbers are those of the rules in NOTES.md. To read the claims, start with
src/safety/rules.stet.

1. A replica never answers from an invalidated copy.
2. Once a client has read or written a version, no read that's asked later returns an older one, and
   any write that's asked later gets a newer one.
3. Of the conditional updates based on one version, at most one succeeds. An update that somebody
   read counts as a success, even if its own client never got an answer.
4. A successful update directly follows the version that it was based on. No version between the two
   is ever read, or reported as written.
5. A read returns the blank record or what a client asked to write to that record, and never an
   update that was reported lost. A request that's refused or runs out of time writes nothing. An
   update that has begun is only reported lost once a newer write has begun too.
6. A node isn't removed while its lease runs, and until then every node that has heard of it counts
   it as a member. Once removed, it stays out, answers no read and begins no write. A node that has
   caught up and has a lease refuses nobody, unless their time has run out.
7. That the survivors finish a crashed author's write, and agree, is only tested.
8. A newcomer answers no read and begins no write until it has caught up.
9. Every member that has caught up holds each record at least as new as any client has been told of.
   The last such member is never removed, but it may crash and take the records with it.
10. A request only runs out of time if it has a limit, and that long has passed on its node's clock
    since the node got it. No request is carried out twice, or answered twice.
11. Once a silent member's lease and any extra time so far are over, two renewals by members that
    have caught up remove it, if they're at least a lease apart. That holds however short the lease.

The service is proved to give extra time and remove members exactly by the rule above, and to extend
only the lease of the node that asks. It's also proved that each answer suits its request, that a
message about one record never reaches another record's replica, and that a node never goes back to
an older membership.

The script reader is proved to accept nothing beyond the [limits](#limits), and the options' types
keep them within theirs. That all else is accepted, and the wording of refusals, is only tested.

The proofs don't rule out a node that panics, one that answers late or never, or a newcomer that
never catches up. They stop at `Node.handle` and `Membership.renew`, and assume the following:

- Each request reaches one node, once, with a new id. So a client that asks again makes a new
  request, and a write that's asked twice may happen twice.
- The network delivers only what was sent, and takes a lease's renewal only to the node that it's for.
- The membership service never loses its state, and no node restarts without its own.
- The clocks start together, and no node's runs slower than the service's. `freeze` breaks this.

## What's only tested

- That the simulator meets those assumptions.
- Rule 7: that writes finish, that the survivors end up agreeing, and that they answer every request.
- That an outage of every node costs no member if all are back in time, and how soon a crashed
  member is removed in a whole run.
- That a newcomer does catch up, how soon, and that it refuses each request until then.
- That no node panics. This and the two points above are also tried, apart from the timing, with
  packets that come very late, many times, or to the wrong node.
- That a donor sends each newcomer one copy on waking, however many `FETCH`es waited for it.
- That a node serves each record's requests in the order asked.
- That a waiting request does run out at its node's first look once its time is up, in the order
  asked and after other refusals, and that the remaining requests keep their order.
- That each record behaves as a single copy would. Histories of 300 requests are searched for an
  order that explains them, in which each lost update needs a rival that overlaps it.
- That a run says so when it gives up.
- The checker and the report, and the workload and the script reader apart from their limits.

Each run also checks its own history against rules 1 to 7, and rule 8 if a node joins. Rule 7's
check covers rule 9. test/run.sh does so for 5,000 seeds, 2,000 of them with joins and 1,000 with
deadlines. slow/planted-bugs.py, which the gate doesn't run, confirms that those sweeps notice nine
planted bugs. Five are about newcomers, including one that serves too early, and two are about
epochs. A sweep with the default options rarely notices those two. No sweep has noticed a replica
that accepts messages from a newer epoch, or a newcomer that copies from a node that has been
removed, and the proofs refuse both.

## Where things are

- src/protocol has the rules that the nodes and the membership service follow. Start with
  replica.stet. diary.stet and accounts.stet record what they do, for the proofs alone.
- src/simulation has the network and the simulator, and src/checker.stet judges their history.
- src/safety has the rest of the proof. deployment.stet puts the real nodes under an adversary,
  argument.stet says why the protocol is safe, newcomers.stet why catching up is, and rules.stet has
  what clients can rely on. removal.stet has rule 11.
