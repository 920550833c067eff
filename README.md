# Invalidate Then Validate

This program simulates a cluster that keeps a laboratory's sample locations under the Hermes
protocol. Use it to see what clients are told when nodes crash, stall or lose touch, and to check
that no answer is ever stale.

Every node holds a copy of every record, and answers reads from its own. To write, a node invalidates
all the other copies by sending them the new value, waits for their acknowledgments, and then marks
the value readable. If it crashes on the way, another node *replays* the write to finish it.

## A first run

This script is examples/crashed-writer.txt:

    # n0's write reaches only n1, and then n0 crashes. The survivors finish the write.
    nodes 3

    0ms    n0  cut n2 5ms
    0ms    n0  write barley-17 freezer-B
    1ms    n0  crash
    5ms    n1  read barley-17   # n1's copy is invalidated, so this waits for the replay.
    5ms    n2  read barley-17   # The write hasn't completed, so n2 may give the old version.
    150ms  n2  read barley-17

Build the program, and run the script:

    stet build
    tmp/main run examples/crashed-writer.txt

It prints this report:

    History
          0.0ms  n0 is cut off from n2 for 5ms
          0.0ms  n0 is asked #0: write barley-17 freezer-B
          0.0ms  n0 begins #0 as v2.n0
          1.0ms  n0 crashes
          5.0ms  n1 is asked #1: read barley-17
          5.0ms  n2 is asked #2: read barley-17
          5.0ms  n2 answers #2: found barley-17 v0 (no location)
        101.0ms  n0 is removed, as its lease has expired; epoch 1 begins
        104.0ms  n1 answers #1: found barley-17 v2.n0 (freezer-B)
        150.0ms  n2 is asked #3: read barley-17
        150.0ms  n2 answers #3: found barley-17 v2.n0 (freezer-B)

    Replayed writes
      barley-17 v2.n0 (freezer-B): replayed by n1, n2; finished by n1 at 104.0ms

    Totals
      reads: 3 done
      writes: 1 unanswered
      survivors: n1, n2

    Checks
      ok      no replica answered from an invalidated copy
      ok      no answer was older than one given before its request began
      ok      at most one conditional update of each version succeeded
      ok      no conditional update overwrote a write that it hadn't seen
      ok      every read returned a real write, and never a lost update
      ok      no node was removed during its lease, or served a client afterwards
      ok      the survivors finished every write, and agree

The checks judge the run by the rules in [NOTES.md](NOTES.md). The exit code is 0 if every check
passes, 1 if one fails, and 2 for a wrong command line or script. Add `--show faults` to leave the
requests out of the history, or `--show messages` to see the packets between the nodes too. There
are four more scripts in examples/.

## The words that it uses

- A **version** such as `v2.n0` has a counter, 2, and an author, n0. Every record starts at `v0`.
- The **members** are the nodes that a write has to reach. One **membership service** decides who
  they are.
- A **lease** is the service's permission for a member to serve clients for a while. A member can be
  removed once its lease has expired, and it then stays out for good.
- An **epoch** is a period in which the members don't change. A new one begins whenever the service
  admits or removes nodes.
- A running node **looks** at its timers at every multiple of 10ms. That's when it asks to renew its
  lease, repeats what has gone unanswered, and gives up on requests whose time is up.
- A **newcomer** is a node that joins later, with no records. It refuses clients until it has
  **caught up** by copying the records from a member, its **donor**, while the others go on serving.
  Its request shows as a `FETCH`, and the donor's reply as a `COPY`.
- The **survivors** are the members that have caught up and haven't crashed when the run ends.

## Scripts

A script starts with `nodes N`. Each other line is `TIME NODE ACTION`, as in `15ms n0 read oat`. A
word that begins with `#` starts a comment, so `shelf#2` is a name. Packets take 1ms, and leases last
100ms.

| Action | What happens |
|-|-|
| `read SAMPLE` | A client asks the node where the sample is. |
| `write SAMPLE LOCATION` | A client makes a plain write, which never loses. |
| `update SAMPLE LOCATION if VERSION` | A client makes a conditional update. It's *outdated* if the record is at another version, and *lost* if a concurrent write beats it. |
| `update SAMPLE LOCATION` | The update is based on the newest version that any client has been told of. |
| `join` | An empty newcomer starts. It takes the next unused number, and no earlier step may name it. |
| `crash` | The node stops for good. |
| `stall TIME` | It pauses, and then handles all that arrived meanwhile. |
| `isolate TIME` | It can reach neither the other nodes nor the membership service. |
| `cut NODE TIME` | Its link to one other node is down. That blocks a write while it lasts, since both ends keep their leases. |
| `freeze TIME` | It stalls, and its clock stops too. Leases can't tolerate that, so examples/stopped-clock.txt shows the checks catching a stale read. |

A `read` or an `update` may end with `within TIME`, as in `15ms n0 read oat within 30ms`. If it's
still waiting when its node next looks after that long, a read is *refused* and an update is *lost*,
"as its time ran out", and Totals has a line such as `out of time: 2`. Neither has had any effect, so
the client can start afresh. **An update that has already begun doesn't run out of time,** since it
may still take effect. Its client waits for the true answer, and gets none if the node crashes or is
removed first.

## Random runs

`random` makes a scenario from a seed and prints its report. `sweep` runs each seed in a range, and
prints a line for each. The same seed and options always give the same run, and `random --help` lists
the options.

    tmp/main random 7 --nodes 7 --crashes 2 --loss 10
    tmp/main random 7 --cuts 3 --deadline 30ms
    tmp/main sweep 1 1000 --samples 1 --writes 50
    tmp/main sweep 1 1000 --nodes 3 --joins 5 --crashes 7

By default, each fault strikes a node that has just been asked to write. These options add to that:

- `--cuts` adds links that go down between two nodes.
- `--bystanders` aims some faults at any node.
- `--rivals` gives some of the struck writers a rival, which writes the same record from beyond a cut
  link. `--requests` counts such a pair as one request.
- `--joins` starts newcomers at drawn times, on top of `--requests`. About a quarter of them are
  struck by one of the faults just after they ask to join.
- `--deadline` gives every read and update a time limit, as `within` does in a script. The rest of
  the scenario is the same with it or without it.

A run gives up if its nodes don't settle, as can happen with `--loss 95`. Totals then ends with a
line such as `gave up: at 11055.0ms, before the nodes had settled`, and a sweep's line has `gave up, `
before its `ok` or `FAILED`. The checks still judge the run as it stood, and decide the exit code. So
such a run may fail only for want of time, or pass without having shown much.

## Limits

These are refused with exit code 2:

- More than 1,000 nodes, counting newcomers, in a script or in the options.
- A script's step that begins or ends after 168h.
- `--lease`, `--max-delay` or `--max-gap` above 1h.

`within` and `--deadline` have no upper limit, and nor does `--requests`. **A run inside the limits
can still take minutes and gigabytes,** since it simulates every 10ms on every node and keeps its
whole history. That takes about 750 bytes for each request with the default options, and includes
every repeated invalidation, every copy of the records, and the replays that each new epoch starts.

| Run | Rough cost |
|-|-|
| 5,000 writes that wait out a lease of 10s | 800 MB |
| Ten writes that wait out a minute's split of 100 nodes, though a packet costs the same however many links are cut | 4s and 1 GB |
| `--nodes 1 --joins 300` | A minute and 8 GB |
| 100,000 waiting reads that run out a few at a time over five minutes, since a node goes through them all whenever one may have run out | 12s |

## Which outages cost members

When a member that has caught up renews after its own lease has expired, the others may be coming
back too. So none of them is removed for one lease's length. Each gets this extra time only once,
until it next renews, and it extends nobody's lease. An outage that outlasts every lease thus costs
no member, if the service hears from them all less than a lease after the first. Writes wait for a
crashed member during its extra time too.

A member is still removed for good, even if it's running and holds the records, when:

- Its lease expires while a member that has caught up renews on time. That includes an outage of
  every node, if one of them is back just before its own lease ends and just after the others' have.
- It's heard from a lease or more after the first one back.
- A second outage strikes before it has renewed again, and outlasts the extra time that it was given.
  That can happen to a node that has just come back, if another's late renewal followed its own.
  With a `--lease` of 10ms or less, the wait between two renewals is already such an outage.

So a cluster can still shrink to one member, and a crash of that one then loses every record.

## What's proved

These hold for the code that the nodes and the membership service run, with any number of nodes and
records, however their messages are lost, repeated or reordered, and whoever joins, stalls, crashes
or is removed. The rules' numbers are those in NOTES.md. To read the claims, start with
src/safety/rules.stet.

- **Rule 1.** A node never answers from an invalidated copy.
- **Rule 2.** Once a client has read or written a version, no read that's asked later returns an older
  one, and any write that's asked later gets a newer one.
- **Rule 3.** Of the conditional updates based on one version, at most one succeeds. An update that
  somebody read counts as a success, even if its own client never got an answer.
- **Rule 4.** A successful update directly follows the version that it was based on. No version
  between the two is ever read, or reported as written.
- **Rule 5.** A read returns the blank record or what a client asked to write to that record, and
  never an update that was reported lost. A request that's refused or runs out of time writes nothing.
  An update that has begun is only reported lost once a newer write has begun too.
- **Rule 6.** A node isn't removed while its lease runs, and until then every node that has heard of
  it counts it as a member. Once removed, it stays out, answers no read and begins no write. A node
  that has caught up and has a lease refuses nobody, unless their time has run out.
- **Rule 8.** A newcomer answers no read and begins no write until it has caught up.
- **Rule 9.** Every member that has caught up holds each record at least as new as any client has been
  told of. The last such member is never removed, but it may crash and take the records with it.
- **Rule 10.** A request only runs out of time if it has a limit, and that long has passed on its
  node's clock since the node got it. No request is carried out twice, or answered twice.
- **Rule 11.** Once a silent member's lease and any extra time so far are over, two renewals by members
  that have caught up remove it, if they're at least a lease apart. That holds however short the lease.

The service is proved to give extra time and remove members exactly by the rule above, and to extend
only the lease of the node that asks. It's also proved that each answer suits its request, that a
message about one record never reaches another record's replica, and that a node never goes back to
an older membership.

The script reader is proved to accept nothing beyond the [limits](#limits), and the options' types
keep them within theirs.

The proofs don't rule out a node that panics, one that answers late or never, or a newcomer that
never catches up. They stop at `Node.handle` and `Membership.renew`, and assume the following:

- Each request reaches one node, once, with a new id. So a client that asks again makes a new
  request, and a write that's asked twice may happen twice.
- The network delivers only what was sent, and takes a lease's renewal only to the node that it's for.
- The membership service never loses its state, and no node restarts without its own.
- The clocks start together, and no node's runs slower than the service's. `freeze` breaks this.

## What's only tested

Tests check the following, and no proof does.

- The simulator meets the proofs' assumptions.
- The survivors finish a crashed author's write and end up agreeing, which is **rule 7**. They also
  answer every request that they get.
- An outage of every node costs no member if all are back in time, and a whole run removes a crashed
  member soon.
- A newcomer does catch up, as soon as NOTES.md says, and refuses each request until then.
- No node panics. This, rule 7 and catching up are also tried, apart from their timing, with packets
  that come very late, many times, or to the wrong node.
- A donor sends each newcomer one copy on waking, however many `FETCH`es waited for it.
- A node serves each record's requests in the order asked.
- Waiting requests do run out at their node's first look once their time is up, in the order asked
  and after other refusals. The remaining requests keep their order.
- Each record behaves as a single copy would. Histories of 300 requests are searched for an order
  that explains them, in which each lost update needs a rival that overlaps it.
- A run says so when it gives up.
- The checker, the report and the workload do their jobs. The script reader and the options accept
  all that's within the limits, and word their refusals rightly.

Each run also checks its own history against rules 1 to 7, and rule 8 if a node joins. Rule 7's
check covers rule 9. test/run.sh does so for 5,000 seeds, 2,000 of them with joins and 1,000 with
deadlines. slow/planted-bugs.py, which the gate doesn't run, confirms that those sweeps notice nine
planted bugs. Five are about newcomers, including one that serves too early, and two are about
epochs. A sweep with the default options rarely notices those two. No sweep has noticed a replica
that accepts messages from a newer epoch, or a newcomer that copies from a node that has been
removed, and the proofs refuse both.

## Where things are

- src/protocol has the rules that the nodes and the membership service follow. Start with
  replica.stet. diary.stet and accounts.stet record what they do, for the proofs alone.
- src/simulation has the network and the simulator, and src/checker.stet judges their history.
- src/safety has the rest of the proof. deployment.stet puts the real nodes under an adversary,
  argument.stet says why the protocol is safe, newcomers.stet why catching up is, and rules.stet has
  what clients can rely on. removal.stet has rule 11.
- src/script.stet reads a scenario, src/workload.stet draws one from a seed, and src/report.stet puts
  a run into words.
- A module's tests lie beside it, and share src/fixtures.tests. src/end_to_end has whole reports by
  subject. src/drawn_runs.tests and src/linearizable.tests judge random runs, and the scripts in
  test/ put sweeps and large runs through the built program.
