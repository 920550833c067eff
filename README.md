# Invalidate Then Validate

Replicas of a laboratory's sample locations under the Hermes protocol, with a simulator that tries
to break them. Any replica answers reads from its own copy. To write, it invalidates every other
member's copy with the new value and timestamp, waits for their acknowledgments, and then marks the
value readable. If it stalls or crashes on the way, it's removed once its lease (its permission to
read) has expired, and a survivor replays the write.

Each run prints its history, lists the replayed writes, and checks the rules in [NOTES.md](NOTES.md).

## Running it

    stet build
    tmp/main run examples/crashed-writer.txt
    tmp/main run examples/competing-updates.txt --show messages
    tmp/main random 7 --nodes 7 --crashes 2 --loss 10
    tmp/main sweep 1 1000 --samples 1 --writes 50

`random` makes a scenario from a seed, and `sweep` makes one for each seed in a range. The same
seed and options always give the same run, and `random --help` lists the options. The exit code is
0 if every check passes, 1 if one fails, and 2 for a wrong command line or script.

By default, each fault strikes a node that has just been asked to write. `--cuts` adds links that go
down between two nodes, `--bystanders` aims some faults at any node, and `--rivals` gives some of
those writers a rival that writes the same record from beyond a cut link. `--requests` counts
such a pair as one request.

The first run's report includes these lines:

          1.0ms  n0 crashes
          5.0ms  n1 is asked #1: read barley-17
        101.0ms  n0 is removed, as its lease has expired; epoch 1 begins
        104.0ms  n1 answers #1: found barley-17 v2.n0 (freezer-B)

    Replayed writes
      barley-17 v2.n0 (freezer-B): replayed by n1, n2; finished by n1 at 104.0ms

`v2.n0` is a version: its counter is 2 and its author is node n0. Every record starts at `v0`.

## Scripts

A script starts with `nodes N`. Each other line is `TIME NODE ACTION`, as in `15ms n0 read oat`, and
`#` starts a comment. Packets take 1ms, and leases last 100ms.

| Action | What happens |
|-|-|
| `read SAMPLE` | A client asks the node where the sample is. |
| `write SAMPLE LOCATION` | A plain write, which never loses. |
| `update SAMPLE LOCATION if VERSION` | A conditional update. It's *outdated* if the record is at another version, and *lost* if a concurrent write beats it. |
| `update SAMPLE LOCATION` | The same, on the newest version that any client has been told of. |
| `crash` | The node stops for good. |
| `stall TIME` | It pauses, and then handles all that arrived meanwhile. |
| `isolate TIME` | It can reach neither the other nodes nor the membership service. |
| `cut NODE TIME` | Its link to one other node is down. |
| `freeze TIME` | A stall that stops its clock too. Leases can't tolerate that, so examples/stopped-clock.txt shows the checks catching a stale read. |

## What's proved

These hold for the real replica code, for one record on any number of replicas, however messages are
lost, repeated or reordered, and whoever crashes or is removed (src/safety/promises.stet):

- A replica never answers from an invalidated copy.
- While it's still a member, it never returns something older than a write or a read that has
  already been answered.
- Of the conditional updates based on one version, at most one succeeds, and no read returns a
  version between the winner and the version that it was based on.
- A read returns the blank record or what a client wrote, and never an update that lost.

It's also proved that a node neither reads nor begins a write without a lease, and that the
membership service removes a member only when the time that it promised has run out.

## What's only tested

- That the parts fit together: a node gives each message to the right record and each answer to the
  right client, and its lease has run out by its own clock when it's removed. That assumes that
  clocks run at the same rate.
- That writes finish, and that the survivors end up agreeing.
- That the cluster behaves as a single record would, counting plain writes that were overwritten
  before anyone could read them. Short histories are searched for an order that explains them.
- The simulator, the checker, the script reader and the report.

## Where things are

- src/protocol has the rules that the nodes and the membership service follow. Start with
  replica.stet.
- src/simulation has the network and the simulator, and src/checker.stet judges their history.
- src/safety has the proof, which the program doesn't run.
