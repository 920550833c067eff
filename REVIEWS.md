# Reviews

## 2027-01-08, after time limits (b2c6680)

**No bug found.**

### What was tried
- About 200,000 random scripts with `within`, joins, crashes, stalls, isolation and cuts, with times
  on and beside the 10ms looks and the lease's end. A separate checker read each report. It searched
  for an order that a single copy could have given, and checked the replayed writes and Totals. It
  also checked that no request ran out early or late, was served out of order or answered twice, or
  went unanswered on a live member. Another 2,500 scripts had freezes in place of stalls.
- About 32,000 sweeps of 20 seeds, with options drawn from 1 to 15 nodes, leases of 1ms to 1s, delays
  up to 300ms, loss up to 50%, joins and deadlines. All passed.
- 5,000 scripts and 200 seeds with no time limit, which print the same as before the ticket, and the
  16 given cases.
- Odd scripts and options: a byte order mark, CR LF, names outside ASCII, a sample called `within`,
  tiny and huge times, and extreme seeds. Large runs: a million requests, 200,000 reads that wait at
  once, 500 nodes, and a simulated day.

### For the owner to decide
README.md or NOTES.md names each of these, and each could hurt a user. In the scripts, `/` separates
the lines.

1. **An update that has begun ignores its time limit, and may never be answered.** This is NOTES.md's
   open question. The ticket asks for `lost`, which could be false, as the second script shows.
   - `nodes 3 / 0ms n0 cut n1 5s / 0ms n0 update oat shelf-2 within 30ms` is answered at 5002ms.
   - `nodes 3 / 0ms n0 cut n1 5ms / 0ms n0 update oat shelf-2 within 30ms / 1ms n0 isolate 300ms /
     500ms n1 read oat` never answers the update, though n0 keeps running. The read finds shelf-2.
   - With `random --deadline 30ms` on seeds 1 to 200, 623 of the 10,444 updates began and were
     answered after more than 40ms, and 187 more began and were never answered. That's about 8%.
2. **A short outage of every node leaves one member, and one crash then loses every record.**
   `nodes 3 / 0ms n0 write oat shelf-1 / 5ms n0 isolate 100ms / 5ms n1 isolate 100ms /
   5ms n2 isolate 100ms / 200ms n0 crash / 500ms n1 read oat`. All three are back at 105ms, but n0
   renews first, so n1 and n2 are removed for good at 111ms. They still run and hold the record, yet
   nobody can read it again, and no newcomer can copy it. The run exits with 0, and only
   `survivors: nobody` shows the loss.
3. **One cut link blocks a record on every node for as long as it lasts,** since both ends keep their
   leases. Add `5ms n2 read oat` to the first script in 1, and that read waits until 5003ms.
4. **Memory has no bound.** `random --nodes 300 --crashes 20` takes 33s and 3.7 GB.
   `random --requests 200000 --samples 1000000 --joins 50 --writes 50` had reached 12 GB when it was
   stopped after 40s.

### Small things, not counted as bugs
- A node that wakes exactly on a multiple of 10ms looks then only if it stalled for over 10ms. With
  `nodes 2 / 0ms n0 cut n1 80ms / 0ms n0 write a x / 0ms n0 read a within 25ms`, the read runs out at
  30ms after `19ms n0 stall 11ms`, but at 40ms after `20ms n0 stall 10ms`.
- Times are cut to whole microseconds, so `within 10.0005ms` is printed and treated as `within 10ms`.

## 2027-01-08, a second look (5e6d31e)

**Two bugs, both about what a run costs.** Each needs a large script. No wrong answer was found.

### Bugs
1. **One join and one long stall use more than 9 GB for 10,000 records.**

       (echo 'nodes 1'; seq -f '0ms n0 write s%g shelf' 10000
        echo '15ms n1 join'; echo '25ms n0 stall 5m') > flood.txt
       tmp/main run flood.txt --show faults

   - Right: n1 catches up when n0 wakes, and the run is small, since one newcomer needs one copy of
     the records. With `isolate 5m` in place of the stall, it takes 0.1s and 30 MB.
   - Seen: it had reached 9.8 GB and printed nothing when it was stopped after 6s. With `stall 10s`
     it ends, using 2 GB, or 7.7 GB for 50,000 records. With one record, `--show messages` shows n0
     sending n1 30,000 `COPY`s.
   - The stall has to begin just after the join: one that begins at 5ms costs nothing. NOTES.md says
     that the history keeps each copy of the records, but not that one join can make thousands.
2. **Splitting 100 nodes into two halves takes three minutes, for ten writes.**

       (echo 'nodes 100'
        for a in $(seq 0 49); do for b in $(seq 50 99); do echo "0ms n$a cut n$b 60s"; done; done
        for i in $(seq 0 9); do echo "${i}ms n$i write s$i x"; done) > split.txt
       tmp/main run split.txt --show faults

   - Right: the same report in seconds. A scratch build, which sends the same packets, printed it
     byte for byte in 7s. A split is a usual thing to try, and `cut` is the only way to write one.
   - Seen: 183s. The same split takes 27s with 60 nodes, and 0.8s with 20.

### What was tried
- 8,000 sweeps of 5 seeds beyond the last review's options: loss and duplicates up to 100%, leases up
  to 5s, delays up to 1s, up to 30 nodes, and drawn freezes. None panicked, and a check failed only
  with a freeze or a loss of 90% or more. 27 were stopped after 10s, and so weren't judged.
- 43,000 drawn runs, for the generator's promises: the numbers of requests, joins and crashes, no
  crash of the only running node, and the same draws with `--deadline`. All held.
- 35,000 runs with joins, no faults and leases down to 1ms. Each newcomer that stayed a member caught
  up within 74ms, where NOTES.md promises 100ms.
- Scripts that are empty, doubled, not UTF-8, piped in or reached through a link, and a report fed
  back as a script. Scripts with 200,000 writes to one record or to as many, 200,000 requests to a
  stalled node, and 100,000 cuts each took under 10s.

### For the owner to decide
The four gaps above still stand. README.md or NOTES.md names these three too.

5. **A client that repeats an unanswered write can undo somebody else's update.**
   `nodes 3 / 0ms n0 write oat shelf-1 / 1ms n0 crash / 200ms n1 update oat shelf-2 if v2.n0 /
   300ms n2 write oat shelf-1 / 400ms n1 read oat`. The first write is replayed, though its client
   is never told. The repeat at 300ms writes it again, so the read finds shelf-1 and not shelf-2.
6. **A run that gives up doesn't say so, and looks like a fault in the protocol.** `sweep 1 200
   --loss 95` fails five seeds, as in `seed 121: … FAILED: n4 ended with sample-0 v1.n3 still
   unreadable`. Nothing tells that apart from a write that could never finish.
7. **Idle time costs real time.** `nodes 5 / 0ms n0 write a x / 168h n1 read a`, a read one week
   later, takes 95s.
