# Reviews

## 2027-01-08, after time limits (b2c6680)

**No bug found.**

### What was tried
- About 200,000 random scripts with `within`, joins, crashes, stalls, isolation and cuts, with times
  on and beside the 10ms looks and the lease's end. A separate checker read each report. It searched
  for an order that a single copy could have given, and checked the replayed writes and Totals. It
  also checked that no request ran out early or late, was served out of order or answered twice, or
  went unanswered on a live member. Another 2,500 scripts had freezes in place of stalls.
- About 32,000 sweeps of 20 seeds, with options drawn from 1 to 15 nodes, leases of 1ms to 1s, delays
  up to 300ms, loss up to 50%, joins and deadlines. All passed.
- 5,000 scripts and 200 seeds with no time limit, which print the same as before the ticket, and the
  16 given cases.
- Odd scripts and options: a byte order mark, CR LF, names outside ASCII, a sample called `within`,
  tiny and huge times, and extreme seeds. Large runs: a million requests, 200,000 reads that wait at
  once, 500 nodes, and a simulated day.

### For the owner to decide
README.md or NOTES.md names each of these, and each could hurt a user. In the scripts, `/` separates
the lines.

1. **An update that has begun ignores its time limit, and may never be answered.** This is NOTES.md's
   open question. The ticket asks for `lost`, which could be false, as the second script shows.
   - `nodes 3 / 0ms n0 cut n1 5s / 0ms n0 update oat shelf-2 within 30ms` is answered at 5002ms.
   - `nodes 3 / 0ms n0 cut n1 5ms / 0ms n0 update oat shelf-2 within 30ms / 1ms n0 isolate 300ms /
     500ms n1 read oat` never answers the update, though n0 keeps running. The read finds shelf-2.
   - With `random --deadline 30ms` on seeds 1 to 200, 623 of the 10,444 updates began and were
     answered after more than 40ms, and 187 more began and were never answered. That's about 8%.
2. **A short outage of every node leaves one member, and one crash then loses every record.**
   `nodes 3 / 0ms n0 write oat shelf-1 / 5ms n0 isolate 100ms / 5ms n1 isolate 100ms /
   5ms n2 isolate 100ms / 200ms n0 crash / 500ms n1 read oat`. All three are back at 105ms, but n0
   renews first, so n1 and n2 are removed for good at 111ms. They still run and hold the record, yet
   nobody can read it again, and no newcomer can copy it. The run exits with 0, and only
   `survivors: nobody` shows the loss.
3. **One cut link blocks a record on every node for as long as it lasts,** since both ends keep their
   leases. Add `5ms n2 read oat` to the first script in 1, and that read waits until 5003ms.
4. **Memory has no bound.** `random --nodes 300 --crashes 20` takes 33s and 3.7 GB.
   `random --requests 200000 --samples 1000000 --joins 50 --writes 50` had reached 12 GB when it was
   stopped after 40s.

### Small things, not counted as bugs
- A node that wakes exactly on a multiple of 10ms looks then only if it stalled for over 10ms. With
  `nodes 2 / 0ms n0 cut n1 80ms / 0ms n0 write a x / 0ms n0 read a within 25ms`, the read runs out at
  30ms after `19ms n0 stall 11ms`, but at 40ms after `20ms n0 stall 10ms`.
- Times are cut to whole microseconds, so `within 10.0005ms` is printed and treated as `within 10ms`.
