History
      0.0ms  n0 is cut off from n2 for 5ms
      0.0ms  n0 is asked #0: write barley-17 freezer-B
      0.0ms  n0 begins #0 as v2.n0
      1.0ms  n0 crashes
      5.0ms  n1 is asked #1: read barley-17
      5.0ms  n2 is asked #2: read barley-17
      5.0ms  n2 answers #2: found barley-17 v0 (no location)
    101.0ms  n0 is removed, as its lease has expired; epoch 1 begins
    104.0ms  n1 answers #1: found barley-17 v2.n0 (freezer-B)
    150.0ms  n2 is asked #3: read barley-17
    150.0ms  n2 answers #3: found barley-17 v2.n0 (freezer-B)

Replayed writes
  barley-17 v2.n0 (freezer-B): replayed by n1, n2; finished by n1 at 104.0ms

Totals
  reads: 3 done
  writes: 1 unanswered
  survivors: n1, n2

Checks
  ok      no replica answered from an invalidated copy
  ok      no answer was older than one given before its request began
  ok      at most one conditional update of each version succeeded
  ok      no conditional update overwrote a write that it hadn't seen
  ok      every read returned a real write, and never a lost update
  ok      no node was removed during its lease, or served a client afterwards
  ok      the survivors finished every write, and agree
