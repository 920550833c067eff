# n0 stalls in the middle of a write, and is removed. When it wakes, its copy is out of date.
nodes 3

0ms    n0  write rice-9 freezer-A
0ms    n0  stall 300ms
150ms  n1  write rice-9 sequencer
300ms  n0  read rice-9   # n0's lease has expired, so it refuses.
300ms  n2  read rice-9
