# This one is meant to fail its checks. n0's clock stops, so it trusts a lease that has expired.
nodes 3

0ms    n0  write rice-9 freezer-A
0ms    n0  freeze 300ms
150ms  n1  write rice-9 sequencer
300ms  n0  read rice-9
300ms  n2  read rice-9
