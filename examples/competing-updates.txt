# Three technicians try to take the same sample. One of them gets it.
nodes 3

0ms   n0  write maize-4 freezer-A
10ms  n1  update maize-4 sequencer if v2.n0
10ms  n2  update maize-4 greenhouse if v2.n0
20ms  n0  update maize-4 bench-3 if v2.n0
30ms  n1  read maize-4
