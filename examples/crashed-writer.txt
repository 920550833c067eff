# n0's write reaches only n1, and then n0 crashes. The survivors finish the write.
nodes 3

0ms    n0  cut n2 5ms
0ms    n0  write barley-17 freezer-B
1ms    n0  crash
5ms    n1  read barley-17   # n1's copy is invalidated, so this waits for the replay.
5ms    n2  read barley-17   # The write hasn't completed, so n2 may give the old version.
150ms  n2  read barley-17
