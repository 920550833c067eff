# Every original node is replaced, and the record is still there.
nodes 2

0ms     n0  write oat shelf-1
105ms   n2  join
110ms   n2  read oat   # n2 hasn't caught up, so it refuses.
405ms   n0  crash
605ms   n3  join
905ms   n1  crash
1200ms  n3  read oat
