#!/bin/sh
# Splits 100 nodes into two halves for a minute, with ten writes that have to wait for it to end.
set -e

{
  echo 'nodes 100'
  for near in $(seq 0 49); do seq -f "0ms n$near cut n%g 60s" 50 99; done
  for node in $(seq 0 9); do echo "${node}ms n$node write s$node x"; done
} > split.txt

# This limits processor time, so a busy machine doesn't fail it. The run needs a few seconds.
ulimit -t 45
"$PROGRAM" run split.txt > out
grep -qx '  writes: 10 done' out

# The whole report is 117 KB, most of it the cuts.
test "$(cksum < out)" = '2500972243 117133'
