#!/bin/sh
# Runs the built program on many seeds, and on large scenarios. It exits with 1 if a check fails.
set -e

sweep() {
  "$PROGRAM" sweep 1 500 "$@" > out || { grep FAILED out; exit 1; }
  grep -qx '500 passed, 0 failed' out
}

sweep
sweep --requests 200 --samples 1 --writes 80 --loss 20 --duplicates 20 --crashes 3
sweep --requests 200 --samples 1 --writes 50 --nodes 9 --lease 30ms --max-delay 25ms --stalls 20
sweep --requests 300 --cuts 5 --bystanders 50 --rivals 50 --crashes 2

# Few writes, and rivals that are removed before they can resend. This is the one that notices a
# mistake about epochs (see slow/planted-bugs.py), which a later write would usually hide.
sweep --nodes 4 --requests 40 --max-gap 100ms --lease 40ms --max-delay 15ms \
  --stalls 0 --crashes 0 --partitions 6 --cuts 2 --bystanders 20 --rivals 80

# Newcomers. The second sweep can replace every original node, and the third copies busy records.
sweep --joins 3
sweep --nodes 3 --joins 5 --crashes 7
sweep --nodes 2 --joins 8 --requests 150 --writes 50 --loss 15 --duplicates 15 --max-delay 15ms \
  --cuts 4 --rivals 50

# Time limits. The second is shorter than a round trip, so it's up while most updates are under way.
sweep --deadline 30ms --requests 300 --writes 40 --joins 2 --cuts 3 --rivals 50
sweep --deadline 1ms --requests 200 --samples 2 --writes 50 --loss 10 --crashes 2

"$PROGRAM" random --requests 500000 --samples 50000 > out
"$PROGRAM" random --nodes 60 --crashes 10 > out
"$PROGRAM" random --requests 500000 --samples 50000 --joins 5 --crashes 5 > out
"$PROGRAM" random --nodes 1 --joins 60 --crashes 10 > out

# Thousands of reads wait at once, and some run out at every tick.
"$PROGRAM" random --requests 200000 --writes 1 --lease 20s --crashes 3 --deadline 10s > out
grep -q 'out of time' out

# The only node with the records wakes to 30,000 FETCHes.
{
  echo 'nodes 1'
  seq -f '0ms n0 write s%g shelf' 10000
  printf '15ms n1 join\n25ms n0 stall 5m\n'
} > stalled-donor.txt
"$PROGRAM" run stalled-donor.txt --show messages > out
test "$(grep -c 'sends COPY' out)" = 1
test "$(grep -c 'gets FETCH' out)" = 30001

# The limits themselves are allowed.
calm='--stalls 0 --crashes 0 --partitions 0'
"$PROGRAM" random --nodes 999 --joins 1 --requests 20 --writes 0 $calm > out
"$PROGRAM" random --nodes 2 --requests 2 --lease 1h --max-delay 1h --max-gap 1h $calm > out
