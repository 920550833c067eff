#!/bin/sh
# Runs the built program on many seeds, and on large scenarios. It exits with 1 if a check fails.
set -e

sweep() {
  "$PROGRAM" sweep 1 500 "$@" > out || { grep FAILED out; exit 1; }
  grep -qx '500 passed, 0 failed' out
}

sweep
sweep --requests 200 --samples 1 --writes 80 --loss 20 --duplicates 20 --crashes 3
sweep --requests 200 --samples 1 --writes 50 --nodes 9 --lease 30ms --max-delay 25ms --stalls 20

"$PROGRAM" random --requests 500000 --samples 50000 > out
"$PROGRAM" random --nodes 60 --crashes 10 > out
