#!/bin/sh
# Runs the built program, $PROGRAM, on many seeds and at large sizes. It exits with 1 if its referee
# sees a rule broken, which stops this script.
set -eu

simulate() {
  "$PROGRAM" --quiet "$@" > out || { echo "failed: $*"; exit 1; }
  grep -q '^Every disk matches' out
}

for seed in $(seq 1 100); do
  simulate --seed "$seed" --nodes $((2 + seed % 6)) --look-behind $((seed % 9)) \
    --writes 500 --crashes 40 --lost $((seed % 50)) --late 20 --repeated 10
done

simulate --writes 200000 --crashes 500
simulate --nodes 301 --writes 200 --crashes 20
simulate --nodes 1500 --lost 100 --crashes 0 --seed 4
simulate --clients 2000 --look-behind 200 --blocks 100000 --writes 20000

"$PROGRAM" > first
"$PROGRAM" > second
cmp first second
grep -q 'ahead of' first

code=0
"$PROGRAM" --nodes 0 2> err || code=$?
test "$code" = 2

code=0
"$PROGRAM" > /dev/full 2> err || code=$?
test "$code" = 3
