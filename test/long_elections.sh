#!/bin/sh
# Plays scripts of 10,000 lines on 301 nodes, on the built program, $PROGRAM. Each elects nodes that
# are far behind, and would take minutes if every node had to hear or be counted for each entry
# that a new leader commits again.
set -eu
. "$(dirname "$0")/helpers"

# Nodes 151 to 300 fall behind in one of three ways, and end up down.

miss_every_write() {
  seq -f 'crash %g' 151 300
  repeat 9400 'write 0 aa'
}

miss_the_first_write() {
  echo "write 0 aa without $(seq -s ' ' 151 300)"
  repeat 9399 'write 1 bb'
  seq -f 'crash %g' 151 300
}

miss_every_commit() {
  seq -f 'crash %g' 1 151
  repeat 9400 'write 0 aa'
  seq -f 'crash %g' 152 300
  seq -f 'restart %g' 1 150
}

# Then each takes over in turn, and the leader before it stays down or comes back.

take_turns() {
  leader=0
  for n in $(seq 151 300); do
    printf 'crash %s\nrestart %s\nelect %s\n' $leader $n $n
    if [ "$1" = comes_back ]; then echo "restart $leader"; fi
    leader=$n
  done
}

for fall_behind in miss_every_write miss_the_first_write miss_every_commit; do
  for old_leader in stays_down comes_back; do
    { $fall_behind; take_turns $old_leader; } | play 30 9400 --nodes 301
    expect_rows 150 ' leads term '
  done
done
