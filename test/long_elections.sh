#!/bin/sh
# Plays scripts of 10,000 lines on 301 nodes, on the built program, $PROGRAM. Each elects nodes that
# are far behind, and would take minutes if every node had to hear or be counted for each entry
# that a new leader commits again.
set -eu

# Plays standard input, which has to end with this many leaders elected and writes acknowledged.
play() {
  cat > story.txt
  timeout 30 "$PROGRAM" --script story.txt --nodes 301 > out || { tail -n 4 story.txt; exit 1; }
  grep -q '^Every disk matches' out
  test "$(grep -c ' leads term ' out)" = "$1"
  test "$(grep -c 'is acknowledged$' out)" = "$2"
}

repeat() { yes "$2" | head -n "$1"; }

# Nodes 151 to 300 fall behind in one of three ways, and end up down.

miss_every_write() {
  seq -f 'crash %g' 151 300
  repeat 9400 'write 0 aa'
}

miss_the_first_write() {
  echo "write 0 aa without $(seq -s ' ' 151 300)"
  repeat 9399 'write 1 bb'
  seq -f 'crash %g' 151 300
}

miss_every_commit() {
  seq -f 'crash %g' 1 151
  repeat 9400 'write 0 aa'
  seq -f 'crash %g' 152 300
  seq -f 'restart %g' 1 150
}

# Then each takes over in turn, and the leader before it stays down or comes back.

take_turns() {
  leader=0
  for n in $(seq 151 300); do
    printf 'crash %s\nrestart %s\nelect %s\n' $leader $n $n
    if [ "$1" = comes_back ]; then echo "restart $leader"; fi
    leader=$n
  done
}

for fall_behind in miss_every_write miss_the_first_write miss_every_commit; do
  for old_leader in stays_down comes_back; do
    { $fall_behind; take_turns $old_leader; } | play 150 9400
  done
done
