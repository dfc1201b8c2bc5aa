#!/bin/sh
# Plays scripts of 10,000 lines on 301 nodes, on the built program, $PROGRAM. Each elects nodes that
# are far behind, and would take minutes if every node had to hear or be counted for each entry
# that a new leader commits again.
set -eu

# Plays standard input, which has to end with this many leaders elected and writes acknowledged.
play() {
  cat > story.txt
  timeout 30 "$PROGRAM" --script story.txt --nodes 301 > out || { tail -n 4 story.txt; exit 1; }
  grep -q '^Every disk matches' out
  test "$(grep -c ' leads term ' out)" = "$1"
  test "$(grep -c 'is acknowledged$' out)" = "$2"
}

repeat() { yes "$2" | head -n "$1"; }

{
  seq -f 'crash %g' 151 300
  repeat 9400 'write 0 aa'
  leader=0
  for n in $(seq 151 300); do
    printf 'crash %s\nrestart %s\nelect %s\n' $leader $n $n
    leader=$n
  done
} | play 150 9400
