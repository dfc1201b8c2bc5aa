#!/bin/sh
# Plays scripts on the built program, $PROGRAM, that copy a long source again and again while
# thousands of writes to it are unapplied. The copies have to take about as long as writes do.
set -eu
. "$(dirname "$0")/helpers"
. "$(dirname "$0")/backlogs"

# Plays the backlog on standard input twice: before this many long writes, and then before as many
# copies, whose time limit comes from the writes.
keep_up() {
  copies=$1
  cat > backlog.txt
  writes=$(($(grep -c '^write' backlog.txt) + copies))
  began=$(date +%s)
  { cat backlog.txt; repeat "$copies" 'write 100000-199999 cc'; } |
    play 120 "$writes" --blocks 200001

  limit=$((3 * ($(date +%s) - began) + 5))
  { cat backlog.txt; repeat "$copies" 'copy 0-99999 to 100000'; } |
    play "$limit" "$writes" --blocks 200001
}

{ printf 'crash 1\ncrash 2\n'; seq -f 'write %g bb' 0 8997; } | keep_up 1000
{ echo 'write 200000 aa without 1 2'; seq -f 'write %g bb' 8999 -1 0; } | keep_up 200

for shape in $shapes; do
  { printf 'crash 1\ncrash 2\n'; $shape | sed 's/.*/write & bb/'; } | keep_up 100
done
