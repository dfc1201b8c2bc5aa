#!/bin/sh
# Plays scripts on the built program, $PROGRAM, that copy a long source again and again while
# thousands of writes to it are unapplied. The copies have to take about as long as writes do.
set -eu

# Plays the backlog and then the line, $copies times. That has to end within the limit, in seconds,
# with every write acknowledged.
play() {
  line=$1 limit=$2
  { cat backlog.txt; yes "$line" | head -n "$copies"; } > story.txt
  timeout "$limit" "$PROGRAM" --script story.txt --blocks 200001 > out ||
    { head -n 5 story.txt; exit 1; }
  grep -q '^Every disk matches' out
  test "$(grep -c 'is acknowledged$' out)" = "$(grep -c -v '^crash' story.txt)"
}

# Standard input is the backlog.
keep_up() {
  copies=$1
  cat > backlog.txt
  began=$(date +%s)
  play 'write 100000-199999 cc' 120
  play 'copy 0-99999 to 100000' $((3 * ($(date +%s) - began) + 5))
}

{ printf 'crash 1\ncrash 2\n'; seq -f 'write %g bb' 0 8997; } | keep_up 1000
{ echo 'write 200000 aa without 1 2'; seq -f 'write %g bb' 8999 -1 0; } | keep_up 200

. "$(dirname "$0")/backlogs"
for shape in $shapes; do
  { printf 'crash 1\ncrash 2\n'; $shape | sed 's/.*/write & bb/'; } | keep_up 100
done
