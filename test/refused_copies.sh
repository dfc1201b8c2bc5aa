#!/bin/sh
# Plays scripts on the built program, $PROGRAM, that end with 5,000 long copies, all of which are
# refused. That has to take seconds.
set -eu
. "$(dirname "$0")/helpers"
. "$(dirname "$0")/backlogs"

# Plays the backlog on standard input, and then the copies.
refuse() {
  length=$1 nodes=$2
  cat > backlog.txt
  { cat backlog.txt; repeat 5000 "copy 0-$((length - 1)) to $length"; } |
    play 40 "$(grep -c '^write' backlog.txt)" --blocks $((2 * length)) --nodes "$nodes"
  expect_rows 5000 'may yet be dropped$'
}

seq -f 'write %g aa without 1 2' 0 4999 | refuse 100000 3

for shape in $shapes; do
  $shape | sed 's/.*/write & aa without 1 2/' | refuse 100000 3
done

# Neither the source's length nor the cluster's size may hold up a refusal.
echo 'write 0-1999999 aa without 1 2' | refuse 2000000 3
{
  seq -f 'crash %g' 1 151
  seq -f 'write %g bb' 0 4847
  echo 'write 4848 aa without 300'
} | refuse 5000 301
