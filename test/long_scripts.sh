#!/bin/sh
# Plays scripts of 10,000 lines on the built program, $PROGRAM. Each has a shape that would be slow
# if every line went over a node's whole backlog.
set -eu
. "$(dirname "$0")/helpers"

limit=10  # seconds

{ echo 'write 0 aa without 2'; repeat 9999 'write 1 bb'; } | play $limit 10000
repeat 10000 'write 0-99 aa without 1 2' | play $limit 10000 --blocks 100
{ repeat 5000 'write 0 aa without 1 2'; seq -f 'deliver %g 1' 4999 -1 0; } | play $limit 5000
{ repeat 5000 'write 0 aa without 2'; repeat 5000 'read 2 1-23'; } | play $limit 5000
{
  repeat 5000 'write 0 aa without 1 2'
  repeat 5000 "$(printf 'crash 1\nrestart 1')"
} | play $limit 5000
repeat 10000 "$(printf 'write 0 aa without 1\nelect 1\nelect 0\nread 1 0')" | play $limit 2500

# Long copies from behind a backlog of long writes, which are held back or can't be committed.
{
  echo 'write 1 aa without 1 2'
  repeat 4999 'write 1-198 bb'
  repeat 5000 'copy 0-199 to 200'
} | play $limit 10000 --blocks 400
{
  printf 'crash 1\ncrash 2\n'
  repeat 9998 "$(printf 'write 0 aa\ncopy 0-98 to 1')"
} | play $limit 9998 --blocks 100
{
  repeat 5000 'write 1-198 aa without 1 2'
  repeat 5000 'copy 0-199 to 0'
} | play $limit 5000 --blocks 200

# Half of the nodes join late, one at a time, while the other half lack every entry.
{
  seq -f 'crash %g' 51 100
  echo 'elect 0'
  repeat 9899 "write 0 aa without $(seq -s ' ' 1 50)"
  seq -f 'restart %g' 51 100
} | play $limit 9899 --nodes 101
