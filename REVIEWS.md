# Reviews

## 2027-01-09, of 6007b2a
A second look at the same code. One more bug, a slowdown on large clusters. No wrong disk or read,
lost write or panic was seen. The bug and the questions of the review below are still open.

### Bug: on 301 nodes, electing nodes that are far behind takes over a minute
Just under half of the nodes miss 9,400 one-block writes. Then the leader crashes again and again,
and each time one of those nodes comes back and takes over. The script has 10,000 lines and no copy:

    {
      seq -f 'crash %g' 151 300
      yes 'write 0 aa' | head -n 9400
      leader=0
      for n in $(seq 151 300); do
        printf 'crash %s\nrestart %s\nelect %s\n' $leader $n $n
        leader=$n
      done
    } > story.txt
    tmp/main --script story.txt --nodes 301 > /dev/null

**The right answer** is to finish in seconds. README.md says that ten thousand lines take "about 2
on 301" nodes, and the ticket for scripts (ebb3a71) says "seconds at most". With each `restart`
moved ahead of its `crash`, the script takes 1.4 s and leaves the same disk.

**The program** took 72 s and 74 s in two runs, and a release build took 62 s. Its final disk was
right. It takes a large cluster: the same shape takes 7 s on 101 nodes, and 0.7 s on 31.

### For the owner to decide
- **May `--look-behind` change how many entries a merge "recovered"?** NOTES.md says that it
  "changes only when writes are applied". But `--seed 452 --crashes 10 --lost 40` reports `6
  recovered` at 1310 ms, and `5 recovered` with `--look-behind 0`. That count differed for 118 of
  20,000 seeds with those options. It could only mislead someone who compares two timelines.

### What was tried
- 15,000 random scripts of 100 to 400 lines, on 2 to 25 nodes, with summaries from 0 to the longest
  allowed, against another new model. Every line matched, in `stet build`'s program and in a
  release. About 7,100 had a copy refused for its source, and 6,800 had a dropped write.
- That old inputs "play as before". The 5,000 of those scripts that had no copy gave the same output
  at a3d19e8, before copies. So did 2,000 seeded runs at 4effe0b, before scripts.
- Those seeded runs, on 2 to 200 nodes with up to 300 crashes, again with `--quiet` and with
  `--look-behind 0`. Apart from overtakes, only the count above changed. In the timelines, no node
  acted while it was down, or overtook beyond its summary or past a write shown to overlap.
- Seeded runs with up to 50,001 nodes, 400,000 clients, 100,000 crashes or a million writes. None got
  stuck, and the slowest took 40 s, for 133 million messages.
- 12 shapes of long script, each on 31, 101 and 301 nodes: late joiners, rolling elections, and
  writes and copies with no majority. Apart from the bug, the slowest took 13 s.
- Odd file names, repeated and misspelled options, UTF-16, and sizes too large for memory (exit 102).
  A script cut short, replaced during its run, or with the output appended to it. A closed or
  non-blocking output, and a reader that paused for 100 s.

## 2027-01-09, of 9960cc5
One bug, a slowdown. No wrong answer, lost write or panic was seen.

### Bug: long copies take minutes while many writes to their source are unapplied
Two nodes are down, a scan is written a block at a time, and its area is copied again and again:

    {
      printf 'crash 1\ncrash 2\n'
      seq -f 'write %g bb' 0 8997
      yes 'copy 0-99999 to 100000' | head -n 1000
    } > story.txt
    tmp/main --script story.txt --blocks 200000 > /dev/null

**The right answer** is to finish in seconds. The ticket for scripts (ebb3a71) allows BLOCKS "of any
length", and says "Ten thousand lines should take seconds at most". The same script takes 12 s with
`write 100000-199999 cc` in place of each copy, and 14 s without the two crashes.

**The program** took 3 min 37 s. Its final disk was right.
- It needs no crash. With `write 200000 aa without 1 2` first, then blocks 8999 down to 0, 999 of
  those copies and `--blocks 200001`, it took about 4 minutes, against 12 s for writes.
- Refused copies are slow too, though they change nothing. After `write N aa without 1 2` for N from
  0 to 4999, 5,000 of those copies hadn't finished when they were stopped at 500 s.
- A quick case: 1,000 such withheld writes and 100 refused copies take 2.7 s.

It takes large inputs: 5,000 refused copies of 10,000 blocks, behind 5,000 scattered writes, take
17 s.

### For the owner to decide
- **Should a copy be refused while its source's last write is in doubt?** This is the open question
  in NOTES.md, and the program does as it says. `write 0 aa without 1 2`, then `copy 0 to 1`, is
  refused, and so is the copy after `crash 1`, `crash 2`, `write 0 aa without 2`. In both, the write
  is then acknowledged, block 1 stays unwritten and the exit code is 0. Only the `refused` line
  tells the user that the scan wasn't archived.
- **Is that rule meant for real nodes?** The script's player decides it, from what's being withheld,
  and README.md says that nodes on a real network couldn't. So a copy that's safe here isn't shown
  to be safe there. Runs from a seed make no copies, so this couldn't be tried.
- **Should a lone CR be an error?** NOTES.md allows only LF and CR LF. A script whose lines end in
  CR alone, and which begins with a comment, is read as one comment: nothing is played, and it exits
  with 0.

### What was tried
- 60,000 random scripts on 1 to 7 nodes, against a new model that works out each copy afresh from
  the acknowledged writes. Every line matched. About 10,500 had a copy refused for its source, and
  2,600 had a dropped write.
- 95,000 runs from seeds, with 1 to 20 nodes and each fault from 0 to 100%. None broke a rule or got
  stuck, and the totals of overtakes, leaders and crashes matched the timelines.
- Malformed copies, copies at the end of the disk, huge numbers, odd bytes and line ends, and
  options at their limits. Scripts through links, pipes and a slow FIFO, and the program's own
  output as a script. A full disk and a closed pipe for the output.
- About 20 shapes of long script, with backlogs, elections and 301 nodes. One of 100,000 small
  copies behind an uncommitted write took 47 s.
- Four slips, in a scratch clone, to see what the proofs cover. All four passed `stet prove`. The
  tests caught a copy sent to the wrong target, a read from the wrong node's disk, and a
  `Replica.has_applied` that overlooks writes that overtook. `stet test` didn't catch a script that
  gives the referee no disks for its last check.
