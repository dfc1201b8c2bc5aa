# overtake

This program simulates a disk that several nodes each keep a copy of. The nodes agree on the order
of writes by keeping a log. Usually a node that misses one message has to hold up every later write
until that message arrives. Here it holds up only the writes that the missing one could affect.

Use it to see when that helps, and that the disks still end up the same. The writes, the network's
faults and the crashes are either made up from a seed or given in a script of your own. It reports
what the nodes did, and then the final disk.

## The words that it uses
- The *disk* is a row of blocks of 16 bytes, which start as zeros. A *write* covers whole blocks.
- One node is the *leader*, and the others are its followers. Each election begins a new *term*.
- The leader puts each write in its *log*, as an *entry*. An entry's number is its place in the log,
  and a write's number is the order in which the clients made it.
- An entry is *committed* once a majority of the nodes have it, and its write is then
  *acknowledged*. A node *applies* a committed write by putting it on its own disk, maybe later.
- A *gap* is a place in a node's log whose entry the node lacks, or doesn't know to be committed. A
  later leader could still replace such an entry, so the node doesn't go by it.
- Each entry carries a *summary*, which says what blocks the few entries before it write. So a node
  can tell whether a gap could affect a write. `--look-behind` sets how many entries it describes.
- A write *overtakes* when a node applies it ahead of earlier entries. The node *holds it back*
  instead if one of those shares a block with it, or is a gap that lies beyond its summary.
- A new leader begins with a *merge*, which puts the incomplete logs of a majority together into one
  with no holes. A write that the merge leaves out is *dropped*.

## Running it from a seed
Build the program, and give it a seed. The same seed and options always give the same run.

    stet build
    tmp/main --seed 6 --writes 5 --blocks 8 --crashes 1 --lost 20

That makes five writes, with one crash and a fifth of the messages lost, and prints:

    Seed 6: 3 nodes, 8 blocks of 16 bytes, summaries of 4 entries.
       224 ms  node 0 leads term 1, after merging the logs of nodes 0, 1 (0 recovered, 0 left empty)
       280 ms  node 0, a leader, crashes
       545 ms  node 0 restarts
       656 ms  node 2 leads term 3, after merging the logs of nodes 1, 2 (3 recovered, 0 left empty)
       674 ms  node 0 applies entry 4 (write 3, block 3) ahead of entry 3

    Writes:    5 committed, in a run of 680 ms
    Leaders:   2 elected
    Crashes:   1
    Messages:  352 sent, 84 lost, 8 late, 7 repeated
    Overtakes: 1 of the 15 writes to a disk, each 5.0 ms sooner on average

    Every disk matches the committed writes applied in order, byte for byte:
         0  5ce5b4f560e4bf44777fc8c50039cd1a  write 1
         1  f82771044d5ab4dcefc5e250540ec857  write 1
         2  89eddb0de64a22716d8000ffdc0c3154  write 1
         3  905162f076a1b2182fcf39127a3d6a20  write 3
         4  7765058234482b343665876ebb2a37fd  write 4
         5  173ccb9b937e15633f40bff37b017dda  write 4
         6  34e95698a4e5fe205d7768ea4f2036ba  write 4
         7  00bf4e8d077872015263ca32fad01d2d  write 4

The timeline comes first, and its last row is an overtake. The totals follow, and then the disk,
with the last write to each block.

A merge's two counts are of places in the merged log, from the first that the new leader didn't know
to be committed. A place is *recovered* if it holds a write that the leader's own log didn't have in
that place. It's *left empty* if it holds no write, even if an earlier merge left it so.

`--look-behind` changes only when writes are applied, and not when they're committed. So it changes
nothing in a seed's timeline but the overtakes. Here are some more things to try:

    tmp/main --help                                  # lists the options
    tmp/main --look-behind 0                         # keeps to log order, so nothing overtakes
    tmp/main --quiet --nodes 5 --writes 100000 --crashes 200

## Playing a script
`--script FILE` plays your own writes, faults and reads on the same nodes. It takes `--nodes`,
`--blocks` and `--look-behind`, and refuses the other options. Node 0 starts as the leader of term
1, and nothing goes wrong unless a line says so. After each line, messages flow until nothing more
can change.

    echo '# Node 2 misses one write, and goes on with the others.
    write 0-1 aa without 2
    write 2 bb
    write 1 cc
    read 2 2-3
    read 2 1' > tmp/story.txt
    tmp/main --script tmp/story.txt --blocks 4

That prints:

    line 2: write 0 is entry 0
    line 2: write 0 is acknowledged
    line 3: write 1 is entry 1
    line 3: write 1 is acknowledged
    line 3: node 2 applies entry 1 (write 1, block 2) ahead of entry 0
    line 4: write 2 is entry 2
    line 4: write 2 is acknowledged
    line 4: node 2 holds back entry 2: entry 0 overlaps it
    line 5: node 2 reads blocks 2-3: bb 00
    line 6: node 2 can't read block 1: entry 0 isn't applied
    end: node 2 applies entry 2 (write 2, block 1)

    Every disk matches the committed writes applied in order, byte for byte:
         0  aaaaaaaaaaaaaaaaaaaaaaaaaaaaaaaa  write 0
         1  cccccccccccccccccccccccccccccccc  write 2
         2  bbbbbbbbbbbbbbbbbbbbbbbbbbbbbbbb  write 1
         3  00000000000000000000000000000000  never written

After a line's own output come the writes that were acknowledged, or dropped by a merge. Then come
those that each node holds back, or applies after holding back or ahead of other entries. The last
step, `end`, restarts every node, delivers everything, and elects node 0 if nobody leads.

| Line | What it does |
|-|-|
| `write BLOCKS XX` | Fills the blocks, such as `3` or `3-9`, with a hex byte. Writes count from 0, refused ones too. |
| `write BLOCKS XX without N...` | The same, but those followers miss the entry. It's *withheld* from them until it's delivered, or they join a newly elected leader. |
| `copy BLOCKS to TARGET` | Gives the blocks from TARGET on what BLOCKS hold just before, even if the two overlap. It's one write, with the target as its blocks, and takes `without N...` too. |
| `deliver ENTRY N` | Stops withholding the entry from node N. |
| `crash N`, `restart N` | Takes the node down, or brings it back. |
| `elect N` | Makes N the leader of the next term. It merges its log with those of the lowest-numbered other nodes that are up, just enough for a majority. |
| `read N BLOCKS` | Prints a byte for each block of N's own disk, or names the earliest entry of the leader's log that writes any of them and that N hasn't applied. |

Lines end in LF, CR LF or CR, in any mix and even in a comment, and each of those ends one line.
Blank lines and those starting with `#` are skipped. If any line is bad, only an error is printed,
which names the first.

The commands `elect` and `read` are refused if the node is down, or if no majority is up. The
commands `write`, `copy` and `read` are refused if there's no leader.

A copy is also refused while the last write to one of its source's blocks is unacknowledged and
withheld from a follower, since a new leader could drop that write and keep the copy. It names the
earliest: `refused: entry 1 writes the source, and may yet be dropped`. Deliver that entry, and copy
again. A copy may take the bytes of a write that's unacknowledged only because too few nodes are up.
It's then never acknowledged before that write, and is dropped if that write is.

## Exit codes
| Code | What it means |
|-|-|
| 0 | The run or script ended with every disk right. |
| 1 | A rule was broken, or the cluster got stuck. |
| 2 | An option is wrong, or the script is unreadable or malformed. |
| 3 | The report couldn't be written. |
| 101 | The help couldn't be written. |
| 102 | Memory ran out. |
| 141 | Whatever was reading the output went away. |

## Times and sizes
Sizes have no limit but memory, which holds every block of every write until the end. These figures
are rough, and are for three nodes unless they say otherwise.

| The job | What it takes |
|-|-|
| A million writes from a seed | 4 s and 500 MB |
| 4,000 each for `--look-behind`, `--clients` and `--writes`, on 10,000 blocks | 4 s |
| The same with 8,000 each | 1 to 2 minutes |
| A script of 10,000 short writes | 0.1 s or less |
| The same on 301 nodes | 2 s, or 5 s if most miss them or many far-behind nodes are elected |
| 10,000 writes or copies of 1,000 blocks | 1 s and 320 MB, or 80 s on 301 nodes |
| 1,000 writes or copies of 100,000 blocks | 10 s and 3 GB |
| 5,000 copies behind 5,000 entries that the leader hasn't applied | 1 to 7 s more than as many writes |

As the third row shows, summaries are meant to be short. A copy takes as long as a write to its
target, plus a look at each entry that the leader hasn't applied. A refused one takes only the look.

## What's proved, and what's only tested
In short, these things are proved, whatever crashes and whatever the network loses, repeats or
reorders:
- An acknowledged write is never lost, and no two nodes commit different entries at one place.
- A new leader takes writes only once it has merged the logs of a majority.
- Writes that share a block are applied in log order, and none overtakes a gap beyond its summary.
- A node that has committed the whole log has just the disk that the log gives in order.
- An answered read gives, and a copy takes, each block's last write in the leader's log, if any.

These things are only tested:
- Work gets done: leaders are elected, writes are committed around gaps, and nodes catch up.
- A committed write has the bytes that its client sent, and a copy is never kept without the writes
  that it took its bytes from.
- The simulated faults happen, a script's lines do what they say, and the report tells it truly.

A referee also watches every run and script, and ends it at the first broken rule.

To check all this, run `stet prove --thorough` and then `stet test --thorough --scripts`. The rest
of this section has the detail.

### What's proved, in detail
Of the whole cluster, at every moment of any run or script, whatever crashes and whatever the
network loses, repeats or reorders (src/guarantees.stet):
- A term has at most one leader. Only a leader takes writes, and it leads only once it has merged
  the logs of a majority who voted for it.
- No two nodes commit different entries at one position, and no write is committed at two.
- An entry that any node has committed is in the logs of a majority, and that node never drops it.
- A write that was acknowledged is in the logs of a majority, and no node commits anything else in
  its place. A leader has it too, unless some node has reached a later term.
- A node that has committed the whole log has just the disk that the log gives in order.

Of each node's disk, whatever order entries are committed in (src/replica.stet):
- A write never goes ahead of an earlier one that shares a block with it, or of a gap beyond its
  summary, and is applied only once.
- A gap that was overtaken is only ever filled by a write to just the blocks that the summaries
  described, or by nothing.
- Once the node has committed a write, it applies it as soon as there's nothing to wait for.
- The disk always equals the applied writes taken in log order.
- The entry that's named as holding up a write is the earliest that it has to wait for, and is said
  to be beyond its summary just when it's such a gap.

Of a read that a script doesn't refuse (src/reads.stet):
- It's answered only if the node has applied every entry of the leader's log that writes one of its
  blocks. Otherwise it names the earliest that's unapplied, and nothing else stops it. That second
  part relies on `Replica.has_applied` overlooking no applied entry, which is only tested.
- An answer gives each block's last write in the leader's log, or zeros if there's none. That log
  has every acknowledged write, and the node has applied each write that the answer shows.

Of a copy (src/copies.stet):
- It writes just the target. It takes, in order, each source block's last write in the leader's log,
  acknowledged or not, or zeros if there's none.
- Those bytes stay right so long as the writes that they came from are kept, whichever others are
  dropped. That a copy is never kept without those writes is only tested.

Of each node's log and votes (src/logs.stet and src/nodes.stet):
- A leader takes every write that fits the disk. A new one goes at the end of its log, with a
  summary that has the exact ranges of the entries just before it, as many as it's set to look
  behind.
- A merge leaves no holes. Of the voters' logs, it uses only those of the newest term. It keeps an
  entry wherever one of them has one, and puts an empty entry in each hole that's left.
- A node never goes back a term, or changes its vote within one. A message of an earlier term
  changes nothing, and gets no answer unless it's a heartbeat, whose sender is told the later term.

### Where the proofs stop
- They say that nothing goes wrong, and not that anything gets done. A cluster that never elected a
  leader or committed a write would meet them. Nor do they rule out a panic.
- A crash is `Node.crash`, which comes between steps and loses nothing that's saved (NOTES.md).
- They end at each node's blocks, and at the answer that a client hears. Turning those into the
  report is only tested.
- The proofs of reads and copies begin once the node and the blocks are chosen. That those are the
  ones on the script's line, and that the copy is then put in the log, is only tested.

### What's only tested, in detail
- That leaders get elected, that writes get committed and acknowledged, and that every node catches
  up, even one that was cut off and has got to a later term than the leader. A run that stops making
  progress is reported as stuck.
- That a node commits an entry without waiting for the earlier ones that it lacks. Nodes that only
  committed in log order would meet the proofs.
- That a committed write has the bytes that its client sent.
- That the simulator's faults happen: messages are lost, late and repeated, and a crashed node stops
  leading and does nothing until it restarts.
- That a script reports each write as acknowledged in the step that commits it, and that one
  reported as dropped never comes back. So it's tested, and not proved, that reads and final disks
  show no write but those that were reported as acknowledged.
- That a copy is refused just when a write that it would take bytes from is unacknowledged and
  withheld. The referee sees a copy only as a write, and doesn't compare it with its source.
- How a script is read, what it refuses, whose logs it merges, and that each line settles.
- That `--look-behind` changes nothing in a seed's timeline but the overtakes.
- The report, its counts, and the exit codes. No options break a rule, so the tests of exit code 1
  give the command a simulation that fails.

### What's checked at run time
A referee (src/referee.stet) watches every run and script, and ends it at the first broken rule. It
checks a leader's voters against the votes that were sent, and looks in the nodes' logs for a
majority when an entry is first committed. It checks that the nodes commit the same entries, that
those are the clients' writes, and that each is acknowledged only after that. It also checks the
order in which each node applies them, and each byte of the final disks. It's proved that no run or
script succeeds unless that last check has passed, and that every node then has the disk that the
referee expects. How it works that disk out, how a node's blocks are turned into bytes for it, and
its other checks are only tested.

## How it works
NOTES.md has the rules that must always hold, and the lesser ones that aren't told here.
- **Committing** (src/nodes.stet). The leader gives each write a place in the log, and a summary of
  the block ranges of the few entries before it. Followers store entries in any order, and each
  entry is committed as soon as a majority has it, which src/holders.stet counts.
- **Applying** (src/replica.stet). A node applies a committed write unless an earlier one that's
  still waiting overlaps it, its summary says that a gap overlaps it, or a gap lies beyond its
  summary.
- **Changing leader** (src/logs.stet). Each vote brings the voter's log. The winner merges those of
  the newest term, and puts an empty entry in any hole that's left. A follower adopts the merged log
  before it stores anything new. So a gap ends up holding either the write that the summaries
  described, or nothing.
- **Driving the nodes** (src/cluster.stet). Runs and scripts make their nodes act through one
  `Cluster`, and end with the same check of the disks, in src/final_disk.stet.
- **Runs from a seed** (src/simulator.stet). The writes come from src/clients.stet, and
  src/network.stet loses, delays and repeats the messages.
- **Scripts** (src/player.stet). A message to a node that's down, or about an entry that's withheld,
  waits in src/relay.stet until it can get through, or its leader goes. A read (src/reads.stet)
  looks straight at the leader's log, with no messages. What each step has to report is kept in
  src/journal.stet.
- **Copies** (src/copies.stet). The leader works out the source's bytes from its disk and the rest
  of its log, and enters them as a plain write. So no node needs the source to apply a copy. To
  decide whether to refuse one, the player looks at what the script is withholding. Nodes on a real
  network couldn't, and would have to wait for any uncommitted write that the copy takes.

### How the cluster's proof is laid out
None of this costs anything at run time.
1. src/history.stet describes all that the nodes have done, and proves that a *sound* history never
   has two entries chosen for one position.
2. src/steps.stet states the protocol as four steps, and proves that each keeps a history sound.
3. src/evidence.stet says what each message tells of the history, and proves that it stays true.
4. src/nodes.stet proves that a node takes only those steps, and that its messages are true.
5. src/cluster.stet proves that all the nodes share one history.
6. src/simulator.stet and src/player.stet each prove that they deliver only true messages.

So if you add a message, say in `History.backs` what it means. If you change a node's term, vote or
log, record the step in its `history`.

### How the tests are laid out
- Most modules have their tests beside them, in a .tests file of the same name. Those of the nodes
  use hand-made changes of leader, on the cluster in src/manual_cluster.tests.
- src/simulator.tests makes random runs with crashes and faulty networks. One test works out each
  run's final disk for itself, from the clients' writes.
- src/player.tests compares random scripts, line by line, with a slow model (src/model.tests). It
  also compares their reads and final disks with the acknowledged writes and copies, carried out
  afresh in log order.
- src/main.tests has the options and exit codes, and src/end_to_end/ has what the command prints.
- The scripts in test/ run the built program at large sizes, most of them against a time limit.
