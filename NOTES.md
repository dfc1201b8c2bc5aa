# Notes

## Rules that must always hold
These hold whatever crashes, whatever the network loses, repeats or reorders, and whatever a script
says.
1. Writes that share a block reach every disk in log order, and each reaches it once.
2. A write waits while any gap lies further back than its summary describes.
3. A node that has a write, and has learned that it's committed, applies it at once if no missing or
   waiting entry could affect it.
4. No two nodes commit different entries at one position.
5. A new leader serves only after it has merged the logs of a majority.
6. No acknowledged write is ever lost. Once caught up, every disk matches, byte for byte, the
   committed writes applied in log order, and a script never says so unless every node's disk does.
   At the end of a script, those writes are just the acknowledged ones.
7. An answered read gives each block's last acknowledged write in log order, or zeros if none.
8. A copy gives its target what the acknowledged writes before it left in its source, and changes no
   other block.
9. No command in a script is skipped because of how its lines end.

## Other rules
- A crash tears nothing. A node saves each step whole, before it sends anything, and a write's
  blocks are saved together with the mark that it was applied. It keeps its term, vote, log and
  disk, and what it knew to be committed.
- A leader refuses a write that runs past the end of the disk.

In a run from a seed:
- A write covers 1 to 4 blocks.
- A follower that hears of a commit before it has the entry learns of it again from a later
  heartbeat. Those come every 10 ms.
- A leader steps down when a node answers its heartbeat from a later term. So a node that was cut
  off may cause a few elections when it comes back.
- A client asks every node again after 30 ms with no answer. Its write still enters the log once.
- A message takes 1 to 5 ms. A late one, or a repeat, takes up to 300 ms. Clients' messages meet the
  same faults as the nodes'.
- A crashed node is down for 20 to 400 ms, and any number may be down at once. Leaders are likelier
  to crash.
- If 10 simulated seconds pass with no write acknowledged and no node restarted, the network's
  faults stop for the rest of the run, and both the timeline and the totals say so. So even `--lost
  100` ends. Such a pause on a sound network is reported as stuck.
- A run ends when every write is acknowledged, every crash has happened, and every node is up and
  has caught up.
- Overtakes are counted for each node. One is "sooner" by the time until that node had no gap before
  it.

In a script:
- Spaces and tabs separate words, and may come before a command or a `#`. A comment takes a whole
  line, and a byte-order mark is skipped.
- Numbers are plain digits, a range can't run backward, and XX is two hex digits in either case.
- `without` has no effect on the node that leads.
- `deliver` to a node that's down takes effect when it restarts, if that leader still leads.
- Only a leader sends entries. While nobody leads, neither `deliver` nor `restart` brings a node
  any.
- A leader that has lost its majority still leads, and takes writes and copies. One that crashes
  doesn't lead when it restarts.
- The next term is the one after the latest that any node has reached, even for a node that was down
  and missed some. `elect` may name the node that already leads.
- A node that's down still counts toward the majority for an entry that it stored under this leader.
