# Notes

## Open questions about the spec
- **Is an entry that has arrived, but isn't known to be committed, a gap?** We say yes. A later
  leader may still replace it, so a node can't trust what it sees there. It goes by the summary.
  The alternative is to trust a write that has arrived, though never an empty entry. With the usual
  faults, about 1 in 6 of the writes that wait wouldn't have to. That would need a new proof.
- **What does a crash tear?** We assume nothing: a node saves each step whole, before it sends
  anything, and a write's blocks are saved together with the mark that it was applied. The
  alternative is to simulate saves that a crash cuts short. The rules rely on the first half: if a
  crash could lose an entry that a node had said it stored, a minority could commit it.

## Rules that must always hold
1. Writes that share a block reach every disk in log order, and each reaches it once.
2. A write waits while any gap lies further back than its summary describes.
3. A node that has a write, and has learned that it's committed, applies it at once if no missing or
   waiting entry could affect it.
4. A write that was acknowledged is never lost, and no two nodes commit different entries at one
   position, whatever crashes, and whatever the network loses, repeats or reorders.
5. A new leader serves only after it has merged the logs of a majority.
6. Once caught up, every disk matches, byte for byte, the committed writes applied in order.

## Other rules
- A write covers 1 to 4 whole blocks of 16 bytes, and a disk starts as zeros. A leader refuses a
  write that runs past the end.
- A write is acknowledged when it's committed, which may be before it's applied.
- A follower that hears of a commit before it has the entry learns of it again from a later
  heartbeat. Those come every 10 ms.
- A leader steps down when a node answers its heartbeat from a later term. So a node that was cut
  off may cause a few elections when it comes back.
- A client asks every node again after 30 ms with no answer. Its write still enters the log once.
- A message takes 1 to 5 ms. A late one, or a repeat, takes up to 300 ms. Clients' messages meet the
  same faults as the nodes'.
- A crashed node is down for 20 to 400 ms, and any number may be down at once. It keeps its term,
  vote, log and disk, and what it knew to be committed. Leaders are likelier to crash.
- If 10 simulated seconds pass with no write acknowledged and no node restarted, the network's faults
  stop for the rest of the run, and both the timeline and the totals say so. So even `--lost 100`
  ends. Such a pause on a sound network is reported as stuck.
- A run ends when every write is acknowledged, every crash has happened, and every node is up and has
  caught up.
- Overtakes are counted for each node. One is "sooner" by the time until that node had no gap before
  it. `--look-behind` changes only when writes are applied, and not when they're committed.
- Sizes have no limit but memory. Running out of it ends the program with 102.
