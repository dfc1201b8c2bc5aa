# Notes

## Open questions about the spec
- **Is an entry that has arrived, but isn't known to be committed, a gap?** We say yes. A later
  leader may still replace it, so a node can't trust what it sees there. It goes by the summary.
- **What does a crash tear?** We assume nothing: a node saves each step whole, before it sends
  anything, and a write's blocks are saved together with the mark that it was applied.

## Rules that must always hold
1. Writes that share a block reach every disk in log order, and each reaches it once.
2. A write waits while any gap lies further back than its summary describes.
3. A committed write that no missing or waiting entry could affect is applied at once.
4. A write that was acknowledged is never lost, and no two nodes commit different entries at one
   position, whatever crashes, and whatever the network loses, repeats or reorders.
5. A new leader serves only after it has merged the logs of a majority.
6. Once caught up, every disk matches, byte for byte, the committed writes applied in order.
