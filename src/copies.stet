// How a leader turns a copy into a write like any other, which carries the source's bytes.
import ./entries { BlockRange, Position, Write, WriteId }
import ./logs { Log }
import ./replica { Replica }

// `uncommitted` has the entries that gave the write some of its bytes and aren't committed, the
// latest first. The write is only right in a log that keeps them all.
pub data Draft { write: Write, uncommitted: List<Position> }

// Gives the blocks from `target` on what `source` holds at the end of the leader's log. The
// leader's own disk isn't enough, since it may not have applied all of that log.
pub fn draft(id: WriteId, source: BlockRange, target: Size, own: Replica, log: Log) -> Draft {
  var blocks = copy own.disk[source.start..source.end], uncommitted = List<Position>()

  // Going backward, each block is copied once, however many waiting entries write it.
  var unseen = List.filled_by(blocks.size, offset => source.start + offset)
  for position in reverse own.first_gap..log.size() {
    write = log.entries[position]?.write else continue
    from = unseen.partition_point(block => block < write.start)
    to = unseen.partition_point(block => block < write.range().end)
    if from == to { continue }

    for block in unseen[from..to] {
      blocks[block - source.start] = write.blocks[block - write.start]
    }

    unseen.remove_range(from, to)
    if not own.is_committed(position) { uncommitted.push(position) }
  }

  Draft { write: Write { id, start: target, blocks }, uncommitted }
}
