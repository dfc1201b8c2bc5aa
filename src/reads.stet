// When a node may serve a read from its own disk.
import ./entries { Block, BlockRange, Position }
import ./logs { Log }
import ./replica { Replica }

pub type Answer = served(List<Block>) | unapplied(Position)

// Serves the blocks, or names the earliest entry that writes any of them and hasn't been applied.
// It takes the leader's log, since a node's own may lack that entry and every summary of it.
pub fn answer(replica: Replica, leaders_log: Log, range: BlockRange) -> Answer {
  for position in replica.first_gap..leaders_log.size() {
    if not replica.has_applied(position)
        and leaders_log.entries[position] is some(entry)
        and entry.range().overlaps(range) {
      return :unapplied(position)
    }
  }

  :served(copy replica.disk[range.start..range.end])
}
