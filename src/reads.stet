// When a node may serve a read from its own disk.
import ./entries { Block, BlockRange, Position }
import ./logs { Log, entry_in }
import ./replica { Replica }

pub type Answer = served(List<Block>) | unapplied(Position)

// Serves the blocks, or names the earliest entry that writes any of them and hasn't been applied.
// It takes the leader's log, since a node's own may lack that entry and every summary of it.
pub fn answer(own: Replica, leaders_log: Log, range: BlockRange) -> Answer {
  proved require own.is_part_of(leaders_log.entries)
  claim match result {
    :served(_) => every at: Position { not stops_read(own, leaders_log, range, at) }
    :unapplied(first) => stops_read(own, leaders_log, range, first) and every at: Position {
      if at < first { not stops_read(own, leaders_log, range, at) }
    }
  }

  // A read is never stale, and never shows a write that isn't in the leader's log.
  claim if result is :served(blocks) {
    blocks.size == range.end - range.start and every block in range.start..range.end {
      blocks[block - range.start] == replica.logged(leaders_log.entries, block)
    }
  }

  for position in own.first_gap..leaders_log.size() {
    if not own.has_applied(position)
        and leaders_log.entries[position] is some(entry)
        and entry.range().overlaps(range) {
      return :unapplied(position)
    }
  }

  blocks = copy own.disk[range.start..range.end]
  prove every block in range.start..range.end {
    own.disk[block] == replica.logged(leaders_log.entries, block)
  } by {
    replica.block_is_up_to_date(own, leaders_log.entries, block)
  }

  :served(blocks)
}

spec fn stops_read(own: Replica, leaders_log: Log, range: BlockRange, at: Position) -> Bool {
  entry_in(leaders_log.entries, at) is some(entry)
    and not own.has_applied(at)
    and any block: Int { range.has(block) and entry.range().has(block) }
}
