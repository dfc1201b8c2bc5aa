// How a leader turns a copy into a write like any other, which carries the source's bytes.
import ./entries { BlockRange, Entry, Position, Write, WriteId }
import ./logs { Log, entry_in }
import ./replica { Replica }

// `uncommitted` has the entries that gave the write some of its bytes and aren't committed, the
// latest first. The write is only right in a log that keeps them all.
pub data Draft { write: Write, uncommitted: List<Position> }

// Gives the blocks from `target` on what `source` holds at the end of the leader's log. The
// leader's own disk isn't enough, since it may not have applied all of that log.
pub fn draft(id: WriteId, source: BlockRange, target: Size, own: Replica, log: Log) -> Draft {
  proved require own.is_part_of(log.entries)

  // The write covers just the target, and has the source's bytes in order.
  claim result.write.id == id and result.write.start == target
  claim result.write.blocks.size == source.end - source.start
  claim every block in source.start..source.end {
    result.write.blocks[block - source.start] == replica.logged(log.entries, block)
  }

  claim every at: Position {
    result.uncommitted.has(at) == (not own.is_committed(at) and supplies(log.entries, at, source))
  }

  var blocks = copy own.disk[source.start..source.end], uncommitted = List<Position>()

  // Going backward, each block is copied once, however many waiting entries write it.
  var unseen = List.filled_by(blocks.size, offset => source.start + offset)
  for position in reverse own.first_gap..log.size() {
    invariant blocks.size == source.end - source.start
    invariant is_rising(unseen)
    invariant every block: Int {
      unseen.has(block) == (source.has(block) and is_unwritten(log.entries, block, position))
    }

    invariant every block in source.start..source.end {
      blocks[block - source.start]
        == if unseen.has(block) { own.disk[block] } else { replica.logged(log.entries, block) }
    }

    invariant every at: Position {
      uncommitted.has(at)
        == (at >= position and not own.is_committed(at) and supplies(log.entries, at, source))
    }

    write = log.entries[position]?.write else continue
    seen = remove_within(edit unseen, write.range())
    if seen.is_empty() { continue }
    prove every block in seen {
      write.blocks[block - write.start] == replica.logged(log.entries, block)
    } by {
      last_write_wins(log.entries, position, block)
    }

    spec before = blocks
    for done, block in seen {
      invariant blocks.size == before.size and every other in source.start..source.end {
        blocks[other - source.start]
          == if seen[..done].has(other) {
            write.blocks[other - write.start]
          } else {
            before[other - source.start]
          }
      }

      blocks[block - source.start] = write.blocks[block - write.start]
    }

    if not own.is_committed(position) { uncommitted.push(position) }
  }

  prove every block in unseen { own.disk[block] == replica.logged(log.entries, block) } by {
    replica.block_is_up_to_date(own, log.entries, block)
  }

  Draft { write: Write { id, start: target, blocks }, uncommitted }
}

// Removes the blocks that are in the range, and returns them.
fn remove_within(edit blocks: List<Int>, range: BlockRange) -> List<Int> {
  proved require is_rising(blocks) and range.start <= range.end
  claim is_rising(blocks)
  claim every block: Int {
    result.has(block) == ((old blocks).has(block) and range.has(block))
  }

  claim every block: Int {
    blocks.has(block) == ((old blocks).has(block) and not range.has(block))
  }

  from = blocks.partition_point(block => block < range.start)
  to = blocks.partition_point(block => block < range.end)
  removed = copy blocks[from..to]
  blocks.remove_range(from, to)
  removed
}

// A copy stays right whichever entries a merge drops, so long as it keeps those that supplied the
// bytes. Each of those is committed, or listed in the draft.
pub proof fn source_outlasts_merges(
  log: [Frozen<Entry>?],
  kept: [Frozen<Entry>?],
  source: BlockRange,
) {
  require kept.size == log.size
  require every at in 0..log.size {
    kept[at] == log[at] or (kept[at]?.write is none and not supplies(log, at, source))
  }

  claim every block in source.start..source.end {
    replica.logged(kept, block) == replica.logged(log, block)
  } by {
    only_last_write_matters(log, kept, block)
  }
}

// What the claims mean

spec fn is_rising(blocks: [Int]) -> Bool {
  every later in 0..blocks.size {
    every earlier in 0..later { blocks[earlier] < blocks[later] }
  }
}

spec fn writes(log: [Frozen<Entry>?], at: Int, block: Int) -> Bool {
  entry_in(log, at) is some(entry) and entry.range().has(block)
}

// No entry writes the block, from the one at `from` on.
spec fn is_unwritten(log: [Frozen<Entry>?], block: Int, from: Int) -> Bool {
  every at in from..log.size { not writes(log, at, block) }
}

spec fn is_last_write(log: [Frozen<Entry>?], at: Int, block: Int) -> Bool {
  writes(log, at, block) and is_unwritten(log, block, at + 1)
}

spec fn supplies(log: [Frozen<Entry>?], at: Int, source: BlockRange) -> Bool {
  any block in source.start..source.end { is_last_write(log, at, block) }
}

proof fn last_write_wins(log: [Frozen<Entry>?], at: Int, block: Int) {
  require is_last_write(log, at, block)
  claim entry_in(log, at)?.write is some(write)
    and replica.logged(log, block) == write.blocks[block - write.start]

  if at < log.size - 1 { last_write_wins(log[..log.size - 1], at, block) }
}

proof fn only_last_write_matters(log: [Frozen<Entry>?], kept: [Frozen<Entry>?], block: Int) {
  require kept.size == log.size
  require every at in 0..log.size {
    kept[at] == log[at] or (kept[at]?.write is none and not is_last_write(log, at, block))
  }

  claim replica.logged(kept, block) == replica.logged(log, block)

  last = log.size - 1
  if last >= 0 and not writes(log, last, block) {
    only_last_write_matters(log[..last], kept[..last], block)
  }
}
