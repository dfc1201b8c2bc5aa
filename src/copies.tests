import ./entries { Block, block_bytes }
import ./samples { LookBehind, Place, disk_blocks, log_of, write_at }

// A write of the leader's log, and whether it's committed.
data Logged { place: Place, is_committed: Bool }

data Copied { write: Write, uncommitted: List<Position> }

fn copy_after(writes: [Logged], source: BlockRange, look_behind: LookBehind = 4) -> Copied {
  var own = Replica(disk_blocks), log = Log()
  for position, entry in log_of(writes.map(write => write.place), look_behind) {
    log.store(position, Frozen.of(entry))
    if writes[position].is_committed { _ = own.commit(position, Frozen.of(entry)) }
  }

  drafted = draft(source, own, log)
  Copied { write: drafted.write(99, 1, own, log), uncommitted: drafted.uncommitted }
}

const zeros: Block = [0; block_bytes]

test "a copy takes a committed write that the leader holds back, and not one that it covers" {
  writes = [
    Logged { place: Place { start: 2, length: 1 }, is_committed: false },
    Logged { place: Place { start: 2, length: 2 }, is_committed: true },
  ]

  write = Write { id: 99, start: 1, blocks: write_at(1, 2, 2).blocks + [zeros] }
  expect copy_after(writes, BlockRange { start: 2, end: 5 }) == Copied { write, uncommitted: [] }
}

test "a copy has each source block's last write, and lists those that aren't committed" (
  writes: List<Logged>,
  look_behind: LookBehind,
) {
  start = each(0..3)
  end = each(3..=5)
  var disk = List.filled(disk_blocks, zeros), last = List<Position?>.filled(disk_blocks, none)
  for position, write in writes {
    for offset, block in write_at(position, write.place.start, write.place.length).blocks {
      disk[write.place.start + offset] = block
      last[write.place.start + offset] = position
    }
  }

  found = copy_after(writes, BlockRange { start, end }, look_behind)
  expect found.write == Write { id: 99, start: 1, blocks: disk[start..end] }
  expect found.uncommitted
    == List
      .filled_by(writes.size, position => Size(position))
      .filter(position => last[start..end].has(position) and not writes[position].is_committed)
      .reversed()
}
