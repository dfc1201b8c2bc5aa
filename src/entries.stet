// What the log holds: writes to the disk, each with a summary of the entries just before it.

pub const block_bytes = 16

pub type Block = [u8; block_bytes]
pub type Position = Size  // A place in the log. The first is 0.
pub type WriteId = Size

// The blocks from `start` up to `end`, which isn't one of them.
pub data BlockRange { start: Int, end: Int }

pub const no_blocks = BlockRange { start: 0, end: 0 }

pub fn BlockRange.has(self, block: Int) -> Bool { @start <= block < @end }

pub fn BlockRange.overlaps(self, other: BlockRange) -> Bool {
  claim result == any block: Int { @has(block) and other.has(block) }

  max(@start, other.start) < min(@end, other.end)
}

// A client gives each write an id of its own, and keeps it when it asks again.
pub data Write { id: WriteId, start: Size, blocks: List<Block> }

pub fn Write.range(self) -> BlockRange { BlockRange { start: @start, end: @start + @blocks.size } }

// `summary` has the ranges of the entries just before this one, the nearest first.
pub data Entry { write: Write?, summary: List<BlockRange> }

// Returns the entry for a place that a merge leaves empty, since none of the merged logs has
// anything there. It writes nothing.
pub fn empty_entry() -> Entry { Entry { write: none, summary: [] } }

pub fn Entry.range(self) -> BlockRange {
  // It has just the blocks that are written, so no write waits for one that it doesn't touch.
  claim every block: Int {
    result.has(block)
      == (@write is some(write) and write.start <= block < write.start + write.blocks.size)
  }

  if @write is some(write) { write.range() } else { no_blocks }
}

// Returns the blocks that the entry `distance` places before this one may write, or none if the
// summary doesn't reach that far.
pub fn Entry.describes(self, distance: Int) -> BlockRange? { @summary.get(distance - 1) }

// Says that `later` may stand `distance` places after `earlier` in a log. If the earlier entry
// writes anything, it's another write, and just what the later one's summary says.
pub spec fn may_follow(earlier: Entry, later: Entry, distance: Int) -> Bool {
  write = earlier.write else return true
  if later.write is some(other) and other.id == write.id { return false }
  if 1 <= distance <= later.summary.size {
    later.summary[distance - 1] == write.range()
  } else {
    true
  }
}
