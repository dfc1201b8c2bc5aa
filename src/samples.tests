// Writes and entries for the tests of several modules.
import ./entries { Block, BlockRange, Entry, Write, WriteId, block_bytes }

pub const disk_blocks = 6

pub type Start = Int where 0 <= it <= 4
pub type Length = Int where 1 <= it <= 2
pub type LookBehind = Int where 0 <= it <= 4

// Where a write goes. The disk is small, so that generated writes often overlap.
pub data Place { start: Start, length: Length }

// Returns a block that no other write, and no other part of this one, has.
fn block_of(id: WriteId, part: Int) -> Block {
  var block: Block = [0xff; block_bytes]
  block[0] = u8(id / 256)
  block[1] = u8(id % 256)
  block[2] = u8(part)
  block
}

pub fn write_at(id: WriteId, start: Size, length: Size = 1) -> Write {
  Write { id, start, blocks: List.filled_by(length, part => block_of(id, part)) }
}

// Returns a log with a write at each place, whose id is its position.
pub fn log_of(places: [Place], look_behind: Int) -> List<Entry> {
  var log = List<Entry>()
  for id, place in places {
    summary = places[..id].last_items(look_behind).reversed().map(before => {
      BlockRange { start: before.start, end: before.start + before.length }
    })

    log.push(Entry { write: write_at(id, place.start, place.length), summary })
  }

  log
}
