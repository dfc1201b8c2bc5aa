// One node's copy of the disk. It's given committed entries in any order, and applies each as soon
// as no earlier entry could affect it.
import ./entries { Block, Entry, Position, block_bytes }

// An entry that has arrived but isn't known to be committed is still a gap, because a later leader
// may replace it.
type Slot = gap | waiting(Frozen<Entry>) | applied(Frozen<Entry>)

pub type Replica {
  pub readonly disk: List<Block>,
  pub readonly first_gap: Position = 0,  // Every entry before this one has been applied.
  slots: List<Slot> = [],
  longest_summary: Size = 0,
}

pub fn Replica.new(blocks: Size) -> Replica {
  Replica { disk: List.filled(blocks, [u8(0); block_bytes]) }
}

pub fn Replica.bytes(self) -> List<u8> { @disk.flat_map(block => copy block[..]) }

pub fn Replica.is_committed(self, position: Position) -> Bool {
  position < @slots.size and @slots[position] is not :gap
}

// Takes a newly committed entry, and applies all that can now be applied. Returns the positions of
// those entries, in the order that they were applied.
pub fn Replica.commit(edit self, position: Position, entry: Frozen<Entry>) -> List<Position> {
  require not @is_committed(position)
  require entry.range().end <= @disk.size

  @slots.grow_to(position + 1, :gap)
  @slots[position] = :waiting(entry)
  @longest_summary = max(@longest_summary, entry.summary.size)

  // One pass is enough, since an entry only ever waits for earlier ones. It stops where no summary
  // can reach back to the first gap.
  var applied = List<Position>(), next = @first_gap
  while next < @slots.size and next - @first_gap <= @longest_summary {
    if @slots[next] is :waiting(waiting) and may_apply(@slots, @first_gap, next, waiting) {
      write_blocks(edit @disk, waiting)
      @slots[next] = :applied(waiting)
      applied.push(next)
    }

    if next == @first_gap and @slots[next] is :applied(_) { @first_gap += 1 }
    next += 1
  }

  applied
}

// Returns whether the entry at `position` can go ahead of all that's unapplied from `from` on.
fn may_apply(slots: [Slot], from: Position, position: Position, entry: Entry) -> Bool {
  for earlier in from..position {
    if holds_up(slots[earlier], position - earlier, entry) { return false }
  }

  true
}

// Returns whether `entry` has to wait for the slot that's `distance` places before it.
fn holds_up(slot: Slot, distance: Int, entry: Entry) -> Bool {
  match slot {
    :applied(_) => false
    :waiting(earlier) => earlier.range().overlaps(entry.range())
    :gap => {
      described = entry.describes(distance) else return true
      described.overlaps(entry.range())
    }
  }
}

fn write_blocks(edit disk: [Block], entry: Entry) {
  write = entry.write else return
  for offset, block in write.blocks { disk[write.start + offset] = block }
}
