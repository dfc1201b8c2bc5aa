// One node's copy of the disk. It's given committed entries in any order, and applies each as soon
// as no earlier entry could affect it.
part proofs/replica

import ./entries { Block, Entry, Position, block_bytes }
import ./logs { entry_in }

// An entry that has arrived but isn't known to be committed is still a gap, because a later leader
// may replace it.
type Slot = gap | waiting(Frozen<Entry>) | applied(Frozen<Entry>)

pub type Replica {
  pub readonly disk: List<Block>,
  pub readonly first_gap: Position = 0,  // Every entry before this one has been applied.
  slots: List<Slot> = [],
  longest_summary: Size = 0,
}
  claim @first_gap <= @slots.size and every at in 0..@first_gap { @slots[at] is :applied(_) }
  claim if @first_gap < @slots.size { @slots[@first_gap] is :gap }
  claim every slot in @slots { fits(slot, @disk.size, @longest_summary) }

  // No entry is applied while it has to wait, and none waits when it doesn't have to.
  claim overtakes_safely(@slots)
  claim every at in 0..@slots.size { waits_for_a_reason(@slots, at) }

  // The disk is always what the applied writes would give in log order.
  claim every block in 0..@disk.size { @disk[block] == replayed(@slots, block) }

pub fn Replica.new(blocks: Size) -> Replica {
  claim result.disk.size == blocks and result.slots.is_empty()

  Replica { disk: List.filled(blocks, [u8(0); block_bytes]) }
}

pub fn Replica.bytes(self) -> List<u8> { @disk.flat_map(block => copy block[..]) }

pub fn Replica.is_committed(self, position: Position) -> Bool {
  position < @slots.size and @slots[position] is not :gap
}

pub fn Replica.has_applied(self, position: Position) -> Bool {
  position < @slots.size and @slots[position] is :applied(_)
}

// An earlier entry that a committed one has to wait for. Unless it's a gap beyond that one's
// summary, the two overlap.
pub data Holdup { position: Position, is_beyond_summary: Bool }

// Returns the earliest entry that holds up the one at `position`, or none if that isn't waiting.
pub fn Replica.holdup(self, position: Position) -> Holdup? {
  claim (result is none) == not (position < @slots.size and @slots[position] is :waiting(_))
  claim if result is some(found) {
    @slots[position] is :waiting(entry)
      and found.position < position
      and must_wait(entry, @slots[found.position], position - found.position)
      and (every earlier in 0..found.position {
        not must_wait(entry, @slots[earlier], position - earlier)
      })
      and found.is_beyond_summary
        == (@slots[found.position] is :gap and position - found.position > entry.summary.size)
  }

  some(:waiting(entry)) = @slots.get(position) else return none
  for earlier in @first_gap..position {
    distance = position - earlier
    if holds_up(@slots[earlier], distance, entry) {
      return Holdup { position: earlier, is_beyond_summary: entry.describes(distance) is none }
    }
  }

  panic("an entry only waits for a reason")
}

// Returns whether the entry writes just what the entries that have overtaken it were told, or else
// nothing. The merge sees to that, and the disk would be corrupted if it didn't.
fn Replica.agrees_with_summaries(self, position: Position, entry: Entry) -> Bool {
  if entry.write is none { return true }
  every later in position + 1..min(position + @longest_summary + 1, @slots.size) {
    not (@slots[later] is :applied(ahead) and ahead.describes(later - position) != entry.range())
  }
}

// Takes a newly committed entry, and applies all that can now be applied. Returns the positions of
// those entries, in the order that they were applied.
pub fn Replica.commit(edit self, position: Position, entry: Frozen<Entry>) -> List<Position> {
  require not @is_committed(position)
  require entry.range().end <= @disk.size

  // The first makes each caller prove this, and never runs. The second tests it on every call, so
  // that a test, or a build whose proofs haven't been run, panics before it corrupts a disk.
  proved require @agrees_with_summaries(position, entry)
  require @agrees_with_summaries(position, entry)

  claim every at: Position {
    entry_at(@slots, at) == if at == position { some(entry) } else { entry_at(old @slots, at) }
  }

  claim every at: Position {
    is_applied(@slots, at) == (is_applied(old @slots, at) or result.has(at))
  }

  claim every at in result { not is_applied(old @slots, at) }
  claim every index in 1..result.size { result[index - 1] < result[index] }

  @slots.grow_to(position + 1, :gap)
  @slots[position] = :waiting(entry)
  @longest_summary = max(@longest_summary, entry.summary.size)
  prove every block in 0..@disk.size { @disk[block] == replayed(@slots, block) } by {
    unapplied_slots_write_nothing(old @slots, @slots, block)
  }

  // One pass is enough, since an entry only ever waits for earlier ones. It stops where no summary
  // can reach back to the first gap.
  var applied = List<Position>(), next = @first_gap
  while next < @slots.size and next - @first_gap <= @longest_summary {
    invariant if @first_gap < next { @slots[@first_gap] is :gap }

    // The type's claims hold as it goes, but a slot that it has yet to reach may wait for nothing.
    invariant every at in 0..next { waits_for_a_reason(@slots, at) }

    if @slots[next] is :waiting(waiting) and may_apply(@slots, @first_gap, next, waiting) {
      spec before = @slots
      spec late = waiting.value
      write_blocks(edit @disk, waiting)
      @slots[next] = :applied(waiting)
      prove every block in 0..@disk.size { @disk[block] == replayed(@slots, block) } by {
        late_write_lands_in_order(before, @slots, next, late, block)
      }

      applied.push(next)
    }

    if next == @first_gap and @slots[next] is :applied(_) { @first_gap += 1 }
    next += 1
  }

  applied
}

// Returns whether the entry at `position` can go ahead of all that's unapplied from `from` on.
fn may_apply(slots: [Slot], from: Position, position: Position, entry: Entry) -> Bool {
  require position < slots.size
  claim result
    == every earlier in from..position { not must_wait(entry, slots[earlier], position - earlier) }

  for earlier in from..position {
    if holds_up(slots[earlier], position - earlier, entry) { return false }
  }

  true
}

// Returns whether `entry` has to wait for the slot that's `distance` places before it.
fn holds_up(slot: Slot, distance: Size, entry: Entry) -> Bool {
  claim result == must_wait(entry, slot, distance)

  match slot {
    :applied(_) => false
    :waiting(earlier) => earlier.range().overlaps(entry.range())
    :gap => {
      described = entry.describes(distance) else return true
      described.overlaps(entry.range())
    }
  }
}

fn write_blocks(edit disk: [Block], entry: Entry) {
  require entry.range().end <= disk.size
  claim every block in 0..disk.size { disk[block] == written(entry, block, (old disk)[block]) }

  write = entry.write else return
  for offset, block in write.blocks { disk[write.start + offset] = block }
}

// What the claims mean

// The entry that's been committed at a position, if any has.
pub spec fn Replica.entry(self, at: Position) -> Frozen<Entry>? { entry_at(@slots, at) }

// The first `count` entries have been committed, and no others.
pub spec fn Replica.has_committed_just(self, count: Int) -> Bool {
  @slots.size == count and every slot in @slots { slot is not :gap }
}

spec fn entry_at(slots: [Slot], at: Int) -> Frozen<Entry>? {
  match try slots.get(at) {
    :gap => none
    :waiting(entry) | :applied(entry) => entry
  }
}

spec fn is_applied(slots: [Slot], at: Int) -> Bool {
  0 <= at < slots.size and slots[at] is :applied(_)
}

spec fn fits(slot: Slot, blocks: Int, longest_summary: Int) -> Bool {
  match slot {
    :gap => true
    :waiting(entry) | :applied(entry) =>
      entry.range().end <= blocks and entry.summary.size <= longest_summary
  }
}

// The rule for an entry and the slot that's `distance` places before it.
spec fn must_wait(entry: Entry, slot: Slot, distance: Int) -> Bool {
  match slot {
    :applied(_) => false
    :waiting(earlier) => earlier.range().overlaps(entry.range())
    :gap => not (1 <= distance <= entry.summary.size)
      or entry.summary[distance - 1].overlaps(entry.range())
  }
}

spec fn overtakes_safely(slots: [Slot]) -> Bool {
  every later in 0..slots.size {
    every earlier in 0..later {
      if slots[later] is :applied(entry) { not must_wait(entry, slots[earlier], later - earlier) }
    }
  }
}

spec fn waits_for_a_reason(slots: [Slot], at: Int) -> Bool {
  if 0 <= at < slots.size and slots[at] is :waiting(entry) {
    any earlier in 0..at { must_wait(entry, slots[earlier], at - earlier) }
  } else {
    true
  }
}

// What a block holds after `entry`, if it held `before`.
spec fn written(entry: Entry, block: Int, before: Block) -> Block {
  if entry.write is some(write) and write.start <= block < write.start + write.blocks.size {
    write.blocks[block - write.start]
  } else {
    before
  }
}

// What a block of zeros holds after the applied entries, taken in log order.
spec fn replayed(slots: [Slot], block: Int) -> Block {
  last = slots.last() else return [0; block_bytes]
  before = replayed(slots[..slots.size - 1], block)
  if last is :applied(entry) { written(entry, block, before) } else { before }
}

// Once there are no gaps, nothing is left waiting, so the disk is every entry applied in log order.
pub proof fn caught_up_disk_is_in_order(replica: Replica, log: [Entry]) {
  require replica.slots.size == log.size
  require every at in 0..log.size {
    entry_at(replica.slots, at) is some(entry) and entry.value == log[at]
  }

  claim every block in 0..replica.disk.size { replica.disk[block] == in_order(log, block) }

  prove every block in 0..replica.disk.size { replica.disk[block] == in_order(log, block) } by {
    all_applied_is_in_order(replica.slots, log, block)
  }
}

pub spec fn in_order(log: [Entry], block: Int) -> Block {
  last = log.last() else return [0; block_bytes]
  written(last, block, in_order(log[..log.size - 1], block))
}

// What a block of zeros holds after a log's entries, taken in order.
pub spec fn logged(log: [Frozen<Entry>?], block: Int) -> Block {
  last = log.last() else return [0; block_bytes]
  before = logged(log[..log.size - 1], block)
  if last is some(entry) { written(entry, block, before) } else { before }
}

// The log has every entry that the replica has committed.
pub spec fn Replica.is_part_of(self, log: [Frozen<Entry>?]) -> Bool {
  every at: Position {
    if @entry(at) is some(entry) { entry_in(log, at) == entry }
  }
}

// A block is up to date once the entries that write it are applied, whichever others are missing.
pub proof fn block_is_up_to_date(replica: Replica, log: [Frozen<Entry>?], block: Int) {
  require 0 <= block < replica.disk.size and log.size <= 1 << 56 and replica.is_part_of(log)
  require every at: Position {
    if entry_in(log, at) is some(entry) and entry.range().has(block) { replica.has_applied(at) }
  }

  claim replica.disk[block] == logged(log, block)

  applied_writers_are_enough(replica.slots, log, block)
}
