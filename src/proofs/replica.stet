// Lemmas for the claim that a replica's disk is its applied writes in log order.
part of replica

proof fn unapplied_slots_write_nothing(before: [Slot], after: [Slot], block: Int) {
  require before.size <= after.size
  require every at in 0..before.size {
    after[at] == before[at] or (before[at] is :gap and after[at] is :waiting(_))
  }

  require every at in before.size..after.size { after[at] is not :applied(_) }
  claim replayed(after, block) == replayed(before, block)

  if after.size > 0 {
    unapplied_slots_write_nothing(
      before[..min(before.size, after.size - 1)],
      after[..after.size - 1],
      block,
    )
  }
}

// Nothing that overtook the entry shares a block with it, so it makes no difference that it's late.
proof fn late_write_lands_in_order(
  before: [Slot],
  after: [Slot],
  at: Int,
  entry: Entry,
  block: Int,
) {
  require 0 <= at < before.size and after.size == before.size
  require before[at] is :waiting(_) and after[at] is :applied(applied) and applied.value == entry
  require every other in 0..before.size { other == at or after[other] == before[other] }
  require every later in at + 1..before.size {
    if before[later] is :applied(ahead) { not entry.range().overlaps(ahead.range()) }
  }

  claim replayed(after, block) == written(entry, block, replayed(before, block))

  last = before.size - 1
  if at < last {
    late_write_lands_in_order(before[..last], after[..last], at, entry, block)
  }
}

proof fn all_applied_is_in_order(slots: [Slot], log: [Entry], block: Int) {
  require slots.size == log.size
  require every at in 0..log.size { slots[at] is :applied(entry) and entry.value == log[at] }
  claim replayed(slots, block) == in_order(log, block)

  if log.size > 0 {
    all_applied_is_in_order(slots[..log.size - 1], log[..log.size - 1], block)
  }
}

proof fn applied_writers_are_enough(slots: [Slot], log: [Frozen<Entry>?], block: Int) {
  require every at in 0..slots.size {
    if slots[at] is :applied(entry) { entry_in(log, at) == entry }
  }

  require every at in 0..log.size {
    if log[at] is some(entry) and entry.range().has(block) { is_applied(slots, at) }
  }

  decreases slots.size + log.size
  claim replayed(slots, block) == logged(log, block)

  last = max(slots.size, log.size) - 1
  if last >= 0 {
    applied_writers_are_enough(slots[..min(slots.size, last)], log[..min(log.size, last)], block)
  }
}
