import ./entries { empty_entry }
import ./samples { LookBehind, Place, Start, disk_blocks, log_of }

// Commits writes of one block each in the given order, and returns what each commit applied.
fn applied_by(starts: [Start], look_behind: Int, order: [Position]) -> List<List<Position>> {
  log = log_of(starts.map(start => Place { start, length: 1 }), look_behind)
  var replica = Replica(disk_blocks), applied = List<List<Position>>()
  for position in order {
    applied.push(replica.commit(position, Frozen.of(log[position])))
  }

  applied
}

test "a write overtakes a gap that it doesn't overlap" {
  expect applied_by([0, 1], 1, order: [1, 0]) == [[1], [0]]
}

test "a write waits for a gap that it overlaps" {
  expect applied_by([0, 0], 1, order: [1, 0]) == [[], [0, 1]]
}

test "a write waits until its summary reaches the first gap" {
  expect applied_by([0, 1, 2, 3], 2, order: [3, 2, 0, 1]) == [[], [2], [0, 3], [1]]
}

test "with no summaries, nothing overtakes" {
  expect applied_by([0, 1, 2], 0, order: [2, 1, 0]) == [[], [], [0, 1, 2]]
}

test "a write waits for an overlapping one that is itself waiting" {
  places = [
    Place { start: 0, length: 1 },
    Place { start: 0, length: 2 },
    Place { start: 1, length: 1 },
  ]
  log = log_of(places, 2)
  var replica = Replica(disk_blocks)
  expect replica.commit(1, Frozen.of(log[1])) == []
  expect replica.commit(2, Frozen.of(log[2])) == []
  expect replica.commit(0, Frozen.of(log[0])) == [0, 1, 2]
}

// One entry of a generated log. Entries are committed in the order of their turns.
data Planned { place: Place, turn: u8, is_left_empty: Bool }

fn share_a_block(first: Place, second: Place) -> Bool {
  first.start < second.start + second.length and second.start < first.start + first.length
}

// The spec's rule, worked out afresh: which entries are applied once these are committed?
fn model_applied(plan: [Planned], look_behind: Int, committed: Set<Int>) -> List<Bool> {
  var applied = List<Bool>()
  for position, own in plan {
    var is_free = committed.has(position)
    for at, earlier in plan[..position] {
      is_gap = not committed.has(at)
      may_write = is_gap or (not applied[at] and not earlier.is_left_empty)
      if is_gap and (own.is_left_empty or position - at > look_behind) { is_free = false }
      if may_write and not own.is_left_empty and share_a_block(earlier.place, own.place) {
        is_free = false
      }
    }

    applied.push(is_free)
  }

  applied
}

test "a replica applies just what the rule allows, and its disk is those writes in log order" (
  plan: List<Planned>,
  look_behind: LookBehind,
) {
  var log = log_of(plan.map(planned => planned.place), look_behind)
  for position, planned in plan {
    if planned.is_left_empty { log[position] = empty_entry() }
  }

  var replica = Replica(disk_blocks), committed = Set<Int>()
  var applied = List.filled(plan.size, false)
  for position in List.filled_by(plan.size, at => at).sorted_by(at => plan[at].turn) {
    committed.add(position)
    for done in replica.commit(position, Frozen.of(log[position])) {
      expect not applied[done]
      applied[done] = true
    }

    expect applied == model_applied(plan, look_behind, committed)

    var disk = List.filled(disk_blocks, [u8(0); 16])
    for at, entry in log {
      if applied[at] and entry.write is some(write) {
        for part, block in write.blocks { disk[write.start + part] = block }
      }
    }

    expect replica.disk == disk
  }

  expect replica.first_gap == plan.size
  expect not applied.has(false)
}
