// Finds the writes that were applied ahead of earlier entries, and counts the waiting that this
// saved.
import ./entries { BlockRange, Position, WriteId }
import ./messages { NodeId }
import ./network { Millis }
import ./referee { Referee }

// A node applied the write at `position` while those at `passed` were still unapplied.
pub data Overtake {
  node: NodeId,
  position: Position,
  write_id: WriteId,
  range: BlockRange,
  passed: List<Position>,
} where not passed.is_empty()

// Takes an entry that the node has applied. Returns none if it's empty, or if the referee has seen
// the node apply all that's before it.
pub inline fn find(referee: Referee, node: NodeId, position: Position) -> Overtake? {
  write = try referee.log[position]?.write
  passed = referee.unapplied_before(node, position)
  if passed.is_empty() { return none }
  Overtake { node, position, write_id: write.id, range: write.range(), passed }
}

pub type Tally {
  pub readonly count: Size = 0,
  pub readonly time_saved: Millis = 0,
  ahead_since: List<Map<Position, Millis>>,  // For each node, the writes beyond its first gap.
}

pub fn Tally.new(nodes: Size) -> Tally {
  Tally { ahead_since: List.filled_by(nodes, _ => Map<Position, Millis>()) }
}

pub fn Tally.note(edit self, overtake: Overtake, now: Millis) {
  @count += 1
  @ahead_since[overtake.node][overtake.position] = now
}

// A node that kept to log order could have applied a write only once its first gap was past it.
pub fn Tally.note_first_gap(edit self, node: NodeId, first_gap: Position, now: Millis) {
  for position, since in @ahead_since[node] {
    if position < first_gap { @time_saved += now - since }
  }

  @ahead_since[node].retain((position, _) => position >= first_gap)
}

test "a write saves the time from when it's applied until its node has no gap before it" {
  overtake = Overtake { node: 1, position: 2, write_id: 0, range: entries.no_blocks, passed: [0] }
  var tally = Tally(2)
  tally.note(overtake, now: 10)
  tally.note_first_gap(0, first_gap: 3, now: 12)
  tally.note_first_gap(1, first_gap: 1, now: 14)
  tally.note_first_gap(1, first_gap: 3, now: 17)
  tally.note_first_gap(1, first_gap: 4, now: 30)
  expect (tally.count, tally.time_saved) == (1, 7)
}
