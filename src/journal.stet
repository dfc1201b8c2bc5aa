// Keeps track of what a script has to report. It only looks at the nodes, and never changes them.
import ./entries { BlockRange, Position, WriteId }
import ./logs { Log }
import ./messages { NodeId }
import ./nodes { Event, Node }
import ./notes { Note }
import ./overtakes
import ./reads { Answer }
import ./referee { Referee }
import ./replica { Holdup }

pub type Refusal = down(NodeId) | no_leader | no_majority | source_in_doubt(Position)

pub type Fate = acknowledged | dropped

// Something that a step did.
pub type Remark =
  | noted(Note)
  | refused(Refusal)
  | entered(WriteId, Position)
  | answered(NodeId, BlockRange, Answer)
  | decided(WriteId, Fate)
  | held_back(NodeId, Position, Holdup)
  | released(NodeId, Position, WriteId, BlockRange)  // It was held back, and is applied in order.

pub type Journal {
  undecided: Set<WriteId> = Set(),
  pub readonly acknowledged: Set<WriteId> = Set(),
  held_back: Set<(NodeId, Position)> = Set(),

  // What the current step has done so far.
  remarks: List<Remark> = [],
  fates: List<(WriteId, Fate)> = [],
  advanced: Set<(NodeId, Position)> = Set(),  // The entries that nodes have committed or applied.
}

pub fn Journal.new() -> Journal { Journal {} }

// Returns whether each write that a leader took has been acknowledged or dropped.
pub fn Journal.all_decided(self) -> Bool { @undecided.is_empty() }

pub fn Journal.add(edit self, take remark: Remark) { @remarks.push(remark) }

pub fn Journal.note_entered(edit self, write_id: WriteId, position: Position) {
  @undecided.add(write_id)
  @add(:entered(write_id, position))
}

pub fn Journal.note_event(edit self, node: Node, event: Event) {
  match event {
    :sent(_) | :broadcast(_) => {}
    :acknowledged(write_id) => @note_acknowledged(write_id)
    :elected(election) => {
      @add(:noted(:elected(node.id, election)))
      @note_dropped(node.log)
    }
    :committed(position, _) | :applied(position) => _ = @advanced.add((node.id, position))
  }
}

// A new leader acknowledges again any write that it didn't know to be committed.
fn Journal.note_acknowledged(edit self, write_id: WriteId) {
  @undecided.swap_remove(write_id)
  if @acknowledged.add(write_id) { @fates.push((write_id, :acknowledged)) }
}

// A majority joins the new leader within this step, so no later merge can bring these writes back.
fn Journal.note_dropped(edit self, merged: Log) {
  for write_id in @undecided.filter(id => merged.position_of(id) is none) {
    @undecided.swap_remove(write_id)
    @fates.push((write_id, :dropped))
  }
}

// Call this once the cluster has settled. Returns the step's own remarks, and then those on what it
// changed.
pub fn Journal.close_step(edit self, nodes: [Node], referee: Referee) -> List<Remark> {
  for (write_id, fate) in replace(edit @fates, []).sorted_by(decided => decided.0) {
    @add(:decided(write_id, fate))
  }

  for (id, position) in replace(edit @advanced, Set()).keys().sorted() {
    @note_advance(nodes[id], position, referee)
  }

  replace(edit @remarks, [])
}

// A write that's applied at once and in order goes unreported.
fn Journal.note_advance(edit self, node: Node, position: Position, referee: Referee) {
  write = referee.log[position]?.write else return
  if node.replica.holdup(position) is some(holdup) {
    @held_back.add((node.id, position))
    @add(:held_back(node.id, position, holdup))
    return
  }

  was_held_back = @held_back.swap_remove((node.id, position))
  if overtakes.find(referee, node.id, position) is some(overtake) {
    @add(:noted(:overtook(overtake)))
  } else if was_held_back {
    @add(:released(node.id, position, write.id, write.range()))
  }
}
