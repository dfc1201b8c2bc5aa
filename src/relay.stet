// The network of a script. It carries messages in the order that they were sent, and has no faults
// but the script's.
//
// A message that can't get through waits here until it can. That does what the leader would do by
// sending it again, without a heartbeat after each line, which takes as long as a node's backlog.
import ./entries { Position }
import ./history { History }
import ./messages { Message, NodeId }

pub type Obstacle = down(NodeId) | withheld(Position, from: NodeId)

pub type Relay {
  in_flight: Deque<Message> = Deque(),
  waiting: Map<Obstacle, List<Message>> = Map(),  // Each obstacle, and what waits behind it.
  withheld_counts: Map<Position, Int> = Map(),    // How many nodes each entry is withheld from.
}
  // Whatever else it does, the relay makes nothing up.
  claim every method except [send] {
    every past: History {
      if (old self).is_backed_by(past) { @is_backed_by(past) }
    }
  }

pub fn Relay.new() -> Relay { Relay {} }

pub fn Relay.is_down(self, node: NodeId) -> Bool { @waiting.has(:down(node)) }

fn Relay.is_withheld(self, position: Position, node: NodeId) -> Bool {
  @waiting.has(:withheld(position, from: node))
}

pub fn Relay.is_withheld_from_any(self, position: Position) -> Bool {
  @withheld_counts.get(position) is some(count) and count > 0
}

pub fn Relay.raise(edit self, obstacle: Obstacle) {
  if @waiting.has(obstacle) { return }
  @waiting[obstacle] = []
  if obstacle is :withheld(position, _) { @withheld_counts.increment(position) }
}

pub fn Relay.lift(edit self, obstacle: Obstacle) {
  freed = @waiting.swap_remove(obstacle) else return
  if obstacle is :withheld(position, _) { @withheld_counts[position] -= 1 }
  for message in take freed { @in_flight.push_back(message) }
}

pub fn Relay.lift_all(edit self) {
  for obstacle in @waiting.keys() { @lift(obstacle) }
}

// Call this when a leader goes. Nobody would send its messages again, and no entry is withheld from
// a node that joins the next one.
pub fn Relay.lose_waiting(edit self) {
  @waiting.retain((obstacle, _) => obstacle is :down(_))
  @withheld_counts.clear()
  for _, edit held in @waiting { held.clear() }
}

pub fn Relay.send(edit self, take message: Message) {
  claim every past: History {
    if (old self).is_backed_by(past) and past.backs(message) { @is_backed_by(past) }
  }

  @in_flight.push_back(message)
}

// Returns the next message that gets through.
pub fn Relay.next(edit self) -> Message? {
  claim every past: History {
    if (old self).is_backed_by(past) and result is some(message) { past.backs(message) }
  }

  loop {
    message = try @in_flight.pop_front()
    obstacle = @obstacle_to(message) else return message
    @waiting.get_or_insert(obstacle, []).push(message)
  }
}

// A commit waits behind its entry, since a node that lacks the entry would ignore it. That comes
// first even for a node that's down, or the two would wait apart and could pass each other.
fn Relay.obstacle_to(self, message: Message) -> Obstacle? {
  if message.body is :append(position, _) | :commit(position)
      and @is_withheld(position, message.to) {
    return :withheld(position, from: message.to)
  }

  if @is_down(message.to) { :down(message.to) } else { none }
}

// What the claims mean

// The history bears out every message that the relay has.
pub spec fn Relay.is_backed_by(self, past: History) -> Bool {
  opaque
  (every message in @in_flight { past.backs(message) }) and every _, held in @waiting {
    every message in held { past.backs(message) }
  }
}

pub proof fn relay_stays_backed(past: History, later: History, relay: Relay) {
  about later.extends(past), relay.is_backed_by(past)

  require past.is_sound() and later.is_sound() and later.extends(past)
  require relay.is_backed_by(past)

  claim relay.is_backed_by(later)
}
