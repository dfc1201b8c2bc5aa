// What nodes say to each other. Any message may be lost, repeated or delayed.
import ./entries { Entry, Position }
import ./logs { Tail, Term }

pub type NodeId = Size  // The nodes are numbered from 0.

pub data Message { from: NodeId, to: NodeId, term: Term, body: Body }

// The same message, for every node but its sender.
pub data Broadcast { from: NodeId, term: Term, body: Body }

pub fn Broadcast.copy_for(self, to: NodeId) -> Message {
  Message { from: @from, to, term: @term, body: @body }
}

// Passes `send` each message that it stands for in a cluster of this many nodes, in their order.
pub inline fn Broadcast.fan_out(self, nodes: Size, send: fn(take Message)) {
  for to in 0..nodes {
    if to != @from { send(@copy_for(to)) }
  }
}

pub type Body =
  | ask_vote(first_gap: Position)  // A candidate asks for a vote, and the log from here on.
  | vote(Tail)
  | join(first_gap: Position)  // A follower asks for a new leader's log from here on.
  | adopt(from: Position, Tail)
  | append(Position, Frozen<Entry>)
  | stored(Position)
  | commit(Position)
  | heartbeat(committed: Frozen<Positions>)  // These two make up for any messages that were lost.
  | holding(Positions)
  | outdated  // Answers a heartbeat of an earlier term, so that its leader steps down.

// The positions below `size`, apart from a few.
pub data Positions { size: Size, except: Set<Position> }

pub fn Positions.has(self, position: Position) -> Bool {
  position < @size and not @except.has(position)
}

test "a broadcast goes to every node but its sender, in order" {
  (from, others) = each((0, [1, 2]), (1, [0, 2]), (2, [0, 1]))
  broadcast = Broadcast { from, term: 7, body: :commit(5) }
  var sent = List<Message>()
  broadcast.fan_out(3, message => sent.push(message))
  expect sent == others.map(to => Message { from, to, term: 7, body: :commit(5) })
}
