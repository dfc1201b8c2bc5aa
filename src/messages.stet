// What nodes say to each other. Any message may be lost, repeated or delayed.
import ./entries { Entry, Position }
import ./logs { Tail, Term }

pub type NodeId = Size  // The nodes are numbered from 0.

pub data Message { from: NodeId, to: NodeId, term: Term, body: Body }

// The same message, for every node but its sender.
pub data Broadcast { from: NodeId, term: Term, body: Body }

pub fn Broadcast.copy_for(self, to: NodeId) -> Message {
  Message { from: @from, to, term: @term, body: @body }
}

pub type Body =
  | ask_vote(first_gap: Position)  // A candidate asks for a vote, and the log from here on.
  | vote(Tail)
  | join(first_gap: Position)  // A follower asks for a new leader's log from here on.
  | adopt(from: Position, Tail)
  | append(Position, Frozen<Entry>)
  | stored(Position)
  | commit(Position)
  | heartbeat(committed: Frozen<Positions>)  // These two make up for any messages that were lost.
  | holding(Positions)
  | outdated  // Answers a heartbeat of an earlier term, so that its leader steps down.

// The positions below `size`, apart from a few.
pub data Positions { size: Size, except: Set<Position> }

pub fn Positions.has(self, position: Position) -> Bool {
  position < @size and not @except.has(position)
}
