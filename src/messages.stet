// What nodes say to each other. Any message may be lost, repeated or delayed.
import ./entries { Position }
import ./logs { Tail, Term }

pub type NodeId = Size  // The nodes are numbered from 0.

pub data Message { from: NodeId, to: NodeId, term: Term, body: Body }

pub type Body =
  | ask_vote(first_gap: Position)  // A candidate asks for a vote, and the log from here on.
  | vote(Tail)
  | heartbeat
  | join(first_gap: Position)  // A follower asks for a new leader's log from here on.
  | adopt(from: Position, Tail)
