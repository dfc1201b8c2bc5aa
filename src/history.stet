// The history of a whole cluster's elections and logs, and the proof that a sound one never has two
// entries chosen for one position. Only proofs use this module.
part evidence, proofs/history, steps

import ./entries { Entry, Position, WriteId, empty_entry, may_follow }
import ./logs { Entries, Tail, Term, entry_in, is_coherent }
import ./messages { Message, NodeId }

// A leader's time in office. It merged the logs of term `source`, and so began with `merged`
// entries.
pub data Reign { leader: NodeId, source: Term, merged: Size }

// What every node has done so far, including what it has since forgotten.
pub spec data History {
  nodes: Size,
  terms: SpecMap<NodeId, Term>,
  first_gaps: SpecMap<(NodeId, Term), Position>,
  votes: SpecMap<(NodeId, Term), NodeId>,
  logs: SpecMap<(NodeId, Term), Entries>,
  reigns: SpecMap<Term, Reign>,
}

pub spec fn History.term(self, node: NodeId) -> Term { @terms.get(node) else 0 }

// The first gap that a node had when it entered a term.
pub spec fn History.first_gap(self, node: NodeId, term: Term) -> Position? {
  @first_gaps.get((node, term))
}

pub spec fn History.vote(self, node: NodeId, term: Term) -> NodeId? { @votes.get((node, term)) }

// What a node has had at a position, in its log of that term.
pub spec fn History.held(self, node: NodeId, term: Term, at: Position) -> Frozen<Entry>? {
  entry_in(try @logs.get((node, term)), at)
}

pub spec fn History.reign(self, term: Term) -> Reign? { @reigns.get(term) }

pub spec fn History.leads(self, node: NodeId, term: Term) -> Bool {
  @reign(term) is some(reign) and reign.leader == node
}

// How many entries a term's leader began with.
pub spec fn History.merged(self, term: Term) -> Size {
  if @reign(term) is some(reign) { reign.merged } else { 0 }
}

// What a term's leader has put at a position.
pub spec fn History.entry(self, term: Term, at: Position) -> Frozen<Entry>? {
  @held((try @reign(term)).leader, term, at)
}

pub spec fn first_ids(count: Size) -> [NodeId] {
  claim result.size == count and every id: NodeId { result.has(id) == (id < count) }

  if count == 0 { [] } else { first_ids(count - 1) + [count - 1] }
}

pub spec fn History.is_majority(self, is_in: fn(NodeId) -> Bool) -> Bool {
  2 * first_ids(@nodes).count(is_in) > @nodes
}

// A majority has held the entry in their logs of one term.
pub spec fn History.is_chosen(self, term: Term, at: Position, entry: Frozen<Entry>) -> Bool {
  opaque
  @is_majority(node => @held(node, term, at) == entry)
}

pub spec fn History.is_chosen_by(self, last: Term, at: Position, entry: Frozen<Entry>) -> Bool {
  any term: Term { term <= last and @is_chosen(term, at, entry) }
}

// A majority has held an entry with this write.
pub spec fn History.has_chosen_write(self, id: WriteId) -> Bool {
  any term: Term {
    any at: Position {
      @entry(term, at) is some(entry) and entry.write?.id == id and @is_chosen_by(term, at, entry)
    }
  }
}

// The leader of `term` had this node's vote, and took account of all the node's earlier logs.
pub spec fn History.was_merged(self, voter: NodeId, term: Term) -> Bool {
  opaque
  @reign(term) is some(reign) and @vote(voter, term) == reign.leader and every earlier: Term {
    every at: Position {
      if earlier < term and @held(voter, earlier, at) is some(entry) {
        earlier < reign.source
          or (earlier == reign.source and at < reign.merged and @entry(term, at) == entry)
      }
    }
  }
}

// What's true after any number of steps.
pub spec fn History.is_sound(self) -> Bool {
  opaque
  @has_nothing_ahead()
    and @follows_leaders()
    and @has_coherent_logs()
    and every term: Term { @is_lawful(term) }
}

// No node has done anything in a term that it hasn't reached.
pub spec fn History.has_nothing_ahead(self) -> Bool {
  every node: NodeId {
    every term: Term {
      if term > @term(node) {
        @first_gap(node, term) is none
          and @vote(node, term) is none
          and not @leads(node, term)
          and every at: Position { @held(node, term, at) is none }
      }
    }
  }
}

// A log of a term has only what that term's leader has.
pub spec fn History.follows_leaders(self) -> Bool {
  every node: NodeId {
    every term: Term {
      every at: Position {
        if @held(node, term, at) is some(entry) { @entry(term, at) == entry }
      }
    }
  }
}

// Every two entries of a leader's log fit together.
pub spec fn History.has_coherent_logs(self) -> Bool {
  opaque
  every term: Term {
    every first: Position {
      every second: Position {
        if first < second
            and @entry(term, first) is some(earlier)
            and @entry(term, second) is some(later) {
          may_follow(earlier, later, second - first)
        }
      }
    }
  }
}

// If the term has a leader, it merged a majority's logs, and kept all that its source began with.
pub spec fn History.is_lawful(self, term: Term) -> Bool {
  opaque
  reign = @reign(term) else return true
  reign.source < term
    and (reign.source == 0 or @reign(reign.source) is not none)
    and @is_majority(voter => @was_merged(voter, term))
    and @merged(reign.source) <= reign.merged
    and (every at: Position {
      if at < reign.merged { @entry(term, at) is not none }
    })
    and every at: Position {
      if at < @merged(reign.source) { @entry(term, at) == @entry(reign.source, at) }
    }
}

// Every leader of a later term began with the entry that a majority held.
pub proof fn leaders_keep_what_is_chosen(
  history: History,
  term: Term,
  at: Position,
  entry: Frozen<Entry>,
  later: Term,
) {
  require history.is_sound() and history.is_chosen(term, at, entry)
  require term <= later and history.reign(later) is not none
  decreases later
  claim history.entry(later, at) == entry
  claim later == term or at < history.merged(later)

  // A node that held the entry was merged. Either the source is that term, and the merge took the
  // entry, or it's a newer one, whose leader began with the entry in turn.
  majorities_meet(
    history,
    node => history.held(node, term, at) == entry,
    voter => history.was_merged(voter, later),
  )
  if history.reign(later) is some(reign) and term < reign.source {
    leaders_keep_what_is_chosen(history, term, at, entry, reign.source)
  }
}

// No two entries are ever chosen for one position.
pub proof fn chosen_entries_agree(
  history: History,
  at: Position,
  term: Term,
  entry: Frozen<Entry>,
  other_term: Term,
  other: Frozen<Entry>,
) {
  require history.is_sound()
  require history.is_chosen(term, at, entry) and history.is_chosen(other_term, at, other)
  claim entry == other

  chosen_is_the_leaders(history, term, at, entry)
  chosen_is_the_leaders(history, other_term, at, other)
  leaders_keep_what_is_chosen(history, term, at, entry, max(term, other_term))
  leaders_keep_what_is_chosen(history, other_term, at, other, max(term, other_term))
}
