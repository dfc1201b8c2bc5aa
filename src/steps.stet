// The steps that a node may add to a history. Each requires what the protocol asks of the node, and
// is proved to keep the history sound.
part of history

// Nothing that happened is undone, and no node adds to the log of a term that it has left.
pub spec fn History.extends(self, earlier: History) -> Bool {
  opaque
  @nodes == earlier.nodes
    and (every node: NodeId { @term(node) >= earlier.term(node) })
    and (every term: Term {
      earlier.reign(term) is none or @reign(term) == earlier.reign(term)
    })
    and every node: NodeId {
      every term: Term {
        (earlier.first_gap(node, term) is none
            or @first_gap(node, term) == earlier.first_gap(node, term))
          and (earlier.vote(node, term) is none or @vote(node, term) == earlier.vote(node, term))
          and every at: Position {
            if term < earlier.term(node) or earlier.held(node, term, at) is not none {
              @held(node, term, at) == earlier.held(node, term, at)
            }
          }
      }
    }
}

// The node has taken no step between the two histories.
pub spec fn History.is_same_for(self, node: NodeId, earlier: History) -> Bool {
  opaque
  @term(node) == earlier.term(node) and every term: Term {
    @first_gap(node, term) == earlier.first_gap(node, term)
      and @vote(node, term) == earlier.vote(node, term)
      and @leads(node, term) == earlier.leads(node, term)
      and every at: Position { @held(node, term, at) == earlier.held(node, term, at) }
  }
}

// Only `actor` has taken steps between the two histories.
pub spec fn History.follows(self, earlier: History, actor: NodeId) -> Bool {
  opaque
  @extends(earlier) and every node: NodeId { node == actor or @is_same_for(node, earlier) }
}

pub spec fn start(nodes: Size) -> History {
  claim result.is_sound()

  History {
    nodes,
    terms: SpecMap(),
    first_gaps: SpecMap(),
    votes: SpecMap(),
    logs: SpecMap(),
    reigns: SpecMap(),
  }
}

pub spec fn History.after_entering(self, node: NodeId, term: Term, first_gap: Position) -> History {
  History {
    ..self,
    terms: @terms.with_entry(node, term),
    first_gaps: @first_gaps.with_entry((node, term), first_gap),
  }
}

// A node only goes on to a later term.
pub proof fn enter(history: History, node: NodeId, term: Term, first_gap: Position) {
  spec later = history.after_entering(node, term, first_gap)

  require history.is_sound() and term > history.term(node)

  claim later.is_sound() and later.follows(history, node)

  same_logs_stay_coherent(history, later)
  stays_sound(history, later)
}

pub spec fn History.after_voting(self, node: NodeId, candidate: NodeId) -> History {
  History { ..self, votes: @votes.with_entry((node, @term(node)), candidate) }
}

// A node votes for one candidate in each term.
pub proof fn vote(history: History, node: NodeId, candidate: NodeId) {
  spec later = history.after_voting(node, candidate)

  require history.is_sound()
  require (history.vote(node, history.term(node)) else candidate) == candidate

  claim later.is_sound() and later.follows(history, node)

  stays_sound(history, later)
}

pub spec fn History.after_storing(self, node: NodeId, log: Entries) -> History {
  History { ..self, logs: @logs.with_entry((node, @term(node)), log) }
}

// Within a term, a log only grows, and a follower's has only what the leader's has.
pub proof fn store(history: History, node: NodeId, log: Entries) {
  spec later = history.after_storing(node, log)
  spec term = history.term(node)

  require history.is_sound()
  require every at: Position {
    if history.held(node, term, at) is some(entry) { entry_in(log, at) == entry }
  }

  require (history.leads(node, term) and is_coherent(log)) or every at: Position {
    if entry_in(log, at) is some(entry) { history.entry(term, at) == entry }
  }

  claim later.is_sound() and later.follows(history, node)

  if history.leads(node, term) {
    stays_coherent(history, later, term, log)
  } else {
    same_logs_stay_coherent(history, later)
  }

  stays_sound(history, later)
}

pub spec fn History.after_electing(self, node: NodeId, source: Term, log: Entries) -> History {
  reign = Reign { leader: node, source, merged: log.size }
  History { ..@after_storing(node, log), reigns: @reigns.with_entry(@term(node), reign) }
}

// The voter chose the candidate, and a merge of term `source` that gave `log` took account of all
// the voter's earlier logs.
pub spec fn History.supports(
  self,
  voter: NodeId,
  candidate: NodeId,
  source: Term,
  log: Entries,
) -> Bool {
  opaque
  @vote(voter, @term(candidate)) == candidate and every earlier: Term {
    every at: Position {
      if earlier < @term(candidate) and @held(voter, earlier, at) is some(entry) {
        earlier < source or (earlier == source and entry_in(log, at) == entry)
      }
    }
  }
}

// A term has one leader, since two majorities share a voter.
pub proof fn only_one_wins(history: History, node: NodeId, term: Term) {
  require history.is_sound() and history.is_majority(voter => history.vote(voter, term) == node)
  claim history.reign(term) is none or history.leads(node, term)

  if history.reign(term) is not none {
    majorities_meet(
      history,
      voter => history.vote(voter, term) == node,
      voter => history.was_merged(voter, term),
    )
  }
}

// A node leads only with a majority's support, with all that its source began with, and with no
// write from anywhere else.
pub proof fn elect(history: History, node: NodeId, source: Term, log: Entries) {
  spec later = history.after_electing(node, source, log)
  spec term = history.term(node)

  require history.is_sound() and history.reign(term) is none
  require source < term and (source == 0 or history.reign(source) is not none)
  require history.is_majority(voter => history.supports(voter, node, source, log))
  require every at: Position {
    if at < log.size {
      entry_in(log, at) is some(entry)
        and (entry.value == empty_entry() or history.entry(source, at) == entry)
    }
  }

  require history.merged(source) <= log.size and every at: Position {
    if at < history.merged(source) { entry_in(log, at) == history.entry(source, at) }
  }

  claim later.is_sound() and later.follows(history, node)

  prove later.extends(history) and history.is_lawful(0)

  more_is_a_majority(
    history,
    later,
    voter => history.supports(voter, node, source, log),
    voter => later.was_merged(voter, term),
  )
  prove every other: Term { later.is_lawful(other) } by {
    if other != term { reign_stays_lawful(history, later, other) }
  }

  prove later.has_nothing_ahead()
  prove later.follows_leaders()
  part_is_coherent(history, source, log)
  stays_coherent(history, later, term, log)
}
