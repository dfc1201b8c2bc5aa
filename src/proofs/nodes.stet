// Lemmas for the claim that a node only takes steps of the protocol.
part of nodes

pub proof fn event_stays_true(before: History, later: History, id: NodeId, event: Event) {
  about later.extends(before), is_true(before, id, event)

  require before.is_sound() and later.is_sound() and later.extends(before)
  require is_true(before, id, event)

  claim is_true(later, id, event)
}

proof fn node_stays_sound(node: Node, later: History) {
  require later.is_sound()
    and later.extends(node.history)
    and later.is_same_for(node.id, node.history)
  claim is_last_log(later, node.id, node.log)
  claim is_earned(later, node.id, node.role, node.log)
  claim keeps_commits(later, node.log, node.replica)

  prove later.is_lawful(0) and node.history.is_lawful(0)
}

proof fn holders_choose(past: History, term: Term, at: Position, holders: Set<NodeId>) {
  require past.is_sound() and 2 * holders.size > past.nodes
  require every node in holders { node < past.nodes and past.held(node, term, at) is not none }
  claim past.is_settled(term, at)

  if past.entry(term, at) is some(entry) {
    history.distinct_nodes_are_a_majority(
      past,
      SpecSet.of(holders.keys()).keys(),
      node => past.held(node, term, at) == entry,
    )
  }
}

proof fn majority_chooses(past: History, term: Term, at: Position, holders: Holders) {
  require past.is_sound()
    and holders.are_real(past, term)
    and holders.is_majority_at(at, past.nodes)
  claim past.is_settled(term, at)

  if holders.uncommitted.get(at) is some(:appended(nodes)) {
    holders_choose(past, term, at, nodes)
  } else {
    holders_choose(past, term, at, holders.of_merge)
  }
}

// `log` is the node's with more entries, which are the leader's unless the node leads.
proof fn storing_is_lawful(node: Node, log: Log) {
  spec past = node.history
  spec later = past.after_storing(node.id, log.entries)

  require node.log.term == node.term and log.term == node.term
  require every at: Position {
    if entry_in(node.log.entries, at) is some(entry) { entry_in(log.entries, at) == entry }
  }

  require (past.leads(node.id, node.term) and logs.is_coherent(log.entries)) or every at: Position {
    if entry_in(log.entries, at) is some(entry) { past.entry(node.term, at) == entry }
  }

  claim later.is_sound() and later.follows(past, node.id) and later.extends(past)
  claim is_last_log(later, node.id, log) and logs.has_no_repeats(log.entries)
  claim keeps_commits(later, log, node.replica)
  claim every at: Position {
    if past.is_settled(node.term, at) { later.is_settled(node.term, at) }
  }

  history.store(past, node.id, log.entries)
  history.part_is_coherent(later, node.term, log.entries)
}

// A newer leader's log has every entry that the node has committed.
proof fn leader_has_commits(node: Node, term: Term, at: Position) {
  require node.log.term < term and node.history.reign(term) is not none
  claim if node.replica.entry(at) is some(entry) {
    node.history.entry(term, at) == entry and at < node.history.merged(term)
  }

  if node.replica.entry(at) is some(entry) {
    prove every chosen_in: Term {
      if chosen_in < term and node.history.is_chosen(chosen_in, at, entry) {
        node.history.entry(term, at) == entry and at < node.history.merged(term)
      }
    } by {
      history.leaders_keep_what_is_chosen(node.history, chosen_in, at, entry, term)
    }
  }
}

// Says that `log` is the node's log up to its first gap, and then the tail.
spec fn is_spliced(log: Log, node: Node, tail: Tail) -> Bool {
  from = node.replica.first_gap
  log.term == tail.term
    and from <= log.entries.size <= from + tail.entries.size
    and every at: Position {
      entry_in(log.entries, at)
        == if at < from {
          entry_in(node.log.entries, at)
        } else {
          entry_in(tail.entries, at - from)
        }
    }
}

proof fn adopting_is_lawful(node: Node, tail: Tail, log: Log) {
  spec later = node.history.after_storing(node.id, log.entries)

  require node.log.term != node.term and is_spliced(log, node, tail)
  require node.history.is_leaders_tail(node.term, node.replica.first_gap, tail)

  claim later.is_sound() and later.follows(node.history, node.id)
  claim is_last_log(later, node.id, log) and logs.has_no_repeats(log.entries)
  claim keeps_commits(later, log, node.replica)
  claim every at: Position {
    if at < log.entries.size { entry_in(log.entries, at) is not none }
  }

  prove every at: Position {
    if node.replica.entry(at) is some(entry) {
      node.history.entry(node.term, at) == entry and at < node.history.merged(node.term)
    }
  } by {
    leader_has_commits(node, node.term, at)
  }

  prove every at: Position {
    if at < node.replica.first_gap { node.replica.entry(at) is not none }
  }

  history.store(node.history, node.id, log.entries)
  history.part_is_coherent(node.history, node.term, log.entries)
}

// Says that the votes are a majority's, that each brings its voter's last log, and that `tails` are
// those logs.
spec fn is_ballot(node: Node, votes: Map<NodeId, Tail>, tails: [Tail]) -> Bool {
  past = node.history
  2 * votes.size > past.nodes
    and (every tail in tails {
      any _, given in votes { given == tail }
    })
    and every voter, tail in votes {
      voter < past.nodes
        and past.vote(voter, node.term) == node.id
        and past.is_last_tail(voter, node.term, node.replica.first_gap, tail)
        and tails.has(tail)
    }
}

proof fn winner_is_the_first(node: Node, votes: Map<NodeId, Tail>, tails: [Tail]) {
  spec past = node.history

  require node.role is :candidate(_) and 2 * votes.size > past.nodes
  require every voter, tail in votes {
    past.backs_vote(voter, node.id, node.term, tail) and tails.has(tail)
  }

  require every tail in tails {
    any _, given in votes { given == tail }
  }

  claim past.reign(node.term) is none and node.log.term < node.term
  claim is_ballot(node, votes, tails)

  history.distinct_nodes_are_a_majority(
    past,
    SpecMap.of(votes).keys(),
    voter => past.vote(voter, node.term) == node.id,
  )
  history.only_one_wins(past, node.id, node.term)
}

// One of the voters is among those that chose the entry, so the newest logs are at least that new.
proof fn source_has_chosen(
  node: Node,
  votes: Map<NodeId, Tail>,
  tails: [Tail],
  term: Term,
  at: Position,
  entry: Frozen<Entry>,
) {
  spec past = node.history
  spec source = logs.newest_term(tails)

  require is_ballot(node, votes, tails)
  require term < node.term and past.is_chosen(term, at, entry)

  claim past.entry(source, at) == entry

  history.distinct_nodes_are_a_majority(past, SpecMap.of(votes).keys(), voter => votes.has(voter))
  history.majorities_meet(
    past,
    voter => past.held(voter, term, at) == entry,
    voter => votes.has(voter),
  )
  prove term <= source  // That voter's last log is no older than the one that had the entry.
  history.chosen_is_the_leaders(past, term, at, entry)
  history.leaders_keep_what_is_chosen(past, term, at, entry, source)
}

// The new log has no holes, has all that the newest logs had, and otherwise writes nothing.
proof fn merge_gives(
  node: Node,
  votes: Map<NodeId, Tail>,
  tails: [Tail],
  merged: Tail,
  log: Log,
  at: Position,
) {
  spec past = node.history
  spec source = logs.newest_term(tails)
  spec from = node.replica.first_gap

  require is_ballot(node, votes, tails) and node.log.term < node.term
  require merged == logs.merge(tails, node.term) and is_spliced(log, node, merged)

  claim if at < log.entries.size {
    entry_in(log.entries, at) is some(entry)
      and (entry.value == entries.empty_entry() or past.entry(source, at) == entry)
  }

  claim every voter, tail in votes {
    if tail.term == source and past.held(voter, source, at) is some(entry) {
      entry_in(log.entries, at) == entry
    }
  }

  if at < from {
    if node.replica.entry(at) is some(entry) {
      prove every term: Term {
        if term < node.term and past.is_chosen(term, at, entry) { past.entry(source, at) == entry }
      } by {
        source_has_chosen(node, votes, tails, term, at, entry)
      }
    }
  } else {
    prove every tail in tails {
      if tail.term == source and tail.get(at - from) is some(entry) {
        past.entry(source, at) == entry
      }
    }

    prove every tail in tails {
      if tail.term == source and tail.get(at - from) is some(entry) {
        entry_in(merged.entries, at - from) == entry
      }
    }
  }
}

proof fn merge_is_lawful(
  node: Node,
  votes: Map<NodeId, Tail>,
  tails: [Tail],
  merged: Tail,
  log: Log,
) {
  spec past = node.history
  spec source = logs.newest_term(tails)
  spec later = past.after_electing(node.id, source, log.entries)

  require is_ballot(node, votes, tails)
    and past.reign(node.term) is none
    and node.log.term < node.term
  require merged == logs.merge(tails, node.term) and is_spliced(log, node, merged)

  claim later.is_sound() and later.follows(past, node.id)
  claim is_last_log(later, node.id, log) and logs.has_no_repeats(log.entries)
  claim keeps_commits(later, log, node.replica)
  claim every at: Position {
    if at < log.entries.size { entry_in(log.entries, at) is not none }
  }

  prove every at: Position {
    if at < log.entries.size {
      entry_in(log.entries, at) is some(entry)
        and (entry.value == entries.empty_entry() or past.entry(source, at) == entry)
    }
  } by {
    merge_gives(node, votes, tails, merged, log, at)
  }

  prove every at: Position {
    every voter, tail in votes {
      if tail.term == source and past.held(voter, source, at) is some(entry) {
        entry_in(log.entries, at) == entry
      }
    }
  }

  prove any _, tail in votes { tail.term == source }
  prove source < node.term and (source == 0 or past.reign(source) is not none)
  history.distinct_nodes_are_a_majority(
    past,
    SpecMap.of(votes).keys(),
    voter => past.supports(voter, node.id, source, log.entries),
  )
  prove every voter, tail in votes {
    every at: Position {
      if tail.term == source and at < past.merged(source) {
        past.held(voter, source, at) is some(entry)
          and entry_in(log.entries, at) == entry
          and past.entry(source, at) == entry
      }
    }
  }

  prove past.merged(source) <= log.entries.size by {
    if past.merged(source) > 0 {
      prove entry_in(log.entries, past.merged(source) - 1) is not none
    }
  }

  history.elect(past, node.id, source, log.entries)
  history.part_is_coherent(past, source, log.entries)
  prove every at: Position {
    if node.replica.entry(at) is some(entry) { entry_in(log.entries, at) == entry }
  } by {
    if node.replica.entry(at) is some(entry) {
      prove every term: Term {
        if term < node.term and past.is_chosen(term, at, entry) {
          later.entry(node.term, at) == entry
        }
      } by {
        history.leaders_keep_what_is_chosen(later, term, at, entry, node.term)
      }
    }
  }
}
