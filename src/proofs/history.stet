// Lemmas for the claims about a cluster's history.
part of history

pub proof fn majorities_meet(
  history: History,
  first: fn(NodeId) -> Bool,
  second: fn(NodeId) -> Bool,
) {
  require history.is_majority(first) and history.is_majority(second)
  claim any node: NodeId { first(node) and second(node) }
}

pub proof fn majority_has_a_member(history: History, is_in: fn(NodeId) -> Bool) {
  require history.is_majority(is_in)
  claim any node: NodeId { node < history.nodes and is_in(node) }
}

pub proof fn chosen_is_the_leaders(
  history: History,
  term: Term,
  at: Position,
  entry: Frozen<Entry>,
) {
  require history.is_sound() and history.is_chosen(term, at, entry)
  claim history.entry(term, at) == entry
}

proof fn more_is_a_majority(
  history: History,
  later: History,
  was: fn(NodeId) -> Bool,
  now: fn(NodeId) -> Bool,
) {
  require history.is_majority(was) and later.nodes == history.nodes
  require every node: NodeId {
    if was(node) { now(node) }
  }

  claim later.is_majority(now)
}

proof fn merged_stays(history: History, later: History, voter: NodeId, term: Term) {
  require history.is_sound() and later.extends(history) and history.was_merged(voter, term)
  claim later.was_merged(voter, term)
}

proof fn reign_stays_lawful(history: History, later: History, term: Term) {
  require history.is_sound() and later.extends(history)
  require later.reign(term) == history.reign(term) and later.reign(0) is none
  claim later.is_lawful(term)

  prove history.is_lawful(term)

  if history.reign(term) is some(reign) {
    prove history.is_lawful(reign.source)
    prove every voter: NodeId {
      if history.was_merged(voter, term) { later.was_merged(voter, term) }
    } by {
      merged_stays(history, later, voter, term)
    }

    more_is_a_majority(
      history,
      later,
      voter => history.was_merged(voter, term),
      voter => later.was_merged(voter, term),
    )
  }
}

// A step that elects nobody can't make an election unlawful.
proof fn stays_sound(history: History, later: History) {
  require history.is_sound() and later.extends(history)
  require later.has_nothing_ahead() and later.follows_leaders() and later.has_coherent_logs()
  require every term: Term { later.reign(term) == history.reign(term) }
  claim later.is_sound()

  prove history.is_lawful(0)
  prove every term: Term { later.is_lawful(term) } by { reign_stays_lawful(history, later, term) }
}

pub proof fn distinct_nodes_are_a_majority(
  history: History,
  nodes: [NodeId],
  is_in: fn(NodeId) -> Bool,
) {
  require nodes.all_distinct(node => node) and 2 * nodes.size > history.nodes
  require every node in nodes { node < history.nodes and is_in(node) }
  claim history.is_majority(is_in)

  pigeonhole(nodes, node => node, first_ids(history.nodes).filter(is_in))
}

pub proof fn follows_itself(history: History, actor: NodeId) {
  about history.follows(history, actor)
  claim history.follows(history, actor)
}

pub proof fn follows_in_turn(first: History, second: History, third: History, actor: NodeId) {
  about second.follows(first, actor), third.follows(second, actor)

  require second.follows(first, actor) and third.follows(second, actor)

  claim third.follows(first, actor)
}

pub proof fn is_its_own_past(history: History, node: NodeId) {
  about history.is_same_for(node, history)
  claim history.extends(history) and history.is_same_for(node, history)
}

pub proof fn others_leave_alone(
  first: History,
  second: History,
  third: History,
  node: NodeId,
  actor: NodeId,
) {
  about second.is_same_for(node, first), third.follows(second, actor)

  require second.extends(first) and second.is_same_for(node, first)
  require third.follows(second, actor) and node != actor

  claim third.extends(first) and third.is_same_for(node, first)
}

// Any part of a leader's log is coherent, even with empty entries among it.
pub proof fn part_is_coherent(history: History, term: Term, log: Entries) {
  require history.is_sound()
  require every at: Position {
    if entry_in(log, at) is some(entry) {
      entry.value == empty_entry() or history.entry(term, at) == entry
    }
  }

  claim is_coherent(log) and logs.has_no_repeats(log)
}

proof fn stays_coherent(history: History, later: History, term: Term, log: Entries) {
  require history.is_sound() and is_coherent(log)
  require every other: Term {
    every at: Position {
      later.entry(other, at)
        == if other == term { entry_in(log, at) } else { history.entry(other, at) }
    }
  }

  claim later.has_coherent_logs()
}

proof fn same_logs_stay_coherent(history: History, later: History) {
  require history.is_sound()
  require every term: Term {
    every at: Position { later.entry(term, at) == history.entry(term, at) }
  }

  claim later.has_coherent_logs()
}

pub proof fn extends_in_turn(first: History, second: History, third: History) {
  about second.extends(first), third.extends(second)

  require second.extends(first) and third.extends(second)

  claim third.extends(first)
}
