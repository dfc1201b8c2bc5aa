// Lemmas for what's proved of a whole cluster.
part of guarantees

proof fn has_had_a_leader(past: History, node: Node, at: Position) {
  require past.extends(node.history) and node.replica.entry(at) is not none
  claim past.reign(node.log.term) is not none

  prove node.history.held(node.id, node.log.term, at) is not none
}

proof fn leader_has(past: History, last: Term, at: Position, entry: Frozen<Entry>) {
  require past.is_sound() and past.is_chosen_by(last, at, entry) and past.reign(last) is not none
  claim past.entry(last, at) == entry

  prove every term: Term {
    if term <= last and past.is_chosen(term, at, entry) { past.entry(last, at) == entry }
  } by {
    history.leaders_keep_what_is_chosen(past, term, at, entry, last)
  }
}

// A node that helped to choose an entry has kept that log, or taken a later one that began with it.
proof fn holder_still_has(
  past: History,
  node: Node,
  term: Term,
  at: Position,
  entry: Frozen<Entry>,
) {
  require past.is_sound() and past.extends(node.history) and past.is_same_for(node.id, node.history)
  require past.is_chosen(term, at, entry) and past.held(node.id, term, at) == entry
  claim entry_in(node.log.entries, at) == entry

  if term < node.log.term {
    history.leaders_keep_what_is_chosen(past, term, at, entry, node.log.term)
  }
}

proof fn count_by_id(nodes: [Node], has_id: fn(NodeId) -> Bool, has_node: fn(Node) -> Bool) {
  require nodes.size <= 1 << 56
  require every id, node in nodes {
    if has_id(Size(id)) { has_node(node) }
  }

  claim history.first_ids(nodes.size).count(has_id) <= nodes.count(has_node)

  if nodes.size > 0 { count_by_id(nodes[..nodes.size - 1], has_id, has_node) }
}

proof fn chosen_is_in_most_logs(
  past: History,
  nodes: [Node],
  last: Term,
  at: Position,
  entry: Frozen<Entry>,
) {
  require is_cluster(past, nodes) and past.is_chosen_by(last, at, entry)
  claim 2 * nodes.count(node => entry_in(node.log.entries, at) == entry) > nodes.size

  prove every term: Term {
    if past.is_chosen(term, at, entry) {
      2 * nodes.count(node => entry_in(node.log.entries, at) == entry) > nodes.size
    }
  } by {
    prove every node in nodes {
      if past.held(node.id, term, at) == entry { entry_in(node.log.entries, at) == entry }
    } by {
      holder_still_has(past, node, term, at, entry)
    }

    count_by_id(
      nodes,
      id => past.held(id, term, at) == entry,
      node => entry_in(node.log.entries, at) == entry,
    )
  }
}

proof fn settled_write_is_safe(
  past: History,
  nodes: [Node],
  term: Term,
  at: Position,
  write_id: WriteId,
) {
  require is_cluster(past, nodes)
  require past.is_settled(term, at) and past.entry(term, at)?.write?.id == write_id
  claim is_safe_at(nodes, at, write_id)

  if past.entry(term, at) is some(entry) {
    chosen_is_in_most_logs(past, nodes, term, at, entry)
    prove every node in nodes {
      if node.replica.entry(at) is some(own) { own == entry }
    } by {
      if node.replica.entry(at) is some(own) {
        prove every first: Term {
          every second: Term {
            if past.is_chosen(first, at, own) and past.is_chosen(second, at, entry) { own == entry }
          }
        } by {
          history.chosen_entries_agree(past, at, first, own, second, entry)
        }
      }
    }
  }
}

// A majority held the entry in some term, and none of them is past the leader's.
proof fn latest_leader_has(
  past: History,
  nodes: [Node],
  leader: NodeId,
  last: Term,
  at: Position,
  entry: Frozen<Entry>,
) {
  spec latest = nodes[leader].term

  require is_cluster(past, nodes) and is_latest_leader(nodes, leader)

  claim if past.is_chosen_by(last, at, entry) { entry_in(nodes[leader].log.entries, at) == entry }

  prove past.leads(leader, latest)
  prove every id: NodeId {
    if id < past.nodes { past.term(id) <= latest }
  } by {
    if id < past.nodes { prove past.term(id) == nodes[id].term }
  }

  prove every term: Term {
    if past.is_chosen(term, at, entry) { past.entry(latest, at) == entry }
  } by {
    history.majority_has_a_member(past, id => past.held(id, term, at) == entry)
    history.leaders_keep_what_is_chosen(past, term, at, entry, latest)
  }
}
