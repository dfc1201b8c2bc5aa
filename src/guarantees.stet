// What's proved of a whole cluster. A `Cluster` meets `is_cluster` after every step, so these hold
// throughout any run from a seed, and any script.
part proofs/guarantees

import ./entries { Entry, Position, WriteId }
import ./history { History }
import ./logs { Term, entry_in, write_id_in }
import ./messages { NodeId }
import ./nodes { Node }
import ./replica

// The history is sound, and has just the steps that these nodes have taken.
pub spec fn is_cluster(past: History, nodes: [Node]) -> Bool {
  past.is_sound() and past.nodes == nodes.size and every id, node in nodes {
    node.id == id and past.extends(node.history) and past.is_same_for(node.id, node.history)
  }
}

// A term has one leader, and it has merged the logs of a majority who voted for it.
pub proof fn leaders_are_lawful(past: History, nodes: [Node], id: NodeId) {
  require is_cluster(past, nodes) and id < nodes.size and nodes[id].is_leader()
  claim every other in nodes {
    if other.is_leader() and other.term == nodes[id].term { other.id == id }
  }

  claim past.leads(id, nodes[id].term)
    and past.is_majority(voter => past.was_merged(voter, nodes[id].term))

  prove past.is_lawful(nodes[id].term)
}

// No two nodes commit different entries at one position, or one write at two positions.
pub proof fn commits_agree(
  past: History,
  nodes: [Node],
  id: NodeId,
  at: Position,
  other_id: NodeId,
  other_at: Position,
) {
  require is_cluster(past, nodes) and id < nodes.size and other_id < nodes.size
  claim if nodes[id].replica.entry(at) is some(entry)
      and nodes[other_id].replica.entry(other_at) is some(other) {
    if at == other_at {
      entry == other
    } else {
      entry.write is none or entry.write?.id != other.write?.id
    }
  }

  if nodes[id].replica.entry(at) is some(entry)
      and nodes[other_id].replica.entry(other_at) is some(other) {
    prove past.is_chosen_by(nodes[id].log.term, at, entry)
    prove past.is_chosen_by(nodes[other_id].log.term, other_at, other)
    spec last = max(nodes[id].log.term, nodes[other_id].log.term)

    // The newer of the two logs had a leader, whose log has both entries.
    prove past.reign(last) is not none by {
      has_had_a_leader(past, nodes[id], at)              // This log may be the newer,
      has_had_a_leader(past, nodes[other_id], other_at)  // or this one.
    }

    leader_has(past, last, at, entry)
    leader_has(past, last, other_at, other)
    prove past.has_coherent_logs()
  }
}

// Whatever any node has committed is in the logs of a majority, now and so ever after.
pub proof fn commits_are_never_lost(past: History, nodes: [Node], id: NodeId, at: Position) {
  require is_cluster(past, nodes) and id < nodes.size
  claim if nodes[id].replica.entry(at) is some(entry) {
    2 * nodes.count(node => entry_in(node.log.entries, at) == entry) > nodes.size
  }

  if nodes[id].replica.entry(at) is some(entry) {
    chosen_is_in_most_logs(past, nodes, nodes[id].log.term, at, entry)
  }
}

// Only a write that's chosen is acknowledged, to a client (`Simulation.hear_answer`) or in a script
// (the claims on `Player`), and it stays chosen. Such a write is in the logs of a majority, and no
// node commits anything else in its place.
pub proof fn acknowledged_writes_are_never_lost(past: History, nodes: [Node], write_id: WriteId) {
  require is_cluster(past, nodes) and past.has_chosen_write(write_id)
  claim any at: Position { is_safe_at(nodes, at, write_id) }

  prove every term: Term {
    every at: Position {
      if past.is_settled(term, at) and past.entry(term, at)?.write?.id == write_id {
        is_safe_at(nodes, at, write_id)
      }
    }
  } by {
    settled_write_is_safe(past, nodes, term, at, write_id)
  }
}

spec fn is_safe_at(nodes: [Node], at: Position, write_id: WriteId) -> Bool {
  opaque
  2 * nodes.count(node => write_id_in(node.log.entries, at) == write_id) > nodes.size
    and every node in nodes {
      if node.replica.entry(at) is some(entry) { entry.write?.id == write_id }
    }
}

// The node leads, and no node has reached a later term.
pub spec fn is_latest_leader(nodes: [Node], id: NodeId) -> Bool {
  id < nodes.size and nodes[id].is_leader() and every node in nodes { node.term <= nodes[id].term }
}

// The latest leader's log has every entry that any node has committed.
pub proof fn latest_leader_has_commits(past: History, nodes: [Node], leader: NodeId, id: NodeId) {
  require is_cluster(past, nodes) and is_latest_leader(nodes, leader) and id < nodes.size
  claim nodes[id].replica.is_part_of(nodes[leader].log.entries)

  prove every at: Position {
    if nodes[id].replica.entry(at) is some(entry) {
      entry_in(nodes[leader].log.entries, at) == entry
    }
  } by {
    if nodes[id].replica.entry(at) is some(entry) {
      latest_leader_has(past, nodes, leader, nodes[id].log.term, at, entry)
    }
  }
}

// It also has every write that was acknowledged, so no merge leaves one out.
pub proof fn latest_leader_has_acknowledged(
  past: History,
  nodes: [Node],
  leader: NodeId,
  write_id: WriteId,
) {
  require is_cluster(past, nodes) and is_latest_leader(nodes, leader)
  require past.has_chosen_write(write_id)
  claim any at: Position { write_id_in(nodes[leader].log.entries, at) == write_id }

  prove every term: Term {
    every at: Position {
      if past.entry(term, at) is some(entry) and past.is_chosen_by(term, at, entry) {
        entry_in(nodes[leader].log.entries, at) == entry
      }
    }
  } by {
    if past.entry(term, at) is some(entry) {
      latest_leader_has(past, nodes, leader, term, at, entry)
    }
  }
}

// If `log` is what the nodes have committed, then one that has committed all of it has just the
// disk that `log` gives in order.
pub proof fn caught_up_disks_match(past: History, nodes: [Node], log: [Entry], id: NodeId) {
  spec own = nodes[id].replica

  require is_cluster(past, nodes) and id < nodes.size and log.size <= 1 << 56
  require every at in 0..log.size {
    any node in nodes {
      node.replica.entry(Size(at)) is some(entry) and entry.value == log[at]
    }
  }

  require own.has_committed_just(log.size)

  claim every block in 0..own.disk.size { own.disk[block] == replica.in_order(log, block) }

  prove every at in 0..log.size {
    every other in 0..nodes.size {
      if nodes[other].replica.entry(Size(at)) is some(entry) { own.entry(Size(at)) == entry }
    }
  } by {
    commits_agree(past, nodes, id, Size(at), Size(other), Size(at))
  }

  replica.caught_up_disk_is_in_order(own, log)
}
