// How a leader counts the nodes that hold each of its uncommitted entries.
part of nodes

// Each entry has just one count. A follower adopts all of the leader's merge in one piece, so those
// entries share a count, however many they are. Each later entry has its own.
type Holding = merged | appended(nodes: Set<NodeId>)

type Holders {
  of_merge: Set<NodeId> = Set(),

  // Commits go out in this map's order, so a change to that would change what a seed prints.
  uncommitted: Map<Position, Holding>,
}

// Starts the count for a log that has just been merged.
fn Holders.new(log: Log, replica: Replica) -> Holders {
  claim result.of_merge.is_empty() and every _, holding in result.uncommitted { holding is :merged }
  claim every at: Position {
    result.uncommitted.has(at) == (at < log.entries.size and replica.entry(at) is none)
  }

  var uncommitted = Map<Position, Holding>()
  for position in replica.first_gap..log.size() {
    if not replica.is_committed(position) { uncommitted[position] = :merged }
  }

  Holders { uncommitted }
}

fn Holders.append(edit self, position: Position) { @uncommitted[position] = :appended(Set()) }

// Counts a node that has stored one entry, which is never how it gets a merged one. Returns whether
// that makes a majority.
fn Holders.add_stored(edit self, node: NodeId, position: Position, config: Config) -> Bool {
  claim if result { @is_majority_at(position, config.nodes) }

  some(:appended(nodes)) = edit @uncommitted.get(position) else return false
  nodes.add(node)
  config.is_majority(nodes.size)
}

// Counts a node that has the merge, and the later entries in `held`. Returns the uncommitted
// entries that a majority now has.
fn Holders.add_held(edit self, node: NodeId, held: Positions, config: Config) -> List<Position> {
  claim every at in result { @is_majority_at(at, config.nodes) }
  claim every at: Position { @uncommitted.has(at) == (old @uncommitted).has(at) }
  claim every past: History {
    every term: Term {
      if (old self).are_real(past, term) and holds(past, term, node, held) { @are_real(past, term) }
    }
  }

  @of_merge.add(node)
  var chosen = List<Position>()
  for position, edit holding in @uncommitted {
    count = match edit holding {
      :merged => @of_merge.size
      :appended(nodes) => {
        if held.has(position) { nodes.add(node) }
        nodes.size
      }
    }

    if config.is_majority(count) { chosen.push(position) }
  }

  chosen
}

// What the claims mean

// Each node that's counted for an entry has held it in this term.
spec fn Holders.are_real(self, history: History, term: Term) -> Bool {
  (every node in @of_merge { node < history.nodes and history.holds_merge(node, term) })
    and every at, holding in @uncommitted {
      match holding {
        :merged => at < history.merged(term)
        :appended(nodes) => every node in nodes {
          node < history.nodes and history.held(node, term, at) is not none
        }
      }
    }
}

// The node has the term's merge, and the entries in `held`.
spec fn holds(history: History, term: Term, node: NodeId, held: Positions) -> Bool {
  node < history.nodes and history.holds_merge(node, term) and every at: Position {
    if held.has(at) { history.held(node, term, at) is not none }
  }
}

// More than half of this many nodes are counted for the entry.
spec fn Holders.is_majority_at(self, at: Position, cluster_size: Size) -> Bool {
  match @uncommitted.get(at) {
    none => false
    some(:merged) => 2 * @of_merge.size > cluster_size
    some(:appended(nodes)) => 2 * nodes.size > cluster_size
  }
}
