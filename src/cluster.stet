// The nodes of a run or a script, and the one way to make any of them act. The simulator and the
// player each decide who acts when, and carry the messages.
import random
import ./entries { Write }
import ./guarantees
import ./history { History }
import ./logs { Term }
import ./messages { Message, NodeId }
import ./nodes { Config, Event, Node, is_true }

pub type Cluster { pub readonly nodes: List<Node>, pub readonly history: ProofOnly<History> }
  // All the nodes' steps make up one sound history, so src/guarantees.stet holds of them.
  claim guarantees.is_cluster(@history, @nodes)
  claim every method { @history.extends(old @history) }

pub type Action =
  | tick
  | receive(read Message)
  | submit(read Write)  // The node has to be a leader.
  | stand_in(Term)

// The cluster made no progress, though the network was sound.
pub data Stuck {}

// `rng_for` gives each node the generator that sets its election timer.
pub fn Cluster.new(config: Config, rng_for: fn(NodeId) -> random.Rng) -> Cluster {
  Cluster {
    nodes: List.filled_by(config.nodes, id => Node(id, config, rng_for(id))),
    history: proof_only(history.start(config.nodes)),
  }
}

// Has one node take a step, and returns what happened. It's inline because a call for each message
// would slow a run by a few percent.
//
// A node proves its steps against its own copy of the history, which lacks whatever the others have
// done since its last. So it's given the cluster's history first, and the one that it ends with
// becomes the cluster's. Neither does anything at run time.
pub inline fn Cluster.act(edit self, id: NodeId, action: Action) -> List<Event> {
  proved require @allows(id, action)
  claim every event in result { is_true(@history, id, event) }

  edit node = @nodes[id]
  node.witness(@history)
  match action {
    :tick => node.tick()
    :receive(message) => node.receive(message)
    :submit(write) => node.submit(write) catch _ { panic("a leader takes any write that fits") }
    :stand_in(term) => node.stand_in(term)
  }

  @history = node.history
  node.take_events()
}

// A crash adds nothing to the history, since the node keeps all that's recorded there.
pub fn Cluster.crash(edit self, id: NodeId) { @nodes[id].crash() }

// What the claims mean

// A node only receives a message that was really sent to it.
pub spec fn Cluster.allows(self, id: NodeId, action: Action) -> Bool {
  if action is :receive(message) { message.to == id and @history.backs(message) } else { true }
}
