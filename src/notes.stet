// What's worth telling the user about as it happens, in a run from a seed or in a script.
import ./messages { NodeId }
import ./nodes { Election }
import ./overtakes { Overtake }

pub type Note =
  | elected(NodeId, Election)
  | crashed(NodeId, was_leader: Bool)
  | restarted(NodeId)
  | overtook(Overtake)
  | network_mended
