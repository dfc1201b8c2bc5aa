// Puts a new node in place of one, which no crash does.
pub fn wipe(edit cluster: Cluster, id: NodeId, config: Config) {
  cluster.nodes[id] = Node(id, config, random.new(0))
}
