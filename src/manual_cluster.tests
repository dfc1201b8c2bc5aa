// A cluster whose test decides when each message arrives, if ever. The referee watches it all.
import random
import ./entries { Position, Write, WriteId }
import ./messages { Message, NodeId }
import ./nodes { Config, Count, Election, Node }
import ./referee { Referee }
import ./samples { disk_blocks }

pub data ManualCluster {
  nodes: List<Node>,
  referee: Referee,
  in_flight: List<Message> = [],
  elections: List<Election> = [],
  acknowledged: List<WriteId> = [],
  applied: List<List<Position>>,  // What each node has applied, in order.
}

pub fn ManualCluster.new(size: Count, look_behind: Size = 2) -> ManualCluster {
  config = Config { nodes: size, blocks: disk_blocks, look_behind }
  ManualCluster {
    nodes: List.filled_by(size, id => Node(id, config, random.new(id))),
    referee: Referee(config),
    applied: List.filled_by(size, _ => List<Position>()),
  }
}

fn ManualCluster.collect(edit self, id: NodeId) {
  for event in @nodes[id].take_events() {
    @referee.watch(@nodes, id, event)
    match event {
      :sent(message) => @in_flight.push(message)
      :broadcast(broadcast) => broadcast.fan_out(@nodes.size, message => @in_flight.push(message))
      :elected(election) => @elections.push(election)
      :committed(_, _) => {}
      :applied(position) => @applied[id].push(position)
      :acknowledged(write_id) => @acknowledged.push(write_id)
    }
  }
}

pub fn ManualCluster.tick(edit self, id: NodeId) {
  @nodes[id].tick()
  @collect(id)
}

pub fn ManualCluster.start_election(edit self, id: NodeId) {
  @nodes[id].start_election()
  @collect(id)
}

pub fn ManualCluster.submit(edit self, id: NodeId, write: Write) {
  @referee.note_submitted(write)
  @nodes[id].submit(write)
  @collect(id)
}

pub fn ManualCluster.deliver(edit self, message: Message) {
  @nodes[message.to].receive(message)
  @collect(message.to)
}

// Delivers the messages that `arrives` accepts, and their answers, and loses the others.
pub fn ManualCluster.exchange_where(edit self, arrives: fn(Message) -> Bool) {
  while not @in_flight.is_empty() {
    message = @in_flight.remove(0)
    if arrives(message) { @deliver(message) }
  }
}

// Lets these nodes talk, but holds back the messages that `is_late` accepts, and returns them.
pub fn ManualCluster.delay_where(
  edit self,
  among: [NodeId],
  is_late: fn(Message) -> Bool,
) -> List<Message> {
  var late = List<Message>()
  @exchange_where(message => {
    if not (among.has(message.from) and among.has(message.to)) { return false }
    if is_late(message) { late.push(message) }
    not is_late(message)
  })

  late
}

// Lets these nodes talk until they fall silent. The others are cut off.
pub fn ManualCluster.exchange(edit self, among: [NodeId]) {
  @exchange_where(message => among.has(message.from) and among.has(message.to))
}

pub fn ManualCluster.elect(edit self, id: NodeId, among: [NodeId]) {
  @start_election(id)
  @exchange(among)
}

// Submits a write, and lets these nodes talk.
pub fn ManualCluster.write(edit self, leader: NodeId, write: Write, among: [NodeId]) {
  @submit(leader, write)
  @exchange(among)
}

// It takes three heartbeats: one to join, one to ask for what's missing, and one to commit it.
pub fn ManualCluster.catch_up(edit self, leader: NodeId, among: [NodeId]) {
  for _ in 0..3 {
    @tick(leader)
    @exchange(among)
  }
}

// Mends the network, and checks that all the nodes then catch up and have the right disk.
pub fn ManualCluster.finish(edit self) {
  everyone = @nodes.map(node => node.id)
  latest = @nodes.find_max_by(node => node.term) else panic("a cluster has nodes")
  @elect(latest, among: everyone)
  @catch_up(latest, among: everyone)
  expect @referee.all_caught_up()
  @referee.check_disks(@nodes.map(node => node.replica.bytes()))
}

pub fn ManualCluster.leaders(self) -> List<NodeId> {
  @nodes.filter_map(node => if node.is_leader() { node.id } else { none })
}
