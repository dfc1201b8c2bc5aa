// Watches what all the nodes do, and fails at the first broken rule. It keeps its own records, and
// uses none of the nodes' code to decide what's right.
import ./entries { Entry, Position, Write, WriteId, block_bytes }
import ./logs { Term }
import ./messages { Broadcast, NodeId }
import ./nodes { Config, Election, Event, Node }

pub type Violation =
  | two_leaders(Term)
  | voted_twice(NodeId, Term)
  | minority_merged(Term)
  | vote_invented(NodeId, Term)
  | minority_holds(Position)
  | entries_differ(Position)
  | never_submitted(WriteId)
  | committed_twice(WriteId)
  | acknowledged_early(WriteId)
  | applied_uncommitted(NodeId, Position)
  | applied_twice(NodeId, Position)
  | beyond_summary(NodeId, Position)
  | out_of_order(NodeId, Position)
  | disk_differs(NodeId)
  | disks_unchecked

type Progress = gap | committed | applied

// What the referee has seen one node do.
type View {
  progress: List<Progress> = [],
  applied_prefix: Size = 0,
  last_writer: Map<Int, Position> = Map(),  // by block
}

fn View.at(self, position: Position) -> Progress { @progress.get(position) else :gap }

pub type Referee {
  config: Config,
  views: List<View>,
  terms_with_leader: Set<Term> = Set(),
  votes: Map<(NodeId, Term), NodeId> = Map(),  // The candidate that each node chose in each term.
  submitted: Map<WriteId, Write> = Map(),
  committed_writes: Set<WriteId> = Set(),
  pub readonly log: List<Frozen<Entry>?> = [],  // All that any node has committed.
}

pub fn Referee.new(config: Config) -> Referee {
  Referee { config, views: List.filled_by(config.nodes, _ => View {}) }
}

pub fn Referee.note_submitted(edit self, write: Write) { @submitted[write.id] = write }

// Checks an event of the step that node `id` has just taken.
pub fn Referee.watch(edit self, nodes: [Node], id: NodeId, event: Event) {
  if event is :committed(position, entry) and @log.get(position) is none | some(none) {
    check_holders(nodes, nodes[id].term, position, entry)
  }

  @observe(id, event)
}

// Looks in the logs themselves when an entry is first committed. A log of an earlier term doesn't
// count, since a merge may pass it over.
fn check_holders(nodes: [Node], term: Term, position: Position, entry: Frozen<Entry>) {
  holders = nodes.count(node => {
    node.log.term >= term and node.log.entries.get(position) is some(held) and held == entry
  })

  if holders * 2 <= nodes.size { fail Violation.minority_holds(position) }
}

fn Referee.observe(edit self, node: NodeId, event: Event) {
  match event {
    :sent(message) => if message.body is :vote(_) {
      @check_vote(node, message.term, candidate: message.to)
    }
    :broadcast(broadcast) => @check_broadcast(node, broadcast)
    :elected(election) => @check_election(node, election)
    :committed(position, entry) => @check_commit(node, position, entry)
    :applied(position) => @check_apply(node, position)
    :acknowledged(id) => if not @committed_writes.has(id) { fail Violation.acknowledged_early(id) }
  }
}

// A node that asks for votes has given itself its own.
fn Referee.check_broadcast(edit self, node: NodeId, broadcast: Broadcast) {
  if broadcast.body is :ask_vote(_) { @check_vote(node, broadcast.term, candidate: node) }
}

fn Referee.check_vote(edit self, voter: NodeId, term: Term, candidate: NodeId) {
  if @votes.put((voter, term), candidate) is some(chosen) and chosen != candidate {
    fail Violation.voted_twice(voter, term)
  }
}

fn Referee.check_election(edit self, leader: NodeId, election: Election) {
  if not @terms_with_leader.add(election.term) { fail Violation.two_leaders(election.term) }
  if Set.of(election.voters).size * 2 <= @config.nodes {
    fail Violation.minority_merged(election.term)
  }

  @check_vote(leader, election.term, candidate: leader)  // A lone node has nobody to ask.
  for voter in election.voters {
    if @votes.get((voter, election.term)) != leader {
      fail Violation.vote_invented(voter, election.term)
    }
  }
}

fn Referee.check_commit(edit self, node: NodeId, position: Position, entry: Frozen<Entry>) {
  @log.grow_to(position + 1, none)
  if @log[position] is some(known) {
    if known != entry { fail Violation.entries_differ(position) }
  } else if entry.write is some(write) {
    if @submitted.get(write.id) != write { fail Violation.never_submitted(write.id) }
    if not @committed_writes.add(write.id) { fail Violation.committed_twice(write.id) }
  }

  @log[position] = entry
  edit view = @views[node]
  view.progress.grow_to(position + 1, :gap)
  if view.progress[position] is :gap { view.progress[position] = :committed }
}

fn Referee.check_apply(edit self, node: NodeId, position: Position) {
  edit view = @views[node]
  match view.at(position) {
    :gap => fail Violation.applied_uncommitted(node, position)
    :applied => fail Violation.applied_twice(node, position)
    :committed => view.progress[position] = :applied
  }

  while view.at(view.applied_prefix) is :applied { view.applied_prefix += 1 }

  write = @log[position]?.write else return
  for earlier in view.applied_prefix..position - @config.look_behind {
    if view.at(earlier) is :gap { fail Violation.beyond_summary(node, position) }
  }

  for block in write.start..write.start + write.blocks.size {
    if view.last_writer.get(block) is some(later) and later > position {
      fail Violation.out_of_order(node, position)
    }

    view.last_writer[block] = position
  }
}

// Returns the positions before this one that the node hasn't applied.
pub fn Referee.unapplied_before(self, node: NodeId, position: Position) -> List<Position> {
  view = @views[node]
  var unapplied = List<Position>()
  for earlier in view.applied_prefix..position {
    if view.at(earlier) is not :applied { unapplied.push(earlier) }
  }

  unapplied
}

pub fn Referee.last_write_to(self, node: NodeId, block: Int) -> WriteId? {
  position = try @views[node].last_writer.get(block)
  @log[position]?.write?.id
}

// Returns whether every node has applied every committed entry.
pub fn Referee.all_caught_up(self) -> Bool { @views.all(view => view.applied_prefix == @log.size) }

// Returns the committed writes, applied in order to a row of zero bytes.
pub fn Referee.expected_disk(self) -> List<u8> {
  var expected = List.filled(@config.blocks * block_bytes, u8(0))
  for entry in @log {
    write = entry?.write else continue
    for offset, byte in write.blocks.flat_map(block => copy block[..]) {
      expected[write.start * block_bytes + offset] = byte
    }
  }

  expected
}

// The last check of a run or a script. It takes each node's disk, in order.
pub fn Referee.check_disks(self, disks: [List<u8>]) {
  require @all_caught_up()
  claim succeeds
    == (disks.size == @config.nodes and every disk in disks { disk == @expected_disk() })

  if disks.size != @config.nodes { fail Violation.disks_unchecked }
  expected = @expected_disk()
  for node, disk in disks {
    if disk != expected { fail Violation.disk_differs(node) }
  }
}
