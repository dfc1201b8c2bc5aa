// Each test plays nodes that break one rule, to show that the referee would notice.
import ./manual_cluster { ManualCluster }
import ./entries { empty_entry }
import ./logs { Tail }
import ./messages { Body, Message, Positions }
import ./samples { disk_blocks, write_at }

// Writes 0 and 2 share a block.
const starts = [0, 1, 0, 3]

fn new_referee() -> Referee {
  var referee = Referee(Config { nodes: 3, blocks: disk_blocks, look_behind: 2 })
  for id, start in starts { referee.note_submitted(write_at(id, start)) }
  referee
}

fn commit_of(position: Position, write: Write) -> Event {
  :committed(position, Frozen.of(Entry { write, summary: [] }))
}

fn Referee.apply(edit self, node: NodeId, order: [Position]) {
  for position in order {
    @observe(node, commit_of(position, write_at(position, starts[position])))
    @observe(node, :applied(position))
  }
}

fn election_of(term: Term, voters: List<NodeId>) -> Event {
  :elected(Election { term, voters, recovered: 0, left_empty: 0 })
}

fn Referee.vote(edit self, voter: NodeId, term: Term, candidate: NodeId) {
  body: Body = :vote(Tail { term: 0, entries: Frozen.of([]) })
  @observe(voter, :sent(Message { from: voter, to: candidate, term, body }))
}

test "a node votes for one candidate in each term, who may be itself" {
  var referee = new_referee()
  referee.vote(1, term: 1, candidate: 0)
  referee.vote(1, term: 1, candidate: 0)
  referee.vote(1, term: 2, candidate: 2)
  expect referee.vote(1, term: 1, candidate: 2) fails :voted_twice(1, 1)

  referee.observe(2, :broadcast(Broadcast { from: 2, term: 3, body: :ask_vote(0) }))
  expect referee.vote(2, term: 3, candidate: 0) fails :voted_twice(2, 3)
}

test "a leader's voters have each sent it a vote in its term" {
  (term, candidate) = each((1, 0), (2, 2), (3, 0))
  var referee = new_referee()
  referee.vote(1, term, candidate)
  expect referee.observe(0, election_of(2, [0, 1])) fails :vote_invented(1, 2)
}

test "a term has one leader, who merged a majority" {
  var referee = new_referee()
  referee.vote(1, term: 1, candidate: 0)
  referee.observe(0, election_of(1, [0, 1]))
  expect referee.observe(2, election_of(1, [1, 2])) fails :two_leaders(1)
  expect referee.observe(2, election_of(2, [2, 2])) fails :minority_merged(2)
}

test "what's committed is what was submitted, once, and the same everywhere" {
  var referee = new_referee()
  referee.observe(0, commit_of(0, write_at(0, 0)))
  expect referee.observe(1, :committed(0, Frozen.of(empty_entry()))) fails :entries_differ(0)
  expect referee.observe(0, commit_of(1, write_at(0, 0))) fails :committed_twice(0)
  expect referee.observe(0, commit_of(1, write_at(1, 5))) fails :never_submitted(1)
  expect referee.observe(0, :acknowledged(3)) fails :acknowledged_early(3)
}

// Makes the leader believe what `follower` never said.
fn ManualCluster.forge(edit self, leader: NodeId, follower: NodeId, body: Body) {
  @deliver(Message { from: follower, to: leader, term: @nodes[leader].term, body })
}

test "an entry that just half of the nodes hold isn't committed" {
  var cluster = ManualCluster(4)
  cluster.elect(0, among: [0, 1, 2, 3])
  cluster.write(0, write_at(0, 0), among: [0, 1])
  expect cluster.forge(0, follower: 2, body: :stored(0)) fails :minority_holds(0)
}

test "a node that has the entry in a log of an earlier term doesn't count as holding it" {
  var cluster = ManualCluster(3)
  cluster.elect(0, among: [0, 1, 2])
  cluster.submit(0, write_at(0, 0))
  _ = cluster.delay_where([0, 1], message => message.body is :stored(_))
  cluster.start_election(0)
  _ = cluster.delay_where([0, 2], message => message.body is :heartbeat(_))
  expect cluster.nodes[1].log.entries == cluster.nodes[0].log.entries
  held = Positions { size: 1, except: Set() }
  expect cluster.forge(0, follower: 1, body: :holding(held)) fails :minority_holds(0)
}

test "a write is applied once, after its commit, and only overtakes where that's safe" {
  var referee = new_referee()
  expect referee.observe(0, :applied(0)) fails :applied_uncommitted(0, 0)
  expect referee.apply(0, [1, 1]) fails :applied_twice(0, 1)
  expect referee.apply(1, [3]) fails :beyond_summary(1, 3)
  expect referee.apply(2, [2, 0]) fails :out_of_order(2, 0)
}

test "a disk that's left out of the last check doesn't pass for a right one" {
  given = each(0..3)
  blank = List.filled(disk_blocks * block_bytes, u8(0))
  expect new_referee().check_disks(List.filled(given, blank)) fails :disks_unchecked
}

test "one wrong byte on one disk is noticed" {
  var referee = new_referee()
  for node in 0..3 {
    expect referee.all_caught_up() == (node == 0)
    referee.apply(node, [0])
  }

  disk = copy write_at(0, 0).blocks[0][..] + List.filled((disk_blocks - 1) * block_bytes, u8(0))
  var disks = List.filled(3, disk)
  referee.check_disks(disks)
  disks[2][each(0, 15, 95)] ^= 1
  expect referee.check_disks(disks) fails :disk_differs(2)
}
