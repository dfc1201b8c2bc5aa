import random
import ./manual_cluster { ManualCluster }
import ./samples { LookBehind, write_at }

test "a node leads once a majority has voted, and not before" {
  (size, needed) = each((1, 1), (2, 2), (3, 2), (4, 3), (5, 3))
  voters = each(1..=size)
  var cluster = ManualCluster(size)
  cluster.elect(0, among: List.filled_by(voters, id => id))
  expect cluster.nodes[0].is_leader() == (voters >= needed)
}

test "a vote that arrives twice counts once" {
  var cluster = ManualCluster(5)
  cluster.start_election(0)
  request = cluster.in_flight[0]
  cluster.deliver(request)
  cluster.exchange([0, 1])
  expect cluster.leaders() == []
}

test "a node remembers its vote through a crash" {
  var cluster = ManualCluster(3)
  cluster.elect(0, among: [0, 1])
  cluster.nodes[1].crash()
  cluster.elect(2, among: [1, 2])
  expect cluster.leaders() == [0]
}

test "a leader steps down when it hears of a later term, or crashes" {
  var cluster = ManualCluster(3)
  cluster.elect(0, among: [0, 1, 2])
  cluster.elect(1, among: [0, 1, 2])
  expect cluster.leaders() == [1]
  expect cluster.nodes.map(node => node.log.term) == [2, 2, 2]

  cluster.nodes[1].crash()
  expect cluster.leaders() == []
}

test "ticks alone elect a leader, whose heartbeats keep it in office" {
  var cluster = ManualCluster(3)
  for _ in 0..200 {
    for id in 0..3 { cluster.tick(id) }
    cluster.exchange([0, 1, 2])
  }

  expect cluster.elections.size == 1
}

fn led_by_node_0(size: Count) -> ManualCluster {
  var cluster = ManualCluster(size)
  cluster.elect(0, among: List.filled_by(size, id => id))
  cluster
}

test "a node whose call for votes was lost catches up without standing again" {
  var cluster = led_by_node_0(3)
  cluster.start_election(2)
  cluster.write(0, write_at(0, 0), among: [0, 1])
  for _ in 0..50 {
    cluster.tick(0)
    cluster.exchange([0, 1, 2])
  }

  expect cluster.applied[2] == [0]
}

test "a write is acknowledged once a majority has it, and not before" {
  (size, needed) = each((1, 1), (2, 2), (3, 2), (4, 3), (5, 3))
  holders = each(1..=size)
  var cluster = led_by_node_0(size)
  cluster.write(0, write_at(7, 0), among: List.filled_by(holders, id => id))
  expect cluster.acknowledged.has(7) == (holders >= needed)
}

test "a lost message holds up only the writes that overlap it" {
  var cluster = led_by_node_0(3)
  cluster.write(0, write_at(0, 0), among: [0])
  cluster.write(0, write_at(1, 1), among: [0, 1, 2])
  cluster.write(0, write_at(2, 0), among: [0, 1, 2])
  expect cluster.acknowledged == [1, 2]
  expect cluster.applied.all(order => order == [1])

  cluster.catch_up(0, among: [0, 1, 2])
  expect cluster.applied.all(order => order == [1, 0, 2])
}

// For each write, `reaches` says which of the four followers it can get to, however often it's
// sent.
test "a node commits each entry that it and a majority hold, whichever others are missing" (
  reaches: List<[Bool; 4]>,
  loses_stored: Bool,
  loses_commit: Bool,
) {
  var cluster = led_by_node_0(5)
  for id in 0..reaches.size { cluster.submit(0, write_at(id, 0)) }
  for _ in 0..2 {
    cluster.tick(0)
    cluster.exchange_where(message => match message.body {
      :append(position, _) => reaches[position][message.to - 1]
      :stored(_) => not loses_stored
      :commit(_) => not loses_commit
      else => true
    })
  }

  for position, followers in reaches {
    has_majority = followers.count(is_reached => is_reached) >= 2
    expect cluster.acknowledged.has(position) == has_majority
    for id, node in cluster.nodes {
      holds = id == 0 or followers[id - 1]
      expect node.replica.is_committed(position) == (holds and has_majority)
    }
  }
}

test "a write that's submitted again enters the log once, even under a new leader" {
  var cluster = led_by_node_0(3)
  cluster.write(0, write_at(7, 0), among: [0, 1])
  cluster.elect(2, among: [1, 2])
  cluster.acknowledged.clear()
  cluster.write(2, write_at(7, 0), among: [1, 2])
  expect cluster.acknowledged == [7]
  expect cluster.nodes[2].log.size() == 1
}

test "only a leader takes writes, and only those that fit the disk" {
  var cluster = led_by_node_0(3)
  expect cluster.submit(1, write_at(0, 0)) fails :not_leader
  expect cluster.submit(0, write_at(0, 5, length: 2)) fails :outside_disk
  cluster.start_election(0)
  expect cluster.submit(0, write_at(0, 0)) fails :not_leader
}

test "a new leader recovers committed writes that no one log has all of" {
  var cluster = led_by_node_0(3)
  cluster.write(0, write_at(0, 0), among: [0, 1])
  cluster.write(0, write_at(1, 1), among: [0])
  cluster.write(0, write_at(2, 0), among: [0, 2])
  cluster.elect(1, among: [1, 2])
  expect cluster.elections[1] == Election { term: 2, voters: [1, 2], recovered: 1, left_empty: 1 }

  cluster.finish()
  expect cluster.referee.log.map(entry => entry?.write?.id) == [some(0), none, some(2)]
}

test "a merged entry is committed once a majority has adopted the merge, and not before" {
  (size, needed) = each((2, 2), (3, 2), (4, 3), (5, 3))
  joined = each(1..=size)
  var cluster = led_by_node_0(size)
  cluster.write(0, write_at(7, 0), among: [0])
  cluster.start_election(0)
  cluster.exchange_where(message => message.to < joined or message.body is not :adopt(_, _))
  expect cluster.acknowledged.has(7) == (joined >= needed)
}

test "a deposed leader's write doesn't come back beneath one that overtook its position" {
  var cluster = led_by_node_0(3)
  cluster.write(0, write_at(0, 0), among: [0])
  cluster.elect(1, among: [1, 2])
  cluster.write(1, write_at(1, 3), among: [1])
  cluster.write(1, write_at(2, 0), among: [1, 2])
  expect cluster.applied[2] == [1]

  // Write 0 is the only entry that these two have at position 0, and it overlaps write 2.
  cluster.elect(2, among: [0, 2])
  cluster.finish()
  expect cluster.referee.log.map(entry => entry?.write?.id) == [none, some(2)]
}

test "nothing overtakes an empty entry that isn't committed, since the write may yet return" {
  var cluster = led_by_node_0(5)
  cluster.write(0, write_at(0, 0), among: [0])
  cluster.write(0, write_at(1, 0), among: [0, 1, 2])

  // Node 1 puts an empty entry at position 0, but nobody else adopts its log.
  cluster.start_election(1)
  cluster.exchange_where(message => { message.to != 0 and message.body is :ask_vote(_) | :vote(_) })

  expect cluster.elections[1].left_empty == 1
  expect cluster.applied[1] == []

  cluster.elect(2, among: [0, 2, 3])
  cluster.finish()
  expect cluster.referee.log.map(entry => entry?.write?.id) == [some(0), some(1)]
}

test "a leader doesn't count what a follower said that it held in an earlier term" {
  var cluster = led_by_node_0(5)
  cluster.submit(0, write_at(0, 0))
  cluster.tick(0)
  late = cluster.delay_where([0, 1], message => message.from == 1)
  expect late.size == 2 and late[0].body is :stored(0) and late[1].body is :holding(_)

  // Node 0 loses write 0 to another leader's log, leads again, and puts write 1 in its place.
  cluster.elect(2, among: [2, 3, 4])
  cluster.catch_up(2, among: [0, 2])
  cluster.elect(0, among: [0, 2, 3])
  cluster.write(0, write_at(1, 0), among: [0, 2])
  cluster.deliver(late[each(0, 1)])
  expect cluster.acknowledged == []

  cluster.catch_up(0, among: [0, 3])
  expect cluster.acknowledged == [1]
}

test "a message from an earlier term changes nothing, and only a heartbeat gets an answer" {
  var cluster = led_by_node_0(4)
  cluster.elect(0, among: [0, 1, 2])
  cluster.write(0, write_at(0, 0), among: [0, 1])
  cluster.start_election(3)

  entry = Frozen.of(Entry { write: write_at(1, 1), summary: [] })
  tail = Tail { term: 1, entries: Frozen.of([entry]) }
  first = Positions { size: 1, except: Set() }
  bodies: List<Body> = [
    :ask_vote(0),
    :vote(tail),
    :join(0),
    :adopt(0, tail),
    :append(0, entry),
    :stored(0),
    :commit(0),
    :heartbeat(Frozen.of(first)),
    :holding(first),
    :outdated,
  ]

  // Node 0 leads term 2, node 1 follows it, and node 3 is a candidate in it.
  edit node = cluster.nodes[each(0, 1, 3)]
  before = (node.term, node.voted_for, node.role, node.log.tail(0))
  body = bodies[each(0..bodies.size)]
  node.receive(Message { from: 2, to: node.id, term: 1, body })
  answer = Message { from: node.id, to: 2, term: 2, body: :outdated }
  expect node.take_events() == if body is :heartbeat(_) { [Event.sent(answer)] } else { [] }
  expect (node.term, node.voted_for, node.role, node.log.tail(0)) == before
}

type ClusterSize = Int where 1 <= it <= 5

// Takes one random step. A message may arrive many terms late, twice or never.
fn disturb(edit cluster: ManualCluster, edit rng: random.Rng, edit writes: List<Write>) {
  node = rng.below(cluster.nodes.size)
  match rng.below(100) {
    0..=2 => cluster.start_election(node)
    3..=4 => cluster.nodes[node].crash()
    5..=14 => cluster.tick(node)
    15..=29 => if rng.choice(cluster.leaders()) is some(leader) {
      writes.push(write_at(writes.size, rng.below(5), 1 + rng.below(2)))
      cluster.submit(leader, writes[writes.size - 1])
    }
    30..=32 => if rng.choice(cluster.leaders()) is some(leader)
        and rng.choice(writes) is some(write) {
      cluster.submit(leader, write)
    }
    33..=39 => deliver_one(edit cluster, edit rng, among_newest: Int.max_value())
    else => for _ in 1..cluster.nodes.size { deliver_one(edit cluster, edit rng, among_newest: 6) }
  }
}

fn deliver_one(edit cluster: ManualCluster, edit rng: random.Rng, among_newest: Int) {
  if cluster.in_flight.is_empty() { return }
  at = cluster.in_flight.size - 1 - rng.below(min(among_newest, cluster.in_flight.size))
  message = cluster.in_flight.remove(at)
  if rng.chance(0.2) { cluster.in_flight.insert(0, message) }
  if rng.chance(0.75) { cluster.deliver(message) }
}

test "no rule breaks, whatever the network does and whoever crashes or stands for election" (
  seed: u64,
  size: ClusterSize,
  look_behind: LookBehind,
) {
  for round in 0..5 {
    var cluster = ManualCluster(size, look_behind), rng = random.stream(seed, round)
    var writes = List<Write>()
    for _ in 0..400 { disturb(edit cluster, edit rng, edit writes) }
    cluster.finish()
  }
}

// A large cluster's timers are long, so no node may need its own to get back in.
test "once the network is sound, any one node's clock is enough for all to catch up" (
  seed: u64,
  size: ClusterSize,
  look_behind: LookBehind,
) {
  var cluster = ManualCluster(size, look_behind), rng = random.new(seed), writes = List<Write>()
  for _ in 0..400 { disturb(edit cluster, edit rng, edit writes) }
  cluster.in_flight.clear()

  ticking = each(0..size)
  for _ in 0..1000 {
    cluster.tick(ticking)
    cluster.exchange_where(_ => true)
  }

  expect cluster.leaders() == [ticking]
  expect cluster.referee.all_caught_up()
  expect cluster.referee.log.size == cluster.nodes[ticking].log.size()
}
