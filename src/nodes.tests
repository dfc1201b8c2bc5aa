import ./clusters { Cluster }
import ./samples { write_at }

test "a node leads once a majority has voted, and not before" {
  (size, needed) = each((1, 1), (2, 2), (3, 2), (4, 3), (5, 3))
  voters = each(1..=size)
  var cluster = Cluster(size)
  cluster.elect(0, among: List.filled_by(voters, id => id))
  expect cluster.nodes[0].is_leader() == (voters >= needed)
}

test "a vote that arrives twice counts once" {
  var cluster = Cluster(5)
  cluster.start_election(0)
  request = cluster.in_flight[0]
  cluster.deliver(request)
  cluster.exchange([0, 1])
  expect cluster.leaders() == []
}

test "a node remembers its vote through a crash" {
  var cluster = Cluster(3)
  cluster.elect(0, among: [0, 1])
  cluster.nodes[1].crash()
  cluster.elect(2, among: [1, 2])
  expect cluster.leaders() == [0]
}

test "a leader steps down when it hears of a later term, or crashes" {
  var cluster = Cluster(3)
  cluster.elect(0, among: [0, 1, 2])
  cluster.elect(1, among: [0, 1, 2])
  expect cluster.leaders() == [1]
  expect cluster.nodes.map(node => node.log.term) == [2, 2, 2]

  cluster.nodes[1].crash()
  expect cluster.leaders() == []
}

test "ticks alone elect a leader, whose heartbeats keep it in office" {
  var cluster = Cluster(3)
  for _ in 0..200 {
    for id in 0..3 { cluster.tick(id) }
    cluster.exchange([0, 1, 2])
  }

  expect cluster.elections.size == 1
}

fn led_by_node_0(size: Count) -> Cluster {
  var cluster = Cluster(size)
  cluster.elect(0, among: List.filled_by(size, id => id))
  cluster
}

test "a write is acknowledged once a majority has it, and not before" {
  (size, needed) = each((1, 1), (2, 2), (3, 2), (4, 3), (5, 3))
  holders = each(1..=size)
  var cluster = led_by_node_0(size)
  cluster.write(0, write_at(7, 0), among: List.filled_by(holders, id => id))
  expect cluster.acknowledged.has(7) == (holders >= needed)
}

test "a lost message holds up only the writes that overlap it" {
  var cluster = led_by_node_0(3)
  cluster.write(0, write_at(0, 0), among: [0])
  cluster.write(0, write_at(1, 1), among: [0, 1, 2])
  cluster.write(0, write_at(2, 0), among: [0, 1, 2])
  expect cluster.acknowledged == [1, 2]
  expect cluster.applied.all(order => order == [1])

  cluster.catch_up(0, among: [0, 1, 2])
  expect cluster.applied.all(order => order == [1, 0, 2])
}

test "a write that's submitted again enters the log once, even under a new leader" {
  var cluster = led_by_node_0(3)
  cluster.write(0, write_at(7, 0), among: [0, 1])
  cluster.elect(2, among: [1, 2])
  cluster.acknowledged.clear()
  cluster.write(2, write_at(7, 0), among: [1, 2])
  expect cluster.acknowledged == [7]
  expect cluster.nodes[2].log.size() == 1
}

test "only a leader takes writes, and only those that fit the disk" {
  var cluster = led_by_node_0(3)
  expect cluster.submit(1, write_at(0, 0)) fails :not_leader
  expect cluster.submit(0, write_at(0, 5, length: 2)) fails :outside_disk
  cluster.start_election(0)
  expect cluster.submit(0, write_at(0, 0)) fails :not_leader
}
