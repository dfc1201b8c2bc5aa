import ./clusters { Cluster }

test "a node leads once a majority has voted, and not before" {
  (size, needed) = each((1, 1), (2, 2), (3, 2), (4, 3), (5, 3))
  voters = each(1..=size)
  var cluster = Cluster(size)
  cluster.elect(0, among: List.filled_by(voters, id => id))
  expect cluster.nodes[0].is_leader() == (voters >= needed)
}

test "a vote that arrives twice counts once" {
  var cluster = Cluster(5)
  cluster.start_election(0)
  request = cluster.in_flight[0]
  cluster.deliver(request)
  cluster.exchange([0, 1])
  expect cluster.leaders() == []
}

test "a node remembers its vote through a crash" {
  var cluster = Cluster(3)
  cluster.elect(0, among: [0, 1])
  cluster.nodes[1].crash()
  cluster.elect(2, among: [1, 2])
  expect cluster.leaders() == [0]
}

test "a leader steps down when it hears of a later term, or crashes" {
  var cluster = Cluster(3)
  cluster.elect(0, among: [0, 1, 2])
  cluster.elect(1, among: [0, 1, 2])
  expect cluster.leaders() == [1]
  expect cluster.nodes.map(node => node.log.term) == [2, 2, 2]

  cluster.nodes[1].crash()
  expect cluster.leaders() == []
}

test "ticks alone elect a leader, whose heartbeats keep it in office" {
  var cluster = Cluster(3)
  for _ in 0..200 {
    for id in 0..3 { cluster.tick(id) }
    cluster.exchange([0, 1, 2])
  }

  expect cluster.elections.size == 1
}
