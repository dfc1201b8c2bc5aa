import ./entries { empty_entry }

fn append(position: Position, to: NodeId) -> Message {
  Message { from: 0, to, term: 1, body: :append(position, Frozen.of(empty_entry())) }
}

fn commit(position: Position, to: NodeId) -> Message {
  Message { from: 0, to, term: 1, body: :commit(position) }
}

// Sends these messages, and returns all that then get through.
fn Relay.carry(edit self, sent: [Message]) -> List<Message> {
  for message in sent { @send(message) }
  var arrived = List<Message>()
  while @next() is some(message) { arrived.push(message) }
  arrived
}

test "a withheld entry and its commit wait, in order, and nothing else does" {
  var relay = Relay()
  relay.raise(:withheld(0, from: 2))
  others = [append(0, to: 1), append(1, to: 2), commit(1, to: 2)]
  expect relay.carry([append(0, to: 2), commit(0, to: 2)]) == []
  expect relay.carry(others) == others

  relay.raise(:withheld(0, from: 2))
  relay.lift(:withheld(0, from: 2))
  expect relay.carry([]) == [append(0, to: 2), commit(0, to: 2)]
}

test "a message has to get past both obstacles, whichever is lifted first" {
  obstacles: List<Obstacle> = [:down(2), :withheld(0, from: 2)]
  first = each(0, 1)
  var relay = Relay()
  for obstacle in obstacles { relay.raise(obstacle) }
  expect relay.carry([append(0, to: 2)]) == []
  relay.lift(obstacles[first])
  expect relay.carry([]) == []
  relay.lift(obstacles[1 - first])
  expect relay.carry([]) == [append(0, to: 2)]
}

test "a commit stays behind its withheld entry, even if it's sent while the node is down" {
  obstacles: List<Obstacle> = [:down(2), :withheld(0, from: 2)]
  first = each(0, 1)
  var relay = Relay()
  relay.raise(:withheld(0, from: 2))
  expect relay.carry([append(0, to: 2)]) == []
  relay.raise(:down(2))
  expect relay.carry([commit(0, to: 2)]) == []
  relay.lift(obstacles[first])
  relay.lift(obstacles[1 - first])
  expect relay.carry([]) == [append(0, to: 2), commit(0, to: 2)]
}

test "when a leader goes, its messages are lost and nothing is withheld, but nodes stay down" {
  var relay = Relay()
  relay.raise(:down(1))
  relay.raise(:withheld(0, from: 2))
  expect relay.carry([append(0, to: 1), append(0, to: 2)]) == []
  relay.lose_waiting()
  expect relay.is_down(1)
  relay.lift(:down(1))
  expect relay.carry([commit(0, to: 2)]) == [commit(0, to: 2)]
}

type Few = Int where 0 <= it <= 2
type Change = raise(Few, Few) | lift(Few, Few) | lift_all | lose_waiting

test "an entry counts as withheld for just as long as it's withheld from some node" (
  changes: List<Change>,
) {
  var relay = Relay()
  for change in changes {
    match change {
      :raise(position, node) => relay.raise(:withheld(position, from: node))
      :lift(position, node) => relay.lift(:withheld(position, from: node))
      :lift_all => relay.lift_all()
      :lose_waiting => relay.lose_waiting()
    }

    for position in 0..3 {
      expect relay.is_withheld_from_any(position)
        == [0, 1, 2].any(node => relay.is_withheld(position, node))
    }
  }
}
