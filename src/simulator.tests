import ./logs { Tail, Term }
import ./nodes { Node }
import ./overtakes { Overtake }
import ./replica { Replica }
import ./samples { LookBehind, write_at }

const usual = Plan {
  seed: 1,
  config: Config { nodes: 3, blocks: 16, look_behind: 4 },
  writes: 60,
  clients: 8,
  crashes: 3,
  faults: Faults { lost: 10, late: 5, repeated: 5 },
}

fn notes_of(plan: Plan) -> List<Note> {
  var notes = List<Note>()
  _ = run(plan, (_, note) => notes.push(note))
  notes
}

fn outcome_of(plan: Plan) -> Outcome {
  run(plan, (_, _) => {})
}

// Runs a plan until it's over, and calls `look` with the simulation after each step.
fn run_steps(plan: Plan, look: fn(Simulation)) -> Simulation {
  var simulation = Simulation(plan)
  simulation.start()
  while not simulation.is_over() {
    simulation.step()
    look(simulation)
    simulation.notes.clear()
  }

  simulation
}

fn Simulation.disks(self) -> List<List<u8>> { @cluster.nodes.map(node => node.replica.bytes()) }

type Few = Int where 1 <= it <= 7
type Crashes = Int where 0 <= it <= 12
type Writes = Int where 0 <= it <= 40

// The referee fails the run if a rule is broken.
test "every run ends with all its disks right" (
  seed: u64,
  size: Few,
  blocks: Few,
  look_behind: LookBehind,
  writes: Writes,
  at_once: Few,
  crashes: Crashes,
  faults: Faults,
) {
  config = Config { nodes: size, blocks, look_behind }
  plan = Plan { seed, config, writes, clients: at_once, crashes, faults }
  disk = outcome_of(plan).disk.bytes
  expect run_steps(plan, _ => {}).disks() == List.filled(size, disk)
  expect disk.any(byte => byte != 0) == (writes > 0)
}

// Works out the disk without the referee, from the clients' writes and the order of one node's log.
test "every disk ends as all the clients' writes, each applied once and in log order" (
  seed: u64,
  size: Few,
  blocks: Few,
  look_behind: LookBehind,
  writes: Writes,
  crashes: Crashes,
) {
  plan = Plan {
    ..usual,
    seed,
    config: Config { nodes: size, blocks, look_behind },
    writes,
    crashes,
  }

  var made = Map<WriteId, Write>()
  ended = run_steps(plan, simulation => {
    for id in 0..writes {
      if simulation.clients.unanswered_write(id) is some(write) { made[id] = write }
    }
  })

  order = ended.cluster.nodes[0].log.entries.filter_map(held => held?.write?.id)
  expect order.sorted() == List.filled_by(writes, id => id)

  var disk = List.filled(blocks * 16, u8(0)), last_writes = List<WriteId?>()
  last_writes.grow_to(blocks, none)
  for id in order {
    for part, block in made[id].blocks {
      number = made[id].start + part
      last_writes[number] = id
      for offset, byte in block { disk[number * 16 + offset] = byte }
    }
  }

  expect ended.disks() == List.filled(size, disk)
  expect outcome_of(plan).disk == FinalDisk { bytes: disk, last_writes }
}

fn Simulation.take_steps(edit self, count: Size) {
  for _ in 0..count { @step() }
}

test "a run fails if any node's disk is wrong at the end" {
  id = each(0..3)
  var simulation = run_steps(usual, _ => {})
  cluster.wipe(edit simulation.cluster, id, usual.config)
  expect simulation.finish() fails :disk_differs(id)
}

test "a run fails as soon as a node breaks a rule" {
  var simulation = run_steps(Plan { ..usual, crashes: 0, faults: Faults {} }, _ => {})
  id = simulation.cluster.nodes.find_where(node => not node.is_leader())
    else panic("one node leads")
  cluster.wipe(edit simulation.cluster, id, usual.config)
  expect simulation.take_steps(1000) fails :applied_twice(id, 0)
}

test "a cluster that makes no progress on a sound network is stuck" {
  faults = each(Faults {}, usual.faults)
  var simulation = Simulation(Plan { ..usual, crashes: 0, faults })
  simulation.start()
  simulation.down = Set.of([1, 2])
  expect simulation.take_steps(100_000) fails Stuck {}

  // A faulty network is mended first, and then the wait starts again.
  waits = if faults == Faults {} { 1 } else { 2 }
  expect waits * 10_000 < simulation.network.now <= waits * 10_010
}

test "a seed repeats its run, and another seed doesn't" {
  expect outcome_of(usual) == outcome_of(usual)
  expect outcome_of(usual).disk.bytes != outcome_of(Plan { ..usual, seed: 2 }).disk.bytes
}

test "with one client, faults and crashes make no difference to the disks" (seed: u64) {
  plan = Plan { ..usual, seed, clients: 1, writes: 20 }
  expect outcome_of(plan).disk == outcome_of(Plan { ..plan, crashes: 0, faults: Faults {} }).disk
}

test "summaries make no difference to the messages or the disks" (
  seed: u64,
  look_behind: LookBehind,
) {
  plan = Plan { ..usual, seed, writes: 20 }
  first = outcome_of(plan)
  second = outcome_of(Plan { ..plan, config: Config { ..plan.config, look_behind } })
  expect (first.duration, first.traffic, first.disk)
    == (second.duration, second.traffic, second.disk)
}

fn timeline_without_overtakes(plan: Plan) -> List<(Millis, Note)> {
  var timeline = List<(Millis, Note)>()
  _ = run(plan, (time, note) => if note is not :overtook(_) { timeline.push((time, note)) })
  timeline
}

// It takes many crashes and losses for one write to enter the logs of several leaders.
test "summaries change nothing in a timeline but its overtakes" (
  seed: u64,
  look_behind: LookBehind,
) {
  for round in 0..5 {
    plan = Plan {
      ..usual,
      seed: seed +% u64(round),
      config: Config { ..usual.config, look_behind: 0 },
      writes: 20,
      crashes: 30,
      faults: Faults { lost: 55 },
    }

    with_summaries = Plan { ..plan, config: Config { ..plan.config, look_behind } }
    expect timeline_without_overtakes(with_summaries) == timeline_without_overtakes(plan)
  }
}

test "the network is mended only if nothing gets through" {
  expect not notes_of(usual).has(:network_mended)
  expect notes_of(Plan { ..usual, faults: Faults { lost: 100 } })[0] == :network_mended
}

test "every crash happens, and every node comes back" (
  seed: u64,
  crashes: Crashes,
  writes: Writes,
) {
  notes = notes_of(Plan { ..usual, seed, crashes, writes })
  expect notes.count(note => note is :crashed(_, _)) == crashes
  expect notes.count(note => note is :restarted(_)) == crashes
}

// What a node keeps through a crash.
data Saved { term: Term, log: Tail, first_gap: Position, disk: List<u8> }

fn saved_by(node: Node) -> Saved {
  Saved {
    term: node.term,
    log: node.log.tail(0),
    first_gap: node.replica.first_gap,
    disk: node.replica.bytes(),
  }
}

test "a crashed node stops leading, and stays as it was until it restarts" (seed: u64) {
  var down = Map<NodeId, Saved>(), restarts = 0, was_leading = [false; 3]
  _ = run_steps(Plan { ..usual, seed, writes: 30, crashes: 8 }, simulation => {
    for note in simulation.notes {
      :crashed(id, was_leader) = note else continue
      expect was_leader == was_leading[id]
      down[id] = saved_by(simulation.cluster.nodes[id])
    }

    for id, node in simulation.cluster.nodes { was_leading[id] = node.is_leader() }

    for id, saved in down {
      expect not simulation.cluster.nodes[id].is_leader()
      expect saved_by(simulation.cluster.nodes[id]) == saved
    }

    for note in simulation.notes {
      if note is :restarted(id) and down.swap_remove(id) is not none { restarts += 1 }
    }
  })

  expect restarts == 8
}

test "a crashed leader answers no message, write or tick until it restarts as a follower" {
  var simulation = run_steps(Plan { ..usual, crashes: 0, faults: Faults {} }, _ => {})
  id = simulation.cluster.nodes.find_where(node => node.is_leader())
    else panic("a calm run has a leader")
  saved = saved_by(simulation.cluster.nodes[id])
  sent = simulation.network.traffic.sent
  request = Message { from: (id + 1) % 3, to: id, term: saved.term + 1, body: :ask_vote(0) }

  simulation.crash(id)
  simulation.deliver(request)
  simulation.submit(id, write_at(usual.writes, 0))
  for _ in 0..100 { simulation.tick(id) }
  simulation.restart(id)
  expect not simulation.cluster.nodes[id].is_leader()
  expect saved_by(simulation.cluster.nodes[id]) == saved
  expect simulation.network.traffic.sent == sent

  simulation.deliver(request)
  expect simulation.network.traffic.sent == sent + 1
}

test "a long run has merges that recover entries, and merges that fill holes" {
  notes = notes_of(Plan { ..usual, writes: 2000, crashes: 60, faults: Faults { lost: 25 } })
  expect notes.any(note => note is :elected(_, election) and election.recovered > 0)
  expect notes.any(note => note is :elected(_, election) and election.left_empty > 0)
}

test "writes overtake, but never further than their summaries reach" (
  seed: u64,
  look_behind: LookBehind,
) {
  plan = Plan { ..usual, seed, config: Config { ..usual.config, look_behind } }
  seen = notes_of(plan).filter_map(note => if note is :overtook(found) { found } else { none })
  expect seen.is_empty() == (look_behind == 0)
  expect seen.all(overtake => overtake.position - overtake.passed[0] <= look_behind)
  expect outcome_of(plan).overtakes == seen.size
}

// Returns the positions before `end` that the node hasn't applied.
fn unapplied_by(replica: Replica, end: Position) -> List<Position> {
  List.filled_by(end, at => Position(at)).filter(at => not replica.has_applied(at))
}

// Looks at the replicas themselves, before and after each step. A step may apply several entries.
test "the overtakes that are reported, and the time that they saved, are what the disks saw" (
  seed: u64,
  look_behind: LookBehind,
) {
  plan = Plan {
    ..usual,
    seed,
    config: Config { ..usual.config, look_behind },
    writes: 20,
    faults: Faults { lost: 30 },
  }

  var before = List.filled(3, Replica(16)), ahead = List<Overtake>(), time = 0, time_saved = 0
  ended = run_steps(plan, simulation => {
    time_saved += ahead.size * (simulation.network.now - time)
    time = simulation.network.now
    for note in simulation.notes {
      :overtook(overtake) = note else continue
      Overtake { node: id, position, passed, .. } = overtake
      node = simulation.cluster.nodes[id]
      write = node.log.get(position)?.write else panic("only a write overtakes")
      expect (overtake.write_id, overtake.range) == (write.id, write.range())
      expect node.replica.has_applied(position) and not before[id].has_applied(position)
      expect not passed.is_empty() and passed.all(at => not before[id].has_applied(at))
      expect unapplied_by(node.replica, position).all(at => passed.has(at))
      ahead.push(overtake)
    }

    ahead.retain(
      overtake => overtake.position > simulation.cluster.nodes[overtake.node].replica.first_gap
    )
    for id, node in simulation.cluster.nodes {
      for at in node.replica.first_gap..node.log.size() {
        expect node.replica.has_applied(at)
          == ahead.any(overtake => overtake.node == id and overtake.position == at)
      }

      before[id] = node.replica
    }
  })

  expect ended.finish().time_saved == time_saved
}

test "nothing overtakes on a disk of one block, where all writes overlap" (seed: u64) {
  expect outcome_of(Plan { ..usual, seed, config: Config { ..usual.config, blocks: 1 } }).overtakes
    == 0
}
