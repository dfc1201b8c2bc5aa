// Runs a cluster and its clients on the simulated network, with the referee watching, until every
// write is acknowledged and every node has caught up. A run depends only on its plan.
import random
import ./clients { Clients }
import ./cluster { Action, Cluster, Stuck }
import ./entries { Position, Write, WriteId }
import ./final_disk { FinalDisk }
import ./history { History }
import ./messages { Message, NodeId }
import ./network { Faults, Millis, Network, Traffic, max_delay_ms }
import ./nodes { Config, Count }
import ./notes { Note }
import ./overtakes { Tally }
import ./referee { Referee }

const tick_ms = 2 * max_delay_ms
const retry_ms = 3 * tick_ms
const min_downtime_ms = 20
const max_downtime_ms = 400

// A network can be so bad that nothing gets done. After this long with no progress, it's mended.
pub const patience_ms = 10_000

pub data Plan {
  seed: u64,
  config: Config,
  writes: Size,
  clients: Count,
  crashes: Size,
  faults: Faults,
}

pub data Outcome {
  duration: Millis,
  elections: Size,
  traffic: Traffic,
  mended_at: Millis?,  // If the network's faults stopped, the rest of the run was without them.
  overtakes: Size,
  time_saved: Millis,  // How much longer all of those would have waited, in log order.
  disk: FinalDisk,
}

type Arrival =
  | message(Message)
  | request(NodeId, Write)
  | answer(NodeId, WriteId)
  | tick(NodeId)
  | retry(WriteId)
  | restart(NodeId)

type Simulation {
  cluster: Cluster,
  network: Network<Arrival>,
  clients: Clients,
  referee: Referee,
  rng: random.Rng,
  crash_points: List<Size>,  // Each crash is due after this many acknowledgments. The last is next.
  down: Set<NodeId> = Set(),
  last_to_answer: NodeId? = none,  // The clients take this node for the leader.
  last_progress: Millis = 0,
  elections: Size = 0,
  tally: Tally,
  notes: List<Note> = [],
}
  // The history only grows, and each message on its way was really sent.
  claim every method { @cluster.history.extends(old @cluster.history) }
  claim every arrival in @network.pending() { is_genuine(@cluster.history, arrival) }

// Passes each note to `tell` as it happens. Fails if a rule is broken, or the cluster is stuck.
pub fn run<E>(plan: Plan, tell: fn(Millis, Note) fails E) -> Outcome {
  claim if succeeds { Referee.check_disks returned _ }
  claim if succeeds {
    any Simulation.finish(_) returned outcome { outcome == result }
  }

  var simulation = Simulation(plan)
  simulation.start()
  while not simulation.is_over() {
    simulation.step()
    for note in replace(edit simulation.notes, []) { tell(simulation.network.now, note) }
  }

  simulation.finish()
}

// Each part has a generator of its own, so that a seed gives the same writes whatever the faults.
fn Simulation.new(plan: Plan) -> Simulation {
  config = plan.config
  var rng = random.stream(plan.seed, 2)
  crash_points =
    List.filled_by(plan.crashes, _ => Size(rng.between(0, plan.writes))).sorted().reversed()
  Simulation {
    cluster: Cluster(config, id => random.stream(plan.seed, 3 + id)),
    network: network.new<Arrival>(plan.faults, random.stream(plan.seed, 0)),
    clients: Clients(plan.writes, plan.clients, config.blocks, random.stream(plan.seed, 1)),
    referee: Referee(config),
    rng,
    crash_points,
    tally: Tally(config.nodes),
  }
}

fn Simulation.start(edit self) {
  for id in 0..@cluster.nodes.size {
    @network.schedule(id * tick_ms / @cluster.nodes.size, :tick(id))
  }

  @make_writes()
}

fn Simulation.is_over(self) -> Bool {
  @clients.are_done() and @crash_points.is_empty() and @down.is_empty() and @referee.all_caught_up()
}

fn Simulation.finish(self) -> Outcome {
  // The disk that's reported is the right one, and every node has it.
  claim if succeeds {
    result.disk.bytes == @referee.expected_disk()
      and every node in @cluster.nodes { node.replica.bytes() == result.disk.bytes }
  }

  Outcome {
    duration: @network.now,
    elections: @elections,
    traffic: @network.traffic,
    mended_at: @network.mended_at,
    overtakes: @tally.count,
    time_saved: @tally.time_saved,
    disk: final_disk.check(@cluster.nodes, @referee),
  }
}

fn Simulation.step(edit self) {
  arrival = @network.next() else panic("a tick is always on its way")
  match arrival {
    :message(message) => @deliver(message)
    :request(id, write) => @submit(id, write)
    :answer(id, write_id) => @hear_answer(id, write_id)
    :tick(id) => @tick(id)
    :retry(write_id) => if @clients.unanswered_write(write_id) is some(write) { @ask(none, write) }
    :restart(id) => @restart(id)
  }

  if @network.now - @last_progress > patience_ms { @mend_network() }
}

fn Simulation.mend_network(edit self) {
  if @network.faults == Faults {} { fail Stuck {} }
  @network.mend()
  @notes.push(:network_mended)
  @last_progress = @network.now
}

// Clients

fn Simulation.make_writes(edit self) {
  while @clients.next_write() is some(write) {
    @referee.note_submitted(write)
    @ask(@last_to_answer, write)
  }
}

// Sends a write to the leader, or to every node if the client doesn't know which that is.
fn Simulation.ask(edit self, leader: NodeId?, write: Write) {
  if leader is some(id) {
    @network.send(:request(id, write))
  } else {
    for id in 0..@cluster.nodes.size { @network.send(:request(id, write)) }
  }

  @network.schedule(retry_ms, :retry(write.id))
}

fn Simulation.hear_answer(edit self, id: NodeId, write_id: WriteId) {
  proved require @cluster.history.has_chosen_write(write_id)

  if not @clients.acknowledge(write_id) { return }
  @last_to_answer = id
  @last_progress = @network.now
  @make_writes()
}

// Nodes

fn Simulation.deliver(edit self, message: Message) {
  proved require @cluster.history.backs(message)

  if not @down.has(message.to) { @act(message.to, :receive(message)) }
}

fn Simulation.submit(edit self, id: NodeId, write: Write) {
  if not @down.has(id) and @cluster.nodes[id].is_leader() { @act(id, :submit(write)) }
}

fn Simulation.tick(edit self, id: NodeId) {
  @network.schedule(tick_ms, :tick(id))
  if @down.has(id) { return }
  if @is_unlucky(id) { @crash(id) } else { @act(id, :tick) }
}

fn Simulation.act(edit self, id: NodeId, action: Action) {
  proved require @cluster.allows(id, action)

  for event in @cluster.act(id, action) {
    @referee.watch(@cluster.nodes, id, event)
    match event {
      :sent(message) => @network.send(:message(message))
      :broadcast(broadcast) => broadcast.fan_out(@cluster.nodes.size, message => {
        invariant every arrival in @network.pending() { is_genuine(@cluster.history, arrival) }

        @network.send(:message(message))
      })
      :acknowledged(write_id) => @network.send(:answer(id, write_id))
      :elected(election) => {
        @elections += 1
        @notes.push(:elected(id, election))
      }
      :committed(_, _) => {}
      :applied(position) => @note_applied(id, position)
    }
  }
}

fn Simulation.note_applied(edit self, id: NodeId, position: Position) {
  @tally.note_first_gap(id, @cluster.nodes[id].replica.first_gap, @network.now)
  overtake = overtakes.find(@referee, id, position) else return
  @tally.note(overtake, @network.now)
  @notes.push(:overtook(overtake))
}

// Crashes

// When a crash is due, the leader is about as likely to get it as all the others together. Any
// number of nodes may be down at once.
fn Simulation.is_unlucky(edit self, id: NodeId) -> Bool {
  due = @crash_points.last() else return false
  if @clients.acknowledged() < due { return false }
  @rng.below(if @cluster.nodes[id].is_leader() { 2 } else { 2 * @cluster.nodes.size }) == 0
}

fn Simulation.crash(edit self, id: NodeId) {
  @crash_points.pop()
  @notes.push(:crashed(id, was_leader: @cluster.nodes[id].is_leader()))
  @cluster.crash(id)
  @down.add(id)
  @network.schedule(@rng.between(min_downtime_ms, max_downtime_ms), :restart(id))
}

fn Simulation.restart(edit self, id: NodeId) {
  @down.swap_remove(id)
  @notes.push(:restarted(id))
  @last_progress = @network.now
}

// What the claims mean

spec fn is_genuine(history: History, arrival: Arrival) -> Bool {
  match arrival {
    :message(message) => history.backs(message)
    :answer(_, write_id) => history.has_chosen_write(write_id)
    :request(_, _) | :tick(_) | :retry(_) | :restart(_) => true
  }
}
