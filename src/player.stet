// Plays a script on a cluster, with the referee watching. Nothing happens unless a line asks for
// it, and after each line, messages flow until nothing more can change.
import random
import ./cluster { Action, Cluster, Stuck }
import ./copies
import ./entries { BlockRange, Write, WriteId, block_bytes }
import ./final_disk { FinalDisk }
import ./guarantees
import ./journal { Journal, Refusal, Remark }
import ./logs { Term }
import ./messages { NodeId }
import ./nodes { Config, Event, is_true }
import ./reads
import ./referee { Referee }
import ./relay { Relay }
import ./script { Command, Line }

pub type Step = line(number: Size) | end

type Player {
  config: Config,
  cluster: Cluster,
  relay: Relay = Relay(),
  referee: Referee,
  journal: Journal = Journal(),
  next_write: WriteId = 0,
}
  // The history only grows, and each message on its way was really sent.
  claim every method { @cluster.history.extends(old @cluster.history) }
  claim @relay.is_backed_by(@cluster.history)
  claim every write_id in @journal.acknowledged { @cluster.history.has_chosen_write(write_id) }

// Passes each remark to `tell` as its step ends. Fails if a rule is broken, or the cluster is
// stuck.
pub fn play<E>(config: Config, lines: [Line], tell: fn(Step, Remark) fails E) -> FinalDisk {
  claim if succeeds { Referee.check_disks returned _ }
  claim if succeeds {
    any Player.finish(_) returned disk { disk == result }
  }

  var player = Player(config)
  for line in lines {
    for remark in player.play_line(line.command) { tell(:line(line.number), remark) }
  }

  for remark in player.play_end() { tell(:end, remark) }
  player.finish()
}

// The nodes' generators only set their election timers, which never run here.
fn Player.new(config: Config) -> Player {
  var player = Player {
    config,
    cluster: Cluster(config, _ => random.new(0)),
    referee: Referee(config),
  }

  // The first election is a real one, but goes unreported.
  player.hold_election(0)
  _ = player.close_step()
  player
}

fn Player.play_line(edit self, command: Command) -> List<Remark> {
  @obey(command) catch Refusal(reason) { @journal.add(:refused(reason)) }
  @close_step()
}

// The step after the last line, which lets every node catch up.
fn Player.play_end(edit self) -> List<Remark> {
  for id in 0..@cluster.nodes.size { @restart(id) }
  @relay.lift_all()
  if @leader() is none { @hold_election(0) }
  @close_step()
}

// Lets the cluster settle, and returns all that there is to report of the step.
fn Player.close_step(edit self) -> List<Remark> {
  @settle()
  @journal.close_step(@cluster.nodes, @referee)
}

fn Player.finish(self) -> FinalDisk {
  // The disk that's reported is the right one, and every node has it.
  claim if succeeds {
    result.bytes == @referee.expected_disk()
      and every node in @cluster.nodes { node.replica.bytes() == result.bytes }
  }

  if not (@journal.all_decided() and @referee.all_caught_up()) { fail Stuck {} }
  final_disk.check(@cluster.nodes, @referee)
}

// Commands

fn Player.obey(edit self, command: Command) {
  match command {
    :write(range, byte, without) => @write(range, byte, without)
    :copy_blocks(source, target, without) => @copy_blocks(source, target, without)
    :deliver(position, id) => @relay.lift(:withheld(position, from: id))
    :crash(id) => @crash(id)
    :restart(id) => @restart(id)
    :elect(id) => @elect(id)
    :read(id, range) => @read(id, range)
  }
}

fn Player.write(edit self, range: BlockRange, byte: u8, without: [NodeId]) {
  blocks = List.filled(range.end - range.start, [byte; block_bytes])
  write = Write { id: @take_write_id(), start: range.start, blocks }
  leader = @leader() else fail Refusal.no_leader
  @enter(leader, write, without)
}

fn Player.copy_blocks(edit self, source: BlockRange, target: Size, without: [NodeId]) {
  id = @take_write_id()
  leader = @leader() else fail Refusal.no_leader
  draft = copies.draft(source, @cluster.nodes[leader].replica, @cluster.nodes[leader].log)

  // A merge could drop an uncommitted entry and keep the copy, but only from a log that has the
  // copy alone. Unless that entry is withheld, each follower gets it first, so there's no such log.
  for position in reverse draft.uncommitted {
    if @relay.is_withheld_from_any(position) { fail Refusal.source_in_doubt(position) }
  }

  write = draft.write(id, target, @cluster.nodes[leader].replica, @cluster.nodes[leader].log)
  @enter(leader, write, without)
}

fn Player.take_write_id(edit self) -> WriteId { replace(edit @next_write, @next_write + 1) }

fn Player.enter(edit self, leader: NodeId, write: Write, without: [NodeId]) {
  position = @cluster.nodes[leader].log.size()
  @journal.note_entered(write.id, position)

  // A node that has yet to join this leader will get the entry with the rest of the log.
  for id in without {
    if id != leader and @cluster.nodes[id].log.term == @cluster.nodes[leader].term {
      @relay.raise(:withheld(position, from: id))
    }
  }

  @referee.note_submitted(write)
  @act(leader, :submit(write))
}

fn Player.crash(edit self, id: NodeId) {
  if @relay.is_down(id) { return }
  was_leader = @cluster.nodes[id].is_leader()
  if was_leader { @relay.lose_waiting() }
  @journal.add(:noted(:crashed(id, was_leader)))
  @cluster.crash(id)
  @relay.raise(:down(id))
}

fn Player.restart(edit self, id: NodeId) {
  if not @relay.is_down(id) { return }
  @journal.add(:noted(:restarted(id)))
  @relay.lift(:down(id))
}

fn Player.elect(edit self, id: NodeId) {
  if @relay.is_down(id) { fail Refusal.down(id) }
  if not @is_majority_up() { fail Refusal.no_majority }
  @hold_election(id)
}

fn Player.read(edit self, id: NodeId, range: BlockRange) {
  require id < @cluster.nodes.size

  if @relay.is_down(id) { fail Refusal.down(id) }
  leader = @leader() else fail Refusal.no_leader
  if not @is_majority_up() { fail Refusal.no_majority }
  proof guarantees.latest_leader_has_commits(@cluster.history, @cluster.nodes, leader, id)
  answer = reads.answer(@cluster.nodes[id].replica, @cluster.nodes[leader].log, range)
  @journal.add(:answered(id, range, answer))
}

fn Player.is_majority_up(self) -> Bool {
  @config.is_majority(@cluster.nodes.count(node => not @relay.is_down(node.id)))
}

fn Player.latest_term(self) -> Term {
  @cluster.nodes.map(node => node.term).max() else panic("a cluster has nodes")
}

fn Player.leader(self) -> NodeId? {
  claim if result is some(id) { guarantees.is_latest_leader(@cluster.nodes, id) }

  term = @latest_term()
  @cluster.nodes.find_where(node => node.is_leader() and node.term == term)
}

// Elections and messages

// A candidate asks the nodes in order, and their votes come back in order. So it merges the logs of
// the lowest-numbered ones that are up.
fn Player.hold_election(edit self, id: NodeId) {
  @relay.lose_waiting()
  @act(id, :stand_in(@latest_term() + 1))
  @settle(is_election: true)
}

// Lets messages flow until nothing more can change.
//
// A node that has just joined a leader doesn't know what's committed, so it gets a heartbeat, which
// tells it. The others are spared that, since they'd only ask again for all that's withheld.
//
// After an election, every follower has to join, now or when it restarts, and so gets that
// heartbeat. So the new leader's message for each commit is left out. Those could take minutes on a
// large cluster, since a leader that was far behind commits much of the log again.
fn Player.settle(edit self, is_election: Bool = false) {
  loop {
    var joined = Set<NodeId>()
    while @relay.next() is some(message) {
      if message.body is :adopt(_, _) { joined.add(message.to) }
      for event in @cluster.act(message.to, :receive(message)) {
        if not (is_election and is_commit_message(event)) { @handle(message.to, event) }
      }
    }

    if joined.is_empty() { return }
    leader = @leader() else panic("a node has just joined a leader")
    [:broadcast(heartbeat)] =
      @cluster.act(leader, :tick) else panic("a leader's tick sends a heartbeat")
    for id in joined { @relay.send(heartbeat.copy_for(id)) }
  }
}

fn is_commit_message(event: Event) -> Bool {
  event is :broadcast(broadcast) and broadcast.body is :commit(_)
}

fn Player.act(edit self, id: NodeId, action: Action) {
  proved require @cluster.allows(id, action)

  for event in @cluster.act(id, action) { @handle(id, event) }
}

// Shows an event to the referee and the journal, and sends any message that it has.
inline fn Player.handle(edit self, id: NodeId, event: Event) {
  proved require is_true(@cluster.history, id, event)

  @referee.watch(@cluster.nodes, id, event)
  @journal.note_event(@cluster.nodes[id], event)
  match event {
    :sent(message) => @relay.send(message)
    :broadcast(broadcast) => broadcast.fan_out(@cluster.nodes.size, message => @relay.send(message))
    :elected(_) | :committed(_, _) | :applied(_) | :acknowledged(_) => {}
  }
}
