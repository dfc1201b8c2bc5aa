// The rules that each node follows. A node uses no clock, network or file. Whoever drives it gives
// it ticks, messages and writes, and then takes the events that they caused.
import random
import ./entries { Entry, Position, Write, WriteId }
import ./logs { Log, Tail, Term }
import ./messages { Body, Message, NodeId, Positions }
import ./replica { Replica }

pub type Count = Int where 1 <= it <= 1 << 56  // Any Size but 0.

// What all the nodes of a cluster agree on.
pub data Config { nodes: Count, blocks: Count, look_behind: Size }

pub fn Config.is_majority(self, count: Size) -> Bool {
  claim result == (count > @nodes - count)  // So any two majorities share a node.

  count > @nodes / 2
}

pub type Event =
  | sent(Message)
  | elected(Election)
  | committed(Position, Frozen<Entry>)  // This node has learned that the entry is committed.
  | applied(Position)
  | acknowledged(WriteId)  // The write's client can be told that it's committed.

pub type Refusal = not_leader | outside_disk

// `recovered` counts the entries that only other voters had, and `fillers` the entries that write
// nothing, both from the leader's first gap on.
pub data Election { term: Term, voters: List<NodeId>, recovered: Size, fillers: Size }

type Role =
  | follower
  | candidate(votes: Map<NodeId, Tail>)
  | leader(holders: Map<Position, Set<NodeId>>)  // Who has stored each uncommitted entry.

pub type Node {
  pub readonly id: NodeId,
  config: Config,
  rng: random.Rng,

  // These are saved, and survive a crash.
  pub readonly term: Term = 0,
  voted_for: NodeId? = none,
  pub readonly log: Log,
  pub readonly replica: Replica,

  // These are lost in a crash.
  role: Role = :follower,
  ticks_to_election: Int = 0,
  events: List<Event> = [],
}
  // A node never goes back to an earlier term, and never changes its vote within one.
  claim every method {
    @term > old @term
      or (@term == old @term and (old @voted_for is none or @voted_for == old @voted_for))
  }

const min_election_ticks = 10

pub fn Node.new(id: NodeId, config: Config, take rng: random.Rng) -> Node {
  require id < config.nodes

  var node = Node { id, config, rng, log: Log(), replica: Replica(config.blocks) }
  node.put_off_election()
  node
}

pub fn Node.is_leader(self) -> Bool { @role is :leader(_) }

// Returns what has happened since the last call, in order.
pub fn Node.take_events(edit self) -> List<Event> { replace(edit @events, []) }

// Forgets all that a crash loses.
pub fn Node.crash(edit self) {
  @role = :follower
  @events.clear()
  @put_off_election()
}

// Call this about once in each round trip of the network.
pub fn Node.tick(edit self) {
  if @is_leader() {
    @send_heartbeat()
    return
  }

  @ticks_to_election -= 1
  if @ticks_to_election <= 0 { @start_election() }
}

pub fn Node.receive(edit self, message: Message) {
  if message.term < @term { return }
  if message.term > @term { @enter_term(message.term) }

  sender = message.from
  match message.body {
    :ask_vote(first_gap) => @consider_vote(sender, first_gap)
    :vote(tail) => @count_vote(sender, tail)
    :join(first_gap) => if @is_leader() { @send(sender, :adopt(first_gap, @log.tail(first_gap))) }
    :adopt(from, tail) => @adopt(sender, from, tail)
    :append(position, entry) => @store(sender, position, entry)
    :stored(position) => @count_holder(position, sender)
    :commit(position) => if @has_leaders_log() { @commit_if_held(position) }
    :heartbeat(committed) => @answer_heartbeat(sender, committed)
    :holding(held) => @repair(sender, held)
  }
}

// Takes a client's write. A client that hears nothing may ask again, here or at another node, and
// its write still enters the log only once.
pub fn Node.submit(edit self, write: Write) {
  if not @is_leader() { fail Refusal.not_leader }
  if write.range().end > @config.blocks { fail Refusal.outside_disk }

  if @log.position_of(write.id) is some(earlier) {
    if @replica.is_committed(earlier) { @events.push(:acknowledged(write.id)) }
    return
  }

  position = @log.size()
  entry = Frozen.of(@log.next_entry(write, @config.look_behind))
  @log.store(position, entry)
  @broadcast(:append(position, entry))
  @start_counting(position)
}

fn Node.send(edit self, to: NodeId, take body: Body) {
  @events.push(:sent(Message { from: @id, to, term: @term, body }))
}

fn Node.broadcast(edit self, body: Body) {
  for other in 0..@config.nodes {
    if other != @id { @send(other, body) }
  }
}

// Commits an entry of the leader's log. If that's a hole here, a later heartbeat will do it.
fn Node.commit_if_held(edit self, position: Position) {
  if @replica.is_committed(position) { return }
  entry = @log.get(position) else return
  @events.push(:committed(position, entry))
  for applied in @replica.commit(position, entry) { @events.push(:applied(applied)) }
}

// Elections

fn Node.enter_term(edit self, term: Term) {
  require term > @term

  @term = term
  @voted_for = none
  @role = :follower
}

// A larger cluster spreads its timeouts further, so that two nodes seldom stand at once.
fn Node.put_off_election(edit self) {
  @ticks_to_election = min_election_ticks + @rng.below(min_election_ticks + 2 * @config.nodes)
}

// Any node may stand, however little its log has, since the merge gives it the rest.
pub fn Node.start_election(edit self) {
  @enter_term(@term + 1)
  @voted_for = @id
  @role = :candidate(Map())
  @put_off_election()
  @broadcast(:ask_vote(@replica.first_gap))
  @count_vote(@id, @log.tail(@replica.first_gap))
}

fn Node.consider_vote(edit self, candidate: NodeId, first_gap: Position) {
  if @voted_for is some(chosen) and chosen != candidate { return }
  @voted_for = candidate
  @put_off_election()
  @send(candidate, :vote(@log.tail(first_gap)))
}

fn Node.count_vote(edit self, voter: NodeId, take tail: Tail) {
  if edit @role is :candidate(votes) {
    votes[voter] = tail
    if @config.is_majority(votes.size) { @take_office(replace(edit votes, Map())) }
  }
}

// A candidate commits nothing, so its first gap is still where the voters' tails start.
fn Node.take_office(edit self, votes: Map<NodeId, Tail>) {
  merged = logs.merge(votes.values(), @term)
  @events.push(:elected(describe_election(@id, votes, merged)))
  @log.replace_tail(@replica.first_gap, merged)
  @role = :leader(Map())
  for position in @replica.first_gap..@log.size() {
    if not @replica.is_committed(position) { @start_counting(position) }
  }

  @send_heartbeat()
}

fn describe_election(leader: NodeId, votes: Map<NodeId, Tail>, merged: Tail) -> Election {
  own = votes.get(leader) else panic("a candidate votes for itself")
  var recovered = 0, fillers = 0
  for offset, held in merged.entries {
    entry = held else panic("a merge leaves no holes")
    if entry.write is none { fillers += 1 } else if own.get(offset) != held { recovered += 1 }
  }

  Election { term: merged.term, voters: votes.keys().sorted(), recovered, fillers }
}

// Leading

fn Node.uncommitted(self) -> List<Position> {
  if @role is :leader(holders) { holders.keys() } else { [] }
}

fn Node.send_heartbeat(edit self) {
  @broadcast(:heartbeat(Positions { size: @log.size(), except: Set.of(@uncommitted()) }))
}

fn Node.start_counting(edit self, position: Position) {
  if edit @role is :leader(holders) { holders[position] = Set() }
  @count_holder(position, @id)
}

// An entry is committed once a majority has it, whether or not the earlier ones are.
fn Node.count_holder(edit self, position: Position, holder: NodeId) {
  if edit @role is :leader(holders) and edit holders.get(position) is some(nodes) {
    nodes.add(holder)
    if @config.is_majority(nodes.size) {
      holders.swap_remove(position)
      @announce_commit(position)
    }
  }
}

fn Node.announce_commit(edit self, position: Position) {
  @commit_if_held(position)
  @broadcast(:commit(position))
  if @own_entry(position).write is some(write) { @events.push(:acknowledged(write.id)) }
}

// Counts what a follower holds, and sends again what it lacks.
fn Node.repair(edit self, follower: NodeId, held: Positions) {
  if not @is_leader() { return }
  for position in @uncommitted() {
    if held.has(position) { @count_holder(position, follower) }
  }

  for position in held.except { @send(follower, :append(position, @own_entry(position))) }
}

fn Node.own_entry(self, position: Position) -> Frozen<Entry> {
  @log.get(position) else panic("a leader's log has no holes")
}

// Following

fn Node.has_leaders_log(self) -> Bool { @log.term == @term }

fn Node.answer_heartbeat(edit self, leader: NodeId, committed: Positions) {
  @role = :follower
  @put_off_election()
  if not @has_leaders_log() {
    @send(leader, :join(@replica.first_gap))
    return
  }

  var missing = Set<Position>()
  for position in @replica.first_gap..committed.size {
    if @log.get(position) is none { missing.add(position) }
    if committed.has(position) { @commit_if_held(position) }
  }

  @send(leader, :holding(Positions { size: committed.size, except: missing }))
}

// The tail comes in one piece, so a log of this term has all that its leader merged. A second copy
// is ignored, because it could undo entries that were stored after the first.
fn Node.adopt(edit self, leader: NodeId, from: Position, tail: Tail) {
  if @has_leaders_log() { return }
  @log.replace_tail(from, tail)
  @send(leader, :holding(Positions { size: @log.size(), except: Set() }))
}

// A follower takes an entry whatever holes there are before it.
fn Node.store(edit self, leader: NodeId, position: Position, entry: Frozen<Entry>) {
  if not @has_leaders_log() { return }
  @log.store(position, entry)
  @send(leader, :stored(position))
}
